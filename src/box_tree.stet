// Finds the items near a place, so that comparing two parts needn't try every pair of lines.
import ./geometry { Bounds }

const leaf_size = 8

pub type BoxTree { root: Node? }

type Entry { position: Size, bounds: Bounds }

// A node has either entries or children, and its bounds cover all that's below it.
type Node { bounds: Bounds, entries: List<Entry> = [], children: List<Node> = [] }

pub fn BoxTree.new(boxes: [Bounds]) -> BoxTree {
  if boxes.is_empty() { return BoxTree { root: none } }

  var entries = List<Entry>()
  for position, bounds in boxes { entries.push(Entry { position, bounds }) }
  BoxTree { root: Node.new(edit entries) }
}

fn Node.new(edit entries: [Entry]) -> Node {
  require not entries.is_empty()

  var bounds = entries[0].bounds, centers = bounds.center().bounds()
  for entry in entries {
    bounds = bounds.including(entry.bounds)
    centers = centers.including(entry.bounds.center().bounds())
  }

  if entries.size <= leaf_size { return Node { bounds, entries: copy entries } }

  if centers.width() >= centers.height() {
    entries.sort_by_int(entry => entry.bounds.center().x)
  } else {
    entries.sort_by_int(entry => entry.bounds.center().y)
  }

  half = entries.size / 2
  Node { bounds, children: [Node.new(edit entries[..half]), Node.new(edit entries[half..])] }
}

// Returns the positions, in the list that the tree was made from, of the boxes that overlap `area`.
pub fn BoxTree.overlapping(self, area: Bounds) -> List<Size> {
  var found = List<Size>()
  if @root is some(root) { root.collect(area, edit found) }
  found
}

fn Node.collect(self, area: Bounds, edit found: List<Size>) {
  if not @bounds.overlaps(area) { return }

  for entry in @entries {
    if entry.bounds.overlaps(area) { found.push(entry.position) }
  }

  for child in @children { child.collect(area, edit found) }
}
