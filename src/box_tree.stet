// Finds the items near a place, so that comparing two parts needn't try every pair of lines.
import ./geometry { Bounds }

const leaf_size = 8

pub type BoxTree { root: Node? }

type Entry { position: Size, bounds: Bounds }

// A node has either entries or children, and its bounds cover all that's below it.
type Node { bounds: Bounds, entries: List<Entry> = [], children: List<Node> = [] }

spec fn encloses(outer: Bounds, inner: Bounds) -> Bool {
  outer.low.x <= inner.low.x
    and outer.low.y <= inner.low.y
    and inner.high.x <= outer.high.x
    and inner.high.y <= outer.high.y
}

// The entry is in this node or below it, and inside the bounds of every node on the way.
spec fn Node.leads_to(self, entry: Entry) -> Bool {
  encloses(@bounds, entry.bounds)
    and (@entries.has(entry) or any child in @children { child.leads_to(entry) })
}

pub spec fn BoxTree.has(self, position: Size, bounds: Bounds) -> Bool {
  @root is some(root) and root.leads_to(Entry { position, bounds })
}

pub fn BoxTree.new(boxes: [Bounds]) -> BoxTree {
  claim every position, bounds in boxes { result.has(position, bounds) }

  if boxes.is_empty() { return BoxTree { root: none } }

  var entries = List<Entry>()
  for position, bounds in boxes { entries.push(Entry { position, bounds }) }
  BoxTree { root: Node.new(edit entries) }
}

fn Node.new(edit entries: [Entry]) -> Node {
  require not entries.is_empty()
  claim every entry in old entries { result.leads_to(entry) }

  var bounds = entries[0].bounds, centers = bounds.center().bounds()
  for entry in entries {
    bounds = bounds.including(entry.bounds)
    centers = centers.including(entry.bounds.center().bounds())
  }

  if entries.size <= leaf_size { return Node { bounds, entries: copy entries } }

  if centers.width() >= centers.height() {
    entries.sort_by_int(entry => entry.bounds.center().x)
  } else {
    entries.sort_by_int(entry => entry.bounds.center().y)
  }

  half = entries.size / 2
  Node { bounds, children: [Node.new(edit entries[..half]), Node.new(edit entries[half..])] }
}

// Returns the positions, in the list that the tree was made from, of the boxes that overlap `area`.
pub fn BoxTree.overlapping(self, area: Bounds) -> List<Size> {
  claim every position: Size, bounds: Bounds {
    if @has(position, bounds) and bounds.overlaps(area) { result.has(position) }
  }

  var found = List<Size>()
  if @root is some(root) { root.collect(area, edit found) }
  found
}

fn Node.collect(self, area: Bounds, edit found: List<Size>) {
  claim every position in old found { found.has(position) }
  claim every entry: Entry {
    if @leads_to(entry) and entry.bounds.overlaps(area) { found.has(entry.position) }
  }

  if not @bounds.overlaps(area) { return }

  for i, entry in @entries {
    invariant every earlier in @entries[..i] {
      if earlier.bounds.overlaps(area) { found.has(earlier.position) }
    }

    if entry.bounds.overlaps(area) { found.push(entry.position) }
  }

  for child in @children { child.collect(area, edit found) }
}
