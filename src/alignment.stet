// Lays an old part on a changed one in the way that leaves the least to describe.
import ./arcs { Arc, arcs_in }
import ./cuts { Cuts }
import ./geometry { Bounds, Point }
import ./placement { Placement, Turn, unmoved }
import ./shape { Shape }

// A part's cuts, with each of its arcs as a list of pieces, so that it only counts once.
data Layout { cuts: read Cuts, arcs: List<List<Arc>> }

fn Layout.of(shape: Shape) -> Layout {
  if shape.cuts.arcs.is_empty() { return Layout { cuts: shape.cuts, arcs: [] } }

  edges = shape.outlines.flat_map(outline => outline.edges())
  Layout {
    cuts: shape.cuts,
    arcs: edges.map(edge => arcs_in(edge)).filter(arc => not arc.is_empty()),
  }
}

// Returns the placement of `before` on `after` that has the fewest cuts out of place.
// Of equally good ones, it prefers to keep the part face up, and where it was drawn.
pub fn best_placement(before_shape: Shape, after_shape: Shape) -> Placement {
  (before, after) = (Layout.of(before_shape), Layout.of(after_shape))
  var best = unmoved

  // Discs are always laid center on center, so that only their sizes can differ.
  are_discs = before_shape.rim() is not none and after_shape.rim() is not none
  if are_discs { best = centered(before.cuts, after.cuts, :upright) }

  var fewest = count_misfits(before, after, best, Int.max_value())
  for turn in Turn.all {
    corners = if are_discs {
      []
    } else {
      corner_shifts(turn.bounds(before.cuts.bounds), after.cuts.bounds)
    }

    for shift in Set.of(corners + [centered(before.cuts, after.cuts, turn).shift]) {
      candidate = Placement { turn, shift }
      misfits = count_misfits(before, after, candidate, fewest)
      if misfits < fewest { (best, fewest) = (candidate, misfits) }
    }
  }

  best
}

// Returns the placement that the parts are judged by, if they're of one size.
pub fn centered(before: Cuts, after: Cuts, turn: Turn) -> Placement {
  before.laid_on(after, turn) else Placement.centering(turn, before.bounds, after.bounds)
}

// A part that has grown has usually stayed put at one corner, or else at its center.
fn corner_shifts(from: Bounds, onto: Bounds) -> List<Point> {
  (low, high) = (onto.low.minus(from.low), onto.high.minus(from.high))
  [low, high, Point { x: low.x, y: high.y }, Point { x: high.x, y: low.y }]
}

// Stops counting once it reaches `enough`, since most placements are hopeless from the start.
fn count_misfits(before: Layout, after: Layout, there: Placement, enough: Int) -> Int {
  gone = count_missing(before, after.cuts, there, enough)
  gone + count_missing(after, before.cuts, there.inverse(), enough - gone)
}

fn count_missing(from: Layout, onto: Cuts, there: Placement, enough: Int) -> Int {
  var missing = 0
  for hole in from.cuts.holes {
    if missing >= enough { break }
    if not onto.has_hole(there.hole(hole)) { missing += 1 }
  }

  for line in from.cuts.lines {
    if missing >= enough { break }
    if not onto.has_line(there.line(line)) { missing += 1 }
  }

  for pieces in from.arcs {
    if missing >= enough { break }
    if not pieces.all(piece => onto.has_arc(there.arc(piece))) { missing += 1 }
  }

  missing
}
