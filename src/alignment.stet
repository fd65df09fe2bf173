// Lays an old part on a changed one in the way that leaves the least to describe.
import ./cuts { Cuts }
import ./geometry { Bounds, Point }
import ./placement { Placement, Turn }

// Returns the placement of `before` on `after` that has the fewest lines and holes out of place.
// Of equally good ones, it prefers to keep the part face up, and where it was drawn.
pub fn best_placement(before: Cuts, after: Cuts) -> Placement {
  var best = Placement { turn: :upright, shift: Point { x: 0, y: 0 } }
  var fewest = count_misfits(before, after, best, Int.max_value())
  for turn in Turn.all {
    for shift in likely_shifts(turn.bounds(before.bounds), after.bounds) {
      candidate = Placement { turn, shift }
      misfits = count_misfits(before, after, candidate, fewest)
      if misfits < fewest { (best, fewest) = (candidate, misfits) }
    }
  }

  best
}

// A part that has grown has usually stayed put at one corner, or else at its center.
fn likely_shifts(from: Bounds, onto: Bounds) -> Set<Point> {
  (low, high) = (onto.low.minus(from.low), onto.high.minus(from.high))
  centered = onto.center().minus(from.center())
  Set.of([low, high, Point { x: low.x, y: high.y }, Point { x: high.x, y: low.y }, centered])
}

// Stops counting once it reaches `enough`, since most placements are hopeless from the start.
fn count_misfits(before: Cuts, after: Cuts, there: Placement, enough: Int) -> Int {
  gone = count_missing(before, after, there, enough)
  gone + count_missing(after, before, there.inverse(), enough - gone)
}

fn count_missing(from: Cuts, onto: Cuts, there: Placement, enough: Int) -> Int {
  var missing = 0
  for hole in from.holes {
    if missing >= enough { break }
    if not onto.has_hole(there.hole(hole)) { missing += 1 }
  }

  for line in from.lines {
    if missing >= enough { break }
    if not onto.has_line(there.line(line)) { missing += 1 }
  }

  missing
}
