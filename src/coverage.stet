// Decides whether a line lies along other lines, however those are split.
import ./geometry { Line, Point, tolerance }

const reach = F64(tolerance)

// A part of the line that's being judged, as distances from its start.
data Stretch { start: F64, end: F64 }

// A point as seen from a line: how far it is along the line, and how far to its left.
data Offset { along: F64, aside: F64 }

// Returns true if every point of `line` is within the tolerance of one of `others`.
pub fn is_covered(line: Line, others: [Line]) -> Bool {
  require line.from != line.to

  var stretches = others.filter_map(other => stretch_near(line, other))
  stretches.sort_by(stretch => stretch.start)

  var reached = 0.0
  for stretch in stretches {
    if stretch.start > reached { break }
    reached = max(reached, stretch.end)
  }

  reached >= line.length()
}

// The points near `other` make a band with a disk at each end. That shape is convex, so `line`
// crosses it in one stretch, from the first piece that it enters to the last that it leaves.
fn stretch_near(line: Line, other: Line) -> Stretch? {
  (from, to) = (offset(line, other.from), offset(line, other.to))
  hull(hull(across_disk(from), across_disk(to)), across_band(from, to))
}

fn offset(line: Line, point: Point) -> Offset {
  (run, rise) = (F64(line.to.x - line.from.x), F64(line.to.y - line.from.y))
  (x, y) = (F64(point.x - line.from.x), F64(point.y - line.from.y))
  length = line.length()
  Offset { along: (x * run + y * rise) / length, aside: (y * run - x * rise) / length }
}

fn across_disk(center: Offset) -> Stretch? {
  if center.aside.abs() > reach { return none }

  half = (reach * reach - center.aside * center.aside).sqrt()
  Stretch { start: center.along - half, end: center.along + half }
}

// The band's short sides are inside the disks, so only the crossings of its long sides matter.
fn across_band(from: Offset, to: Offset) -> Stretch? {
  (run, rise) = (to.along - from.along, to.aside - from.aside)
  if rise == 0.0 { return none }  // The disks already span a parallel band.

  length = run.hypot(rise)
  var crossings: Stretch? = none
  for side in [-reach, reach] {
    (along, aside) = (from.along - side * rise / length, from.aside + side * run / length)
    fraction = -aside / rise
    if 0.0 <= fraction <= 1.0 {
      crossing = along + fraction * run
      crossings = hull(crossings, Stretch { start: crossing, end: crossing })
    }
  }

  crossings
}

fn hull(first: Stretch?, second: Stretch?) -> Stretch? {
  one = first else return second
  other = second else return first
  Stretch { start: min(one.start, other.start), end: max(one.end, other.end) }
}
