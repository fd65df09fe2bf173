// Decides whether a line lies along other lines, however those are split. Floats find where it
// does, and each of their findings is checked exactly.
import ./geometry { Line, Point, tolerance }
import ./stretches { Step, Stretch, comes_near, steps }

// The extra is more than floats lose on any real sheet, so a line right at the tolerance is near.
pub const reach = F64(tolerance) + 0.0005

// A part of the line that's being judged, as distances from its start.
data Span { start: F64, end: F64 }

// A point as seen from a line: how far it is along the line, and how far to its left.
data Offset { along: F64, aside: F64 }

// Returns true if every point of `line` is within the tolerance of one of `others`.
pub fn is_covered(line: Line, others: [Line]) -> Bool {
  require line.from != line.to
  claim if result {
    every step in 0..=steps {
      any other in others { comes_near(line, step, other) }
    }
  }

  length = line.length()
  var found =
    others.filter_map(other => stretch_near(line, length, other).map(near => (near, other)))
  found.sort_by(((stretch, _)) => stretch.start)

  var reached = 0
  for (stretch, other) in found {
    invariant reached == 0 or every step in 0..=reached {
      any near in others { comes_near(line, step, near) }
    }

    if stretch.start > reached { break }
    if stretch.end > reached and is_confirmed(stretch, line, other) { reached = stretch.end }
  }

  reached == steps
}

fn stretch_near(line: Line, length: F64, other: Line) -> Stretch? {
  span = try span_near(line, length, other)
  Stretch { start: step_at(span.start / length), end: step_at(span.end / length) }
}

fn is_confirmed(stretch: Stretch, line: Line, other: Line) -> Bool {
  claim if result {
    every step in stretch.start..=stretch.end { comes_near(line, step, other) }
  }

  (first, last) = (nearest_step(line, stretch.start, other), nearest_step(line, stretch.end, other))
  stretch.stays_near(line, other, first, last)
}

fn step_at(fraction: F64) -> Step { (fraction * F64(steps)).to_int_clamped(0, steps) }

// Returns the step of `other` that's nearest to this step of `line`.
fn nearest_step(line: Line, step: Step, other: Line) -> Step {
  fraction = F64(step) / F64(steps)
  x = F64(line.from.x - other.from.x) + F64(line.to.x - line.from.x) * fraction
  y = F64(line.from.y - other.from.y) + F64(line.to.y - line.from.y) * fraction
  (run, rise) = (F64(other.to.x - other.from.x), F64(other.to.y - other.from.y))
  step_at((x * run + y * rise) / (run * run + rise * rise))
}

// The points near `other` make a band with a disk at each end. That shape is convex, so `line`
// crosses it in one span, from the first piece that it enters to the last that it leaves.
fn span_near(line: Line, length: F64, other: Line) -> Span? {
  (from, to) = (offset(line, length, other.from), offset(line, length, other.to))
  hull(hull(across_disk(from), across_disk(to)), across_band(from, to))
}

fn offset(line: Line, length: F64, point: Point) -> Offset {
  (run, rise) = (F64(line.to.x - line.from.x), F64(line.to.y - line.from.y))
  (x, y) = (F64(point.x - line.from.x), F64(point.y - line.from.y))
  Offset { along: (x * run + y * rise) / length, aside: (y * run - x * rise) / length }
}

fn across_disk(center: Offset) -> Span? {
  if center.aside.abs() > reach { return none }

  half = (reach * reach - center.aside * center.aside).sqrt()
  Span { start: center.along - half, end: center.along + half }
}

// The band's short sides are inside the disks, so only the crossings of its long sides matter.
fn across_band(from: Offset, to: Offset) -> Span? {
  (run, rise) = (to.along - from.along, to.aside - from.aside)
  if rise == 0.0 { return none }  // The disks already span a parallel band.

  length = (run * run + rise * rise).sqrt()
  var crossings: Span? = none
  for side in [-reach, reach] {
    (along, aside) = (from.along - side * rise / length, from.aside + side * run / length)
    fraction = -aside / rise
    if 0.0 <= fraction <= 1.0 {
      crossing = along + fraction * run
      crossings = hull(crossings, Span { start: crossing, end: crossing })
    }
  }

  crossings
}

fn hull(first: Span?, second: Span?) -> Span? {
  one = first else return second
  other = second else return first
  Span { start: min(one.start, other.start), end: max(one.end, other.end) }
}
