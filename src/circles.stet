// A whole circle in a DXF is a hole, however it's drawn, unless it's the outer outline.
import math { pi }
import ./arcs { Arc, arcs_in, lines_in, rounded }
import ./drawing { Drawing }
import ./geometry { Hole, Line, Point, tolerance }
import ./outlines { Outline }

// Makes a hole of each circle that was drawn in arcs, and an outline of the largest circle if
// nothing is larger. It fails if the outlines don't close.
pub fn sort_out(drawn: Drawing) -> Drawing {
  (lines, drawn_arcs) = (outlines.tidy(drawn.lines), outlines.tidy_arcs(drawn.arcs))
  joined = if lines.is_empty() and drawn_arcs.is_empty() {
    []
  } else {
    outlines.join(lines, drawn_arcs)
  }

  var sorted = Drawing { holes: drawn.holes, is_marked: drawn.is_marked }
  var rim: Hole? = none
  if drawn.holes.max_by(hole => hole.diameter) is some(widest)
      and joined.all(outline => outline.area() < pi * (F64(widest.diameter) / 2.0).powi(2)) {
    sorted.arcs.push(Arc.whole(widest))
    rim = widest
  }

  for i, outline in joined {
    circle = circle_of(outline)
    if i == 0 and rim is none {
      rim = circle
    } else if circle is some(hole) {
      sorted.holes.push(hole)
      continue
    }

    sorted.lines.append(lines_in(outline.curves))
    sorted.arcs.append(arcs_in(outline.curves))
  }

  // The outer circle isn't a hole too, even if it's repeated.
  if rim is some(circle) { sorted.holes.retain(hole => not hole.is_near(circle)) }
  sorted
}

// Rounding to three decimals stays within a ring this wide. Half of a circle that has moved by more
// than the tolerance doesn't.
const ring_width = F64(tolerance) / 2.0

// Returns the circle that the outline is, if it has nothing but arcs of one circle.
pub fn circle_of(outline: Outline) -> Hole? {
  // A closed polyline may have a last vertex that's a hair from its first. That's just a gap.
  if lines_in(outline.curves).sum(line => line.length()) > F64(tolerance) { return none }

  pieces = arcs_in(outline.curves)
  center = mean_center(pieces)
  var nearest = F64.infinity(), furthest = 0.0
  for distance in pieces.flat_map(arc => extreme_distances(arc, center)) {
    (nearest, furthest) = (min(nearest, distance), max(furthest, distance))
  }

  if furthest - nearest > ring_width { return none }
  Hole { center, diameter: rounded(nearest + furthest) }
}

// A short piece says little about its center, so each counts by its sweep.
fn mean_center(pieces: [Arc]) -> Point {
  (origin, turn) = (pieces[0].center, pieces.sum(arc => arc.sweep()))
  x = pieces.sum(arc => F64(arc.center.x - origin.x) * arc.sweep())
  y = pieces.sum(arc => F64(arc.center.y - origin.y) * arc.sweep())
  origin.plus(Point { x: rounded(x / turn), y: rounded(y / turn) })
}

// An arc is nearest to a point, and furthest from it, at its ends or in line with its center.
fn extreme_distances(arc: Arc, point: Point) -> List<F64> {
  var distances = [arc.from, arc.to].map(end => Line { from: point, to: end }.length())
  apart = Line { from: point, to: arc.center }.length()
  away = F64(arc.center.y - point.y).atan2(F64(arc.center.x - point.x))
  if arc.spans(away) { distances.push(F64(arc.radius) + apart) }
  if arc.spans(away + pi) { distances.push((F64(arc.radius) - apart).abs()) }
  distances
}
