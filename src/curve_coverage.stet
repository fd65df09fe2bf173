// Decides whether a line or an arc lies along other lines and arcs, however those are split.
//
// The points near a curve make a band, with a disk at each end. Those are bounded by lines and
// circles, so another curve can only enter or leave them where it crosses one of those.
import math { tau }
import ./arcs { Curve }
import ./coverage { reach }
import ./geometry { Point }

// Returns true if every point of `curve` is within the tolerance of one of `others`.
pub fn is_covered(curve: Curve, others: [Curve]) -> Bool {
  track = Track.of(curve)
  tracks = others.filter_map(other => if are_apart(curve, other) { none } else { Track.of(other) })

  // Most curves that are out of place are nowhere near.
  middle = track.at(track.length / 2.0)
  if not tracks.any(other => other.is_near(middle)) { return false }

  var spans = tracks.flat_map(other => track.spans_near(other))
  spans.sort_by(span => span.start)
  var reached = 0.0
  for span in spans {
    if span.start > reached { break }
    reached = max(reached, span.end)
  }

  reached >= track.length
}

// Curved slots about one center overlap in their bounds, but their circles are quick to tell apart.
fn are_apart(curve: Curve, other: Curve) -> Bool {
  (:round(one), :round(another)) = (curve, other) else return false
  between = Vector.of(one.center.minus(another.center)).length()
  between + reach < F64((one.radius - another.radius).abs())
    or between - reach > F64(one.radius + another.radius)
}

data Vector { x: F64, y: F64 }

fn Vector.of(point: Point) -> Vector { Vector { x: F64(point.x), y: F64(point.y) } }
fn Vector.at_angle(angle: F64) -> Vector { Vector { x: angle.cos(), y: angle.sin() } }

fn Vector.minus(self, other: Vector) -> Vector { Vector { x: @x - other.x, y: @y - other.y } }
fn Vector.dot(self, other: Vector) -> F64 { @x * other.x + @y * other.y }
fn Vector.left(self) -> Vector { Vector { x: -@y, y: @x } }
fn Vector.length(self) -> F64 { @dot(self).sqrt() }
fn Vector.angle(self) -> F64 { @y.atan2(@x) }

fn Vector.moved(self, direction: Vector, distance: F64) -> Vector {
  Vector { x: @x + direction.x * distance, y: @y + direction.y * distance }
}

// A curve in floats. Directions have a length of 1, and a round track goes counterclockwise.
data Track { length: F64, course: Course }

type Course =
  | straight(from: Vector, direction: Vector)
  | round(center: Vector, radius: F64, start: F64)

// A part of a track, as distances from its start.
data Span { start: F64, end: F64 }

// A whole circle, or a line that goes on for ever.
type Border = circle(center: Vector, radius: F64) | line(through: Vector, normal: Vector)

fn Track.of(curve: Curve) -> Track {
  length = curve.length()
  course: Course = match curve {
    :straight(line) => {
      span = Vector.of(line.to.minus(line.from))
      :straight(Vector.of(line.from), Vector { x: span.x / length, y: span.y / length })
    }
    :round(arc) => :round(Vector.of(arc.center), F64(arc.radius), arc.start())
  }

  Track { length, course }
}

fn Track.at(self, distance: F64) -> Vector {
  match @course {
    :straight(from, direction) => from.moved(direction, distance)
    :round(center, radius, start) =>
      center.moved(Vector.at_angle(start + distance / radius), radius)
  }
}

fn Track.is_near(self, point: Vector) -> Bool {
  (along, aside) = match @course {
    :straight(from, direction) => {
      (point.minus(from).dot(direction), point.minus(from).dot(direction.left()))
    }
    :round(center, radius, start) => {
      aside = point.minus(center).length() - radius
      if aside.abs() > reach { return false }
      ((point.minus(center).angle() - start).floor_mod(tau) * radius, aside)
    }
  }

  aside.abs() <= reach
    and (0.0 <= along <= @length
      or [0.0, @length].any(end => point.minus(@at(end)).length() <= reach))
}

// Returns the rims of the two disks, the long sides of the band, and its short sides.
fn Track.borders(self) -> [Border; 6] {
  (first, last) = (@at(0.0), @at(@length))
  match @course {
    :straight(from, direction) => [
      :circle(first, reach),
      :circle(last, reach),
      :line(from.moved(direction.left(), reach), direction.left()),
      :line(from.moved(direction.left(), -reach), direction.left()),
      :line(first, direction),
      :line(last, direction),
    ]
    :round(center, radius, start) => [
      :circle(first, reach),
      :circle(last, reach),
      :circle(center, radius + reach),
      :circle(center, radius - reach),
      :line(first, Vector.at_angle(start).left()),
      :line(last, Vector.at_angle(start + @length / radius).left()),
    ]
  }
}

fn Track.spans_near(self, other: Track) -> List<Span> {
  var stops: List<F64> = [0.0, @length]
  for border in other.borders() {
    for crossing in (@crossings(border) else continue) {
      if 0.0 < crossing < @length { stops.push(crossing) }
    }
  }

  stops.sort_by(stop => stop)
  var spans = List<Span>()
  for i in 1..stops.size {
    (start, end) = (stops[i - 1], stops[i])

    // Floats can miss that a track just touches a border, so one point alone could mislead.
    if [0.25, 0.75].all(share => other.is_near(@at(start + (end - start) * share))) {
      spans.push(Span { start, end })
    }
  }

  spans
}

// Returns how far the track has to go to cross the border, even if that's beyond its ends.
fn Track.crossings(self, border: Border) -> [F64; 2]? {
  match @course {
    :straight(from, direction) => crossings_of_line(from, direction, border)
    :round(center, radius, start) => {
      (toward, spread) = try crossings_of_circle(center, radius, border)
      [
        (toward - spread - start).floor_mod(tau) * radius,
        (toward + spread - start).floor_mod(tau) * radius,
      ]
    }
  }
}

fn crossings_of_line(from: Vector, direction: Vector, border: Border) -> [F64; 2]? {
  match border {
    :line(through, normal) => {
      if direction.dot(normal) == 0.0 { return none }
      [through.minus(from).dot(normal) / direction.dot(normal); 2]
    }
    :circle(center, radius) => {
      (along, aside) = (center.minus(from).dot(direction), center.minus(from).dot(direction.left()))
      if aside.abs() > radius { return none }

      half = ((radius - aside) * (radius + aside)).sqrt()
      [along - half, along + half]
    }
  }
}

// Returns an angle from the center, and how far to each side of it the circle crosses the border.
fn crossings_of_circle(center: Vector, radius: F64, border: Border) -> (F64, F64)? {
  match border {
    :line(through, normal) => {
      cosine = through.minus(center).dot(normal) / radius
      if cosine.abs() <= 1.0 { (normal.angle(), cosine.acos()) } else { none }
    }
    :circle(other_center, other_radius) => {
      between = other_center.minus(center)
      if between.length() == 0.0 { return none }

      // This is the law of cosines, in a form that's precise for a small disk on a wide circle.
      gap = radius - between.length()
      haversine = (other_radius - gap) * (other_radius + gap) / (4.0 * radius * between.length())
      if 0.0 <= haversine <= 1.0 { (between.angle(), 2.0 * haversine.sqrt().asin()) } else { none }
    }
  }
}
