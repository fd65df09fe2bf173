// Arcs of circles. They're held in whole nanometers, as lines are, so that shifts and quarter turns
// are exact. What's worked out from them in floats is right to a few nanometers on any real sheet.
import math { pi, tau }
import ./geometry { Bounds, Hole, Line, Point }

// The ends alone can't tell a sliver from nearly a whole circle, so the length is kept too.
pub data Arc { from: Point, to: Point, center: Point, radius: Int, length: Int, is_clockwise: Bool }

Arc is Ordered

// Returns the arc that goes counterclockwise from the angle `start`. Angles are in radians.
pub fn Arc.around(center: Point, radius: Int, start: F64, sweep: F64) -> Arc {
  Arc {
    from: on_circle(center, radius, start),
    to: on_circle(center, radius, start + sweep),
    center,
    radius,
    length: rounded(sweep * F64(radius)),
    is_clockwise: false,
  }
}

// Up to here, floats place an arc to within 0.0001 mm.
const max_radius = 1e17

// Returns the arc over a chord, or none if it's too wide to work with. A bulge is the arc's height
// over half of the chord, and is negative if the arc goes clockwise.
pub fn Arc.bulging(chord: Line, bulge: F64) -> Arc? {
  require chord.from != chord.to and bulge != 0.0

  radius = chord.length() * (1.0 / bulge + bulge).abs() / 4.0
  if radius > max_radius { return none }

  (run, rise) = (F64(chord.to.x - chord.from.x), F64(chord.to.y - chord.from.y))
  aside = (1.0 / bulge - bulge) / 4.0
  to_center = Point { x: rounded(run / 2.0 - rise * aside), y: rounded(rise / 2.0 + run * aside) }
  Arc {
    from: chord.from,
    to: chord.to,
    center: chord.from.plus(to_center),
    radius: rounded(radius),
    length: rounded(4.0 * bulge.abs().atan() * radius.round()),
    is_clockwise: bulge < 0.0,
  }
}

// Returns the whole circle, starting from its leftmost point.
pub fn Arc.whole(circle: Hole) -> Arc {
  Arc.around(circle.center, circle.diameter.ceil_div(2), pi, tau)
}

pub fn rounded(length: F64) -> Int { length.round().to_int() else panic("lengths are in range") }

fn on_circle(center: Point, radius: Int, angle: F64) -> Point {
  center.plus(Point {
    x: rounded(F64(radius) * angle.cos()),
    y: rounded(F64(radius) * angle.sin()),
  })
}

pub fn Arc.chord(self) -> Line { Line { from: @from, to: @to } }

pub fn Arc.reversed(self) -> Arc {
  Arc { ..self, from: @to, to: @from, is_clockwise: not @is_clockwise }
}

// Gives one form to an arc, whichever end it was drawn from.
pub fn Arc.counterclockwise(self) -> Arc {
  if @is_clockwise { @reversed() } else { self }
}

pub fn Arc.sweep(self) -> F64 { F64(@length) / F64(@radius) }

// Returns the angle from which the arc goes counterclockwise.
pub fn Arc.start(self) -> F64 {
  spoke = @counterclockwise().from.minus(@center)
  F64(spoke.y).atan2(F64(spoke.x))
}

pub fn Arc.middle(self) -> Point { on_circle(@center, @radius, @start() + @sweep() / 2.0) }

// Returns true if the arc has a point at this angle from its center.
pub fn Arc.spans(self, angle: F64) -> Bool { (angle - @start()).floor_mod(tau) <= @sweep() }

// Returns the point of the arc's whole circle that's nearest to this one.
pub fn Arc.circle_point_toward(self, point: Point) -> Point {
  on_circle(@center, @radius, F64(point.y - @center.y).atan2(F64(point.x - @center.x)))
}

pub fn Arc.halves(self) -> [Arc; 2] {
  (middle, half) = (@middle(), @length / 2)
  [Arc { ..self, to: middle, length: half }, Arc { ..self, from: middle, length: @length - half }]
}

pub fn Arc.bounds(self) -> Bounds {
  var bounds = @chord().bounds()
  start = @start()
  for quarter, (x, y) in [(@radius, 0), (0, @radius), (-@radius, 0), (0, -@radius)] {
    if (F64(quarter) * pi / 2.0 - start).floor_mod(tau) <= @sweep() {
      bounds = bounds.including(@center.plus(Point { x, y }).bounds())
    }
  }

  bounds
}

// Returns the area between the arc and its chord, which is negative if it goes clockwise.
pub fn Arc.bulge_area(self) -> F64 {
  area = F64(@radius) * F64(@radius) * (@sweep() - @sweep().sin()) / 2.0
  if @is_clockwise { -area } else { area }
}

// A piece of an outline.
pub type Curve = straight(Line) | round(Arc)

pub fn Curve.chord(self) -> Line {
  match self {
    :straight(line) => line
    :round(arc) => arc.chord()
  }
}

pub fn Curve.reversed(self) -> Curve {
  match self {
    :straight(line) => :straight(line.reversed())
    :round(arc) => :round(arc.reversed())
  }
}

pub fn Curve.length(self) -> F64 {
  match self {
    :straight(line) => line.length()
    :round(arc) => F64(arc.length)
  }
}

pub fn curves_of(lines: [Line], arcs: [Arc]) -> List<Curve> {
  lines.map(line => Curve.straight(line)) + arcs.map(arc => Curve.round(arc))
}

pub fn lines_in(curves: [Curve]) -> List<Line> {
  curves.filter_map(curve => if curve is :straight(line) { line } else { none })
}

pub fn arcs_in(curves: [Curve]) -> List<Arc> {
  curves.filter_map(curve => if curve is :round(arc) { arc } else { none })
}
