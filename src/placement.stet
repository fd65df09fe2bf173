// The ways to lay one part on another: a quarter turn, perhaps after turning it over, and a shift.
import ./arcs { Arc, Curve }
import ./geometry { Bounds, Hole, Line, Point }

// Turns go counterclockwise. Those that keep the part face up come first, so that they're
// preferred.
pub table Turn     | is_mirror: Bool {
  upright          | false
  quarter          | false
  half             | false
  three_quarters   | false
  left_to_right    | true
  top_to_bottom    | true
  rising_diagonal  | true
  falling_diagonal | true
}

pub fn Turn.apply(self, point: Point) -> Point {
  Point { x, y } = point
  match self {
    :upright => point
    :quarter => Point { x: -y, y: x }
    :half => Point { x: -x, y: -y }
    :three_quarters => Point { x: y, y: -x }
    :left_to_right => Point { x: -x, y }
    :top_to_bottom => Point { x, y: -y }
    :rising_diagonal => Point { x: y, y: x }
    :falling_diagonal => Point { x: -y, y: -x }
  }
}

// A turn is a mirror exactly if it changes which side of a line is its left.
claim every turn: Turn {
  right = turn.apply(Point { x: 1, y: 0 })
  up = turn.apply(Point { x: 0, y: 1 })
  right.x * up.y - right.y * up.x == if turn.is_mirror { -1 } else { 1 }
}

fn Turn.inverse(self) -> Turn {
  if self is :quarter { :three_quarters } else if self is :three_quarters { :quarter } else { self }
}

pub fn Turn.bounds(self, bounds: Bounds) -> Bounds {
  Line { from: @apply(bounds.low), to: @apply(bounds.high) }.bounds()
}

// The turn is about the origin, and the shift comes after it.
pub data Placement { turn: Turn, shift: Point }

pub const unmoved = Placement { turn: :upright, shift: Point { x: 0, y: 0 } }

// Returns the placement that turns `from`, and puts its center on the center of `onto`.
pub fn Placement.centering(turn: Turn, from: Bounds, onto: Bounds) -> Placement {
  Placement { turn, shift: onto.center().minus(turn.bounds(from).center()) }
}

pub fn Placement.point(self, point: Point) -> Point { @turn.apply(point).plus(@shift) }

pub fn Placement.line(self, line: Line) -> Line {
  Line { from: @point(line.from), to: @point(line.to) }
}

pub fn Placement.arc(self, arc: Arc) -> Arc {
  Arc {
    ..arc,
    from: @point(arc.from),
    to: @point(arc.to),
    center: @point(arc.center),
    is_clockwise: arc.is_clockwise != @turn.is_mirror,
  }
}

pub fn Placement.curve(self, curve: Curve) -> Curve {
  match curve {
    :straight(line) => :straight(@line(line))
    :round(arc) => :round(@arc(arc))
  }
}

pub fn Placement.hole(self, hole: Hole) -> Hole { Hole { ..hole, center: @point(hole.center) } }

pub fn Placement.inverse(self) -> Placement {
  claim every point: Point { result.point(@point(point)) == point }

  turn = @turn.inverse()
  Placement { turn, shift: turn.apply(Point { x: -@shift.x, y: -@shift.y }) }
}
