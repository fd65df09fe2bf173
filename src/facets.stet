// Lays one part on another when facets in one stand for an arc in the other.
//
// Facets fall short of an arc's bulge, by up to the tolerance at each side. So the bounds alone
// would put such parts off center, or call them different sizes.
part of cuts

// A line and an arc that come this close to a side both reach it.
const reaching_margin = 500

// This is `laid_on` for when either part has arcs.
fn Cuts.laid_on_with_arcs(self, other: Cuts, turn: Turn) -> Placement? {
  claim if result is some(there) { there.turn == turn }

  if not turn.bounds(@bounds).is_size_of(other.bounds, max_size_difference) { return none }

  centered = Placement.centering(turn, @bounds, other.bounds)
  x = try @correction(other, centered, Point { x: 1, y: 0 })
  y = try @correction(other, centered, Point { x: 0, y: 1 })
  Placement { turn, shift: centered.shift.plus(Point { x, y }) }
}

// Returns how far to move from the center along an axis, or none if the sizes differ along it.
fn Cuts.correction(self, other: Cuts, centered: Placement, axis: Point) -> Int? {
  (ahead, behind) = (@gap(other, centered, axis), @gap(other, centered, Turn.half.apply(axis)))
  match (ahead.is_faceted, behind.is_faceted) {
    (false, false) => if (ahead.width + behind.width).abs() <= tolerance { 0 } else { none }
    (false, true) => ahead.width
    (true, false) => -behind.width
    (true, true) => (ahead.width - behind.width) / 2
  }
}

// How much further the other part reaches at one side, if any facets there are made round again.
data Gap { width: Int, is_faceted: Bool }

// A side is given by its direction, in the other's coordinates.
fn Cuts.gap(self, other: Cuts, there: Placement, side: Point) -> Gap {
  back = there.inverse()
  own_side = back.turn.apply(side)
  width = extent(other.bounds, side) - extent(@bounds, own_side) - along(there.shift, side)
  if @shortfall(other, there, own_side) is some(short) {
    Gap { width: width - short, is_faceted: true }
  } else if other.shortfall(self, back, side) is some(short) {
    Gap { width: width + short, is_faceted: true }
  } else {
    Gap { width, is_faceted: false }
  }
}

// If only lines reach this side here, and only a bulge does in `round`, returns how far short of
// that bulge their outermost corner would be, if it were on the arc.
fn Cuts.shortfall(self, round: Cuts, there: Placement, own_side: Point) -> Int? {
  side = there.turn.apply(own_side)
  if @reaches(@arc_bounds, own_side) or round.reaches(round.line_bounds, side) { return none }

  corner = there.point(@outermost_corner(own_side))
  limit = extent(round.bounds, side)

  // An arc whose circle goes on beyond the side has ended in a corner, which facets keep.
  on_arc = try round.arcs_around(corner.bounds().widened(tolerance))
    .filter(arc => along(arc.center, side) + arc.radius <= limit + reaching_margin)
    .map(arc => arc.circle_point_toward(corner))
    .filter(point => point.bounds().overlaps(corner.bounds().widened(2 * tolerance)))
    .min_by(point => point.squared_distance(corner))
  limit - along(on_arc, side)
}

fn Cuts.reaches(self, some_cuts: Bounds?, side: Point) -> Bool {
  some_cuts is some(bounds) and extent(bounds, side) >= extent(@bounds, side) - reaching_margin
}

fn Cuts.outermost_corner(self, side: Point) -> Point {
  Bounds { low, high } = @bounds
  border = Bounds {
    low: Point {
      x: if side.x > 0 { high.x } else { low.x },
      y: if side.y > 0 { high.y } else { low.y },
    },
    high: Point {
      x: if side.x < 0 { low.x } else { high.x },
      y: if side.y < 0 { low.y } else { high.y },
    },
  }

  @lines_around(border).flat_map(line => [line.from, line.to]).max_by(end => along(end, side))
    else panic("where no arc reaches, a line does")
}

fn along(point: Point, side: Point) -> Int { point.x * side.x + point.y * side.y }

// Returns how far the bounds go in the direction of a side.
fn extent(bounds: Bounds, side: Point) -> Int {
  max(along(bounds.low, side), along(bounds.high, side))
}
