// The lines, arcs and holes that are cut for a part, indexed so that another part can be laid on
// them.
part facets

import ./arcs { Arc, Curve, arcs_in, curves_of, lines_in }
import ./box_tree { BoxTree }
import ./congruence {
  are_bounds_of, are_near_holes, are_near_lines, stays_near, is_cut_by, are_same_holes,
  are_same_lines, bounds_land_on, lands_on, line_lands_on,
}
import ./coverage
import ./curve_coverage
import ./geometry { Bounds, Hole, Line, Point, max_size_difference, tolerance }
import ./placement { Placement, Turn }
import ./tracing

pub type Cuts {
  pub readonly lines: Set<Line>,
  pub readonly arcs: Set<Arc>,
  pub readonly holes: Set<Hole>,
  pub readonly bounds: Bounds,  // of the lines and arcs
  line_bounds: Bounds?,
  arc_bounds: Bounds?,
  line_tree: BoxTree,
  arc_tree: BoxTree,
  hole_tree: BoxTree,
}
  claim if @arcs.is_empty() { are_bounds_of(@bounds, @lines) }
  claim every line in @lines { line.undirected() == line }
  claim every position in 0..@lines.size {
    @line_tree.has(position, @lines.key_at(position).bounds())
  }

pub fn Cuts.new(drawn_lines: [Line], drawn_arcs: [Arc], drawn_holes: [Hole]) -> Cuts {
  require not (drawn_lines.is_empty() and drawn_arcs.is_empty())
  claim result.arcs.is_empty() == drawn_arcs.is_empty()
  claim every hole: Hole { result.holes.has(hole) == drawn_holes.has(hole) }
  claim every line in drawn_lines { result.lines.has(line.undirected()) }
  claim every kept in result.lines {
    any line in drawn_lines { line.undirected() == kept }
  }

  (lines, line_bounds) = gather(drawn_lines)
  arcs = Set.of(drawn_arcs.map(arc => arc.counterclockwise()))
  arc_boxes = arcs.map(arc => arc.bounds())
  var arc_bounds: Bounds? = none
  for box in arc_boxes { arc_bounds = box.including(arc_bounds else box) }

  var bounds = line_bounds else arc_boxes[0]
  if arc_bounds is some(box) { bounds = bounds.including(box) }

  holes = Set.of(drawn_holes)
  line_tree = BoxTree.new(lines.map(line => line.bounds()))
  arc_tree = BoxTree.new(arc_boxes)
  hole_tree = BoxTree.new(holes.map(hole => hole.center.bounds()))
  Cuts { lines, arcs, holes, bounds, line_bounds, arc_bounds, line_tree, arc_tree, hole_tree }
}

// Returns the lines, and their bounds if there are any.
fn gather(drawn: [Line]) -> (Set<Line>, Bounds?) {
  claim if result.1 is some(bounds) { are_bounds_of(bounds, result.0) } else { drawn.is_empty() }
  claim every line in drawn { result.0.has(line.undirected()) }
  claim every kept in result.0 {
    kept.undirected() == kept and any line in drawn { line.undirected() == kept }
  }

  if drawn.is_empty() { return (Set(), none) }

  var lines = Set<Line>(), bounds = drawn[0].bounds()
  lines.add(drawn[0].undirected())
  for line in drawn {
    invariant are_bounds_of(bounds, lines)
    invariant every kept in lines { kept.undirected() == kept }

    lines.add(line.undirected())
    bounds = bounds.including(line.bounds())
  }

  (lines, bounds)
}

// Returns the cuts of one outline, with nothing inside it.
pub fn Cuts.along(curves: [Curve]) -> Cuts { Cuts.new(lines_in(curves), arcs_in(curves), []) }

// Returns true if all of `line` is cut here, to within the tolerance.
pub fn Cuts.has_line(self, line: Line) -> Bool {
  require line.from != line.to
  claim if is_cut_by(line, @lines) { result }
  claim if result and @arcs.is_empty() { stays_near(line, @lines) }

  // Floats round differently from each end, and a description has to agree with the verdict.
  whole = line.undirected()
  if @lines.has(whole) { return true }

  nearby = @lines_around(line.bounds())
  proof congruence.pieces_overlap(whole)
  if tracing.traces(nearby, whole) or coverage.is_covered(whole, nearby) { return true }
  if @arcs.is_empty() { return false }

  nearby_arcs = @arcs_around(line.bounds())
  not nearby_arcs.is_empty()
    and curve_coverage.is_covered(:straight(whole), curves_of(nearby, nearby_arcs))
}

// Returns true if all of `arc` is cut here, to within the tolerance.
pub fn Cuts.has_arc(self, arc: Arc) -> Bool {
  whole = arc.counterclockwise()
  if @arcs.has(whole) { return true }

  area = whole.bounds()
  curve_coverage.is_covered(:round(whole), curves_of(@lines_around(area), @arcs_around(area)))
}

pub fn Cuts.has_curve(self, curve: Curve) -> Bool {
  match curve {
    :straight(line) => @has_line(line)
    :round(arc) => @has_arc(arc)
  }
}

fn Cuts.arcs_around(self, area: Bounds) -> List<Arc> {
  @arc_tree.overlapping(area.widened(tolerance)).map(position => @arcs.key_at(position))
}

fn Cuts.lines_around(self, area: Bounds) -> List<Line> {
  claim every other in result { @lines.has(other) }
  claim every other in @lines {
    if other.bounds().overlaps(area) { result.has(other) }
  }

  positions = @line_tree.overlapping(area.widened(tolerance))
  positions.map(position => @lines.key_at(position))
}

// Returns true if `hole` is cut here, to within the tolerance.
pub fn Cuts.has_hole(self, hole: Hole) -> Bool {
  claim if @holes.has(hole) { result }
  claim if result {
    any cut in @holes {
      -5000 <= cut.center.x - hole.center.x <= 5000
        and -5000 <= cut.center.y - hole.center.y <= 5000
        and -5000 <= cut.diameter - hole.diameter <= 5000
    }
  }

  if @holes.has(hole) { return true }

  nearby = @hole_tree.overlapping(hole.center.bounds().widened(tolerance))
  nearby.any(position => @holes.key_at(position).is_near(hole))
}

// The placement lays these cuts exactly on the others, although the edges may be split differently.
pub spec fn Cuts.is_copied_by(self, other: Cuts, there: Placement) -> Bool {
  @are_straight_like(other)
    and are_same_lines(there, @lines, other.lines)
    and are_same_holes(there, @holes, other.holes)
}

// Arcs are worked out in floats, so nothing is claimed about them, or the lines beside them.
pub spec fn Cuts.are_straight_like(self, other: Cuts) -> Bool {
  @arcs.is_empty() and other.arcs.is_empty()
}

// Returns the placement by which to judge these cuts at that turn, or none if the sizes differ.
pub inline fn Cuts.laid_on(self, other: Cuts, turn: Turn) -> Placement? {
  if not (@arcs.is_empty() and other.arcs.is_empty()) { return @laid_on_with_arcs(other, turn) }
  if not turn.bounds(@bounds).is_size_of(other.bounds) { return none }
  Placement.centering(turn, @bounds, other.bounds)
}

// Returns true if these cuts, turned and centered on the others, coincide with them.
pub fn Cuts.fits(self, other: Cuts, turn: Turn) -> Bool {
  claim every copying: Placement {
    if copying.turn == turn and @is_copied_by(other, copying) { result }
  }

  claim if result {
    any there: Placement {
      there.turn == turn
        and are_near_holes(there, @holes, other.holes)
        and (not @are_straight_like(other) or are_near_lines(there, @lines, other.lines))
    }
  }

  prove every copying: Placement {
    if @is_copied_by(other, copying) { bounds_land_on(copying, @bounds, other.bounds) }
  } by {
    congruence.bounds_follow_lines(copying, @lines, @bounds, other.lines, other.bounds)
  }

  there = @laid_on(other, turn) else return false
  prove every copying: Placement {
    if copying.turn == turn and @is_copied_by(other, copying) { copying == there }
  }

  @holes_coincide(other, there) and @lines_coincide(other, there) and @arcs_coincide(other, there)
}

// Returns true if these cuts fit the others at any turn, with either face up.
pub fn Cuts.fits_some_way(self, other: Cuts) -> Bool { Turn.all.any(turn => @fits(other, turn)) }

fn Cuts.holes_coincide(self, other: Cuts, there: Placement) -> Bool {
  claim if are_same_holes(there, @holes, other.holes) { result }
  claim if result { are_near_holes(there, @holes, other.holes) }

  back = there.inverse()
  @holes.all(hole => other.has_hole(there.hole(hole)))
    and other.holes.all(hole => @has_hole(back.hole(hole)))
}

fn Cuts.lines_coincide(self, other: Cuts, there: Placement) -> Bool {
  claim if are_same_lines(there, @lines, other.lines) { result }
  claim if result and @are_straight_like(other) { are_near_lines(there, @lines, other.lines) }

  back = there.inverse()
  prove every from: Point, onto: Point { lands_on(there, from, onto) == lands_on(back, onto, from) }
  @lines.all(line => other.has_placed_line(there, line))
    and other.lines.all(line => @has_placed_line(back, line))
}

fn Cuts.arcs_coincide(self, other: Cuts, there: Placement) -> Bool {
  back = there.inverse()
  @arcs.all(arc => other.has_arc(there.arc(arc))) and other.arcs.all(arc => @has_arc(back.arc(arc)))
}

fn Cuts.has_placed_line(self, there: Placement, line: Line) -> Bool {
  claim if any placed: Line {
    line_lands_on(there, line, placed) and is_cut_by(placed, @lines)
  } {
    result
  }

  claim if result and @arcs.is_empty() {
    any placed: Line {
      line_lands_on(there, line, placed) and stays_near(placed, @lines)
    }
  }

  @has_line(there.line(line))
}
