// The lines and holes that are cut for a part, indexed so that another part can be laid on them.
import ./box_tree { BoxTree }
import ./coverage
import ./geometry { Bounds, Hole, Line, tolerance }
import ./placement { Placement, Turn }

pub type Cuts {
  pub readonly lines: Set<Line>,
  pub readonly holes: Set<Hole>,
  pub readonly bounds: Bounds,  // of the lines
  line_tree: BoxTree,
  hole_tree: BoxTree,
}

pub fn Cuts.new(drawn_lines: [Line], drawn_holes: [Hole]) -> Cuts {
  require not drawn_lines.is_empty()

  var lines = Set<Line>(), bounds = drawn_lines[0].bounds()
  for line in drawn_lines {
    lines.add(line.undirected())
    bounds = bounds.including(line.bounds())
  }

  holes = Set.of(drawn_holes)
  line_tree = BoxTree.new(lines.map(line => line.bounds()))
  hole_tree = BoxTree.new(holes.map(hole => hole.center.bounds()))
  Cuts { lines, holes, bounds, line_tree, hole_tree }
}

// Returns true if all of `line` is cut here, to within the tolerance.
pub fn Cuts.has_line(self, line: Line) -> Bool {
  if @lines.has(line.undirected()) { return true }

  nearby = @line_tree.overlapping(line.bounds().widened(tolerance))
  coverage.is_covered(line, nearby.map(position => @lines.key_at(position)))
}

// Returns true if `hole` is cut here, to within the tolerance.
pub fn Cuts.has_hole(self, hole: Hole) -> Bool {
  if @holes.has(hole) { return true }

  nearby = @hole_tree.overlapping(hole.center.bounds().widened(tolerance))
  nearby.any(position => @holes.key_at(position).is_near(hole))
}

// Returns true if these cuts, turned and centered on the others, coincide with them.
pub fn Cuts.fits(self, other: Cuts, turn: Turn) -> Bool {
  if not turn.bounds(@bounds).is_size_of(other.bounds) { return false }

  there = Placement.centering(turn, @bounds, other.bounds)
  back = there.inverse()
  @holes.all(hole => other.has_hole(there.hole(hole)))
    and other.holes.all(hole => @has_hole(back.hole(hole)))
    and @lines.all(line => other.has_line(there.line(line)))
    and other.lines.all(line => @has_line(back.line(line)))
}
