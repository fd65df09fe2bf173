// A part's shape, and the rule for when two shapes are the same.
import ./circles
import ./congruence { are_near_holes, are_near_lines }
import ./cuts { Cuts }
import ./drawing { Drawing }
import ./formats { Format }
import ./geometry { Hole, Point }
import ./outlines { Outline }
import ./placement { Placement, Turn }

// Only a drawing whose outlines close can become a Shape.
pub type Shape {
  pub readonly cuts: Cuts,
  pub readonly outlines: List<Outline>,  // The outer one is first, and the rest are cutouts.
  pub readonly is_marked: Bool,
}

pub fn Shape.new(drawn: Drawing) -> Shape {
  claim if succeeds {
    outlines.close_up(
      outlines.chords_of(outlines.tidy(drawn.lines), outlines.tidy_arcs(drawn.arcs))
    )
  }

  // The shape has just what was drawn, in no particular order.
  claim if succeeds {
    result.is_marked == drawn.is_marked
      and (result.cuts.arcs.is_empty() or not drawn.arcs.is_empty())
      and (every hole: Hole { result.cuts.holes.has(hole) == drawn.holes.has(hole) })
      and (every line in drawn.lines {
        line.from == line.to or result.cuts.lines.has(line.undirected())
      })
      and (every kept in result.cuts.lines {
        any line in drawn.lines { line.from != line.to and line.undirected() == kept }
      })
  }

  (lines, arcs) = (outlines.tidy(drawn.lines), outlines.tidy_arcs(drawn.arcs))
  joined = outlines.join(lines, arcs)
  Shape { cuts: Cuts.new(lines, arcs, drawn.holes), outlines: joined, is_marked: drawn.is_marked }
}

pub data BadExport { reason: Text }

pub fn Shape.read(export: Str, format: Format = :part) -> Shape {
  Shape.new(format.parse(export)) catch e { fail BadExport { reason: "{e}" } }
}

// Returns true if a blank that's cut to one shape can be used as the other. A blank with no marked
// face can be turned over, so its mirror image will do.
pub fn Shape.is_same_as(self, other: Shape) -> Bool {
  // A copy that's shifted, turned or split is the same. So is a mirror image, if there's no mark.
  claim every there: Placement {
    if @cuts.is_copied_by(other.cuts, there) and @is_marked == other.is_marked {
      result or (@is_marked and there.turn.is_mirror)
    }
  }

  // Nobody gets a part with an edge or a hole out of place, or with its marked face on the wrong
  // side.
  claim if result {
    @is_marked == other.is_marked and any there: Placement {
      (not @cuts.are_straight_like(other.cuts)
          or are_near_lines(there, @cuts.lines, other.cuts.lines))
        and are_near_holes(there, @cuts.holes, other.cuts.holes)
        and not (@is_marked and there.turn.is_mirror)
    }
  }

  @is_marked == other.is_marked
    and Turn.all.any(turn => not (@is_marked and turn.is_mirror) and @cuts.fits(other.cuts, turn))
}

// Returns the outer outline alone, with no holes or cutouts.
pub fn Shape.blank(self) -> Cuts { Cuts.along(@outlines[0].curves) }

// Returns the outer outline's circle, if it's round.
pub fn Shape.rim(self) -> Hole? { circles.circle_of(@outlines[0]) }

// Returns the longer and the shorter side. Shapes that are the same agree in both, to within
// `max_size_difference`.
pub fn Shape.sides(self) -> Point {
  (width, height) = (@cuts.bounds.width(), @cuts.bounds.height())
  Point { x: max(width, height), y: min(width, height) }
}
