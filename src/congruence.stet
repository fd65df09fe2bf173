// What it means for one part to be a copy of another, in exact arithmetic. Only claims use this.
import ./geometry { Bounds, Hole, Line, Point }
import ./placement { Placement, unmoved }
import ./stretches { comes_near, steps }
import ./tracing { carries, is_on }

pub spec fn placed_x(there: Placement, point: Point) -> Int {
  there.shift.x + match there.turn {
    :upright | :top_to_bottom => point.x
    :half | :left_to_right => -point.x
    :three_quarters | :rising_diagonal => point.y
    :quarter | :falling_diagonal => -point.y
  }
}

pub spec fn placed_y(there: Placement, point: Point) -> Int {
  there.shift.y + match there.turn {
    :upright | :left_to_right => point.y
    :half | :top_to_bottom => -point.y
    :quarter | :rising_diagonal => point.x
    :three_quarters | :falling_diagonal => -point.x
  }
}

pub spec fn lands_on(there: Placement, from: Point, onto: Point) -> Bool {
  placed_x(there, from) == onto.x and placed_y(there, from) == onto.y
}

pub spec fn line_lands_on(there: Placement, line: Line, onto: Line) -> Bool {
  (lands_on(there, line.from, onto.from) and lands_on(there, line.to, onto.to))
    or (lands_on(there, line.from, onto.to) and lands_on(there, line.to, onto.from))
}

pub spec fn hole_lands_on(there: Placement, hole: Hole, onto: Hole) -> Bool {
  lands_on(there, hole.center, onto.center) and hole.diameter == onto.diameter
}

// Within 0.005 mm along each axis, and in diameter.
pub spec fn hole_lands_near(there: Placement, hole: Hole, onto: Hole) -> Bool {
  -5000 <= placed_x(there, hole.center) - onto.center.x <= 5000
    and -5000 <= placed_y(there, hole.center) - onto.center.y <= 5000
    and -5000 <= hole.diameter - onto.diameter <= 5000
}

pub spec fn encloses(bounds: Bounds, point: Point) -> Bool {
  bounds.low.x <= point.x <= bounds.high.x and bounds.low.y <= point.y <= bounds.high.y
}

// The bounds are the smallest that enclose the lines.
pub spec fn are_bounds_of(bounds: Bounds, lines: Set<Line>) -> Bool {
  (every line in lines { encloses(bounds, line.from) and encloses(bounds, line.to) })
    and (any line in lines { min(line.from.x, line.to.x) == bounds.low.x })
    and (any line in lines { min(line.from.y, line.to.y) == bounds.low.y })
    and (any line in lines { max(line.from.x, line.to.x) == bounds.high.x })
    and (any line in lines { max(line.from.y, line.to.y) == bounds.high.y })
}

// Every point of the line is cut by one of the others that lies right along it.
pub spec fn is_traced(line: Line, others: Set<Line>) -> Bool {
  line.from < line.to and every point: Point {
    if is_on(line, point) {
      any piece in others { carries(piece, line, point) }
    }
  }
}

// The line is cut exactly, whether whole, in pieces or as part of a longer one.
pub spec fn is_cut_by(line: Line, others: Set<Line>) -> Bool {
  opaque

  others.has(line.undirected()) or is_traced(line.undirected(), others)
}

// The placement makes the two cut just the same, however their edges are split into lines.
pub spec fn are_same_lines(there: Placement, first: Set<Line>, second: Set<Line>) -> Bool {
  (every line in first {
    any placed: Line {
      line_lands_on(there, line, placed) and is_cut_by(placed, second)
    }
  })
    and (every onto in second {
      any source: Line {
        line_lands_on(there, source, onto) and is_cut_by(source, first)
      }
    })
}

pub spec fn are_same_holes(there: Placement, first: Set<Hole>, second: Set<Hole>) -> Bool {
  (every hole in first {
    any onto in second { hole_lands_on(there, hole, onto) }
  })
    and (every onto in second {
      any hole in first { hole_lands_on(there, hole, onto) }
    })
}

pub spec fn are_near_holes(there: Placement, first: Set<Hole>, second: Set<Hole>) -> Bool {
  (every hole in first {
    any onto in second { hole_lands_near(there, hole, onto) }
  })
    and (every onto in second {
      any hole in first { hole_lands_near(there, hole, onto) }
    })
}

// The line is cut exactly, or never strays more than 0.0051 mm from them along either axis.
pub spec fn stays_near(line: Line, others: Set<Line>) -> Bool {
  is_cut_by(line, others) or every step in 0..=steps {
    any other in others { comes_near(line.undirected(), step, other) }
  }
}

pub spec fn are_near_lines(there: Placement, first: Set<Line>, second: Set<Line>) -> Bool {
  (every line in first {
    any placed: Line {
      line_lands_on(there, line, placed) and stays_near(placed, second)
    }
  })
    and (every onto in second {
      any source: Line {
        line_lands_on(there, source, onto) and stays_near(source, first)
      }
    })
}

pub spec fn bounds_land_on(there: Placement, bounds: Bounds, onto: Bounds) -> Bool {
  onto.low.x == min(placed_x(there, bounds.low), placed_x(there, bounds.high))
    and onto.low.y == min(placed_y(there, bounds.low), placed_y(there, bounds.high))
    and onto.high.x == max(placed_x(there, bounds.low), placed_x(there, bounds.high))
    and onto.high.y == max(placed_y(there, bounds.low), placed_y(there, bounds.high))
}

// This is why the bounds alone can say where a copy has been shifted to.
pub proof fn bounds_follow_lines(
  there: Placement,
  lines: Set<Line>,
  bounds: Bounds,
  copies: Set<Line>,
  onto: Bounds,
) {
  require are_bounds_of(bounds, lines), are_bounds_of(onto, copies)
  claim if are_same_lines(there, lines, copies) { bounds_land_on(there, bounds, onto) }

  prove every line: Line {
    if is_cut_by(line, lines) { encloses(bounds, line.from) and encloses(bounds, line.to) }
  } by {
    cut_is_enclosed(line, lines, bounds)
  }

  prove every line: Line {
    if is_cut_by(line, copies) { encloses(onto, line.from) and encloses(onto, line.to) }
  } by {
    cut_is_enclosed(line, copies, onto)  // The same goes for the copies.
  }
}

proof fn cut_is_enclosed(line: Line, others: Set<Line>, bounds: Bounds) {
  require are_bounds_of(bounds, others)
  claim if is_cut_by(line, others) { encloses(bounds, line.from) and encloses(bounds, line.to) }

  whole = line.undirected()
  if is_traced(whole, others) {
    prove every piece in others {
      if carries(piece, whole, whole.from) { encloses(bounds, whole.from) }
    }

    prove every piece in others {
      if carries(piece, whole, whole.to) { encloses(bounds, whole.to) }
    }
  }
}

// So only the lines around a line can help to cut it.
pub proof fn pieces_overlap(line: Line) {
  require line.from < line.to
  claim every piece: Line, point: Point {
    if is_on(line, point) and carries(piece, line, point) { piece.bounds().overlaps(line.bounds()) }
  } by {
    tracing.lies_between(line, line.from, point, line.to)
  }
}

// These two show that `are_same_lines` takes in what a designer would call a copy.
pub proof fn moving_keeps_lines(there: Placement, first: Set<Line>, second: Set<Line>) {
  require every line in first { line.undirected() == line }
  require every onto in second { onto.undirected() == onto }
  require every line in first {
    any onto in second { line_lands_on(there, line, onto) }
  }

  require every onto in second {
    any line in first { line_lands_on(there, line, onto) }
  }

  claim are_same_lines(there, first, second)
}

pub proof fn splitting_keeps_lines(whole: Set<Line>, split: Set<Line>, edge: Line, middle: Point) {
  require whole.has(edge), is_on(edge, middle), middle != edge.from, middle != edge.to
  require every line in whole { line.undirected() == line }
  require every line: Line {
    split.has(line)
      == ((whole.has(line) and line != edge)
        or line == Line { ..edge, to: middle }
        or line == Line { ..edge, from: middle })
  }

  claim are_same_lines(unmoved, whole, split) and are_same_lines(unmoved, split, whole)

  split_is_cut(edge, middle, whole, split)
  prove every line in whole {
    is_cut_by(line, split) and line_lands_on(unmoved, line, line)
  }

  prove every line in split {
    is_cut_by(line, whole) and line_lands_on(unmoved, line, line)
  }
}

proof fn split_is_cut(edge: Line, middle: Point, whole: Set<Line>, split: Set<Line>) {
  require is_on(edge, middle), middle != edge.from, middle != edge.to
  require whole.has(edge),
    split.has(Line { ..edge, to: middle }),
    split.has(Line { ..edge, from: middle })
  claim is_cut_by(edge, split)
  claim is_cut_by(Line { ..edge, to: middle }, whole)
    and is_cut_by(Line { ..edge, from: middle }, whole)
}
