// Decides, in exact arithmetic, whether a line is cut in pieces that lie right on it.
//
// Along a straight line, points are in the same order as they are by x and then y. Each line here
// runs from its lesser end, as `Line.undirected` leaves it.
import ./geometry { Line, Point }

// The point is on the line, or would be if the line went on for ever.
pub spec fn is_in_line(line: Line, point: Point) -> Bool {
  (line.to.x - line.from.x) * (point.y - line.from.y)
    == (line.to.y - line.from.y) * (point.x - line.from.x)
}

pub spec fn is_on(line: Line, point: Point) -> Bool {
  is_in_line(line, point) and line.from <= point <= line.to
}

// The piece lies along the line, includes the point, and goes on from there unless the line ends.
pub spec fn carries(piece: Line, line: Line, point: Point) -> Bool {
  is_in_line(line, piece.from)
    and is_in_line(line, piece.to)
    and piece.from <= point <= piece.to
    and (point != piece.to or point == line.to)
}

// Returns true if the pieces leave no gap in the line.
pub fn traces(pieces: [Line], line: Line) -> Bool {
  require line.from < line.to
  claim result == every point: Point {
    if is_on(line, point) {
      any piece in pieces { carries(piece, line, point) }
    }
  }

  var aligned =
    pieces.filter(piece => passes_through(line, piece.from) and passes_through(line, piece.to))
  aligned.sort()
  prove every piece in aligned {
    pieces.has(piece) and is_in_line(line, piece.from) and is_in_line(line, piece.to)
  }

  prove every piece in pieces {
    if is_in_line(line, piece.from) and is_in_line(line, piece.to) { aligned.has(piece) }
  }

  var reached = line.from
  for i, piece in aligned {
    invariant line.from <= reached and is_in_line(line, reached)
    invariant every earlier in aligned[..i] { earlier.to <= reached }
    invariant every point: Point {
      if line.from <= point < reached {
        any earlier in aligned { earlier.from <= point < earlier.to }
      }
    }

    invariant reached == line.from
      or any earlier in aligned { earlier.from <= reached and reached == earlier.to }

    if piece.from > reached {
      prove every later in aligned[i..] { later.from >= piece.from }
      break
    }

    if piece.to > reached { reached = piece.to }
  }

  prove every piece in aligned { piece.to <= reached or piece.from > reached }
  prove reached >= line.to
    or (is_on(line, reached) and every piece in pieces { not carries(piece, line, reached) })
  reached >= line.to
}

fn passes_through(line: Line, point: Point) -> Bool {
  claim result == is_in_line(line, point)

  (span, offset) = (line.to.minus(line.from), point.minus(line.from))
  i128(span.x) * offset.y == i128(span.y) * offset.x
}

// A point that's between two others on a line is also between them in height.
pub proof fn lies_between(line: Line, low: Point, point: Point, high: Point) {
  require line.from < line.to, low <= point <= high
  require is_in_line(line, low), is_in_line(line, point), is_in_line(line, high)
  claim min(low.y, high.y) <= point.y <= max(low.y, high.y)
}
