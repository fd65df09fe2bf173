// Reads the text of an export, which has one item on each line, in millimeters:
//
//     marked            # The two faces differ, so the blank can't be turned over.
//     line 0 0 100 0    # from x y, to x y
//     hole 20 25 6.5    # center x y, diameter
import ./arcs { Arc }
import ./geometry { Hole, Line, Point, nanometers_per_mm }

// 1,000 km. Up to here, an F64 holds every nanometer exactly.
pub const max_length = 1_000_000_000 * nanometers_per_mm

// What an export says. Nothing has checked yet that its lines and arcs make outlines.
pub data Drawing {
  lines: List<Line> = [],
  arcs: List<Arc> = [],
  holes: List<Hole> = [],
  is_marked: Bool = false,
}

pub table Mistake | message: Str {
  unknown_item    | "expected 'line X1 Y1 X2 Y2', 'hole X Y DIAMETER' or 'marked'"
  not_a_number    | "expected a number of millimeters, such as 12.5"
  out_of_range    | "a number is beyond 1,000,000,000 mm"
  empty_hole      | "a hole's diameter has to be above 0"
}

pub data BadLine { number: Int, mistake: Mistake }

pub BadLine is Shown {
  fn text(self) -> Text { "line {@number}: {@mistake.message}" }
}

// An item that isn't understood fails the whole export, since skipping it could hide a change.
pub fn parse(text: Str) -> Drawing {
  var drawing = Drawing {}
  for index, line in text.trim_prefix("\u{feff}").lines() {
    (item, _comment) = line.cut('#')
    drawing.add_item(item.words().list()) catch mistake {
      fail BadLine { number: index + 1, mistake }
    }
  }

  drawing
}

fn Drawing.add_item(edit self, words: [Str]) {
  match words {
    [] => {}
    ["marked"] => @is_marked = true
    ["line", x1, y1, x2, y2] => {
      @lines.push(Line { from: parse_point(x1, y1), to: parse_point(x2, y2) })
    }
    ["hole", x, y, diameter] => {
      hole = Hole { center: parse_point(x, y), diameter: parse_length(diameter) }
      if hole.diameter <= 0 { fail Mistake.empty_hole }
      @holes.push(hole)
    }
    else => fail Mistake.unknown_item
  }
}

fn parse_point(x: Str, y: Str) -> Point { Point { x: parse_length(x), y: parse_length(y) } }

fn parse_length(word: Str) -> Int {
  millimeters = word.to_float() else fail Mistake.not_a_number
  nanometers = (millimeters * F64(nanometers_per_mm)).round()
  nanometers.to_int(-max_length, max_length) else fail Mistake.out_of_range
}
