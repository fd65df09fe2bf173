import random
import ./drawing

fn covers(others: Str, line: Str) -> Bool {
  is_covered(drawing.parse(line).lines[0], drawing.parse(others).lines)
}

test "a slanted line and its rounded pieces cover each other" {
  pieces = "line 0 0 3.333 1\nline 10 3 6.667 2\nline 3.333 1 6.667 2"
  expect covers(pieces, "line 0 0 10 3")
  for piece in pieces.lines() { expect covers("line 0 0 10 3", piece) }
}

test "a line isn't covered just because its ends are" {
  expect not covers("line 0 0 4 0\nline 4.011 0 10 0", "line 0 0 10 0")
  expect not covers("line 0 0 5 0.01\nline 5 0.01 10 0", "line 0 0 10 0")
  expect not covers("line 0 -1 0 1\nline 10 -1 10 1", "line 0 0 10 0")
  expect not covers("", "line 0 0 0.001 0")
}

test "the tolerance holds beside a line and past its end" {
  expect covers("line 0 0.005 10 0.005", "line 0 0 10 0")
  expect not covers("line 0 0.005001 10 0.005001", "line 0 0 10 0")
  expect covers("line 0 0 9.995 0", "line 0 0 10 0")
  expect not covers("line 0 0 9.994999 0", "line 0 0 10 0")
}

test "the longest line is judged as finely as a short one" {
  long = "line -1e9 -1e9 1e9 1e9"
  expect covers("line -1e9 -1e9 7 7.004\nline 7 7.004 1e9 1e9", long)
  expect not covers("line -1e9 -1e9 7 7.008\nline 7 7.008 1e9 1e9", long)
}

fn distance_to(line: Line, x: F64, y: F64) -> F64 {
  (run, rise) = (F64(line.to.x - line.from.x), F64(line.to.y - line.from.y))
  (across, up) = (x - F64(line.from.x), y - F64(line.from.y))
  fraction = ((across * run + up * rise) / (run * run + rise * rise)).clamp(0.0, 1.0)
  (across - fraction * run).hypot(up - fraction * rise)
}

// The plain version: steps along the line, and returns the furthest that it gets from the others.
fn furthest_stray(line: Line, others: [Line]) -> F64 {
  var furthest = 0.0
  for step in 0..=1000 {
    x = F64(line.from.x) + F64((line.to.x - line.from.x) * step) / 1000.0
    y = F64(line.from.y) + F64((line.to.y - line.from.y) * step) / 1000.0
    furthest = max(furthest, others.map(other => distance_to(other, x, y)).min() else 1e9)
  }

  furthest
}

// The lines are only a few tolerances long, so that near misses are common.
fn random_line(edit rng: random.Rng) -> Line {
  loop {
    from = Point { x: rng.below(20) * 1000, y: rng.below(20) * 1000 }
    to = Point { x: rng.below(20) * 1000, y: rng.below(20) * 1000 }
    if from != to { return Line { from, to } }
  }
}

test "agrees with stepping along the line" (seed: u32) {
  var rng = random.new(seed)
  line = random_line(edit rng)
  others = List.filled_by(1 + rng.below(4), _ => random_line(edit rng))

  // A step is under 27 nm, so the furthest point is within 14 nm of one that was tried.
  stray = furthest_stray(line, others)
  if is_covered(line, others) { expect stray <= 5000.001 } else { expect stray > 5000.0 - 14.0 }
}

type Magnitude = Int where 20 <= it <= 49

test "the exact check passes what the floats find, on lines of any length and slope" (
  seed: u32,
  magnitude: Magnitude,
) {
  var rng = random.new(seed)
  reach = 1 << magnitude
  from = Point { x: rng.below(1 << 49) - (1 << 48), y: rng.below(1 << 49) - (1 << 48) }
  span = Point { x: reach / 2 + rng.below(reach / 2), y: rng.below(2 * reach) - reach }
  line = Line { from, to: from.plus(span) }
  share = 0.25 + rng.float() / 2.0

  for (aside, is_near) in [(4_990.0, true), (-4_990.0, true), (5_010.0, false), (-5_010.0, false)] {
    x = F64(span.x) * share - F64(span.y) * aside / line.length()
    y = F64(span.y) * share + F64(span.x) * aside / line.length()
    bend =
      from.plus(Point { x: x.to_int() else panic("it fits"), y: y.to_int() else panic("it fits") })
    pieces = [Line { from, to: bend }, Line { from: line.to, to: bend }]
    for piece in pieces { expect is_covered(piece, [line]) == is_near }
    if is_near { expect is_covered(line, pieces) }
  }
}
