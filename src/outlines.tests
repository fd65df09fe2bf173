import random
import ./drawing

fn outlines_of(text: Str) -> List<Outline> { join(tidy(drawing.parse(text).lines)) }

fn at(x: Int, y: Int) -> Point { Point { x: x * 1_000_000, y: y * 1_000_000 } }

const three_sides = "line 0 0 10 0\nline 10 0 10 5\nline 10 5 0 5\n"
const plate = "{three_sides}line 0 5 0 0\n"
const cutout = "line 1 1 3 1\nline 3 1 2 3\nline 2 3 1 1\n"

test "lines join up in any order and direction, with the outer outline first" (seed: u32) {
  var rng = random.new(seed), lines = drawing.parse(cutout + plate).lines
  rng.shuffle(edit lines)
  for edit line in lines {
    if rng.below(2) == 0 { line = line.reversed() }
  }

  expect join(tidy(lines)).map(outline => outline.lines.map(line => line.from))
    == [[at(0, 0), at(0, 5), at(10, 5), at(10, 0)], [at(1, 1), at(2, 3), at(3, 1)]]
}

test "leaving out any one line opens the drawing" {
  var lines = drawing.parse(cutout + plate).lines
  _ = lines.remove(each(0..7))
  expect join(tidy(lines)) fails :loose_end(_)
}

test "a gap is bridged up to the tolerance, and no further" {
  expect outlines_of("{three_sides}line 0 5 0 0.005").size == 1
  expect outlines_of("{three_sides}line 0 5 0.003 0.004").size == 1
  expect outlines_of("{three_sides}line 0 5 0 0.005001") fails Flaw.loose_end(at(0, 0))
  expect outlines_of("{three_sides}line 0 5 0.004 0.004") fails Flaw.loose_end(at(0, 0))
}

test "lines that are tiny, of no length or repeated don't open an outline" {
  extra = each(
    "line 0 5 0 0.002\nline 0 0.002 0 0.001\nline 0 0.001 0 0",
    "line 0 5 0 0.0031\nline 0 0.003 0 0.0001",
    "line 0 5 0 0\nline 0 0 0 0\nline 7 7 7 7",
    "line 0 5 0 0\nline 0 0 0 5\n{three_sides}",
  )
  expect outlines_of(three_sides + extra).size == 1
}

test "stray lines, forks and paths that double back are flaws" {
  expect outlines_of("hole 0 0 5") fails Flaw.no_lines
  expect outlines_of("{plate}line 5 0 5 5") fails Flaw.loose_end(at(5, 0))
  expect outlines_of("{plate}line 5 2 5 2.001") fails Flaw.loose_end(at(5, 2))
  expect outlines_of("{plate}line 0 0 10 5") fails Flaw.fork(at(0, 0))
  expect outlines_of("line 0 0 9 0\nline 9 0 4 0\nline 4 0 0 0") fails Flaw.flat(at(0, 0))
}

test "an open outline doesn't close by being drawn twice" {
  expect outlines_of(three_sides + three_sides) fails :loose_end(_)
  again = "line 0 0.001 10.001 0\nline 10.001 0 10 5.001\nline 10 5.001 0.001 5"
  expect outlines_of(three_sides + again) fails :flat(_)
}
