import math { pi }
import random
import ./drawing

fn outlines_of(text: Str) -> List<Outline> { join(tidy(drawing.parse(text).lines)) }

fn at(x: Int, y: Int) -> Point { Point { x: x * 1_000_000, y: y * 1_000_000 } }

const three_sides = "line 0 0 10 0\nline 10 0 10 5\nline 10 5 0 5\n"
const plate = "{three_sides}line 0 5 0 0\n"
const cutout = "line 1 1 3 1\nline 3 1 2 3\nline 2 3 1 1\n"

test "lines join up in any order and direction, with the outer outline first" (seed: u32) {
  var rng = random.new(seed), lines = drawing.parse(cutout + plate).lines
  rng.shuffle(edit lines)
  for edit line in lines {
    if rng.below(2) == 0 { line = line.reversed() }
  }

  expect join(tidy(lines)).map(outline => outline.curves.map(curve => curve.chord().from))
    == [[at(0, 0), at(0, 5), at(10, 5), at(10, 0)], [at(1, 1), at(2, 3), at(3, 1)]]
}

test "leaving out any one line opens the drawing" {
  var lines = drawing.parse(cutout + plate).lines
  _ = lines.remove(each(0..7))
  expect join(tidy(lines)) fails :loose_end(_)
}

test "a gap is bridged up to the tolerance, and no further" {
  expect outlines_of("{three_sides}line 0 5 0 0.005").size == 1
  expect outlines_of("{three_sides}line 0 5 0.003 0.004").size == 1
  expect outlines_of("{three_sides}line 0 5 0 0.005001") fails Flaw.loose_end(at(0, 0))
  expect outlines_of("{three_sides}line 0 5 0.004 0.004") fails Flaw.loose_end(at(0, 0))
}

test "lines that are tiny, of no length or repeated don't open an outline" {
  extra = each(
    "line 0 5 0 0.002\nline 0 0.002 0 0.001\nline 0 0.001 0 0",
    "line 0 5 0 0.0031\nline 0 0.003 0 0.0001",
    "line 0 5 0 0\nline 0 0 0 0\nline 7 7 7 7",
    "line 0 5 0 0\nline 0 0 0 5\n{three_sides}",
  )
  expect outlines_of(three_sides + extra).size == 1
}

test "stray lines, forks and paths that double back are flaws" {
  expect outlines_of("hole 0 0 5") fails Flaw.no_lines
  expect outlines_of("{plate}line 5 0 5 5") fails Flaw.loose_end(at(5, 0))
  expect outlines_of("{plate}line 5 2 5 2.001") fails Flaw.loose_end(at(5, 2))
  expect outlines_of("{plate}line 0 0 10 5") fails Flaw.fork(at(0, 0))
  expect outlines_of("line 0 0 9 0\nline 9 0 4 0\nline 4 0 0 0") fails Flaw.flat(at(0, 0))
}

test "an open outline doesn't close by being drawn twice" {
  expect outlines_of(three_sides + three_sides) fails :loose_end(_)
  again = "line 0 0.001 10.001 0\nline 10.001 0 10 5.001\nline 10 5.001 0.001 5"
  expect outlines_of(three_sides + again) fails :flat(_)
}

// Angles are in degrees.
fn arc_about(center: Point, radius: Int, start: F64, end: F64) -> Arc {
  Arc.around(center, radius * 1_000_000, start.to_radians(), (end - start).to_radians())
}

fn with_arcs(text: Str, arcs: [Arc]) -> List<Outline> {
  join(tidy(drawing.parse(text).lines), tidy_arcs(arcs))
}

fn bulging(from: Point, to: Point, bulge: F64) -> Arc {
  Arc.bulging(Line { from, to }, bulge) else panic("it isn't too wide")
}

test "two arcs, or an arc and a line, make an outline, whose area takes in the bulges" {
  dome = arc_about(at(0, 0), 10, 0.0, 180.0)
  outlines = with_arcs("line -10 0 10 0\n{cutout}", [each(dome, dome.reversed())])
  expect outlines.map(outline => outline.curves.size) == [2, 3]
  expect outlines[0].area().is_near(pi * 50e12, 1e8)
  expect with_arcs("", [dome, bulging(at(10, 0), at(-10, 0), each(0.5, -0.5))]).size == 1
  expect with_arcs("", [arc_about(at(0, 0), 10, 0.0, each(359.99, 360.0))]).size == 1
}

test "arcs have to close, as lines do" {
  dome = arc_about(at(0, 0), 10, 0.0, 180.0)
  expect with_arcs("", each([dome], [arc_about(at(0, 0), 10, 0.0, 359.9)])) fails :loose_end(_)
  expect with_arcs("", [dome, dome.reversed()]) fails :loose_end(_)
  expect with_arcs("line -10 0 9.994 0", [dome]) fails :loose_end(_)
  expect with_arcs("line -10 0 10 0", [dome, bulging(at(10, 0), at(-10, 0), 0.5)]) fails :fork(_)
  expect with_arcs("line -10 0 10 0", [bulging(at(10, 0), at(-10, 0), 1e-4)]) fails :flat(_)
}

test "a repeated arc is ignored however it's drawn, but a sliver's neighbor isn't" {
  quarter = arc_about(at(0, 0), 10, 0.0, 90.0)
  again = each(
    quarter,
    quarter.reversed(),
    bulging(at(0, 10), at(10, 0), -0.4142),
    arc_about(at(0, 0), 10, 0.001, 90.0),
    arc_about(at(0, 0), 10, 45.0, 45.0),
  )

  expect with_arcs("line 0 10 10 0", [quarter, again])[0].curves.size == 2
  slivers = List.filled_by(9, i => arc_about(at(0, 0), 10, F64(i) / 100.0, F64(i + 1) / 100.0))
  expect tidy_arcs(slivers).size == 9
}

// Each arc's center, radius, start and sweep.
const oval = [
  (0, -3, 7, 36.87, 106.26),
  (-4, 0, 2, 143.13, 73.74),
  (0, 3, 7, 216.87, 106.26),
  (4, 0, 2, -36.87, 73.74),
]

test "an arc is one edge wherever it's split, and a tangent arc of another radius is the next" (
  seed: u32,
) {
  var rng = random.new(seed), pieces = List<Arc>()
  for (x, y, radius, start, sweep) in oval {
    var from = start
    for share in List.filled_by(rng.below(4), _ => 1 + rng.below(99)).sorted() + [100] {
      to = start + sweep * F64(share) / 100.0
      pieces.push(arc_about(at(x, y), radius, from, to))
      from = to
    }
  }

  expect with_arcs("", pieces)[0].edges().size == 4
}
