import math { pi, tau }
import random
import ./differences
import ./samples { bulging_polygon, dxf_of, groups, polygon }
import ./shape { Shape }

// Returns the corners of facets from the angle `start`, which stray from their arc by just
// `height`. The first is shorter, so that they end anywhere. The arc's end is left out.
fn facets(
  x: F64,
  radius: F64,
  start: F64,
  sweep: F64,
  height: F64,
  first_share: F64,
) -> List<Text> {
  step = 2.0 * (1.0 - height / radius).acos()
  var turns: List<F64> = [0.0], turn = step * first_share
  while turn < sweep - step / 100.0 {
    turns.push(turn)
    turn += step
  }

  turns.map(turned => "{x + radius * (start + turned).cos()} {radius * (start + turned).sin()}")
}

type Outer = disc | dome | obround | lens

// Returns a part as a DXF with arcs, and as a .part file with facets. Both have a hole at (x, 0.3).
fn drawn_twice(outer: Outer, height: F64, x: F64, seed: u32) -> (Shape, Shape) {
  var rng = random.new(seed)
  (r, share) = (1.0 + 60.0 * rng.float(), 0.1 + 0.9 * rng.float())
  (entities, corners) = match outer {
    :disc => (
      groups("0 CIRCLE, 10 0, 20 0, 40 {r}"),
      facets(0.0, r, tau * rng.float(), tau, height, share),
    )
    :dome =>
      (bulging_polygon("0 {-r} 1, 0 {r}"), facets(0.0, r, -pi / 2.0, pi, height, share) + ["0 {r}"])
    :obround => (
      bulging_polygon("9 {-r} 1, 9 {r}, 0 {r} 1, 0 {-r}"),
      facets(9.0, r, -pi / 2.0, pi, height, share)
        + ["9 {r}"]
        + facets(0.0, r, pi / 2.0, pi, height, 1.1 - share)
        + ["0 {-r}"],
    )
    :lens => {
      (tip, bulge) = (r * (pi / 3.0).sin(), (pi / 6.0).tan())
      (
        bulging_polygon("0 {-tip} {bulge}, 0 {tip} {bulge}"),
        facets(-r / 2.0, r, -pi / 3.0, tau / 3.0, height, share)
          + facets(r / 2.0, r, tau / 3.0, tau / 3.0, height, 1.1 - share),
      )
    }
  }

  (
    Shape.read(dxf_of(entities + groups("0 CIRCLE, 10 0.2, 20 0.3, 40 0.1")), :dxf),
    Shape.read("{polygon(corners.join(","))}hole {x} 0.3 0.2"),
  )
}

test "facets within the tolerance are the same as their arc, wherever they fall" (
  outer: Outer,
  seed: u32,
) {
  for (height, is_same) in [(0.001, true), (0.0045, true), (0.0055, false), (0.009, false)] {
    (round, faceted) = drawn_twice(outer, height, 0.2, seed)
    expect (height, round.is_same_as(faceted)) == (height, is_same)
    expect (height, faceted.is_same_as(round)) == (height, is_same)
  }
}

test "facets don't hide a hole's move, or add to its description" (outer: Outer, seed: u32) {
  for (x, is_same) in [(0.1955, true), (0.2045, true), (0.1945, false), (0.2055, false)] {
    (round, faceted) = drawn_twice(outer, 0.0045, x, seed)
    expect (x, round.is_same_as(faceted)) == (x, is_same)
  }

  (round, faceted) = drawn_twice(outer, 0.0045, 0.25, seed)
  expect differences.describe(round, faceted).size == 1
  expect differences.describe(faceted, round).size == 1
}

test "a faceted cutout is the same as a slot, but never as a hole" {
  sheet = "-90 -90, 90 -90, 90 90, -90 90"
  ring = Shape.read(polygon(sheet) + polygon(facets(0.0, 3.0, 0.0, tau, 0.0001, 1.0).join(",")))
  hole = Shape.read(dxf_of(bulging_polygon(sheet) + bulging_polygon("-3 0 1, 3 0 1")), :dxf)
  expect not ring.is_same_as(hole)

  dome = facets(0.0, 3.0, 0.0, pi, 0.004, 0.5) + ["-3 0"]
  expect Shape.read(polygon(sheet) + polygon(dome.join(",")))
    .is_same_as(Shape.read(dxf_of(bulging_polygon(sheet) + bulging_polygon("-3 0, 3 0 1")), :dxf))
}
