import math { tau }
import random
import ./dxf
import ./samples { bulging_polygon, dxf_of, dxf_plate, groups }

fn sorted_out(entities: Str) -> Drawing { sort_out(dxf.parse(dxf_of(entities))) }

fn holes(text: Str) -> List<Hole> { drawing.parse(text).holes }

// A circle about (20, 25), drawn in each way.
fn any_circle(radius: Int) -> Text {
  about = "10 20, 20 25, 40 {radius}"
  each(
    groups("0 CIRCLE, {about}"),
    groups("0 ARC, {about}, 50 0, 51 360"),
    groups("0 ARC, {about}, 50 0, 51 359.9999"),
    groups("0 ARC, {about}, 50 90, 51 0, 0 ARC, {about}, 50 0, 51 90"),
    bulging_polygon("{20 - radius} 25 -1, {20 + radius} 25 -1"),
    bulging_polygon("{20 - radius} 25 1, {20 + radius} 25 1, {20 - radius} 25.000001"),
  )
}

fn has_just(drawn: Drawing, written: Str) -> Bool {
  [hole] = drawn.holes else return false
  hole.center.squared_distance(holes(written)[0].center) <= 2
    and (hole.diameter - holes(written)[0].diameter).abs() <= 2
}

test "a whole circle is a hole, however it's drawn" {
  drawn = sorted_out(dxf_plate + any_circle(3))
  expect has_just(drawn, "hole 20 25 6") and drawn.arcs.is_empty()
}

test "the largest circle is the outer outline, even if it's repeated" {
  again = each("", "0\nCIRCLE\n10\n20\n20\n25\n40\n200\n")
  drawn = sorted_out(any_circle(3) + any_circle(200) + again + dxf_plate)
  expect has_just(drawn, "hole 20 25 6")
  expect drawn.lines.count(line => line.length() > 1.0) == 4  // The plate is a cutout.
  expect drawn.arcs.sum(arc => arc.sweep()).is_near(tau, 1e-4)
}

test "lines never make a hole, and nor do arcs of different circles" {
  corners = each(
    "17 25 1, 23 25 0.998",  // One half is 0.006 mm lower.
    "17 25 0.9, 23 25 0.9",
    "17 25 1, 23 25, 23 25.006 0.999",
  )

  expect sorted_out(dxf_plate + bulging_polygon(corners)).holes.is_empty()
}

test "a circle in any number of arcs is a hole, when their ends are rounded to 0.001 mm" (
  seed: u32,
) {
  var rng = random.new(seed)
  (x, y, radius) = (900.0 * rng.float(), 900.0 * rng.float(), 0.5 + 40.0 * rng.float())
  count = 2 + rng.below(1 << rng.below(8))
  turns = List.filled_by(count, i => (F64(i) + 0.5 * rng.float()) / F64(count) * tau)
  corners = List.filled_by(count, i => {
    bulge = ((turns[(i + 1) % count] - turns[i]).floor_mod(tau) / 4.0).tan()
    (across, up) = (x + radius * turns[i].cos(), y + radius * turns[i].sin())
    "{across.to_fixed(3)} {up.to_fixed(3)} {bulge.to_fixed(8)}"
  })

  drawn = sorted_out(
    dxf_plate + groups("0 CIRCLE, 10 0, 20 0, 40 2000") + bulging_polygon(corners.join(","))
  )
  expect drawn.holes.size == 1 and drawn.holes[0].is_near(holes("hole {x} {y} {2.0 * radius}")[0])
}
