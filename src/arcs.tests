import random

fn at(x: Int, y: Int) -> Point { Point { x: x * 1_000_000, y: y * 1_000_000 } }

fn over(from: Point, to: Point, bulge: F64) -> Arc {
  Arc.bulging(Line { from, to }, bulge) else panic("it isn't too wide")
}

test "a positive bulge goes counterclockwise, and one over 1 is more than half a circle" {
  shallow = over(at(60, 50), at(40, 50), -0.5)
  expect (shallow.radius, shallow.middle()) == (12_500_000, at(50, 45))
  expect shallow.bounds() == Bounds { low: at(40, 45), high: at(60, 50) }

  deep = over(at(8, 0), at(0, 0), 2.0)
  expect (deep.center, deep.middle()) == (at(4, 3), at(4, 8))
  expect deep.bounds() == Bounds { low: at(-1, 0), high: at(9, 8) }
}

test "an arc is the same by its angles as by its bulge, from either end" (seed: u32) {
  var rng = random.new(seed)
  (start, sweep) = (20.0 * rng.float() - 10.0, 0.1 + 6.0 * rng.float())
  drawn = Arc.around(at(rng.below(900), -rng.below(900)), 1 << (16 + rng.below(20)), start, sweep)
  bulge = (sweep / 4.0).tan()
  for again in [over(drawn.from, drawn.to, bulge), over(drawn.to, drawn.from, -bulge)] {
    expect again.counterclockwise().chord() == drawn.chord()
    expect again.middle().squared_distance(drawn.middle()) < 20 * 20
    expect (again.radius - drawn.radius).abs() < 20
  }
}

test "the bounds are those of points along the arc" (seed: u32) {
  var rng = random.new(seed)
  (start, sweep) = (tau * rng.float(), tau * rng.float())
  arc = Arc.around(at(3, 4), 100_000, start, sweep)
  var stepped = arc.from.bounds()
  for step in 0..=1000 {
    point = on_circle(arc.center, arc.radius, start + sweep * F64(step) / 1000.0)
    stepped = stepped.including(point.bounds())
  }

  bounds = each(arc, arc.reversed()).bounds()
  expect bounds.low.squared_distance(stepped.low) <= 8
  expect bounds.high.squared_distance(stepped.high) <= 8
}
