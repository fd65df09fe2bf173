import random
import ./arcs { Arc }
import ./geometry { Line }

// The plain version marks points along a curve, in this many equal steps.
fn points_along(curve: Curve, steps: Int) -> List<(F64, F64)> {
  List.filled_by(steps + 1, step => {
    share = F64(step) / F64(steps)
    match curve {
      :straight(Line { from, to }) => {
        (F64(from.x) + F64(to.x - from.x) * share, F64(from.y) + F64(to.y - from.y) * share)
      }
      :round(arc) => {
        turn =
          share * F64(if arc.is_clockwise { -arc.length } else { arc.length }) / F64(arc.radius)
        (x, y) = (F64(arc.from.x - arc.center.x), F64(arc.from.y - arc.center.y))
        (
          F64(arc.center.x) + x * turn.cos() - y * turn.sin(),
          F64(arc.center.y) + x * turn.sin() + y * turn.cos(),
        )
      }
    }
  })
}

fn furthest_stray(curve: Curve, others: [Curve]) -> F64 {
  marks = others.flat_map(other => points_along(other, 200))
  var furthest = 0.0
  for (x, y) in points_along(curve, 200) {
    var nearest = F64.infinity()
    for (u, v) in marks {
      nearest = min(nearest, (x - u) * (x - u) + (y - v) * (y - v))
    }

    furthest = max(furthest, nearest.sqrt())
  }

  furthest
}

// The curves are only a few tolerances long, so that near misses are common.
fn random_curve(edit rng: random.Rng) -> Curve {
  from = Point { x: rng.below(16) * 1000, y: rng.below(16) * 1000 }
  to = Point { x: rng.below(16) * 1000, y: rng.below(16) * 1000 }
  if from != to and rng.below(3) == 0 { return :straight(Line { from, to }) }

  (start, sweep) = (F64(rng.below(24)) * tau / 24.0, F64(1 + rng.below(24)) * tau / 24.0)
  arc = Arc.around(from, (1 + rng.below(8)) * 1000, start, sweep)
  :round(if rng.below(2) == 0 { arc } else { arc.reversed() })
}

test "agrees with stepping along the curves" (seed: u32) {
  var rng = random.new(seed)
  for _ in 0..10 {
    curve = random_curve(edit rng)
    others = List.filled_by(1 + rng.below(4), _ => random_curve(edit rng))

    // A step is under 252 nm, so every point is within 126 nm of one that was marked.
    stray = furthest_stray(curve, others)
    if is_covered(curve, others) { expect stray < 5130.0 } else { expect stray > 4870.0 }
  }
}

// Radii go from 0.26 mm to over 100,000 km.
type Magnitude = Int where 18 <= it <= 56

// Returns an arc of up to 3 m, as its center, radius, start and sweep.
fn random_arc(edit rng: random.Rng, magnitude: Magnitude) -> (Point, Int, F64, F64) {
  radius = (1 << magnitude) + rng.below(1 << (magnitude - 2))
  center = Point { x: rng.below(1 << 40), y: -rng.below(1 << 40) }
  (center, radius, tau * rng.float(), (0.2 + 0.8 * rng.float()) * min(6.0, 3e9 / F64(radius)))
}

test "an arc of any radius is near pieces that are within the tolerance, and no others" (
  seed: u32,
  magnitude: Magnitude,
) {
  var rng = random.new(seed)
  (center, radius, start, sweep) = random_arc(edit rng, magnitude)
  whole = Curve.round(Arc.around(center, radius, start, sweep))
  first = sweep * (0.1 + 0.8 * rng.float())
  for (wider, is_near) in [(0, true), (4850, true), (-4850, true), (5150, false), (-5150, false)] {
    pieces = [
      Curve.round(Arc.around(center, radius + wider, start, first)),
      Curve.round(Arc.around(center, radius + wider, start + first, sweep - first).reversed()),
    ]

    expect is_covered(whole, pieces) == is_near
    for piece in pieces {
      expect is_covered(piece, [whole]) == is_near
      expect not is_covered(whole, [piece])
    }
  }
}

test "an arc right at the tolerance doesn't cover one that goes on beyond it" (seed: u32) {
  var rng = random.new(seed)
  (center, radius, start, sweep) = random_arc(edit rng, 22)
  shorter = Arc.around(center, radius + each(-5000, 4999, 5000), start, sweep * 0.9)
  expect not is_covered(:round(Arc.around(center, radius, start, sweep)), [:round(shorter)])
}

test "a chord is near its arc if the arc's height is within the tolerance" (
  seed: u32,
  magnitude: Magnitude,
) {
  var rng = random.new(seed)
  (center, radius, start, _) = random_arc(edit rng, magnitude)
  for (height, is_near) in [(4850.0, true), (5150.0, false)] {
    arc = Arc.around(center, radius, start, 4.0 * (height / 2.0 / F64(radius)).sqrt().asin())
    expect is_covered(:round(arc), [:straight(arc.chord())]) == is_near
    expect is_covered(:straight(arc.chord()), [:round(arc)]) == is_near
  }
}
