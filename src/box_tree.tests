import random
import ./geometry { Line, Point }

fn random_box(edit rng: random.Rng) -> Bounds {
  low = Point { x: rng.below(40) - 20, y: rng.below(40) - 20 }
  Bounds { low, high: Point { x: low.x + rng.below(9), y: low.y + rng.below(9) } }
}

test "finds the same boxes as a look at each one" (seed: u32, count: u8) {
  var rng = random.new(seed)
  boxes = List.filled_by(count, _ => random_box(edit rng))
  area = random_box(edit rng)

  var expected = List<Size>()
  for position, box in boxes {
    shares_x = max(box.low.x, area.low.x) <= min(box.high.x, area.high.x)
    shares_y = max(box.low.y, area.low.y) <= min(box.high.y, area.high.y)
    if shares_x and shares_y { expected.push(position) }
  }

  expect BoxTree.new(boxes).overlapping(area).sorted() == expected
}
