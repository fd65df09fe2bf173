import ./geometry { Point }

const whole = Stretch { start: 0, end: steps }
const level = Line { from: Point { x: 0, y: 0 }, to: Point { x: 1_000_000, y: 0 } }

fn rising_to(y: Int) -> Line { Line { ..level, to: Point { ..level.to, y } } }

test "a stretch is refused if either of its ends is too far from the step that's given" {
  expect whole.stays_near(level, rising_to(5_100), 0, steps)
  expect not whole.stays_near(level, rising_to(5_101), 0, steps)
  expect not whole.stays_near(level.reversed(), rising_to(5_101), steps, 0)
  expect not whole.stays_near(level, level, 0, steps / 2)
}
