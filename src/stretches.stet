// Checks, in exact arithmetic, that a stretch of one line stays near another line.
import ./geometry { Line, tolerance }

// A line is measured in this many equal steps, which are under a nanometer even on the longest.
pub const steps = 1 << 52

pub type Step = Int where 0 <= it <= steps

// The stretches are found with floats, whose rounding this leaves room for.
const margin = tolerance + 100

// The part of a line between two of its steps, including both.
pub data Stretch { start: Step, end: Step }

// How far along a line a point is, in steps that needn't be whole.
spec data Place { numerator: Int, denominator: Int }

// A coordinate of the point at that place on a line, times `steps` and the place's denominator.
spec fn scaled(from: Int, to: Int, numerator: Int, denominator: Int) -> Int {
  from * steps * denominator + (to - from) * numerator
}

spec fn are_near(line: Line, step: Int, other: Line, place: Place) -> Bool {
  Place { numerator, denominator } = place
  limit = 5100 * steps * denominator
  across = scaled(line.from.x, line.to.x, step * denominator, denominator)
    - scaled(other.from.x, other.to.x, numerator, denominator)
  up = scaled(line.from.y, line.to.y, step * denominator, denominator)
    - scaled(other.from.y, other.to.y, numerator, denominator)
  denominator > 0
    and 0 <= numerator <= steps * denominator
    and -limit <= across <= limit
    and -limit <= up <= limit
}

// At this step, the line is within 0.0051 mm of some point of the other, along each axis.
pub spec fn comes_near(line: Line, step: Int, other: Line) -> Bool {
  opaque

  any place: Place { are_near(line, step, other, place) }
}

// Returns true if each end of the stretch is near the step of `other` that's given for it.
pub fn Stretch.stays_near(self, line: Line, other: Line, first: Step, last: Step) -> Bool {
  claim if result {
    every step in @start..=@end { comes_near(line, step, other) }
  }

  is_near = are_steps_near(line, @start, other, first) and are_steps_near(line, @end, other, last)
  prove every step in @start..=@end {
    if is_near { comes_near(line, step, other) }
  } by {
    near_in_between(line, @start, @end, other, first, last, step)
  }

  is_near
}

spec fn gap(from: Int, to: Int, step: Int, other_from: Int, other_to: Int, other_step: Int) -> Int {
  scaled(from, to, step, 1) - scaled(other_from, other_to, other_step, 1)
}

spec fn meet(line: Line, step: Int, other: Line, other_step: Int) -> Bool {
  gap(line.from.x, line.to.x, step, other.from.x, other.to.x, other_step).abs() <= 5100 * steps
    and gap(line.from.y, line.to.y, step, other.from.y, other.to.y, other_step).abs()
      <= 5100 * steps
}

fn are_steps_near(line: Line, step: Step, other: Line, other_step: Step) -> Bool {
  claim result == meet(line, step, other, other_step)

  across =
    coordinate(line.from.x, line.to.x, step) - coordinate(other.from.x, other.to.x, other_step)
  up = coordinate(line.from.y, line.to.y, step) - coordinate(other.from.y, other.to.y, other_step)
  max(across.abs(), up.abs()) <= i128(margin) * steps
}

// The result is in units of 1 / `steps` of a nanometer.
fn coordinate(from: Int, to: Int, step: Step) -> i128 {
  i128(from) * steps + i128(to - from) * step
}

// Both lines are straight, so the gap between them is widest at one end of the stretch.
proof fn near_in_between(
  line: Line,
  start: Step,
  end: Step,
  other: Line,
  first: Step,
  last: Step,
  step: Int,
) {
  require start <= step <= end, meet(line, start, other, first), meet(line, end, other, last)
  claim comes_near(line, step, other)

  if start == end {
    // The stretch is a single point, whose place was given.
    prove are_near(line, step, other, Place { numerator: first, denominator: 1 })
  } else {
    gap_in_between(line.from.x, line.to.x, start, end, other.from.x, other.to.x, first, last, step)
    gap_in_between(line.from.y, line.to.y, start, end, other.from.y, other.to.y, first, last, step)
    weighted(first, last, end - step, step - start, 0, steps)

    // This place divides the other line's stretch as the step divides this one.
    prove are_near(line, step, other, Place {
      numerator: first * (end - step) + last * (step - start),
      denominator: end - start,
    })
  }
}

proof fn gap_in_between(
  from: Int,
  to: Int,
  start: Int,
  end: Int,
  other_from: Int,
  other_to: Int,
  first: Int,
  last: Int,
  step: Int,
) {
  require start <= step <= end
  require gap(from, to, start, other_from, other_to, first).abs() <= 5100 * steps
  require gap(from, to, end, other_from, other_to, last).abs() <= 5100 * steps
  claim (
    scaled(from, to, step * (end - start), end - start)
      - scaled(other_from, other_to, first * (end - step) + last * (step - start), end - start)
  ).abs() <= 5100 * steps * (end - start)

  weighted(
    gap(from, to, start, other_from, other_to, first),
    gap(from, to, end, other_from, other_to, last),
    end - step,
    step - start,
    -5100 * steps,
    5100 * steps,
  )
}

proof fn weighted(one: Int, other: Int, weight: Int, other_weight: Int, low: Int, high: Int) {
  require low <= one <= high, low <= other <= high, weight >= 0, other_weight >= 0
  claim low * (weight + other_weight)
    <= one * weight + other * other_weight
    <= high * (weight + other_weight)
}
