// Exports that several modules' tests share.

// Returns the lines through corners such as "0 0, 4 0, 0 3", and back to the first.
pub fn polygon(corners: Str) -> Text {
  points = corners.split(',').map(point => point.trim())
  var text = ""
  for i, point in points { text.add("line {point} {points[(i + 1) % points.size]}\n") }
  text
}

pub const plate = polygon("0 0, 100 0, 100 50, 0 50")

// An L with unequal legs, which no turn lays on its mirror image.
pub const bracket = polygon("0 0, 80 0, 80 20, 20 20, 20 50, 0 50") + "hole 70 10 6\nhole 10 40 6\n"

pub const mirrored_bracket =
  polygon("0 0, -80 0, -80 20, -20 20, -20 50, 0 50") + "hole -70 10 6\nhole -10 40 6\n"
