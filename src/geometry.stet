// Points, lines and holes. Every length is a whole number of nanometers, so shifts are exact.

pub const nanometers_per_mm = 1_000_000

pub data Point { x: Int, y: Int }
pub data Line { from: Point, to: Point }
pub data Hole { center: Point, diameter: Int }

// Writes a length in millimeters, to the nearest 0.001 mm.
pub fn mm(length: Int) -> Text {
  microns = (length.abs() + 500) / 1000
  sign = if length < 0 and microns > 0 { "-" } else { "" }
  var text = "{sign}{microns / 1000}.{(microns % 1000).zero_pad(3)}"
  while text.ends_with("0") { _ = text.pop() }
  text.trim_suffix(".")
}

expect mm(0) == "0" and mm(100_000_000) == "100" and mm(12_500_000) == "12.5"
expect mm(-10_000) == "-0.01" and mm(-499) == "0" and mm(1_999_500) == "2"

pub Point is Shown {
  fn text(self) -> Text { "({mm(@x)}, {mm(@y)})" }
}
