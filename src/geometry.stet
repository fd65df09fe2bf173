// Points, lines and holes. Every length is a whole number of nanometers, so shifts are exact.

pub const nanometers_per_mm = 1_000_000

// Points this close count as one. An export that's rounded to 0.001 mm stays within it wherever the
// part is drawn, and a change of 0.01 mm doesn't.
pub const tolerance = 5_000

// Facets can fall short of an arc by the tolerance at each side, and still be the same as it.
pub const max_size_difference = 2 * tolerance

pub data Point { x: Int, y: Int }
pub data Line { from: Point, to: Point }
pub data Hole { center: Point, diameter: Int }

Point is Ordered
Line is Ordered

pub fn Point.plus(self, other: Point) -> Point { Point { x: @x + other.x, y: @y + other.y } }
pub fn Point.minus(self, other: Point) -> Point { Point { x: @x - other.x, y: @y - other.y } }

pub fn Point.squared_distance(self, other: Point) -> i128 {
  (across, up) = (i128(other.x - @x), i128(other.y - @y))
  across * across + up * up
}

pub fn Point.is_near(self, other: Point) -> Bool {
  claim if result {
    (@x - other.x).abs() <= tolerance and (@y - other.y).abs() <= tolerance
  }

  @squared_distance(other) <= tolerance * tolerance
}

pub fn Hole.is_size_of(self, other: Hole) -> Bool {
  (@diameter - other.diameter).abs() <= tolerance
}

pub fn Hole.is_near(self, other: Hole) -> Bool {
  @center.is_near(other.center) and @is_size_of(other)
}

pub fn Line.reversed(self) -> Line { Line { from: @to, to: @from } }

// Gives one form to a line, whichever end it was drawn from.
pub fn Line.undirected(self) -> Line {
  claim result == self or (result.from == @to and result.to == @from)
  claim result.from <= result.to

  if @to < @from { @reversed() } else { self }
}

// These squares can't overflow, so `hypot` would only be slower.
pub fn Line.length(self) -> F64 {
  (run, rise) = (F64(@to.x - @from.x), F64(@to.y - @from.y))
  (run * run + rise * rise).sqrt()
}

// An upright rectangle, including its border.
pub data Bounds { low: Point, high: Point }

pub fn Point.bounds(self) -> Bounds { Bounds { low: self, high: self } }
pub fn Line.bounds(self) -> Bounds { @from.bounds().including(@to.bounds()) }

pub fn Bounds.width(self) -> Int { @high.x - @low.x }
pub fn Bounds.height(self) -> Int { @high.y - @low.y }

pub fn Bounds.is_size_of(self, other: Bounds, margin: Int = tolerance) -> Bool {
  (@width() - other.width()).abs() <= margin and (@height() - other.height()).abs() <= margin
}

pub fn Bounds.center(self) -> Point {
  Point { x: @low.x + @width() / 2, y: @low.y + @height() / 2 }
}

pub fn Bounds.including(self, other: Bounds) -> Bounds {
  Bounds {
    low: Point { x: min(@low.x, other.low.x), y: min(@low.y, other.low.y) },
    high: Point { x: max(@high.x, other.high.x), y: max(@high.y, other.high.y) },
  }
}

pub fn Bounds.widened(self, margin: Int) -> Bounds {
  Bounds {
    low: Point { x: @low.x - margin, y: @low.y - margin },
    high: Point { x: @high.x + margin, y: @high.y + margin },
  }
}

pub fn Bounds.overlaps(self, other: Bounds) -> Bool {
  @low.x <= other.high.x
    and other.low.x <= @high.x
    and @low.y <= other.high.y
    and other.low.y <= @high.y
}

fn nearest_micron(length: Int) -> Int { (length.abs() + 500) / 1000 * 1000 * length.sign() }

pub fn Point.as_shown(self) -> Point { Point { x: nearest_micron(@x), y: nearest_micron(@y) } }

// Writes a length in millimeters, to the nearest 0.001 mm.
pub fn mm(length: Int) -> Text {
  microns = nearest_micron(length).abs() / 1000
  sign = if length < 0 and microns > 0 { "-" } else { "" }
  var text = "{sign}{microns / 1000}.{(microns % 1000).zero_pad(3)}"
  while text.ends_with("0") { _ = text.pop() }
  text.trim_suffix(".")
}

expect mm(0) == "0" and mm(100_000_000) == "100" and mm(12_500_000) == "12.5"
expect mm(-10_000) == "-0.01" and mm(-499) == "0" and mm(1_999_500) == "2"

pub Point is Shown {
  fn text(self) -> Text { "({mm(@x)}, {mm(@y)})" }
}

pub Line is Shown {
  fn text(self) -> Text { "from {@from} to {@to}" }
}
