// Exports that several modules' tests share.

// Returns the lines through corners such as "0 0, 4 0, 0 3", and back to the first.
pub fn polygon(corners: Str) -> Text {
  points = corners.split(',').map(point => point.trim())
  var text = ""
  for i, point in points { text.add("line {point} {points[(i + 1) % points.size]}\n") }
  text
}

pub const plate = polygon("0 0, 100 0, 100 50, 0 50")

// An outline that doesn't close, so its export is refused.
pub const broken = "line 0 0 5 5"

// An L with unequal legs, which no turn lays on its mirror image.
pub const bracket = polygon("0 0, 80 0, 80 20, 20 20, 20 50, 0 50") + "hole 70 10 6\nhole 10 40 6\n"

pub const mirrored_bracket =
  polygon("0 0, -80 0, -80 20, -20 20, -20 50, 0 50") + "hole -70 10 6\nhole -10 40 6\n"

pub const base = polygon("0 0, 70 0, 70 70, 0 70")
pub const wide_lid = polygon("0 0, 110 0, 110 50, 0 50") + "hole 20 10 6\n"

pub const plain_tray = polygon("0 0, 200 0, 200 80, 0 80")

pub fn lid_with_hole_at(x: Int) -> Text { "{plate}hole {x} 10 6\n" }

pub fn tray_with_hole_at(x: Int) -> Text { "{plain_tray}hole {x} 10 6\n" }

// Returns the lines of DXF groups that are written as in "0 CIRCLE, 10 5, 20 5, 40 1.5".
pub fn groups(written: Str) -> Text {
  var text = ""
  for group in written.split(',') {
    (code, value) = group.trim().cut(' ')
    text.add("{code}\n{value else ""}\n")
  }

  text
}

pub fn section(name: Str, content: Str) -> Text { "0\nSECTION\n2\n{name}\n{content}0\nENDSEC\n" }

// The first entity's type is on line 6.
pub fn dxf_of(entities: Str) -> Text { section("ENTITIES", entities) + "0\nEOF\n" }

// Returns a closed LWPOLYLINE through corners such as "0 0, 4 0 0.5, 0 3". A third number is the
// bulge of the segment that starts there.
pub fn bulging_polygon(corners: Str) -> Text {
  var text = groups("0 LWPOLYLINE, 70 1")
  for corner in corners.split(',') {
    for i, number in corner.words().list() { text.add("{[10, 20, 42][i]}\n{number}\n") }
  }

  text
}

pub const dxf_plate = bulging_polygon("0 0, 100 0, 100 50, 0 50")

pub fn dxf_rectangle(width: Int, height: Int) -> Text {
  corners = "10 0, 20 0, 10 {width}, 20 0, 10 {width}, 20 {height}, 10 0, 20 {height}"
  groups("0 LWPOLYLINE, 8 0, 90 4, 70 1, {corners}")
}

pub fn dxf_circle(x: Int, y: Int, radius: Int) -> Text {
  groups("0 CIRCLE, 8 0, 10 {x}, 20 {y}, 40 {radius}")
}

pub const dxf_lid = dxf_rectangle(100, 50) + dxf_circle(20, 10, 3)
