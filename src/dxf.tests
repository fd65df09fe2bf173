import ./samples { dxf_of, groups, section }

fn drawn(entities: Str) -> Drawing { parse(dxf_of(groups(entities))) }

const line = "0 LINE, 10 1, 20 2, 30 7, 11 3, 21 4, 31 9"
const circle = "0 CIRCLE, 10 1, 20 2, 30 7, 40 3"

fn polyline(kind: Str, settings: Str) -> Text {
  if kind == "LWPOLYLINE" {
    "0 LWPOLYLINE, 90 3, 38 7, 10 1, 20 0, 10 4, 20 0, 43 2, 10 4, 20 3, {settings}"
  } else {
    vertices = "0 VERTEX, 10 1, 20 0, 0 VERTEX, 10 4, 20 0, 30 7, 0 VERTEX, 10 4, 20 3"
    "0 POLYLINE, 66 1, 10 0, 20 0, {settings}, {vertices}, 0 SEQEND"
  }
}

test "lines, circles and polylines are read, without their heights" {
  expect drawn("{line}, {circle}") == drawing.parse("line 1 2 3 4\nhole 1 2 6")
  kind = each("LWPOLYLINE", "POLYLINE")
  open = "line 1 0 4 0\nline 4 0 4 3\n"
  expect drawn(polyline(kind, each("70 0", "70 128", "8 0"))) == drawing.parse(open)
  expect drawn(polyline(kind, each("70 1", "70 129"))) == drawing.parse("{open}line 4 3 1 0")
}

test "a mirrored entity has its x flipped, unless it's a line" {
  mirrored = each("210 0, 220 0, 230 -1", "230 -1.0", "210 1.2e-16, 230 -0.9999999999999")
  expect drawn("{line}, {mirrored}, {circle}, {mirrored}")
    == drawing.parse("line 1 2 3 4\nhole -1 2 6")
  expect drawn(polyline(each("LWPOLYLINE", "POLYLINE"), mirrored))
    == drawing.parse("line -1 0 -4 0\nline -4 0 -4 3")
}

test "any other tilt is refused, unless it's a line's" {
  tilt = each("210 1, 230 0", "220 0.001, 230 -1", "230 0")
  entity = each("{circle}, {tilt}", polyline("LWPOLYLINE", tilt), polyline("POLYLINE", tilt))
  expect drawn(entity) fails Refusal.entity(_, 6, :tilted)
  expect drawn("{line}, {tilt}") == drawn(line)
}

fn in_units(setting: Str) -> Drawing {
  header = groups("9 $MEASUREMENT, 70 0, 9 $INSUNITS, 70 {setting}, 9 $LUNITS, 70 2")
  parse(section("HEADER", header) + dxf_of(groups(circle)))
}

test "the units are inches or millimeters" {
  expect in_units("1") == drawing.parse("hole 25.4 50.8 152.4")
  expect in_units(each("0", "4")) == drawing.parse("hole 1 2 6")
  expect in_units(each("2", "5", "6", "-1", "mm")) fails Refusal.units(12)
}

const unreadable = [
  "0 SPLINE", "0 ELLIPSE", "0 INSERT", "0 HATCH", "0 VIEWPORT", "0 VERTEX", "0 ATTDEF",
]

test "an entity that we can't cut is refused, with its type and its line" {
  entity = unreadable[each(0..unreadable.size)]
  layer = each("0", "UNBEND", "DEFPOINTS")
  expect drawn("0 POINT, {entity}, 8 {layer}") fails Refusal.entity(kind, 8, :unknown_kind)
    and "0 {kind}" == entity
}

test "notes are ignored, and so is anything on a bend layer or in paper space" {
  expect drawn("0 TEXT, 0 MTEXT, 0 DIMENSION, 0 LEADER, 0 POINT") == Drawing {}
  entity = each(line, "0 SPLINE", "0 CIRCLE, 230 0")
  place = each("8 BEND", "8 bend_up", "67 1", "67 1, 8 ETCH", "410 Layout1")
  expect drawn("{entity}, {place}") == Drawing {}
  expect drawn("{circle}, 67 0, 410 Model") == drawn(circle)
}

test "every kind of leader and dimension is read as a LEADER is" {
  kind = each("MULTILEADER", "MLEADER", "ARC_DIMENSION", "LARGE_RADIAL_DIMENSION", "TOLERANCE")
  place = each("8 0", "8 NOTES", "8 BEND", "8 ETCH", "8 Marking", "8 ETCH, 67 1")
  rest = "{place}, 10 1, 20 2, 10 3, 20 4, 210 1, 230 0, {circle}"
  expect drawn("0 {kind}, {rest}") == drawn("0 LEADER, {rest}")
}

test "anything on an etched layer marks the part, and isn't cut" {
  layer = each("8 ETCH", "8 Marking", "8 etch-\u{fffd}")
  entity = each(
    "{line}, {layer}",
    "0 TEXT, {layer}",
    polyline("POLYLINE", "{layer}, 70 8"),
    "0 INSERT, {layer}, 66 1, 0 ATTRIB, 8 0, 0 SEQEND, 8 0",
  )

  expect drawn("{entity}, {circle}") == drawing.parse("marked\nhole 1 2 6")
}

test "a polyline that isn't plain or whole is refused" {
  expect drawn(polyline("POLYLINE", "70 {each(2, 5, 8, 16, 64)}")) fails Refusal.entity(
    "POLYLINE",
    6,
    :not_plain,
  )
  expect drawn(
    each(
      "0 POLYLINE, 0 VERTEX, 10 0, 20 0",
      "0 LWPOLYLINE, 90 2, 10 0, 20 0",
      "0 LWPOLYLINE, 20 0, 10 0, 20 0",
    )
  ) fails Refusal.entity(_, 6, :lost_vertices)
}

test "a cut whose numbers are missing or impossible is refused" {
  expect drawn("0 LINE, 10 0, 20 0, 11 5") fails dxf_file.Damage.missing_group("LINE", 6, 21)
  expect drawn("0 CIRCLE, 10 0, 20 0, 40 {each(0, -1)}") fails Refusal.entity(_, 6, :no_radius)
  expect drawn("0 CIRCLE, 10 1e10, 20 0, 40 1") fails Refusal.entity(_, 6, :out_of_range)
}

test "an ARC goes counterclockwise, as a positive bulge does, and both are flipped by mirroring" {
  (extrusion, middle) = each((1, "hole 7 2 1"), (-1, "hole -7 2 1"))
  entity = each(
    "0 ARC, 10 2, 20 2, 40 5, {each("50 270, 51 90", "50 -90, 51 450")}, 230 {extrusion}",
    "0 LWPOLYLINE, 10 2, 20 -3, 42 1, 10 2, 20 7, 42 0.3, 230 {extrusion}",
    "0 POLYLINE, 230 {extrusion}, 0 VERTEX, 10 2, 20 7, 42 -1, 0 VERTEX, 10 2, 20 -3, 0 SEQEND",
  )

  expect drawn(entity).arcs.map(arc => (arc.radius, arc.middle()))
    == [(5_000_000, drawing.parse(middle).holes[0].center)]
}

test "an ARC that goes all the way round is a circle" {
  angles = each("50 0, 51 360", "50 30.1, 51 390.1", "50 45, 51 45", "50 360, 51 0")
  expect drawn("0 ARC, 10 1, 20 2, 40 3, {angles}") == drawn(circle)
}

test "an ARC of no turns or of several is only a circle if its ends meet, but for noise" {
  arc = "0 ARC, 10 1, 20 2, 40 3"
  for angles in ["50 0, 51 -360", "50 0, 51 720", "50 30.1, 51 750.1", "50 0, 51 720.0000005"] {
    expect drawn("{arc}, {angles}") == drawn(circle)
  }

  for angles in ["50 0, 51 0.0000005", "50 0, 51 -359.9999995", "50 0, 51 720.00001"] {
    expect drawn("{arc}, {angles}").holes == []
  }
}

// Angles are in millionths of a degree, and lengths in thousandths of a millimeter.
type Angle = Int where -720_000_000 <= it <= 720_000_000
type Excess = Int where 0 <= it <= 1000
type Radius = Int where 1 <= it <= 100_000_000

fn degrees(angle: Int) -> Text { (F64(angle) / 1e6).to_fixed(6) }

test "an ARC is a circle up to a thousandth of a degree past a whole turn, and no further" (
  start: Angle,
  excess: Excess,
  radius: Radius,
  is_flipped: Bool,
) {
  round = "10 1, 20 2, 40 {F64(radius) / 1e3}, 230 {if is_flipped { -1 } else { 1 }}"
  arc = "0 ARC, {round}, 50 {degrees(start)}"
  for over in [0, excess, 1000] {
    expect drawn("{arc}, 51 {degrees(start + 360_000_000 + over)}") == drawn("0 CIRCLE, {round}")
  }

  for sweep in [2 + excess, 359_999_999 - excess, 360_001_001 + excess] {
    expect drawn("{arc}, 51 {degrees(start + sweep)}").holes == []
  }
}

test "a bulge that's only noise leaves a line, and one that's out of range is refused" {
  expect drawn("0 LWPOLYLINE, 10 0, 20 0, 42 {each("0", "-1e-16", "1e-320")}, 10 3000, 20 0")
    == drawing.parse("line 0 0 3000 0")
  expect drawn(
    "0 LWPOLYLINE, 10 0, 20 0, 42 {each("1e300", "1e-4")}, 10 1e9, 20 0"
  ) fails Refusal.entity(_, 6, :out_of_range)
}
