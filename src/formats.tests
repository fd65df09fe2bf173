// These tests draw a part in floats, and export it in every way that CAD might.
import math { pi, tau }
import random
import ./differences
import ./samples { dxf_of, groups, section }
import ./shape { Shape }
import ./arcs

// The segment that starts at a corner turns by `sweep` radians, counterclockwise.
data Corner { x: F64, y: F64, sweep: F64 = 0.0 }

data Ring { x: F64, y: F64, radius: F64 }
data Model { loops: List<List<Corner>>, rings: List<Ring>, is_marked: Bool }

// The outer outline is first. It has a corner in each of some sectors about the origin, so that no
// turn or mirror lays it on itself. Then come a slot and a dome.
fn random_model(edit rng: random.Rng, is_marked: Bool) -> Model {
  count = 5 + rng.below(4)
  outer = List.filled_by(count, i => {
    (angle, distance) = ((F64(i) + 0.4 * rng.float()) * tau / F64(count), 60.0 + 20.0 * rng.float())
    sweep = if i == 0 or rng.below(2) == 0 { 0.2 + 3.5 * rng.float() } else { -F64(rng.below(2)) }
    Corner { x: distance * angle.cos(), y: distance * angle.sin(), sweep }
  })

  width = 1.0 + 5.0 * rng.float()
  slot: List<Corner> = [
    Corner { x: 0.0, y: 3.0 },
    Corner { x: 9.0, y: 3.0, sweep: pi },
    Corner { x: 9.0, y: 3.0 + width },
    Corner { x: 0.0, y: 3.0 + width, sweep: pi },
  ]

  dome: List<Corner> = [
    Corner { x: -4.0, y: -6.0 },
    Corner { x: 1.0, y: -7.0, sweep: -0.5 - 4.0 * rng.float() },
  ]
  rings: List<Ring> = [Ring { x: -13.0, y: rng.float(), radius: 0.5 + 3.0 * rng.float() }]
  Model { loops: [outer, slot, dome], rings, is_marked }
}

fn Model.moved(self, move: fn(F64, F64) -> (F64, F64), is_mirror: Bool = false) -> Model {
  Model {
    loops: @loops.map(corners => corners.map(corner => {
      (x, y) = move(corner.x, corner.y)
      Corner { x, y, sweep: if is_mirror { -corner.sweep } else { corner.sweep } }
    })),
    rings: @rings.map(ring => {
      (x, y) = move(ring.x, ring.y)
      Ring { ..ring, x, y }
    }),
    is_marked: @is_marked,
  }
}

fn Model.mirrored(self) -> Model { @moved((x, y) => (-x, y), true) }

fn ring_through(from: Corner, to: Corner) -> Ring {
  aside = 0.5 / (from.sweep / 2.0).tan()
  x = (from.x + to.x) / 2.0 - (to.y - from.y) * aside
  y = (from.y + to.y) / 2.0 + (to.x - from.x) * aside
  Ring { x, y, radius: (from.x - x).hypot(from.y - y) }
}

fn Ring.angle_of(self, corner: Corner) -> F64 { (corner.y - @y).atan2(corner.x - @x) }

fn Ring.corner_at(self, angle: F64, sweep: F64) -> Corner {
  Corner { x: @x + @radius * angle.cos(), y: @y + @radius * angle.sin(), sweep }
}

// Splits some of the arcs, and perhaps goes round the other way.
fn redrawn(corners: [Corner], edit rng: random.Rng) -> List<Corner> {
  var again = copy corners
  for _ in 0..rng.below(8) {
    i = rng.below(again.size)
    (from, share) = (again[i], 0.1 + 0.8 * rng.float())
    if from.sweep == 0.0 { continue }

    ring = ring_through(from, again[(i + 1) % again.size])
    again[i].sweep = from.sweep * share
    angle = ring.angle_of(from) + from.sweep * share
    again.insert(i + 1, ring.corner_at(angle, from.sweep * (1.0 - share)))
  }

  if rng.below(2) == 0 { return again }
  List
    .filled_by(again.size, i => Corner { ..again[(i + 1) % again.size], sweep: -again[i].sweep })
    .reversed()
}

// A flipped entity is written as it's seen from below.
data Pen { mm_per_unit: F64, is_flipped: Bool }

fn Pen.length(self, length: F64) -> Text { (length / @mm_per_unit).to_fixed(6) }

fn Pen.point(self, x: F64, y: F64, code: Int = 10) -> Text {
  "{code} {@length(if @is_flipped { -x } else { x })}, {code + 10} {@length(y)}"
}

fn Pen.start(self, kind: Str) -> Text { "0 {kind}, 230 {if @is_flipped { -1 } else { 1 }}" }

fn Pen.ring(self, kind: Str, ring: Ring) -> Text {
  "{@start(kind)}, {@point(ring.x, ring.y)}, 40 {@length(ring.radius)}"
}

fn Pen.vertex(self, corner: Corner) -> Text {
  bulge = (corner.sweep / if @is_flipped { -4.0 } else { 4.0 }).tan()
  "{@point(corner.x, corner.y)}, 42 {bulge.to_fixed(9)}"
}

fn Pen.polyline(self, corners: [Corner], flags: Int, is_light: Bool) -> Text {
  vertices = corners.map(corner => @vertex(corner))
  if is_light {
    return "{@start("LWPOLYLINE")}, 70 {flags}, {vertices.join(",")}"
  }

  "{@start("POLYLINE")}, 70 {flags}, 0 VERTEX, {vertices.join(", 0 VERTEX,")}, 0 SEQEND"
}

fn Pen.segment(self, from: Corner, to: Corner) -> Text {
  if from.sweep == 0.0 {
    above = Pen { ..self, is_flipped: false }
    return "{@start("LINE")}, {above.point(from.x, from.y)}, {above.point(to.x, to.y, 11)}"
  }

  ring = ring_through(from, to)
  var angles = [from, to].map(end => ring.angle_of(end).to_degrees())
  if @is_flipped { angles = angles.map(angle => 180.0 - angle) }
  if (from.sweep < 0.0) != @is_flipped { angles.reverse() }
  "{@ring("ARC", ring)}, 50 {angles[0].to_fixed(6)}, 51 {angles[1].to_fixed(6)}"
}

fn Model.exported(self, edit rng: random.Rng) -> Shape {
  (across, up) = (2000.0 * rng.float() - 1000.0, 2000.0 * rng.float() - 1000.0)
  var model = @moved((x, y) => (x + across, y + up))
  for _ in 0..rng.below(4) { model = model.moved((x, y) => (-y, x)) }

  (units, mm_per_unit) = if rng.below(2) == 0 { (1, 25.4) } else { (4, 1.0) }
  pens = [false, true].map(is_flipped => Pen { mm_per_unit, is_flipped })
  var entities: List<Text> = [if @is_marked { "0 TEXT, 8 ETCH" } else { "0 TEXT" }]
  for ring in model.rings {
    if rng.below(3) == 0 {
      entities.push(pens[rng.below(2)].ring("CIRCLE", ring))
    } else {
      angle = tau * rng.float()
      model.loops.push([ring.corner_at(angle, pi), ring.corner_at(angle + pi, pi)])
    }
  }

  for drawn in model.loops {
    corners = redrawn(drawn, edit rng)
    if rng.below(3) == 0 {
      entities.push(pens[rng.below(2)].polyline(corners, 1, rng.below(2) == 0))
      continue
    }

    for i, from in corners {
      (to, pen) = (corners[(i + 1) % corners.size], pens[rng.below(2)])
      ways = [pen.segment(from, to), pen.polyline([from, to], 0, rng.below(2) == 0)]
      is_repeated = from.sweep != 0.0 and rng.below(8) == 0
      if is_repeated { entities.extend(ways) } else { entities.push(ways[rng.below(2)]) }
    }
  }

  rng.shuffle(edit entities)
  header = section("HEADER", groups("9 $INSUNITS, 70 {units}"))
  Shape.read(header + dxf_of(groups(entities.join(","))), :dxf)
}

// Exports the part as a .part file, with facets that are within `height` of their arcs.
fn Model.faceted(self, height: F64) -> Shape {
  var text = if @is_marked { "marked\n" } else { "" }
  for ring in @rings { text.add("hole {ring.x} {ring.y} {2.0 * ring.radius}\n") }
  for corners in @loops {
    var points = List<Corner>()
    for i, from in corners {
      points.push(from)
      if from.sweep == 0.0 { continue }

      ring = ring_through(from, corners[(i + 1) % corners.size])
      count = (from.sweep.abs() / 2.0 / (1.0 - height / ring.radius).acos()).ceil()
      for step in 1..arcs.rounded(count) {
        points.push(ring.corner_at(ring.angle_of(from) + from.sweep * F64(step) / count, 0.0))
      }
    }

    text.add(samples.polygon(points.map(point => "{point.x} {point.y}").join(",")))
  }

  Shape.read(text)
}

fn is_same(one: Shape, other: Shape) -> Bool {
  expect one.is_same_as(other) == other.is_same_as(one)
  expect one.is_same_as(other) == differences.describe(one, other).is_empty()
  one.is_same_as(other)
}

test "redrawing a part never counts as a change" (seed: u32, is_marked: Bool, is_disc: Bool) {
  var rng = random.new(seed), model = random_model(edit rng, is_marked)
  if is_disc {
    model.loops[0] = [Corner { x: 0.0, y: 31.0, sweep: pi }, Corner { x: 0.0, y: -31.0, sweep: pi }]
  }

  first = model.exported(edit rng)
  expect is_same(first, model.exported(edit rng))
  expect is_same(first, model.faceted(0.0045))
  expect not is_same(first, model.faceted(0.012))
  expect is_same(first, model.mirrored().exported(edit rng)) == not is_marked
}

// Raises the middle of the arc that starts at a corner, and leaves its ends where they are.
fn Model.with_raised_arc(self, outline: Int, corner: Int, distance: F64) -> Model {
  corners = @loops[outline]
  (from, to) = (corners[corner], corners[(corner + 1) % corners.size])
  bulge = (from.sweep / 4.0).tan() + 2.0 * distance / (to.x - from.x).hypot(to.y - from.y)
  var raised = copy self
  raised.loops[outline][corner].sweep = 4.0 * bulge.atan()
  raised
}

test "a curve that has moved by 0.0055 mm is a change, and one that has by 0.0045 mm isn't" (
  seed: u32,
  is_marked: Bool,
) {
  var rng = random.new(seed)
  model = random_model(edit rng, is_marked)
  before = model.exported(edit rng)
  for (distance, is_near) in [(0.0045, true), (-0.0045, true), (0.0055, false), (-0.0055, false)] {
    var slid = copy model
    for edit corner in slid.loops[1] { corner.x += distance }

    for revised in [
      slid,
      model.with_raised_arc(1, 1, distance),
      model.with_raised_arc(2, 1, distance),
    ] {
      expect (distance, is_same(before, revised.exported(edit rng))) == (distance, is_near)
    }
  }
}

test "a changed arc is described once, however both parts are drawn" (seed: u32) {
  var rng = random.new(seed)
  model = random_model(edit rng, true)
  revised = model.with_raised_arc(0, 0, 0.02 + rng.float())
  sentences = differences.describe(model.exported(edit rng), revised.exported(edit rng))
    .filter(sentence => not sentence.starts_with("the size changed"))
  expect sentences.size == 2
  expect sentences[0].starts_with("the arc of") and sentences[1].starts_with("there's a new arc of")
}

test "no change to a DXF's numbers makes reading or comparing it panic" (seed: u32) {
  var rng = random.new(seed)
  odd = [
    "0", "1", "-1", "1e-6", "2e-6", "0.004", "360", "180", "1e9", "-1e9", "4e8", "1e-300", "1e300",
  ]
  written = "0 LWPOLYLINE, 70 1, 10 0, 20 0, 42 1, 10 9, 20 0, 42 0, 10 9, 20 9, 42 -0.3,"
    + "0 ARC, 10 4, 20 0, 40 1, 50 0, 51 180, 0 ARC, 10 4, 20 0, 40 1, 50 180, 51 0,"
    + "0 CIRCLE, 10 4, 20 -3, 40 0.5"
  var shapes = List<Shape>()
  for _ in 0..8 {
    var lines = groups(written).lines()
    for _ in 0..rng.below(6) {
      i = 2 * rng.below(lines.size / 2)
      if lines[i] != "0" { lines[i + 1] = odd[rng.below(odd.size)] }
    }

    shapes.push(Shape.read(dxf_of(lines.join("\n") + "\n"), :dxf) catch _ { continue })
  }

  for one in shapes {
    for other in shapes {
      expect one.is_same_as(other) == differences.describe(one, other).is_empty()
    }
  }
}
