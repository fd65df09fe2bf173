// Reads the cuts in a DXF's model space.
import ./arcs { Arc }
import ./drawing { Drawing, max_length }
import ./dxf_file { Group, Record }
import ./geometry { Hole, Line, Point, nanometers_per_mm }

type Units = millimeters | inches

pub table Problem | message: Str {
  unknown_kind    | "can't be read: only LINE, ARC, CIRCLE, LWPOLYLINE and POLYLINE are cut"
  not_plain       | "isn't a plain 2D one"
  tilted          | "is tilted out of the drawing's plane"
  lost_vertices   | "doesn't have all of its vertices"
  out_of_range    | "has a length beyond 1,000,000,000 mm"
  no_radius       | "needs a radius above 0"
}

pub type Refusal = units(line: Int) | entity(kind: Text, line: Int, problem: Problem)

pub Refusal is Shown {
  fn text(self) -> Text {
    match self {
      :units(line) => "line {line}: $INSUNITS has to be 1 for inches, or 4 or 0 for millimeters"
      :entity(kind, line, problem) => "line {line}: this {kind} {problem.message}"
    }
  }
}

// Each CIRCLE, and each ARC that goes all the way round, is among the drawing's holes.
pub fn parse(text: Str) -> Drawing {
  claim if succeeds { dxf_file.has_eof(text.trim_prefix("\u{feff}").lines()) }

  sections = dxf_file.parse(text)
  read_entities(gather(sections.entities), read_units(sections.header))
}

// The entity is text, a point, or any kind of leader or dimension.
spec fn is_note(entity: Record) -> Bool {
  entity.kind is "TEXT" | "MTEXT" | "POINT"
    or entity.kind is "LEADER" | "MULTILEADER" | "MLEADER"
    or entity.kind is "DIMENSION" | "ARC_DIMENSION" | "LARGE_RADIAL_DIMENSION" | "TOLERANCE"
}

// The entity is a cut that we can read, a note, or somewhere that isn't cut.
spec fn is_understood(entity: Record) -> Bool {
  layer = (entity.text(8) else "0").upper_ascii()
  entity.kind is "LINE" | "ARC" | "CIRCLE" | "LWPOLYLINE" | "POLYLINE"
    or is_note(entity)
    or layer.starts_with("BEND")
    or layer.starts_with("ETCH")
    or layer.starts_with("MARK")
    or not is_in_model_space(entity)
}

fn read_entities(entities: [Entity], units: Units) -> Drawing {
  claim if succeeds {
    every entity in entities { is_understood(entity.head) }
  }

  var drawn = Drawing {}
  for entity in entities {
    add_entity(edit drawn, entity, units) catch Problem(problem) {
      fail Refusal.entity(entity.head.kind, entity.head.line, problem)
    }
  }

  drawn
}

fn read_units(header: [Group]) -> Units {
  name = header.find_where(group => group.code == 9 and group.value == "$INSUNITS")
    else return :millimeters
  setting = header.get(name + 1) else fail Refusal.units(header[name].line)
  match setting.value.to_int() {
    some(1) => :inches
    some(0 | 4) => :millimeters
    else => fail Refusal.units(setting.line)
  }
}

// A POLYLINE's vertices and an INSERT's attributes are records of their own, up to a SEQEND.
data Entity { head: read Record, members: [Record] }

fn gather(records: [Record]) -> List<Entity> {
  var entities = List<Entity>(), start = 0
  while start < records.size {
    var end = start + 1
    if records[start].kind is "POLYLINE" | "INSERT" {
      member = if records[start].kind == "POLYLINE" { "VERTEX" } else { "ATTRIB" }
      while records.get(end)?.kind == member { end += 1 }
      if records.get(end)?.kind == "SEQEND" { end += 1 }
    }

    entities.push(Entity { head: records[start], members: records[start + 1..end] })
    start = end
  }

  entities
}

type Role = ignored | mark | cut

fn role_of(entity: Record) -> Role {
  layer = (entity.text(8) else "0").upper_ascii()
  if not is_in_model_space(entity) or layer.starts_with("BEND") { return :ignored }
  if layer.starts_with("ETCH") or layer.starts_with("MARK") { return :mark }

  match entity.kind {
    "TEXT" | "MTEXT" | "POINT" | "LEADER" | "MULTILEADER" | "MLEADER" => :ignored
    "DIMENSION" | "ARC_DIMENSION" | "LARGE_RADIAL_DIMENSION" | "TOLERANCE" => :ignored
    else => :cut
  }
}

fn is_in_model_space(entity: Record) -> Bool {
  entity.text(67)?.to_int() != 1 and (entity.text(410) else "Model").equals_no_case_ascii("Model")
}

fn add_entity(edit drawn: Drawing, entity: Entity, units: Units) {
  claim if succeeds { is_understood(entity.head) }

  // Whatever its layer and whatever it holds, a note is never refused and never cut.
  claim if is_note(entity.head) {
    succeeds and identical(drawn, Drawing { ..old drawn, is_marked: drawn.is_marked })
  }

  match role_of(entity.head) {
    :ignored => {}
    :mark => drawn.is_marked = true
    :cut => add_cut(edit drawn, entity, units)
  }
}

// A cut that isn't understood fails the whole export, since skipping it could hide a change.
fn add_cut(edit drawn: Drawing, entity: Entity, units: Units) {
  Entity { head, members } = entity
  match head.kind {
    "LINE" => {
      plane = Plane { units, is_flipped: false }  // Its ends are given as they're seen from above.
      drawn.lines.push(Line { from: plane.point(head, 10), to: plane.point(head, 11) })
    }
    "ARC" => add_arc(edit drawn, head, Plane.of(head, units))
    "CIRCLE" => drawn.holes.push(Plane.of(head, units).circle(head))
    "LWPOLYLINE" => add_polyline(edit drawn, head, inline_vertices(head), units)
    "POLYLINE" => add_polyline(edit drawn, head, following_vertices(head, members), units)
    else => fail Problem.unknown_kind
  }
}

// An ARC goes counterclockwise in its own plane, from one angle to another, in degrees.
fn add_arc(edit drawn: Drawing, entity: Record, plane: Plane) {
  circle = plane.circle(entity)
  (start, end) = (entity.required(50).number(), entity.required(51).number())
  sweep = (end.floor_mod(360.0) - start.floor_mod(360.0)).floor_mod(360.0)
  if is_whole_circle(end - start, sweep) { return drawn.holes.push(circle) }

  first = (if plane.is_flipped { 180.0 - end } else { start }).floor_mod(360.0)
  radius = circle.diameter.ceil_div(2)
  drawn.arcs.push(Arc.around(circle.center, radius, first.to_radians(), sweep.to_radians()))
}

// Rounding can leave a whole turn a little over: single precision makes it 360.00001 degrees.
const max_overshoot = 0.001
const angle_noise = 1e-9  // from subtracting decimal angles as floats

// After two turns or more, a sweep that's less than this is taken for noise in the angles.
const min_leftover = 1e-6

// `span` is how far an ARC's end angle is past its start, and `sweep` is what's left of that
// without its whole turns.
fn is_whole_circle(span: F64, sweep: F64) -> Bool {
  overshoot = span - 360.0
  if overshoot < -angle_noise {
    sweep == 0.0  // It's short of a turn, so the tiniest sweep is a real sliver.
  } else if overshoot <= max_overshoot + angle_noise {
    true
  } else {
    sweep < min_leftover
  }
}

// Gives an LWPOLYLINE's vertices the form of a POLYLINE's. Each begins with its x.
fn inline_vertices(polyline: Record) -> List<Record> {
  var vertices = List<Record>()
  for group in polyline.groups {
    if group.code == 10 { vertices.push(Record { kind: "vertex", line: group.line }) }
    if group.code is 10 | 20 | 42 {
      if vertices.is_empty() { fail Problem.lost_vertices }
      vertices[vertices.size - 1].groups.push(group)
    }
  }

  if polyline.integer(90) is some(count) and count != vertices.size { fail Problem.lost_vertices }
  vertices
}

const closed_flag = 1
const fitted_flags = 2 | 4       // to a curve or a spline
const solid_flags = 8 | 16 | 64  // a 3D path, and two kinds of mesh

fn following_vertices(polyline: Record, members: [Record]) -> [Record] {
  if (flags(polyline) & (fitted_flags | solid_flags)) != 0 { fail Problem.not_plain }
  if members.last()?.kind != "SEQEND" { fail Problem.lost_vertices }
  members[..members.size - 1]
}

fn flags(polyline: Record) -> Int { polyline.integer(70) else 0 }

fn add_polyline(edit drawn: Drawing, polyline: Record, vertices: [Record], units: Units) {
  plane = Plane.of(polyline, units)
  is_closed = (flags(polyline) & closed_flag) != 0
  corners = vertices.map(vertex => plane.point(vertex, 10))
  for i, vertex in vertices {
    if i == vertices.size - 1 and not is_closed { break }

    chord = Line { from: corners[i], to: corners[(i + 1) % corners.size] }
    bulge = vertex.number(42) else 0.0
    add_segment(edit drawn, chord, if plane.is_flipped { -bulge } else { bulge })
  }
}

// CAD leaves noise in the bulge of a straight segment. An arc that's too wide to work with is read
// as its chord, if that's right to 0.00025 mm.
const max_noise = 250.0

fn add_segment(edit drawn: Drawing, chord: Line, bulge: F64) {
  height = chord.length() / 2.0 * bulge.abs()
  if height > F64(max_length) { fail Problem.out_of_range }

  if height > 0.0 and Arc.bulging(chord, bulge) is some(arc) {
    drawn.arcs.push(arc)
  } else if height <= max_noise {
    drawn.lines.push(chord)
  } else {
    fail Problem.out_of_range
  }
}

// How an entity's numbers are to be read. A flipped one is drawn as it's seen from below.
data Plane { units: Units, is_flipped: Bool }

// CAD leaves noise such as 1e-16 in a direction that it has turned.
const max_tilt = 1e-6

fn Plane.of(entity: Record, units: Units) -> Plane {
  (x, y) = (entity.number(210) else 0.0, entity.number(220) else 0.0)
  z = entity.number(230) else 1.0
  if x.hypot(y) >= max_tilt * z.abs() { fail Problem.tilted }
  Plane { units, is_flipped: z < 0.0 }
}

fn Plane.length(self, number: F64) -> Int {
  millimeters = if @units is :inches { number * 25.4 } else { number }
  nanometers = (millimeters * F64(nanometers_per_mm)).round()
  nanometers.to_int(-max_length, max_length) else fail Problem.out_of_range
}

// `code` is that of the point's x.
fn Plane.point(self, entity: Record, code: Int) -> Point {
  (x, y) = (entity.required(code).number(), entity.required(code + 10).number())
  Point { x: @length(if @is_flipped { -x } else { x }), y: @length(y) }
}

fn Plane.circle(self, entity: Record) -> Hole {
  diameter = @length(2.0 * entity.required(40).number())
  if diameter <= 0 { fail Problem.no_radius }
  Hole { center: @point(entity, 10), diameter }
}
