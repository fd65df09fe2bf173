import random
import ./samples {
  bracket, bulging_polygon, dxf_of, dxf_plate, groups, mirrored_bracket, plate, polygon,
}

fn differences(before: Str, after: Str) -> List<Text> {
  describe(Shape.read(before), Shape.read(after))
}

test "the same part has no differences" { expect differences(bracket, mirrored_bracket) == [] }

test "holes are resized, moved, removed and added" {
  before = "{plate}hole 10 10 6\nhole 20 10 6\nhole 30 10 4\nhole 40 10 6"
  after = "{plate}hole 10 10 6\nhole 22.5 10 6\nhole 40 10 8\nhole 90 40 3"
  expect differences(before, after) == [
    "the hole at (40, 10) changed from 6 to 8 mm",
    "the 6 mm hole at (20, 10) moved to (22.5, 10)",
    "the 4 mm hole at (30, 10) was removed",
    "a 3 mm hole was added at (90, 40)",
  ]
}

test "a moved hole is found in a part that was also turned and shifted" {
  turned = polygon("500 0, 500 80, 480 80, 480 20, 450 20, 450 0")
  expect differences(bracket, "{turned}hole 490 65 6\nhole 460 10 6")
    == ["the 6 mm hole at (490, 70) moved to (490, 65)"]
}

test "a mirror image is named if the face is marked" {
  mirror = "it's a mirror image, so the marked face would be on the wrong side"
  expect differences("marked\n{bracket}", "marked\n{mirrored_bracket}") == [mirror]
  expect differences("marked\n{bracket}", "marked\n{mirrored_bracket}hole -40 10 5")
    == [mirror, "a 5 mm hole was added at (-40, 10)"]
}

test "the mark comes and goes" {
  expect differences(plate, "marked\n{plate}") == ["it now has a marked face"]
  expect differences("marked\n{plate}", plate) == ["it no longer has a marked face"]
}

fn perforated(y: Int, diameter: Int) -> Text {
  plate + List.filled_by(23, i => "hole {3 + 4 * i} {y} {diameter}\n").join("")
}

test "a long list of differences ends with a count" {
  expect differences(plate, perforated(9, 1))[20..] == ["and 3 more new holes"]
  expect differences(perforated(9, 1), perforated(9, 2))[20..] == ["and 3 more resized holes"]
  expect differences(perforated(9, 1), perforated(10, 1))[19..] == [
    "the 1 mm hole at (79, 9) moved to (79, 10)",
    "3 more holes moved or went, and 3 more are in new places",
  ]
}

test "a longer leg is described by its edges, however they're split, and its holes stay put" {
  longer = polygon("200 0, 245 0, 290 0, 290 20, 220 20, 220 50, 200 50")
  expect differences(bracket, "{longer}hole 270 10 6\nhole 210 40 6") == [
    "the size changed from 80 x 50 to 90 x 50 mm",
    "the edge from (280, 0) to (280, 20) is gone",
    "there's a new edge from (220, 20) to (290, 20)",
    "there's a new edge from (290, 0) to (290, 20)",
    "there's a new edge from (200, 0) to (290, 0)",
  ]
}

test "cutouts are moved, reshaped, removed and added" {
  before = plate
    + polygon("10 10, 20 10, 20 16, 10 16")
    + polygon("40 10, 48 10, 48 16, 40 16")
    + polygon("70 10, 74 10, 70 14")
  after = plate
    + polygon("12 10, 22 10, 22 16, 12 16")
    + polygon("40 10, 48 10, 40 18")
    + polygon("70 30, 72 30, 70 32")
  expect differences(before, after) == [
    "the 10 x 6 mm cutout at (15, 13) moved to (17, 13)",
    "the 8 x 6 mm cutout at (44, 13) changed shape, and is now 8 x 8 mm at (44, 14)",
    "the 4 x 4 mm cutout at (72, 12) was removed",
    "a 2 x 2 mm cutout was added at (71, 31)",
  ]
}

// Moves each corner and the hole by up to 0.008 mm, so that a pair is often a borderline case.
fn nudged(edit rng: random.Rng, is_marked: Bool) -> Shape {
  points = [(0, 0), (9, 0), (9, 5), (0, 5), (3, 2)].map(((x, y)) => {
    "{x}.00{rng.below(9)} {y}.00{rng.below(9)}"
  })

  Shape.read(
    "{polygon(points[..4].join(","))}hole {points[4]} 1\n{if is_marked { "marked" } else { "" }}"
  )
}

test "even the smallest change has a description" (seed: u32, is_marked: Bool) {
  var rng = random.new(seed)
  (before, after) = (nudged(edit rng, is_marked), nudged(edit rng, is_marked))
  expect describe(before, after).is_empty() == before.is_same_as(after)
}

test "a change right at the tolerance doesn't go without a description" {
  before = polygon("0.001 0.001, 9.004 0.005, 9.001 5.002, 0.005 5.006") + "hole 3.006 2 1"
  after = polygon("0 0.002, 9.002 0.001, 9.003 5.007, 0.004 5.008") + "hole 3.007 2.001 1"
  expect differences(before, after).is_empty() == Shape.read(before).is_same_as(Shape.read(after))
}

fn dxf_differences(before: Str, after: Str) -> List<Text> {
  describe(Shape.read(dxf_of(before), :dxf), Shape.read(dxf_of(after), :dxf))
}

test "an arc is described once, however many pieces it was drawn in" {
  before = groups("0 LWPOLYLINE, 10 60, 20 50, 10 100, 20 50, 10 100, 20 0, 10 0, 20 0")
    + groups("10 0, 20 50, 10 40, 20 50")
    + groups("0 ARC, 10 50, 20 50, 40 10, 50 180, 51 250, 0 ARC, 10 50, 20 50, 40 10, 50 250, 51 0")
  expect dxf_differences(before, bulging_polygon("0 0, 100 0, 100 50, 60 50 -0.5, 40 50, 0 50"))
    == [
      "the arc of radius 10 from (40, 50) to (60, 50) is gone",
      "there's a new arc of radius 12.5 from (40, 50) to (60, 50)",
    ]
}

test "a part's size includes its bulges, and an arc's ends are ordered as they're shown" {
  expect dxf_differences(dxf_plate, bulging_polygon("0 0, 100.000001 0 1, 100 50, 0 50")) == [
    "the size changed from 100 x 50 to 125 x 50 mm",
    "the edge from (100, 0) to (100, 50) is gone",
    "there's a new arc of radius 25 from (100, 0) to (100, 50)",
  ]
}

test "arcs are listed and counted with the edges" {
  bites = List.filled_by(11, i => "{5 + 8 * i} 0 -1, {9 + 8 * i} 0").join(", ")
  teeth = List.filled_by(11, i => "{5 + 8 * i} 0 -1, {9 + 8 * i} 0.5").join(", ")
  sentences = dxf_differences(
    bulging_polygon("0 0, {bites}, 100 0, 90 50, 0 30"),
    bulging_polygon("0 0, {teeth}, 100 0, 90 50, 0 30"),
  )

  expect sentences.size == 42
  expect sentences.has("the arc of radius 2 from (85, 0) to (89, 0) is gone")
  expect (sentences[20], sentences[41]) == ("and 2 more old edges", "and 2 more new edges")
}

test "a slot is described as any cutout is" {
  slot = dxf_plate + bulging_polygon("50 26, 80 26 1, 80 34, 50 34 1")
  expect dxf_differences(dxf_plate, slot) == ["a 38 x 8 mm cutout was added at (65, 30)"]
  expect dxf_differences(slot, dxf_plate + bulging_polygon("52 26, 82 26 1, 82 34, 52 34 1"))
    == ["the 38 x 8 mm cutout at (65, 30) moved to (67, 30)"]
  expect dxf_differences(slot, dxf_plate + bulging_polygon("50 26, 80 26 1, 80 34, 50 34"))
    == ["the 38 x 8 mm cutout at (65, 30) changed shape, and is now 34 x 8 mm at (67, 30)"]
}

test "an arc's pieces don't outvote the edges on how to lay the parts together" {
  pieces =
    List.filled_by(9, i => "0 ARC, 10 30, 20 50, 40 10, 50 {180 + 20 * i}, 51 {200 + 20 * i}")
  before = groups("0 LWPOLYLINE, 10 40, 20 50, 10 100, 20 50, 10 90, 20 0, 10 0, 20 0")
    + groups("10 0, 20 50, 10 20, 20 50, {pieces.join(",")}")
  whole = bulging_polygon("0 0, 90 0, 100 50, 40 50 -1, 20 50, 0 50")
  after = bulging_polygon("0 0, 90 0, 100 50, 80 50 -1, 60 50, 0 50")
  expect dxf_differences(before, after) == dxf_differences(whole, after)
}

fn circle(x: Int, y: Int, radius: F64) -> Text { groups("0 CIRCLE, 10 {x}, 20 {y}, 40 {radius}") }

test "a flange's outline is described by its size, and its other circles as holes" {
  flange = circle(50, 50, 10.0) + circle(50, 50, 50.0) + circle(85, 50, 3.0)
  rim = bulging_polygon("0 50 1, 100 50 1")
  expect dxf_differences(flange, rim + circle(85, 50, 3.0) + circle(50, 50, 11.0))
    == ["the hole at (50, 50) changed from 20 to 22 mm"]
  expect dxf_differences(flange, circle(9, 9, 10.0) + circle(9, 9, 55.0) + circle(9, 44, 3.0))
    == ["the size changed from 100 x 100 to 110 x 110 mm"]
  expect dxf_differences(rim, circle(50, 50, 50.005))
    == ["the size changed from 100 x 100 to 100.01 x 100.01 mm"]
  expect dxf_differences(flange, rim + circle(52, 50, 10.0) + circle(87, 50, 3.0)) == [
    "the 20 mm hole at (50, 50) moved to (52, 50)",
    "the 6 mm hole at (85, 50) moved to (87, 50)",
  ]
}

test "a disc that becomes a square loses one arc, however it was drawn" {
  disc = each(circle(25, 25, 25.0), bulging_polygon("25 0 1, 25 50 1"))
  sentences = dxf_differences(disc, bulging_polygon("0 0, 50 0, 50 50, 0 50"))
  expect sentences[0] == "the arc of radius 25 from (0, 25) to (0, 25) is gone"
  expect sentences.size == 5
}
