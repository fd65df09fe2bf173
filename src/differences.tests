import random
import ./samples { bracket, mirrored_bracket, plate, polygon }

fn differences(before: Str, after: Str) -> List<Text> {
  describe(Shape.read(before), Shape.read(after))
}

test "the same part has no differences" { expect differences(bracket, mirrored_bracket) == [] }

test "holes are resized, moved, removed and added" {
  before = "{plate}hole 10 10 6\nhole 20 10 6\nhole 30 10 4\nhole 40 10 6"
  after = "{plate}hole 10 10 6\nhole 22.5 10 6\nhole 40 10 8\nhole 90 40 3"
  expect differences(before, after) == [
    "the hole at (40, 10) changed from 6 to 8 mm",
    "the 6 mm hole at (20, 10) moved to (22.5, 10)",
    "the 4 mm hole at (30, 10) was removed",
    "a 3 mm hole was added at (90, 40)",
  ]
}

test "a moved hole is found in a part that was also turned and shifted" {
  turned = polygon("500 0, 500 80, 480 80, 480 20, 450 20, 450 0")
  expect differences(bracket, "{turned}hole 490 65 6\nhole 460 10 6")
    == ["the 6 mm hole at (490, 70) moved to (490, 65)"]
}

test "a mirror image is named if the face is marked" {
  mirror = "it's a mirror image, so the marked face would be on the wrong side"
  expect differences("marked\n{bracket}", "marked\n{mirrored_bracket}") == [mirror]
  expect differences("marked\n{bracket}", "marked\n{mirrored_bracket}hole -40 10 5")
    == [mirror, "a 5 mm hole was added at (-40, 10)"]
}

test "the mark comes and goes" {
  expect differences(plate, "marked\n{plate}") == ["it now has a marked face"]
  expect differences("marked\n{plate}", plate) == ["it no longer has a marked face"]
}

fn perforated(y: Int, diameter: Int) -> Text {
  plate + List.filled_by(23, i => "hole {3 + 4 * i} {y} {diameter}\n").join("")
}

test "a long list of differences ends with a count" {
  expect differences(plate, perforated(9, 1))[20..] == ["and 3 more new holes"]
  expect differences(perforated(9, 1), perforated(9, 2))[20..] == ["and 3 more resized holes"]
  expect differences(perforated(9, 1), perforated(10, 1))[19..] == [
    "the 1 mm hole at (79, 9) moved to (79, 10)",
    "3 more holes moved or went, and 3 more are in new places",
  ]
}

test "a longer leg is described by its edges, however they're split, and its holes stay put" {
  longer = polygon("200 0, 245 0, 290 0, 290 20, 220 20, 220 50, 200 50")
  expect differences(bracket, "{longer}hole 270 10 6\nhole 210 40 6") == [
    "the size changed from 80 x 50 to 90 x 50 mm",
    "the edge from (280, 0) to (280, 20) is gone",
    "there's a new edge from (220, 20) to (290, 20)",
    "there's a new edge from (290, 0) to (290, 20)",
    "there's a new edge from (200, 0) to (290, 0)",
  ]
}

test "cutouts are moved, reshaped, removed and added" {
  before = plate
    + polygon("10 10, 20 10, 20 16, 10 16")
    + polygon("40 10, 48 10, 48 16, 40 16")
    + polygon("70 10, 74 10, 70 14")
  after = plate
    + polygon("12 10, 22 10, 22 16, 12 16")
    + polygon("40 10, 48 10, 40 18")
    + polygon("70 30, 72 30, 70 32")
  expect differences(before, after) == [
    "the 10 x 6 mm cutout at (15, 13) moved to (17, 13)",
    "the 8 x 6 mm cutout at (44, 13) changed shape, and is now 8 x 8 mm at (44, 14)",
    "the 4 x 4 mm cutout at (72, 12) was removed",
    "a 2 x 2 mm cutout was added at (71, 31)",
  ]
}

// Moves each corner and the hole by up to 0.008 mm, so that a pair is often a borderline case.
fn nudged(edit rng: random.Rng, is_marked: Bool) -> Shape {
  points = [(0, 0), (9, 0), (9, 5), (0, 5), (3, 2)].map(((x, y)) => {
    "{x}.00{rng.below(9)} {y}.00{rng.below(9)}"
  })

  Shape.read(
    "{polygon(points[..4].join(","))}hole {points[4]} 1\n{if is_marked { "marked" } else { "" }}"
  )
}

test "even the smallest change has a description" (seed: u32, is_marked: Bool) {
  var rng = random.new(seed)
  (before, after) = (nudged(edit rng, is_marked), nudged(edit rng, is_marked))
  expect describe(before, after).is_empty() == before.is_same_as(after)
}

test "a change right at the tolerance doesn't go without a description" {
  before = polygon("0.001 0.001, 9.004 0.005, 9.001 5.002, 0.005 5.006") + "hole 3.006 2 1"
  after = polygon("0 0.002, 9.002 0.001, 9.003 5.007, 0.004 5.008") + "hole 3.007 2.001 1"
  expect differences(before, after).is_empty() == Shape.read(before).is_same_as(Shape.read(after))
}
