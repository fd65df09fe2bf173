import ./samples { bracket, mirrored_bracket, plate, polygon }

fn differences(before: Str, after: Str) -> List<Text> {
  describe(Shape.read(before), Shape.read(after))
}

test "the same part has no differences" { expect differences(bracket, mirrored_bracket) == [] }

test "holes are resized, moved, removed and added" {
  before = "{plate}hole 10 10 6\nhole 20 10 6\nhole 30 10 4\nhole 40 10 6"
  after = "{plate}hole 10 10 6\nhole 22.5 10 6\nhole 40 10 8\nhole 90 40 3"
  expect differences(before, after) == [
    "the hole at (40, 10) changed from 6 to 8 mm",
    "the 6 mm hole at (20, 10) moved to (22.5, 10)",
    "the 4 mm hole at (30, 10) was removed",
    "a 3 mm hole was added at (90, 40)",
  ]
}

test "a moved hole is found in a part that was also turned and shifted" {
  turned = polygon("500 0, 500 80, 480 80, 480 20, 450 20, 450 0")
  expect differences(bracket, "{turned}hole 490 65 6\nhole 460 10 6")
    == ["the 6 mm hole at (490, 70) moved to (490, 65)"]
}

test "a mirror image is named if the face is marked" {
  mirror = "it's a mirror image, so the marked face would be on the wrong side"
  expect differences("marked\n{bracket}", "marked\n{mirrored_bracket}") == [mirror]
  expect differences("marked\n{bracket}", "marked\n{mirrored_bracket}hole -40 10 5")
    == [mirror, "a 5 mm hole was added at (-40, 10)"]
}

test "the mark comes and goes" {
  expect differences(plate, "marked\n{plate}") == ["it now has a marked face"]
  expect differences("marked\n{plate}", plate) == ["it no longer has a marked face"]
}

fn perforated(y: Int, diameter: Int) -> Text {
  plate + List.filled_by(23, i => "hole {3 + 4 * i} {y} {diameter}\n").join("")
}

test "a long list of differences ends with a count" {
  expect differences(plate, perforated(9, 1))[20..] == ["and 3 more new holes"]
  expect differences(perforated(9, 1), perforated(9, 2))[20..] == ["and 3 more resized holes"]
  expect differences(perforated(9, 1), perforated(10, 1))[19..] == [
    "the 1 mm hole at (79, 9) moved to (79, 10)",
    "3 more holes moved or went, and 3 more are in new places",
  ]
}
