import random
import ./drawing
import ./geometry { Hole, Line, Point }
import ./samples { bracket, mirrored_bracket, plate, polygon }

fn is_same(first: Str, second: Str) -> Bool {
  (one, other) = (Shape.read(first), Shape.read(second))
  expect one.is_same_as(other) == other.is_same_as(one)
  one.is_same_as(other)
}

test "a mirror image only differs if the face is marked" {
  expect is_same(bracket, mirrored_bracket)
  expect not is_same("marked\n{bracket}", "marked\n{mirrored_bracket}")
}

test "a marked mirror image is the same if the shapes coincide" {
  expect is_same("marked\n{plate}hole 20 25 6", "marked\n{plate}hole 80 25 6")
  expect not is_same("marked\n{plate}hole 20 10 6", "marked\n{plate}hole 80 10 6")
}

test "gaining or losing the mark is a change" { expect not is_same(plate, "marked\n{plate}") }

test "a change of 0.01 mm counts, and rounding doesn't" {
  holed = "{plate}hole 20 10 6"
  expect is_same(holed, "{plate}hole 20.001 9.999 6.001")
  expect not is_same(holed, each("{plate}hole 20.01 10 6", "{plate}hole 20 10 6.01", plate))
  expect not is_same(plate, polygon("0 0, 100.01 0, 100.01 50, 0 50"))
  expect not is_same(plate, polygon("0 0, 50 0.01, 100 0, 100 50, 0 50"))
}

test "the tolerance is measured with the shapes laid center on center" {
  wider = polygon("0 0, 100.004 0, 100.004 50, 0 50")
  expect is_same("{plate}hole 20 10 6", "{wider}hole 20.004 10 6")
  expect not is_same("{plate}hole 20 10 6", "{wider}hole 19.996 10 6")
}

test "the same corners, joined another way, are another shape" {
  expect not is_same(polygon("0 0, 4 2, 9 0, 9 5, 0 5"), polygon("0 0, 9 0, 9 5, 4 2, 0 5"))
}

test "a slit that's thinner than the tolerance is still a change" {
  slit = polygon("0 0, 50 0, 50 20, 50.001 20, 50.001 0, 100 0, 100 50, 0 50")
  expect not is_same(plate, slit)
}

// A small part on a grid of 10 mm, with a ragged top edge. Such parts are often symmetric, or
// mirror images of each other.
fn random_drawing(edit rng: random.Rng, is_marked: Bool) -> Drawing {
  width = 1 + rng.below(2)
  var corners: List<Point> = [grid(width, 0), grid(0, 0)]
  for x in 0..=width { corners.push(grid(x, 1 + rng.below(2))) }
  Drawing {
    lines: List.filled_by(corners.size, i => {
      Line { from: corners[i], to: corners[(i + 1) % corners.size] }
    }),
    holes: List.filled_by(rng.below(2), _ => {
      Hole {
        center: grid(rng.below(width), 0).plus(Point { x: 5_000_000, y: 5_000_000 }),
        diameter: 3_000_000,
      }
    }),
    is_marked,
  }
}

fn grid(x: Int, y: Int) -> Point { Point { x: x * 10_000_000, y: y * 10_000_000 } }

fn Drawing.moved(self, move: fn(Point) -> Point) -> Drawing {
  Drawing {
    lines: @lines.map(line => Line { from: move(line.from), to: move(line.to) }),
    holes: @holes.map(hole => Hole { ..hole, center: move(hole.center) }),
    is_marked: @is_marked,
  }
}

fn Drawing.turned(self) -> Drawing { @moved(point => Point { x: -point.y, y: point.x }) }
fn Drawing.mirrored(self) -> Drawing { @moved(point => Point { x: -point.x, y: point.y }) }

// Draws the part again: split, reordered, turned, and shifted by up to 500 m or 500 km.
fn Drawing.redrawn(self, edit rng: random.Rng) -> Drawing {
  var again = copy self
  for _ in 0..rng.below(12) {
    line = again.lines.swap_remove(rng.below(again.lines.size))
    (span, share) = (line.to.minus(line.from), 1 + rng.below(6))
    middle = line.from.plus(Point { x: span.x * share / 7, y: span.y * share / 7 })
    again.lines.extend([Line { from: middle, to: line.from }, Line { from: middle, to: line.to }])
  }

  rng.shuffle(edit again.lines)
  rng.shuffle(edit again.holes)
  for _ in 0..rng.below(4) { again = again.turned() }
  reach = if rng.below(2) == 0 { 1 << 39 } else { 1 << 49 }
  shift = Point { x: rng.below(2 * reach) - reach, y: rng.below(2 * reach) - reach }
  again.moved(point => point.plus(shift))
}

// Exports the part again: redrawn, and rounded to 0.001 mm.
fn Drawing.exported_again(self, edit rng: random.Rng) -> Drawing {
  @redrawn(edit rng).moved(point => {
    Point { x: (point.x + 500).floor_div(1000) * 1000, y: (point.y + 500).floor_div(1000) * 1000 }
  })
}

// The plain version plots a grid part as dots, a millimeter or two apart, and moves it to the
// origin.
fn Drawing.dots(self) -> Set<(Int, Int, Int)> {
  left = @lines.map(line => line.from.x).min() else panic("it has lines")
  bottom = @lines.map(line => line.from.y).min() else panic("it has lines")
  var dots =
    Set.of(@holes.map(hole => (hole.center.x - left, hole.center.y - bottom, hole.diameter)))
  for line in @lines {
    (run, rise) = (line.to.x - line.from.x, line.to.y - line.from.y)
    steps = max(run.abs(), rise.abs()) / 1_000_000
    for step in 0..=steps {
      dots.add(
        (line.from.x + run * step / steps - left, line.from.y + rise * step / steps - bottom, 0)
      )
    }
  }

  dots
}

fn plainly_same(first: Drawing, second: Drawing) -> Bool {
  var turned = copy first
  for _ in 0..4 {
    if turned.dots() == second.dots() { return true }
    if not first.is_marked and turned.mirrored().dots() == second.dots() { return true }
    turned = turned.turned()
  }

  false
}

test "exporting a part again never changes it" (seed: u32, is_marked: Bool) {
  var rng = random.new(seed)
  drawn = random_drawing(edit rng, is_marked)
  (first, second) = (drawn.exported_again(edit rng), drawn.exported_again(edit rng))
  expect Shape.new(first).is_same_as(Shape.new(second))
}

test "agrees with laying one plot on the other" (seed: u32, is_marked: Bool, mirrors: Bool) {
  var rng = random.new(seed)
  first = random_drawing(edit rng, is_marked)
  second = if mirrors { first.mirrored() } else { random_drawing(edit rng, is_marked) }
  (one, other) = (first.exported_again(edit rng), second.exported_again(edit rng))
  expect Shape.new(one).is_same_as(Shape.new(other)) == plainly_same(first, second)
}

// What a panel has in one 10 mm square of its grid. Some of these have a left and a right hand.
type Feature = bare | hole | wide_hole | two_holes | window | wedge | flipped_wedge

fn feature_drawing(feature: Feature) -> Text {
  match feature {
    :bare => ""
    :hole => "hole 5 5 2"
    :wide_hole => "hole 5 5 3"
    :two_holes => "hole 3 3 2\nhole 7 7 2"
    :window => polygon("3 3, 7 3, 7 7, 3 7")
    :wedge => polygon("3 3, 7 3, 3 7")
    :flipped_wedge => polygon("3 3, 7 3, 7 7")
  }
}

// A square of 2 x 2 features, so that every turn and mirror lays its outline on itself.
fn panel(features: [Feature; 4], is_marked: Bool) -> Drawing {
  var drawn = Drawing { ..drawing.parse(polygon("0 0, 20 0, 20 20, 0 20")), is_marked }
  for i, feature in features {
    cell = drawing.parse(feature_drawing(feature)).moved(point => point.plus(grid(i % 2, i / 2)))
    drawn.lines.append(cell.lines)
    drawn.holes.append(cell.holes)
  }

  drawn
}

type Cell = Int where 0 <= it < 4
type Revision = unchanged | mirror | exchange(Cell, Cell) | put(Cell, Feature)

test "agrees with the plots of panels that have cutouts and several holes" (
  features: [Feature; 4],
  is_marked: Bool,
  revision: Revision,
  seed: u32,
) {
  var rng = random.new(seed), revised = copy features
  match revision {
    :exchange(one, other) => revised.swap(one, other)
    :put(cell, feature) => revised[cell] = feature
    :unchanged | :mirror => {}
  }

  first = panel(features, is_marked)
  second = if revision is :mirror { first.mirrored() } else { panel(revised, is_marked) }
  one = Shape.new(first.exported_again(edit rng))
  other = Shape.new(second.exported_again(edit rng))
  expect one.is_same_as(other) == plainly_same(first, second)
  expect other.is_same_as(one) == plainly_same(first, second)
}

type Nudge = slide_hole | slant_hole | widen_hole | slide_cutout | pull_corner | dent | stretch

// Changes one thing by `distance`, in a panel whose lower row has a hole and then a window.
fn Drawing.nudged(self, nudge: Nudge, distance: Int) -> Drawing {
  across = Point { x: distance, y: 0 }
  slanted = Point { x: distance * 3 / 5, y: distance * 4 / 5 }
  var nudged = @moved(point => match nudge {
    :slide_cutout if 10_000_000 < point.x < 20_000_000 and point.y < 10_000_000 => {
      point.plus(across)
    }
    :pull_corner if point == Point { x: 17_000_000, y: 7_000_000 } => point.plus(slanted)
    :stretch if point.x == 20_000_000 => point.plus(across)
    else => point
  })

  match nudge {
    :slide_hole => nudged.holes[0].center = @holes[0].center.plus(across)
    :slant_hole => nudged.holes[0].center = @holes[0].center.plus(slanted)
    :widen_hole => nudged.holes[0].diameter += distance
    :dent => {
      middle = Point { x: 6_000_000, y: distance }
      nudged.lines[0].to = middle
      nudged.lines.push(Line { from: middle, to: @lines[0].to })
    }
    :slide_cutout | :pull_corner | :stretch => {}
  }

  nudged
}

test "0.00501 mm is a change, and 0.00499 mm isn't, however the part is redrawn" (
  upper_row: [Feature; 2],
  is_marked: Bool,
  seed: u32,
) {
  var rng = random.new(seed)
  drawn = panel([:hole, :window, upper_row[0], upper_row[1]], is_marked)
  before = Shape.new(drawn.redrawn(edit rng))
  for nudge in Nudge.all {
    for (distance, is_same) in [(4_990, true), (5_010, false)] {
      after = Shape.new(drawn.nudged(nudge, distance).redrawn(edit rng))
      expect (nudge, before.is_same_as(after)) == (nudge, is_same)
      expect (nudge, after.is_same_as(before)) == (nudge, is_same)
    }
  }
}

test "a cutout of any slant that moves by just 0.005 mm is no change" (seed: u32) {
  var rng = random.new(seed)
  (width, height) = (5 + rng.below(500), 5 + rng.below(500))
  top = "{width + rng.below(50)} {height}, {-rng.below(50)} {height + rng.below(50)}"
  cutout = drawing.parse(polygon("0 0, {width} 0, {top}"))
  sheet = drawing.parse(polygon("-900 -900, 900 -900, 900 900, -900 900"))
  before = Shape.new(Drawing { lines: sheet.lines + cutout.lines })
  for (x, y) in [(5000, 0), (0, -5000), (3000, 4000), (-4000, 3000)] {
    moved = cutout.moved(point => point.plus(Point { x, y }))
    after = Shape.new(Drawing { lines: sheet.lines + moved.lines })
    expect before.is_same_as(after) and after.is_same_as(before)
  }
}
