// Joins loose lines and arcs into closed outlines, or says why they don't close.
//
// An arc is joined as its chord would be. The ends of the lines are numbered: line n starts at end
// 2n and stops at end 2n + 1.
import ./arcs { Arc, Curve }
import ./box_tree { BoxTree }
import ./coverage
import ./geometry { Line, Point, tolerance }

// Each curve starts where the one before it stops, and the first where the last stops.
pub type Outline { pub readonly curves: List<Curve> }

pub type Flaw = no_lines | loose_end(Point) | fork(Point) | flat(Point)

pub Flaw is Shown {
  fn text(self) -> Text {
    match self {
      :no_lines => "it has no outline"
      :loose_end(point) => "the outline doesn't close at {point}"
      :fork(point) => "more than two lines meet at {point}"
      :flat(point) => "the outline through {point} encloses nothing"
    }
  }
}

// Returns the lines in a form that doesn't depend on how they were drawn. Exporters sometimes
// repeat a line or write one of no length, and neither cuts anything more.
pub fn tidy(drawn: [Line]) -> List<Line> {
  claim every line in drawn { line.from == line.to or result.has(line.undirected()) }
  claim every kept in result {
    any line in drawn { line.from != line.to and line.undirected() == kept }
  }

  var lines = drawn.filter(line => line.from != line.to).map(line => line.undirected())
  lines.sort()
  lines.dedup()
  lines
}

// Does the same for arcs. An end is never joined to its own arc's, so an arc that nearly closes is
// cut in two.
pub fn tidy_arcs(drawn: [Arc]) -> List<Arc> {
  claim if drawn.is_empty() { result.is_empty() }

  if drawn.is_empty() { return [] }

  sorted = drawn.map(arc => arc.counterclockwise()).sorted()
  middles = sorted.map(arc => arc.middle())
  tree = BoxTree.new(middles.map(middle => middle.bounds()))
  var kept = List<Arc>()
  for i, arc in sorted {
    if i > 0 and arc == sorted[i - 1] { continue }

    is_repeat = tree.overlapping(middles[i].bounds().widened(tolerance))
      .any(earlier => earlier < i and repeats(arc, sorted[earlier]))
    if is_repeat { continue }

    if arc.from.is_near(arc.to) and not arc.from.is_near(middles[i]) {
      kept.extend(arc.halves())
    } else if arc.from != arc.to {
      kept.push(arc)
    }
  }

  kept
}

// An arc that's drawn again by its bulge, and not its angles, is rounded differently. A sliver has
// to agree more closely, or it would be taken for its neighbor.
fn repeats(arc: Arc, other: Arc) -> Bool {
  margin = i128(min(tolerance, arc.length / 4))
  [(arc.from, other.from), (arc.middle(), other.middle()), (arc.to, other.to)].all(
    ((point, again)) => point.squared_distance(again) <= margin * margin
  )
}

// Within 0.005 mm along each axis.
spec fn touch(a: Point, b: Point) -> Bool {
  -5000 <= a.x - b.x <= 5000 and -5000 <= a.y - b.y <= 5000
}

spec fn end_of(lines: [Line], end: Int) -> Point {
  require 0 <= end < 2 * lines.size

  if end % 2 == 0 { lines[end / 2].from } else { lines[end / 2].to }
}

spec fn can_join(lines: [Line], end: Int, other: Int) -> Bool {
  0 <= end < 2 * lines.size
    and 0 <= other < 2 * lines.size
    and end != other
    and touch(end_of(lines, end), end_of(lines, other))
}

spec fn pair_off(lines: [Line], partners: [Int]) -> Bool {
  partners.size == 2 * lines.size and every end in 0..partners.size {
    can_join(lines, end, partners[end]) and partners[partners[end]] == end
  }
}

spec fn pair_off_so_far(lines: [Line], partners: [Int?]) -> Bool {
  partners.size == 2 * lines.size and every end in 0..partners.size {
    if partners[end] is some(other) { can_join(lines, end, other) and partners[other] == end }
  }
}

// The ends of the lines touch in pairs, with none left over, so every path comes back to its start.
pub spec fn close_up(lines: [Line]) -> Bool {
  lines.size > 0 and any partners: List<Int> { pair_off(lines, partners) }
}

// Returns the lines, and then the arcs' chords.
pub fn chords_of(lines: [Line], arcs: [Arc]) -> List<Line> { lines + arcs.map(arc => arc.chord()) }

// Returns the outlines that tidy lines and arcs make, with the largest first. Each is in one of
// them.
pub fn join(lines: [Line], arcs: [Arc] = []) -> List<Outline> {
  claim if succeeds { close_up(chords_of(lines, arcs)) }

  chords = chords_of(lines, arcs)
  if chords.is_empty() { fail Flaw.no_lines }

  partners = pair_ends(chords)
  var outlines = List<Outline>(), is_used = List.filled(chords.size, false)
  for first in 0..chords.size {
    if is_used[first] { continue }

    var path = List<Curve>(), end = 2 * first
    while not is_used[end / 2] {
      is_used[end / 2] = true
      curve: Curve = if lines.get(end / 2) is some(line) {
        :straight(line)
      } else {
        :round(arcs[end / 2 - lines.size])
      }

      path.push(if end % 2 == 0 { curve } else { curve.reversed() })
      end = partners[opposite(end)]
    }

    outline = Outline { curves: path }
    if outline.is_flat() { fail Flaw.flat(chords[first].from) }
    outlines.push(outline)
  }

  outlines.sort_by(outline => -outline.area())
  outlines
}

fn end_point(lines: [Line], end: Int) -> Point {
  if end % 2 == 0 { lines[end / 2].from } else { lines[end / 2].to }
}

fn opposite(end: Int) -> Int {
  if end % 2 == 0 { end + 1 } else { end - 1 }
}

// Returns, for each end, the end of another line that it joins. Ends that meet exactly are paired
// first, so that a line that's shorter than the tolerance can't confuse its neighbors.
fn pair_ends(lines: [Line]) -> List<Int> {
  claim if succeeds { pair_off(lines, result) }

  var ends_at = Map<Point, List<Int>>()
  for end in 0..2 * lines.size { ends_at.get_or_insert(end_point(lines, end), []).push(end) }

  var partners = List<Int?>.filled(2 * lines.size, none), loose = List<Int>()
  for point, ends in ends_at {
    invariant pair_off_so_far(lines, partners)

    match ends {
      [end] => loose.push(end)
      [first, second] => pair(lines, edit partners, first, second)
      else => fail Flaw.fork(point)
    }
  }

  tree = BoxTree.new(loose.map(end => end_point(lines, end).bounds()))
  for end in loose {
    invariant pair_off_so_far(lines, partners)

    if partners[end] is not none { continue }

    point = end_point(lines, end)
    candidates = tree.overlapping(point.bounds().widened(tolerance))
      .map(position => loose[position])
      .filter(other => other / 2 != end / 2 and partners[other] is none)
    nearest = candidates.min_by(other => point.squared_distance(end_point(lines, other)))
    if nearest is some(other) { pair(lines, edit partners, end, other) }
  }

  if partners.find(none) is some(end) { fail Flaw.loose_end(end_point(lines, end)) }
  partners.map(partner => partner else panic("every end has a partner"))
}

// Joins two ends, if they're both free and near enough.
fn pair(lines: [Line], edit partners: [Int?], end: Int, other: Int) {
  claim if pair_off_so_far(lines, old partners) { pair_off_so_far(lines, partners) }

  are_free = end != other and partners[end] is none and partners[other] is none
  if are_free and end_point(lines, end).is_near(end_point(lines, other)) {
    (partners[end], partners[other]) = (other, end)
  }
}

// Groups the curves into straight edges and whole arcs, each of which is a list of its pieces.
pub fn Outline.edges(self) -> List<List<Curve>> {
  var edges = List<List<Curve>>()

  // An arc is told by its longest piece so far, and a straight edge by its first.
  var guide = @curves[0]
  for curve in @curves {
    if not edges.is_empty() and goes_on(guide, curve) {
      edges[edges.size - 1].push(curve)
      if curve is :round(_) and curve.length() > guide.length() { guide = curve }
    } else {
      edges.push([curve])
      guide = curve
    }
  }

  // An outline with no lines may start in the middle of an arc.
  if edges.size > 1 and guide is :round(_) and goes_on(guide, longest(edges[0])) {
    first = edges.remove(0)
    edges[edges.size - 1].append(first)
  }

  edges
}

pub fn longest(pieces: [Curve]) -> Curve {
  pieces.max_by(piece => piece.length()) else panic("an edge has pieces")
}

fn goes_on(guide: Curve, next: Curve) -> Bool {
  match (guide, next) {
    (:straight(first), :straight(line)) => goes_straight_on(first.from, line)
    (:round(one), :round(other)) => goes_round_with(one, other)
    else => false
  }
}

fn goes_straight_on(start: Point, next: Line) -> Bool {
  start != next.to and coverage.is_covered(next, [Line { from: start, to: next.to }])
}

// Rounding a short piece's ends moves its center by much more than it moves them.
fn goes_round_with(one: Arc, other: Arc) -> Bool {
  doubt = F64(tolerance) / 2.0 * (1.0 + 1.0 / one.sweep() + 1.0 / other.sweep())
  one.is_clockwise == other.is_clockwise
    and Line { from: one.center, to: other.center }.length() <= doubt
}

pub fn Outline.area(self) -> F64 {
  origin = @curves[0].chord().from
  doubled = @curves.sum(curve => {
    line = curve.chord()
    F64(line.from.x - origin.x) * F64(line.to.y - origin.y)
      - F64(line.to.x - origin.x) * F64(line.from.y - origin.y)
      + if curve is :round(arc) { 2.0 * arc.bulge_area() } else { 0.0 }
  })

  doubled.abs() / 2.0
}

// A path that goes out and comes back along itself has no loose end, but it isn't an outline.
fn Outline.is_flat(self) -> Bool {
  @area() <= @curves.sum(curve => curve.length()) / 2.0 * F64(tolerance)
}
