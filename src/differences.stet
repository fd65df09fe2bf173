// Describes how a part has changed, for the person who decides what to do with a held job.
// Positions are those of the new export, since that's the file that they can open.
import ./alignment
import ./arcs { Arc, Curve }
import ./box_tree { BoxTree }
import ./cuts { Cuts }
import ./geometry { Bounds, Hole, Line, mm, tolerance }
import ./outlines
import ./placement { Placement, unmoved }
import ./shape { Shape }

// How many differences of one kind are spelled out. The rest are counted.
const max_listed = 20

// Returns a sentence for each difference, and none if the shapes are the same.
pub fn describe(before: Shape, after: Shape) -> List<Text> {
  if before.is_same_as(after) { return [] }

  best = alignment.best_placement(before, after)
  sentences = describe_at(before, after, best)
  if not sentences.is_empty() { return sentences }

  // A change of about the tolerance may only show from the center, which is where it was judged.
  describe_at(before, after, alignment.centered(before.cuts, after.cuts, best.turn))
}

pub fn bullets(sentences: [Text]) -> Text { sentences.map(sentence => "- {sentence}\n").join("") }

fn describe_at(before: Shape, after: Shape, there: Placement) -> List<Text> {
  var sentences = List<Text>()
  if before.is_marked != after.is_marked {
    sentences.push("it {if after.is_marked { "now" } else { "no longer" }} has a marked face")
  }

  if there.turn.is_mirror and after.is_marked {
    sentences.push("it's a mirror image, so the marked face would be on the wrong side")
  }

  (was, now) = (there.turn.bounds(before.cuts.bounds), after.cuts.bounds)
  is_resized = before.cuts.laid_on(after.cuts, there.turn) is none
  if is_resized {
    sentences.push("the size changed from {size(was)} to {size(now)} mm")
  }

  // A disc's size says all that there is to say of its outline.
  if not (is_resized and before.rim() is not none and after.rim() is not none) {
    sentences.append(describe_edges(before, after, there))
  }

  sentences
    + describe_cutouts(before, after, there)
    + describe_holes(before.cuts, after.cuts, there)
}

fn describe_edges(before: Shape, after: Shape, there: Placement) -> List<Text> {
  gone = missing_edges(before, after.cuts, there, there)
  added = missing_edges(after, before.cuts, there.inverse(), unmoved)
  shortened(gone.map(edge => "the {edge} is gone"), "old edge")
    + shortened(added.map(edge => "there's a new {edge}"), "new edge")
}

// Names the outer edges and arcs that aren't wholly cut in `onto`, by where `shown` puts them.
fn missing_edges(shape: Shape, onto: Cuts, there: Placement, shown: Placement) -> List<Text> {
  outline = shape.outlines[0]

  // Where a circle's pieces end is an accident of how it was drawn.
  if shape.rim() is some(rim) and not are_cut(outline.curves, onto, there) {
    return [edge_name([:round(Arc.whole(shown.hole(rim)))])]
  }

  outline.edges()
    .filter(pieces => not are_cut(pieces, onto, there))
    .map(pieces => edge_name(pieces.map(piece => shown.curve(piece))))
}

fn are_cut(curves: [Curve], onto: Cuts, there: Placement) -> Bool {
  curves.all(curve => onto.has_curve(there.curve(curve)))
}

fn edge_name(pieces: [Curve]) -> Text {
  (from, to) = (pieces[0].chord().from, pieces[pieces.size - 1].chord().to)
  match outlines.longest(pieces) {
    :straight(_) => "edge {Line { from, to }.undirected()}"

    // An arc's ends have been worked out, so digits that aren't shown mustn't decide their order.
    :round(arc) => {
      ends = Line { from: from.as_shown(), to: to.as_shown() }
      "arc of radius {mm(arc.radius)} {ends.undirected()}"
    }
  }
}

fn describe_cutouts(before: Shape, after: Shape, there: Placement) -> List<Text> {
  gone = missing_cutouts(before, after.cuts, there)
    .map(curves => Cuts.along(curves.map(curve => there.curve(curve))))
  var added = missing_cutouts(after, before.cuts, there.inverse()).map(curves => Cuts.along(curves))
  var sentences = List<Text>()

  for cutout in gone.first_items(max_listed) {
    center = cutout.bounds.center()
    name = "the {size(cutout.bounds)} mm cutout at {center}"
    nearest = added.find_min_by(other => {
      (not cutout.fits(other, :upright), center.squared_distance(other.bounds.center()))
    })

    if nearest is some(i) and cutout.fits(added[i], :upright) {
      sentences.push("{name} moved to {added.remove(i).bounds.center()}")
    } else if nearest is some(i) and cutout.bounds.overlaps(added[i].bounds) {
      now = added.remove(i).bounds
      sentences.push("{name} changed shape, and is now {size(now)} mm at {now.center()}")
    } else {
      sentences.push("{name} was removed")
    }
  }

  additions = added.map(cutout => {
    "a {size(cutout.bounds)} mm cutout was added at {cutout.bounds.center()}"
  })

  sentences + describe_rest(gone.size, additions, "cutout")
}

fn missing_cutouts(shape: Shape, onto: Cuts, there: Placement) -> List<List<Curve>> {
  shape.outlines[1..]
    .filter(outline => not are_cut(outline.curves, onto, there))
    .map(outline => outline.curves)
}

fn describe_holes(before: Cuts, after: Cuts, there: Placement) -> List<Text> {
  back = there.inverse()
  var gone = before.holes.map(hole => there.hole(hole)).filter(hole => not after.has_hole(hole))
  var added = after.holes.keys().filter(hole => not before.has_hole(back.hole(hole)))
  var sentences = take_resized(edit gone, edit added)

  for hole in gone.first_items(max_listed) {
    name = "the {mm(hole.diameter)} mm hole at {hole.center}"
    nearest = added.find_min_by(other => {
      (not other.is_size_of(hole), hole.center.squared_distance(other.center))
    })

    if nearest is some(i) and added[i].is_size_of(hole) {
      sentences.push("{name} moved to {added.remove(i).center}")
    } else {
      sentences.push("{name} was removed")
    }
  }

  additions = added.map(hole => "a {mm(hole.diameter)} mm hole was added at {hole.center}")
  sentences + describe_rest(gone.size, additions, "hole")
}

// Describes the holes that only changed their diameter, and takes them out of both lists.
fn take_resized(edit gone: List<Hole>, edit added: List<Hole>) -> List<Text> {
  tree = BoxTree.new(added.map(hole => hole.center.bounds()))
  var sentences = List<Text>(), resized = Set<Hole>()
  gone.retain(hole => {
    successor = tree.overlapping(hole.center.bounds().widened(tolerance))
        .map(position => added[position])
        .first_where(other => other.center.is_near(hole.center) and not resized.has(other))
      else return true
    resized.add(successor)
    sentences.push(
      "the hole at {successor.center} changed from {mm(hole.diameter)} to {mm(successor.diameter)} mm"
    )
    false
  })

  added.retain(hole => not resized.has(hole))
  shortened(sentences, "resized hole")
}

// Only the listed holes or cutouts are paired with new ones. If others have gone too, what seems to
// have been added may be one of those.
fn describe_rest(gone_count: Int, take additions: List<Text>, noun: Str) -> List<Text> {
  if gone_count <= max_listed { return shortened(additions, "new {noun}") }

  gone = (gone_count - max_listed).with_noun("more {noun}", "more {noun}s")
  ["{gone} moved or went, and {additions.size.with_noun("more is", "more are")} in new places"]
}

fn size(bounds: Bounds) -> Text { "{mm(bounds.width())} x {mm(bounds.height())}" }

fn shortened(take sentences: List<Text>, noun: Str) -> List<Text> {
  rest = sentences.size - max_listed
  if rest > 0 {
    sentences.truncate(max_listed)
    sentences.push("and {rest.with_noun("more {noun}", "more {noun}s")}")
  }

  sentences
}
