// Describes how a part has changed, for the person who decides what to do with a held job.
// Positions are those of the new export, since that's the file that they can open.
import ./alignment
import ./box_tree { BoxTree }
import ./cuts { Cuts }
import ./geometry { Hole, mm, tolerance }
import ./placement { Placement }
import ./shape { Shape }

// How many differences of one kind are spelled out. The rest are counted.
const max_listed = 20

// Returns a sentence for each difference, and none if the shapes are the same.
pub fn describe(before: Shape, after: Shape) -> List<Text> {
  if before.is_same_as(after) { return [] }

  best = alignment.best_placement(before.cuts, after.cuts)
  sentences = describe_at(before, after, best)
  if not sentences.is_empty() { return sentences }

  // A change of about the tolerance may only show from the center, which is where it was judged.
  describe_at(before, after, Placement.centering(best.turn, before.cuts.bounds, after.cuts.bounds))
}

fn describe_at(before: Shape, after: Shape, there: Placement) -> List<Text> {
  var sentences = List<Text>()
  if before.is_marked != after.is_marked {
    sentences.push("it {if after.is_marked { "now" } else { "no longer" }} has a marked face")
  }

  if there.turn.is_mirror and after.is_marked {
    sentences.push("it's a mirror image, so the marked face would be on the wrong side")
  }

  (was, now) = (there.turn.bounds(before.cuts.bounds), after.cuts.bounds)
  if not was.is_size_of(now) {
    sentences.push(
      "the size changed from {mm(was.width())} x {mm(was.height())} "
        + "to {mm(now.width())} x {mm(now.height())} mm"
    )
  }

  sentences + describe_holes(before.cuts, after.cuts, there)
}

fn describe_holes(before: Cuts, after: Cuts, there: Placement) -> List<Text> {
  back = there.inverse()
  var gone = before.holes.map(hole => there.hole(hole)).filter(hole => not after.has_hole(hole))
  var added = after.holes.keys().filter(hole => not before.has_hole(back.hole(hole)))
  var sentences = take_resized(edit gone, edit added)

  for hole in gone.first_items(max_listed) {
    name = "the {mm(hole.diameter)} mm hole at {hole.center}"
    nearest = added.find_min_by(other => {
      (not other.is_size_of(hole), hole.center.squared_distance(other.center))
    })

    if nearest is some(i) and added[i].is_size_of(hole) {
      sentences.push("{name} moved to {added.remove(i).center}")
    } else {
      sentences.push("{name} was removed")
    }
  }

  if gone.size > max_listed {
    // The rest weren't paired up, so it isn't known which have moved.
    rest = (gone.size - max_listed).with_noun("more hole", "more holes")
    sentences.push(
      "{rest} moved or went, and {added.size.with_noun("more is", "more are")} in new places"
    )
    return sentences
  }

  sentences + shortened(
    added.map(hole => "a {mm(hole.diameter)} mm hole was added at {hole.center}"),
    "new hole",
  )
}

// Describes the holes that only changed their diameter, and takes them out of both lists.
fn take_resized(edit gone: List<Hole>, edit added: List<Hole>) -> List<Text> {
  tree = BoxTree.new(added.map(hole => hole.center.bounds()))
  var sentences = List<Text>(), resized = Set<Hole>()
  gone.retain(hole => {
    successor = tree.overlapping(hole.center.bounds().widened(tolerance))
        .map(position => added[position])
        .first_where(other => other.center.is_near(hole.center) and not resized.has(other))
      else return true
    resized.add(successor)
    sentences.push(
      "the hole at {successor.center} changed from {mm(hole.diameter)} to {mm(successor.diameter)} mm"
    )
    false
  })

  added.retain(hole => not resized.has(hole))
  shortened(sentences, "resized hole")
}

fn shortened(take sentences: List<Text>, noun: Str) -> List<Text> {
  rest = sentences.size - max_listed
  if rest > 0 {
    sentences.truncate(max_listed)
    sentences.push("and {rest.with_noun("more {noun}", "more {noun}s")}")
  }

  sentences
}
