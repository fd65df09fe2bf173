// A left and a right hand, which are revised, renamed and copied side by side.
import ../samples { plate }
import ./choices { HolePlace }

// A left and a right hand have one outline. Without a marked face, they can have one shape too.
pub data Hand {
  side: Text,
  hole_at: Int = 20,       // how far it is from this hand's end of the plate
  names: List<Text> = [],  // all that it has had, with the latest last
  files: List<Text> = [],  // the names that it's exported under
}

pub type HandAction =
  | leave
  | revise(HolePlace)  // export it under the same name
  | rename(HolePlace)  // export it under a new name, in place of the last
  | duplicate          // export it under a new name, beside the last

pub type HandHistory = List<(HandAction, HandAction)> where it.size <= 8

pub fn Hand.act(edit self, action: HandAction) {
  new_name = "{@side} {@names.size}"
  match (action, @files.size) {
    (:revise(place), _) => (@hole_at, @files) = (place, [@names[@names.size - 1]])
    (:rename(place), 0 | 1) => (@hole_at, @files) = (place, [new_name])
    (:duplicate, 1) => @files.push(new_name)
    else => {}
  }

  if @files.has(new_name) { @names.push(new_name) }
}

pub fn Hand.exports(self, is_marked: Bool) -> List<(Text, Text)> {
  x = if @side == "left" { @hole_at } else { 100 - @hole_at }
  @files.map(name => (copy name, "{plate}hole {x} 10 6\n{if is_marked { "marked" } else { "" }}"))
}

// Returns true if a hand's new name has just the shape that the other left behind with its own last
// name, so that nobody could tell which is which. Each hand is given before and after the pass.
pub fn passes_for_other(hand: (Hand, Hand), other: (Hand, Hand)) -> Bool {
  ((was, now), (other_was, other_now)) = (hand, other)
  is_left_behind = other_now.names != other_was.names and other_now.hole_at != other_was.hole_at
  is_only_renamed = now.hole_at == was.hole_at and now.files.size == was.files.size
  is_left_behind
    and now.names != was.names
    and now.hole_at == other_was.hole_at
    and not is_only_renamed
}
