// Parts that can't be taken for each other, so that just which jobs are held is known.
import ../differences
import ../samples { broken, polygon }
import ../shape { Shape }
import ./choices { HolePlace, Label }

pub data Design { is_wide: Bool, is_drilled: Bool }

// What a designer may do to one part between two passes.
pub type Action =
  | leave
  | remove
  | spoil(Label)                           // replace its export with one that's refused
  | export(Label, Design, is_moved: Bool)  // replace its export with a good one

// A part as its designer knows it, who can tell it from the others whatever it's called.
pub data RealPart {
  height: Int,  // No two parts have the same, so they can't be taken for each other.
  design: Design = Design { is_wide: false, is_drilled: false },
  names: Set<Text> = Set(),  // all that it has had a good export under
  name: Text = "",           // the latest of those
  file: (Text, Text)? = none,
}

pub fn RealPart.drawing(self, x: Int) -> Text {
  right = x + if @design.is_wide { 110 } else { 100 }
  outline = polygon("{x} 0, {right} 0, {right} {@height}, {x} {@height}")
  if @design.is_drilled { "{outline}hole {x + 20} 10 6\n" } else { outline }
}

// Returns the description that the jobs of the part's earlier names have to be held with, if any.
pub fn RealPart.act(edit self, action: Action) -> Text? {
  before = Shape.read(@drawing(0))
  match action {
    :leave => {}
    :remove => @file = none
    :spoil(label) => @file = ("{@height}{label}", broken)
    :export(label, design, is_moved) => {
      name = "{@height}{label}"

      // Under a name that it's never had, a part can only be known by its outline.
      if @names.has(name) or design.is_wide == @design.is_wide { @design = design }

      text = @drawing(if is_moved { 7 } else { 0 })
      (@name, @file) = (name, (name, text))
      @names.add(name)
      sentences = differences.describe(before, Shape.read(text))
      if not sentences.is_empty() { return differences.bullets(sentences) }
    }
  }

  none
}

pub type History = List<Action> where it.size <= 6
pub type Revisions = List<(Design, Design)> where it.size <= 4

// One part is exported under a name, in place of its last or beside it, or changed, or away.
pub type Move =
  | rename(Label)
  | duplicate(Label)
  | revise(HolePlace)
  | roll_back(Label, HolePlace)
  | pause

// What happens to a part before a pass, the name that a queued job has for it, and whether the pass
// is forget's.
pub type Orders = List<(Action, Label?, Bool)> where it.size <= 8
