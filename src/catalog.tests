// The constants and helpers that all of the catalog's tests share, and then its generated tests,
// whose models are in models/. The examples are in catalog/, beside the code that they try.
import random
import ./models/choices { HolePlace, Label }
import ./models/export_folders {
  Clearings, Delay, File, Folder, Folders, Interruption, Other, drift, exported_in, files_of,
}
import ./models/hands { Hand, HandAction, HandHistory, passes_for_other }
import ./models/panels { FacadeCount, PanelCount, Reissues }
import ./models/real_parts { Action, Design, History, Move, Orders, RealPart, Revisions }
import ./samples { bracket, mirrored_bracket, plate }

const new_bracket = "{bracket}hole 40 10 3"
const hole_added: List<Text> = ["a 3 mm hole was added at (40, 10)"]
const hole_removed: List<Text> = ["the 3 mm hole at (40, 10) was removed"]

// Folders with a left and a right hand, which have one shape.
const twins: List<(Text, Text)> = [("left", bracket), ("right", mirrored_bracket)]
const left_only: List<(Text, Text)> = [("left", bracket)]
const right_only: List<(Text, Text)> = [("right", mirrored_bracket)]
const left_revised: List<(Text, Text)> = [("left 2", new_bracket), ("right", mirrored_bracket)]
const right_renamed: List<(Text, Text)> = [("left", bracket), ("right 2", mirrored_bracket)]

data Review { events: List<Event>, reasons: Map<Text, Text> }

// Reviews a folder that has just these exports, and goes on as if after a restart.
fn Catalog.see(edit self, files: [(Text, Text)]) -> Review {
  var exports = Map<Text, Export>()
  for (name, text) in files {
    exports[name] = Export.good(Version.read(text)) catch _ { Export.unusable }
  }

  events = @review(exports)
  self = Catalog.decode(@encode())
  review = Review { events, reasons: @pending }
  @clear_pending()
  review
}

fn Catalog.see_folder(edit self, folder: Folder) -> Review { @see(files_of(folder)) }

// A catalog that has seen these passes.
fn after(passes: [List<(Text, Text)>]) -> Catalog {
  var catalog = Catalog.new()
  for files in passes { _ = catalog.see(files) }
  catalog
}

// Goes on as if after a restart.
fn Catalog.forget_but(edit self, in_use: [Text]) -> List<Text> {
  forgotten = @forget_finished(Set.of(in_use))
  self = Catalog.decode(@encode())
  forgotten.keys().sorted()
}

// Deletes good exports and exports them again, unchanged, until the folder is as it was.
fn Catalog.interrupt(edit self, folder: Folder, interruption: Interruption) {
  for is_away in interruption {
    var files = copy folder
    for i, file in folder {
      if is_away[i] and file is :good(_) { files[i] = :absent }
    }

    expect @see_folder(files).reasons.is_empty()
  }

  expect @see_folder(folder).reasons.is_empty()
}

fn expect_no_lost_hold(history: [Folder], interruption: Interruption, future: [Folder]) {
  var steady = Catalog.new()
  for folder in history { _ = steady.see_folder(folder) }

  var interrupted = copy steady
  interrupted.interrupt(history.last() else return, interruption)
  for folder in future {
    held = interrupted.see_folder(folder).reasons
    expect steady.see_folder(folder).reasons.keys().filter(name => not held.has(name)) == []
  }
}

// Returns the parts that have any of these names. Each part is given by all of its own.
fn sharing(parts: [List<Text>], used: [Text]) -> List<List<Text>> {
  parts.filter(names => names.any(name => used.has(name)))
}

// Parts that their designer can tell apart.

test "just a real change holds a part's jobs, under all the names that it has had" (
  passes: List<(Action, Action)>,
) {
  var catalog = Catalog.new()
  var parts: List<RealPart> = [RealPart { height: 50 }, RealPart { height: 60 }]
  start = Action.export(:a, parts[0].design, false)
  for (first, second) in [(start, start)] + passes {
    var expected = Map<Text, Text>()
    for i, action in [first, second] {
      names = parts[i].names.keys()
      description = parts[i].act(action) else continue
      for name in names { expected[name] = description }
    }

    files = parts.filter_map(part => part.file)
    reasons = catalog.see(files).reasons
    expect reasons.keys().sorted() == expected.keys().sorted()
    for name, description in expected { expect reasons[name].cut('\n').1 == description }
  }
}

test "an old name that's exported beside the newer one only answers for its own changes" (
  history: History,
  last_label: Label,
  revisions: Revisions,
) {
  var catalog = Catalog.new(), part = RealPart { height: 50 }
  var left_with = Map<Text, Design>()  // the design that each name last had
  start = [Action.export(:a, part.design, false), :export(:b, part.design, false)]
  for action in start + history + [Action.export(last_label, part.design, false)] {
    _ = part.act(action)
    left_with[part.name] = part.design
    _ = catalog.see([part.file].filter_map(file => file))
  }

  old_name = part.names.keys().first_where(name => name != part.name) else panic("it had two")
  other_names = part.names.keys().filter(name => name != old_name)
  var own = RealPart { height: 50, design: left_with[old_name] }
  for (design, own_design) in revisions {
    (is_changed, is_own_changed) = (design != part.design, own_design != own.design)
    (part.design, own.design) = (design, own_design)
    reasons = catalog.see([(part.name, part.drawing(0)), (old_name, own.drawing(7))]).reasons
    expect reasons.has(old_name) == is_own_changed and reasons.has(part.name) == is_changed

    // A third name may have been the old one's too, so a change to either can hold its jobs.
    if is_changed { expect other_names.all(name => reasons.has(name)) }
    if not is_changed and not is_own_changed { expect reasons.is_empty() }
  }
}

test "however a part is moved or copied among its names, a change holds the jobs of them all" (
  moves: List<Move>,
) {
  var catalog = after([[("a", "{plate}hole 20 10 6")]]), name = "a", names = Set<Text>.of(["a"])
  var place = 20
  for move in moves {
    was = place
    match move {
      :rename(label) => name = label.name
      :duplicate(label) => {
        text = "{plate}hole {place} 10 6"
        _ = catalog.see([(name, text), (label.name, text)])
        name = label.name
      }
      :revise(new_place) => place = new_place
      :roll_back(label, new_place) => if names.has(label.name) {
        (name, place) = (label.name, new_place)
      }
      :pause => _ = catalog.see([])
    }

    names.add(name)
    reasons = catalog.see([(name, "{plate}hole {place} 10 6")]).reasons
    if place != was { expect reasons.keys().sorted() == names.keys().sorted() }
  }
}

test "forgetting never loses the hold of a job that was queued, or of a part that's exported" (
  orders: Orders,
) {
  var catalog = Catalog.new(), part = RealPart { height: 50 }
  for (action, label, forgets) in orders {
    names = part.names.keys()
    is_changed = part.act(action) is not none
    files = [part.file].filter_map(file => file)
    reasons = catalog.see(files).reasons
    expect reasons.keys().sorted() == if is_changed { names.sorted() } else { [] }
    if not forgets { continue }

    in_use = files.map(file => copy file.0) + [label].filter_map(used => used.map(it => "50{it}"))
    is_finished = not in_use.any(name => part.names.has(name))
    expect catalog.forget_but(in_use) == if is_finished { part.names.keys().sorted() } else { [] }
    if is_finished { part.names = Set() }
  }
}

// A left and a right hand.

test "a change to a left or a right hand holds its jobs, and renaming them holds none" (
  is_marked: Bool,
  passes: HandHistory,
) {
  var catalog = Catalog.new()
  var hands: List<Hand> = [Hand { side: "left" }, Hand { side: "right" }]
  for (left, right) in [(HandAction.rename(20), HandAction.rename(20))] + passes {
    before = hands
    for i, action in [left, right] { hands[i].act(action) }

    var affected = List<Text>()
    for i, hand in hands {
      if not is_marked and passes_for_other((before[i], hand), (before[1 - i], hands[1 - i])) {
        return
      }

      if hand.hole_at != before[i].hole_at { affected.append(before[i].names) }
    }

    files = hands.flat_map(hand => hand.exports(is_marked))
    reasons = catalog.see(files).reasons
    expect affected.filter(name => not reasons.has(name)) == []
    if affected.is_empty() { expect reasons.keys() == [] }
  }
}

// Any folder of parts that have one outline.

test "refused exports under new or former names change nothing in the catalog" (history: Folders) {
  var catalog = Catalog.new()
  for folder in history {
    _ = catalog.see_folder(folder)
    saved = catalog.encode()
    var littered = copy folder
    for i, file in folder {
      if file is :absent and not catalog.names.unaccounted_for().has("{i}") {
        littered[i] = :refused
      }
    }

    for files in [littered, folder] {
      expect catalog.see_folder(files) == Review { events: [], reasons: Map() }
      expect catalog.encode() == saved
    }
  }
}

test "a new name leads to the same lines and holds, whether the old exports go with it or before" (
  history: Folders,
  folder: Folder,
  place: HolePlace,
  goes_early: [Bool; 4],
) {
  var catalog = Catalog.new(), files: Folder = [:absent; 4], last = copy folder
  for earlier in history {
    files = earlier
    files[3] = :absent
    _ = catalog.see_folder(files)
  }

  last[3] = :good(place)
  for i, file in last {
    if file is :absent and goes_early[i] { files[i] = :absent }
  }

  // A part that's taken for a later twin as it goes has been found, which is a limit in README.md.
  var paused = copy catalog
  gone = paused.see_folder(files).events
  if gone.any(event => event is :renamed(_, _)) { return }

  prompt = catalog.see_folder(last)
  expect paused.see_folder(last)
    == Review { ..prompt, events: prompt.events.filter(event => not gone.has(event)) }
  expect paused.names == catalog.names
}

test "new exports that are refused at first hold all the jobs that they would have at once" (
  history: Folders,
  folder: Folder,
  delays: [Delay; 4],
) {
  var catalog = Catalog.new()
  for earlier in history { _ = catalog.see_folder(earlier) }

  // A part that was taken for another goes again with just the name that it awaits, so delays do
  // matter to it.
  catalog.waiting.clear()

  before = copy catalog
  var prompt = copy catalog, flagged = Set<Text>()
  for pass in 0..=2 {
    var so_far = copy folder
    for i, file in folder {
      if file is :good(_) and not before.versions.has("{i}") and pass < delays[i] {
        so_far[i] = :refused
      }
    }

    flagged.extend(catalog.see_folder(so_far).reasons.keys())
  }

  // Two of NOTES.md's rules depend on the pass. An old name that's back is judged at once. And a
  // twin that was here already stands for a part, if the late export is by then a copy of a known
  // one.
  known = before.all_names()
  var exempt = known.filter(name => before.names.is_former(name) and catalog.names.is_present(name))
  is_any_copy = catalog.all_names().any(new => {
    not known.has(new) and known.any(name => {
      catalog.names.is_present(name) and catalog.versions[name].text == catalog.versions[new].text
    })
  })

  if is_any_copy { exempt.append(catalog.names.formerly(known).keys()) }

  excused = exempt.flat_map(name => before.names.all_for(name))
  missed = prompt.see_folder(folder).reasons.keys().filter(name => not flagged.has(name))
  expect missed.filter(name => not excused.has(name)) == []
}

test "an export that's moved to any other name takes its jobs along" (
  history: Folders,
  folder: Folder,
  place: HolePlace,
  other: Other,
) {
  var catalog = Catalog.new(), files = copy folder
  files[0] = :good(place)
  for earlier in history + [files] { _ = catalog.see_folder(earlier) }

  // Removing a part beside its twin looks just the same, so no other part has this shape.
  for i in 1..4 {
    if catalog.versions.get("{i}")?.text == catalog.versions["0"].text { return }
  }

  names = catalog.names.all_for("0")
  (files[0], files[other]) = (File.absent, File.good(place))
  _ = catalog.see_folder(files)
  files[other] = :good(if place == 20 { 21 } else { 20 })
  reasons = catalog.see_folder(files).reasons
  expect names.filter(name => not reasons.has(name)) == []
}

test "deleting exports and exporting them again unchanged never loses a later hold" (
  history: Folders,
  interruption: Interruption,
  future: Folders,
) {
  expect_no_lost_hold(history, interruption, future)
}

test "an interruption loses no later hold among twins that change a file or two at a time" (
  seed: u64,
) {
  var rng = random.new(seed)
  for _ in 0..20 {
    history = drift(edit rng, [:absent; 4], 6)
    var interruption: Interruption = []
    for _ in 0..3 {
      var is_away = [false; 4]
      for i in 0..4 { is_away[i] = rng.below(2) == 0 }
      interruption.push(is_away)
    }

    expect_no_lost_hold(history, interruption, drift(edit rng, history[5], 6))
  }
}

test "forgetting leaves just the parts that may be exported, and no trace of the others" (
  history: Clearings,
) {
  var catalog = Catalog.new()
  for (folder, forgets) in history {
    _ = catalog.see_folder(folder)
    if not forgets { continue }

    (before, exported) = (catalog, exported_in(folder))
    parts = before.all_names().map(part => before.names.all_for(part))
    var used = copy exported
    for part, possible in before.possible.by_part {
      tied = [copy part] + possible.keys()
      if sharing(parts, exported).any(names => names.any(name => tied.has(name))) {
        used.extend(tied)
      }
    }

    in_use = sharing(parts, used)
    forgotten = catalog.forget_but(exported)
    expect forgotten
      == before.all_names().filter(name => not in_use.any(names => names.has(name))).sorted()

    for name in forgotten { expect not catalog.encode().contains("\"{name}\"") }
    for name in before.all_names().filter(name => not forgotten.has(name)) {
      expect catalog.versions[name].text == before.versions[name].text
      expect catalog.names.entries[name] == before.names.entries[name]
    }

    expect catalog.see_folder(folder) == Review { events: [], reasons: Map() }
  }
}

// An assembly of panels.

test "a description grows no faster than the assembly, however that's renamed and changed" (
  count: PanelCount,
  reissues: Reissues,
) {
  var catalog = Catalog.new()
  for (label, row) in reissues {
    files = List.filled_by(count, i => ("{label}{i}", "{plate}hole {10 + i} {row} 2"))
    for _, reason in catalog.see(files).reasons { expect reason.count("changed:") <= 2 * count }
  }
}

test "past 10,000 bytes, a description only grows by a few lists of the panels" (
  count: FacadeCount,
  reissues: Reissues,
) {
  var catalog = Catalog.new()
  start: Reissues = [(:a, 10), (:b, 11)]
  for (label, row) in start + reissues {
    files =
      List.filled_by(count, i => { ("{label}{i.zero_pad(199)}", "{plate}hole {10 + i} {row} 2") })

    for _, reason in catalog.see(files).reasons {
      expect reason.size <= 10_000 + 2 * 200 * (count + 2)
    }
  }
}
