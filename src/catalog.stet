// The last good version of every part, which each new export is compared with.
import json { Json }
import ./differences
import ./names { Names }
import ./placement { Turn }
import ./shape { Shape }

// An export whose outlines close. The text is what's saved, and the shape is made from it.
pub type Version { pub readonly text: Text, pub readonly shape: Frozen<Shape> }

pub fn Version.read(text: Str) -> Version { Version { text, shape: Frozen.of(Shape.read(text)) } }

// What's in the exports folder under a part's name. An unusable file is faulty or unfinished.
pub type Export = good(Version) | unusable

pub type Event =
  | added(name: Text)
  | same(name: Text)
  | changed(name: Text, sentences: List<Text>)
  | renamed(from: Text, to: Text)
  | gone(name: Text)
  | back(name: Text)

pub type Catalog {
  versions: Map<Text, Version> = Map(),  // A part stays here after its export has gone.
  names: Names = Names {},
  // The changes whose jobs may still be in the queue: a description for each part's name.
  pub readonly pending: Map<Text, Text> = Map(),
}

pub fn Catalog.new() -> Catalog { Catalog {} }

spec fn differs(known: Version, version: Version) -> Bool {
  known.text != version.text and not known.shape.is_same_as(version.shape)
}

// A known version is replaced just when there's a good export that differs from it, and then the
// part's jobs are due to be held.
spec fn Catalog.has_judged(self, name: Text, known: Version, exports: Map<Text, Export>) -> Bool {
  if exports.get(name) is some(:good(version)) and differs(known, version) {
    identical(@versions.get(name), some(version)) and @pending.has(name)
  } else {
    identical(@versions.get(name), some(known))
  }
}

// The name has a good export, and is a former name of a part that has no export.
spec fn may_return(names: Names, part: Text, name: Text, exports: Map<Text, Export>) -> Bool {
  names.has_had(part, name) and not exports.has(part) and exports.get(name) is some(:good(_))
}

// Compares the exports with the known versions, and adds each change to those that are pending.
pub fn Catalog.review(edit self, exports: Map<Text, Export>) -> List<Event> {
  claim every name, known in old @versions {
    @has_judged(name, known, exports) or any part, last in old @versions {
      may_return(old @names, part, name, exports) and @has_judged(name, last, exports)
    }
  }

  claim every name, _ in old @pending { @pending.has(name) }

  (departed, renames) = @settle_departures(exports)

  // This comes before the arrivals, which take their names away from the parts that had them.
  revived = @find_revived(departed, exports)
  renames_back = @rename_all_back(revived, exports)
  returned = Set.of(renames_back.filter_map(event => {
    if event is :renamed(part, _) { copy part } else { none }
  }))

  // A name that would bring a part back has to wait for a good export.
  arrived = @names.note_arrivals(exports.filter_map((name, export) => {
    if export is :good(_) or (@versions.has(name) and not revived.has(name)) {
      copy name
    } else {
      none
    }
  }))

  added = arrived.filter(name => not @versions.has(name))
  back = arrived.filter(name => @versions.has(name)).map(name => Event.back(name))
  judged = @take_in_all(exports).filter(event => not (event is :same(name) and revived.has(name)))
  renames + back + judged + renames_back + @match_arrivals(departed, returned, arrived, added)
}

// Departures are settled against the versions from before this pass, so that a part that changes
// now takes its former names with it. Returns the parts that have gone, and the renames among them.
fn Catalog.settle_departures(edit self, exports: Map<Text, Export>) -> (List<Text>, List<Event>) {
  claim identical(@versions, old @versions) and identical(@pending, old @pending)
  claim every part: Text, name: Text {
    if @names.has_had(part, name) { (old @names).has_had(part, name) or exports.has(part) }
  }

  var events = List<Event>()
  departed = @names.note_departures(name => exports.has(name))
  for name in departed {
    invariant every other: Text {
      if @names.is_present(other) { exports.has(other) }
    }

    events.append(@find_renames(name, @names.later_than(name)))
  }

  (departed, events)
}

// Returns each name in the exports that was once a missing part's, with the parts that had it. A
// part is left out if its shape is arriving under another name. That can't be a missing part's
// former name, or twins that are both renamed back would be taken for each other.
fn Catalog.find_revived(
  self,
  departed: [Text],
  exports: Map<Text, Export>,
) -> Map<Text, List<Text>> {
  claim every name, parts in result {
    not parts.is_empty()
      and every part in parts { @names.has_had(part, name) and not exports.has(part) }
  }

  in_doubt = if departed.is_empty() { Set() } else { @names.in_doubt() }
  missing = (@names.unaccounted_for() + departed.filter(part => in_doubt.has(part))).filter(
    part => not exports.has(part)
  )
  former_names = Set.of(missing.flat_map(part => @names.entries[part].former_names.keys()))
  other_shapes = exports.filter_map((name, export) => {
    if @names.is_present(name) or former_names.has(name) { return none }
    if export is :good(version) { version.shape } else { none }
  })

  var revived = Map<Text, List<Text>>()
  for part in missing {
    exported =
      @names.entries[part].former_names.filter(name => exports.has(name) and @versions.has(name))
    if exported.is_empty() or other_shapes.any(other => @versions[part].shape.is_same_as(other)) {
      continue
    }

    for name in exported { revived.get_or_insert(name, []).push(part) }
  }

  revived
}

fn Catalog.rename_all_back(
  edit self,
  revived: Map<Text, List<Text>>,
  exports: Map<Text, Export>,
) -> List<Event> {
  proved require every _, parts in revived {
    not parts.is_empty() and every part in parts { not exports.has(part) }
  }

  claim every name, known in old @versions {
    if revived.has(name) and exports.get(name) is some(:good(_)) {
      any part, last in old @versions {
        revived[name].has(part) and @has_judged(name, last, exports)
      }
    } else {
      identical(@versions.get(name), some(known))
    }
  }

  claim every name, _ in old @pending { @pending.has(name) }

  var events = List<Event>()
  for name, parts in revived {
    invariant every other: Text {
      exports.has(other) or identical(@versions.get(other), (old @versions).get(other))
    }

    invariant every other, known in old @versions {
      if revived.has(other) and not _rest.has(other) and exports.get(other) is some(:good(_)) {
        any part, last in old @versions {
          revived[other].has(part) and @has_judged(other, last, exports)
        }
      } else {
        identical(@versions.get(other), some(known))
      }
    }

    if exports.get(name) is some(:good(version)) {
      events.append(@rename_back(parts, name, version))
    }
  }

  events
}

// The export is compared with the last version of each part, in place of the one that the name was
// left with. A difference from any of them holds the jobs of all their names.
fn Catalog.rename_back(edit self, parts: [Text], name: Str, version: Version) -> List<Event> {
  proved require not parts.is_empty()
  claim every other: Text {
    other == name or identical(@versions.get(other), (old @versions).get(other))
  }

  claim every used, _ in old @pending { @pending.has(used) }
  claim every part in parts { (old @versions).has(part) }
  claim if any part in parts { differs((old @versions)[part], version) } {
    identical(@versions.get(name), some(version)) and @pending.has(name)
  } else {
    identical(@versions.get(name), (old @versions).get(parts[0]))
  }

  claim if any part in parts { differs((old @versions)[part], version) } {
    every part in parts {
      @pending.has(part) and every former: Text {
        if (old @names).has_had(part, former) { @pending.has(former) }
      }
    }
  }

  for i, part in parts {
    invariant every other: Text, former: Text {
      if (old @names).has_had(other, former) { @names.has_had(other, former) }
    }

    invariant every earlier in parts[..i], former: Text {
      if former == earlier or (old @names).has_had(earlier, former) {
        former == name or @names.has_had(name, former)
      }
    }

    @names.rename(part, name)
  }

  var changes = List<List<Text>>()  // Twins have the same difference, which is only given once.
  for i, part in parts {
    invariant changes.is_empty() == every earlier in parts[..i] {
      @versions.has(earlier) and not differs(@versions[earlier], version)
    }

    last = @versions[part]
    if last.text != version.text and not last.shape.is_same_as(version.shape) {
      changes.push_unique(differences.describe(last.shape, version.shape))
    }
  }

  for i, sentences in changes {
    invariant i == 0 or every used: Text {
      if used == name or @names.has_had(name, used) { @pending.has(used) }
    }

    @add_pending(name, name, sentences)
  }

  @versions[name] = if changes.is_empty() { @versions[parts[0]] } else { version }
  parts.map(part => Event.renamed(part, name))
    + changes.map(sentences => Event.changed(name, sentences))
}

fn Catalog.take_in_all(edit self, exports: Map<Text, Export>) -> List<Event> {
  claim every name, known in old @versions { @has_judged(name, known, exports) }
  claim every name, _ in old @pending { @pending.has(name) }

  var events = List<Event>()
  for name, export in exports {
    invariant every other, known in old @versions {
      if _rest.has(other) {
        identical(@versions.get(other), some(known))
      } else {
        @has_judged(other, known, exports)
      }
    }

    if export is :good(version) and @take_in(name, version) is some(event) { events.push(event) }
  }

  events
}

// Looks for the parts that have gone among those that have arrived. `returned` are the parts that
// have just been renamed back, and `added` are the arrivals that have never been seen before.
fn Catalog.match_arrivals(
  edit self,
  departed: [Text],
  returned: Set<Text>,
  arrived: [Text],
  added: [Text],
) -> List<Event> {
  claim identical(@versions, old @versions)
  claim every name, _ in old @pending { @pending.has(name) }

  var events = List<Event>()
  if not arrived.is_empty() {
    in_doubt = @names.in_doubt().difference(returned)
    for name in Set.of(departed + @names.unaccounted_for()).difference(returned) {
      events.append(@find_renames(name, arrived))
    }

    if not departed.is_empty() and not added.is_empty() {
      events.append(@match_outlines(departed, returned, added))
    }

    // These come last, since a match with a part that may not be missing mustn't hide a change.
    for name in in_doubt {
      unrelated = arrived.filter(other => not @names.entries[other].former_names.has(name))
      events.append(@find_renames(name, unrelated))
    }
  }

  for name in departed {
    if @names.entries[name].presence is :gone { events.push(:gone(name)) }
  }

  events
}

// Looks among the new parts for a changed version of each part whose shape may not have been kept.
fn Catalog.match_outlines(
  edit self,
  departed: [Text],
  returned: Set<Text>,
  added: [Text],
) -> List<Event> {
  claim every used, _ in old @pending { @pending.has(used) }

  spare_heirs = @names.spare_heirs()
  newcomers = added.filter(name => @names.predecessors(name).all(part => spare_heirs[part] > 0))
  if newcomers.is_empty() { return [] }

  // A part's heir may only be its twin, if it was here already or stands for another part too.
  in_doubt = @names.in_doubt()
  inherited = Set.of(added.flat_map(name => @names.entries[name].former_names.keys()))
  var unmatched = List<Text>(), twinned = List<Text>()
  for name in departed.filter(name => not returned.has(name)) {
    if not @names.is_surely_renamed(name, departed) {
      unmatched.push(name)
    } else if in_doubt.has(name) or not inherited.has(name) {
      twinned.push(name)
    }
  }

  // That's only worth a hold for a shape that's new, since a copy may be half of another rename.
  originals = if twinned.is_empty() { [] } else { @without_copies(newcomers, Set.of(added)) }
  @find_replacements(unmatched, newcomers) + @find_replacements(twinned, originals)
}

// Leaves out the new parts that have the shape of one that was here already, and hasn't changed.
fn Catalog.without_copies(self, newcomers: [Text], added: Set<Text>) -> List<Text> {
  settled = @versions.filter_map((name, version) => {
    is_settled = @names.is_present(name) and not added.has(name) and not @pending.has(name)
    if is_settled { version.shape } else { none }
  })

  newcomers.filter(name => {
    shape = @versions[name].shape
    not settled.any(other => other.is_same_as(shape))
  })
}

// A part that goes just as a new one with its outer outline arrives is taken to have been renamed
// and changed at once. That's weaker evidence than a whole shape, so it only counts within one
// pass.
fn Catalog.find_replacements(edit self, departed: [Text], newcomers: [Text]) -> List<Event> {
  claim every used, _ in old @pending { @pending.has(used) }

  var events = List<Event>()
  blanks = newcomers.map(name => (copy name, @versions[name].shape.blank()))
  for name in departed {
    shape = @versions[name].shape
    blank = shape.blank()
    successors = blanks.filter_map(((other, other_blank)) => {
      if not Turn.all.any(turn => blank.fits(other_blank, turn)) { return none }
      if shape.is_same_as(@versions[other].shape) { none } else { copy other }
    })

    first = successors.first() else continue
    var sentences = differences.describe(shape, @versions[first].shape)
    if successors.size > 1 {
      sentences.push("it may instead have become {successors[1..].join(" or ")}, which differs too")
    }

    if @names.entries[name].presence is :renamed {
      sentences.push("it may instead have become another part, which has kept the old shape")
    }

    @add_pending(name, first, sentences)
    for successor in successors { @names.rename(name, successor) }
    events.extend([:renamed(name, first), :changed(first, sentences)])
  }

  events
}

// `current_name` is what the part is called from now on.
fn Catalog.add_pending(edit self, name: Str, current_name: Str, sentences: [Text]) {
  claim @pending.has(name)
  claim every former: Text {
    if @names.has_had(name, former) { @pending.has(former) }
  }

  claim every used, _ in old @pending { @pending.has(used) }

  for used in @names.all_for(name) {
    subject = if used == current_name { copy used } else { "{used}, now called {current_name}," }
    @pending.get_or_insert(used, "").add("{subject} changed:\n{differences.bullets(sentences)}")
  }
}

fn Catalog.find_renames(edit self, name: Str, candidates: [Text]) -> List<Event> {
  claim every other: Text {
    if @names.is_present(other) { (old @names).is_present(other) }
  }

  claim every part: Text, former: Text {
    if @names.has_had(part, former) { (old @names).has_had(part, former) or candidates.has(part) }
  }

  shape = @versions[name].shape
  successors = candidates.filter(other => shape.is_same_as(@versions[other].shape))
  for successor in successors { @names.rename(name, successor) }
  successors.map(successor => Event.renamed(name, successor))
}

// A version that's the same as the known one doesn't replace it. If it did, a series of changes
// that are each within the tolerance could add up unseen.
fn Catalog.take_in(edit self, name: Str, version: Version) -> Event? {
  claim every other: Text {
    other == name or identical(@versions.get(other), (old @versions).get(other))
  }

  claim every used, _ in old @pending { @pending.has(used) }
  claim if (old @versions).get(name) is some(before) {
    if differs(before, version) {
      identical(@versions.get(name), some(version)) and @pending.has(name)
    } else {
      identical(self, old self)
    }
  }

  known = @versions.get(name) else {
    @versions[name] = version
    return :added(name)
  }

  if known.text == version.text { return none }
  if known.shape.is_same_as(version.shape) { return :same(name) }

  sentences = differences.describe(known.shape, version.shape)
  @add_pending(name, name, sentences)
  @versions[name] = version
  :changed(name, sentences)
}

// Returns every name that has had a good export, even if it's gone or been renamed since.
pub fn Catalog.all_names(self) -> List<Text> { @versions.keys() }

pub fn Catalog.clear_pending(edit self) { @pending.clear() }

data SavedPart { export: Text, name: names.Name = names.Name { arrival: 0 } }
data SavedCatalog { parts: Map<Text, SavedPart>, pending: Map<Text, Text> = Map() }
SavedCatalog is Json { is_saved = true }

pub data Damaged { reason: Text }

pub fn Catalog.encode(self) -> Text {
  var parts = Map<Text, SavedPart>()
  for name, version in @versions {
    parts[name] = SavedPart { export: version.text, name: @names.entries[name] }
  }

  json.encode(SavedCatalog { parts, pending: @pending })
}

pub fn Catalog.decode(bytes: [u8]) -> Catalog {
  saved = json.decode_saved<SavedCatalog>(bytes) catch e { fail Damaged { reason: "{e}" } }
  var catalog = Catalog { pending: saved.pending }
  for name, part in saved.parts {
    catalog.names.entries[name] = part.name
    catalog.versions[name] = Version.read(part.export) catch e {
      fail Damaged { reason: "{name}: {e.reason}" }
    }
  }

  catalog
}
