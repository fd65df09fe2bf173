// The last good version of every part, which each new export is compared with.
part catalog/arrivals, catalog/comebacks, catalog/departures, catalog/flags
part catalog/forgetting, catalog/renames_back, catalog/saving, catalog/verdicts

import json { Json }
import ./absences { Absences, Loan }
import ./box_tree { BoxTree }
import ./differences
import ./formats { Format }
import ./geometry { max_size_difference }
import ./names { Name, Names, Renames, is_listed }
import ./possible_names { PossibleNames }
import ./shape { Shape }
import ./waits { Wait }

// An export whose outlines close. Its text and format are saved, and the shape is made from them.
// No text is good in both formats, so versions with one text have one shape.
pub type Version { pub readonly text: Text, format: Format, pub readonly shape: Frozen<Shape> }

pub fn Version.read(text: Str, format: Format = :part) -> Version {
  Version { text, format, shape: Frozen.of(Shape.read(text, format)) }
}

// Returns true for any difference that counts, in the outline or inside it.
fn Version.differs_from(self, other: Version) -> Bool {
  claim result == differs(self, other)

  @text != other.text and not @shape.is_same_as(other.shape)
}

// What's in the exports folder under a part's name. An unusable file is faulty or unfinished.
pub type Export = good(Version) | unusable

pub type Event =
  | added(name: Text)
  | same(name: Text)
  | changed(name: Text, sentences: List<Text>)
  | renamed(from: Text, to: Text)
  | gone(name: Text)
  | back(name: Text)

pub type Catalog {
  versions: Map<Text, Version> = Map(),  // A part stays here until it's forgotten.
  names: Names = Names.new(),
  waiting: List<Wait> = [],
  absences: Absences = Absences {},
  possible: PossibleNames = PossibleNames {},
  // The changes whose jobs may still be in the queue: a description for each part's name.
  pub readonly pending: Map<Text, Text> = Map(),
  pub readonly notice: u32 = 1,           // the number that those have in the jobs' descriptions
  just_flagged: Map<Text, Flag> = Map(),  // by the review that's under way, and empty between them
}

pub fn Catalog.new() -> Catalog { Catalog {} }

// Compares the exports with the known versions, and adds each change to those that are pending.
pub fn Catalog.review(edit self, exports: Map<Text, Export>) -> List<Event> {
  // A name that's been renamed back is never judged by the stale version that it was left with.
  claim every name, known in old @versions {
    (@has_judged(name, known, exports) and not (old self).has_rename_back_to(name, exports))
      or any part, last in old @versions {
        (old self).may_be_renamed_back(part, name, exports) and @has_judged(name, last, exports)
      }
  }

  // A difference after a rename back flags all of the part's names.
  claim every part: Text, name: Text, used: Text {
    if (old self).is_renamed_back(part, name, exports)
        and (old self).is_unlike(part, name, exports)
        and (old @names).goes_by(part, used) {
      @pending.has(used)
    }
  }

  // So does any other, but for old names that have good exports of their own.
  claim every name: Text, used: Text {
    if (old self).is_unlike(name, name, exports)
        and (old @names).has_had(name, used)
        and exports.get(used) is not some(:good(_)) {
      @pending.has(used) or any part: Text { (old self).may_be_renamed_back(part, name, exports) }
    }
  }

  // No job is held unless an export that it may be for really differs.
  claim every used, _ in @pending {
    (old @pending).has(used)
      or (old self).is_affected(used, exports)
      or (any part: Text {
        (old self).may_be_replaced(part, exports) and (old @names).goes_by(part, used)
      })
      or @is_possibly_affected(used, old @possible, exports)
  }

  claim every name, _ in old @pending { @pending.has(name) }

  outset = @outset(exports)
  @begin_absences(outset, exports)

  // This comes before the arrivals, which take their names away from the parts that had them.
  missing = @follow_missing(exports)
  (arrived, found) = @judge_exports(exports, missing)
  judged = missing.twin_events + found
  @settle_absences(outset, arrived, judged, exports)
  events = @follow_possible(outset, judged, exports)
  @just_flagged.clear()
  events
}

// Returns the names that are new or have come back, and what's found.
fn Catalog.judge_exports(
  edit self,
  exports: Map<Text, Export>,
  missing: Missing,
) -> (List<Text>, List<Event>) {
  proved require every part in missing.departed { not exports.has(part) }
  claim every name, known in old @versions { @has_judged(name, known, exports) }
  claim every name, _ in old @pending { @pending.has(name) }
  claim every name: Text, used: Text {
    if (old @names).has_had(name, used)
        and exports.get(used) is not some(:good(_))
        and (old self).is_unlike(name, name, exports) {
      @pending.has(used)
    }
  }

  claim every used, _ in @pending {
    (old @pending).has(used)
      or (any name: Text {
        (old @names).goes_by(name, used) and (old self).is_unlike(name, name, exports)
      })
      or any part: Text {
        (old @names).goes_by(part, used) and (old self).may_be_replaced(part, exports)
      }
  }

  Missing { departed, was_gone, renames_back, rename_back_events, .. } = missing
  renamed_back = Set.of(rename_back_events.filter_map(event => {
    if event is :renamed(part, _) { copy part } else { none }
  }))

  // A name that stands for another part has to wait for a good export.
  arrived = @names.note_arrivals(exports.filter_map((name, export) => {
    if export is :good(_) or (@versions.has(name) and not @names.is_former(name)) {
      copy name
    } else {
      none
    }
  }))

  added = arrived.filter(name => not @versions.has(name))
  back = arrived.filter(name => @versions.has(name)).map(name => Event.back(name))
  prove every name in added {
    not @versions.has(name) and exports.get(name) is some(:good(_))
  }

  judged =
    @take_in_all(exports).filter(event => not (event is :same(name) and renames_back.has(name)))
  going = @with_awaiting(departed, added, exports)
  matched = @match_arrivals(going, renamed_back, arrived, added)

  // A part that went earlier only needs to wait once it's taken for another, which may be its twin.
  to_wait = departed.filter(part => not was_gone.has(part))
    + was_gone.keys().filter(part => not @names.is_gone(part))
  @update_waits(to_wait, renamed_back.union(Set.of(arrived)), added, exports)
  overwrites = @find_overwrites(departed, was_gone, changed_names(judged))
  (arrived, back + judged + rename_back_events + matched + overwrites)
}

fn changed_names(events: [Event]) -> List<Text> {
  events.filter_map(event => if event is :changed(name, _) { copy name } else { none })
}

// A part that was waiting for a new name goes again as that arrives, even if it has been taken for
// another meanwhile.
fn Catalog.with_awaiting(
  self,
  departed: [Text],
  added: [Text],
  exports: Map<Text, Export>,
) -> List<Text> {
  claim every part in result { departed.has(part) or not exports.has(part) }

  awaiting = waits.parts_awaiting(@waiting, added)
    .filter(part => @versions.has(part) and not exports.has(part))
  Set.of(departed + awaiting).keys()
}

// A part that's still missing may have been moved over another's export, which has then changed to
// its shape. Otherwise it's gone, which is only said once.
fn Catalog.find_overwrites(
  edit self,
  departed: [Text],
  was_gone: Set<Text>,
  changed: [Text],
) -> List<Event> {
  var events = List<Event>(), renames: Renames = Map()
  for name in departed {
    if not @names.is_gone(name) { continue }

    found = @find_renames(name, changed, edit renames)
    if found.is_empty() and not was_gone.has(name) { events.push(:gone(name)) }
    events.append(found)
  }

  @names.rename_all(renames)
  events
}

// A part stops waiting once it's in `found`, or a new part is known to stand for it.
fn Catalog.update_waits(
  edit self,
  departed: [Text],
  found: Set<Text>,
  added: [Text],
  exports: Map<Text, Export>,
) {
  new_names = Set.of(exports.keys().filter(name => not @versions.has(name)))
  if not departed.is_empty() and not new_names.is_empty() {
    @waiting.push(Wait { parts: Set.of(departed), new_names })
  }

  if @waiting.is_empty() { return }

  inherited = @names.formerly(added).difference(@names.in_doubt())
  waits.settle(edit @waiting, found.union(inherited), Set.of(added))
}

fn add_to_each(edit groups: Map<Text, List<Text>>, keys: [Text], item: Str) {
  claim if every _, group in old groups { not group.is_empty() } {
    every _, group in groups { not group.is_empty() }
  }

  claim every key: Text, other: Text {
    (groups.get(key) is some(group) and group.has(other))
      == (((old groups).get(key) is some(group) and group.has(other))
        or (other == item and keys.has(key)))
  }

  for i, key in keys {
    invariant every each: Text, other: Text {
      (groups.get(each) is some(group) and group.has(other))
        == (((old groups).get(each) is some(group) and group.has(other))
          or (other == item and keys[..i].has(each)))
    }

    groups.get_or_insert(key, []).push(item)
  }
}

fn Catalog.take_in_all(edit self, exports: Map<Text, Export>) -> List<Event> {
  claim every name: Text {
    if exports.get(name) is some(:good(version)) {
      (old @versions).has(name) or identical(@versions.get(name), some(version))
    } else {
      identical(@versions.get(name), (old @versions).get(name))
    }
  }

  claim identical(@names, old @names)
  claim every used: Text {
    @pending.has(used)
      == ((old @pending).has(used) or any name: Text {
        @names.goes_by(name, used) and (old self).is_unlike(name, name, exports)
      })
  }

  claim every name, known in old @versions { @has_judged(name, known, exports) }
  claim every name, _ in old @pending { @pending.has(name) }

  var events = List<Event>()
  for name, export in exports {
    invariant every other, known in old @versions {
      if _rest.has(other) {
        identical(@versions.get(other), some(known))
      } else {
        @has_judged(other, known, exports)
      }
    }

    invariant every other: Text {
      if not _rest.has(other) and exports.get(other) is some(:good(version)) {
        (old @versions).has(other) or identical(@versions.get(other), some(version))
      } else {
        identical(@versions.get(other), (old @versions).get(other))
      }
    }

    invariant every used: Text {
      @pending.has(used)
        == ((old @pending).has(used) or any other: Text {
          not _rest.has(other)
            and @names.goes_by(other, used)
            and (old self).is_unlike(other, other, exports)
        })
    }

    if export is :good(version) and @take_in(name, version) is some(event) { events.push(event) }
  }

  events
}

// Adds the part to `renames` under each candidate that has its shape.
fn Catalog.find_renames(self, name: Str, candidates: [Text], edit renames: Renames) -> List<Event> {
  claim every heir: Text, part: Text {
    is_listed(renames, heir, part)
      == (is_listed(old renames, heir, part)
        or (part == name and candidates.has(heir) and @are_alike(name, heir)))
  }

  shape = @versions[name].shape
  successors = candidates.filter(other => shape.is_same_as(@versions[other].shape))
  add_to_each(edit renames, successors, name)
  successors.map(successor => Event.renamed(name, successor))
}

// A version that's the same as the known one doesn't replace it. If it did, a series of changes
// that are each within the tolerance could add up unseen.
fn Catalog.take_in(edit self, name: Str, version: Version) -> Event? {
  claim identical(@names, old @names)
  claim every used: Text {
    @pending.has(used)
      == ((old @pending).has(used)
        or (@names.goes_by(name, used)
          and (old @versions).get(name) is some(before)
          and differs(before, version)))
  }

  claim every other: Text {
    other == name or identical(@versions.get(other), (old @versions).get(other))
  }

  claim every used, _ in old @pending { @pending.has(used) }
  claim if (old @versions).get(name) is some(before) {
    if differs(before, version) {
      identical(@versions.get(name), some(version)) and @pending.has(name)
    } else {
      identical(self, old self)
    }
  } else {
    identical(@versions.get(name), some(version))
  }

  known = @versions.get(name) else {
    @versions[name] = version
    return :added(name)
  }

  if known.text == version.text { return none }
  if not known.differs_from(version) { return :same(name) }

  sentences = differences.describe(known.shape, version.shape)
  @add_pending(name, name, sentences)
  @versions[name] = version
  :changed(name, sentences)
}

// Returns every name that has had a good export, even if it's gone or been renamed since.
pub fn Catalog.all_names(self) -> List<Text> { @versions.keys() }

pub fn Catalog.knows(self, name: Str) -> Bool { @versions.has(name) }
