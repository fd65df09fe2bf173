// The last good version of every part, which each new export is compared with.
//
// Exports have no part numbers, so the catalog works out which part is which from its shape and
// from the order of events. It knows a part by its latest name, and keeps this about each name:
//
// - `presence` says whether it's exported (present), missing with nothing to stand for it (gone),
//   or missing and taken for another part (renamed). That part is its *heir*, and has it among its
//   former names. A change *flags* a part's own and former names, so that their jobs are held.
// - `arrival` is its place in the order of arrivals. A part that goes is only taken for a *twin*,
//   which is a part of its shape, if the twin has a later place or is arriving now.
// - `waiting` has the parts that went while a new name's export couldn't be used. They're looked
//   for again when that's good, even if they've been taken for a twin meanwhile.
//
// A missing name *comes back* whenever it's exported again. If it's a former name of a part that's
// missing, that part is *renamed back* to it.
//
// A name that only comes back unchanged mustn't count as an arrival, or deleting an assembly and
// exporting it again would change which part is taken for which. So while it's away it's *absent*:
//
// - `absences.turns` has the order in which the absent names went. A name stops being absent when
//   it's back, or when something happens that could make its comeback a real arrival.
// - `absences.loans` has the former names that an heir only got by being taken for absent parts.
//   It gives them up when those are all back.
//
// But the same passes could be a part that was copied to another name and back. Jobs are held for
// that reading too:
//
// - `comeback` is the place that a name would have had, if its comeback was an arrival after all.
// - `possible` has each part's *possible names*, which are the loans that it gave up, and the names
//   of the twins that it would have been the heir of from that place. They're flagged along with
//   the part, but are never evidence that a missing part has been found.
//
// A review takes these steps, whose files are in catalog/:
//
// 1. Note what the later steps need of the old state (possible_renames, comebacks).
// 2. Follow each part that goes to a later twin (departures), or to an old name (renames_back).
// 3. Compare each good export with its name's version (judging), and flag each change (flags).
// 4. Look for the parts that are still missing among the arrivals (arrivals), and then among the
//    parts that have just changed (judging).
// 5. Decide which comebacks keep their places, and place the other arrivals (comebacks).
// 6. Pass the possible names on, and flag those of the changed parts (possible_renames).
part catalog/arrivals, catalog/comebacks, catalog/departures, catalog/flags
part catalog/forgetting, catalog/judging, catalog/possible_renames, catalog/renames_back
part catalog/saving, catalog/verdicts

import json { Json }
import ./absences { Absences, Loan }
import ./box_tree { BoxTree }
import ./differences
import ./formats { Format }
import ./geometry { max_size_difference }
import ./names { Name, Names, Renames, is_listed }
import ./possible_names { PossibleNames }
import ./shape { Shape }
import ./waits { Wait }

// An export whose outlines close. Its text and format are saved, and the shape is made from them.
// No text is good in both formats, so versions with one text have one shape.
pub type Version { pub readonly text: Text, format: Format, pub readonly shape: Frozen<Shape> }

pub fn Version.read(text: Str, format: Format = :part) -> Version {
  Version { text, format, shape: Frozen.of(Shape.read(text, format)) }
}

// Returns true for any difference that counts, in the outline or inside it.
fn Version.differs_from(self, other: Version) -> Bool {
  claim result == differs(self, other)

  @text != other.text and not @shape.is_same_as(other.shape)
}

// What's in the exports folder under a part's name. An unusable file is faulty or unfinished.
pub type Export = good(Version) | unusable

pub type Event =
  | added(name: Text)
  | same(name: Text)
  | changed(name: Text, sentences: List<Text>)
  | renamed(from: Text, to: Text)
  | gone(name: Text)
  | back(name: Text)

pub type Catalog {
  versions: Map<Text, Version> = Map(),  // A part stays here until it's forgotten.
  names: Names = Names.new(),
  waiting: List<Wait> = [],
  absences: Absences = Absences {},
  possible: PossibleNames = PossibleNames {},
  // The changes whose jobs may still be in the queue: a description for each part's name.
  pub readonly pending: Map<Text, Text> = Map(),
  pub readonly notice: u32 = 1,           // the number that those have in the jobs' descriptions
  just_flagged: Map<Text, Flag> = Map(),  // by the review that's under way, and empty between them
}

pub fn Catalog.new() -> Catalog { Catalog {} }

// Returns every name that has had a good export, even if it's gone or been renamed since.
pub fn Catalog.all_names(self) -> List<Text> { @versions.keys() }

pub fn Catalog.knows(self, name: Str) -> Bool { @versions.has(name) }

// Compares the exports with the known versions, and adds each change to those that are pending.
// The terms in its claims are in catalog/verdicts.stet.
pub fn Catalog.review(edit self, exports: Map<Text, Export>) -> List<Event> {
  // A name that's been renamed back is never judged by the stale version that it was left with.
  claim every name, known in old @versions {
    (@has_judged(name, known, exports) and not (old self).has_rename_back_to(name, exports))
      or any part, last in old @versions {
        (old self).may_be_renamed_back(part, name, exports) and @has_judged(name, last, exports)
      }
  }

  // A difference after a rename back flags all of the part's names.
  claim every part: Text, name: Text, used: Text {
    if (old self).is_renamed_back(part, name, exports)
        and (old self).is_unlike(part, name, exports)
        and (old @names).goes_by(part, used) {
      @pending.has(used)
    }
  }

  // So does any other, but for old names that have good exports of their own.
  claim every name: Text, used: Text {
    if (old self).is_unlike(name, name, exports)
        and (old @names).has_had(name, used)
        and exports.get(used) is not some(:good(_)) {
      @pending.has(used) or any part: Text { (old self).may_be_renamed_back(part, name, exports) }
    }
  }

  // No job is held unless an export that it may be for really differs.
  claim every used, _ in @pending {
    (old @pending).has(used)
      or (old self).is_affected(used, exports)
      or (any part: Text {
        (old self).may_be_replaced(part, exports) and (old @names).goes_by(part, used)
      })
      or @is_possibly_affected(used, old @possible, exports)
  }

  claim every name, _ in old @pending { @pending.has(name) }

  possible_renames = @find_possible_renames(exports)
  earlier = @begin_absences(exports)

  // The claims' terms don't depend on the absences, but the prover has to be told to look.
  prove every part: Text, name: Text {
    @is_renamed_back(part, name, exports) == (old self).is_renamed_back(part, name, exports)
      and @are_alike(part, name) == (old self).are_alike(part, name)
  }

  // This comes before the arrivals, which take their names away from the parts that had them.
  missing = @follow_missing(exports)
  (arrived, found) = @judge_exports(exports, missing)
  judged = missing.twin_events + found

  @settle_absences(earlier, arrived, judged, exports)
  prove every used, _ in @pending {
    (old @pending).has(used) or (old self).is_affected(used, exports) or any part: Text {
      (old self).may_be_replaced(part, exports) and (old @names).goes_by(part, used)
    }
  }

  events = @follow_possible(possible_renames, judged, exports)
  @just_flagged.clear()
  events
}

// Adds the part to `renames` under each candidate that has its shape.
fn Catalog.find_renames(self, name: Str, candidates: [Text], edit renames: Renames) -> List<Event> {
  claim every heir: Text, part: Text {
    is_listed(renames, heir, part)
      == (is_listed(old renames, heir, part)
        or (part == name and candidates.has(heir) and @are_alike(name, heir)))
  }

  shape = @versions[name].shape
  successors = candidates.filter(other => shape.is_same_as(@versions[other].shape))
  add_to_each(edit renames, successors, name)
  successors.map(successor => Event.renamed(name, successor))
}

fn add_to_each(edit groups: Map<Text, List<Text>>, keys: [Text], item: Str) {
  claim if every _, group in old groups { not group.is_empty() } {
    every _, group in groups { not group.is_empty() }
  }

  claim every key: Text, other: Text {
    (groups.get(key) is some(group) and group.has(other))
      == (((old groups).get(key) is some(group) and group.has(other))
        or (other == item and keys.has(key)))
  }

  for i, key in keys {
    invariant every each: Text, other: Text {
      (groups.get(each) is some(group) and group.has(other))
        == (((old groups).get(each) is some(group) and group.has(other))
          or (other == item and keys[..i].has(each)))
    }

    groups.get_or_insert(key, []).push(item)
  }
}
