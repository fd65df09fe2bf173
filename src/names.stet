// Follows parts through renames, since a queued job still uses the name that it was made with.
//
// A part has been renamed when its export is gone, and a part that arrived after it has its shape.
// Either may happen first. If several parts fit, each of them inherits the name. A part that's
// gone is also renamed when one of its former names gets a good export, whatever its shape.
import bitset { BitSet }
import json { Json }

pub type Presence = present | gone | renamed

pub data Name {
  arrival: Int,       // Its place. Parts that appeared in the same pass have the same.
  comeback: Int = 0,  // the place of a later comeback that may have been an arrival too, or 0
  presence: Presence = :present,
  former_names: Set<Text> = Set(),
}

pub Name is Json

pub type Names { pub readonly entries: Map<Text, Name> }

pub fn Names.new(take entries: Map<Text, Name> = Map()) -> Names { Names { entries } }

// Returns the names that a job may use for this part.
pub fn Names.all_for(self, name: Str) -> List<Text> {
  claim every other: Text {
    result.has(other) == (other == name or @has_had(name, other))
  }

  var all: List<Text> = [name]
  if @entries.get(name) is some(entry) { all.append(entry.former_names.keys()) }
  all
}

// Returns the names that any of these parts has had before.
pub fn Names.formerly(self, parts: [Text]) -> Set<Text> {
  claim every part in parts, name: Text {
    if @has_had(part, name) { result.has(name) }
  }

  var names = Set<Text>()
  for part in parts { names.add_all(@entries[part].former_names) }
  names
}

pub fn Names.is_present(self, name: Str) -> Bool { @entries.get(name)?.presence == :present }

pub fn Names.is_gone(self, name: Str) -> Bool { @entries.get(name)?.presence == :gone }

pub fn Names.is_former(self, name: Str) -> Bool {
  claim every part: Text {
    if @has_had(part, name) { result }
  }

  @entries.any((_, entry) => entry.former_names.has(name))
}

pub spec fn Names.has_had(self, part: Text, name: Text) -> Bool {
  @entries.get(part) is some(entry) and entry.former_names.has(name)
}

// A job may use this name for the part.
pub spec fn Names.goes_by(self, part: Text, name: Text) -> Bool {
  name == part or @has_had(part, name)
}

pub spec fn Names.presence_of(self, name: Text) -> Presence? { @entries.get(name)?.presence }

pub spec fn Names.is_later(self, name: Text, than: Text) -> Bool {
  @entries.get(name) is some(one)
    and @entries.get(than) is some(other)
    and one.arrival > other.arrival
}

// Records which exports have gone since the last pass, and returns their names.
pub fn Names.note_departures(edit self, has_export: fn(Str) -> Bool) -> List<Text> {
  claim every part: Text, name: Text { @has_had(part, name) == (old self).has_had(part, name) }
  claim every name, entry in @entries {
    if entry.presence is :present { has_export(name) }
  }

  claim every name in result { (old self).is_present(name) and not has_export(name) }
  claim every name: Text {
    @presence_of(name) == if result.has(name) { :gone } else { (old self).presence_of(name) }
  }

  claim every name: Text, than: Text { @is_later(name, than) == (old self).is_later(name, than) }

  departed = @entries.filter_map((name, entry) => {
    if entry.presence is :present and not has_export(name) { copy name } else { none }
  })

  for i, name in departed {
    invariant every other, entry in @entries {
      if entry.presence is :present { has_export(other) or departed[i..].has(other) }
    }

    invariant every other: Text {
      @presence_of(other)
        == if departed[..i].has(other) { :gone } else { (old self).presence_of(other) }
    }

    invariant every other: Text {
      @entries.get(other)?.arrival == (old @entries).get(other)?.arrival
    }

    @entries[name].presence = :gone
  }

  departed
}

// Records which of these names are new or have come back, and returns those. A name that's in use
// again no longer stands for any other part. Their places are left to `place_arrivals`.
pub fn Names.note_arrivals(edit self, names: [Text]) -> List<Text> {
  claim every name in result { names.has(name) }
  claim every part: Text, name: Text {
    @has_had(part, name) == ((old self).has_had(part, name) and not result.has(name))
  }

  arrived = Set.of(names).filter(name => not @is_present(name))
  for name in arrived {
    invariant every part: Text, former: Text {
      @has_had(part, former) == (old self).has_had(part, former)
    }

    @entries.get_or_insert(name, Name { arrival: 0 }).presence = :present
  }

  for _, edit entry in @entries { entry.forget(arrived) }
  arrived.into_list()
}

// Gives the arrivals the next place. The doubtful names keep their own, and get it as a comeback.
pub fn Names.place_arrivals(edit self, arrivals: [Text], doubtful: Set<Text>) {
  place = (@entries.map((_, entry) => entry.arrival).max() else 0) + 1
  for name in arrivals { @entries[name].arrival = place }
  for name in doubtful { @entries[name].comeback = place }
}

// The heir no longer has these among its former names.
pub fn Names.disinherit(edit self, heir: Str, names: Set<Text>) { @entries[heir].forget(names) }

fn Name.forget(edit self, names: Set<Text>) {
  claim every name: Text {
    @former_names.has(name) == ((old @former_names).has(name) and not names.has(name))
  }

  @former_names.retain(name => not names.has(name))
}

// One part goes by both this name and one of those.
pub spec fn Names.is_related(self, name: Text, names: Set<Text>) -> Bool {
  any part: Text, used: Text {
    names.has(used) and @goes_by(part, used) and @goes_by(part, name)
  }
}

// Returns these names, and all those of each part that a job may mean by any of them.
pub fn Names.with_related(self, names: Set<Text>) -> Set<Text> {
  claim every name: Text { result.has(name) == @is_related(name, names) }

  parts = @entries.filter_map((part, entry) => {
    if names.has(part) or entry.former_names.has_any(names) { copy part } else { none }
  })

  names.union(Set.of(@all_for_any(parts)))
}

pub fn Names.forget(edit self, names: Set<Text>) {
  claim every name in names { not @entries.has(name) }
  claim every part: Text, name: Text {
    @has_had(part, name)
      == ((old self).has_had(part, name) and not names.has(part) and not names.has(name))
  }

  @entries.retain((name, _) => not names.has(name))
  for _, edit entry in @entries { entry.forget(names) }
}

pub fn Names.present(self) -> List<Text> {
  claim every name in result { @is_present(name) }

  @entries.filter_map((name, entry) => if entry.presence is :present { copy name } else { none })
}

// Returns the parts that are gone, with no other to stand for them.
pub fn Names.unaccounted_for(self) -> List<Text> {
  claim every name: Text { result.has(name) == (@presence_of(name) == :gone) }

  @entries.filter_map((name, entry) => if entry.presence is :gone { copy name } else { none })
}

// Returns the parts that have inherited this name.
pub fn Names.heirs(self, name: Str) -> List<Text> {
  @entries.filter_map((other, entry) => {
    if entry.former_names.has(name) { copy other } else { none }
  })
}

// Returns true if this part has a successor to itself. When two parts of one shape have gone and
// only one such part has come, either of them may have become something else.
pub fn Names.is_surely_renamed(self, name: Str, departed: [Text]) -> Bool {
  heirs = @heirs(name)
  heir = heirs.first() else return false
  departed.count(other => @entries[heir].former_names.has(other)) <= heirs.size
}

// With more former names than this, a part's are quicker to add to a set a word at a time.
const few_names = 64

// Returns, for each entry, the parts that it may have been, each by the last name that it had.
// Parts are given by their positions in `entries`.
fn Names.predecessors(self) -> List<List<Size>> {
  formers = @entries.map((_, entry) => {
    entry.former_names.filter_map(name => @entries.position(name).map(position => Size(position)))
  })

  var packed = Map<Int, BitSet>()
  formers.map(parts => {
    var earlier = BitSet.new()
    for part in parts {
      // A name comes with all those that its part had before, so a long history is only read once.
      if earlier.has(part) { continue }

      if formers[part].size <= few_names {
        for former in formers[part] { earlier.add(former) }
      } else {
        earlier.add_all(packed.get_or_insert_by(part, () => BitSet.of(formers[part])))
      }
    }

    parts.filter(part => not earlier.has(part))
  })
}

// Returns, for each part that has heirs, by how many they outnumber the parts that share them. A
// part that has an heir to itself doesn't need a share of any other.
fn spare_heirs(groups: [List<Size>]) -> Map<Int, Int> {
  provided_for = Set.of(groups.filter_map(group => if group is [only] { only } else { none }))
  var heirs = Map<Int, Int>(), sharers = Map<Int, Int>()
  for group in groups {
    needy = max(1, group.count(part => not provided_for.has(part)))
    for part in group {
      heirs.increment(part)
      sharers[part] = min(sharers.get(part) else needy, needy)
    }
  }

  Map.of_pairs(heirs.map((part, count) => (part, count - sharers[part])))
}

// Leaves out the names that are needed to stand for some other part.
pub fn Names.without_needed(self, names: [Text]) -> List<Text> {
  claim every name in result { names.has(name) }

  groups = @predecessors()
  spare = spare_heirs(groups)
  names.filter(name => {
    position = @entries.position(name) else panic("each name has an entry")
    groups[position].all(part => spare[part] > 0)
  })
}

// Returns the renamed parts that don't have an heir each, as when one has been taken for its twin.
// Any of them may really still be missing.
pub fn Names.in_doubt(self) -> Set<Text> {
  Set.of(spare_heirs(@predecessors()).filter_map((part, spare) => {
    is_renamed = @entries.value_at(part).presence is :renamed
    if spare < 0 and is_renamed { copy @entries.key_at(part) } else { none }
  }))
}

// Each heir, with the parts that it may have been.
pub type Renames = Map<Text, List<Text>>

pub spec fn is_listed(renames: Renames, heir: Text, part: Text) -> Bool {
  renames.get(heir) is some(parts) and parts.has(part)
}

// Gives each heir all the names of its parts.
pub fn Names.rename_all(edit self, renames: Renames) {
  claim every name: Text {
    @presence_of(name) == (old self).presence_of(name)
      or (@presence_of(name) == :renamed and any heir: Text { is_listed(renames, heir, name) })
  }

  claim every heir: Text, part: Text {
    if is_listed(renames, heir, part) { @presence_of(part) == :renamed }
  }

  claim every heir: Text, name: Text {
    @has_had(heir, name)
      == ((old self).has_had(heir, name)
        or (name != heir and any part: Text {
          is_listed(renames, heir, part) and (old self).goes_by(part, name)
        }))
  }

  // Hundreds of heirs may share hundreds of parts, each with hundreds of names. So those are only
  // gathered once for each list of parts.
  var legacies = Map<List<Text>, List<Text>>()
  for _, parts in renames {
    invariant every listed, legacy in legacies {
      every name: Text {
        legacy.has(name) == any part in listed { @goes_by(part, name) }
      }
    }

    if not legacies.has(parts) { legacies[parts] = @all_for_any(parts) }
  }

  for heir, parts in renames {
    invariant every name: Text {
      @presence_of(name) == (old self).presence_of(name)
        or (@presence_of(name) == :renamed and any other: Text { is_listed(renames, other, name) })
    }

    invariant every other: Text, part: Text {
      if is_listed(renames, other, part) and not _rest.has(other) { @presence_of(part) == :renamed }
    }

    invariant every other: Text, name: Text {
      @has_had(other, name)
        == ((old self).has_had(other, name)
          or (name != other
            and not _rest.has(other)
            and renames.get(other) is some(listed)
            and legacies[listed].has(name)))
    }

    @inherit(heir, parts, legacies[parts])
  }
}

fn Names.inherit(edit self, heir: Str, parts: [Text], legacy: [Text]) {
  claim every name: Text {
    @presence_of(name) == if parts.has(name) { :renamed } else { (old self).presence_of(name) }
  }

  claim every other: Text, name: Text {
    @has_had(other, name)
      == ((old self).has_had(other, name) or (other == heir and name != heir and legacy.has(name)))
  }

  for i, part in parts {
    invariant every name: Text {
      @presence_of(name)
        == if parts[..i].has(name) { :renamed } else { (old self).presence_of(name) }
    }

    invariant every other: Text, name: Text {
      @has_had(other, name) == (old self).has_had(other, name)
    }

    @entries[part].presence = :renamed
  }

  @entries[heir].former_names.extend(legacy.filter(name => name != heir))
}

// Returns the names that a job may use for any of these parts.
fn Names.all_for_any(self, parts: [Text]) -> List<Text> {
  claim every name: Text {
    result.has(name) == any part in parts { @goes_by(part, name) }
  }

  var all = Set<Text>()
  for part in parts { all.extend(@all_for(part)) }
  all.into_list()
}
