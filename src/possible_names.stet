// The names that a part has had if an export's going and coming back was really a rename by copy.
// We can't tell, so the part's changes hold their jobs. But unlike former names they're no evidence
// that any part has been found, so they can only ever add holds.
import json { Json }
import ./names { Names, Renames }

pub data PossibleNames { by_part: Map<Text, Set<Text>> = Map() }

pub PossibleNames is Json

pub spec fn PossibleNames.has(self, part: Text, name: Text) -> Bool {
  @by_part.get(part) is some(names) and names.has(name)
}

pub fn PossibleNames.add(edit self, part: Str, names: Set<Text>) {
  @by_part.get_or_insert(part, Set()).add_all(names)
}

// Gives each heir all that its parts may have been called.
pub fn PossibleNames.inherit(edit self, renames: Renames, names: Names) {
  var legacies = Map<List<Text>, Set<Text>>()  // Hundreds of heirs may share one list of parts.
  for heir, parts in renames {
    if not legacies.has(parts) {
      var legacy = Set<Text>()
      for part in parts {
        legacy.extend(names.all_for(part))
        if @by_part.get(part) is some(possible) { legacy.add_all(possible) }
      }

      legacies[parts] = legacy
    }

    @add(heir, legacies[parts])
  }
}

// Passes the possible names on to the parts' heirs. A name that's exported, or is one of the part's
// former names, is no longer just possible.
pub fn PossibleNames.follow(edit self, names: Names, is_exported: fn(Str) -> Bool) {
  if @by_part.is_empty() { return }

  renames = Map.of(names.present(), heir => {
    (copy heir, names.entries[heir].former_names.keys().filter(part => @by_part.has(part)))
  })

  @inherit(renames, names)
  for part, edit possible in @by_part {
    former_names = names.entries[part].former_names
    possible.retain(name => not is_exported(name) and not former_names.has(name))
  }

  @by_part.retain((_, possible) => not possible.is_empty())
}

pub fn PossibleNames.keep_only(edit self, known: Set<Text>) {
  claim every part, possible in @by_part {
    known.has(part) and every name in possible { known.has(name) }
  }

  for _, edit possible in @by_part { possible.retain(name => known.has(name)) }
  @by_part.retain((part, possible) => known.has(part) and not possible.is_empty())
}
