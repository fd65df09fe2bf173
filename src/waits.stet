// Remembers the parts that went while a new name had no good export, since they may have become it.
import json { Json }

pub data Wait { parts: Set<Text>, new_names: Set<Text> }

pub Wait is Json

// Returns the parts that were waiting for any of these new names.
pub fn parts_awaiting(waits: [Wait], added: [Text]) -> List<Text> {
  waits
    .filter(wait => added.any(name => wait.new_names.has(name)))
    .flat_map(wait => wait.parts.keys())
}

// Forgets the parts that have been found, and the names that have had a good export.
pub fn settle(edit waits: List<Wait>, found: Set<Text>, added: Set<Text>) {
  claim every wait in waits {
    not wait.parts.has_any(found) and not wait.new_names.has_any(added)
  }

  for edit wait in waits {
    wait.parts.retain(part => not found.has(part))
    wait.new_names.retain(name => not added.has(name))
  }

  waits.retain(wait => not wait.parts.is_empty() and not wait.new_names.is_empty())
}
