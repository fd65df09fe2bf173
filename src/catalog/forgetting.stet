// Forgets the finished parts.
part of catalog

// Returns the names that are left over when each part that goes by a name in use keeps all of its
// own. So a missing part stays if an old name of it has a refused export, to which it may be
// renamed back.
pub fn Catalog.finished(self, in_use: Set<Text>) -> Set<Text> {
  claim every name: Text {
    result.has(name) == (@versions.has(name) and not @names.is_related(name, in_use))
  }

  Set.of(@all_names()).difference(@names.with_related(in_use))
}

// Forgets the finished names, and returns them. One with a pending change is still in use, since
// some job has yet to be held or given its description.
pub fn Catalog.forget_finished(edit self, in_use: Set<Text>) -> Set<Text> {
  // A name is forgotten just if no part has both it and one that's in use or pending.
  claim every name: Text {
    result.has(name)
      == ((old @versions).has(name) and not any part: Text, used: Text {
        (in_use.has(used) or @pending.has(used))
          and (old @names).goes_by(part, used)
          and (old @names).goes_by(part, name)
      })
  }

  // A part that's in use loses neither its version nor any of its names.
  claim every used in in_use, part: Text, name: Text {
    if (old @names).goes_by(part, used) and (old @names).goes_by(part, name) {
      @names.goes_by(part, name) and identical(@versions.get(name), (old @versions).get(name))
    }
  }

  claim identical(@pending, old @pending)
  claim every name in result { not @mentions(name) }

  needed = in_use.union(Set.of(@pending.keys()))
  prove every used: Text { needed.has(used) == (in_use.has(used) or @pending.has(used)) }
  finished = @finished(needed)
  @versions.retain((name, _) => not finished.has(name))
  @names.forget(finished)
  waits.settle(edit @waiting, finished, finished)
  known = Set.of(@all_names())
  prove every name in finished { not known.has(name) }
  @absences.keep_only(known)
  @possible.keep_only(known)
  finished
}

// Returns these names, and those that are tied to their parts by a possible rename.
pub fn Catalog.with_possible(self, names: Set<Text>) -> Set<Text> {
  claim result.has_all(names)

  related = @names.with_related(names)
  var all = copy names
  for part, possible in @possible.by_part {
    if related.has(part) or possible.has_any(related) {
      all.add(part)
      all.add_all(possible)
    }
  }

  all
}
