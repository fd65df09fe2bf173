// Decides what `forget` keeps, and forgets the rest. The shop only says which names are in use, by
// an export or a job. Three things keep a part, with its last version and all of its names:
//
// - It goes by a name that's in use. So a missing part stays if an old name of it has a refused
//   export, to which it may be renamed back.
// - It's tied to such a part by a possible name.
// - It goes by a name that's pending, since some job has yet to be held or given its description.
part of catalog

// Some part has both this name and one of a part in use, among its own and its possible names.
spec fn Catalog.is_possibly_used(self, name: Text, in_use: Set<Text>) -> Bool {
  any part, possible in @possible.by_part {
    (name == part or possible.has(name))
      and (@names.is_related(part, in_use)
        or any other in possible { @names.is_related(other, in_use) })
  }
}

// Returns these names, and those that are tied to their parts by a possible rename.
fn Catalog.with_possible(self, in_use: Set<Text>) -> Set<Text> {
  claim every name: Text {
    result.has(name) == (in_use.has(name) or @is_possibly_used(name, in_use))
  }

  related = @names.with_related(in_use)
  var all = copy in_use
  for part, possible in @possible.by_part {
    invariant every name: Text {
      all.has(name)
        == (in_use.has(name) or any done, its_names in @possible.by_part {
          not _rest.has(done)
            and (name == done or its_names.has(name))
            and (related.has(done) or its_names.has_any(related))
        })
    }

    if related.has(part) or possible.has_any(related) {
      all.add(part)
      all.add_all(possible)
    }
  }

  all
}

// Returns the names that none of these keeps. They're finished, unless they have a pending change.
pub fn Catalog.unused(self, in_use: Set<Text>) -> Set<Text> {
  claim every name: Text {
    result.has(name)
      == (@versions.has(name) and not any part: Text, used: Text {
        (in_use.has(used) or @is_possibly_used(used, in_use))
          and @names.goes_by(part, used)
          and @names.goes_by(part, name)
      })
  }

  Set.of(@all_names()).difference(@names.with_related(@with_possible(in_use)))
}

// Forgets the finished names, and returns them.
pub fn Catalog.forget_finished(edit self, in_use: Set<Text>) -> Set<Text> {
  // A name is forgotten just if no part has both it and one that's in use, possibly so, or pending.
  claim every name: Text {
    result.has(name)
      == ((old @versions).has(name) and not any part: Text, used: Text {
        (in_use.has(used) or (old self).is_possibly_used(used, in_use) or @pending.has(used))
          and (old @names).goes_by(part, used)
          and (old @names).goes_by(part, name)
      })
  }

  // A part that's in use loses neither its version nor any of its names.
  claim every used: Text, part: Text, name: Text {
    if (in_use.has(used) or (old self).is_possibly_used(used, in_use))
        and (old @names).goes_by(part, used)
        and (old @names).goes_by(part, name) {
      @names.goes_by(part, name) and identical(@versions.get(name), (old @versions).get(name))
    }
  }

  claim identical(@pending, old @pending)
  claim every name in result { not @mentions(name) }

  finished = @unused(in_use).difference(@names.with_related(Set.of(@pending.keys())))
  @versions.retain((name, _) => not finished.has(name))
  @names.forget(finished)
  waits.settle(edit @waiting, finished, finished)
  known = Set.of(@all_names())
  prove every name in finished { not known.has(name) }
  @absences.keep_only(known)
  @possible.keep_only(known)
  finished
}
