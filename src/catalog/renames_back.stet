// A missing part is renamed back when a name that it had before gets a good export. That export is
// judged by the part's last version, and not by the stale one that the name was left with.
part of catalog

// Returns the missing parts whose old names are exported. A part is left out if its shape is
// arriving under another name. That can't be a missing part's former name, or twins that are both
// renamed back would be taken for each other.
fn Catalog.find_renamed_back(self, departed: [Text], exports: Map<Text, Export>) -> List<Text> {
  claim every part in result {
    not exports.has(part) and (@names.presence_of(part) == :gone or departed.has(part))
  }

  claim every part: Text, name: Text {
    if @may_be_renamed_back(part, name, exports)
        and @names.presence_of(part) == :gone
        and not @is_arriving(part, exports) {
      result.has(part)
    }
  }

  is_any_old_name = departed.any(part => @has_old_name_in(part, exports))
  in_doubt = if is_any_old_name { @names.in_doubt() } else { Set() }
  unaccounted = @names.unaccounted_for() + departed.filter(part => in_doubt.has(part))
  missing = unaccounted.filter(part => not exports.has(part))
  other_shapes = @arriving_shapes(exports, @names.formerly(missing))
  missing.filter(part => {
    @has_old_name_in(part, exports)
      and not other_shapes.any(other => @versions[part].shape.is_same_as(other))
  })
}

// Returns the shapes that are exported under names that weren't there, other than those to skip.
fn Catalog.arriving_shapes(
  self,
  exports: Map<Text, Export>,
  skipped: Set<Text>,
) -> List<Frozen<Shape>> {
  claim every shape in result {
    any name, export in exports {
      not @names.is_present(name)
        and not skipped.has(name)
        and export is :good(version)
        and identical(version.shape, shape)
    }
  }

  exports.filter_map((name, export) => {
    if @names.is_present(name) or skipped.has(name) { return none }
    if export is :good(version) { version.shape } else { none }
  })
}

fn Catalog.has_old_name_in(self, part: Str, exports: Map<Text, Export>) -> Bool {
  claim every name: Text {
    if @may_be_renamed_back(part, name, exports) { result }
  }

  @names.entries[part].former_names.any(name => exports.has(name) and @versions.has(name))
}

// Returns each name in the exports that one of these parts once had, with the parts that had it.
fn Catalog.by_exported_old_name(self, missing: [Text], exports: Map<Text, Export>) -> Renames {
  claim every name, parts in result {
    not parts.is_empty()
      and @versions.has(name)
      and every part in parts { missing.has(part) and @names.has_had(part, name) }
  }

  claim every part in missing, name: Text {
    if @may_be_renamed_back(part, name, exports) { result.has(name) and result[name].has(part) }
  }

  var renames_back: Renames = Map()
  for i, part in missing {
    invariant every _, parts in renames_back { not parts.is_empty() }
    invariant every other: Text, name: Text {
      (renames_back.get(name) is some(parts) and parts.has(other))
        == (missing[..i].has(other)
          and @names.has_had(other, name)
          and exports.has(name)
          and @versions.has(name))
    }

    exported = @names.entries[part].former_names.keys()
      .filter(name => exports.has(name) and @versions.has(name))
    add_to_each(edit renames_back, exported, part)
  }

  prove every name, parts in renames_back {
    not parts.is_empty() and renames_back[name].has(parts[0])
  }

  renames_back
}

spec fn Catalog.are_renames_back(self, renames_back: Renames, exports: Map<Text, Export>) -> Bool {
  (every part: Text, name: Text {
    if @is_renamed_back(part, name, exports) {
      renames_back.has(name) and renames_back[name].has(part)
    }
  })
    and every name, parts in renames_back {
      if exports.get(name) is some(:good(_)) {
        every part in parts { @may_be_renamed_back(part, name, exports) }
      }
    }
}

// The name has a good export, and a part that has gone by the other name is renamed back to it.
spec fn Catalog.gains_by_rename_back(
  self,
  renames_back: Renames,
  name: Text,
  other: Text,
  exports: Map<Text, Export>,
) -> Bool {
  exports.get(name) is some(:good(_))
    and renames_back.get(name) is some(parts)
    and any part in parts { @names.goes_by(part, other) }
}

// The name's export differs from a part that's renamed back to it.
spec fn Catalog.is_changed_rename_back(
  self,
  renames_back: Renames,
  name: Text,
  exports: Map<Text, Export>,
) -> Bool {
  renames_back.get(name) is some(parts) and any part in parts { @is_unlike(part, name, exports) }
}

fn Catalog.rename_all_back(
  edit self,
  renames_back: Renames,
  exports: Map<Text, Export>,
) -> List<Event> {
  proved require every name, parts in renames_back {
    not parts.is_empty() and @versions.has(name) and every part in parts { not exports.has(part) }
  }

  claim every name, known in old @versions {
    if renames_back.has(name) and exports.get(name) is some(:good(_)) {
      any part, last in old @versions {
        renames_back[name].has(part) and @has_judged(name, last, exports)
      }
    } else {
      identical(@versions.get(name), some(known))
    }
  }

  claim every name, _ in old @pending { @pending.has(name) }
  claim every name: Text {
    if renames_back.has(name) and exports.get(name) is some(:good(_)) {
      @versions.has(name)
    } else {
      identical(@versions.get(name), (old @versions).get(name))
    }
  }

  claim every part: Text, name: Text {
    @names.has_had(part, name)
      == ((old @names).has_had(part, name)
        or (name != part and (old self).gains_by_rename_back(renames_back, part, name, exports)))
  }

  claim every used: Text {
    @pending.has(used)
      == ((old @pending).has(used) or any name: Text {
        (old self).is_changed_rename_back(renames_back, name, exports)
          and @names.goes_by(name, used)
      })
  }

  @names.rename_all(renames_back.filter((name, _) => exports.get(name) is some(:good(_))))
  var events = List<Event>()
  for name, parts in renames_back {
    invariant every other: Text { @versions.has(other) == (old @versions).has(other) }
    invariant every used: Text {
      @pending.has(used)
        == ((old @pending).has(used) or any other: Text {
          not _rest.has(other)
            and (old self).is_changed_rename_back(renames_back, other, exports)
            and @names.goes_by(other, used)
        })
    }

    invariant every other: Text {
      (renames_back.has(other) and exports.get(other) is some(:good(_)))
        or identical(@versions.get(other), (old @versions).get(other))
    }

    invariant every other, known in old @versions {
      if renames_back.has(other) and not _rest.has(other) and exports.get(other) is some(:good(_)) {
        any part, last in old @versions {
          renames_back[other].has(part) and @has_judged(other, last, exports)
        }
      } else {
        identical(@versions.get(other), some(known))
      }
    }

    if exports.get(name) is some(:good(version)) {
      events.append(@rename_back(parts, name, version))
    }
  }

  events
}

// A name may fit hundreds of parts, and each difference goes to the jobs of them all. This is
// enough for a left and a right hand.
const max_described = 2

// Twins have the same difference, so finding a second could take a description of every part.
const max_tries = 20

// The export is compared with the last version of each part, in place of the one that the name was
// left with. A difference from any of them holds the jobs of all their names.
fn Catalog.rename_back(edit self, parts: [Text], name: Str, version: Version) -> List<Event> {
  proved require not parts.is_empty() and not parts.has(name)
  claim every other: Text {
    other == name or identical(@versions.get(other), (old @versions).get(other))
  }

  claim every used, _ in old @pending { @pending.has(used) }
  claim every part in parts { (old @versions).has(part) }
  claim if any part in parts { differs((old @versions)[part], version) } {
    identical(@versions.get(name), some(version)) and @pending.has(name)
  } else {
    identical(@versions.get(name), (old @versions).get(parts[0]))
  }

  claim identical(@names, old @names)
  claim every used: Text {
    @pending.has(used)
      == ((old @pending).has(used)
        or (@names.goes_by(name, used)
          and any part in parts { differs((old @versions)[part], version) }))
  }

  var changes = List<List<Text>>(), tries = 0
  for i, part in parts {
    invariant changes.is_empty() == (tries == 0) and tries >= 0
    invariant changes.is_empty() == every earlier in parts[..i] {
      @versions.has(earlier) and not differs(@versions[earlier], version)
    }

    last = @versions[part]
    if changes.size == max_described or tries == max_tries { continue }

    if last.differs_from(version) {
      changes.push_unique(differences.describe(last.shape, version.shape))
      tries += 1
    }
  }

  for i, sentences in changes {
    invariant every used: Text {
      @pending.has(used) == ((old @pending).has(used) or (i > 0 and @names.goes_by(name, used)))
    }

    @add_pending(name, name, sentences)
  }

  @versions[name] = if changes.is_empty() { @versions[parts[0]] } else { version }
  parts.map(part => Event.renamed(part, name))
    + changes.map(sentences => Event.changed(name, sentences))
}
