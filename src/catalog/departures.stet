// Follows the parts that have no export, to a twin that's here already or back to an old name.
part of catalog

// What has become of the parts that have no export.
data Missing {
  departed: List<Text>,      // those that go in this pass, for the first time or again
  was_gone: Set<Text>,       // those that went in an earlier one, and hadn't been found
  renames_back: Renames,     // each old name that's exported again, and the parts that had it
  twin_events: List<Event>,  // the renames of the departed to twins that were here already
  rename_back_events: List<Event>,
}

fn Catalog.follow_missing(edit self, exports: Map<Text, Export>) -> Missing {
  claim every part in result.departed { not exports.has(part) }
  claim every name: Text { @versions.has(name) == (old @versions).has(name) }
  claim every name: Text {
    identical(@versions.get(name), (old @versions).get(name))
      or any part: Text { (old self).may_be_renamed_back(part, name, exports) }
  }

  claim every name, known in old @versions {
    (identical(@versions.get(name), some(known))
        and not (old self).has_rename_back_to(name, exports))
      or any part, last in old @versions {
        (old self).may_be_renamed_back(part, name, exports) and @has_judged(name, last, exports)
      }
  }

  claim every name: Text {
    if @is_unlike(name, name, exports) { (old self).has_changed(name, exports) }
  }

  claim every name: Text, used: Text {
    if @names.goes_by(name, used) { (old self).may_mean(used, name, exports) }
  }

  claim every part: Text, name: Text {
    if (old @names).has_had(part, name) {
      @names.has_had(part, name)
    } else {
      exports.has(part) or not @names.has_had(part, name)
    }
  }

  claim every name, _ in old @pending { @pending.has(name) }
  claim every used, _ in @pending {
    (old @pending).has(used) or (old self).is_affected(used, exports)
  }

  claim every part: Text, name: Text, used: Text {
    if (old self).is_renamed_back(part, name, exports)
        and (old self).is_unlike(part, name, exports)
        and (old @names).goes_by(part, used) {
      @pending.has(used)
    }
  }

  spec before = self
  was_gone = Set.of(@names.unaccounted_for())
  (departed, twin_events) = @settle_departures(exports)
  renames_back = @by_exported_old_name(@find_renamed_back(departed, exports), exports)
  prove before.are_renames_back(renames_back, exports) by {
    prove every part: Text, name: Text {
      if before.is_renamed_back(part, name, exports) {
        @may_be_renamed_back(part, name, exports)
          and @names.presence_of(part) == :gone
          and not @is_arriving(part, exports)
      }
    }
  }

  prove every name, parts in renames_back {
    if exports.get(name) is some(:good(_)) {
      not parts.is_empty() and before.may_be_renamed_back(parts[0], name, exports)
    }
  }

  rename_back_events = @rename_all_back(renames_back, exports)
  prove every name: Text {
    if @is_unlike(name, name, exports) {
      not renames_back.has(name) and before.is_unlike(name, name, exports)
    }
  }

  prove every used, _ in @pending {
    before.pending.has(used) or before.is_affected(used, exports)
  } by {
    prove every name: Text {
      if before.is_changed_rename_back(renames_back, name, exports) {
        before.has_changed(name, exports)
      }
    }

    prove every name: Text {
      if @names.goes_by(name, used) { before.may_mean(used, name, exports) }
    }
  }

  prove every part: Text, name: Text, used: Text {
    if before.is_renamed_back(part, name, exports)
        and before.is_unlike(part, name, exports)
        and before.names.goes_by(part, used) {
      @pending.has(used)
    }
  } by {
    prove renames_back.has(name) and renames_back[name].has(part)
    prove before.is_changed_rename_back(renames_back, name, exports)
    prove @names.goes_by(name, used)
  }

  Missing { departed, was_gone, renames_back, twin_events, rename_back_events }
}

// Each part that's gone has passed its names on only to exported parts of its shape.
spec fn has_settled(before: Catalog, names: Names, exports: Map<Text, Export>) -> Bool {
  (every heir: Text, name: Text {
    if before.names.has_had(heir, name) { names.has_had(heir, name) }
  })
    and (every heir: Text, name: Text {
      if names.has_had(heir, name) {
        before.names.has_had(heir, name)
          or (exports.has(heir) and before.may_mean(name, heir, exports))
      }
    })
    and (every part: Text {
      if before.is_going(part, exports) {
        names.presence_of(part) == :gone
          or (names.presence_of(part) == :renamed and before.has_later_twin(part, exports))
      } else {
        names.presence_of(part) == before.names.presence_of(part)
      }
    })
}

// Departures are settled against the versions from before this pass, so that a part that changes
// now takes its former names with it. Returns the parts that go, and the renames among them.
fn Catalog.settle_departures(edit self, exports: Map<Text, Export>) -> (List<Text>, List<Event>) {
  claim identical(@versions, old @versions) and identical(@pending, old @pending)
  claim has_settled(old self, @names, exports)
  claim every name in result.0 { (old self).is_going(name, exports) }

  var events = List<Event>(), renames: Renames = Map()
  just_gone = @names.note_departures(name => exports.has(name))

  // An exporter may pause for any time between a part's old export and its revision.
  has_new_name = exports.any((name, export) => export is :good(_) and not @versions.has(name))
  departed = if has_new_name {
    @names.unaccounted_for().filter(name => not exports.has(name))
  } else {
    just_gone
  }

  // Thousands of parts may go again in each pass, so they're only compared with those of their
  // size.
  present = @names.present()
  sizes = BoxTree.new(present.map(name => @versions[name].shape.sides().bounds()))
  for name in departed {
    invariant every heir: Text, part: Text {
      if is_listed(renames, heir, part) { (old self).is_later_twin(heir, part, exports) }
    }

    later = @later_of_size(name, present, sizes)
    events.append(@find_renames(name, later, edit renames))
  }

  @names.rename_all(renames)
  (departed, events)
}

// Returns those of the parts that arrived after this one and have its size. `sizes` has their
// sides.
fn Catalog.later_of_size(self, name: Str, parts: [Text], sizes: BoxTree) -> List<Text> {
  claim every other in result { parts.has(other) and @names.is_later(other, name) }

  arrival = @names.entries[name].arrival
  sizes.overlapping(@versions[name].shape.sides().bounds().widened(max_size_difference))
    .filter(position => @names.entries[parts[position]].arrival > arrival)
    .sorted()
    .map(position => parts[position])
}
