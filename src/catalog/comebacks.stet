// Deleting exports and exporting them again unchanged mustn't lose a hold. So once they're back,
// the names are as they were. The same passes may have been a rename by copy and back, though, and
// what that would have taught us is kept apart, as possible names.
part of catalog

// What has to be noted before a pass changes the names.
data Outset {
  going: List<Text>,          // the names whose exports go in this pass
  coming_back: List<Text>,    // the absent names that have exports again
  exported: Map<Text, Name>,  // the exported names' entries, if any export goes or comes back
  // the parts that go now, by the names that they may have been copied to
  possible_renames: Renames,
  possible_renames_back: Renames,  // the missing parts, by their possible names that are exported
}

fn Catalog.outset(self, exports: Map<Text, Export>) -> Outset {
  claim every name: Text, part: Text {
    if is_listed(result.possible_renames_back, name, part) {
      @possible.has(part, name) and not exports.has(part)
    }
  }

  staying = @names.present().filter(name => exports.has(name))
  going = @names.present().filter(name => not exports.has(name))
  coming_back = @absences.turns.keys().filter(name => exports.has(name))
  is_quiet = going.is_empty() and coming_back.is_empty()
  Outset {
    going,
    coming_back,
    exported: @names.entries.filter((name, _) => not is_quiet and exports.has(name)),
    possible_renames: @find_possible_renames(going, staying),
    possible_renames_back: @find_possible_renames_back(exports),
  }
}

// A name that comes back changed was more than away. That has to be seen now, while the catalog
// still has the version that it left with.
fn Catalog.begin_absences(edit self, outset: Outset, exports: Map<Text, Export>) {
  claim identical(self, Catalog { ..old self, absences: @absences })

  @absences.begin(outset.going)
  @absences.give_up(Set.of(outset.coming_back.filter(name => {
    exports[name] is :good(version) and @versions[name].differs_from(version)
  })))
}

// Looks for the twins that only came after these parts if their comebacks were arrivals.
fn Catalog.find_possible_renames(self, going: [Text], staying: [Text]) -> Renames {
  var renames: Renames = Map()
  came_back = staying.filter(name => @names.entries[name].comeback > 0)
  for part in going {
    arrival = @names.entries[part].arrival
    later = came_back.filter(name => {
      @names.entries[name].arrival <= arrival < @names.entries[name].comeback
    })

    _ = @find_renames(part, later, edit renames)
  }

  renames
}

// Follows the possible renames in a pass that has been judged, and returns all its events.
fn Catalog.follow_possible(
  edit self,
  outset: Outset,
  take judged: List<Event>,
  exports: Map<Text, Export>,
) -> List<Event> {
  proved require every name: Text, part: Text {
    if is_listed(outset.possible_renames_back, name, part) {
      @possible.has(part, name) and not exports.has(part)
    }
  }

  claim identical(@versions, old @versions)
  claim every used, _ in old @pending { @pending.has(used) }
  claim every used, _ in @pending {
    (old @pending).has(used) or @is_possibly_affected(used, old @possible, exports)
  }

  followed = @pass_on_possible(outset, judged, exports)
  events = @flag_possible_renames_back(outset.possible_renames_back, followed, exports)
  @flag_possible()
  events
}

// Ends the absences of the names that are back, which keep their places and take their names back
// from their heirs. Only now is it known which those are, and the rest are placed as arrivals.
fn Catalog.settle_absences(
  edit self,
  outset: Outset,
  arrived: [Text],
  events: [Event],
  exports: Map<Text, Export>,
) {
  claim identical(self, Catalog {
    ..old self,
    names: @names,
    absences: @absences,
    possible: @possible,
  })

  @absences.give_up(@overtaken(arrived, events))
  back = Set.of(@absences.turns.keys().filter(name => @names.is_present(name)))
  @names.place_arrivals(
    arrived.filter(name => not back.has(name)),
    maybe_arrivals(back, outset.exported, exports),
  )

  for loan in @absences.end(back, @names) {
    @names.disinherit(loan.heir, loan.names)
    @possible.add(loan.heir, loan.names)
  }

  @note_loans(outset.exported, events)
}

// Returns the names that may have been copied to, and not just exported again: those that are back
// beside a later heir, and those whose exports we can't yet compare.
fn maybe_arrivals(
  back: Set<Text>,
  exported: Map<Text, Name>,
  exports: Map<Text, Export>,
) -> Set<Text> {
  var names = back.filter(name => exports[name] is :unusable)
  for _, heir in exported {
    for name in heir.former_names {
      if back.has(name) and exported[name].arrival < heir.arrival { names.add(name) }
    }
  }

  names
}

// Returns the absent parts that may have been more than away: they've been flagged, or a part of
// their size has arrived or changed. Comparing whole shapes could take minutes for a large
// assembly.
fn Catalog.overtaken(self, arrived: [Text], events: [Event]) -> Set<Text> {
  others = Set.of(arrived.filter(name => not @absences.turns.has(name)) + changed_names(events))
  sizes = BoxTree.new(others.map(name => @versions[name].shape.sides().bounds()))
  Set.of(@absences.turns.keys().filter(name => {
    size = @versions[name].shape.sides().bounds().widened(max_size_difference)
    @just_flagged.has(name) or not sizes.overlapping(size).is_empty()
  }))
}

fn Catalog.note_loans(edit self, exported: Map<Text, Name>, events: [Event]) {
  var renames: Renames = Map()
  for event in events {
    if event is :renamed(part, heir) and @absences.turns.has(part) and exported.has(heir) {
      renames.get_or_insert(heir, []).push(part)
    }
  }

  for heir, listed in renames {
    parts = Set.of(listed)
    gained = @names.entries[heir].former_names.difference(exported[heir].former_names)
    names = gained.difference(parts)
    if not names.is_empty() { @absences.loans.push(Loan { heir, parts, names }) }
  }
}

// Returns the exported names that a missing part may have had, each with those parts.
fn Catalog.find_possible_renames_back(self, exports: Map<Text, Export>) -> Renames {
  claim every name: Text, part: Text {
    if is_listed(result, name, part) { @possible.has(part, name) and not exports.has(part) }
  }

  var renames: Renames = Map()
  for part, possible in @possible.by_part {
    if exports.has(part) { continue }
    add_to_each(edit renames, possible.keys().filter(name => is_good(exports, name)), part)
  }

  renames
}

fn is_good(exports: Map<Text, Export>, name: Str) -> Bool { exports.get(name) is some(:good(_)) }

// Passes names along the possible renames, forward and back, and adds those to the pass's events.
// The parts themselves are still missing, so each goes on looking for its own revision.
fn Catalog.pass_on_possible(
  edit self,
  outset: Outset,
  take events: List<Event>,
  exports: Map<Text, Export>,
) -> List<Event> {
  claim identical(self, Catalog { ..old self, possible: @possible })

  var renames = copy outset.possible_renames, found = Set<Text>()
  for name, parts in outset.possible_renames_back {
    renames.get_or_insert(name, []).append(parts.filter(part => @names.is_gone(part)))
  }

  for heir, parts in renames {
    events.append(parts.map(part => Event.renamed(part, heir)))
    found.extend(parts)
  }

  @possible.inherit(renames, @names)
  @possible.follow(@names, name => is_good(exports, name))
  events.filter(event => not (event is :gone(name) and found.has(name)))
}

// Flags each possible name that a gone part may be renamed back to, if it differs from that part.
fn Catalog.flag_possible_renames_back(
  edit self,
  renames_back: Renames,
  take events: List<Event>,
  exports: Map<Text, Export>,
) -> List<Event> {
  claim identical(@versions, old @versions) and identical(@names, old @names)
  claim every used, _ in old @pending { @pending.has(used) }
  claim every used, _ in @pending {
    (old @pending).has(used) or any part: Text, name: Text {
      is_listed(renames_back, name, part)
        and @is_unlike(part, name, exports)
        and @names.goes_by(name, used)
    }
  }

  changes = events.filter(event => event is :changed(_, _))
  for name, parts in renames_back {
    invariant every used, _ in old @pending { @pending.has(used) }
    invariant every used, _ in @pending {
      (old @pending).has(used) or any part: Text, other: Text {
        is_listed(renames_back, other, part)
          and @is_unlike(part, other, exports)
          and @names.goes_by(other, used)
      }
    }

    :good(version) = exports[name] else continue
    part = parts.first_where(
      other => @names.is_gone(other) and @versions[other].differs_from(version)
    ) else continue
    prove is_listed(renames_back, name, part) and @is_unlike(part, name, exports)
    sentences = differences.describe(@versions[part].shape, version.shape)
    if changes.has(:changed(name, sentences)) { continue }

    @add_pending(name, name, sentences)
    events.push(:changed(name, sentences))
  }

  events
}

// Flags the possible names of each part that this review has flagged.
fn Catalog.flag_possible(edit self) {
  claim identical(self, Catalog { ..old self, pending: @pending })
  claim every used, _ in old @pending { @pending.has(used) }
  claim every used, _ in @pending {
    (old @pending).has(used)
      or any part: Text { @possible.has(part, used) and (old @pending).has(part) }
  }

  var reasons = Map<Text, Text>()
  for part, possible in @possible.by_part {
    flag = @just_flagged.get(part) else continue
    for used in possible {
      if @just_flagged.has(used) or reasons.has(used) { continue }
      reasons[used] = "{used} may now be called {part}.\n{@pending[part][flag.text_start..]}"
    }
  }

  for used, reason in reasons { @pending.get_or_insert(used, "").add(reason) }
}
