// Deleting exports and exporting them again unchanged mustn't lose a hold. So once they're back,
// the names are as they were. The same passes may have been a rename by copy and back, though, and
// what that would have taught us is left for possible_renames.stet.
part of catalog

// Notes the exports that go, and returns the exported names' entries for `settle_absences` to look
// back at. If nothing goes or comes back, it needs none.
fn Catalog.begin_absences(edit self, exports: Map<Text, Export>) -> Map<Text, Name> {
  claim identical(self, Catalog { ..old self, absences: @absences })

  going = @going(exports)
  coming_back = @absences.turns.keys().filter(name => exports.has(name))
  if going.is_empty() and coming_back.is_empty() { return Map() }

  @absences.begin(going)

  // A name that comes back changed was more than away. That has to be seen now, while the catalog
  // still has the version that it left with.
  changed = coming_back.filter(name => {
    exports[name] is :good(version) and @versions[name].differs_from(version)
  })

  @absences.give_up(Set.of(changed))
  @names.entries.filter((name, _) => exports.has(name))
}

// Returns the names whose exports were there in the last pass, and aren't now.
fn Catalog.going(self, exports: Map<Text, Export>) -> List<Text> {
  @names.present().filter(name => not exports.has(name))
}

// Ends the absences of the names that are back, which keep their places and take their names back
// from their heirs. Only now is it known which those are, and the rest are placed as arrivals.
fn Catalog.settle_absences(
  edit self,
  earlier: Map<Text, Name>,
  arrived: [Text],
  events: [Event],
  exports: Map<Text, Export>,
) {
  claim identical(self, Catalog {
    ..old self,
    names: @names,
    absences: @absences,
    possible: @possible,
  })

  @absences.give_up(@overtaken(arrived, events))
  back = Set.of(@absences.turns.keys().filter(name => @names.is_present(name)))
  @names.place_arrivals(
    arrived.filter(name => not back.has(name)),
    maybe_arrivals(back, earlier, exports),
  )

  for loan in @absences.end(back, @names) {
    @names.disinherit(loan.heir, loan.names)
    @possible.add(loan.heir, loan.names)
  }

  @note_loans(earlier, events)
}

// Returns the names that may have been copied to, and not just exported again: those that are back
// beside a later heir, and those whose exports we can't yet compare.
fn maybe_arrivals(
  back: Set<Text>,
  earlier: Map<Text, Name>,
  exports: Map<Text, Export>,
) -> Set<Text> {
  var names = back.filter(name => exports[name] is :unusable)
  for _, heir in earlier {
    for name in heir.former_names {
      if back.has(name) and earlier[name].arrival < heir.arrival { names.add(name) }
    }
  }

  names
}

// Returns the absent parts that may have been more than away: they've been flagged, or a part of
// their size has arrived or changed. Comparing whole shapes could take minutes for a large
// assembly.
fn Catalog.overtaken(self, arrived: [Text], events: [Event]) -> Set<Text> {
  others = Set.of(arrived.filter(name => not @absences.turns.has(name)) + changed_names(events))
  sizes = BoxTree.new(others.map(name => @versions[name].shape.sides().bounds()))
  Set.of(@absences.turns.keys().filter(name => {
    size = @versions[name].shape.sides().bounds().widened(max_size_difference)
    @just_flagged.has(name) or not sizes.overlapping(size).is_empty()
  }))
}

// Records the older names that an heir has just gained by being taken for absent parts.
fn Catalog.note_loans(edit self, earlier: Map<Text, Name>, events: [Event]) {
  var renames: Renames = Map()
  for event in events {
    if event is :renamed(part, heir) and @absences.turns.has(part) and earlier.has(heir) {
      renames.get_or_insert(heir, []).push(part)
    }
  }

  for heir, listed in renames {
    parts = Set.of(listed)
    gained = @names.entries[heir].former_names.difference(earlier[heir].former_names)
    names = gained.difference(parts)
    if not names.is_empty() { @absences.loans.push(Loan { heir, parts, names }) }
  }
}
