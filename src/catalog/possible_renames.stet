// Follows the renames that only happened if some comeback was really an arrival. They give a part
// possible names, whose jobs its changes then hold.
part of catalog

data PossibleRenames {
  forward: Renames,  // the parts that go now, by the twins that they may have been copied to
  back: Renames,     // the missing parts, by their possible names that have good exports
}

// This has to come before a review changes the names.
fn Catalog.find_possible_renames(self, exports: Map<Text, Export>) -> PossibleRenames {
  claim every name: Text, part: Text {
    if is_listed(result.back, name, part) { @possible.has(part, name) and not exports.has(part) }
  }

  PossibleRenames {
    forward: @find_possible_copies(exports),
    back: @find_possible_renames_back(exports),
  }
}

// Looks for the twins that only came after the parts that go if their comebacks were arrivals.
fn Catalog.find_possible_copies(self, exports: Map<Text, Export>) -> Renames {
  came_back =
    @names.present().filter(name => { exports.has(name) and @names.entries[name].comeback > 0 })

  var renames: Renames = Map()
  for part in @going(exports) {
    arrival = @names.entries[part].arrival
    later = came_back.filter(name => {
      @names.entries[name].arrival <= arrival < @names.entries[name].comeback
    })

    _ = @find_renames(part, later, edit renames)
  }

  renames
}

// Returns the exported names that a missing part may have had, each with those parts.
fn Catalog.find_possible_renames_back(self, exports: Map<Text, Export>) -> Renames {
  claim every name: Text, part: Text {
    if is_listed(result, name, part) { @possible.has(part, name) and not exports.has(part) }
  }

  var renames: Renames = Map()
  for part, possible in @possible.by_part {
    if exports.has(part) { continue }
    add_to_each(edit renames, possible.keys().filter(name => is_good(exports, name)), part)
  }

  renames
}

fn is_good(exports: Map<Text, Export>, name: Str) -> Bool { exports.get(name) is some(:good(_)) }

// Follows the possible renames in a pass that has been judged, and returns all its events.
fn Catalog.follow_possible(
  edit self,
  renames: PossibleRenames,
  take judged: List<Event>,
  exports: Map<Text, Export>,
) -> List<Event> {
  claim identical(@versions, old @versions)
  claim every used, _ in old @pending { @pending.has(used) }
  claim every used, _ in @pending {
    (old @pending).has(used)
      or (any part: Text { @possible.has(part, used) and @pending.has(part) })
      or any part: Text, name: Text {
        is_listed(renames.back, name, part)
          and @is_unlike(part, name, exports)
          and @names.goes_by(name, used)
      }
  }

  followed = @pass_on_possible(renames, judged, exports)
  events = @flag_possible_renames_back(renames.back, followed, exports)
  @flag_possible_names()
  events
}

// Passes names along the possible renames, forward and back, and adds those to the pass's events.
// The parts themselves are still missing, so each goes on looking for its own revision.
fn Catalog.pass_on_possible(
  edit self,
  possible_renames: PossibleRenames,
  take events: List<Event>,
  exports: Map<Text, Export>,
) -> List<Event> {
  claim identical(self, Catalog { ..old self, possible: @possible })

  var renames = copy possible_renames.forward, found = Set<Text>()
  for name, parts in possible_renames.back {
    renames.get_or_insert(name, []).append(parts.filter(part => @names.is_gone(part)))
  }

  for heir, parts in renames {
    events.append(parts.map(part => Event.renamed(part, heir)))
    found.extend(parts)
  }

  @possible.inherit(renames, @names)
  @possible.follow(@names, name => is_good(exports, name))
  events.filter(event => not (event is :gone(name) and found.has(name)))
}

// Flags each possible name that a gone part may be renamed back to, if it differs from that part.
fn Catalog.flag_possible_renames_back(
  edit self,
  renames_back: Renames,
  take events: List<Event>,
  exports: Map<Text, Export>,
) -> List<Event> {
  claim identical(@versions, old @versions) and identical(@names, old @names)
  claim every used, _ in old @pending { @pending.has(used) }
  claim every used, _ in @pending {
    (old @pending).has(used) or any part: Text, name: Text {
      is_listed(renames_back, name, part)
        and @is_unlike(part, name, exports)
        and @names.goes_by(name, used)
    }
  }

  changes = events.filter(event => event is :changed(_, _))
  for name, parts in renames_back {
    invariant every used, _ in old @pending { @pending.has(used) }
    invariant every used, _ in @pending {
      (old @pending).has(used) or any part: Text, other: Text {
        is_listed(renames_back, other, part)
          and @is_unlike(part, other, exports)
          and @names.goes_by(other, used)
      }
    }

    :good(version) = exports[name] else continue
    part = parts.first_where(
      other => @names.is_gone(other) and @versions[other].differs_from(version)
    ) else continue
    prove is_listed(renames_back, name, part) and @is_unlike(part, name, exports)
    sentences = differences.describe(@versions[part].shape, version.shape)
    if changes.has(:changed(name, sentences)) { continue }

    @add_pending(name, name, sentences)
    events.push(:changed(name, sentences))
  }

  events
}

// Flags the possible names of each part that this review has flagged.
fn Catalog.flag_possible_names(edit self) {
  claim identical(self, Catalog { ..old self, pending: @pending })
  claim every used, _ in old @pending { @pending.has(used) }
  claim every used, _ in @pending {
    (old @pending).has(used)
      or any part: Text { @possible.has(part, used) and (old @pending).has(part) }
  }

  var reasons = Map<Text, Text>()
  for part, possible in @possible.by_part {
    flag = @just_flagged.get(part) else continue
    for used in possible {
      if @just_flagged.has(used) or reasons.has(used) { continue }
      reasons[used] = "{used} may now be called {part}.\n{@pending[part][flag.text_start..]}"
    }
  }

  for used, reason in reasons { @pending.get_or_insert(used, "").add(reason) }
}
