// Looks for the missing parts among the names that are new or have come back: first by their whole
// shapes, and then by their outer outlines alone.
part of catalog

// Only the arrivals have gained names, and only a departed part that one of them may have replaced
// has been flagged.
spec fn Catalog.has_matched(
  self,
  before: Catalog,
  departed: [Text],
  arrived: [Text],
  added: [Text],
) -> Bool {
  (every part: Text, name: Text {
    if before.names.has_had(part, name) {
      @names.has_had(part, name)
    } else {
      arrived.has(part) or not @names.has_had(part, name)
    }
  })
    and every used, _ in @pending {
      before.pending.has(used) or any part in departed, name in added {
        before.names.goes_by(part, used)
          and before.versions.get(part) is some(last)
          and before.versions.get(name) is some(version)
          and differs_within_outline(last, version)
      }
    }
}

// Looks for the parts that have gone among those that have arrived. `renamed_back` are the parts
// that have just been renamed back, and `added` are the arrivals that have never been seen before.
fn Catalog.match_arrivals(
  edit self,
  departed: [Text],
  renamed_back: Set<Text>,
  arrived: [Text],
  added: [Text],
) -> List<Event> {
  proved require every name in departed { not arrived.has(name) }
  proved require every name in added { arrived.has(name) }
  claim identical(@versions, old @versions)
  claim every name, _ in old @pending { @pending.has(name) }
  claim @has_matched(old self, departed, arrived, added)

  if arrived.is_empty() { return [] }

  in_doubt = @names.in_doubt().difference(renamed_back)
  missing = Set.of(departed + @names.unaccounted_for()).difference(renamed_back)
  var events = @match_shapes(missing, arrived)
  if not departed.is_empty() and not added.is_empty() {
    events.append(@match_outlines(departed, renamed_back, added))
  }

  // These come last, since a match with a part that may not be missing mustn't hide a change.
  events + @match_doubtful(in_doubt, arrived)
}

// Renames each missing part to the arrivals that have its shape, unless they outlasted it.
fn Catalog.match_shapes(edit self, missing: Set<Text>, arrived: [Text]) -> List<Event> {
  claim identical(self, Catalog { ..old self, names: @names })
  claim @has_matched(old self, [], arrived, [])

  // Only a name that's been absent can have outlasted a part. Usually none has, and then the
  // arrivals needn't be sifted and copied for each of what may be thousands of parts.
  is_any_back = arrived.any(name => @absences.turns.has(name))
  var events = List<Event>(), renames: Renames = Map()
  for part in missing {
    invariant every heir: Text, other: Text {
      if is_listed(renames, heir, other) { arrived.has(heir) }
    }

    candidates: [Text] = if is_any_back {
      arrived.filter(name => not @absences.has_outlasted(name, part))
    } else {
      arrived
    }

    events.append(@find_renames(part, candidates, edit renames))
  }

  @names.rename_all(renames)
  events
}

// Renames each part to the arrivals that have its shape, and don't have its name already.
fn Catalog.match_doubtful(edit self, in_doubt: Set<Text>, arrived: [Text]) -> List<Event> {
  claim @has_matched(old self, [], arrived, [])

  var events = List<Event>(), renames: Renames = Map(), passed_on = Set<Text>()
  for name in in_doubt {
    invariant every heir: Text, part: Text {
      if is_listed(renames, heir, part) { arrived.has(heir) }
    }

    // If this name is on its way to some of them, they have to get it first.
    if passed_on.has(name) {
      @names.rename_all(renames)
      (renames, passed_on) = (Map(), Set())
    }

    unrelated = arrived.filter(other => {
      not @names.entries[other].former_names.has(name) and not @absences.has_outlasted(other, name)
    })

    found = @find_renames(name, unrelated, edit renames)
    if not found.is_empty() { passed_on.add_all(@names.entries[name].former_names) }
    events.append(found)
  }

  @names.rename_all(renames)
  events
}

// Looks among the new parts for a changed version of each part whose shape may not have been kept.
fn Catalog.match_outlines(
  edit self,
  departed: [Text],
  renamed_back: Set<Text>,
  added: [Text],
) -> List<Event> {
  proved require every name in departed { not added.has(name) }
  claim @has_matched(old self, departed, added, added)
  claim every used, _ in old @pending { @pending.has(used) }

  newcomers = @names.without_needed(added)
  if newcomers.is_empty() { return [] }

  // A part's heir may only be its twin, if it was here already or stands for another part too.
  in_doubt = @names.in_doubt()
  inherited = @names.formerly(added)
  var unmatched = List<Text>(), twinned = List<Text>()
  for name in departed.filter(name => not renamed_back.has(name)) {
    invariant every part in unmatched { departed.has(part) }
    invariant every part in twinned { departed.has(part) }

    if @names.is_gone(name) or not @names.is_surely_renamed(name, departed) {
      unmatched.push(name)
    } else if in_doubt.has(name) or not inherited.has(name) {
      twinned.push(name)
    }
  }

  // That's only worth a hold for a shape that's new, since a copy may be half of another rename.
  originals = if twinned.is_empty() { [] } else { @without_copies(newcomers, Set.of(added)) }
  events = @find_replacements(unmatched, newcomers)
  prove @has_matched(old self, departed, added, added)
  events + @find_replacements(twinned, originals)
}

// Leaves out the new parts that have the shape of one that was here already, and hasn't changed.
fn Catalog.without_copies(self, newcomers: [Text], added: Set<Text>) -> List<Text> {
  claim every name in result { newcomers.has(name) }

  settled = @versions.filter_map((name, version) => {
    is_settled = @names.is_present(name) and not added.has(name) and not @pending.has(name)
    if is_settled { version.shape } else { none }
  })

  newcomers.filter(name => {
    shape = @versions[name].shape
    not settled.any(other => other.is_same_as(shape))
  })
}

// A part that goes just as a new one with its outer outline arrives is taken to have been renamed
// and changed at once. That's weaker evidence than a whole shape, so a part that came while the old
// export was still there doesn't count.
fn Catalog.find_replacements(edit self, departed: [Text], newcomers: [Text]) -> List<Event> {
  proved require every name in departed { not newcomers.has(name) }
  claim @has_matched(old self, departed, newcomers, newcomers)
  claim every used, _ in old @pending { @pending.has(used) }

  var events = List<Event>(), renames: Renames = Map()
  blanks = newcomers.map(name => (copy name, @versions[name].shape.blank()))
  for name in departed {
    invariant @has_matched(old self, departed, newcomers, newcomers)
    invariant every heir: Text, part: Text {
      if is_listed(renames, heir, part) { newcomers.has(heir) }
    }

    shape = @versions[name].shape
    blank = shape.blank()
    successors = blanks.filter_map(((other, other_blank)) => {
      if not blank.fits_some_way(other_blank) { return none }
      if shape.is_same_as(@versions[other].shape) { none } else { copy other }
    })

    first = successors.first() else continue
    prove every other in successors {
      newcomers.has(other)
        and @versions.has(other)
        and differs_within_outline(@versions[name], @versions[other])
    }

    prove newcomers.has(first)
      and (old @versions).has(first)
      and differs_within_outline((old @versions)[name], (old @versions)[first])
    var sentences = differences.describe(shape, @versions[first].shape)
    if successors.size > 1 {
      sentences.push("it may instead have become {successors[1..].join(" or ")}, which differs too")
    }

    if @names.heirs(name).any(heir => shape.is_same_as(@versions[heir].shape)) {
      sentences.push("it may instead have become another part, which has kept the old shape")
    }

    @add_pending(name, first, sentences)
    add_to_each(edit renames, successors, name)
    events.extend([:renamed(name, first), :changed(first, sentences)])
  }

  @names.rename_all(renames)
  events
}
