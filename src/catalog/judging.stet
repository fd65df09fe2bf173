// Compares each good export with its name's version, and settles what that means for the missing
// parts.
part of catalog

// Returns the arrivals, which are the names that are new or have come back, and the events.
fn Catalog.judge_exports(
  edit self,
  exports: Map<Text, Export>,
  missing: Missing,
) -> (List<Text>, List<Event>) {
  proved require every part in missing.departed { not exports.has(part) }
  claim every name, known in old @versions { @has_judged(name, known, exports) }
  claim every name, _ in old @pending { @pending.has(name) }
  claim every name: Text, used: Text {
    if (old @names).has_had(name, used)
        and exports.get(used) is not some(:good(_))
        and (old self).is_unlike(name, name, exports) {
      @pending.has(used)
    }
  }

  claim every used, _ in @pending {
    (old @pending).has(used)
      or (any name: Text {
        (old @names).goes_by(name, used) and (old self).is_unlike(name, name, exports)
      })
      or any part: Text {
        (old @names).goes_by(part, used) and (old self).may_be_replaced(part, exports)
      }
  }

  Missing { departed, was_gone, renames_back, rename_back_events, .. } = missing
  renamed_back = Set.of(rename_back_events.filter_map(event => {
    if event is :renamed(part, _) { copy part } else { none }
  }))

  // A name that stands for another part has to wait for a good export.
  arrived = @names.note_arrivals(exports.filter_map((name, export) => {
    if export is :good(_) or (@versions.has(name) and not @names.is_former(name)) {
      copy name
    } else {
      none
    }
  }))

  added = arrived.filter(name => not @versions.has(name))
  back = arrived.filter(name => @versions.has(name)).map(name => Event.back(name))
  prove every name in added {
    not @versions.has(name) and exports.get(name) is some(:good(_))
  }

  judged =
    @take_in_all(exports).filter(event => not (event is :same(name) and renames_back.has(name)))
  going = @with_awaiting(departed, added, exports)
  matched = @match_arrivals(going, renamed_back, arrived, added)

  // A part that went earlier only needs to wait once it's taken for another, which may be its twin.
  to_wait = departed.filter(part => not was_gone.has(part))
    + was_gone.keys().filter(part => not @names.is_gone(part))
  @update_waits(to_wait, renamed_back.union(Set.of(arrived)), added, exports)
  overwrites = @find_overwrites(departed, was_gone, changed_names(judged))
  (arrived, back + judged + rename_back_events + matched + overwrites)
}

fn Catalog.take_in_all(edit self, exports: Map<Text, Export>) -> List<Event> {
  claim every name: Text {
    if exports.get(name) is some(:good(version)) {
      (old @versions).has(name) or identical(@versions.get(name), some(version))
    } else {
      identical(@versions.get(name), (old @versions).get(name))
    }
  }

  claim identical(@names, old @names)
  claim every used: Text {
    @pending.has(used)
      == ((old @pending).has(used) or any name: Text {
        @names.goes_by(name, used) and (old self).is_unlike(name, name, exports)
      })
  }

  claim every name, known in old @versions { @has_judged(name, known, exports) }
  claim every name, _ in old @pending { @pending.has(name) }

  var events = List<Event>()
  for name, export in exports {
    invariant every other, known in old @versions {
      if _rest.has(other) {
        identical(@versions.get(other), some(known))
      } else {
        @has_judged(other, known, exports)
      }
    }

    invariant every other: Text {
      if not _rest.has(other) and exports.get(other) is some(:good(version)) {
        (old @versions).has(other) or identical(@versions.get(other), some(version))
      } else {
        identical(@versions.get(other), (old @versions).get(other))
      }
    }

    invariant every used: Text {
      @pending.has(used)
        == ((old @pending).has(used) or any other: Text {
          not _rest.has(other)
            and @names.goes_by(other, used)
            and (old self).is_unlike(other, other, exports)
        })
    }

    if export is :good(version) and @take_in(name, version) is some(event) { events.push(event) }
  }

  events
}

// A version that's the same as the known one doesn't replace it. If it did, a series of changes
// that are each within the tolerance could add up unseen.
fn Catalog.take_in(edit self, name: Str, version: Version) -> Event? {
  claim identical(@names, old @names)
  claim every used: Text {
    @pending.has(used)
      == ((old @pending).has(used)
        or (@names.goes_by(name, used)
          and (old @versions).get(name) is some(before)
          and differs(before, version)))
  }

  claim every other: Text {
    other == name or identical(@versions.get(other), (old @versions).get(other))
  }

  claim every used, _ in old @pending { @pending.has(used) }
  claim if (old @versions).get(name) is some(before) {
    if differs(before, version) {
      identical(@versions.get(name), some(version)) and @pending.has(name)
    } else {
      identical(self, old self)
    }
  } else {
    identical(@versions.get(name), some(version))
  }

  known = @versions.get(name) else {
    @versions[name] = version
    return :added(name)
  }

  if known.text == version.text { return none }
  if not known.differs_from(version) { return :same(name) }

  sentences = differences.describe(known.shape, version.shape)
  @add_pending(name, name, sentences)
  @versions[name] = version
  :changed(name, sentences)
}

fn changed_names(events: [Event]) -> List<Text> {
  events.filter_map(event => if event is :changed(name, _) { copy name } else { none })
}

// A part that was waiting for a new name goes again as that arrives, even if it has been taken for
// another meanwhile.
fn Catalog.with_awaiting(
  self,
  departed: [Text],
  added: [Text],
  exports: Map<Text, Export>,
) -> List<Text> {
  claim every part in result { departed.has(part) or not exports.has(part) }

  awaiting = waits.parts_awaiting(@waiting, added)
    .filter(part => @versions.has(part) and not exports.has(part))
  Set.of(departed + awaiting).keys()
}

// A part stops waiting once it's in `found`, or a new part is known to stand for it.
fn Catalog.update_waits(
  edit self,
  departed: [Text],
  found: Set<Text>,
  added: [Text],
  exports: Map<Text, Export>,
) {
  new_names = Set.of(exports.keys().filter(name => not @versions.has(name)))
  if not departed.is_empty() and not new_names.is_empty() {
    @waiting.push(Wait { parts: Set.of(departed), new_names })
  }

  if @waiting.is_empty() { return }

  inherited = @names.formerly(added).difference(@names.in_doubt())
  waits.settle(edit @waiting, found.union(inherited), Set.of(added))
}

// A part that's still missing may have been moved over another's export, which has then changed to
// its shape. Otherwise it's gone, which is only said once.
fn Catalog.find_overwrites(
  edit self,
  departed: [Text],
  was_gone: Set<Text>,
  changed: [Text],
) -> List<Event> {
  var events = List<Event>(), renames: Renames = Map()
  for name in departed {
    if not @names.is_gone(name) { continue }

    found = @find_renames(name, changed, edit renames)
    if found.is_empty() and not was_gone.has(name) { events.push(:gone(name)) }
    events.append(found)
  }

  @names.rename_all(renames)
  events
}
