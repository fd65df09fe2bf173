// What a review should find, in terms of the catalog before it and the exports. Only claims use
// this.
part of catalog

spec fn differs(known: Version, version: Version) -> Bool {
  known.text != version.text and not known.shape.is_same_as(version.shape)
}

// A known version is replaced just when there's a good export that differs from it, and then the
// part's jobs are due to be held.
spec fn Catalog.has_judged(self, name: Text, known: Version, exports: Map<Text, Export>) -> Bool {
  if exports.get(name) is some(:good(version)) and differs(known, version) {
    identical(@versions.get(name), some(version)) and @pending.has(name)
  } else {
    identical(@versions.get(name), some(known))
  }
}

// The name has a good export, which differs from the part's version.
spec fn Catalog.is_unlike(self, part: Text, name: Text, exports: Map<Text, Export>) -> Bool {
  @versions.get(part) is some(last)
    and exports.get(name) is some(:good(version))
    and differs(last, version)
}

spec fn Catalog.are_alike(self, part: Text, other: Text) -> Bool {
  opaque

  @versions.get(part) is some(first)
    and @versions.get(other) is some(second)
    and first.shape.is_same_as(second.shape)
}

// The part is missing, and a name that it had before has a good export.
spec fn Catalog.may_be_renamed_back(
  self,
  part: Text,
  name: Text,
  exports: Map<Text, Export>,
) -> Bool {
  not exports.has(part)
    and @names.presence_of(part) != :renamed
    and @names.has_had(part, name)
    and @versions.has(name)
    and exports.get(name) is some(:good(_))
}

// The part's export has just gone. Or it went earlier and hasn't been found, and a new name has its
// first good export.
spec fn Catalog.is_going(self, part: Text, exports: Map<Text, Export>) -> Bool {
  not exports.has(part)
    and (@names.is_present(part)
      or (@names.is_gone(part)
        and any name, export in exports { export is :good(_) and not @versions.has(name) }))
}

// The part is going, and the twin came after it and has its shape.
spec fn Catalog.is_later_twin(self, twin: Text, part: Text, exports: Map<Text, Export>) -> Bool {
  @is_going(part, exports)
    and exports.has(twin)
    and @names.is_present(twin)
    and @names.is_later(twin, part)
    and @are_alike(part, twin)
}

spec fn Catalog.has_later_twin(self, part: Text, exports: Map<Text, Export>) -> Bool {
  opaque

  any twin: Text { @is_later_twin(twin, part, exports) }
}

// The part's shape is arriving under a name that it hasn't had.
spec fn Catalog.is_arriving(self, part: Text, exports: Map<Text, Export>) -> Bool {
  opaque

  any name: Text {
    not @names.is_present(name)
      and not @names.has_had(part, name)
      and exports.get(name) is some(:good(version))
      and @versions.get(part) is some(last)
      and last.shape.is_same_as(version.shape)
  }
}

// The part has been renamed back, since its shape is nowhere to be found under yet another name.
spec fn Catalog.is_renamed_back(self, part: Text, name: Text, exports: Map<Text, Export>) -> Bool {
  @may_be_renamed_back(part, name, exports)
    and not @has_later_twin(part, exports)
    and not @is_arriving(part, exports)
}

spec fn Catalog.has_rename_back_to(self, name: Text, exports: Map<Text, Export>) -> Bool {
  any part: Text { @is_renamed_back(part, name, exports) }
}

// The export under a known name differs from the last version of a part that it may be.
spec fn Catalog.has_changed(self, name: Text, exports: Map<Text, Export>) -> Bool {
  (@is_unlike(name, name, exports) and not @has_rename_back_to(name, exports)) or any part: Text {
    @may_be_renamed_back(part, name, exports) and @is_unlike(part, name, exports)
  }
}

// A job that uses this name may be for the export: it's one of the export's own names, or one of a
// missing part's that had the export's name or shape.
spec fn Catalog.may_mean(self, used: Text, name: Text, exports: Map<Text, Export>) -> Bool {
  @names.goes_by(name, used) or any part: Text {
    not exports.has(part)
      and @names.goes_by(part, used)
      and (@names.has_had(part, name) or @are_alike(part, name))
  }
}

// A job that uses this name may be for an export that has changed.
spec fn Catalog.is_affected(self, used: Text, exports: Map<Text, Export>) -> Bool {
  any name: Text {
    @has_changed(name, exports) and @may_mean(used, name, exports)
  }
}

spec fn differs_within_outline(last: Version, version: Version) -> Bool {
  opaque

  not last.shape.is_same_as(version.shape)
    and last.shape.blank().fits_some_way(version.shape.blank())
}

// The part is missing, and a new name has its outer outline but not its shape.
spec fn Catalog.may_be_replaced(self, part: Text, exports: Map<Text, Export>) -> Bool {
  not exports.has(part) and @versions.get(part) is some(last) and any name: Text {
    not @versions.has(name)
      and exports.get(name) is some(:good(version))
      and differs_within_outline(last, version)
  }
}

// It's a possible name of a flagged part. Or it's a name of an export that differs from a missing
// part, whose possible names `before` the pass had the export's. This is said of the catalog after.
spec fn Catalog.is_possibly_affected(
  self,
  used: Text,
  before: PossibleNames,
  exports: Map<Text, Export>,
) -> Bool {
  (any part: Text { @possible.has(part, used) and @pending.has(part) })
    or any part: Text, name: Text {
      before.has(part, name)
        and not exports.has(part)
        and @is_unlike(part, name, exports)
        and @names.goes_by(name, used)
    }
}

spec fn Catalog.mentions(self, name: Text) -> Bool {
  @versions.has(name)
    or @names.entries.has(name)
    or @pending.has(name)
    or @absences.mentions(name)
    or @possible.by_part.has(name)
    or (any part: Text { @names.has_had(part, name) or @possible.has(part, name) })
    or any wait in @waiting { wait.parts.has(name) or wait.new_names.has(name) }
}
