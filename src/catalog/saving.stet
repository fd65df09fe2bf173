// The form of catalog.json. A field that an earlier version didn't write needs a default.
part of catalog

data SavedPart {
  export: Text,
  format: Format = :part,
  name: names.Name = names.Name { arrival: 0 },
}

data SavedCatalog {
  parts: Map<Text, SavedPart>,
  pending: Map<Text, Text> = Map(),
  notice: u32 = 1,
  waiting: List<Wait> = [],
  absences: Absences? = none,  // An older catalog lacks these, so its gone parts went together.
  possible: PossibleNames = PossibleNames {},
}

SavedCatalog is Json { is_saved = true }

pub data Damaged { reason: Text }

pub fn Catalog.encode(self) -> Text {
  var parts = Map<Text, SavedPart>()
  for name, version in @versions {
    parts[name] = SavedPart {
      export: version.text,
      format: version.format,
      name: @names.entries[name],
    }
  }

  json.encode(SavedCatalog {
    parts,
    pending: @pending,
    notice: @notice,
    waiting: @waiting,
    absences: @absences,
    possible: @possible,
  })
}

pub fn Catalog.decode(bytes: [u8]) -> Catalog {
  saved = json.decode_saved<SavedCatalog>(bytes) catch e { fail Damaged { reason: "{e}" } }
  var catalog = Catalog {
    pending: saved.pending,
    notice: saved.notice,
    waiting: saved.waiting,
    possible: saved.possible,
  }

  var entries = Map<Text, Name>()
  for name, part in saved.parts {
    if Size.of(part.name.arrival) is none { fail Damaged { reason: "{name}: no such arrival" } }

    entries[name] = part.name
    catalog.versions[name] = Version.read(part.export, part.format) catch e {
      fail Damaged { reason: "{name}: {e.reason}" }
    }
  }

  catalog.names = Names.new(entries)
  gone = catalog.names.unaccounted_for()
  catalog.absences = saved.absences else Absences { turns: Map.of(gone, name => (copy name, 1)) }
  for name, turn in catalog.absences.turns {
    if Size.of(turn) is none { fail Damaged { reason: "{name}: no such turn" } }
  }

  // Someone may have taken a part out by hand.
  known = Set.of(catalog.all_names())
  catalog.absences.keep_only(known)
  catalog.possible.keep_only(known)
  catalog
}
