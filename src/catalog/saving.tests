import ../samples { bracket, plate }

test "a damaged catalog isn't taken for an empty one" {
  expect Catalog.decode(
    each("", "\{}", `{"parts":{"a":{"export":"line 0 0 1 1"}}}`)
  ) fails Damaged { .. }
}

test "a catalog whose count of arrivals can't go on is damaged" {
  saved = after([[("a", plate)]]).encode().replace(`"arrival":1`, `"arrival":9223372036854775807`)
  expect Catalog.decode(saved) fails Damaged { .. }
}

test "a former name that was edited out of the catalog is new" {
  var catalog = after([[("a", bracket)], [("b", bracket)]])
  _ = catalog.versions.swap_remove("a")
  _ = catalog.see([])
  expect catalog.see([("a", plate)]).events == [:added("a")]
}

test "an absent part may be edited out of the catalog, but its turn has to be in range" {
  var catalog = after([twins, left_only])
  endless = catalog.encode().replace(`"right":1`, `"right":9223372036854775807`)
  expect Catalog.decode(endless) fails Damaged { .. }

  _ = catalog.versions.swap_remove("right")
  catalog = Catalog.decode(catalog.encode())
  expect catalog.see(twins).events == [:added("right")]
}

test "a twin that an older catalog has as gone keeps its place" {
  saved = after([twins, left_only]).encode()
  (older, _) = saved.cut_text(`,"absences"`)
  var catalog = Catalog.decode(older + "}")
  for files in [twins, right_only] { _ = catalog.see(files) }
  expect catalog.see(left_revised).reasons.keys() == ["left"]
}
