import ../samples { bracket, broken, mirrored_bracket, plate }

test "a part may be renamed back" {
  var catalog = after([[("a", bracket)]])
  _ = catalog.see([("b", bracket)])
  expect catalog.see([("a", bracket)]).events == [:back("a"), :renamed("b", "a")]
  expect catalog.see([("a", new_bracket)]).reasons.keys().sorted() == ["a", "b"]
}

test "a part that's renamed back and drawn differently is only renamed" {
  var catalog = after([[("a", new_bracket)], [("b", bracket)]])
  expect catalog.see([("a", mirrored_bracket)])
    == Review { events: [:back("a"), :renamed("b", "a")], reasons: Map() }
}

test "changes within the tolerance can't add up across a rename back" {
  var catalog = after([[("a", plate)], [("b", "{plate}hole 9 9 3")]])
  expect catalog.see([("a", "{plate}hole 9.004 9 3")]).reasons.is_empty()
  expect catalog.see([("a", "{plate}hole 9.008 9 3")]).reasons.keys() == ["a", "b"]
}

test "a rename back waits for a good export" {
  var catalog = after([[("a", bracket)], [("b", new_bracket)]])
  expect catalog.see([("a", broken)]) == Review { events: [:gone("b")], reasons: Map() }
  expect catalog.see([("a", bracket)]).events
    == [:back("a"), :renamed("b", "a"), :changed("a", hole_removed)]
}

test "a refused export under an old name doesn't part it from the newer one" {
  var catalog = after([[("a", bracket)], [("b", bracket)], [("a", broken), ("b", bracket)]])
  files = each<List<(Text, Text)>>(
    [("b", new_bracket)],
    [("a", broken), ("b", new_bracket)],
    [("a", new_bracket)],
  )

  expect catalog.see(files).reasons.keys().sorted() == ["a", "b"]
}

test "an old name is its own part if the part is found unchanged under yet another" {
  var catalog = after([[("a", bracket)], [("b", new_bracket)]])
  _ = catalog.see(
    each<List<(Text, Text)>>(
      [],
      [("b", new_bracket)],
      [("c", new_bracket)],
      [("b", new_bracket), ("c", new_bracket)],
    )
  )

  expect catalog.see([("a", bracket), ("c", new_bracket)]).reasons.is_empty()
  expect catalog.see([("a", plate), ("c", new_bracket)]).reasons.keys() == ["a"]
  expect catalog.see([("a", plate), ("c", bracket)]).reasons.keys() == ["c", "b"]
}

test "a rename back is preferred to a new part that only shares the outline" {
  var catalog = after([[("a", bracket)], [("b", bracket), ("c", bracket)]])
  expect catalog.see([("a", bracket), ("d", new_bracket)]).reasons.is_empty()
}

test "a twin that goes during a rename back may still have been replaced" {
  var catalog = after([[("a", bracket), ("twin", bracket)], [("b", bracket), ("twin", bracket)]])
  expect catalog.see([("a", bracket), ("d", new_bracket)]).reasons.keys() == ["twin"]
}

test "twins that are both renamed back aren't taken for each other" {
  var catalog = after([
    [("a", bracket), ("x", bracket)],
    [("b", new_bracket), ("x", bracket)],
    [("b", new_bracket), ("y", new_bracket)],
  ])

  if each(false, true) {
    expect catalog.see([("a", new_bracket), ("x", new_bracket)]).reasons.is_empty()
  } else {
    expect catalog.see([("a", bracket), ("x", new_bracket)]).reasons.keys() == ["a", "b"]
  }
}

test "if two parts had the name, a difference from either holds the jobs of both" {
  var catalog = after([
    [("a", bracket)],
    [("b", bracket), ("c", bracket)],
    [("b", bracket), ("c", new_bracket)],
  ])

  (text, difference) = each((bracket, hole_removed), (new_bracket, hole_added))
  review = catalog.see([("a", text)])
  expect review.events.filter(event => event is :changed(_, _)) == [:changed("a", difference)]
  expect review.reasons.keys().sorted() == ["a", "b", "c"]
  expect catalog.see([("a", text)]).reasons.is_empty()
  expect catalog.see([("a", plate)]).reasons.keys().sorted() == ["a", "b", "c"]
}

test "if two parts had the name and one is still exported, just the other is renamed back" {
  var catalog = after([[("a", bracket)], [("b", bracket), ("c", bracket)]])
  expect catalog.see([("a", new_bracket), ("c", bracket)]).reasons.keys() == ["a", "b"]
}

test "a difference from two twins is given once" {
  var catalog = after([[("a", bracket)], [("b", bracket), ("c", mirrored_bracket)]])
  expect catalog.see([("a", new_bracket)]).events
    == [:back("a"), :renamed("b", "a"), :renamed("c", "a"), :changed("a", hole_added)]
}

test "if two of a part's names come back, a difference in either holds the jobs of all" {
  var catalog = after([[("a", bracket)], [("b", bracket)], [("c", bracket)]])
  (same, changed) = each(("a", "b"), ("b", "a"))
  expect catalog.see([(same, bracket), (changed, new_bracket)]).reasons.keys().sorted()
    == ["a", "b", "c"]

  // From then on they're separate parts, and either may be c.
  expect catalog.see([(same, plate), (changed, new_bracket)]).reasons.keys() == [same, "c"]
}

test "a rollback is found beside a twin that was revised later" {
  var catalog = after([
    twins,
    [("left 2", new_bracket), ("right", mirrored_bracket)],
    [("left 2", new_bracket), ("right 2", new_bracket)],
  ])

  expect catalog.see([("left", bracket), ("right 2", new_bracket)]).reasons.keys()
    == ["left", "left 2"]
}

test "hands that were revised together share their old names, so renaming them back holds both" {
  (left, right) = ("marked\n{plate}hole 20 10 6", "marked\n{plate}hole 80 10 6")
  (new_left, new_right) = ("{left}\nhole 30 10 3", "{right}\nhole 70 10 3")
  var catalog =
    after([[("left", left), ("right", right)], [("left 2", new_left), ("right 2", new_right)]])
  expect catalog.see([("left", new_left), ("right", new_right)]).reasons.keys().sorted()
    == ["left", "left 2", "right", "right 2"]
}
