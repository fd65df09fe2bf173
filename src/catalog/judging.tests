import ../samples { bracket, broken, mirrored_bracket, plate }

test "only the part that really differs is a reason to hold a job" {
  var catalog = Catalog.new()
  expect catalog.see([("a", bracket), ("b", plate)]).events == [:added("a"), :added("b")]

  drilled = "{plate}hole 9 9 3"
  files: [(Text, Text)] = [("a", mirrored_bracket), ("b", drilled)]
  review = catalog.see(files)
  expect review.events == [:same("a"), :changed("b", ["a 3 mm hole was added at (9, 9)"])]
  expect review.reasons.entry_list().map(entry => (entry.key, entry.value))
    == [("b", "b changed:\n- a 3 mm hole was added at (9, 9)\n")]
  expect catalog.see(files).reasons.is_empty()
}

test "an open outline doesn't replace a good one" {
  var catalog = Catalog.new()
  _ = catalog.see([("a", plate)])
  expect catalog.see([("a", broken)]).events == []
  expect catalog.see([("a", plate)]).events == []
  _ = catalog.see([("a", "")])
  expect catalog.see([("a", bracket)]).reasons.keys() == ["a"]
}

test "changes within the tolerance can't add up unseen" {
  var catalog = Catalog.new()
  _ = catalog.see([("a", "{plate}hole 9 9 3")])
  expect catalog.see([("a", "{plate}hole 9.004 9 3")]).reasons.is_empty()
  expect catalog.see([("a", "{plate}hole 9.008 9 3")]).reasons.keys() == ["a"]
}

test "a part that comes back changed is compared with its last good version" {
  var catalog = after([[("a", bracket)]])
  _ = catalog.see([])
  expect catalog.see([("a", new_bracket)]).reasons.keys() == ["a"]
}

test "a draft that's moved over its part's export is followed there" {
  var catalog = after([[("a", bracket), ("draft", new_bracket)]])
  review = catalog.see([("a", new_bracket)])
  expect review.events == [:changed("a", hole_added), :renamed("draft", "a")]
  expect review.reasons.keys() == ["a"]
  expect catalog.see([("a", bracket)]).reasons.keys() == ["a", "draft"]
}

test "a part that stays gone isn't listed as waiting again and again" {
  var catalog = after([[("a", bracket)], []])
  _ = catalog.see([("b", broken), ("c", plate)])
  expect catalog.waiting.is_empty()
}

test "a part that went earlier waits for a refused export when a twin comes back" {
  var catalog = after([[("a", bracket), ("twin", bracket)], [], [("b", broken), ("twin", bracket)]])
  expect catalog.see([("b", new_bracket), ("twin", bracket)]).reasons.keys() == ["a"]
}

test "a part stops waiting for a refused export once it's found" {
  found = each("a", "a 2")
  var catalog = after([[("a", bracket)], [("b", broken)], [("b", broken), (found, bracket)]])
  expect catalog.waiting.is_empty()
  expect catalog.see([("b", new_bracket), (found, bracket)]).events == [:added("b")]
}

test "a part goes on waiting when a twin comes back, since it may not be that" {
  var catalog = after([
    [("a", bracket), ("twin", bracket)],
    [("a", bracket)],
    [("b", broken), ("twin", bracket)],
  ])
  expect catalog.see([("b", new_bracket), ("twin", bracket)]).reasons.keys() == ["a"]
}
