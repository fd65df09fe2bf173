import ../samples { bracket, broken, mirrored_bracket, plate }

test "a renamed part holds nothing, until it changes" {
  var catalog = after([[("a", bracket)]])
  expect catalog.see([("b", mirrored_bracket)])
    == Review { events: [:added("b"), :renamed("a", "b")], reasons: Map() }
  expect catalog.see([("c", bracket)]).events == [:added("c"), :renamed("b", "c")]

  reasons = catalog.see([("c", new_bracket)]).reasons
  expect reasons.keys().sorted() == ["a", "b", "c"]
  expect reasons["a"] == "a, now called c, changed:\n- a 3 mm hole was added at (40, 10)\n"
}

test "a name that comes back is its own part again" {
  var catalog = after([[("a", bracket)]])
  _ = catalog.see([("b", bracket)])
  expect catalog.see([("a", bracket), ("b", new_bracket)]).reasons.keys() == ["b"]
}

test "if two parts could be the renamed one, a change to either holds its jobs" {
  var catalog = after([[("a", bracket)]])
  _ = catalog.see([("b", bracket), ("c", bracket)])
  expect catalog.see([("b", bracket), ("c", new_bracket)]).reasons.keys().sorted() == ["a", "c"]
}

test "a part that's renamed and changed at once has its old name's jobs held" {
  var catalog = after([[("a", bracket), ("lid", plate)]])
  review = catalog.see([("b", new_bracket)])
  expect review.events == [
    :added("b"),
    :renamed("a", "b"),
    :changed("b", ["a 3 mm hole was added at (40, 10)"]),
    :gone("lid"),
  ]
  expect review.reasons.keys() == ["a"]
  expect catalog.see([("b", bracket)]).reasons.keys().sorted() == ["a", "b"]
}

test "a part that's gone is tied to the next new one of its outline, and to no later one" {
  var catalog = after([[("a", bracket)], [("b", broken)]])
  expect catalog.see([("b", broken), ("c", new_bracket)]).events
    == [:added("c"), :renamed("a", "c"), :changed("c", hole_added)]
  expect catalog.see([("b", "{bracket}hole 40 10 4"), ("c", new_bracket)]).events == [:added("b")]
}

test "parts of one outline whose revisions come one by one are all held at the first" {
  var catalog = after([[("a", "{plate}hole 9 9 3"), ("b", "{plate}hole 20 9 3")], []])
  expect catalog.see([("a 2", "{plate}hole 9 9 4")]).reasons.keys() == ["a", "b"]
}

test "a marked part that's renamed and mirrored has changed" {
  var catalog = after([[("left", "marked\n{bracket}")]])
  reasons = catalog.see([("right", "marked\n{mirrored_bracket}")]).reasons
  expect reasons["left"].starts_with("left, now called right, changed:\n- it's a mirror image")
}

test "an exact match is preferred to a part that only shares the outline" {
  var catalog = after([[("a", bracket)]])
  expect catalog.see([("b", new_bracket), ("c", bracket)]).reasons.is_empty()
}

test "if two changed parts could have replaced one, both are named" {
  var catalog = after([[("a", plate)]])
  reasons = catalog.see([("b", "{plate}hole 9 9 3"), ("c", "{plate}hole 9 9 4")]).reasons
  expect reasons["a"].ends_with("- it may instead have become c, which differs too\n")
}

test "if twins are renamed and only one keeps its shape, the jobs of both are held" {
  var catalog = after([[("left", bracket), ("right", mirrored_bracket)]])
  expect catalog.see([("left 2", bracket), ("right 2", new_bracket)]).reasons.keys()
    == ["left", "right"]
}

test "a hand that's revised late isn't said to have a twin with the old shape" {
  var catalog = after([twins, [("left 2", new_bracket), ("right 2", broken)]])
  reasons = catalog.see([("left 2", new_bracket), ("right 2", "{bracket}hole 40 10 4")]).reasons
  expect reasons["left"]
    == "left, now called right 2, changed:\n- a 4 mm hole was added at (40, 10)\n"
}

test "a part that's renamed and changed isn't taken for a twin that arrived after it" {
  var catalog = after([each<List<(Text, Text)>>([("left", bracket)], twins), right_renamed])
  expect catalog.see([("left 2", new_bracket), ("right 2", mirrored_bracket)]).reasons.keys()
    == ["left"]
}

test "a part that's renamed and changed isn't taken for a twin that's back in the same pass" {
  var catalog = after([twins, [("left", bracket)]])
  right = each("right", "right 2")
  expect catalog.see([("left 2", new_bracket), (right, mirrored_bracket)]).reasons.has("left")
}

test "a part that's changed to match its twin is held when both are renamed" {
  var catalog = after([[("left", bracket), ("right", new_bracket)]])
  expect catalog.see([("left 2", new_bracket), ("right 2", new_bracket)]).reasons.keys() == ["left"]
}

test "a part that was taken for its renamed twin is still followed to its own new name" {
  var catalog = after([
    twins,
    right_renamed,
    [("right 2", mirrored_bracket)],
    [("left 2", bracket), ("right 2", mirrored_bracket)],
  ])
  expect catalog.see([("left 2", new_bracket), ("right 2", mirrored_bracket)]).reasons.has("left")
}

test "a name in doubt that comes along with a newer one isn't announced as well" {
  var catalog = after([
    [("z", plate), ("a", bracket), ("b", bracket), ("y", bracket)],
    [("x", bracket), ("y", bracket)],
    [("z", bracket)],
  ])
  expect catalog.see([("z", bracket), ("w", bracket)]).events
    == [:added("w"), :renamed("y", "w"), :renamed("x", "w")]
  expect catalog.names.all_for("w").sorted() == ["a", "b", "w", "x", "y"]
}

test "hands that are each copied to a new name before the old one goes hold nothing" {
  (left, right) = ("marked\n{bracket}", "marked\n{mirrored_bracket}")
  var catalog = after([
    [("left", left), ("right", right)],
    [("left", left), ("left 2", left), ("right", right)],
  ])
  expect catalog.see([("left 2", left), ("right", right), ("right 2", right)]).reasons.is_empty()
}
