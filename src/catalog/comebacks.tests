import ../samples { bracket, broken, mirrored_bracket, plate }

test "a part that had already gone isn't taken for a twin that goes and comes back" {
  var catalog = after([twins, right_only, []])
  expect catalog.see(right_only).events == [:back("right")]
  expect catalog.see(left_revised).reasons.keys() == ["left"]
}

test "a part that goes with its twin, or after it, is still taken for it when just that returns" {
  var catalog = after([twins, each<List<(Text, Text)>>([], left_only), []])
  expect catalog.see(right_only).events == [:back("right"), :renamed("left", "right")]
  expect catalog.see(left_revised).events == [:added("left 2")]
}

test "a twin keeps its place while parts of other sizes change, or if it's redrawn or half written" {
  drilled = "{plate}hole 9 9 3"
  first_try = each(mirrored_bracket, bracket, broken)
  var catalog = after([
    twins + [("lid", plate)],
    left_only + [("lid", drilled)],
    left_only + [("right", first_try)],
    twins,
    right_only,
  ])

  expect catalog.see(left_revised).reasons.keys() == ["left"]
}

test "a name that comes back as a copy of a part that has changed meanwhile is an arrival" {
  var catalog = after([[("a", new_bracket), ("b", bracket)], [("a", new_bracket)]])
  if each(false, true) { _ = catalog.see([("a", bracket)]) }
  _ = catalog.see([("a", bracket), ("b", bracket)])
  expect catalog.see([("b", new_bracket)]).reasons.keys() == ["b", "a"]
}
