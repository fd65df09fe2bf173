import ../samples { bracket, broken, plate, polygon }

test "a copy that came first is found when the old name goes, even turned and a little larger" {
  turned = polygon("0 0, 50.005 0, 50.005 100.005, 0 100.005")
  var catalog = after([[("a", plate)], [("a", plate), ("b", turned)]])
  expect catalog.see([("b", turned)]).events == [:renamed("a", "b")]
}

test "the old name may go before the new one comes, or after" {
  var catalog = after([[("a", bracket)]])
  if each(false, true) {
    expect catalog.see([]).events == [:gone("a")]
    expect catalog.see([("b", bracket)]).events == [:added("b"), :renamed("a", "b")]
  } else {
    expect catalog.see([("a", bracket), ("b", bracket)]).events == [:added("b")]
  }

  expect catalog.see([("b", new_bracket)]).reasons.keys().sorted() == ["a", "b"]
}

test "parts that have always had the same shape are separate parts" {
  var catalog = after([[("a", bracket), ("b", bracket)]])
  expect catalog.see([("b", bracket)]).events == [:gone("a")]
  expect catalog.see([("b", new_bracket)]).reasons.keys() == ["b"]
}

test "a revision that comes while the old export is still there is a separate part" {
  var catalog = after([[("a", bracket)], [("a", bracket), ("b", new_bracket)]])
  expect catalog.see([("b", new_bracket)]) == Review { events: [:gone("a")], reasons: Map() }
  expect catalog.see([("b", new_bracket), ("c", plate)]).events == [:added("c")]
}

test "a part that's gone goes again with a new name, but not with one that's back or refused" {
  var catalog = after([[("a", bracket), ("b", new_bracket)], []])
  expect catalog.see([("b", new_bracket), ("c", broken)]).events == [:back("b")]
  expect catalog.see([("b", bracket), ("d", plate)]).events
    == [:changed("b", hole_removed), :added("d"), :renamed("a", "b")]
}
