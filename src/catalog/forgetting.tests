import ../samples { bracket, broken, plate }

test "a finished part is forgotten with its old names, and one in use keeps its own" {
  var catalog = after([[("a", plate), ("x", bracket)], [("b", plate), ("y", bracket)]])
  _ = catalog.see([("y", bracket)])
  expect catalog.forget_but(["y"]) == ["a", "b"]
  expect catalog.encode() == after([[("x", bracket)], [("y", bracket)]]).encode()
  expect catalog.forget_but(["y"]) == []
}

test "a name that two parts have had stays while either is in use" {
  var catalog = after([[("a", plate)], [("b", plate), ("c", plate)], [("c", plate)]])
  expect catalog.forget_but(["c"]) == ["b"]
  expect catalog.see([("c", bracket)]).reasons.keys().sorted() == ["a", "c"]
}

test "a part that may be on its way back to an old name keeps its last version" {
  drilled = "{plate}hole 9 9 3"
  var catalog = after([[("a", plate)], [("b", plate)], [("c", drilled)], [("a", broken)]])
  expect catalog.forget_but(["a"]) == []
  expect catalog.see([("a", plate)]).reasons.keys().sorted() == ["a", "b", "c"]
}

test "a forgotten part no longer waits for a new name's good export" {
  var catalog = after([[("a", plate)], [("b", broken)]])
  expect catalog.forget_but(["b"]) == ["a"]
  expect catalog.encode() == Catalog.new().encode()
}

test "a part isn't forgotten while its change is pending" {
  var catalog = after([[("a", plate), ("x", bracket)]])
  _ = catalog.review(Map.of_pairs([("b", Export.good(Version.read("{plate}hole 9 9 3")))]))
  _ = catalog.review(Map())
  expect catalog.forget_but([]) == ["x"]
  catalog.clear_pending()
  expect catalog.forget_but([]) == ["a", "b"]
}
