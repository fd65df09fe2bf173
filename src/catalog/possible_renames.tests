import ../samples { bracket }

// Either a was only away, or it was copied to b and back.
fn after_copying_back() -> Catalog {
  a: (Text, Text) = ("a", bracket)
  b: (Text, Text) = ("b", bracket)
  var catalog = after([[("first", bracket)], [a], [a, b], [b], [a, b]])
  expect catalog.see([a]).events == [:renamed("b", "a")]
  catalog
}

test "a part that may have been copied back is followed there, and still looks for its revision" {
  var catalog = after_copying_back()
  if each(false, true) {
    expect catalog.see([("a", new_bracket)]).reasons["b"]
      == "b may now be called a.\na changed:\n- a 3 mm hole was added at (40, 10)\n"
  } else {
    expect catalog.see([("a", bracket), ("b 2", new_bracket)]).reasons.keys() == ["b", "first"]
  }
}

test "a part may be rolled back to a name that it only may have had" {
  var catalog = after_copying_back()
  _ = catalog.see([("a", new_bracket)])
  review = catalog.see([("b", bracket)])
  expect review.events == [:back("b"), :renamed("a", "b"), :changed("b", hole_removed)]
  expect review.reasons.keys().sorted() == ["a", "b", "first"]
}

test "a possible name is kept with its part, and forgotten with it" {
  var catalog = after_copying_back()
  _ = catalog.see([])
  expect catalog.forget_but([each("a", "b")]) == []
  expect catalog.forget_but([]) == ["a", "b", "first"]
  expect catalog.encode() == Catalog.new().encode()
}
