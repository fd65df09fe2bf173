import ../samples { plate }

test "changes pile up while their jobs can't be held, even if the part changes back" {
  var catalog = Catalog.new()
  for text in [plate, "marked\n{plate}", plate] {
    _ = catalog.review(Map.of_pairs([("a", Export.good(Version.read(text)))]))
  }

  expect catalog.pending["a"]
    == "a changed:\n- it now has a marked face\na changed:\n- it no longer has a marked face\n"
}

test "a description that's cut short says so, and still gains the changes of a later pass" {
  var catalog = Catalog.new()
  for (label, row) in [("a", 10), ("b", 11), ("c", 12), ("c", 13)] {
    exports = Map.of_pairs(List.filled_by(60, i => {
      ("{label}{i}", Export.good(Version.read("{plate}hole {10 + i} {row} 2")))
    }))

    _ = catalog.review(exports)
  }

  expect catalog.pending["a7"].count("Other parts that may have had this name have changed too")
    == 1
  expect catalog.pending["a7"].ends_with("- the 2 mm hole at (69, 12) moved to (69, 13)\n")
}
