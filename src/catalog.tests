import ./samples { bracket, mirrored_bracket, plate }

data Review { events: List<Event>, reasons: Map<Text, Text> }

// Reviews a folder that has just these exports, and goes on as if after a restart.
fn Catalog.see(edit self, files: [(Str, Str)]) -> Review {
  var exports = Map<Text, Export>()
  for (name, text) in files {
    exports[name] = Export.good(Version.read(text)) catch _ { Export.unusable }
  }

  events = @review(exports)
  self = Catalog.decode(@encode())
  review = Review { events, reasons: @pending }
  @clear_pending()
  review
}

test "only the part that really differs is a reason to hold a job" {
  var catalog = Catalog.new()
  expect catalog.see([("a", bracket), ("b", plate)]).events == [:added("a"), :added("b")]

  drilled = "{plate}hole 9 9 3"
  files: [(Str, Str)] = [("a", mirrored_bracket), ("b", drilled)]
  review = catalog.see(files)
  expect review.events == [:same("a"), :changed("b", ["a 3 mm hole was added at (9, 9)"])]
  expect review.reasons.entry_list().map(entry => (entry.key, entry.value))
    == [("b", "b changed:\n- a 3 mm hole was added at (9, 9)\n")]
  expect catalog.see(files).reasons.is_empty()
}

test "an open outline doesn't replace a good one" {
  var catalog = Catalog.new()
  _ = catalog.see([("a", plate)])
  expect catalog.see([("a", "line 0 0 5 5")]).events == []
  expect catalog.see([("a", plate)]).events == []
  _ = catalog.see([("a", "")])
  expect catalog.see([("a", bracket)]).reasons.keys() == ["a"]
}

test "changes within the tolerance can't add up unseen" {
  var catalog = Catalog.new()
  _ = catalog.see([("a", "{plate}hole 9 9 3")])
  expect catalog.see([("a", "{plate}hole 9.004 9 3")]).reasons.is_empty()
  expect catalog.see([("a", "{plate}hole 9.008 9 3")]).reasons.keys() == ["a"]
}

test "a damaged catalog isn't taken for an empty one" {
  expect Catalog.decode(
    each("", "\{}", `{"parts":{"a":{"export":"line 0 0 1 1"}}}`)
  ) fails Damaged { .. }
}

test "changes pile up while their jobs can't be held, even if the part changes back" {
  var catalog = Catalog.new()
  for text in [plate, "marked\n{plate}", plate] {
    _ = catalog.review(Map.of_pairs([("a", Export.good(Version.read(text)))]))
  }

  expect catalog.pending["a"]
    == "a changed:\n- it now has a marked face\na changed:\n- it no longer has a marked face\n"
}
