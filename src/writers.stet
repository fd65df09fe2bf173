// Tells whether a file is still being written. Linux only answers that for this user's own local
// files. Designers often have other accounts, so for theirs we go by the writes that we've seen.

// How long to wait for a file to be closed after its last write. The close may never be reported.
const patience = 1m

// How long to leave a file alone when we didn't see it written, as on a network share.
const settling_time = 1s

// The time of the last write to each file that hasn't been closed since, by its path in the shop.
pub type Writers { unclosed: Map<Text, MonotonicTime> = Map() }

pub fn Writers.new() -> Writers { Writers {} }

pub fn Writers.note_write(edit self, path: Str, now: MonotonicTime) { @unclosed[path] = now }
pub fn Writers.note_end(edit self, path: Str) { _ = @unclosed.swap_remove(path) }

// `is_open` is Linux's answer, if it has one, and `age` is the time since the file was modified.
// That's negative if its writer's clock is ahead, and we can't wait for ours to catch up.
pub fn Writers.is_writing(
  self,
  path: Str,
  is_open: Bool?,
  age: Duration,
  now: MonotonicTime,
) -> Bool {
  if is_open is some(answer) { return answer }
  if @unclosed.get(path) is some(written) and now - written < patience { return true }
  -settling_time < age < settling_time
}

test "Linux's answer settles it" {
  var writers = Writers.new()
  now = Clock.monotonic()
  expect writers.is_writing("a", true, 1h, now)
  writers.note_write("a", now)
  expect not writers.is_writing("a", false, 0s, now)
}

test "another user's file is being written until it's closed, or has long been left alone" {
  var writers = Writers.new()
  now = Clock.monotonic()
  writers.note_write("a", now)
  expect writers.is_writing("a", none, 59s, now + 59s)
  expect not writers.is_writing("b", none, 59s, now + 59s)
  expect not writers.is_writing("a", none, 1m, now + 1m)
  writers.note_end("a")
  expect not writers.is_writing("a", none, 2s, now + 2s)
}

test "a file that was just modified is left to settle, but not one from the future" {
  expect Writers.new().is_writing("a", none, 200ms, Clock.monotonic())
  expect not Writers.new().is_writing("a", none, -24h, Clock.monotonic())
}
