// Finds the parts that the queue still needs. If one of those were forgotten, its next export would
// be new, and its jobs wouldn't be held however it had changed.
import ./folders { Folders }
import ./holding
import ./jobs { KnownNames }
import ./writers { Writers }

// The queue may use any part.
pub data Unclear { why: Text }

// Returns the names that the queued jobs use.
pub fn find(shop: Folders, known: KnownNames, writers: Writers) -> Set<Text> {
  var used = Set<Text>()
  queued = holding.list_jobs(shop.queue())
  for entry in queued {
    job = holding.read_job(shop, "queue", entry.name, known, writers) catch holding.Unfinished(_) {
      fail Unclear { why: "{entry.name} is still being written" }
    }

    match job else continue {
      :cuts(names) => used.extend(names)
      :unclear(why) => fail Unclear { why: "{entry.name} may use any part, since {why}" }
    }
  }

  // A job that was renamed or rewritten meanwhile may have been missed.
  if holding.list_jobs(shop.queue()) != queued {
    fail Unclear { why: "the queue changed while it was being checked" }
  }

  used
}
