// Finds the parts that the queue still needs. If one of those were forgotten, its next export would
// be new, and its jobs wouldn't be held however it had changed.
import ./folders { Folders }
import ./holding
import ./jobs { KnownNames }
import ./writers { Writers }

// The queue may use any part.
pub data Unclear { why: Text }

// The job was read in the queue, and its parts are among these. It may have gone before the read.
spec fn is_covered(file_name: Text, used: Set<Text>) -> Bool {
  any holding.read_job(_, folder, read_name, _, _) returned found {
    folder == "queue" and read_name == file_name and match found {
      some(:cuts(names)) => every name in names { used.has(name) }
      some(:unclear(_)) => false
      none => true
    }
  }
}

// Returns the names that the queued jobs use.
pub fn find(shop: Folders, known: KnownNames, writers: Writers) -> Set<Text> {
  claim if succeeds {
    last holding.list_jobs(folder) returned listed
      and folder == shop.queue()
      and every entry in listed { is_covered(entry.name, result) }
  }

  var used = Set<Text>()
  queued = holding.list_jobs(shop.queue())
  for i, entry in queued {
    invariant every earlier in queued[..i] { is_covered(earlier.name, used) }

    job = holding.read_job(shop, "queue", entry.name, known, writers) catch holding.Unfinished(_) {
      fail Unclear { why: "{entry.name} is still being written" }
    }

    match job else continue {
      :cuts(names) => used.extend(names)
      :unclear(why) => fail Unclear { why: "{entry.name} may use any part, since {why}" }
    }
  }

  // A job that was renamed or rewritten meanwhile may have been missed.
  if holding.list_jobs(shop.queue()) != queued {
    fail Unclear { why: "the queue changed while it was being checked" }
  }

  used
}
