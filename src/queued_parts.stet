// Finds the parts that the queue still needs. If one of those were forgotten, its next export would
// be new, and its jobs wouldn't be held however it had changed.
import io
import ./folders { Folders }
import ./holding
import ./jobs { KnownNames }
import ./writers { Writers }

// The queue may use any part.
pub data Unclear { why: Text }

// The job was read in that folder, and its parts are among these. It may have gone before the read.
spec fn is_covered(folder: Text, file_name: Text, used: Set<Text>) -> Bool {
  any holding.read_job(_, read_folder, read_name, _, _) returned found {
    read_folder == folder and read_name == file_name and match found {
      some(:cuts(names)) => every name in names { used.has(name) }
      some(:unclear(_)) => false
      none => true
    }
  }
}

// Returns the names that the queued jobs use.
pub fn find(shop: Folders, known: KnownNames, writers: Writers) -> Set<Text> {
  claim if succeeds {
    any holding.list_jobs(folder) returned listed {
      folder == shop.queue() and every entry in listed { is_covered("queue", entry.name, result) }
    }
  }

  claim if succeeds {
    (any io.exists(folder) returned false { folder == shop.hold() })
      or any holding.list_jobs(folder) returned listed {
        folder == shop.hold() and every entry in listed { is_covered("hold", entry.name, result) }
      }
  }

  var used = Set<Text>()
  queued = holding.list_jobs(shop.queue())
  for i, entry in queued {
    invariant every earlier in queued[..i] { is_covered("queue", earlier.name, used) }

    job = holding.read_job(shop, "queue", entry.name, known, writers) catch holding.Unfinished(_) {
      fail Unclear { why: "{entry.name} is still being written" }
    }

    match job else continue {
      :cuts(names) => used.extend(names)
      :unclear(why) => fail Unclear { why: "{entry.name} may use any part, since {why}" }
    }
  }

  // A job that was renamed or rewritten meanwhile may have been missed.
  if holding.list_jobs(shop.queue()) != queued {
    fail Unclear { why: "the queue changed while it was being checked" }
  }

  used
}
