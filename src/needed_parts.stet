// Finds the parts that the queued and held jobs still need. If one of those were forgotten, its
// next export would be new, and its jobs wouldn't be held or told, however it had changed.
import io
import ./folders { Folders }
import ./holding
import ./jobs { KnownNames }
import ./writers { Writers }

// The jobs may use any part.
pub data Unclear { why: Text }

// The job was read in that folder, and its parts are among these. It may have gone before the read.
spec fn is_covered(folder: Text, file_name: Text, used: Set<Text>) -> Bool {
  any holding.read_job(_, read_folder, read_name, _, _) returned found {
    read_folder == folder and read_name == file_name and match found {
      some(:cuts(names)) => every name in names { used.has(name) }
      some(:unclear(_)) => false
      none => true
    }
  }
}

// Returns the names that the queued and held jobs use.
pub fn find(shop: Folders, known: KnownNames, writers: Writers) -> Set<Text> {
  claim if succeeds {
    any holding.list_jobs(folder) returned listed {
      folder == shop.queue() and every entry in listed { is_covered("queue", entry.name, result) }
    }
  }

  claim if succeeds {
    (any io.exists(folder) returned false { folder == shop.hold() })
      or any holding.list_jobs(folder) returned listed {
        folder == shop.hold() and every entry in listed { is_covered("hold", entry.name, result) }
      }
  }

  (queued, held) = (holding.list_jobs(shop.queue()), list_held(shop))
  used = parts_in(shop, "queue", queued, known, writers)
    .union(parts_in(shop, "hold", held, known, writers))

  // A job that was renamed, rewritten or released meanwhile may have been missed.
  if holding.list_jobs(shop.queue()) != queued {
    fail Unclear { why: "the queue changed while it was being checked" }
  }

  if list_held(shop) != held {
    fail Unclear { why: "the hold folder changed while it was being checked" }
  }

  used
}

fn list_held(shop: Folders) -> List<io.Entry> {
  if io.exists(shop.hold()) { holding.list_jobs(shop.hold()) } else { [] }
}

fn parts_in(
  shop: Folders,
  folder: Str,
  listed: [io.Entry],
  known: KnownNames,
  writers: Writers,
) -> Set<Text> {
  claim if succeeds {
    every entry in listed { is_covered(folder, entry.name, result) }
  }

  var used = Set<Text>()
  for entry in listed {
    job = holding.read_job(shop, folder, entry.name, known, writers) catch holding.Unfinished(_) {
      fail Unclear { why: "{entry.name} is still being written" }
    }

    match job else continue {
      :cuts(names) => used.extend(names)
      :unclear(why) => fail Unclear { why: "{entry.name} may use any part, since {why}" }
    }
  }

  used
}
