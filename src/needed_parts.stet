// Finds the parts that the queued and held jobs still need. If one of those were forgotten, its
// next export would be new, and its jobs wouldn't be held or told, however it had changed.
import io
import ./job_files { JobFiles, JobFolder, Unfinished }

// The jobs may use any part.
pub data Unclear { why: Text }

// The job was read in that folder, and its parts are among these. It may have gone before the read.
spec fn is_covered(folder: JobFolder, file_name: Text, used: Set<Text>) -> Bool {
  any JobFiles.read(_, read_folder, read_name) returned found {
    read_folder == folder and read_name == file_name and match found {
      some(:cuts(names)) => every name in names { used.has(name) }
      some(:unclear(_)) => false
      none => true
    }
  }
}

// Each job in the last listing of the folder is covered, and no job was read after that listing.
spec fn is_all_covered(files: JobFiles, folder: JobFolder, used: Set<Text>) -> Bool {
  (last JobFiles.list(files, folder) returned listed
      and every entry in listed { is_covered(folder, entry.name, used) })
    and after JobFiles.read returned _ { JobFiles.list(files, folder) called }
}

// Returns the names that the queued and held jobs use.
pub fn find(files: JobFiles) -> Set<Text> {
  claim if succeeds { is_all_covered(files, :queue, result) }
  claim if succeeds { is_all_covered(files, :hold, result) }

  (queued, held) = (files.list(:queue), files.list(:hold))
  used = parts_in(files, :queue, queued).union(parts_in(files, :hold, held))

  // A job that was renamed, rewritten or released meanwhile may have been missed.
  if files.list(:queue) != queued {
    fail Unclear { why: "the queue changed while it was being checked" }
  }

  if files.list(:hold) != held {
    fail Unclear { why: "the hold folder changed while it was being checked" }
  }

  used
}

fn parts_in(files: JobFiles, folder: JobFolder, listed: [io.Entry]) -> Set<Text> {
  claim if succeeds {
    every entry in listed { is_covered(folder, entry.name, result) }
  }

  var used = Set<Text>()
  for entry in listed {
    job = files.read(folder, entry.name) catch Unfinished(_) {
      fail Unclear { why: "{entry.name} is still being written" }
    }

    match job else continue {
      :cuts(names) => used.extend(names)
      :unclear(why) => fail Unclear { why: "{entry.name} may use any part, since {why}" }
    }
  }

  used
}
