// Lists and reads the jobs in the queue and in the hold folder.
import io
import ./folders { Folders }
import ./jobs { Job, KnownNames }
import ./writers { Writers }

// Each case has the name of its folder in the shop.
pub type JobFolder = queue | hold

// All that it takes to read the shop's jobs, during one pass.
pub data JobFiles { shop: Folders, known: KnownNames, writers: Writers }

// Returns none for a missing hold folder, which is as good as an empty one, since the next hold
// makes it again. A missing queue is left to fail.
fn JobFiles.path_of(self, folder: JobFolder) -> Path? {
  match folder {
    :queue => @shop.queue()
    :hold => if io.exists(@shop.hold()) { @shop.hold() } else { none }
  }
}

pub fn JobFiles.list(self, folder: JobFolder) -> List<io.Entry> {
  // It's just the jobs in a listing of that folder, unless that's a missing hold folder.
  claim if succeeds {
    (folder is :hold and any io.exists(path) returned false { path == @shop.hold() })
      or any io.list(path) returned entries {
        path == (if folder is :queue { @shop.queue() } else { @shop.hold() })
          and every entry in entries {
            result.has(entry) == (entry.name.ends_with(".job") and not entry.name.starts_with("."))
          }
      }
  }

  path = @path_of(folder) else return []
  io.list(path).filter(entry => folders.stem(entry.name, ".job") is not none)
}

// The job is still being written.
pub data Unfinished {}

// Returns none if the job has gone.
pub fn JobFiles.read(self, folder: JobFolder, file_name: Str) -> Job? {
  claim if succeeds {
    last Folders.read_finished(_, folder.name, file_name, _) returned reading and match reading {
      :complete(bytes) => result == jobs.parse(bytes, @known)
      :unreadable(_) => result is some(:unclear(_))
      :missing => result is none
      :unfinished => false
    }
  }

  match @shop.read_finished(folder.name, file_name, @writers) {
    :complete(bytes) => jobs.parse(bytes, @known)
    :unreadable(why) => Job.unclear("it can't be read ({why})")
    :missing => none
    :unfinished => fail Unfinished {}
  }
}

// Makes the moves into and out of the folder safe from a power failure.
pub fn JobFiles.sync(self, folder: JobFolder) {
  if @path_of(folder) is some(path) { io.sync(path) }
}
