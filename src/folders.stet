// The shop's folders, and how to read a file that another program may be writing.
import io
import ./writers { Writers }

pub type Folders { pub readonly top: Path }

pub fn Folders.new(top: Path) -> Folders { Folders { top } }

pub fn Folders.exports(self) -> Path { "{@top}/exports" }
pub fn Folders.queue(self) -> Path { "{@top}/queue" }
pub fn Folders.hold(self) -> Path { "{@top}/hold" }
pub fn Folders.catalog(self) -> Path { "{@top}/catalog.json" }

pub fn Folders.queued_job(self, file_name: Str) -> Path { "{@queue()}/{file_name}" }
pub fn Folders.held_job(self, name: Str) -> Path { "{@hold()}/{name}.job" }
pub fn Folders.description(self, name: Str) -> Path { "{@hold()}/{name}.txt" }

// A name that starts with a dot is some program's temporary file.
pub fn is_temporary(file_name: Str) -> Bool { file_name.starts_with(".") }

// Returns the name without its extension, if it has that one and isn't temporary.
pub fn stem(file_name: Str, extension: Str) -> Str? {
  if is_temporary(file_name) { none } else { file_name.strip_suffix(extension) }
}

pub type Reading = complete(List<u8>) | unfinished | missing | unreadable(Text)

// Reads a file in one of the shop's folders. It fails if the trouble may pass, as a failing disk's
// may, and not if it's the file's own.
pub fn Folders.read_finished(self, folder: Str, file_name: Str, writers: Writers) -> Reading {
  read_unless_written("{@top}/{folder}/{file_name}", "{folder}/{file_name}", writers) catch e {
    match e.reason {
      :missing => :missing
      :changed => :unfinished
      :denied | :invalid => :unreadable("{e.reason}")
      else => fail e
    }
  }
}

fn read_unless_written(path: Path, path_in_shop: Str, writers: Writers) -> Reading {
  before = io.stat(path) else return :missing
  if before.kind is not :file { return :unreadable("not a regular file") }  // A pipe would block.

  bytes = io.read(path)
  is_open = io.is_open_for_writing(path)
  age = Clock.now() - before.modified.moment()
  if writers.is_writing(path_in_shop, is_open, age, Clock.monotonic()) { return :unfinished }
  if io.stat(path) != before { return :unfinished }
  :complete(bytes)
}
