import system { FakeDisk }
import ./folders { Folders }
import ./jobs { KnownNames }
import ./writers { Writers }

with Fs, Disk, FileInfo, FileControl = FakeDisk.new()

test "a missing hold folder is empty" {
  Fs.files["shop/queue/a.job"] = "cut 1 lid\n".bytes
  files = JobFiles {
    shop: Folders.new("shop"),
    known: KnownNames.new(["lid"]),
    writers: Writers.new(),
  }

  expect find(files).keys() == ["lid"]
}
