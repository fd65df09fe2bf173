import system { FakeDisk }

with Fs, Disk, FileInfo, FileControl = FakeDisk.new()

test "a missing hold folder is empty" {
  Fs.files["shop/queue/a.job"] = "cut 1 lid\n".bytes
  expect find(Folders.new("shop"), KnownNames.new(["lid"]), Writers.new()).keys() == ["lid"]
}
