import sim
import system { FakeDisk }
import ./jobs { KnownNames }
import ./writers { Writers }

fn disk_with_jobs() -> FakeDisk {
  var disk = FakeDisk.new()
  disk.files["shop/queue/a.job"] = "cut 1 lid\ncut 2 base\n".bytes
  disk.files["shop/queue/b.job"] = "cut 2 base\n".bytes
  disk.files["shop/queue/c.job"] = "cut 9 lid\n".bytes
  disk
}

with Fs, Disk, FileInfo, FileControl = disk_with_jobs()

const lid_changed: Map<Text, Text> = Map.of_pairs([("lid", "lid changed\n")])

fn job_files() -> JobFiles {
  JobFiles {
    shop: Folders.new("shop"),
    known: KnownNames.new(["lid", "base"]),
    writers: Writers.new(),
  }
}

fn hold_lids() -> List<Text> { hold_jobs(job_files(), lid_changed, 1) }

fn files_in(folder: Str) -> Text { io.list_names("shop/{folder}").join(" ") }

test "only the jobs that use the part are moved, each with its description" {
  io.save("shop/queue/.draft.job", "cut 1 lid")
  io.save("shop/queue/README", "cut 1 lid")
  expect hold_lids() == []
  expect files_in("queue") == ".draft.job README b.job"
  expect files_in("hold") == "a.job a.txt c.job c.txt"
  expect io.read_text("shop/hold/a.job") == "cut 1 lid\ncut 2 base\n"
  expect io.read_text("shop/hold/a.txt")
    == "a.job was held at {timestamp()} (notice 1):\n\nlid changed\n"
}

test "an earlier held job of the same name isn't overwritten" {
  _ = hold_lids()
  io.save("shop/queue/c.job", "cut 5 lid\n")
  expect hold_lids() == []
  expect io.read_text("shop/hold/c.job") == "cut 9 lid\n"
  expect io.read_text("shop/hold/c.2.job") == "cut 5 lid\n" and io.exists("shop/hold/c.2.txt")
}

test "a job that's being written is waited for, and doesn't delay the others" {
  file = io.open_to_write("shop/queue/b.job")
  expect hold_lids() == ["b.job is still being written"]
  expect files_in("queue") == "b.job"

  file.add("cut 1 lid\n")
  file.close()
  expect hold_lids() == [] and files_in("queue") == ""
}

test "a job that can't be read is held, since it may use the part" {
  io.make_folders("shop/queue/d.job")
  expect hold_lids() == []
  expect io.read_text("shop/hold/d.txt").contains("it can't be read (not a regular file)")
}

test "a job that can't be moved stays in the queue, and is reported" {
  Fs.denied = ["shop/hold"]
  expect hold_lids() fails io.Error { reason: :denied, .. }
  expect files_in("queue") == "a.job b.job c.job"
}

test "a full disk delays the description, but not the hold" {
  io.make_folders("shop/hold")
  Fs.free_bytes = 0
  expect hold_lids() == []
  expect files_in("hold") == "a.job c.job"
  expect update_held(job_files(), lid_changed, 1).size == 2

  Fs.free_bytes = 1_000_000
  expect update_held(job_files(), lid_changed, 1) == []
  expect io.read_text("shop/hold/a.txt").ends_with("\n\nlid changed\n")
}

test "a held job that's being edited still gains the description of a change" {
  _ = hold_lids()
  file = io.open_to_write("shop/hold/c.job")
  base_changed = Map<Text, Text>.of_pairs([("base", "base changed\n")])
  expect update_held(job_files(), base_changed, 2) == []
  expect io.read_text("shop/hold/c.txt").ends_with("because it's being edited.\nbase changed\n")
  file.close()
}

test "whatever the disk does, no job is lost, and no obstacles means that all have moved" {
  var is_done = false
  simulate(() => {
    is_done = hold_lids().is_empty() catch _ { false }
  })

  Disk.restart(Sim.below(9))

  for job in ["a", "c"] {
    is_held = io.exists("shop/hold/{job}.job")
    is_queued = io.exists("shop/queue/{job}.job")
    expect if is_done { is_held and not is_queued } else { is_held or is_queued }
  }

  expect io.exists("shop/queue/b.job")
}
