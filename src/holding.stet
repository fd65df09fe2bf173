// Moves the jobs that use changed parts from the queue to the hold folder.
import io
import time
import ./folders { Folders }
import ./job_files { JobFiles, Unfinished }
import ./jobs { Job }
import ./report

// The job was read in the queue, and then moved if it was affected. It may have gone before the
// read.
spec fn is_dealt_with(file_name: Text, reasons: Map<Text, Text>) -> Bool {
  any JobFiles.read(_, folder, name) returned found {
    folder is :queue
      and name == file_name
      and if found is some(job) and job.is_affected(reasons) { hold(_, file_name, _, _) returned _ }
  }
}

// Holds each queued job that uses a part in `reasons`. Returns what kept it from being sure of
// every job, in which case it has to be called again. One job's trouble doesn't delay the others.
pub fn hold_jobs(files: JobFiles, reasons: Map<Text, Text>, notice: Int) -> List<Text> {
  // With no obstacles, each job in the last listing of the queue has been checked.
  claim if succeeds and result.is_empty() {
    last JobFiles.list(files, :queue) returned listed
      and every entry in listed { is_dealt_with(entry.name, reasons) }
  }

  claim if succeeds and result.is_empty() {
    after JobFiles.read returned _ { JobFiles.list(files, :queue) called }
  }

  // No other job is moved.
  claim before hold(_, held, _, _) {
    last JobFiles.read(_, :queue, held) returned some(job) and job.is_affected(reasons)
  }

  var obstacles = List<Text>()
  queued = files.list(:queue)
  for i, entry in queued {
    invariant if obstacles.is_empty() {
      every earlier in queued[..i] { is_dealt_with(earlier.name, reasons) }
    }

    hold_if_affected(files, entry.name, reasons, notice) catch e {
      obstacles.push(match e {
        Unfinished(_) => "{entry.name} is still being written"
        io.Error(cause) => "{entry.name} can't be checked or moved: {cause.unquoted()}"
      })
    }
  }

  // A job that was renamed or rewritten meanwhile may have been missed.
  seen = Map.of(queued, entry => (entry.name, entry.stat))
  if obstacles.is_empty() and files.list(:queue).any(entry => seen.get(entry.name) != entry.stat) {
    obstacles.push("the queue changed while it was being checked")
  }

  // An earlier try may have been cut off between a move and its sync. A power failure could then
  // put that job back in the queue, after the change had been forgotten.
  files.sync(:hold)
  files.sync(:queue)
  obstacles
}

// Adds the changes to the descriptions of jobs that are already held, or someone could release a
// job knowing only of the first change. Returns what kept it from doing so.
pub fn update_held(files: JobFiles, reasons: Map<Text, Text>, notice: Int) -> List<Text> {
  var obstacles = List<Text>()
  for entry in files.list(:hold) {
    update_note(files, entry.name, reasons, notice) catch e {
      obstacles.push("the description of {entry.name} can't be updated: {e.unquoted()}")
    }
  }

  obstacles
}

fn update_note(files: JobFiles, file_name: Str, reasons: Map<Text, Text>, notice: Int) {
  claim never uses files except [files.read, io.save]
  claim before io.save(path, _, _) {
    path == files.shop.description(file_name.trim_suffix(".job"))
  }

  // Someone may well be editing a held job, and its description mustn't wait for them.
  job = files.read(:hold, file_name) catch Unfinished(_) { Job.unclear("it's being edited") }

  reason = job?.reason_to_hold(reasons) else return
  note = files.shop.description(file_name.trim_suffix(".job"))
  so_far = io.read(note) catch io.Error { reason: :missing, .. } { [] }

  // An earlier try may have written this notice, or as much as there was of it then.
  (_, written) = so_far.cut_last_bytes(label(notice))
  addition = if written is some(start) and reason.bytes.strip_prefix(start) is some(rest) {
    copy rest
  } else {
    concat(["\nWhile it was held, at {timestamp()} {label(notice)}{reason}"])
  }

  if addition.is_empty() { return }

  io.save(note, concat([so_far, addition]))
  report.say("{file_name} is already held, and its description was updated")
}

fn hold_if_affected(files: JobFiles, file_name: Str, reasons: Map<Text, Text>, notice: Int) {
  claim if succeeds { is_dealt_with(file_name, reasons) }
  claim before hold(_, held, description, _) {
    held == file_name and last Job.reason_to_hold returned some(given) and given == description
  }

  job = files.read(:queue, file_name) else return
  reason = job.reason_to_hold(reasons) else return
  hold(files.shop, file_name, reason, notice)
}

// The description is saved first, so that a held job has one even after a crash. If it can't be,
// as on a full disk, the job still mustn't be cut, and `update_held` writes the description later.
fn hold(shop: Folders, file_name: Str, reason: Str, notice: Int) {
  claim before io.rename_new(_, _, _) { io.save called }
  claim if succeeds { io.rename_new returned _ }
  claim never uses files except [files.read, io.make_folders, io.save, io.rename_new, io.remove]
  claim before io.save(path, _, _) {
    last free_stem returned stem and path == shop.description(stem)
  }

  claim before io.remove(path, _) {
    last free_stem returned stem and path == shop.description(stem)
  }

  claim before io.rename_new(from, to, is_durable) {
    is_durable
      and from == shop.queued_job(file_name)
      and last free_stem returned stem
      and to == shop.held_job(stem)
  }

  io.make_folders(shop.hold())
  stem = free_stem(shop, file_name.trim_suffix(".job"))
  note = shop.description(stem)
  io.save(note, "{file_name} was held at {timestamp()} {label(notice)}{reason}") catch _ {}
  io.rename_new(shop.queued_job(file_name), shop.held_job(stem)) catch e {
    if e.reason is :missing {
      report.warn("{file_name} uses a changed part, but left the queue before it could be held")
      io.remove(note)
    }

    fail e
  }

  report.say("held {file_name}: see hold/{stem}.txt")
}

// Leaves room for a number and an extension within Linux's 255 bytes.
const max_numbered_stem = 230

// An earlier job of the same name may still be held.
fn free_stem(shop: Folders, wanted: Str) -> Text {
  var stem = copy wanted, number = 1
  while io.stat_no_follow(shop.held_job(stem)) is not none {
    number += 1
    stem = "{wanted.first_bytes(max_numbered_stem)}.{number}"
  }

  stem
}

// Two changes can read alike, as when a part is mirrored and then mirrored back. The number tells
// them apart.
fn label(notice: Int) -> Text { "(notice {notice}):\n\n" }

fn timestamp() -> Text { time.format(Moment.from_seconds(Clock.now().seconds())) }
