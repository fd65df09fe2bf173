// The event loop, which checks the shop whenever its exports have changed and gone quiet.
import file_watch
import io
import system
import tasks
import ./catalog { Catalog }
import ./report
import ./shop { Shop }

// An assembly arrives as a burst of files. Judging them together shows which have been renamed.
const quiet_time = 1s
const longest_delay = 10s  // even if the exports never go quiet
const retry_interval = 2s
const rescan_interval = 1m  // Linux doesn't report what other machines write to a network share.

// Runs until the shop's folder is moved or removed, which is a failure. A signal may end it at any
// point, since every pass is safe to cut off.
pub fn watch(edit opened: Shop) {
  claim never uses Catalog.forget_finished

  // The watch begins before the first pass, so that nothing can change unseen between the two.
  var tree = file_watch.watch_tree_filtered(opened.folders.top, [], is_unwatched)
  var schedule = Schedule.after(opened.check())
  report.say("watching {opened.folders.top.display()}")

  while not tasks.is_canceled() {
    time_left = schedule.due - Clock.monotonic()
    if time_left <= 0s {
      schedule = Schedule.after(opened.check())
      continue
    }

    for change in (tasks.limit_waits(time_left, () => tree.next_skipping(is_unwatched)) else []) {
      path = system.decode_file_name(change.name)
      if path.starts_with("exports") { schedule.note_change() }
      match change.kind {
        :written => opened.writers.note_write(path, Clock.monotonic())
        :closed_after_write | :removed | :moved_away | :moved_here => opened.writers.note_end(path)
        :events_lost => schedule.note_change()
        :watch_ended => fail io.error(opened.folders.top, :missing)
        :created | :metadata_changed | :unreadable => {}
      }
    }
  }
}

// The top folder is watched, and not exports/ itself, since an exporter may replace that. The
// queue is watched only to learn which jobs are being written.
fn is_unwatched(path: [u8], is_folder: Bool) -> Bool {
  (folder, below) = path.cut('/')
  (folder != "exports" and folder != "queue") or (is_folder and below is not none)
}

type Schedule { due: MonotonicTime, first_change: MonotonicTime? = none }

fn Schedule.after(outcome: shop.Outcome) -> Schedule {
  Schedule {
    due: Clock.monotonic() + if outcome is :unfinished { retry_interval } else { rescan_interval },
  }
}

fn Schedule.note_change(edit self) {
  now = Clock.monotonic()
  first = @first_change else now
  @first_change = first
  @due = min(now + quiet_time, first + longest_delay)
}
