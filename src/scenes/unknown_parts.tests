// The warnings about jobs that name a part which the shop doesn't know.
import io
import server/scenarios { CommandResult, remove_file, run_command, wait, write_file }
import ../main {
  enqueue, enqueue_lines, export, files_in, in_shop, on_machine, start_watching, start_writing,
  unexport, unknown,
}
import ../samples { base, bracket, broken, lid_with_hole_at, plate, wide_lid }

// A part of each kind, by how far it has come in the shop below.
table Named | name: Str  | is_known: Bool {
  present   | "lid"      | true
  changed   | "bracket"  | true
  gone      | "base"     | true
  former    | "old rib"  | true
  refused   | "draft"    | false
  miscased  | "Lid"      | false
  run_on    | "lid rush" | false
}

table Ending | text: Str {
  bare       | ""
  blank      | " \u{a0}"
  comment    | "# rush"
  extension  | ".part # rush"
  set_apart  | " .part"
  dxf        | ".dxf"
}

type Cut = (Named, Ending)
type JobState = finished | being_written | unclear
data DrawnJob { cuts: List<Cut>, state: JobState }
type DrawnJobs = List<DrawnJob> where it.size <= 3

test "each check warns of the unknown parts in the jobs that it leaves in the queue"
    with scenarios {
  on_machine(() => {
    export("lid", lid_with_hole_at(20))
    enqueue_lines([("monday", "cut 1 Lid.part # rush"), ("tuesday", "cut 2 lid\ncut 1 hinge")])
    expect run_command("check shop") == CommandResult {
      stdout: "lid is new\n",
      stderr: unknown("monday", "Lid") + unknown("tuesday", "hinge"),
    }

    export("lid", lid_with_hole_at(25))
    enqueue("wednesday", "lid rush")
    stderr = unknown("monday", "Lid") + unknown("wednesday", "lid rush")
    expect run_command("check shop") == CommandResult {
      stdout: """
        lid changed:
        - the 6 mm hole at (20, 10) moved to (25, 10)
        held tuesday.job: see hold/tuesday.txt

        """,
      stderr,
    }

    expect run_command("check shop") == CommandResult { stderr }
  })
}

test "the watcher warns of an unknown part once, and again if it's mended and comes back"
    with scenarios {
  in_shop(() => {
    process = start_watching()
    enqueue("d", "Lid")
    wait(1m)
    expect process.stderr() == unknown("d", "Lid")

    // Nothing has become untrue just because the job is open for a while.
    file = start_writing("queue", "d.job")
    wait(2m)
    file.close()
    wait(2m)
    expect process.stderr() == unknown("d", "Lid")

    if each(false, true) { enqueue("d", "lid") } else { remove_file("shop/queue/d.job") }
    wait(1m)
    enqueue("d", "Lid")
    wait(1m)
    expect process.stderr() == unknown("d", "Lid").repeat(2)
  })
}

test "a job that stays has a warning for each unknown part, and that changes nothing else" (
  jobs: DrawnJobs,
  is_changed: Bool,
) with scenarios {
  on_machine(() => {
    for (name, text) in [("lid", plate), ("bracket", bracket), ("base", base)] {
      export(name, text)
    }

    export("old rib", wide_lid)
    _ = run_command("check shop")
    for name in ["base", "old rib"] { unexport(name) }
    export("rib", wide_lid)
    export("draft", broken)
    _ = run_command("check shop")
    unexport("draft")
    if is_changed { export("bracket", "marked\n{bracket}") }

    var warnings = "", obstacles = "", writers = List<io.File>(), staying = List<Text>()
    for i, job in jobs {
      lines = job.cuts.map(((part, ending)) => "cut 1 {part.name}{ending.text}\n").join("")
      write_file("shop/queue/{i}.job", if job.state is :unclear { "{lines}cut\n" } else { lines })
      is_unclear = job.state is :unclear or job.cuts.is_empty()
      if job.state is :being_written {
        writers.push(start_writing("queue", "{i}.job"))
        if is_changed { obstacles.add("partwatch: {i}.job is still being written\n") }
      } else if is_changed and (is_unclear or job.cuts.any(cut => cut.0 is :changed)) {
        continue
      } else if not is_unclear {
        for part in Set.of(job.cuts.map(cut => cut.0)) {
          if not part.is_known { warnings.add(unknown("{i}", part.name)) }
        }
      }

      staying.push("{i}.job")
    }

    result = run_command("check shop")
    expect result.stderr == obstacles + warnings
    expect result.exit_code == if obstacles.is_empty() { 0 } else { 2 }
    expect files_in("queue") == staying.join(" ")
    for file in take writers { file.close() }
  })
}
