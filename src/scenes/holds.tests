// Which jobs a pass holds, what their descriptions say, and that a hold survives trouble.
import sim
import tasks
import server/scenarios {
  CommandResult, power_loss, read_file, remove_file, run_command, write_file,
}
import ../main {
  enqueue, enqueue_lines, expect_check_to_print, expect_lids_held, export, export_dxf, files_in,
  in_shop, on_machine, start_writing, unexport,
}
import ../samples { bracket, dxf_circle, lid_with_hole_at, mirrored_bracket, plain_tray }
import ./saved_catalogs { write_catalog_of_lid_and_tray }

// While another job is being written, the change stays pending and each pass sees it again.
data Revision { is_mirrored: Bool, is_drilled: Bool, is_blocked: Bool }
type Revisions = List<Revision> where it.size <= 6

fn bullets_in(text: Str) -> List<Text> {
  text.lines().filter(line => line.starts_with("- ")).map(line => copy line)
}

test "of a whole assembly that's exported again, only the changed part's jobs are held"
    with scenarios {
  in_shop(() => {
    export("lid", lid_with_hole_at(20))
    export("bracket", mirrored_bracket)
    expect run_command("check shop") == CommandResult {
      stdout: """
        bracket is the same
        lid changed:
        - a 6 mm hole was added at (20, 10)
        held a.job: see hold/a.txt
        held c.job: see hold/c.txt

        """,
    }

    expect files_in("queue") == "b.job" and files_in("hold") == "a.job a.txt c.job c.txt"
    expect read_file("shop/hold/a.txt") is some(note)
      and note.ends_with("\n\nlid changed:\n- a 6 mm hole was added at (20, 10)\n")
  })
}

test "a job that's released or queued after the change stays in the queue" with scenarios {
  in_shop(() => {
    export("lid", lid_with_hole_at(20))
    _ = run_command("check shop")
    remove_file("shop/hold/a.job")
    for job in ["a", "d"] { enqueue(job, "lid") }
    expect run_command("check shop") == CommandResult {}
    expect files_in("queue") == "a.job b.job d.job"
  })
}

test "an unclear job is held too, a held name is numbered, and a second export is refused"
    with scenarios {
  on_machine(() => {
    write_catalog_of_lid_and_tray()
    export("lid", lid_with_hole_at(25))
    export("tray", plain_tray)
    enqueue_lines([("friday", "cut some tray"), ("monday", "cut 4 lid"), ("tuesday", "cut 1 tray")])
    write_file("shop/hold/monday.job", "cut 2 tray\n")
    expect_check_to_print([
      "lid changed:",
      "- the 6 mm hole at (20, 10) moved to (25, 10)",
      "held friday.job: see hold/friday.txt",
      "held monday.job: see hold/monday.2.txt",
    ])

    export_dxf("tray.dxf", dxf_circle(0, 0, 40))
    expect run_command("check shop") == CommandResult {
      exit_code: 1,
      stderr: "partwatch: refused tray.dxf and tray.part: tray can only have one export\n",
    }
  })
}

test "an open outline is refused, and the good one stays" with scenarios {
  in_shop(() => {
    saved = read_file("shop/catalog.json")
    export("lid", "line 0 0 100 0")
    expect run_command("check shop") == CommandResult {
      exit_code: 1,
      stderr: "partwatch: refused lid.part: the outline doesn't close at (0, 0)\n",
    }

    expect read_file("shop/catalog.json") == saved and files_in("hold") == ""
  })
}

test "an export that can't be read yet isn't taken for a part that has gone" with scenarios {
  in_shop(() => {
    export("cover", lid_with_hole_at(20))
    if each(false, true) {
      file = start_writing("exports", "lid.part")
      expect run_command("check shop") == CommandResult {
        exit_code: 2,
        stdout: "cover is new\n",
        stderr: "partwatch: lid.part is still being written\n",
      }

      file.close()
    } else {
      unexport("lid")
      write_file("shop/exports/lid.part/stray", "")
      expect run_command("check shop") == CommandResult {
        exit_code: 1,
        stdout: "cover is new\n",
        stderr: "partwatch: refused lid.part: not a regular file\n",
      }
    }

    expect files_in("hold") == ""
  })
}

test "a damaged catalog or a missing shop stops the program" with scenarios {
  in_shop(() => {
    write_file("shop/catalog.json", "\{")
    result = run_command("check shop")
    expect result.exit_code == 2 and result.stderr.contains("catalog.json is damaged")
    expect read_file("shop/catalog.json") == "\{"
    expect run_command("check shpo").exit_code == 2
  })
}

test "a held job's description gains each later change, once" with scenarios {
  in_shop(() => {
    export("lid", lid_with_hole_at(20))
    _ = run_command("check shop")
    export("lid", "{lid_with_hole_at(20)}marked")
    simulate(() => { _ = run_command("check shop") })
    expect run_command("check shop").exit_code == 0

    note = read_file("shop/hold/a.txt") else panic("a.job is held")
    expect note.count("a 6 mm hole was added") == 1 and note.count("lid changed") == 2
    expect note.contains("While it was held")
    expect note.ends_with("(notice 2):\n\nlid changed:\n- it now has a marked face\n")
  })
}

test "a held job's description says so when its part is mirrored back" with scenarios {
  on_machine(() => {
    enqueue("a", "lid")
    for drawn in [bracket, mirrored_bracket, bracket] {
      export("lid", "marked\n{drawn}")
      expect run_command("check shop").exit_code == 0
    }

    expect read_file("shop/hold/a.txt") is some(note) and note.count("it's a mirror image") == 2
  })
}

test "a held job's description has just the changes that were announced" (revisions: Revisions)
    with scenarios {
  in_shop(() => {
    var announced = List<Text>()
    for revision in revisions {
      outline = if revision.is_mirrored { mirrored_bracket } else { bracket }
      export("lid", "marked\n{outline}{if revision.is_drilled { "hole 0 0 3" } else { "" }}")
      _writer = if revision.is_blocked { some(start_writing("queue", "b.job")) } else { none }

      announced.append(bullets_in(run_command("check shop").stdout))
      expect bullets_in(read_file("shop/hold/a.txt") else "") == announced
    }
  })
}

test "whatever fails, the next run holds the rest of the jobs for good" with scenarios {
  in_shop(() => {
    export("lid", lid_with_hole_at(20))
    simulate(() => { _ = run_command("check shop") })
    expect run_command("check shop").exit_code == 0
    power_loss()
    expect run_command("check shop").exit_code == 0
    expect_lids_held()
  })
}

test "of two runs at once, one does the work and the other refuses or finds it done"
    with scenarios {
  in_shop(() => {
    export("lid", lid_with_hole_at(20))
    (first, second) = tasks.all(() => run_command("check shop"), () => run_command("check shop"))
    expect (first.stdout + second.stdout).count("held ") == 2
    for result in [first, second] {
      expect result.exit_code == 0 or result.stderr.contains("another partwatch is using")
    }

    expect files_in("hold") == "a.job a.txt c.job c.txt"
  })
}

test "a job that's renamed at any moment of a run is still held" with scenarios {
  in_shop(() => {
    export("lid", lid_with_hole_at(20))
    operation = each(1..=150)
    (_, renamed) = sim.pause_at_file_operation(
      operation,
      1m,
      () => run_command("check shop"),
      _ => {
        if read_file("shop/queue/c.job") is not none {
          remove_file("shop/queue/c.job")
          enqueue("0-urgent", "lid")
        }
      },
    )

    if operation == 150 { expect renamed is none }  // So no moment was left out.
    expect run_command("check shop").exit_code == 0
    expect files_in("queue") == "b.job"
    expect files_in("hold") is "a.job a.txt c.job c.txt" | "0-urgent.job 0-urgent.txt a.job a.txt"
  })
}
