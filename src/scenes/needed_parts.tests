// The parts that `partwatch forget` keeps for the sake of a queued or held job.
import io
import sim
import server/scenarios {
  CommandResult, main_host, read_file, remove_file, run_command, write_file,
}
import ../main {
  after_order, after_passes, enqueue, expect_check_to_print, export, files_in, forgot, gone, kept,
  on_machine, start_writing, unexport,
}
import ../samples { base, lid_with_hole_at, tray_with_hole_at }
import ./saved_catalogs { write_catalog_of_lid_and_tray }

fn move_job(name: Str, from: Str, to: Str) {
  main_host().run_function(() => io.rename("shop/{from}/{name}.job", "shop/{to}/{name}.job"))
}

type JobKind = for_tray | for_base | unclear | unreadable | being_written
type PlacedJobs = List<(JobKind, Bool)> where it.size <= 3

test "a part that a queued job uses isn't forgotten, so its revision still holds the job"
    with scenarios {
  (used, revised) = (each("lid-A", "lid-B.dxf # rush"), each("lid-A", "lid-B", "lid-C"))
  lid = lid_with_hole_at(20)
  after_passes([[("lid-A", lid), ("base", base)], [("lid-B", lid)], []], () => {
    enqueue("monday", used)
    expect run_command("forget shop")
      == CommandResult { stdout: forgot(["base"]), stderr: kept(["lid-A", "lid-B"]) }

    export(revised, lid_with_hole_at(25))
    expect run_command("check shop").stdout.ends_with("held monday.job: see hold/monday.txt\n")

    // The job keeps it until it has left the hold folder too.
    unexport(revised)
    names = Set.of(["lid-A", "lid-B", revised]).keys()
    expect run_command("forget shop")
      == CommandResult { stdout: gone(revised), stderr: kept(names) }
    remove_file("shop/hold/monday.job")
    expect run_command("forget shop") == CommandResult { stdout: forgot(names) }
  })
}

test "a job that forget holds keeps its other parts, so it's told of their changes" with scenarios {
  after_order(() => {
    write_file("shop/queue/monday.job", "cut 1 lid\ncut 1 tray\n")
    write_file("shop/hold/friday.txt", "cut 1 base\n")
    export("lid", lid_with_hole_at(25))
    expect run_command("forget shop") == CommandResult {
      stdout: """
        lid changed:
        - the 6 mm hole at (20, 10) moved to (25, 10)
        tray is gone from the exports, and its jobs stay in the queue
        held monday.job: see hold/monday.txt
        forgot base

        """,
      stderr: kept(["tray"]),
    }

    export("tray", tray_with_hole_at(25))
    expect_check_to_print([
      "tray is back",
      "tray changed:",
      "- the 6 mm hole at (20, 10) moved to (25, 10)",
      "monday.job is already held, and its description was updated",
    ])
  })
}

test "a part isn't forgotten until its held job has a description" with scenarios {
  after_order(() => {
    write_file("shop/hold/monday.txt/in the way", "")
    export("lid", lid_with_hole_at(25))
    expect run_command("check shop").exit_code == 2 and files_in("queue") == ""

    unexport("lid")
    result = run_command("forget shop")
    expect result.exit_code == 2 and result.stdout == gone("lid") + forgot(["base", "tray"])
    expect result.stderr.ends_with(kept(["lid"]))

    main_host().run_function(() => io.remove_tree("shop/hold/monday.txt"))
    expect run_command("forget shop").stderr == kept(["lid"])
    remove_file("shop/hold/monday.job")
    expect run_command("forget shop").stdout == forgot(["lid"])
    expect read_file("shop/hold/monday.txt") is some(note) and note.contains("moved to (25, 10)")
  })
}

test "nothing is forgotten while a queued job's parts can't be told" with scenarios {
  after_order(() => {
    write_file("shop/queue/friday.job", "cut some tray\n")
    expect run_command("forget shop") == CommandResult {
      stdout: gone("tray"),
      stderr: "partwatch: nothing was forgotten: "
        + "friday.job may use any part, since line 1 isn't 'cut COUNT PART'\n",
    }

    enqueue("friday", "lid")
    file = start_writing("queue", "friday.job")
    expect run_command("forget shop") == CommandResult {
      stderr: "partwatch: nothing was forgotten: friday.job is still being written\n",
    }

    file.close()
    expect run_command("forget shop") == CommandResult { stdout: forgot(["base", "tray"]) }

    // With nothing to forget, there's nothing to say.
    write_file("shop/queue/friday.job", "cut some tray\n")
    expect run_command("forget shop") == CommandResult {}
  })
}

test "nothing is forgotten while a held job's parts can't be told" with scenarios {
  on_machine(() => {
    write_catalog_of_lid_and_tray()
    export("lid", lid_with_hole_at(20))
    write_file("shop/hold/friday.job", "cut some tray\n")
    expect run_command("forget shop") == CommandResult {
      stdout: gone("tray"),
      stderr: "partwatch: nothing was forgotten: "
        + "friday.job may use any part, since line 1 isn't 'cut COUNT PART'\n",
    }
  })
}

test "a job keeps the same parts in either folder, and a description keeps none" (jobs: PlacedJobs)
    with scenarios {
  after_order(() => {
    write_file("shop/hold/released.txt", "cut 1 base\ncut 1 tray\n")
    var writers = List<io.File>()
    for i, (kind, is_held) in jobs {
      folder = if is_held { "hold" } else { "queue" }
      path = "shop/{folder}/{i}.job"
      match kind {
        :for_tray => write_file(path, "cut 1 lid\ncut 1 tray\n")
        :for_base => write_file(path, "cut 1 base.dxf # rush\n")
        :unclear => write_file(path, "cut some tray\n")
        :unreadable => write_file("{path}/stray", "")
        :being_written => writers.push(start_writing(folder, "{i}.job"))
      }
    }

    result = run_command("forget shop")
    expect result.exit_code == 0
    if jobs.all(job => job.0 is :for_tray | :for_base) {
      used = jobs.map(job => job.0.name.trim_prefix("for_"))
      expect result.stdout == gone("tray") + forgot(["base", "tray"].filter(it => not used.has(it)))
      expect result.stderr == kept(["base", "tray"].filter(it => used.has(it)))
    } else {
      expect result.stdout == gone("tray")
      expect result.stderr.starts_with("partwatch: nothing was forgotten: ")
    }

    for file in take writers { file.close() }
  })
}

test "a job that's renamed at any moment of forget still keeps its part" with scenarios {
  after_order(() => {
    enqueue("tuesday", "tray")
    operation = each(1..=120)
    (result, renamed) = sim.pause_at_file_operation(
      operation,
      1m,
      () => run_command("forget shop"),
      _ => {
        remove_file("shop/queue/tuesday.job")
        enqueue("0-urgent", "tray")
      },
    )

    if operation == 120 { expect renamed is none }  // So no moment was left out.
    expect not result.stdout.contains("forgot tray")
    expect run_command("check shop") == CommandResult {}
  })
}

test "a job that's released or held by hand at any moment of forget still keeps its part"
    with scenarios {
  (from, to) = each(("hold", "queue"), ("queue", "hold"))
  after_order(() => {
    write_file("shop/{from}/tuesday.job", "cut 1 tray\n")
    operation = each(1..=120)
    (result, moved) = sim.pause_at_file_operation(
      operation,
      1m,
      () => run_command("forget shop"),
      _ => move_job("tuesday", from, to),
    )

    if operation == 120 { expect moved is none }  // So no moment was left out.
    expect not result.stdout.contains("forgot tray")
  })
}
