// These tests run the real main on a simulated machine.
import io
import sim
import tasks
import server/scenarios {
  CommandResult, HostProcess, main_host, power_loss, read_file, remove_file, run_command,
  start_command, wait, write_file,
}
import ./samples {
  base, bracket, dxf_circle, dxf_of, dxf_rectangle, lid_with_hole_at, plate, tray_with_hole_at,
}
import ./scenes/saved_catalogs { write_catalog_of_lid_and_tray }

// Setting a scene.

pub fn on_machine(scene: fn()) { scenarios.run(main, autostart: false, scene) }

// A shop that knows a lid and a bracket, with two jobs for the lid and one for the bracket.
pub fn in_shop(scene: fn()) {
  on_machine(() => {
    export("lid", plate)
    export("bracket", bracket)
    for (job, part) in [("a", "lid"), ("b", "bracket"), ("c", "lid")] { enqueue(job, part) }
    expect run_command("check shop") == CommandResult { stdout: "bracket is new\nlid is new\n" }
    scene()
  })
}

// Makes a pass for each list of exports, and leaves those of the last in place.
pub fn after_passes(passes: [List<(Str, Text)>], scene: fn()) {
  on_machine(() => {
    for i, files in passes {
      if i > 0 {
        for (name, _) in passes[i - 1] { unexport(name) }
      }

      for (name, text) in files { export(name, text) }
      expect run_command("check shop").exit_code == 0
    }

    scene()
  })
}

// A shop with a lid, whose base went in an earlier pass and whose tray has just gone.
pub fn after_order(scene: fn()) {
  in_use: List<(Str, Text)> = [("lid", lid_with_hole_at(20)), ("tray", tray_with_hole_at(20))]
  after_passes([in_use + [("base", base)], in_use], () => {
    unexport("tray")
    enqueue("monday", "lid")
    scene()
  })
}

// What people do in the shop.

pub fn export(name: Str, text: Str) { write_file("shop/exports/{name}.part", text) }

pub fn export_dxf(file_name: Str, entities: Str) {
  write_file("shop/exports/{file_name}", dxf_of(entities))
}

pub fn unexport(name: Str) { remove_file("shop/exports/{name}.part") }
pub fn enqueue(name: Str, part: Str) { write_file("shop/queue/{name}.job", "cut 1 {part}\n") }

pub fn enqueue_lines(jobs: [(Str, Str)]) {
  for (job, line) in jobs { write_file("shop/queue/{job}.job", "{line}\n") }
}

// The file stays open until the result is closed or dropped.
pub fn start_writing(folder: Str, file_name: Str) -> io.File {
  main_host().run_function(() => io.open_to_write("shop/{folder}/{file_name}"))
}

pub fn start_watching() -> HostProcess {
  process = start_command("watch shop")
  wait(1s)
  expect process.stdout().ends_with("watching shop\n")
  process
}

// Looking at the result.

pub fn files_in(folder: Str) -> Text {
  main_host().run_function(() => io.list_names("shop/{folder}").join(" "))
}

pub fn expect_check_to_print(lines: [Str]) {
  expect run_command("check shop") == CommandResult { stdout: lines.join("\n") + "\n" }
}

pub fn expect_lids_held() {
  expect files_in("queue") == "b.job"
  for job in ["a", "c"] {
    expect read_file("shop/hold/{job}.job") == "cut 1 lid\n"
    expect read_file("shop/hold/{job}.txt") is some(note) and note.contains("6 mm hole was added")
  }
}

// Lines that the program prints.

pub fn gone(name: Str) -> Text {
  "{name} is gone from the exports, and its jobs stay in the queue\n"
}

pub fn forgot(names: [Str]) -> Text { names.map(name => "forgot {name}\n").join("") }

pub fn kept(names: [Str]) -> Text {
  names.map(name => "partwatch: kept {name}, since a job may still need it\n").join("")
}

pub fn unknown(job: Str, name: Str) -> Text {
  "partwatch: {job}.job names an unknown part: {name}\n"
}

test "a forgotten name is as if it had never been exported" with scenarios {
  after_order(() => {
    expect run_command("forget shop")
      == CommandResult { stdout: gone("tray") + forgot(["base", "tray"]) }
    expect read_file("shop/catalog.json") is some(saved)
      and not saved.contains("base")
      and not saved.contains("tray")

    export("tray", tray_with_hole_at(25))
    export_dxf("cover.dxf", dxf_rectangle(70, 70) + dxf_circle(20, 10, 3))
    enqueue("friday", "base")
    stderr = unknown("friday", "base")
    expect run_command("check shop")
      == CommandResult { stdout: "cover is new\ntray is new\n", stderr }

    export("lid", lid_with_hole_at(25))
    expect run_command("forget shop") == CommandResult {
      stdout: """
        lid changed:
        - the 6 mm hole at (20, 10) moved to (25, 10)
        held monday.job: see hold/monday.txt

        """,
      stderr,
    }
  })
}

test "a part that's still exported keeps its old names, and a finished one loses them"
    with scenarios {
  tray = tray_with_hole_at(20)
  passes: List<List<(Str, Text)>> = [
    [("lid-A", lid_with_hole_at(20)), ("tray-A", tray)],
    [("lid-B", lid_with_hole_at(20)), ("tray-B", tray)],
    [("lid-B", lid_with_hole_at(20))],
  ]

  after_passes(passes, () => {
    expect run_command("forget shop") == CommandResult { stdout: forgot(["tray-A", "tray-B"]) }
    export("lid-B", lid_with_hole_at(25))
    enqueue("monday", "lid-A")
    expect_check_to_print([
      "lid-B changed:",
      "- the 6 mm hole at (20, 10) moved to (25, 10)",
      "held monday.job: see hold/monday.txt",
    ])
  })
}

test "a rename that forget's own pass finds keeps the old name" with scenarios {
  after_passes([[("lid-A", lid_with_hole_at(20))]], () => {
    unexport("lid-A")
    export("lid-B", lid_with_hole_at(20))
    expect run_command("forget shop")
      == CommandResult { stdout: "lid-B is new\nlid-A was renamed to lid-B\n" }
  })
}

test "an export that's refused or half written keeps its part from being forgotten" with scenarios {
  lid = lid_with_hole_at(20)
  after_passes([[("lid", lid), ("tray", tray_with_hole_at(20))], [("lid", lid)]], () => {
    stdout = forgot(["tray"])
    export("lid", "line 0 0 100 0")
    if each(false, true) {
      file = start_writing("exports", "lid.part")
      stderr = "partwatch: lid.part is still being written\n"
      expect run_command("forget shop") == CommandResult { exit_code: 2, stdout, stderr }
      file.close()
    } else {
      stderr = "partwatch: refused lid.part: the outline doesn't close at (0, 0)\n"
      expect run_command("forget shop") == CommandResult { exit_code: 1, stdout, stderr }
    }

    export("lid", lid_with_hole_at(25))
    enqueue("monday", "lid")
    expect_check_to_print([
      "lid changed:",
      "- the 6 mm hole at (20, 10) moved to (25, 10)",
      "held monday.job: see hold/monday.txt",
    ])
  })
}

test "forgotten names are printed in byte order" with scenarios {
  after_passes([[("é", plate), ("b9", plate)], [("b10", plate), ("Z", plate)], []], () => {
    expect run_command("forget shop").stdout == forgot(["Z", "b10", "b9", "é"])
  })
}

test "if the catalog can't be saved, forget says so and claims nothing" with scenarios {
  after_order(() => {
    _ = run_command("check shop")
    saved = read_file("shop/catalog.json")
    scenarios.set_disk_fault(:full)
    result = run_command("forget shop")
    expect result.exit_code == 2 and result.stdout == ""
    expect result.stderr.starts_with("partwatch: can't save the catalog: shop/catalog.json: ")
    expect read_file("shop/catalog.json") == saved
  })
}

test "the watcher forgets nothing, and forget won't run beside it" with scenarios {
  after_order(() => {
    _process = start_watching()
    wait(5m)
    expect run_command("forget shop")
      == CommandResult { exit_code: 2, stderr: "partwatch: another partwatch is using shop\n" }
    expect read_file("shop/catalog.json") is some(saved)
      and saved.contains("base")
      and saved.contains("tray")
  })
}

test "a part that a queued job uses isn't forgotten, so its revision still holds the job"
    with scenarios {
  (used, revised) = (each("lid-A", "lid-B.dxf # rush"), each("lid-A", "lid-B", "lid-C"))
  lid = lid_with_hole_at(20)
  after_passes([[("lid-A", lid), ("base", base)], [("lid-B", lid)], []], () => {
    enqueue("monday", used)
    expect run_command("forget shop")
      == CommandResult { stdout: forgot(["base"]), stderr: kept(["lid-A", "lid-B"]) }

    export(revised, lid_with_hole_at(25))
    expect run_command("check shop").stdout.ends_with("held monday.job: see hold/monday.txt\n")

    // The job keeps it until it has left the hold folder too.
    unexport(revised)
    names = Set.of(["lid-A", "lid-B", revised]).keys()
    expect run_command("forget shop")
      == CommandResult { stdout: gone(revised), stderr: kept(names) }
    remove_file("shop/hold/monday.job")
    expect run_command("forget shop") == CommandResult { stdout: forgot(names) }
  })
}

test "a job that forget holds keeps its other parts, so it's told of their changes" with scenarios {
  after_order(() => {
    write_file("shop/queue/monday.job", "cut 1 lid\ncut 1 tray\n")
    write_file("shop/hold/friday.txt", "cut 1 base\n")
    export("lid", lid_with_hole_at(25))
    expect run_command("forget shop") == CommandResult {
      stdout: """
        lid changed:
        - the 6 mm hole at (20, 10) moved to (25, 10)
        tray is gone from the exports, and its jobs stay in the queue
        held monday.job: see hold/monday.txt
        forgot base

        """,
      stderr: kept(["tray"]),
    }

    export("tray", tray_with_hole_at(25))
    expect_check_to_print([
      "tray is back",
      "tray changed:",
      "- the 6 mm hole at (20, 10) moved to (25, 10)",
      "monday.job is already held, and its description was updated",
    ])
  })
}

test "nothing is forgotten while a queued job's parts can't be told" with scenarios {
  after_order(() => {
    write_file("shop/queue/friday.job", "cut some tray\n")
    expect run_command("forget shop") == CommandResult {
      stdout: gone("tray"),
      stderr: "partwatch: nothing was forgotten: "
        + "friday.job may use any part, since line 1 isn't 'cut COUNT PART'\n",
    }

    enqueue("friday", "lid")
    file = start_writing("queue", "friday.job")
    expect run_command("forget shop") == CommandResult {
      stderr: "partwatch: nothing was forgotten: friday.job is still being written\n",
    }

    file.close()
    expect run_command("forget shop") == CommandResult { stdout: forgot(["base", "tray"]) }

    // With nothing to forget, there's nothing to say.
    write_file("shop/queue/friday.job", "cut some tray\n")
    expect run_command("forget shop") == CommandResult {}
  })
}

test "a part isn't forgotten until its held job has a description" with scenarios {
  after_order(() => {
    write_file("shop/hold/monday.txt/in the way", "")
    export("lid", lid_with_hole_at(25))
    expect run_command("check shop").exit_code == 2 and files_in("queue") == ""

    unexport("lid")
    result = run_command("forget shop")
    expect result.exit_code == 2 and result.stdout == gone("lid") + forgot(["base", "tray"])
    expect result.stderr.ends_with(kept(["lid"]))

    main_host().run_function(() => io.remove_tree("shop/hold/monday.txt"))
    expect run_command("forget shop").stderr == kept(["lid"])
    remove_file("shop/hold/monday.job")
    expect run_command("forget shop").stdout == forgot(["lid"])
    expect read_file("shop/hold/monday.txt") is some(note) and note.contains("moved to (25, 10)")
  })
}

test "a job that's renamed at any moment of forget still keeps its part" with scenarios {
  after_order(() => {
    enqueue("tuesday", "tray")
    operation = each(1..=120)
    (result, renamed) = sim.pause_at_file_operation(
      operation,
      1m,
      () => run_command("forget shop"),
      _ => {
        remove_file("shop/queue/tuesday.job")
        enqueue("0-urgent", "tray")
      },
    )

    if operation == 120 { expect renamed is none }  // So no moment was left out.
    expect not result.stdout.contains("forgot tray")
    expect run_command("check shop") == CommandResult {}
  })
}

fn move_job(name: Str, from: Str, to: Str) {
  main_host().run_function(() => io.rename("shop/{from}/{name}.job", "shop/{to}/{name}.job"))
}

test "a job that's released or held by hand at any moment of forget still keeps its part"
    with scenarios {
  (from, to) = each(("hold", "queue"), ("queue", "hold"))
  after_order(() => {
    write_file("shop/{from}/tuesday.job", "cut 1 tray\n")
    operation = each(1..=120)
    (result, moved) = sim.pause_at_file_operation(
      operation,
      1m,
      () => run_command("forget shop"),
      _ => move_job("tuesday", from, to),
    )

    if operation == 120 { expect moved is none }  // So no moment was left out.
    expect not result.stdout.contains("forgot tray")
  })
}

type JobKind = for_tray | for_base | unclear | unreadable | being_written
type PlacedJobs = List<(JobKind, Bool)> where it.size <= 3

test "a job keeps the same parts in either folder, and a description keeps none" (jobs: PlacedJobs)
    with scenarios {
  after_order(() => {
    write_file("shop/hold/released.txt", "cut 1 base\ncut 1 tray\n")
    var writers = List<io.File>()
    for i, (kind, is_held) in jobs {
      folder = if is_held { "hold" } else { "queue" }
      path = "shop/{folder}/{i}.job"
      match kind {
        :for_tray => write_file(path, "cut 1 lid\ncut 1 tray\n")
        :for_base => write_file(path, "cut 1 base.dxf # rush\n")
        :unclear => write_file(path, "cut some tray\n")
        :unreadable => write_file("{path}/stray", "")
        :being_written => writers.push(start_writing(folder, "{i}.job"))
      }
    }

    result = run_command("forget shop")
    expect result.exit_code == 0
    if jobs.all(job => job.0 is :for_tray | :for_base) {
      used = jobs.map(job => job.0.name.trim_prefix("for_"))
      expect result.stdout == gone("tray") + forgot(["base", "tray"].filter(it => not used.has(it)))
      expect result.stderr == kept(["base", "tray"].filter(it => used.has(it)))
    } else {
      expect result.stdout == gone("tray")
      expect result.stderr.starts_with("partwatch: nothing was forgotten: ")
    }

    for file in take writers { file.close() }
  })
}

test "whatever fails, forget leaves a catalog that opens and has all that's still needed"
    with scenarios {
  lid = lid_with_hole_at(20)
  after_passes([[("lid-A", lid), ("base", base), ("rib", bracket)], [("lid", lid)]], () => {
    enqueue("monday", "lid-A")
    enqueue("tuesday", "rib")
    var first = CommandResult { exit_code: 2 }
    simulate(() => { first = run_command("forget shop") })

    // What it has said is true for good.
    power_loss()
    second = run_command("forget shop")
    expect second.exit_code == 0 and second.stderr == kept(["rib"])
    if first.exit_code == 0 or first.stdout != "" { expect second.stdout == "" }
    expect read_file("shop/catalog.json") is some(saved) and not saved.contains("base")

    export("lid", lid_with_hole_at(25))
    export("rib", "marked\n{bracket}")
    expect run_command("check shop").exit_code == 0 and files_in("queue") == ""
  })
}

test "whatever fails as forget's pass follows a rename, the old name is kept" with scenarios {
  after_passes([[("lid-A", lid_with_hole_at(20)), ("base", base)], []], () => {
    export("lid-B", lid_with_hole_at(20))
    simulate(() => { _ = run_command("forget shop") })
    expect run_command("forget shop").exit_code == 0
    expect read_file("shop/catalog.json") is some(saved) and not saved.contains("base")

    enqueue("monday", "lid-A")
    export("lid-B", lid_with_hole_at(25))
    expect run_command("check shop").exit_code == 0 and files_in("queue") == ""
  })
}

test "a part isn't forgotten while its new name's export is still being written" with scenarios {
  after_order(() => {
    export("tray-B", tray_with_hole_at(20))
    file = start_writing("exports", "tray-B.part")
    expect run_command("forget shop") == CommandResult {
      exit_code: 2,
      stdout: gone("tray"),
      stderr: "partwatch: tray-B.part is still being written\n",
    }

    file.close()
    expect run_command("forget shop")
      == CommandResult { stdout: "tray-B is new\ntray was renamed to tray-B\nforgot base\n" }
  })
}

test "a refused export under a new name doesn't keep the finished parts" with scenarios {
  after_order(() => {
    export("draft", "line 0 0 5 5")
    result = run_command("forget shop")
    expect result.exit_code == 1 and result.stdout == gone("tray") + forgot(["base", "tray"])
    expect read_file("shop/catalog.json") is some(saved) and not saved.contains("tray")
  })
}

test "of a forget and a check at once, each refuses or has the shop to itself" with scenarios {
  after_order(() => {
    export("lid", lid_with_hole_at(25))
    (first, second) = tasks.all(() => run_command("forget shop"), () => run_command("check shop"))
    for result in [first, second] {
      expect result.exit_code == 0 or result.stderr.contains("another partwatch is using")
    }

    expect (first.stdout + second.stdout).count("held ") == 1
    expect (first.stdout + run_command("forget shop").stdout).count("forgot ") == 2
  })
}

test "nothing is forgotten while a held job's parts can't be told" with scenarios {
  on_machine(() => {
    write_catalog_of_lid_and_tray()
    export("lid", lid_with_hole_at(20))
    write_file("shop/hold/friday.job", "cut some tray\n")
    expect run_command("forget shop") == CommandResult {
      stdout: gone("tray"),
      stderr: "partwatch: nothing was forgotten: "
        + "friday.job may use any part, since line 1 isn't 'cut COUNT PART'\n",
    }
  })
}
