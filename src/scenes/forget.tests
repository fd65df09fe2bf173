// What `partwatch forget` forgets, what the exports keep, and that it's safe whatever fails.
import tasks
import server/scenarios { CommandResult, power_loss, read_file, run_command, wait }
import ../main {
  after_order, after_passes, enqueue, expect_check_to_print, export, export_dxf, files_in, forgot,
  gone, kept, start_watching, start_writing, unexport, unknown,
}
import ../samples {
  base, bracket, broken, dxf_circle, dxf_rectangle, lid_with_hole_at, plate, tray_with_hole_at,
}

test "a forgotten name is as if it had never been exported" with scenarios {
  after_order(() => {
    expect run_command("forget shop")
      == CommandResult { stdout: gone("tray") + forgot(["base", "tray"]) }
    expect read_file("shop/catalog.json") is some(saved)
      and not saved.contains("base")
      and not saved.contains("tray")

    export("tray", tray_with_hole_at(25))
    export_dxf("cover.dxf", dxf_rectangle(70, 70) + dxf_circle(20, 10, 3))
    enqueue("friday", "base")
    stderr = unknown("friday", "base")
    expect run_command("check shop")
      == CommandResult { stdout: "cover is new\ntray is new\n", stderr }

    export("lid", lid_with_hole_at(25))
    expect run_command("forget shop") == CommandResult {
      stdout: """
        lid changed:
        - the 6 mm hole at (20, 10) moved to (25, 10)
        held monday.job: see hold/monday.txt

        """,
      stderr,
    }
  })
}

test "forgotten names are printed in byte order" with scenarios {
  after_passes([[("é", plate), ("b9", plate)], [("b10", plate), ("Z", plate)], []], () => {
    expect run_command("forget shop").stdout == forgot(["Z", "b10", "b9", "é"])
  })
}

test "a part that's still exported keeps its old names, and a finished one loses them"
    with scenarios {
  tray = tray_with_hole_at(20)
  passes: List<List<(Str, Text)>> = [
    [("lid-A", lid_with_hole_at(20)), ("tray-A", tray)],
    [("lid-B", lid_with_hole_at(20)), ("tray-B", tray)],
    [("lid-B", lid_with_hole_at(20))],
  ]

  after_passes(passes, () => {
    expect run_command("forget shop") == CommandResult { stdout: forgot(["tray-A", "tray-B"]) }
    export("lid-B", lid_with_hole_at(25))
    enqueue("monday", "lid-A")
    expect_check_to_print([
      "lid-B changed:",
      "- the 6 mm hole at (20, 10) moved to (25, 10)",
      "held monday.job: see hold/monday.txt",
    ])
  })
}

test "a rename that forget's own pass finds keeps the old name" with scenarios {
  after_passes([[("lid-A", lid_with_hole_at(20))]], () => {
    unexport("lid-A")
    export("lid-B", lid_with_hole_at(20))
    expect run_command("forget shop")
      == CommandResult { stdout: "lid-B is new\nlid-A was renamed to lid-B\n" }
  })
}

test "an export that's refused or half written keeps its part from being forgotten" with scenarios {
  lid = lid_with_hole_at(20)
  after_passes([[("lid", lid), ("tray", tray_with_hole_at(20))], [("lid", lid)]], () => {
    stdout = forgot(["tray"])
    export("lid", "line 0 0 100 0")
    if each(false, true) {
      file = start_writing("exports", "lid.part")
      stderr = "partwatch: lid.part is still being written\n"
      expect run_command("forget shop") == CommandResult { exit_code: 2, stdout, stderr }
      file.close()
    } else {
      stderr = "partwatch: refused lid.part: the outline doesn't close at (0, 0)\n"
      expect run_command("forget shop") == CommandResult { exit_code: 1, stdout, stderr }
    }

    export("lid", lid_with_hole_at(25))
    enqueue("monday", "lid")
    expect_check_to_print([
      "lid changed:",
      "- the 6 mm hole at (20, 10) moved to (25, 10)",
      "held monday.job: see hold/monday.txt",
    ])
  })
}

test "a part isn't forgotten while its new name's export is still being written" with scenarios {
  after_order(() => {
    export("tray-B", tray_with_hole_at(20))
    file = start_writing("exports", "tray-B.part")
    expect run_command("forget shop") == CommandResult {
      exit_code: 2,
      stdout: gone("tray"),
      stderr: "partwatch: tray-B.part is still being written\n",
    }

    file.close()
    expect run_command("forget shop")
      == CommandResult { stdout: "tray-B is new\ntray was renamed to tray-B\nforgot base\n" }
  })
}

test "a refused export under a new name doesn't keep the finished parts" with scenarios {
  after_order(() => {
    export("draft", broken)
    result = run_command("forget shop")
    expect result.exit_code == 1 and result.stdout == gone("tray") + forgot(["base", "tray"])
    expect read_file("shop/catalog.json") is some(saved) and not saved.contains("tray")
  })
}

test "if the catalog can't be saved, forget says so and claims nothing" with scenarios {
  after_order(() => {
    _ = run_command("check shop")
    saved = read_file("shop/catalog.json")
    scenarios.set_disk_fault(:full)
    result = run_command("forget shop")
    expect result.exit_code == 2 and result.stdout == ""
    expect result.stderr.starts_with("partwatch: can't save the catalog: shop/catalog.json: ")
    expect read_file("shop/catalog.json") == saved
  })
}

test "whatever fails, forget leaves a catalog that opens and has all that's still needed"
    with scenarios {
  lid = lid_with_hole_at(20)
  after_passes([[("lid-A", lid), ("base", base), ("rib", bracket)], [("lid", lid)]], () => {
    enqueue("monday", "lid-A")
    enqueue("tuesday", "rib")
    var first = CommandResult { exit_code: 2 }
    simulate(() => { first = run_command("forget shop") })

    // What it has said is true for good.
    power_loss()
    second = run_command("forget shop")
    expect second.exit_code == 0 and second.stderr == kept(["rib"])
    if first.exit_code == 0 or first.stdout != "" { expect second.stdout == "" }
    expect read_file("shop/catalog.json") is some(saved) and not saved.contains("base")

    export("lid", lid_with_hole_at(25))
    export("rib", "marked\n{bracket}")
    expect run_command("check shop").exit_code == 0 and files_in("queue") == ""
  })
}

test "whatever fails as forget's pass follows a rename, the old name is kept" with scenarios {
  after_passes([[("lid-A", lid_with_hole_at(20)), ("base", base)], []], () => {
    export("lid-B", lid_with_hole_at(20))
    simulate(() => { _ = run_command("forget shop") })
    expect run_command("forget shop").exit_code == 0
    expect read_file("shop/catalog.json") is some(saved) and not saved.contains("base")

    enqueue("monday", "lid-A")
    export("lid-B", lid_with_hole_at(25))
    expect run_command("check shop").exit_code == 0 and files_in("queue") == ""
  })
}

test "the watcher forgets nothing, and forget won't run beside it" with scenarios {
  after_order(() => {
    _process = start_watching()
    wait(5m)
    expect run_command("forget shop")
      == CommandResult { exit_code: 2, stderr: "partwatch: another partwatch is using shop\n" }
    expect read_file("shop/catalog.json") is some(saved)
      and saved.contains("base")
      and saved.contains("tray")
  })
}

test "of a forget and a check at once, each refuses or has the shop to itself" with scenarios {
  after_order(() => {
    export("lid", lid_with_hole_at(25))
    (first, second) = tasks.all(() => run_command("forget shop"), () => run_command("check shop"))
    for result in [first, second] {
      expect result.exit_code == 0 or result.stderr.contains("another partwatch is using")
    }

    expect (first.stdout + second.stdout).count("held ") == 1
    expect (first.stdout + run_command("forget shop").stdout).count("forgot ") == 2
  })
}
