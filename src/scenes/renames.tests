// Parts that are renamed, renamed back, or deleted and exported again.
import server/scenarios { CommandResult, read_file, run_command, wait }
import ../main {
  after_passes, enqueue, expect_check_to_print, expect_lids_held, export, files_in, forgot, gone,
  in_shop, kept, on_machine, start_watching, start_writing, unexport,
}
import ../samples { base, lid_with_hole_at, plain_tray, plate, wide_lid }
import ./saved_catalogs { after_lid_went, after_revision, saved_part, write_catalog }

// Each pass is given by the names that are exported: the lid, or its mirror image if it's "right".
fn after_hands(passes: [Str], scene: fn()) {
  folders = passes.map(names => {
    names.words().map(name => (name, lid_with_hole_at(if name == "right" { 80 } else { 20 })))
  })

  after_passes(folders, scene)
}

test "a job that uses a part's old name is held when the renamed part changes" with scenarios {
  in_shop(() => {
    unexport("lid")
    export("cover", plate)
    expect run_command("check shop").stdout == "cover is new\nlid was renamed to cover\n"
    expect files_in("hold") == ""

    export("cover", lid_with_hole_at(20))
    expect run_command("check shop").exit_code == 0
    expect_lids_held()
  })
}

test "a part that's renamed and changed is held even if its new export is late" with scenarios {
  in_shop(() => {
    unexport("lid")
    if each(false, true) {
      export("cover", lid_with_hole_at(20))
      file = start_writing("exports", "cover.part")
      expect run_command("check shop").exit_code == 2
      file.close()
    } else {
      export("cover", "line 0 0 100 0")
      expect run_command("check shop").exit_code == 1
      export("cover", lid_with_hole_at(20))
    }

    expect run_command("check shop").exit_code == 0
    expect_lids_held()
  })
}

test "the watcher holds a revised part's jobs, however long the exporter pauses" with scenarios {
  pause = each(2s, 1h)
  on_machine(() => {
    export("lid-A", lid_with_hole_at(20))
    enqueue("monday", "lid-A")
    process = start_watching()
    unexport("lid-A")
    wait(pause)
    export("lid-B", lid_with_hole_at(25))
    wait(2s)
    expect process.stdout().lines()[2..] == [
      "lid-A is gone from the exports, and its jobs stay in the queue",
      "lid-B is new",
      "lid-A was renamed to lid-B",
      "lid-B changed:",
      "- the 6 mm hole at (20, 10) moved to (25, 10)",
      "held monday.job: see hold/monday.txt",
    ]

    expect read_file("shop/hold/monday.txt") is some(note)
      and note.ends_with(
        "\n\nlid-A, now called lid-B, changed:\n- the 6 mm hole at (20, 10) moved to (25, 10)\n"
      )
  })
}

test "a part that went in an earlier run is followed to its revision" with scenarios {
  after_lid_went(() => {
    export("lid-B", lid_with_hole_at(25))
    enqueue("tuesday", "lid-B")
    expect_check_to_print([
      "lid-B is new",
      "lid-A was renamed to lid-B",
      "lid-B changed:",
      "- the 6 mm hole at (20, 10) moved to (25, 10)",
      "held monday.job: see hold/monday.txt",
    ])

    export("lid-B", lid_with_hole_at(30))
    enqueue("wednesday", "lid-A")
    expect_check_to_print([
      "lid-B changed:",
      "- the 6 mm hole at (25, 10) moved to (30, 10)",
      "held tuesday.job: see hold/tuesday.txt",
      "held wednesday.job: see hold/wednesday.txt",
      "monday.job is already held, and its description was updated",
    ])
  })
}

test "a part that's gone goes on waiting while other parts arrive" with scenarios {
  after_lid_went(() => {
    export("base", base)
    enqueue("tuesday", "base")
    expect_check_to_print(["base is new"])

    export("lid-B", lid_with_hole_at(25))
    expect_check_to_print([
      "lid-B is new",
      "lid-A was renamed to lid-B",
      "lid-B changed:",
      "- the 6 mm hole at (20, 10) moved to (25, 10)",
      "held monday.job: see hold/monday.txt",
    ])
  })
}

test "a part that's found unchanged isn't tied to a new one of its outline" with scenarios {
  after_lid_went(() => {
    export("shim", lid_with_hole_at(25))
    if each(false, true) {
      export("lid-A", lid_with_hole_at(20))
      expect_check_to_print(["lid-A is back", "shim is new"])
    } else {
      export("lid-B", lid_with_hole_at(20))
      expect_check_to_print(["lid-B is new", "shim is new", "lid-A was renamed to lid-B"])
    }
  })
}

test "a revision that's rolled back holds the jobs of its newer name" with scenarios {
  after_revision(lid_with_hole_at(25), "present", () => {
    enqueue("tuesday", "base")
    export("lid-A", lid_with_hole_at(20))
    expect_check_to_print([
      "lid-A is back",
      "lid-B was renamed to lid-A",
      "lid-A changed:",
      "- the 6 mm hole at (25, 10) moved to (20, 10)",
      "held monday.job: see hold/monday.txt",
    ])

    expect files_in("queue") == "tuesday.job"
    expect read_file("shop/hold/monday.txt") is some(note)
      and note.ends_with(
        "\n\nlid-B, now called lid-A, changed:\n- the 6 mm hole at (25, 10) moved to (20, 10)\n"
      )
  })
}

test "whatever fails during a rollback, the next run holds the job" with scenarios {
  after_revision(lid_with_hole_at(25), "present", () => {
    export("lid-A", lid_with_hole_at(20))
    simulate(() => { _ = run_command("check shop") })
    expect run_command("check shop").exit_code == 0
    expect files_in("queue") == ""
    expect read_file("shop/hold/monday.txt") is some(note)
      and note.contains("(25, 10) moved to (20, 10)")
  })
}

test "a part that's only renamed back holds nothing, until it changes" with scenarios {
  after_revision(lid_with_hole_at(25), "present", () => {
    enqueue("tuesday", "lid-A")
    export("lid-A", lid_with_hole_at(25))
    expect_check_to_print(["lid-A is back", "lid-B was renamed to lid-A"])

    export("lid-A", lid_with_hole_at(30))
    expect_check_to_print([
      "lid-A changed:",
      "- the 6 mm hole at (25, 10) moved to (30, 10)",
      "held monday.job: see hold/monday.txt",
      "held tuesday.job: see hold/tuesday.txt",
    ])
  })
}

test "a part that went in an earlier pass is renamed back, whatever its outline" with scenarios {
  after_revision(wide_lid, "gone", () => {
    export("lid-A", lid_with_hole_at(20))
    expect_check_to_print([
      "lid-A is back",
      "lid-B was renamed to lid-A",
      "lid-A changed:",
      "- the size changed from 110 x 50 to 100 x 50 mm",
      "- the edge from (0, 50) to (110, 50) is gone",
      "- the edge from (110, 0) to (110, 50) is gone",
      "- the edge from (0, 0) to (110, 0) is gone",
      "- there's a new edge from (100, 0) to (100, 50)",
      "held monday.job: see hold/monday.txt",
    ])
  })
}

test "an old name that comes back beside the newer one is its own part" with scenarios {
  after_revision(lid_with_hole_at(25), "present", () => {
    export("lid-A", lid_with_hole_at(20))
    export("lid-B", lid_with_hole_at(25))
    expect_check_to_print(["lid-A is back"])
  })
}

test "a hand's revision holds its job after its twin was deleted and exported again"
    with scenarios {
  passes = each<List<Str>>(
    ["left right", "left", "left right"],
    ["left right", "", "left", "left right"],
    ["left right", "", "right", "left right"],
  )

  after_hands(passes, () => {
    enqueue("monday", "left")
    unexport("left")
    expect run_command("check shop") == CommandResult { stdout: gone("left") }
    export("left-B", lid_with_hole_at(25))
    expect_check_to_print([
      "left-B is new",
      "left was renamed to left-B",
      "left-B changed:",
      "- the 6 mm hole at (20, 10) moved to (25, 10)",
      "held monday.job: see hold/monday.txt",
    ])
  })
}

test "a saved catalog remembers that a hand went before its twin did" with scenarios {
  on_machine(() => {
    write_catalog(
      [
        saved_part("left", lid_with_hole_at(20), "gone"),
        saved_part("right", lid_with_hole_at(80), "gone"),
      ],
      turns: `{"left":1,"right":2}`,
    )
    export("right", lid_with_hole_at(80))
    enqueue("monday", "left")
    expect_check_to_print(["right is back"])

    export("left-B", lid_with_hole_at(25))
    expect_check_to_print([
      "left-B is new",
      "left was renamed to left-B",
      "left-B changed:",
      "- the 6 mm hole at (20, 10) moved to (25, 10)",
      "held monday.job: see hold/monday.txt",
    ])
  })
}

test "a part is followed to its copy after both were deleted and exported again" with scenarios {
  after_hands(["A", "A B", "", each("", "A", "B"), "A B"], () => {
    enqueue("monday", "A")
    unexport("A")
    expect_check_to_print(["A was renamed to B"])
    export("B", lid_with_hole_at(25))
    expect_check_to_print([
      "B changed:",
      "- the 6 mm hole at (20, 10) moved to (25, 10)",
      "held monday.job: see hold/monday.txt",
    ])
  })
}

test "forget keeps a name that a part may have been copied to and back from" with scenarios {
  after_hands(["A", "A B", "B", "A B", "A"], () => {
    expect run_command("forget shop") == CommandResult {}
    enqueue("monday", "B")
    unexport("A")
    expect run_command("forget shop")
      == CommandResult { stdout: gone("A"), stderr: kept(["A", "B"]) }
    export("A", lid_with_hole_at(25))
    expect_check_to_print([
      "A is back",
      "A changed:",
      "- the 6 mm hole at (20, 10) moved to (25, 10)",
      "held monday.job: see hold/monday.txt",
    ])
  })
}

test "a possible name in a saved catalog outlasts forget, and its job is held" with scenarios {
  on_machine(() => {
    write_catalog(
      [
        saved_part("A", lid_with_hole_at(20), "present", comeback: 3),
        saved_part("tray", plain_tray, "gone"),
        saved_part("B", lid_with_hole_at(20), "gone", arrival: 2),
      ],
      turns: `{"tray":1,"B":2}`,
      possible: `{"A":["B"]}`,
    )
    export("A", lid_with_hole_at(20))
    expect run_command("forget shop") == CommandResult { stdout: forgot(["tray"]) }

    export("A", lid_with_hole_at(25))
    enqueue("monday", "B")
    expect_check_to_print([
      "A changed:",
      "- the 6 mm hole at (20, 10) moved to (25, 10)",
      "held monday.job: see hold/monday.txt",
    ])
  })
}
