// `partwatch watch`: when it makes a pass, and when it tries again.
import server/scenarios { run_command, wait }
import ../main { expect_lids_held, export, export_dxf, files_in, in_shop, start_watching, unexport }
import ../samples { bracket, dxf_lid, dxf_of, lid_with_hole_at, mirrored_bracket }

test "the watcher holds jobs within seconds, and says everything once" with scenarios {
  in_shop(() => {
    process = start_watching()
    export("lid", lid_with_hole_at(20))
    export("bracket", mirrored_bracket)
    export("draft", "line 0 0 1 1")
    wait(2s)
    expect_lids_held()

    wait(5m)
    expect process.stdout().count("\n") == 6
    expect process.stderr()
      == "partwatch: refused draft.part: the outline doesn't close at (0, 0)\n"
    expect run_command("check shop").stderr == "partwatch: another partwatch is using shop\n"
  })
}

test "a stream of exports doesn't put off a hold for ever" with scenarios {
  in_shop(() => {
    _process = start_watching()
    export("lid", lid_with_hole_at(20))
    for round in 0..24 {
      export("bracket", "{bracket}# {round}")
      wait(500ms)
    }

    expect_lids_held()
  })
}

test "the watcher tries again until the disk has room" with scenarios {
  in_shop(() => {
    process = start_watching()
    export("lid", lid_with_hole_at(20))
    scenarios.set_disk_fault(:full)
    wait(10s)
    expect files_in("hold") == "a.job c.job"
    expect process.stderr().count("the description of a.job can't be updated") == 1
    scenarios.set_disk_fault(:ok)
    wait(3s)
    expect_lids_held()
  })
}

test "the watcher reads an export again when only its ending is put right" with scenarios {
  in_shop(() => {
    _process = start_watching()
    export("lid", dxf_of(dxf_lid))
    wait(2s)
    unexport("lid")
    export_dxf("lid.dxf", dxf_lid)
    wait(2s)
    expect_lids_held()
  })
}
