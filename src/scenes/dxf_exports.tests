// A shop whose exports are DXFs, or are changing over to them.
import server/scenarios { CommandResult, read_file, remove_file, run_command, write_file }
import ../main {
  enqueue, expect_check_to_print, expect_lids_held, export, export_dxf, files_in, in_shop,
  on_machine, unexport,
}
import ../samples {
  base, bulging_polygon, dxf_circle, dxf_lid, dxf_of, dxf_rectangle, groups, lid_with_hole_at,
  polygon,
}
import ./saved_catalogs { after_lid_went, after_revision }

test "a DXF is judged by the .part file in an earlier catalog" with scenarios {
  after_revision(lid_with_hole_at(20), "present", () => {
    write_file("shop/queue/monday.job", "cut 4 lid-B.dxf\n")
    enqueue("tuesday", "base")
    export_dxf("lid-B.dxf", dxf_lid)
    unexport("base")
    export_dxf("base.DXF", dxf_rectangle(70, 70) + dxf_circle(18, 15, 4))
    export_dxf(".base.dxf", "")
    expect_check_to_print([
      "base changed:",
      "- a 8 mm hole was added at (18, 15)",
      "lid-B is the same",
      "held tuesday.job: see hold/tuesday.txt",
    ])

    // The catalog now has the DXF.
    remove_file("shop/exports/base.DXF")
    export("base", "{base}hole 15 15 8")
    expect run_command("check shop").stdout
      .starts_with("base changed:\n- the 8 mm hole at (18, 15) moved to (15, 15)\n")
  })
}

test "a part is followed through a rename into the other format" with scenarios {
  after_lid_went(() => {
    export_dxf("lid-B.dxf", dxf_rectangle(100, 50) + dxf_circle(25, 10, 3))
    expect_check_to_print([
      "lid-B is new",
      "lid-A was renamed to lid-B",
      "lid-B changed:",
      "- the 6 mm hole at (20, 10) moved to (25, 10)",
      "held monday.job: see hold/monday.txt",
    ])
  })
}

test "a faceted disc is found under a later name as a DXF, although that's a little wider"
    with scenarios {
  corners = List.filled_by(240, i => {
    angle = (1.5 * F64(i) + 0.75).to_radians()
    "{50.0 * angle.cos()} {50.0 * angle.sin()}"
  })

  on_machine(() => {
    export("disc", polygon(corners.join(",")))
    expect_check_to_print(["disc is new"])
    export_dxf("blank.dxf", dxf_circle(0, 0, 50))
    expect_check_to_print(["blank is new"])
    unexport("disc")
    expect_check_to_print(["disc was renamed to blank"])
  })
}

test "while a name has two exports, both are refused" with scenarios {
  in_shop(() => {
    saved = read_file("shop/catalog.json")
    other = each("lid.part", "lid.dxf")
    unexport("lid")
    write_file(
      "shop/exports/{other}",
      if other == "lid.part" { lid_with_hole_at(20) } else { dxf_of(dxf_lid) },
    )
    export_dxf("lid.DXF", dxf_lid)
    expect run_command("check shop") == CommandResult {
      exit_code: 1,
      stderr: "partwatch: refused lid.DXF and {other}: lid can only have one export\n",
    }

    expect read_file("shop/catalog.json") == saved
    remove_file("shop/exports/{other}")
    expect run_command("check shop").exit_code == 0
    expect_lids_held()
  })
}

test "a DXF that's cut short or has a cut that we can't read never replaces a good export"
    with scenarios {
  (text, complaint) = each(
    (dxf_of(dxf_lid).replace("0\nEOF\n", ""), "EOF"),
    (dxf_of(dxf_lid + groups("0 SPLINE")), "line 40: this SPLINE"),
    ("AutoCAD Binary DXF\r\n", "binary"),
  )

  in_shop(() => {
    saved = read_file("shop/catalog.json")
    unexport("lid")
    write_file("shop/exports/lid.dxf", text)
    result = run_command("check shop")
    expect result.exit_code == 1 and result.stdout == ""
    expect result.stderr.starts_with("partwatch: refused lid.dxf: ")
    expect result.stderr.contains(complaint)
    expect read_file("shop/catalog.json") == saved and files_in("hold") == ""
  })
}

test "a DXF's new slot holds its jobs, while another part's spline is refused" with scenarios {
  in_shop(() => {
    for name in ["lid", "bracket"] { unexport(name) }
    export_dxf(
      "lid.dxf",
      dxf_rectangle(100, 50) + bulging_polygon("50 26, 80 26 1, 80 34, 50 34 1"),
    )
    export_dxf("bracket.DXF", dxf_rectangle(120, 70) + groups("0 SPLINE, 8 0, 70 8, 10 80, 20 20"))
    result = run_command("check shop")
    expect result.exit_code == 1 and result.stderr.contains("SPLINE")
    expect result.stdout == """
      lid changed:
      - a 38 x 8 mm cutout was added at (65, 30)
      held a.job: see hold/a.txt
      held c.job: see hold/c.txt

      """
  })
}

test "a revision with notes that point to its moved hole holds its jobs" with scenarios {
  leader = groups("""
    0 MULTILEADER, 8 NOTES, 100 AcDbMLeader, 300 CONTEXT_DATA\{, 40 1, 10 120, 20 70,
    304 REV B: HOLE MOVED, 302 LEADER\{, 10 115, 20 70, 304 LEADER_LINE\{, 10 25, 20 10,
    305 }, 303 }, 301 }
    """)
  other_notes = groups("""
    0 MLEADER, 8 0, 10 130, 20 0, 0 ARC_DIMENSION, 8 0, 10 130, 20 20,
    0 LARGE_RADIAL_DIMENSION, 8 0, 10 130, 20 40, 0 TOLERANCE, 8 0, 10 130, 20 60
    """)
  on_machine(() => {
    export_dxf("lid.dxf", dxf_lid + leader)
    write_file("shop/queue/monday.job", "cut 4 lid\n")
    expect_check_to_print(["lid is new"])

    export_dxf("lid.dxf", dxf_rectangle(100, 50) + dxf_circle(25, 10, 3) + leader + other_notes)
    expect_check_to_print([
      "lid changed:",
      "- the 6 mm hole at (20, 10) moved to (25, 10)",
      "held monday.job: see hold/monday.txt",
    ])
  })
}
