// `partwatch compare`, of .part files and of DXFs.
import server/scenarios { CommandResult, run_command, write_file }
import ../main { on_machine }
import ../samples {
  bracket, bulging_polygon, dxf_lid, dxf_of, dxf_rectangle, groups, lid_with_hole_at,
  mirrored_bracket, plate, polygon, section,
}

fn compared(before: Str, after: Str, ending: Str = "") -> CommandResult {
  write_file("before{ending}", before)
  write_file("after{ending}", after)
  run_command("compare before{ending} after{ending}")
}

test "compare exits with 0 for the same part and 1 for a changed one" with scenarios {
  on_machine(() => {
    expect compared(bracket, mirrored_bracket) == CommandResult { stdout: "same\n" }
    expect compared(plate, "{plate}hole 20 10 6")
      == CommandResult { exit_code: 1, stdout: "changed\n- a 6 mm hole was added at (20, 10)\n" }
  })
}

test "compare lists a new mark, a moved cutout and a replaced hole together" with scenarios {
  outline = polygon("0 0, 80 0, 80 20, 20 20, 20 50, 0 50") + "hole 70 10 6\n"
  before = outline + polygon("30 5, 40 5, 40 11, 30 11") + "hole 10 40 6\n"
  after = "marked\n" + outline + polygon("45 5, 55 5, 55 11, 45 11") + "hole 10 30 4\n"
  on_machine(() => {
    expect compared(before, after) == CommandResult {
      exit_code: 1,
      stdout: """
        changed
        - it now has a marked face
        - the 10 x 6 mm cutout at (35, 8) moved to (50, 8)
        - the 6 mm hole at (10, 40) was removed
        - a 4 mm hole was added at (10, 30)

        """,
    }
  })
}

test "compare exits with 2 for a file that it can't use" with scenarios {
  on_machine(() => {
    expect compared(plate, "line 0 0 5 0") == CommandResult {
      exit_code: 2,
      stderr: "partwatch: after: the outline doesn't close at (0, 0)\n",
    }

    expect run_command("compare before absent")
      == CommandResult { exit_code: 2, stderr: "partwatch: absent: no such file or folder\n" }
  })
}

test "compare goes by a file's ending, and reads a DXF in any code page" with scenarios {
  on_machine(() => {
    note = concat(["0\nTEXT\n8\nMa", [0xdf], "e\n1\n", [0x83, 0x5c, 0x85, 0xe9], "\n"])
    for name in ["lid.DXF", "lid.txt"] {
      write_file(name, concat(["0\nSECTION\n2\nENTITIES\n", note, dxf_lid, "0\nENDSEC\n0\nEOF"]))
    }

    write_file("lid.part", lid_with_hole_at(20))
    expect run_command("compare lid.part lid.DXF") == CommandResult { stdout: "same\n" }
    expect run_command("compare lid.part lid.txt").exit_code == 2

    write_file("cut.dxf", dxf_of(groups("0 ELLIPSE")))
    expect run_command("compare lid.part cut.dxf") == CommandResult {
      exit_code: 2,
      stderr: "partwatch: cut.dxf: line 6: this ELLIPSE can't be read: "
        + "only LINE, ARC, CIRCLE, LWPOLYLINE and POLYLINE are cut\n",
    }
  })
}

test "a DXF in inches, with its hole in two arcs, is the same as its .part file" with scenarios {
  entities = bulging_polygon("1 1, 5 1, 5 3, 1 3")
    + groups("0 ARC, 10 2, 20 1.5, 40 0.125, 50 30, 51 210")
    + groups("0 ARC, 10 2, 20 1.5, 40 0.125, 50 210, 51 30")
    + groups("0 LINE, 8 Bend_Up, 10 3, 20 1, 11 3, 21 3, 0 TEXT, 8 0, 10 1, 20 4, 40 2, 1 LID")
  text = section("HEADER", groups("9 $INSUNITS, 70 1")) + dxf_of(entities)
  on_machine(() => {
    write_file("before.part", polygon("0 0, 101.6 0, 101.6 50.8, 0 50.8") + "hole 25.4 12.7 6.35")
    write_file("after.DXF", text.replace("\n", "\r\n"))
    expect run_command("compare before.part after.DXF") == CommandResult { stdout: "same\n" }
  })
}

test "a hole that's an ARC of a hair over a whole turn is compared as a hole" with scenarios {
  outline = dxf_rectangle(100, 50)
  before = dxf_of(outline + groups("0 ARC, 8 0, 10 20, 20 10, 40 1.5, 50 0, 51 360.00001"))
  after = dxf_of(outline + groups("0 ARC, 8 0, 10 25, 20 10, 40 1.5, 50 0, 51 360.00001"))
  lid_with_arc = dxf_of(outline + groups("0 ARC, 8 0, 10 20, 20 10, 40 3, 50 90, 51 450.0009"))
  on_machine(() => {
    expect compared(before, after, ".dxf") == CommandResult {
      exit_code: 1,
      stdout: "changed\n- the 3 mm hole at (20, 10) moved to (25, 10)\n",
    }

    expect compared(dxf_of(dxf_lid), lid_with_arc, ".dxf") == CommandResult { stdout: "same\n" }
  })
}

test "an etched part with a round corner and a slot may be redrawn, but not mirrored"
    with scenarios {
  outer = bulging_polygon("0 0, 100 0, 100 40 0.414213562373, 90 50, 0 50")
  slot = bulging_polygon("20 16, 50 16 1, 50 24, 20 24 1")
  etching = groups("0 TEXT, 8 ETCH, 10 60, 20 30, 40 2, 1 A1")
  redrawn = groups("""
    0 ARC, 10 160, 20 90, 40 10, 50 135, 51 180,
    0 LINE, 10 200, 20 0, 11 200, 21 100, 0 LINE, 10 160, 20 100, 11 200, 21 100,
    0 ARC, 10 160, 20 90, 40 10, 50 90, 51 135,
    0 LINE, 10 150, 20 90, 11 150, 21 0, 0 LINE, 10 150, 20 0, 11 200, 21 0,
    0 POLYLINE, 66 1, 10 0, 20 0, 70 1, 0 VERTEX, 10 176, 20 20,
    0 VERTEX, 10 176, 20 50, 42 -0.414213562373, 0 VERTEX, 10 180, 20 54, 42 -0.414213562373,
    0 VERTEX, 10 184, 20 50, 0 VERTEX, 10 184, 20 20, 42 -1, 0 SEQEND,
    0 LINE, 8 marking, 10 170, 20 60, 11 170, 21 70
    """)
  flip = groups("210 0, 220 0, 230 -1")
  original = dxf_of(outer + slot + etching)
  on_machine(() => {
    expect compared(original, dxf_of(redrawn), ".dxf") == CommandResult { stdout: "same\n" }
    expect compared(original, dxf_of(outer + flip + slot + flip + etching), ".dxf")
      == CommandResult {
        exit_code: 1,
        stdout: "changed\n- it's a mirror image, so the marked face would be on the wrong side\n",
      }
  })
}
