// Which part a job means, whatever comment or blanks are beside its name.
import server/scenarios { read_file, run_command, write_file }
import ../main {
  enqueue, enqueue_lines, expect_check_to_print, export, files_in, in_shop, on_machine, unexport,
}
import ../samples { base, broken, lid_with_hole_at, plate, polygon, tray_with_hole_at }

// Names and cut lines are made of the same few pieces, so that they often overlap.
table Piece | text: Str {
  word      | "x"
  hash      | "#"
  spaced    | " # "
  numbered  | " #2"
  space     | " "
  tab       | "\t"
  extension | ".part"
  dxf       | ".Dxf"
}

type Pieces = List<Piece> where it.size <= 3
type Several = List<Pieces> where it.size <= 4

fn spelled(pieces: Pieces) -> Text { pieces.map(piece => piece.text).join("") }

// The part that fits is the longest that's followed by no more than an ending and a comment. A
// job can't show the blanks around a name, so parts that differ only in those all fit.
fn longest_fitting(written: Str, parts: [Text], tab: Str) -> List<Text> {
  line = written.replace("\t", tab)
  fitting = parts.filter(part => {
    name = part.replace("\t", tab)
    line.trim().strip_prefix(name.trim()) is some(rest)
      and rest.cut('#').0.trim() is "" | ".part" | ".Dxf"
  })

  longest = fitting.map(part => part.trim().size).max()
  fitting.filter(part => part.trim().size == longest)
}

// A tab counts as a space, and a name that fits without that is meant all the same.
fn parts_meant(written: Str, parts: [Text]) -> List<Text> {
  longest_fitting(written, parts, " ") + longest_fitting(written, parts, "\t")
}

test "a comment may follow a part's name, and a name may have a # in it" with scenarios {
  on_machine(() => {
    export("lid", lid_with_hole_at(20))
    export("lid #2", base)
    _ = run_command("check shop")
    enqueue_lines([
      ("a", "cut 4 lid #rush"),
      ("b", "cut 4 lid# rush"),
      ("c", "cut 4 lid #"),
      ("d", "cut 4 lid\t# rush"),
      ("e", "cut 4 lid.part #3"),
      ("f", "cut 1 lid #2 # rush"),
      ("g", "cut 1 lid #2#rush"),
      ("h", "cut 1 lid #2"),
    ])

    export("lid", lid_with_hole_at(25))
    expect_check_to_print([
      "lid changed:",
      "- the 6 mm hole at (20, 10) moved to (25, 10)",
      "held a.job: see hold/a.txt",
      "held b.job: see hold/b.txt",
      "held c.job: see hold/c.txt",
      "held d.job: see hold/d.txt",
      "held e.job: see hold/e.txt",
    ])

    export("lid #2", "{base}hole 35 35 6\n")
    expect_check_to_print([
      "lid #2 changed:",
      "- a 6 mm hole was added at (35, 35)",
      "held f.job: see hold/f.txt",
      "held g.job: see hold/g.txt",
      "held h.job: see hold/h.txt",
    ])
  })
}

test "a name with a # counts from its first good export, and even after a rename" with scenarios {
  in_shop(() => {
    enqueue("d", "lid #2")
    export("lid #2", broken)
    export("lid", lid_with_hole_at(20))
    expect run_command("check shop").stdout.contains("held d.job")

    enqueue("e", "lid #2")
    export("lid #2", base)
    export("lid", plate)
    expect run_command("check shop").exit_code == 0 and files_in("queue") == "b.job e.job"

    unexport("lid #2")
    export("cover", "{base}hole 35 35 6\n")
    expect run_command("check shop").exit_code == 0 and files_in("queue") == "b.job"
  })
}

test "a job is held when its part's file has a blank at either end of its name" with scenarios {
  name = each("cover ", " cover")
  in_shop(() => {
    export(name, base)
    enqueue("d", name)
    _ = run_command("check shop")
    export(name, "{base}hole 35 35 6\n")
    expect run_command("check shop").exit_code == 0 and files_in("hold") == "d.job d.txt"
  })
}

test "a character that can't be seen doesn't hide a job's part" with scenarios {
  outline = polygon("0 0, 60 0, 60 40, 0 40")
  on_machine(() => {
    export("left bracket", "{outline}hole 20 10 6\n")
    export("lid", lid_with_hole_at(20))
    export("tray", tray_with_hole_at(20))
    for (job, text) in [
      ("a", "cut 1 tray\r\n\u{1a}cut 1 lid\r\n"),
      ("b", "cut 1 lid\u{1a}"),
      ("c", "cut 1 lid\u{0}\n"),
      ("d", "cut 1 left\u{a0}bracket\n"),
      ("e", "cut 1 left\tbracket.part # rush\n"),
      ("f", "\u{1a}cut 1 tray\u{1a}"),
    ] {
      write_file("shop/queue/{job}.job", text)
    }

    expect_check_to_print(["left bracket is new", "lid is new", "tray is new"])

    export("left bracket", "{outline}hole 25 10 6\n")
    export("lid", lid_with_hole_at(25))
    moved = "- the 6 mm hole at (20, 10) moved to (25, 10)"
    held = ["a", "b", "c", "d", "e"].map(job => "held {job}.job: see hold/{job}.txt").join("\n")
    expect_check_to_print(["left bracket changed:", moved, "lid changed:", moved, held])
  })
}

test "a job is held just when the part that's meant changes, whatever follows its name" (
  name_endings: Several,
  line_endings: Several,
  is_indented: Bool,
) with scenarios {
  var parts: List<Text> = [if is_indented { " lid" } else { "lid" }]
  for ending in name_endings { parts.push_unique("lid{spelled(ending)}") }

  written = parts.flat_map(part => ([[]] + line_endings).map(ending => "{part}{spelled(ending)}"))
  on_machine(() => {
    for part in parts { export(part, plate) }
    _ = run_command("check shop")
    for changed in parts {
      for job, name in written { enqueue("{job}", name) }
      export(changed, lid_with_hole_at(20))
      expect run_command("check shop").exit_code == 0
      for job, name in written {
        is_held = read_file("shop/queue/{job}.job") is none
        expect (name, is_held) == (name, parts_meant(name, parts).has(changed))
      }
    }
  })
}
