const known = KnownNames.new(["plate", "plate #2", "rib # 3", "#4", "b.part"])

test "a job names its parts on cut lines, among lines of its own" {
  job =
    "\u{feff}cut 4 left bracket\r\ncutter 2\n# cut 1 lid\n  CUT\t1  plate #2 # urgent\ncut 2 a.part"
  expect parse(job, known) == :cuts(["left bracket", "plate #2", "a"])
}

test "a # starts a comment, unless it's in a known name" {
  (written, name) = each(
    ("plate #2.part# rush", "plate #2"),
    ("plate #22", "plate"),
    ("plate #2 is next", "plate"),
    ("plate#für", "plate"),
    ("rib # 3 # rush", "rib # 3"),
    ("#4", "#4"),
    ("b.part #", "b.part"),
    ("unknown.part #2", "unknown"),
    ("plate #2.DXF# rush", "plate #2"),
    ("b.part.dxf", "b.part"),
    ("unknown.Dxf #2", "unknown"),
  )

  expect parse("cut 1 {written}", known) == :cuts([name])
}

test "a name that isn't UTF-8 matches the file of that name" {
  expect parse(concat(["cut 1 t", [0xfc], "r"]), known)
    == :cuts([system.decode_file_name([0x74, 0xfc, 0x72])])
}

test "what can't be seen doesn't hide a cut line" {
  job = each(
    "cut 1 a\n\u{feff}cut 1 plate",  // two jobs from Windows, joined into one file
    "cut 1 a\rcut 1 plate\r",
    "cut 1 a\ncut\u{a0}1 plate",
    "cut 1 a\ncut 1 plate\u{a0}",
  )

  expect parse(job, known) == :cuts(["a", "plate"])
}

table Blank   | text: Str {
  space       | " "
  tab         | "\t"
  upright_tab | "\u{b}"
  no_break    | "\u{a0}"
  narrow      | "\u{202f}"
  wide        | "\u{3000}"
  order_mark  | "\u{feff}"
  no_width    | "\u{200b}"
}

table LineEnd | text: Str {
  unix        | "\n"
  windows     | "\r\n"
  old_mac     | "\r"
}

// The blanks before "cut", the count and the name, and after the name.
data Spacing { blanks: [List<Blank>; 4], is_known: Bool, end: LineEnd }

test "a job means what it looks like, however it's spaced" (lines: List<Spacing>) {
  var job = "cut 1 a\n", names: List<Text> = ["a"]
  for line in lines {
    [first, second, third, last] =
      line.blanks.map(run => run.map(blank => blank.text).join("")) else panic("there are four")
    name = if line.is_known { "plate #2" } else { "left rib" }
    job.add("{first}cut{second} 4 {third}{name}{last}{line.end.text}")
    names.push(name)
  }

  expect parse(job, known) == :cuts(names)
}

// Every control character but CR and LF, some blanks, and a Latin-1 no-break space.
fn unseen_characters() -> List<List<u8>> {
  ascii = List.filled_by(128, i => u8(i)).filter(byte => byte is 0..=9 | 11 | 12 | 14..=32 | 127)
  blanks = ["\u{a0}", "\u{ad}", "\u{2003}", "\u{200b}", "\u{2028}", "\u{feff}"]
  var all = ascii.map(byte => concat([[byte]])) + blanks.map(blank => copy blank.bytes)
  for i in 0..32 { all.push([0xc2, u8(0x80 + i)]) }
  all.push([0xa0])
  all
}

test "a character that can't be seen may stand for any space in a job" {
  unseen = unseen_characters()[each(0..unseen_characters().size)]
  parts = KnownNames.new(["a", "left rib", "left  rib", "lid #2"])
  job = "cut 1 a \n cut 2 left rib .part # x\r\n cut 3 left  rib \ncut 4 lid #2 \ncut 5 no such "
  expected = Job.cuts(["a", "left rib", "left  rib", "lid #2", "no such"])
  expect parse(job.bytes.replace(" ", unseen), parts) == expected
  for i, byte in job.bytes {
    if byte == ' ' {
      expect parse(concat([job[..i], unseen, job[i + 1..]]), parts) == expected
    }
  }
}

test "a line fits each part whose name has one blank where it has another" {
  spellings = unseen_characters().map(unseen => concat(["l", unseen, "rib"]))
  names = spellings.map(spelling => system.decode_file_name(spelling))
  written = spellings[each(0..spellings.size)]
  expect parse(concat(["cut 1 ", written]), KnownNames.new(names + ["lrib"])) == :cuts(names)
}

test "a name that fits as it's written is still meant when a longer one only looks the same" {
  expect parse("cut 1 plate\t#2", known) == :cuts(["plate #2", "plate"])
  expect parse("cut 1 plate #2\u{1a}", known) == :cuts(["plate #2"])
}

test "a byte A0 within a letter isn't a space" {
  expect parse("cut 1 voilà", KnownNames.new(["voil", "voilà"])) == :cuts(["voilà"])
}

test "a UTF-16 job is unclear" {
  (is_little_endian, has_mark) = (each(false, true), each(false, true))
  var job = List<u8>()
  for c in "{if has_mark { "\u{feff}" } else { "" }}cut 1 plate\r\ncut 2 rib\r\n".chars {
    if is_little_endian { job.put_le16(u16(Int(c))) } else { job.put_be16(u16(Int(c))) }
  }

  expect parse(job, known) is :unclear(_)
}

test "a job whose parts can't be told is unclear" {
  expect parse(
    "cut 1 a\n" + each("cut b", "cut left b", "cut 3", "cut", "cut 3 #rush", "cut 3# a"),
    known,
  ) == :unclear("line 2 isn't 'cut COUNT PART'")
  expect parse(each("", "a 4"), known) == :unclear("it has no 'cut COUNT PART' line")
}

test "a name is known whatever blanks its file has around it" {
  spaced = KnownNames.new([" lid", "rib ", "rib #2"])
  job = parse("cut 1 lid\ncut 1 rib.part\ncut 1 rib #2\ncut 1 lid 2 #3\ncut 1 lid 2.part", spaced)
  expect job.unknown_names(spaced).keys() == ["lid 2"]
}

test "no bytes make the reader panic" (bytes: List<u8>) { _ = parse(bytes, known) }

test "a job is held with each of its own changed parts, once" {
  reasons = Map<Text, Text>.of_pairs([("a", "A\n"), ("b", "B\n"), ("c", "C\n")])
  expect Job.cuts(["c", "d", "a", "c"]).reason_to_hold(reasons) == "C\nA\n"
  expect Job.cuts(["d", "aa"]).reason_to_hold(reasons) is none
  expect Job.unclear("so").reason_to_hold(reasons)
    == "This job may use a changed part. We can't tell, because so.\nA\nB\nC\n"
}
