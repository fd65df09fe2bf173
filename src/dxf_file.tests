import ./samples { dxf_of, groups, section }

const whole = groups("999 made by hand")
  + section("HEADER", groups("9 $INSUNITS, 70 4"))
  + section("BLOCKS", groups("0 BLOCK, 0 SPLINE, 0 ENDBLK"))
  + dxf_of(groups("0 TEXT, 1 EOF, 3, 999 EOF, 0 CIRCLE, 40 1.5"))

test "the header and the entities are found, with either line ending and any padding" {
  text = each(
    copy whole,
    "\u{feff}{whole}",
    whole.replace("\n", "\r\n  "),
    "{whole.trim()}\u{1a}",
    "{whole}what an earlier, longer file left",
  )

  sections = parse(text)
  expect sections.header.map(group => group.value) == ["HEADER", "$INSUNITS", "4"]
  expect sections.entities.map(entity => (entity.kind, entity.line, entity.groups.size))
    == [("TEXT", 30, 2), ("CIRCLE", 38, 1)]
  expect sections.entities[1].number(40) == 1.5
}

test "a file that's cut short anywhere lacks its EOF" {
  text = whole.replace("\n", each("\n", "\r\n", "\r\n  ")).trim()
  for size in 0..text.size { expect parse(text[..size]) fails :no_eof }
}

test "a binary or damaged file is refused" {
  expect parse("AutoCAD Binary DXF\r\n\u{1a}\u{0}") fails :binary
  expect parse(dxf_of("0\nTEXT\n1\ntwo\nlines\n")) fails :bad_code(9)
  expect parse(groups("0 SECTION, 2 ENTITIES, 0 CIRCLE, 0 EOF")) fails :unended_section(2)
  expect parse(groups("0 SECTION, 2 ENTITIES") + dxf_of("")) fails :unended_section(2)
}

test "a number has to be there once" {
  text = dxf_of(groups("0 CIRCLE, 10 1, 10 2, 40 nan"))
  circle = parse(text).entities[0]
  expect circle.number(10) fails :repeated_group(10, 10)
  expect circle.number(20) is none
  expect circle.required(20) fails :missing_group("CIRCLE", 6, 20)
  expect circle.number(40) fails :bad_number(12)
}
