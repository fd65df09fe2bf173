test "reads lines, holes and the mark, around comments and Windows line ends" {
  text = "\u{feff}# a plate\r\nmarked\r\n\r\n  line 0 -1.5\t1e2 .25 # top\r\nhole 1 2 6.5"
  expect parse(text) == Drawing {
    lines: [Line { from: Point { x: 0, y: -1_500_000 }, to: Point { x: 100_000_000, y: 250_000 } }],
    holes: [Hole { center: Point { x: 1_000_000, y: 2_000_000 }, diameter: 6_500_000 }],
    is_marked: true,
  }
}

test "the noise in an exporter's floats is rounded away" {
  expect parse_length("9.999999999999998") == 10_000_000
  expect parse_length("-6.1e-17") == 0
}

test "every nanometer in range is read exactly" (whole: u32, fraction: u32) {
  (millimeters, nanometers) = (Int(whole) % 1_000_000_000, Int(fraction) % 1_000_000)
  expect parse_length("{millimeters}.{nanometers.zero_pad(6)}")
    == millimeters * 1_000_000 + nanometers
}

test "a mistake is reported with its line" {
  expect parse("marked\narc 0 0 5 0 90") fails BadLine { number: 2, mistake: :unknown_item }
  expect parse("line 0 0 1") fails BadLine { number: 1, mistake: :unknown_item }
  expect parse("line 0 0 1 1,5") fails BadLine { number: 1, mistake: :not_a_number }
  expect parse("line 0 0 1 nan") fails BadLine { number: 1, mistake: :not_a_number }
  expect parse("line 0 0 1 -1000000000.1") fails BadLine { number: 1, mistake: :out_of_range }
  expect parse("line 0 0 1 1e308") fails BadLine { number: 1, mistake: :out_of_range }
  expect parse("hole 0 0 0") fails BadLine { number: 1, mistake: :empty_hole }
}

test "no text makes the reader panic" (text: Text) {
  _ = parse(text) catch _ {}
}
