import ./drawing

fn is_traced_by(pieces: Str, line: Str) -> Bool {
  traces(drawing.parse(pieces).lines, drawing.parse(line).lines[0])
}

test "pieces trace a line in any order, and may overlap it and each other" {
  expect is_traced_by("line 6 2 9 3\nline 0 0 3 1\nline 3 1 6 2", "line 0 0 9 3")
  expect is_traced_by("line 0 -5 0 7\nline 0 1 0 2\nline 0 6 0 20", "line 0 0 0 9")
  expect is_traced_by("line -1e9 -1e9 7 7\nline 7 7 1e9 1e9", "line -1e9 -1e9 1e9 1e9")
}

test "a gap or a bend of a nanometer is left for the tolerance to judge" {
  expect not is_traced_by("line 0 0 4 0\nline 4.000001 0 9 0", "line 0 0 9 0")
  expect not is_traced_by("line 0 0 4 0.000001\nline 4 0.000001 9 0", "line 0 0 9 0")
  expect not is_traced_by("line 0 0 8.999999 0", "line 0 0 9 0")
}
