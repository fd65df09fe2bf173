// Takes a text DXF apart into its sections and records, and makes sure that all of it is there.
//
// The file is a series of groups, each of which is a line with a code and a line with a value. A
// group with code 0 starts a record, and says what kind it is. Only ASCII matters to us, so the
// code page doesn't.

// `line` is the number of the line that has the value.
pub data Group { code: Int, value: Str, line: Int }

pub data Record { kind: Str, line: Int, groups: List<Group> = [] }

pub data Sections { header: List<Group> = [], entities: List<Record> = [] }

pub type Damage =
  | binary
  | no_eof
  | bad_code(line: Int)
  | unended_section(line: Int)
  | bad_number(line: Int)
  | missing_group(kind: Text, line: Int, code: Int)
  | repeated_group(line: Int, code: Int)

pub Damage is Shown {
  fn text(self) -> Text {
    match self {
      :binary => "it's a binary DXF, and only text DXF can be read"
      :no_eof => "it lacks its closing EOF, so it may have been cut short"
      :bad_code(line) => "line {line}: expected a DXF group code"
      :unended_section(line) => "line {line}: this SECTION has no ENDSEC"
      :bad_number(line) => "line {line}: expected a number"
      :missing_group(kind, line, code) => "line {line}: this {kind} lacks group {code}"
      :repeated_group(line, code) => "line {line}: group {code} is repeated"
    }
  }
}

const comment_code = 999

// DOS programs put a Ctrl-Z after the last line.
const padding = ascii_set(" \t\r\u{1a}")

// One of the groups is the one that closes a DXF.
pub spec fn has_eof(lines: [Str]) -> Bool {
  any i in 0..lines.size / 2 {
    lines[2 * i].trim().to_int() == 0 and lines[2 * i + 1].trim_chars(padding) == "EOF"
  }
}

pub fn parse(text: Str) -> Sections {
  claim if succeeds { has_eof(text.trim_prefix("\u{feff}").lines()) }

  if text.starts_with("AutoCAD Binary DXF") { fail Damage.binary }

  var sections = Sections {}, open: Record? = none
  for record in take records(text.trim_prefix("\u{feff}").lines()) {
    if record.kind == "SECTION" {
      if open is some(section) { fail Damage.unended_section(section.line) }
      if record.text(2) == "HEADER" { sections.header.extend(record.groups) }
      open = record
    } else if record.kind == "ENDSEC" {
      open = none
    } else if open is some(section) and section.text(2) == "ENTITIES" {
      sections.entities.push(record)
    }
  }

  if open is some(section) { fail Damage.unended_section(section.line) }
  sections
}

// Returns the records that come before the EOF.
fn records(lines: [Str]) -> List<Record> {
  claim if succeeds { has_eof(lines) }

  var found = List<Record>()
  for i in 0..lines.size / 2 {
    (value, line) = (lines[2 * i + 1].trim_chars(padding), 2 * i + 2)
    code = lines[2 * i].trim().to_int() else {
      is_whole = lines.any(other => other.trim_chars(padding) == "EOF")
      fail if is_whole { Damage.bad_code(line - 1) } else { Damage.no_eof }
    }

    if code == 0 and value == "EOF" { return found }

    if code == 0 {
      found.push(Record { kind: value, line })
    } else if code != comment_code and not found.is_empty() {
      found[found.size - 1].groups.push(Group { code, value, line })
    }
  }

  fail Damage.no_eof
}

pub fn Record.text(self, code: Int) -> Str? {
  @groups.first_where(group => group.code == code)?.value
}

// Of two values for one number, we couldn't tell which is meant.
fn Record.only(self, code: Int) -> Group? {
  first = try @groups.find_where(group => group.code == code)
  if @groups[first + 1..].first_where(group => group.code == code) is some(second) {
    fail Damage.repeated_group(second.line, code)
  }

  @groups[first]
}

pub fn Record.required(self, code: Int) -> Group {
  @only(code) else fail Damage.missing_group(@kind, @line, code)
}

pub fn Record.integer(self, code: Int) -> Int? { (try @only(code)).integer() }
pub fn Record.number(self, code: Int) -> F64? { (try @only(code)).number() }

pub fn Group.integer(self) -> Int { @value.to_int() else fail Damage.bad_number(@line) }
pub fn Group.number(self) -> F64 { @value.to_float() else fail Damage.bad_number(@line) }
