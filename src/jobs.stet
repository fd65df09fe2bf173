// Reads a cutting job, and decides whether to hold it. Only a job's `cut` lines matter here, and
// the others belong to whatever runs the machine:
//
//     material 2 mm steel
//     cut 4 left bracket   # a count, and a part's name
import system
import unicode
import ./formats

// A job is unclear if we can't tell which parts it uses. That case says why.
pub type Job = cuts(names: List<Text>) | unclear(Text)

// The names that have had a good export. On a cut line, a # outside them starts a comment. A job
// can't show which blanks a name has, so they're listed by how they look.
pub type KnownNames { by_look: Map<Text, List<Text>>, max_size: Int }

pub fn KnownNames.new(names: [Text]) -> KnownNames {
  KnownNames {
    by_look: names.group_by(name => look_of(name)),
    max_size: names.map(name => name.size).max() else 0,
  }
}

const max_blank_size = 4  // in bytes

// Returns the longest names that `text` starts with, and follows with at most an export's ending
// and a comment. If those only fit by taking one blank for another, a shorter name may be meant, as
// in "lid<tab>#2". So the longest that fit as they're written are returned too.
fn KnownNames.longest_in(self, text: Str) -> List<Text>? {
  var longest: List<Text>? = none
  for end in reverse 0..=text.size {
    if end < text.size and text[end] != '#' { continue }

    written = trimmed(text[..end])
    if written.is_empty() { break }

    for spelling in [written, without_ending(written)] {
      // Without the test of size, a long row of #s would take quadratic time to look up.
      if spelling.size > max_blank_size * @max_size { continue }

      names = @by_look.get(look_of(spelling)) else continue
      as_written = names.filter(name => trimmed(name) == spelling)
      if not as_written.is_empty() { return longest.map(longer => longer + as_written) else names }
      if longest is none { longest = names }
    }
  }

  longest
}

const line_ends = ascii_set("\r\n")

pub fn parse(bytes: [u8], known: KnownNames) -> Job {
  // Parts are named by their files, so bytes that aren't UTF-8 have to be read as in a file name.
  text = system.decode_file_name(bytes)
  var names = List<Text>()
  for index, line in text.replace("\r\n", "\n").split_in(line_ends) {
    (keyword, rest) = first_word(line)
    if not keyword.equals_no_case_ascii("cut") { continue }

    (count, after_count) = first_word(rest)
    if count.parse_digits(10) is not none and part_names(after_count, known) is some(meant) {
      names.extend(meant)
    } else {
      return :unclear("line {index + 1} isn't 'cut COUNT PART'")
    }
  }

  if names.is_empty() { :unclear("it has no 'cut COUNT PART' line") } else { :cuts(names) }
}

fn part_names(text: Str, known: KnownNames) -> List<Text>? {
  if known.longest_in(text) is some(names) { return names }

  written = trimmed(text.cut('#').0)
  if written.is_empty() { none } else { [look_of(without_ending(written))] }
}

fn without_ending(written: Str) -> Str { trimmed(formats.split_ending(written)?.0 else written) }

const latin1_no_break_space = '\u{10fea0}'  // what `decode_file_name` makes of a lone byte A0

// Whatever can't be seen, such as a no-break space, a byte order mark or a Ctrl-Z.
fn is_blank(c: Char) -> Bool {
  c.is_space()
    or unicode.category(c) is :control
    or unicode.is_default_ignorable(c)
    or c == latin1_no_break_space
}

// Returns the name with a space for each blank inside it, and none at its ends.
fn look_of(name: Str) -> Text {
  var look = ""
  for c in trimmed(name).chars {
    look.push_char(if is_blank(c) { ' ' } else { c })
  }

  look
}

fn trimmed(text: Str) -> Str { unicode.trim_where(text, is_blank) }

fn first_word(line: Str) -> (Str, Str) {
  (word, rest) = unicode.split_prefix_where(trimmed(line), c => not is_blank(c))
  (word, trimmed(rest))
}

// Returns the job's names that have never had a good export. An unclear job has none.
pub fn Job.unknown_names(self, known: KnownNames) -> Set<Text> {
  :cuts(names) = self else return Set()
  Set.of(names).filter(name => not known.by_look.has(look_of(name)))
}

pub spec fn Job.is_affected(self, reasons: Map<Text, Text>) -> Bool {
  match self {
    :cuts(names) => any name in names { reasons.has(name) }
    :unclear(_) => not reasons.is_empty()
  }
}

// Returns the description to hold this job with, or none if it stays in the queue. `reasons` has an
// entry for each changed part. An unclear job is held for any of them, since that's cheaper than a
// scrapped sheet.
pub fn Job.reason_to_hold(self, reasons: Map<Text, Text>) -> Text? {
  claim (result is not none) == @is_affected(reasons)

  match self {
    :cuts(names) => {
      if not names.any(name => reasons.has(name)) { return none }
      Set.of(names).filter_map(name => reasons.get(name).map(reason => copy reason)).join("")
    }
    :unclear(why) => {
      if reasons.is_empty() { return none }
      "This job may use a changed part. We can't tell, because {why}.\n" + reasons.values().join("")
    }
  }
}
