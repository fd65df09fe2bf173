// Reads a cutting job, and decides whether to hold it. Only a job's `cut` lines matter here, and
// the others belong to whatever runs the machine:
//
//     material 2 mm steel
//     cut 4 left bracket   # a count, and a part's name
import system
import unicode
import ./formats

// A job is unclear if we can't tell which parts it uses. That case says why.
pub type Job = cuts(names: List<Text>) | unclear(Text)

// The names that have had a good export. On a cut line, a # outside them starts a comment. A job
// can't show the blanks around a name, so they're listed without those.
pub type KnownNames { by_spelling: Map<Text, List<Text>>, max_size: Int }

pub fn KnownNames.new(names: [Text]) -> KnownNames {
  KnownNames {
    by_spelling: names.group_by(name => copy trimmed(name)),
    max_size: names.map(name => name.size).max() else 0,
  }
}

// Returns the longest names that `text` starts with, and follows with at most an export's ending
// and a comment.
fn KnownNames.longest_in(self, text: Str) -> List<Text>? {
  for end in reverse 0..=text.size {
    if end < text.size and text[end] != '#' { continue }

    written = trimmed(text[..end])
    if written.is_empty() { break }

    for spelling in [written, without_ending(written)] {
      // Without the test of size, a long row of #s would take quadratic time to look up.
      if spelling.size <= @max_size and @by_spelling.get(spelling) is some(names) { return names }
    }
  }

  none
}

const line_ends = ascii_set("\r\n")

pub fn parse(bytes: [u8], known: KnownNames) -> Job {
  // Parts are named by their files, so bytes that aren't UTF-8 have to be read as in a file name.
  text = system.decode_file_name(bytes)
  var names = List<Text>()
  for index, line in text.replace("\r\n", "\n").split_in(line_ends) {
    (keyword, rest) = first_word(line)
    if not keyword.equals_no_case_ascii("cut") { continue }

    (count, after_count) = first_word(rest)
    if count.parse_digits(10) is not none and part_names(after_count, known) is some(meant) {
      names.extend(meant)
    } else {
      return :unclear("line {index + 1} isn't 'cut COUNT PART'")
    }
  }

  if names.is_empty() { :unclear("it has no 'cut COUNT PART' line") } else { :cuts(names) }
}

fn part_names(text: Str, known: KnownNames) -> List<Text>? {
  if known.longest_in(text) is some(names) { return names }

  written = trimmed(text.cut('#').0)
  if written.is_empty() { none } else { [without_ending(written)] }
}

fn without_ending(written: Str) -> Str { trimmed(formats.split_ending(written)?.0 else written) }

// Whatever can't be seen, such as a no-break space or a byte order mark.
fn is_blank(c: Char) -> Bool { c.is_space() or unicode.is_default_ignorable(c) }

fn trimmed(text: Str) -> Str { unicode.trim_where(text, is_blank) }

fn first_word(line: Str) -> (Str, Str) {
  (word, rest) = unicode.split_prefix_where(trimmed(line), c => not is_blank(c))
  (word, trimmed(rest))
}

// Returns the job's names that have never had a good export. An unclear job has none.
pub fn Job.unknown_names(self, known: KnownNames) -> Set<Text> {
  :cuts(names) = self else return Set()
  Set.of(names).filter(name => not known.by_spelling.has(trimmed(name)))
}

pub spec fn Job.is_affected(self, reasons: Map<Text, Text>) -> Bool {
  match self {
    :cuts(names) => any name in names { reasons.has(name) }
    :unclear(_) => not reasons.is_empty()
  }
}

// Returns the description to hold this job with, or none if it stays in the queue. `reasons` has an
// entry for each changed part. An unclear job is held for any of them, since that's cheaper than a
// scrapped sheet.
pub fn Job.reason_to_hold(self, reasons: Map<Text, Text>) -> Text? {
  claim (result is not none) == @is_affected(reasons)

  match self {
    :cuts(names) => {
      if not names.any(name => reasons.has(name)) { return none }
      Set.of(names).filter_map(name => reasons.get(name).map(reason => copy reason)).join("")
    }
    :unclear(why) => {
      if reasons.is_empty() { return none }
      "This job may use a changed part. We can't tell, because {why}.\n" + reasons.values().join("")
    }
  }
}
