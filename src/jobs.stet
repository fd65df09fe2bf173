// Reads a cutting job, and decides whether to hold it. Only a job's `cut` lines matter here, and
// the others belong to whatever runs the machine:
//
//     material 2 mm steel
//     cut 4 left bracket   # a count, and a part's name
import system

// A job is unclear if we can't tell which parts it uses. That case says why.
pub type Job = cuts(names: List<Text>) | unclear(Text)

pub fn parse(bytes: [u8]) -> Job {
  // Parts are named by their files, so bytes that aren't UTF-8 have to be read as in a file name.
  text = system.decode_file_name(bytes.strip_prefix("\u{feff}") else bytes)
  var names = List<Text>()
  for index, line in text.lines() {
    (keyword, rest) = first_word(line)
    if not keyword.equals_no_case_ascii("cut") { continue }

    (count, name) = first_word(rest.cut_text(" # ").0)
    if count.parse_digits(10) is none or name.is_empty() {
      return :unclear("line {index + 1} isn't 'cut COUNT PART'")
    }

    names.push(name.trim_suffix(".part"))
  }

  if names.is_empty() { :unclear("it has no 'cut COUNT PART' line") } else { :cuts(names) }
}

const blank = ascii_set(" \t")

fn first_word(line: Str) -> (Str, Str) {
  text = line.trim()
  end = text.find_in(blank) else text.size
  (text[..end], text[end..].trim())
}

// Returns the description to hold this job with, or none if it stays in the queue. `reasons` has an
// entry for each changed part. An unclear job is held for any of them, since that's cheaper than a
// scrapped sheet.
pub fn Job.reason_to_hold(self, reasons: Map<Text, Text>) -> Text? {
  claim (result is not none) == match self {
    :cuts(names) => any name in names { reasons.has(name) }
    :unclear(_) => not reasons.is_empty()
  }

  match self {
    :cuts(names) => {
      if not names.any(name => reasons.has(name)) { return none }
      Set.of(names).filter_map(name => reasons.get(name).map(reason => copy reason)).join("")
    }
    :unclear(why) => {
      if reasons.is_empty() { return none }
      "This job may use a changed part. We can't tell, because {why}.\n" + reasons.values().join("")
    }
  }
}
