// Remembers the exports that have gone and may yet come back as they were. That's no arrival, so it
// mustn't change which part is taken for which.
import json { Json }
import ./names { Names }

// The older names that an heir only has because it was taken for these absent parts.
pub data Loan { heir: Text, parts: Set<Text>, names: Set<Text> }

pub data Absences {
  turns: Map<Text, Int> = Map(),  // Parts that went in the same pass have the same, from 1 up.
  loans: List<Loan> = [],
}

pub Absences is Json

pub fn Absences.begin(edit self, parts: [Text]) {
  turn = (@turns.values().max() else 0) + 1
  for part in parts { @turns[part] = turn }
}

// Returns true if this name is only coming back, and was still there after the part had gone. The
// part wasn't taken for it then, and it's no better evidence now.
pub fn Absences.has_outlasted(self, name: Str, part: Str) -> Bool {
  @turns.get(name) is some(turn) and turn > (@turns.get(part) else 0)
}

// Ends these absences, and returns the loans whose parts are now all back.
pub fn Absences.end(edit self, back: Set<Text>, names: Names) -> List<Loan> {
  @turns.retain((part, _) => not back.has(part))
  for edit loan in @loans {
    loan.parts.remove_all(back)
    loan.names.retain_all(names.entries[loan.heir].former_names)
  }

  repaid = @loans.filter(loan => loan.parts.is_empty())
  @loans.retain(loan => not loan.parts.is_empty() and not loan.names.is_empty())
  repaid
}

// From now on these parts can only come back as new arrivals, and their heirs keep their names.
pub fn Absences.give_up(edit self, parts: Set<Text>) {
  @turns.retain((part, _) => not parts.has(part))
  @loans.retain(loan => not loan.parts.has_any(parts))
}

pub spec fn Absences.mentions(self, name: Text) -> Bool {
  @turns.has(name) or any loan in @loans {
    loan.heir == name or loan.parts.has(name) or loan.names.has(name)
  }
}

pub fn Absences.keep_only(edit self, known: Set<Text>) {
  claim every name: Text {
    if @mentions(name) { known.has(name) }
  }

  @turns.retain((part, _) => known.has(part))
  for edit loan in @loans {
    loan.parts.retain(part => known.has(part))
    loan.names.retain(name => known.has(name))
  }

  @loans.retain(
    loan => known.has(loan.heir) and not loan.parts.is_empty() and not loan.names.is_empty()
  )
}
