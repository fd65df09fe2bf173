// Flags the names of a changed part, each with the description that its jobs are to be held with.
part of catalog

// A name may have been pending already, so this says where the current review's part of its
// description starts.
data Flag { text_start: Int }

// Hundreds of parts may share hundreds of old names. Once a review has added this many bytes to the
// description for one of those, it only says that there's more.
const long_description = 10_000
const more_changes = "Other parts that may have had this name have changed too.\n"

// `current_name` is what the part is called from now on.
fn Catalog.add_pending(edit self, name: Str, current_name: Str, sentences: [Text]) {
  claim every used, _ in @pending { (old @pending).has(used) or @names.goes_by(name, used) }
  claim @pending.has(name)
  claim every former: Text {
    if @names.has_had(name, former) { @pending.has(former) }
  }

  claim every used, _ in old @pending { @pending.has(used) }

  bullets = differences.bullets(sentences)
  for used in @names.all_for(name) {
    edit reason = @pending.get_or_insert(used, "")
    flag = @just_flagged.get_or_insert(used, Flag { text_start: reason.size })
    if used == name or reason.size - flag.text_start < long_description {
      subject = if used == current_name { copy used } else { "{used}, now called {current_name}," }
      reason.add("{subject} changed:\n{bullets}")
    } else if not reason.ends_with(more_changes) {
      reason.add(more_changes)
    }
  }
}

pub fn Catalog.clear_pending(edit self) {
  if not @pending.is_empty() { @notice = @notice +% 1 }  // It only has to differ from the last.
  @pending.clear()
}
