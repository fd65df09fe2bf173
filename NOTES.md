# Notes

## Open questions
- **What do the shop's files look like?** SPEC.md gives no formats, so parts and jobs are plain
  text of our own, with straight lines and round holes only.
- **How close is the same?** Exporters round their numbers, so we allow 0.005 mm. That suits
  exports with three or more decimals, and a change of 0.01 mm still counts.
- **Which version was a job made for?** Jobs don't say. We hold those that are in the queue when a
  change is found, and take any that come later to be meant for the new version.
- **Should a job be held when its part's export is refused or deleted?** We leave it in the queue
  and print a line, since the last good version still stands.
- **Should a job that we can't read be held?** We hold it when any part changes, although rule 6
  might be broken by that, since a scrapped sheet costs more than a needless hold.
- **How much evidence makes a rename?** The old export has to be gone, so if it's left in the folder
  the new name is a separate part. A part that's changed and given a new name is only recognized if
  it keeps its outer outline, and no part has had that name. A draft that's copied over another
  part's export, and removed in a later pass, isn't followed there.
- **Which twin is which?** A left and a right hand have one outline, and often one shape, so the
  files can't always say. Where a change may be behind it, we hold the jobs of both. But a part is
  still taken for its twin, and its jobs aren't held, in two cases. One is when it's renamed and
  changed to just the shape that the twin has left behind. The other is when it's missing or is
  renamed back while a twin arrives, or has first been exported later. And once both hands have been
  renamed and changed in one pass, each has the other's old names, so renaming them back holds their
  jobs if their shapes differ, despite rule 7. That goes for any number of parts of one outline.
- **What if two old names come back at once, and only one has the part's shape?** We take both to
  fit, so the jobs of all its names are held. From then on the two are separate parts.
- **What if two parts inherited the old name, and only one is gone?** That one is renamed back, and
  the one that's still exported stays a separate part.

## Rules that must always hold
1. Shifting a part, turning it by quarter turns, reordering its lines or splitting a straight edge
   never counts as a change.
2. A part whose outline or holes really differ is never taken for the same part.
3. A mirrored part with a marked face counts as different, unless the shapes coincide.
4. An outline that doesn't close never replaces a good one.
5. Every queued job that uses a changed part ends up in the hold folder with a description of the
   difference, under whichever of the part's names it was queued, whatever comment follows the name,
   and even if the watcher is killed or the power fails.
6. A job whose parts haven't changed stays in the queue, and no job is ever lost or overwritten.
7. A rename alone, forward or back, never holds a job.
8. A pause between an old export's going and its revision's arriving never loses a hold.
9. A queued job that names an unknown part gets a warning, and is never held for that.

## Other rules
- The first good export of a part is its starting version, and holds nothing.
- Each export is compared with the last version that counted as a change, so small drifts add up.
- Two shapes are laid center on center, and the tolerance is a distance from there. So a hole and an
  edge that each move 0.004 mm, in opposite directions, can count as a change.
- Gaining or losing `marked` is a change.
- An export is refused if it has an item that we don't know, a number beyond 1,000,000,000 mm, no
  lines, a gap of over 0.005 mm, a point where more than two lines end, or an outline that encloses
  nothing. Repeated lines and lines of no length are ignored. Crossing outlines aren't looked for.
- The largest outline is the outer one, and the rest are described as cutouts.
- A description uses the new export's coordinates, and lists 20 differences of a kind before it
  counts the rest.
- When many parts share an old name, a pass describes their changes under it until that has taken
  10,000 bytes, and then only says that others have changed too. A part's own name always gets its
  change.
- Only files directly in exports/ and queue/ count, with names that end in `.part` or `.job` and
  don't start with a dot. Case matters. A link can't lead out of its own folder, even to
  elsewhere in the shop. A job that's a link to nothing is passed over.
- In a job, a part's name may have spaces. Those at its ends don't count, so `cut 1 lid` is for
  both "lid.part" and "lid .part". A name with a `#` counts from its first good export, and still
  does after it's gone or renamed.
- In a job, any character that can't be seen counts as a space, and a lone CR ends a line.
- The warnings of unknown parts come last in a pass, and never change its exit code. A job that's
  still being written, or whose parts can't be told, gets none. The watcher repeats one only after a
  pass has found the job mended or gone, and not just because it was open for a while.
- A part is renamed when its export is gone and a part that arrived after it has its shape. Jobs
  that use the old name are held when the new one changes, until the old name is exported again. If
  several parts fit, a change to any of them holds those jobs.
- A part that isn't found otherwise is also renamed if, in the pass in which it goes, another part
  changes to its shape, as when its export is moved over that one's.
- A part that goes as a new part with its outer outline arrives has been renamed and changed, unless
  another new part has kept its shape. A twin that was here already, or that's needed to stand for
  another part, only settles that if the new part is a copy of one that's still exported. The new
  part can't be one that's needed to stand for another.
- A part that's gone, and hasn't been found, counts as going again in any later pass in which a new
  name gets its first good export. "Is gone" is only said the first time.
- A part that's missing while a new name's export is refused or half written also goes again when
  that export is good, if it has meanwhile been taken for a part that may not be its own successor.
- While parts have too few successors to have one each, a part that arrives with the shape of any of
  them inherits its names too. In the pass in which such a part goes, it can also be renamed back.
- A part is renamed back when its export is gone, in this pass or an earlier one, and a name that it
  had before gets a good export, whatever its outline. That's compared with the part's last version,
  under whichever name. A difference, then or later, holds the jobs of all its names. If several
  names or parts fit, a difference from any of them does. Each name's first two are described,
  from among the first 20 parts that differ.
- A renamed part's old name only comes back with a good export.
- An old name is its own part if it comes back while the newer name is still exported, or when the
  part has been found unchanged under yet another name. A name that brings back some other missing
  part doesn't count as finding it. It's compared with the version that it was left with, and its
  changes also hold the jobs of the names that came before it.
- A held job's description gains any later changes, and stays behind when the job is released. Each
  entry has the number of its notice, which counts the shop's rounds of holds. Two entries with one
  number may tell of the same change.
- If the name is taken in hold/, the job becomes JOB.2.job, and so on.
- While a job is still being written or can't be moved, or a description can't be saved, the change
  stays pending and is tried again every 2 seconds. Until then, a job that's released or newly
  queued for that part is held too.
- The watcher makes a pass when the exports have been quiet for a second, at most 10 seconds after a
  change, and every minute in any case. It doesn't lock the queue, so a job can be cut meanwhile.
- A file that's open for writing isn't judged. Where Linux can't tell, as for another user's file,
  it's left for a second after its last change, or for up to a minute if we saw a write and no close.
- Holding comes before printing. In `watch` and `check`, lines are dropped if their reader has gone,
  or has kept us waiting for 5 seconds. `check` may then exit with 101 or 141.
- The shop's folder has to exist, and only one partwatch may use it at a time. A damaged
  catalog.json stops the program, and is never overwritten.
