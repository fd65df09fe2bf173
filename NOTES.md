# Notes

## Open questions
There are none.

## Rules that must always hold
The limits that these name are in README.md, under "What can lose or delay a hold".

1. Shifting a part, turning it by quarter turns, reordering its lines or splitting a straight edge
   never counts as a change. Nor does redrawing it in the other format, in inches, or with its arcs
   split, reversed or put in polylines. But an export may be refused for splits right at a sharp
   corner, and facets can count as a change, as README.md says.
2. Parts that differ are never taken for the same. They differ if an outline or a hole is off by
   more than the tolerance, give or take 0.0005 mm on curves, or if one is a marked part's mirror
   image and the shapes don't coincide. The exceptions are "A part takes its twin's shape", "A twin
   is newer", "Small drifts cross a rename", and what isn't read, such as a BEND layer.
3. An outline that doesn't close never replaces a good one. Nor does a DXF that's cut short, or has
   a cut that we can't read.
4. Every queued job that uses a changed part ends up in the hold folder with a description of the
   difference, under whichever of the part's names it was queued. The exceptions are the renames
   that aren't followed, the jobs that aren't guarded, a lost catalog, and a job that's queued after
   its part was forgotten. None of these loses a hold:
   - The watcher is killed, or the power fails.
   - A comment follows the name, or a character that can't be seen stands where a space could.
   - The exporter pauses between an old export's going and its revision's arriving. But the part may
     be found meanwhile, by "A twin is newer", or be tied to another new part, which holds its jobs
     at that time.
   - Exports are deleted and exported again unchanged, with nothing else changing meanwhile. That
     has the two exceptions that README.md gives.
5. No job is ever lost or overwritten.
6. A job whose parts haven't changed stays in the queue, unless its parts can't be told, its name
   may also mean a part that has changed, as a possible name may, or its part is gone and is tied to
   a new one of its outline. So a rename alone, forward or back, never holds a job. The exceptions
   are parts that share their old names, because they were renamed and changed together, and a part
   that's tied to another new one of its outline before its own new name arrives. Taking a deleted
   part's name, even a possible name, isn't a rename alone: it may change that part.
7. A queued job that names an unknown part gets a warning, unless it's still being written or its
   parts can't be told. It's never held for that name. What follows a known name and a `#` is a
   comment, though, even if it was once part of a name.
8. Only `forget` forgets, and a forgotten name leaves nothing in the catalog. It never forgets a
   part that a queued or held job uses, or one that's still exported, even if that export is refused
   or half written. Such a part keeps its last good version and all of its names. A refused export
   under a new name isn't yet any part's.
9. Killing `forget` at any moment leaves a catalog that opens.

## Other rules
The owner has settled README.md's limits and the ways that renames are guessed, and doesn't want the
guesses sharpened.

### Reading an export
- An export is refused if it has an item that we don't know, a number beyond 1,000,000,000 mm, no
  outline, a gap of over 0.005 mm, a point where more than two lines or arcs end, or an outline that
  encloses nothing. Crossing outlines aren't looked for.
- Lines and arcs that are repeated or have no length are ignored. An arc is a repeat if its ends and
  its middle are within the tolerance of another's. A repeat of the outer circle isn't a hole.
- The largest outline is the outer one, and the rest are cutouts.
- Arcs are of one circle if their outline fits in a ring that's 0.0025 mm wide, which allows for
  rounding to three decimals. Otherwise they make a cutout, which is never the same as a hole. Lines
  among them that add up to no more than the tolerance count as gaps.
- An ARC is also a whole circle if its angles are equal or whole turns apart, or its end is under a
  millionth of a degree past two turns or more. Of any other that goes past a turn, only the part
  that's left over is read, so it's dropped if that has no length, and otherwise the export is
  refused.
- A DXF is damaged if a section or a POLYLINE isn't ended, a cut lacks a number or has it twice, or
  an LWPOLYLINE hasn't as many vertices as it says. A refusal gives the line that has the entity's
  type, or the bad number.
- A POLYLINE's vertices go by its own layer, as an INSERT's attributes do. Widths and colors don't
  matter.
- A LINE with a tilted extrusion direction is read, since that doesn't move its ends. A tilt of up
  to a millionth is taken for noise. So is a bulge with a radius over 100,000 km, if it's within
  0.00025 mm of its chord, and otherwise it's refused as out of range.
- A name's several exports are refused even if they agree, and its part isn't gone meanwhile.

### Comparing and describing
- Each export is compared with the last version that counted as a change, so small drifts add up.
  Across a rename they can be overstated as well as missed, by up to the tolerance each time.
- Two shapes are laid center on center, and the tolerance is a distance from there. So a hole and an
  edge that each move 0.004 mm, in opposite directions, can count as a change. So does a width or a
  height that changes by more than the tolerance, even if it's a disc's.
- A hole goes by its center and its diameter, and not as a curve. Each may change by 0.005 mm, so
  one side of it can move by 0.0075 mm.
- Where a part's side is an arc in one export and facets in the other, the two are laid together by
  the opposite side, or if that's so too, by the facets' corners. Only the distance between the
  curves counts then, and not the size.
- Gaining or losing `marked` is a change.
- A description uses the new export's coordinates, and lists 20 differences of a kind before it
  counts the rest. Arcs are listed and counted with the edges, in their order around the outline.
- Two round outlines are described center on center, so a change of diameter gets just the line
  about size. If only one is round, it's described as an arc from its leftmost point to the same.
- When many parts share an old name, a pass describes their changes under it until that has taken
  10,000 bytes, and then only says that others have changed too. A part's own name always gets its
  change.
- When several parts may be renamed back to a name, its first two differences are described, from
  among the first 20 parts that differ.

### Renames
- A part is renamed when its export is gone and a part that arrived after it has its shape. Its old
  name stands for that part until the name has a good export again. If several parts fit, a change
  to any of them holds its jobs. Where a change may be behind a twin's rename, both are held.
- A part that isn't found otherwise is also renamed if, in the pass in which it goes, another part
  changes to its shape, as when its export is moved over that one's.
- A new part that only has a missing part's outer outline isn't its revision if another new part has
  kept its shape, or if it's needed to stand for another part. A twin that was here already, or
  that's needed to stand for another part, only settles that if the new part is a copy of one that's
  still exported.
- A part that's gone, and hasn't been found or tied to a new one, counts as going again in any later
  pass in which a new name gets its first good export. "Is gone" is only said the first time.
- If a missing part is taken for another while a new name's export is refused or half written, it
  still goes again when that export is good, unless a new part is known to stand for it by then.
- While parts have too few successors to have one each, a part that arrives with the shape of any of
  them inherits its names too. In the pass in which such a part goes, it can also be renamed back.

### Renames back
- A rename back needs a good export, which may have any outline and come in any later pass. A
  difference, then or later, holds the jobs of all the part's names.
- If several names or parts fit, a difference from any of them holds the jobs of all. Two old names
  that come back at once are separate parts from then on.
- If two parts inherited an old name and only one is gone, that one is renamed back, and the other
  stays a separate part.
- An old name is its own part if it comes back while the newer name is still exported, or when the
  part has been found unchanged under yet another name. A name that some other missing part is
  renamed back to doesn't count as finding it. The old name is compared with the version that it was
  left with, and its changes also hold the jobs of the names that came before it.

### Exports that come back
- A name that comes back unchanged keeps its place among the arrivals, and isn't taken for a part
  that had gone before it went. That's unless it arrives anew, by "A twin is newer", for what
  happened in any pass from its going to its coming back.
- If a name keeps its place beside a later copy that it was taken for, or is refused as it comes
  back, it may also have arrived anew. So a twin that goes is said to be renamed to it, but only
  gives it possible names, and still looks for its own revision. The older names that a part got
  from one that was only away become possible names too.
- A possible name lasts until it has a good export again. If its part is gone by then, that's a
  rename back, and the export is compared with its own last version as well as the part's.

### Jobs and holds
- Only files directly in exports/ and queue/ count, and not those whose names start with a dot. Case
  matters, except in `.dxf`. A link can't lead out of its own folder, even to elsewhere in the shop.
  A job that's a link to nothing is passed over, and one that we can't read is held for any change.
- A part's name may have spaces. Those at its ends don't count, so `cut 1 lid` is for both
  "lid.part" and "lid .part". A name with a `#` still counts after it's gone or renamed, until it's
  forgotten.
- A lone CR ends a job's line. Any other control character and a lone byte A0 count as one space, in
  a job and in a part's name.
- If the longest name on a line only fits by taking one blank for another, a change to the longest
  that fits as written holds the job too.
- A held job's description gains any later changes, and stays behind when the job is released. Each
  entry has the number of its notice, which counts the shop's rounds of holds. Two entries with one
  number may tell of the same change.
- If the name is taken in hold/, the job becomes JOB.2.job, and so on. A missing hold/ is empty.
- While a job is still being written or can't be moved, or a description can't be saved, the change
  stays pending, and the watcher tries again every 2 seconds. Until then, a job that's released or
  newly queued for that part is held too.
- The warnings of unknown parts never change a pass's exit code. The watcher repeats one only after
  a pass has found it untrue, and not because its job was open for a while.

### Forgetting
- A missing part is still exported if an export that we can't use has one of its old names. If an
  export under a new name is still being written, or the disk fails to read it, `forget` forgets
  nothing, and exits with 2.
- `forget` goes by the exports that its pass found, and forgets nothing if they couldn't be listed.
  It still forgets after a pass that left other work, even if that couldn't save the catalog. A
  missing exports/ is made again, and so is empty.
- A name that never had a good export isn't a part's, so it gets no "forgot" line.
- When `forget` keeps a name for a job's sake, or forgets nothing because of a job, its exit code is
  still the pass's. If the disk fails as it reads the jobs, it forgets nothing and exits with 2.

### Running
- Where Linux can't tell whether a file is open for writing, as for another user's, it's left for a
  second after its last change, or for up to a minute if we saw a write and no close.
- Holding comes before printing. In `watch`, `check` and `forget`, lines are dropped if their reader
  has gone, or has kept us waiting for 5 seconds. The last two may then exit with 101 or 141.
- The shop's folder has to exist, and only one partwatch may use it at a time. A damaged
  catalog.json stops the program, and is never overwritten.
