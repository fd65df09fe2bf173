# Notes

## Rules that must always hold
The limits that these refer to are under "Other rules".
1. Shifting a part, turning it by quarter turns, reordering its lines or splitting a straight edge
   never counts as a change. Nor does redrawing it in the other format, in inches, or with its arcs
   split, reversed or put in polylines. But an export may be refused for splits right at a sharp
   corner, and facets can count as a change by the limits on them.
2. A part whose outline or holes differ by more than the tolerance, give or take 0.0005 mm on
   curves, is never taken for the same part, except that it may be taken for its twin, by the first
   two limits with twins, and that drifts don't add up across a rename. A hole goes by its center
   and its diameter, and not as a curve. What isn't read, such as a BEND layer, isn't compared.
3. A mirrored part with a marked face counts as different, unless the shapes coincide.
4. An outline that doesn't close never replaces a good one. Nor does a DXF that's cut short, or has
   a cut that we can't read.
5. Every queued job that uses a changed part ends up in the hold folder with a description of the
   difference, under whichever of the part's names it was queued, whatever comment follows the name,
   and even if the watcher is killed or the power fails. The exceptions are the renames that aren't
   recognized: the first two limits with twins, a draft that's removed in a later pass, a panel that
   is revised as another is rolled back, and a revision under a new name that comes while the old
   export is still there, or has another outline, or has a deleted part's name. Nor is a job held if
   it isn't read as one, or is a link to another, or if the catalog is lost.
   A job that's queued after its part was forgotten comes under rule 9 instead, here and in rule 8.
6. No job is ever lost or overwritten. A job whose parts haven't changed stays in the queue, unless
   its parts can't be told, its name may also mean a part that has changed, or its part is gone and
   is tied to a new one of its outline. A possible name may mean its part.
7. A rename alone, forward or back, never holds a job. The exceptions are the third limit with
   twins, and a part that's tied to another new one of its outline before its own new name arrives.
   Taking a deleted part's name, even a possible name, isn't a rename alone: it may change that
   part.
8. A pause between an old export's going and its revision's arriving never loses a hold, unless the
   part is found meanwhile. It may be taken for its twin, by the second limit with twins. Or it may
   be tied to another new part, and then its jobs are held at that time.
9. A queued job that names an unknown part gets a warning, unless it's still being written or its
   parts can't be told. It's never held for that name. What follows a known name and a `#` is a
   comment, though, even if it was once part of a name.
10. A part that's still exported keeps its last good version and all of its names, even if its
    export is refused or half written. A refused export under a new name isn't yet any part's.
11. Killing `forget` at any moment leaves a catalog that opens.
12. Only `forget` forgets. A forgotten name leaves nothing in the catalog, and is as if it had never
    been exported.
13. `forget` never forgets a part that a queued or held job uses.
14. A character that can't be seen, where a space could stand, never keeps a job from being held.
15. Deleting exports and exporting them again unchanged, with nothing else changing meanwhile, never
    loses a later hold. The exceptions are an export that was already refused when it went, and a
    drift within the tolerance in a part that's renamed back meanwhile.

## Other rules
The owner has settled these choices, and doesn't want the guesses sharpened:
- Jobs and .part files are plain text of our own, with straight lines and round holes only. Arcs
  come in DXF files.
- The tolerance is 0.005 mm. That suits exports with three or more decimals, and a change of 0.01 mm
  still counts.
- A hole's center and its diameter may each change by 0.005 mm, in either format, so one side of it
  can move by 0.0075 mm.
- An ARC is a whole circle if its two angles are equal, or its end is from 360 to 360.001 degrees
  past its start. One that goes further is only the part that's left over, so it's dropped if that
  has no length, and otherwise the export is refused.
- A LINE with a tilted extrusion direction is read, since that doesn't move its ends.
- Jobs don't say which version they were made for. We hold those that are in the queue when a change
  is found, and take any that come later to be meant for the new version.
- A job stays in the queue when its part's export is refused or deleted, since the last good version
  still stands.
- A job that we can't read is held when any part changes, since a scrapped sheet costs more than a
  needless hold.
- A rename needs the old export to be gone. A revision that comes under a new name while the old
  export is still there is a separate part, even once that goes. Otherwise it's recognized if it
  keeps its outer outline, and no part has had its name. So a deleted part can be tied to the next
  new one of its outline, and its jobs held.
- A draft that's copied over another part's export, and removed in a later pass, isn't followed
  there.
- Twins, such as a left and a right hand, have one outline and often one shape. Where a change may
  be behind it, we hold the jobs of both. There are three limits:
  1. A part that's renamed and changed to just the shape that its twin has left behind is taken for
     the twin, and its jobs aren't held.
  2. So is one that's missing or is renamed back while a twin arrives, or when a twin was first
     exported later than it was.
  3. Parts of one outline that were renamed and changed in one pass each have the others' old names.
     So renaming them back holds their jobs if their shapes differ.
- A name that comes back beside its later copy may only have been away, or the part may have been
  copied there and back. Jobs are held for both readings, even if that's sometimes needless.
- If two old names come back at once, and only one has the part's shape, we take both to fit, so the
  jobs of all its names are held. From then on the two are separate parts.
- If two parts inherited an old name and only one is gone, that one is renamed back, and the one
  that's still exported stays a separate part.
- Splitting both edges within about 0.002 mm of a sharp corner can round into a fork, and then the
  export is refused.
- A part that's been tied to a new one stops looking for its own revision.
- When many parts share an old name, a pass describes their changes under it until that has taken
  10,000 bytes, and then only says that others have changed too. A part's own name always gets its
  change.
- When a name comes back and several parts fit, its first two differences are described, from among
  the first 20 parts that differ.
- `forget` keeps a deleted part until its jobs have left both the queue and the hold folder, and
  while its change is pending. It forgets nothing while the parts of a job in either can't be told.
- A missing part is "still exported" if an export that we can't use has one of its old names. If
  that has a new name, and is still being written or the disk fails to read it, `forget` forgets
  nothing, and exits with 2. But a refused export under a new name keeps nothing.

The rest:
- The first good export of a part is its starting version, and holds nothing.
- Each export is compared with the last version that counted as a change, so small drifts add up.
  But a new name starts from its own first export, so across a rename they can be missed or
  overstated, by up to the tolerance each time.
- Two shapes are laid center on center, and the tolerance is a distance from there. So a hole and an
  edge that each move 0.004 mm, in opposite directions, can count as a change. So does a width or a
  height that changes by more than the tolerance, even if it's a disc's.
- Facets can fall short of an arc's bulge. So where a part's side is an arc in one export and facets
  in the other, the two are laid together by the opposite side, or if that's so too, by the facets'
  corners. Only the distance between the curves counts then, and not the size. Two facetings
  of one curve go by their sizes, so they can differ. So can facets and their arc, if the faceted
  export has noise in the bulge of a straight edge.
- Gaining or losing `marked` is a change.
- An export is refused if it has an item that we don't know, a number beyond 1,000,000,000 mm, no
  outline, a gap of over 0.005 mm, a point where more than two lines or arcs end, or an outline that
  encloses nothing. Lines and arcs that are repeated or have no length are ignored. An arc is a
  repeat if its ends and its middle are within the tolerance of another's. Crossing outlines aren't
  looked for.
- Arcs are of one circle if their outline fits in a ring that's 0.0025 mm wide, which allows for
  rounding to three decimals. Otherwise they make a cutout, which is never the same as a hole. Lines
  among them that add up to no more than the tolerance count as gaps. A repeat of the outer circle
  isn't a hole.
- A DXF is also refused if it's damaged: a section or a POLYLINE isn't ended, a cut lacks a number
  or has it twice, or an LWPOLYLINE hasn't as many vertices as it says. Whatever follows EOF is
  ignored. A refusal gives the line that has the entity's type, or the bad number.
- A POLYLINE that's been fitted to a curve or a spline isn't plain. Its vertices go by its own
  layer, as an INSERT's attributes do. Widths, colors and whether a layer is shown don't matter. A
  tilt of up to a millionth is taken for noise. So is a bulge with a radius over 100,000 km, if it's
  within 0.00025 mm of its chord, and otherwise it's refused as out of range.
- The largest outline is the outer one, and the rest are described as cutouts.
- A description uses the new export's coordinates, and lists 20 differences of a kind before it
  counts the rest. Arcs are listed and counted with the edges, in their order around the outline.
- Two round outlines are described center on center, so a change of diameter gets just the line
  about size. If only one is round, it's described as an arc from its leftmost point to the same.
- Only files directly in exports/ and queue/ count, with names that end in `.part`, `.dxf` or `.job`
  and don't start with a dot. Case matters, except in `.dxf`. A link can't lead out of its own
  folder, even to elsewhere in the shop. A job that's a link to nothing is passed over, even if
  that's because its target has just been held.
- A name in a job has to be encoded as its file's name is, so a composed accent doesn't match a
  decomposed one. A byte A0 that makes a UTF-8 letter with the bytes before it isn't a lone one.
- While a name has several exports, they're all refused, even if they agree. Its part isn't gone.
- In a job, a part's name may have spaces. Those at its ends don't count, so `cut 1 lid` is for
  both "lid.part" and "lid .part". A name with a `#` counts from its first good export, and still
  does after it's gone or renamed, until it's forgotten.
- A lone CR ends a job's line. Anywhere on a line, and in a part's name, any other control
  character, any character that can't be seen, and a lone byte A0 each count as one space. A UTF-16
  job's parts can't be told.
- If a line fits several parts' names equally, a change to any holds the job. If the longest name
  only fits by taking one blank for another, so does a change to the longest that fits as written.
- The warnings of unknown parts come last in a pass, and never change its exit code. The watcher
  repeats one only after a pass has found it untrue, and not because its job was open for a while.
- A part is renamed when its export is gone and a part that arrived after it has its shape. Jobs
  that use the old name are held when the new one changes, until the old name is exported again. If
  several parts fit, a change to any of them holds those jobs.
- A name that comes back unchanged keeps its place among the arrivals, and isn't taken for a part
  that had gone before it went. That's unless its jobs were due to be held, or a part of its size
  arrived or changed, in any pass from its going to its return. Then it arrives anew, and for the
  limits with twins it counts as first exported then.
- If a name keeps its place beside a later copy that it was taken for, or is refused as it returns,
  it may also have arrived anew. So a twin that goes is said to be renamed to it, but only gives it
  *possible names*, and still looks for its own revision. The older names that a part got from one
  that was only away become possible names too.
- A part's changes hold the jobs of its possible names, until those have good exports again. If it's
  gone by then, that's a rename back, and the export is compared with its own last version as well
  as the part's. `forget` keeps a part and its possible names together.
- A part that isn't found otherwise is also renamed if, in the pass in which it goes, another part
  changes to its shape, as when its export is moved over that one's.
- A part that goes as a new part with its outer outline arrives has been renamed and changed, unless
  another new part has kept its shape. A twin that was here already, or that's needed to stand for
  another part, only settles that if the new part is a copy of one that's still exported. The new
  part can't be one that's needed to stand for another.
- A part that's gone, and hasn't been found, counts as going again in any later pass in which a new
  name gets its first good export. "Is gone" is only said the first time.
- If a missing part is taken for another while a new name's export is refused or half written, it
  still goes again when that export is good, unless a new part is known to stand for it by then.
- While parts have too few successors to have one each, a part that arrives with the shape of any of
  them inherits its names too. In the pass in which such a part goes, it can also be renamed back.
- A part is renamed back when its export is gone, in this pass or an earlier one, and a name that it
  had before gets a good export, whatever its outline. That's compared with the part's last version,
  under whichever name. A difference, then or later, holds the jobs of all its names. If several
  names or parts fit, a difference from any of them does.
- If parts share their old names, and one is rolled back as another is revised under a new name,
  both are taken to be renamed back. Their jobs are held then, but the new name gets no old ones.
- A renamed part's old name only comes back with a good export.
- An old name is its own part if it comes back while the newer name is still exported, or when the
  part has been found unchanged under yet another name. A name that brings back some other missing
  part doesn't count as finding it. It's compared with the version that it was left with, and its
  changes also hold the jobs of the names that came before it.
- A held job's description gains any later changes, and stays behind when the job is released. Each
  entry has the number of its notice, which counts the shop's rounds of holds. Two entries with one
  number may tell of the same change.
- If the name is taken in hold/, the job becomes JOB.2.job, and so on.
- While a job is still being written or can't be moved, or a description can't be saved, the change
  stays pending and is tried again every 2 seconds. Until then, a job that's released or newly
  queued for that part is held too, even if the job that's being written is for another.
- The watcher makes a pass when the exports have been quiet for a second, at most 10 seconds after a
  change that Linux reports, and every minute in any case. One behind a link isn't reported. It
  doesn't lock the queue, so a job can be cut meanwhile.
- A file that's open for writing isn't judged. Where Linux can't tell, as for another user's file,
  it's left for a second after its last change, or for up to a minute if we saw a write and no
  close.
- `forget` goes by the exports that its pass found, and forgets nothing if they couldn't be listed.
  It still forgets after a pass that left other work, even if that couldn't save the catalog. A
  missing exports/ is made again, and so is empty.
- A missing hold folder is empty. A name that never had a good export isn't a part's, so it gets no
  "forgot" line.
- When `forget` keeps a name for a job's sake, or forgets nothing because of a job, it says so on
  standard error, and its exit code is still the pass's. If the disk fails as it reads the jobs, it
  forgets nothing and exits with 2.
- Holding comes before printing. In `watch`, `check` and `forget`, lines are dropped if their reader
  has gone, or has kept us waiting for 5 seconds. The last two may then exit with 101 or 141.
- The shop's folder has to exist, and only one partwatch may use it at a time. A damaged
  catalog.json stops the program, and is never overwritten. One that's removed under the watcher is
  only written again when something changes.
