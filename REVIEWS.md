# Reviews

## 2027-01-09, at e1e9c25

Three small bugs, and none in `forget`. All of this was run through the built program:

- 3,000 random histories of renames, changes, deletions and refusals, with `check` and `forget`
  mixed. `forget` always matched `check`'s pass, kept each exported part with its names, and left
  nothing of a forgotten name. In the half with no twins, just the right jobs were held.
- 200 kills of `forget`, which each left the old catalog or the new. A save that fails. 3,000 panels
  of one outline, revised and forgotten, in about a second a pass at most.
- 50,000 pairs of random DXF parts: turned, mirrored, split, in inches, faceted, with noise in their
  bulges, or with an edge moved by 0.0125 mm. No change was missed. A DXF cut short at every byte,
  odd numbers, and text that says EOF.
- `watch` with a slow writer, its folders replaced or removed, and a second partwatch. Links, pipes,
  odd bytes in names, and the longest job name.

Below, "the plate" is README.md's lid.part, whose hole is at x = 20.

### Bugs

**1. A job isn't held if a space inside its part's name is a no-break space or a tab.**

- Input: export the plate as `left bracket.part`, and queue a job with
  `printf 'cut 1 left\302\240bracket\n'`, as text pasted from a web page can have. Run `check`, move
  the hole to 25, and run `check` again. A tab there does the same.
- Right: the job is held. NOTES.md says "In a job, any character that can't be seen counts as a
  space".
- Seen: `left bracket changed`, exit 0, and the job stays in the queue. There is a warning,
  `a.job names an unknown part: left bracket`, but that name looks just like the known one.

**2. Small drifts don't add up across a rename, so a part changes and its job isn't held.**

- Input: export the plate as A, and queue `cut 1 A`. Replace the export by B with the hole at
  20.004, then by C at 20.008, then by D at 20.012. Run `check` after each of the four.
- Right: the job is held at C, as it is when the name stays A. NOTES.md says "Each export is
  compared with the last version that counted as a change, so small drifts add up", and that "a
  change of 0.01 mm still counts". See also rules 2 and 5.
- Seen: three renames, no change and no warning, and the job stays in the queue. Yet `compare` calls
  A and D changed. One rename is enough: A at 20, B at 20.004, and B at 20.008 holds nothing.
- It goes the other way too. A at 20, B at 20.004, and B at 19.998 holds A's job, although no export
  was more than 0.004 mm from A.

**3. Noise in a straight edge's bulge makes fine facets count as a change.**

- Input: a 110 x 10 mm link with round ends, drawn at 2 degrees. This writes it with arcs, with
  facets that are within 0.003 mm of those, and with the same facets and a bulge of 1e-8 on the two
  straight sides, which bows them by half a nanometer.

  ```python
  from cmath import rect, pi
  def save(name, n, end, side):
      text = "0\nSECTION\n2\nENTITIES\n0\nLWPOLYLINE\n70\n1\n"
      for turn in rect(1, pi / 90), -rect(1, pi / 90):
          for i in range(n + 1):
              p = turn * (50 + rect(5, pi * (i / n - 0.5)))
              text += f"10\n{p.real:.6f}\n20\n{p.imag:.6f}\n42\n{end if i < n else side}\n"
      open(name, "w").write(text + "0\nENDSEC\n0\nEOF\n")
  save("arcs.dxf", 1, 1, 0)
  save("facets.dxf", 46, 0, 0)
  save("noisy.dxf", 46, 0, 1e-8)
  ```
- Right: `compare arcs.dxf noisy.dxf` says `same`. README.md says that facets within 0.005 mm of an
  arc are the same as it, and both files are `same` as facets.dxf.
- Seen: `changed`, with `the size changed from 109.939 x 13.49 to 109.934 x 13.484 mm`. In a shop,
  the part's job is held needlessly.

### For the owner to decide

README.md or NOTES.md allows each of these, but each could hurt. I saw them all.

1. **A held job doesn't keep its other parts.** A job cuts lid and tray. Tray's export is deleted
   and lid changes. One `forget` holds the job for lid, and forgets tray. The job is released, and
   tray comes back with its hole moved. It's "new", and the job stays in the queue. There's no
   warning unless a pass falls between the release and tray's return.
2. **`forget` takes a missing exports/ for an empty one.** If the folder has been moved aside, it
   makes a new one, forgets every part that no queued job uses, and exits with 0. When the folder
   returns, a part that has changed is "new", and holds nothing.
3. **`forget` drops a renamed part whose first export is refused.** It prints the refusal, and then
   `forgot A`. A later job for A only gets the warning of an unknown part.
4. **One unclear job stops all forgetting, with exit 0.** A line such as `cut speed 20` is enough.
   Standard error says so, but a script that goes by the exit code won't notice.
5. **A forgotten name with a `#` may get no warning.** With `lid #2` forgotten and `lid` in use,
   `cut 1 lid #2` is silently read as a job for lid, and is held when lid changes.
6. **A revision that's exported before the old name is removed holds nothing.** That's a natural
   order to work in, and the only hint is "is gone from the exports".
7. **A cut on a layer such as BEND_RELIEF is ignored.** A hole there moved by 10 mm, and the two
   were `same`. Nothing says that a circle was skipped.
8. **Two fine facetings of one curve can differ.** A 10 mm disc in 80 facets and in 82, each within
   0.004 mm of the circle, gives `the size changed from 10 x 10 to 10 x 9.993 mm`.
9. **A job that's a link to another queued job can be left behind.** When its target is held first,
   it stays in the queue as a link to nothing, with no description or warning.

## 2027-01-09, at 3eb674a

Five bugs, of which the first two matter most. This review looked where the last one didn't, and
doesn't repeat its findings, which are still open. All of this was run through the built program:

- Twins and copies whose exports go and come back. 20,000 random histories of parts that share an
  outline but never a shape, each ended if a missing part was tied to another. One lost a hold, as
  in the first item for the owner.
- 40,000 pairs of degenerate DXFs, from a nanometer to 800 km across, compared both ways. There was
  no panic, no answer that depended on the order, and no `changed` without a description.
- Sheets with 279,000 holes, 44,000 cutouts, 100,000 facets, or 2,000 long slanted or radial slots,
  which each took under 6 seconds. 10,000 jobs held in one pass. 1,000 perforated panels.
- `watch` with the shop, its folders or an export reached through links, with three writers
  rewriting exports for 45 seconds, and with catalog.json removed or replaced.
- A catalog cut short at every byte, or with a part taken out by hand. Jobs in other encodings, and
  with control characters. Pipes given to `compare`, and two drawings in one file.

### Bugs

**1. After a twin has been deleted and exported again, the other twin's revision holds nothing.**

- Input: run `check` after each step.
  1. Export the plate as `left`, and its mirror image, with the hole at 80, as `right`. Queue
     `cut 1 left`.
  2. Delete right.part.
  3. Export it again, unchanged.
  4. Delete left.part.
  5. Export the plate as `left-B`, with the hole at 25.
- Right: the job is held, as it is without steps 2 and 3. See rules 5 and 8. The limits with twins
  don't apply, since `right` wasn't "first exported later", and didn't arrive while `left` was
  missing.
- Seen: `left was renamed to right`, and then only `left-B is new`. The job stays in the queue, with
  exit 0 and no warning.
- A plain rename is lost in a like way. Export A, and a pass later its copy B. Delete both, and a
  pass later export both again. Delete A, and a pass later move B's hole. A's job stays in the
  queue, though it's held if the two were never exported again.

**2. Renaming or revising 1,000 perforated panels takes minutes.**

- Input: panels with one outline and the same 1,000 holes, each with a small cutout in a place of
  its own. Run this script with `A 10`, `B 10` and `C 12`, and `check shop` after each.

  ```python
  import os, shutil, sys
  name, y = sys.argv[1], int(sys.argv[2])
  shutil.rmtree("shop/exports", ignore_errors=True); os.makedirs("shop/exports")
  def box(x, y, X, Y):
      return f"line {x} {y} {X} {y}\nline {X} {y} {X} {Y}\nline {X} {Y} {x} {Y}\nline {x} {Y} {x} {y}\n"
  holes = "".join(f"hole {120 + i % 25 * 40} {225 + i // 25 * 50} 8\n" for i in range(1000))
  for i in range(1000):
      with open(f"shop/exports/p{i}-{name}.part", "w") as f:
          f.write(box(0, 0, 1200, 2400) + holes + box(20 + i / 2, y, 50 + i / 2, y + 10))
  ```
- Right: seconds. README.md says that "1,000 panels of one outline take seconds at most to revise,
  rename again or roll back".
- Seen: on an idle machine, 0.4 seconds for A, 49 for the plain rename to B, and 117 for the
  revision to C. The jobs of the changed panels can be cut until that pass ends. Ten times as many
  panels take about 70 times as long.

**3. A cut line that starts with a Ctrl-Z is passed over, and its job isn't held.**

- Input: export `lid` and `tray`, and queue `printf 'cut 1 tray\r\n\032cut 1 lid\r\n'`, which is
  what `cat` makes of two DOS files. Run `check`, move lid's hole, and run `check` again.
- Right: the job is held. NOTES.md says "In a job, any character that can't be seen counts as a
  space".
- Seen: `lid changed`, exit 0 and no warning, and the job stays in the queue. A Latin-1 no-break
  space (the byte A0) in that place does the same. With a Ctrl-Z or a NUL straight after the name,
  the job isn't held either, but there's a warning of an unknown part. The last review's first bug
  was about blanks inside a name, and these are outside it.

**4. `watch` takes up to a minute to see a change that's behind a link.**

- Input: make shop/exports a link to shop/real, export the plate, and queue a job for it. Start
  `watch`, and move the hole. Or make exports/lid.part a link to `rev/lid`, and rewrite that.
- Right: the job is held in about a second. NOTES.md promises a pass "at most 10 seconds after a
  change", and both links are followed without complaint.
- Seen: the job was held after 59 seconds, and after 57 with the second link.

**5. A small hole is dropped if its ARC goes a hair past a whole turn.**

- Input: a DXF of the plate's outline, with an ARC of radius 1.5 at (20, 25) from 0 to 360.00001
  degrees, which is what a single-precision 2 pi comes to. Compare it with a copy whose ARC is at
  (25, 25).
- Right: `changed`, as with 360.000001 and 359.99999, or a refusal, as with a radius of 3. See rules
  2 and 4.
- Seen: `same`. A plate with such an ARC is also `same` as one with no hole.

### For the owner to decide

README.md, NOTES.md or a ticket allows each of these, but each could hurt. I saw them all.

1. **One panel's rollback can cut another off from its old names.** A1 and B1 have one outline, and
   are revised together to A2 and B2. In one later pass, A2 is revised to A3 and B2 goes back to B1.
   Both are taken for B1, and A3 is just "new". The jobs are held then, but a job for A2 that's
   released or queued afterwards isn't held when A3 changes.
2. **A revision under a name that some deleted part once had holds nothing.** A is replaced by B,
   with its hole moved, and an unrelated B was deleted earlier. A "is gone", and its job stays.
   NOTES.md has this among its other rules, but neither rule 5's exceptions nor README.md's list of
   when to check the queue yourself does.
3. **A MULTILEADER gets its DXF refused,** and so does an ARC_DIMENSION or a TOLERANCE. The ticket
   lists just five types to ignore, but README.md says that "dimensions, leaders and points may be
   on any layer". If the revision that adds the note also moves a hole, the job stays in the queue.
4. **Some jobs go unguarded with no warning:** monday.JOB, a job in a folder inside queue/, and a
   line such as `cut: 1 lid` in a job that has a good cut line too.
5. **A name with an accent has to be encoded as its file's name is.** With `Tür` composed in one and
   decomposed in the other, the job isn't held. The warning's name looks just like the known one.
6. **`watch` doesn't notice that catalog.json has been removed.** It's only written again when
   something changes. After a restart before then, a changed part is "new", and holds nothing.
7. **One job that's left open for writing keeps every change pending.** Even if it's for another
   part, each new job for the revised part is held until it's closed.
8. **A DXF that's appended to the old one is `same`,** whatever it has, since all that follows the
   first EOF is ignored.
