# Reviews

## 2027-01-09, at e1e9c25

Three small bugs, and none in `forget`. All of this was run through the built program:

- 3,000 random histories of renames, changes, deletions and refusals, with `check` and `forget`
  mixed. `forget` always matched `check`'s pass, kept each exported part with its names, and left
  nothing of a forgotten name. In the half with no twins, just the right jobs were held.
- 200 kills of `forget`, which each left the old catalog or the new. A save that fails. 3,000 panels
  of one outline, revised and forgotten, in about a second a pass at most.
- 50,000 pairs of random DXF parts: turned, mirrored, split, in inches, faceted, with noise in their
  bulges, or with an edge moved by 0.0125 mm. No change was missed. A DXF cut short at every byte,
  odd numbers, and text that says EOF.
- `watch` with a slow writer, its folders replaced or removed, and a second partwatch. Links, pipes,
  odd bytes in names, and the longest job name.

Below, "the plate" is README.md's lid.part, whose hole is at x = 20.

### Bugs

**1. A job isn't held if a space inside its part's name is a no-break space or a tab.**

- Input: export the plate as `left bracket.part`, and queue a job with
  `printf 'cut 1 left\302\240bracket\n'`, as text pasted from a web page can have. Run `check`, move
  the hole to 25, and run `check` again. A tab there does the same.
- Right: the job is held. NOTES.md says "In a job, any character that can't be seen counts as a
  space".
- Seen: `left bracket changed`, exit 0, and the job stays in the queue. There is a warning,
  `a.job names an unknown part: left bracket`, but that name looks just like the known one.

**2. Small drifts don't add up across a rename, so a part changes and its job isn't held.**

- Input: export the plate as A, and queue `cut 1 A`. Replace the export by B with the hole at
  20.004, then by C at 20.008, then by D at 20.012. Run `check` after each of the four.
- Right: the job is held at C, as it is when the name stays A. NOTES.md says "Each export is
  compared with the last version that counted as a change, so small drifts add up", and that "a
  change of 0.01 mm still counts". See also rules 2 and 5.
- Seen: three renames, no change and no warning, and the job stays in the queue. Yet `compare` calls
  A and D changed. One rename is enough: A at 20, B at 20.004, and B at 20.008 holds nothing.
- It goes the other way too. A at 20, B at 20.004, and B at 19.998 holds A's job, although no export
  was more than 0.004 mm from A.

**3. Noise in a straight edge's bulge makes fine facets count as a change.**

- Input: a 110 x 10 mm link with round ends, drawn at 2 degrees. This writes it with arcs, with
  facets that are within 0.003 mm of those, and with the same facets and a bulge of 1e-8 on the two
  straight sides, which bows them by half a nanometer.

  ```python
  from cmath import rect, pi
  def save(name, n, end, side):
      text = "0\nSECTION\n2\nENTITIES\n0\nLWPOLYLINE\n70\n1\n"
      for turn in rect(1, pi / 90), -rect(1, pi / 90):
          for i in range(n + 1):
              p = turn * (50 + rect(5, pi * (i / n - 0.5)))
              text += f"10\n{p.real:.6f}\n20\n{p.imag:.6f}\n42\n{end if i < n else side}\n"
      open(name, "w").write(text + "0\nENDSEC\n0\nEOF\n")
  save("arcs.dxf", 1, 1, 0)
  save("facets.dxf", 46, 0, 0)
  save("noisy.dxf", 46, 0, 1e-8)
  ```
- Right: `compare arcs.dxf noisy.dxf` says `same`. README.md says that facets within 0.005 mm of an
  arc are the same as it, and both files are `same` as facets.dxf.
- Seen: `changed`, with `the size changed from 109.939 x 13.49 to 109.934 x 13.484 mm`. In a shop,
  the part's job is held needlessly.

### For the owner to decide

README.md or NOTES.md allows each of these, but each could hurt. I saw them all.

1. **A held job doesn't keep its other parts.** A job cuts lid and tray. Tray's export is deleted
   and lid changes. One `forget` holds the job for lid, and forgets tray. The job is released, and
   tray comes back with its hole moved. It's "new", and the job stays in the queue. There's no
   warning unless a pass falls between the release and tray's return.
2. **`forget` takes a missing exports/ for an empty one.** If the folder has been moved aside, it
   makes a new one, forgets every part that no queued job uses, and exits with 0. When the folder
   returns, a part that has changed is "new", and holds nothing.
3. **`forget` drops a renamed part whose first export is refused.** It prints the refusal, and then
   `forgot A`. A later job for A only gets the warning of an unknown part.
4. **One unclear job stops all forgetting, with exit 0.** A line such as `cut speed 20` is enough.
   Standard error says so, but a script that goes by the exit code won't notice.
5. **A forgotten name with a `#` may get no warning.** With `lid #2` forgotten and `lid` in use,
   `cut 1 lid #2` is silently read as a job for lid, and is held when lid changes.
6. **A revision that's exported before the old name is removed holds nothing.** That's a natural
   order to work in, and the only hint is "is gone from the exports".
7. **A cut on a layer such as BEND_RELIEF is ignored.** A hole there moved by 10 mm, and the two
   were `same`. Nothing says that a circle was skipped.
8. **Two fine facetings of one curve can differ.** A 10 mm disc in 80 facets and in 82, each within
   0.004 mm of the circle, gives `the size changed from 10 x 10 to 10 x 9.993 mm`.
9. **A job that's a link to another queued job can be left behind.** When its target is held first,
   it stays in the queue as a link to nothing, with no description or warning.
