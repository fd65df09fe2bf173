# Notes

## Open questions
- **What do the shop's files look like?** SPEC.md gives no formats, so parts and jobs are plain
  text of our own, with straight lines and round holes only.
- **How close is the same?** Exporters round their numbers, so we allow 0.005 mm. That suits
  exports with three or more decimals, and a change of 0.01 mm still counts.

## Rules that must always hold
1. Shifting a part, turning it by quarter turns, reordering its lines or splitting a straight edge
   never counts as a change.
2. A part whose outline or holes really differ is never taken for the same part.
3. A mirrored part with a marked face counts as different, unless the shapes coincide.
4. An outline that doesn't close never replaces a good one.
5. Every queued job that uses a changed part ends up in the hold folder with a description of the
   difference, even if the part has been renamed, the watcher is killed or the power fails.
6. A job whose parts haven't changed stays in the queue, and no job is ever lost or overwritten.
