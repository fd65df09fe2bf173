#!/bin/sh
# Reissues a facade of panels with one outline through the built program, $PROGRAM. Each panel may
# be any of the old ones, so they all share their names.
set -eu

# facade COUNT STEP: starts a shop with revision A. Each panel's hole is STEP mm beyond the last's.
facade() {
  count=$1 step=$2
  rm -rf shop
  mkdir -p shop/queue
  issue A 10
}

# issue REVISION ROW: exports every panel under that name, with its hole in that row. The pass gets
# $seconds of processor time, which is about ten times what it needs.
issue() {
  rm -rf shop/exports shop/hold
  mkdir shop/exports
  awk -v count="$count" -v step="$step" -v revision="$1" -v row="$2" 'BEGIN {
    for (i = 1; i <= count; i++) {
      file = sprintf("shop/exports/p%04d-%s.part", i, revision)
      printf "line 0 0 4000 0\nline 4000 0 4000 50\nline 4000 50 0 50\nline 0 50 0 0\n" > file
      printf "hole %d %d 2\n", 10 + i * step, row > file
      close(file)
    }
  }'
  (ulimit -t "$seconds"; exec "$PROGRAM" check shop > out)
}

# enqueue REVISION...: queues a job for one panel under each of these names.
enqueue() { for revision; do echo "cut 1 p0007-$revision" > "shop/queue/$revision.job"; done; }

# A second revision, and a rollback.
seconds=15
facade 1000 1
issue B 15
enqueue A B
issue C 20
test -z "$(ls shop/queue)"
enqueue A B C
issue A 10
test -z "$(ls shop/queue)"

# A second rename of identical parts.
facade 1000 0
issue B 10
enqueue A B
issue C 10
test -z "$(ls shop/hold)"

# Those are rolled back and changed, so that each differs from all the others in the same way.
issue A 15
test -z "$(ls shop/queue)"

# Any two reissues: different or identical panels are renamed or revised, and then again, to a new
# name or back to the first. A change holds the jobs of both names. So does renaming different
# panels back after a revision, since they then share their old names.
seconds=5
for spacing in 0 1; do
  for second in 10 15; do
    for name in A C; do
      for third in $second 20; do
        facade 600 $spacing
        issue B $second
        enqueue A B
        issue $name $third
        if [ $third = 20 ] || [ "$spacing $second $name" = "1 15 A" ]; then left=0; else left=2; fi
        test "$(ls shop/queue | wc -l)" = $left
      done
    done
  done
done
