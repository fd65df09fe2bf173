#!/bin/sh
# Checks that the built program, $PROGRAM, holds jobs whatever has become of its output.
set -eu

plate() { printf 'line 0 0 90 0\nline 90 0 90 40\nline 90 40 0 40\nline 0 40 0 0\n'; }

mkdir -p shop/exports shop/queue
plate > shop/exports/lid.part
"$PROGRAM" check shop > /dev/null

# revise X: queues a job and changes its part. The new parts make more to print than a pipe holds.
revise() {
  echo 'cut 1 lid' > "shop/queue/$1.job"
  { plate; echo "hole $1 10 6"; } > shop/exports/lid.part
  for i in $(seq 500); do plate > "shop/exports/$(printf '%s-%0200d' "$1" "$i").part"; done
}

# The disk is full.
revise 10
"$PROGRAM" check shop > /dev/full 2>&1 || true
test -e shop/hold/10.job

# A warning that can't be written doesn't change the exit code.
echo 'cut 1 Lid' > shop/queue/slip.job
"$PROGRAM" check shop 2> /dev/full
rm shop/queue/slip.job

# The reader has gone.
revise 20
"$PROGRAM" check shop 2>&1 | true
test -e shop/hold/20.job

# The reader is still there, but doesn't read.
revise 30
"$PROGRAM" check shop 2>&1 | {
  for _ in $(seq 300); do test -e shop/hold/30.job || sleep 0.1; done
  test -e shop/hold/30.job
}

# The watcher's reader is stuck on a pipe full of warnings before the part changes.
rm shop/exports/*-*.part
for i in $(seq 500); do echo broken > "shop/exports/$(printf '%0200d' "$i").part"; done
mkfifo log
"$PROGRAM" watch shop > /dev/null 2> log &
watcher=$!
trap 'kill $watcher' EXIT
exec 3< log
read -r _ <&3
revise 40
for _ in $(seq 300); do test -e shop/hold/40.job || sleep 0.1; done
test -e shop/hold/40.job
