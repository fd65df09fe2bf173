#!/bin/sh
# Tests the built program, $PROGRAM, with real files and signals. It runs in an empty folder.
set -eu

# wait_for TEST...: waits up to twenty seconds for the test to pass.
wait_for() {
  for _ in $(seq 200); do
    if "$@"; then return; fi
    sleep 0.1
  done
  echo "still not true: $*"
  cat log
  exit 1
}

plate() { printf 'line 0 0 90 0\nline 90 0 90 40\nline 90 40 0 40\nline 0 40 0 0\n'; }
drilled() { plate; echo "hole $1 10 6"; }

start() {
  : > log
  "$PROGRAM" watch shop >> log 2>&1 &
  watcher=$!
  wait_for grep -q watching log
}

mkdir -p shop/exports shop/queue
drilled 20 > shop/exports/lid.part
drilled 20 > shop/exports/base.part
echo 'cut 2 lid' > shop/queue/lids.job
echo 'cut 1 base' > shop/queue/bases.job
trap 'kill $watcher 2> /dev/null || true' EXIT
start

# An export that has its outline but not yet its holes isn't taken for a change.
exec 3> shop/exports/lid.part
plate >&3
wait_for grep -q 'lid.part is still being written' log
echo 'hole 70 30 6' >&3
exec 3>&-
wait_for grep -q 'lid is the same' log
test -e shop/queue/lids.job

# A pipe doesn't block the watcher.
mkfifo shop/exports/pipe.part
wait_for grep -q 'refused pipe.part: not a regular file' log

# The exporter may replace the whole folder.
rm -r shop/exports
mkdir shop/exports
drilled 20 > shop/exports/base.part
drilled 25 > shop/exports/lid.part
wait_for test -e shop/hold/lids.job
grep -qF 'the 6 mm hole at (20, 10) moved to (25, 10)' shop/hold/lids.txt
test -e shop/queue/bases.job

# A change that's made while it's down is found at the next start, even for the longest name.
kill -KILL $watcher
wait $watcher || true
long=$(printf '%0251d' 0)
echo 'cut 1 base' > "shop/queue/$long.job"
plate > shop/exports/base.part
start
test -e shop/hold/bases.job
test -e "shop/hold/$long.job"
test -e "shop/hold/$long.txt"

# It doesn't go on watching a folder that has gone.
mv shop elsewhere
wait_for grep -q "can't go on watching" log
status=0
wait $watcher || status=$?
test $status = 2
