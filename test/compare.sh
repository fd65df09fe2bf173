#!/bin/sh
# Compares real files with the built program, $PROGRAM. It runs in an empty folder.
set -eu

printf 'line 0 0 40 0\nline 40 0 0 30\nline 0 30 0 0\n' > drawn
printf 'line 5 45 5 25\nline -25 5 5 45\nline 5 5 5 25\nline 5 5 -25 5\n' > turned
test "$("$PROGRAM" compare drawn turned)" = same

echo 'hole 0 12 4' >> turned
status=0
"$PROGRAM" compare drawn turned > out || status=$?
test $status = 1
grep -qx changed out
