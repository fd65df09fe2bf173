#!/bin/sh
# Runs a very large part and a very large shop through the built program, $PROGRAM.
set -eu

# panel TURNED NUDGE: a wavy disk of 100,000 lines with 100,000 holes. A turned one is also shifted
# and has every line split. NUDGE moves one hole.
panel() {
  awk -v turned="$1" -v nudge="$2" '
    function at(x, y) {
      return turned ? sprintf("%.3f %.3f", 0.12345 - y, x + 77.7777) : sprintf("%.3f %.3f", x, y)
    }
    function corner(i) {
      i %= n
      X = (1500 + 3 * sin(i * 0.3)) * cos(6.283185307 * i / n)
      Y = 1500 * sin(6.283185307 * i / n)
    }
    BEGIN {
      n = 100000
      for (i = 0; i < n; i++) {
        corner(i); x = X; y = Y; corner(i + 1)
        if (turned) {
          middle = at((2 * x + X) / 3, (2 * y + Y) / 3)
          print "line", middle, at(x, y)
          print "line", middle, at(X, Y)
        } else print "line", at(x, y), at(X, Y)
        print "hole", at(i % 316 * 3 - 474 + (i == 777) * nudge, int(i / 316) * 3 - 474), 1
      }
    }'
}

panel 0 0 > drawn
panel 1 0 > turned
panel 1 0.5 > nudged
test "$("$PROGRAM" compare drawn turned)" = same
status=0
"$PROGRAM" compare drawn nudged > out || status=$?
test $status = 1
printf 'changed\n- the 1 mm hole at (468.123, 38.778) moved to (468.123, 39.278)\n' | diff - out

# assembly PREFIX NUDGE: 5,000 plates, with the hole of every hundredth moved by NUDGE.
assembly() {
  rm -rf shop/exports
  mkdir -p shop/exports
  awk -v prefix="$1" -v nudge="$2" 'BEGIN {
    for (i = 0; i < 5000; i++) {
      file = "shop/exports/" prefix i ".part"
      w = 100 + i % 50
      printf "line 0 0 %d 0\nline %d 0 %d 50\nline %d 50 0 50\nline 0 50 0 0\n", w, w, w, w > file
      printf "hole %d %.1f 2\n", 10 + (i % 100 == 0) * nudge, 3 + int(i / 50) / 10 > file
      close(file)
    }
  }'
  "$PROGRAM" check shop > out
}

mkdir -p shop/queue
for i in $(seq 0 4999); do echo "cut 1 old$i" > "shop/queue/$i.job"; done
test "$("$PROGRAM" check shop 2>&1 | grep -c ' \(.*\)\.job names an unknown part: old\1$')" = 5000
assembly old 0
assembly new 0
test "$(grep -c '^old\(.*\) was renamed to new\1$' out)" = 5000
assembly new 1
test "$(ls shop/hold | grep -c '^\(.*0\)*0\.job$')" = 50
test "$(ls shop/queue | wc -l)" = 4950

# The revision is rolled back, with every job in the queue under its part's newer name.
# Each has a comment, and one of those is 4,000,000 #s.
rm shop/hold/*
for i in $(seq 0 4999); do echo "cut 1 new$i#rush" > "shop/queue/$i.job"; done
head -c 4000000 /dev/zero | tr '\0' '#' | sed 's/^/cut 1 new0/' > shop/queue/0.job
assembly old 0
test "$(grep -c '^new\(.*\) was renamed to old\1$' out)" = 5000
test "$(ls shop/hold | grep -c '^\(.*0\)*0\.job$')" = 50
test "$(ls shop/queue | wc -l)" = 4950

# 300 panels of one outline are all renamed and changed, so each may be any of the old ones. Rolling
# that back mustn't describe every pair of them to every job.
panels() {
  rm -rf shop/exports
  mkdir shop/exports
  for i in $(seq 300); do
    printf 'line 0 0 900 0\nline 900 0 900 50\nline 900 50 0 50\nline 0 50 0 0\nhole %d %d 2\n' \
      "$i" "$2" > "shop/exports/$1$i.part"
  done
  "$PROGRAM" check shop > out
}

rm -r shop
mkdir -p shop/queue
panels old 10
panels new 15
echo 'cut 1 new7' > shop/queue/panel.job
panels old 10
test -e shop/hold/panel.job
test "$(wc -c < shop/hold/panel.txt)" -lt 100000
