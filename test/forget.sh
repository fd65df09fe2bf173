#!/bin/sh
# Clears 3,000 finished parts out of a shop with 20 in use, through the built program, $PROGRAM.
set -eu

mkdir -p shop/exports shop/queue
awk 'BEGIN {
  for (i = 0; i < 3020; i++) {
    file = "shop/exports/" (i < 20 ? "live" : "done") i ".part"
    w = 100 + i
    printf "line 0 0 %d 0\nline %d 0 %d 50\nline %d 50 0 50\nline 0 50 0 0\n", w, w, w, w > file
    close(file)
  }
}'

# These are in one order as bytes, and in the other as text, since the first isn't UTF-8.
cp shop/exports/done20.part "$(printf 'shop/exports/done\200.part')"
cp shop/exports/done21.part "$(printf 'shop/exports/done\303\251.part')"

for i in $(seq 0 2999); do echo "cut 1 live$((i % 20))" > "shop/queue/$i.job"; done
"$PROGRAM" check shop > /dev/null
rm shop/exports/done*
"$PROGRAM" forget shop > out
test "$(grep -ac ' is gone from the exports' out)" = 3002
tail -n 3002 out | head -n 3000 > forgotten
seq 20 3019 | sed 's/^/forgot done/' | LC_ALL=C sort | diff - forgotten
test "$(tail -n 1 out)" = "$(printf 'forgot done\303\251')"
test "$(grep -ac done shop/catalog.json)" = 0
test "$(grep -o '"live[0-9]*"' shop/catalog.json | wc -l)" = 20
test -z "$("$PROGRAM" forget shop 2>&1)"
