#!/bin/sh
# Compares sheets of 5,000 round-ended slots with the built program, $PROGRAM.
set -eu

# sheet STYLE RADIUS NUDGE: a disc with slots of that radius, of which NUDGE moves one. They're
# drawn as polylines, or turned and in loose pieces, or in facets.
sheet() {
  awk -v style="$1" -v r="$2" -v nudge="$3" '
    function arc(x, y, from, to) {
      printf "0\nARC\n10\n%.6f\n20\n%.6f\n40\n%s\n50\n%s\n51\n%s\n", -y, x, r, from + 90, to + 90
    }
    function line(x, y, u, v) {
      printf "0\nLINE\n10\n%.6f\n20\n%.6f\n11\n%.6f\n21\n%.6f\n", -y, x, -v, u
    }
    function vertex(x, y, bulge) { printf "10\n%.6f\n20\n%.6f\n42\n%d\n", x, y, bulge }
    function facets(x, y, radius, from, count,    k, a, b) {
      for (k = 0; k < count; k++) {
        a = pi * (from + k / count); b = pi * (from + (k + 1) / count)
        printf "line %.6f %.6f %.6f %.6f\n",
          x + radius * cos(a), y + radius * sin(a), x + radius * cos(b), y + radius * sin(b)
      }
    }
    BEGIN {
      pi = atan2(0, -1)
      if (style == "facets") { facets(0, 0, 1500, 0.1, 700); facets(0, 0, 1500, 1.1, 700) }
      else printf "0\nSECTION\n2\nENTITIES\n0\nCIRCLE\n10\n0\n20\n0\n40\n1500\n"
      for (i = 0; i < 5000; i++) {
        x = i % 50 * 40 - 1000 + (i == 777) * nudge; y = int(i / 50) * 15 - 700
        if (style == "polylines") {
          printf "0\nLWPOLYLINE\n70\n1\n"
          vertex(x, y - r, 0); vertex(x + 20, y - r, 1)
          vertex(x + 20, y + r, 0); vertex(x, y + r, 1)
        } else if (style == "pieces") {
          line(x, y - r, x + 20, y - r); line(x, y + r, x + 20, y + r)
          arc(x + 20, y, -90, 17); arc(x + 20, y, 17, 90); arc(x, y, 90, 200); arc(x, y, 200, 270)
        } else {
          print "line", x, y - r, x + 20, y - r; print "line", x, y + r, x + 20, y + r
          facets(x + 20, y, r, -0.5, 36); facets(x, y, r, 0.5, 36)
        }
      }
      if (style != "facets") printf "0\nENDSEC\n0\nEOF\n"
    }'
}

# compared STATUS BEFORE AFTER: this gets $seconds of processor time, about ten times what it needs.
compared() {
  status=0
  (ulimit -t "$seconds"; exec "$PROGRAM" compare "$2" "$3" > out) || status=$?
  test $status = "$1"
}

sheet polylines 4 0 > drawn.dxf
sheet pieces 4 0 > turned.dxf
sheet polylines 4 0.01 > nudged.dxf
sheet pieces 4.1 0 > wider.dxf
sheet facets 4 0 > faceted.part

seconds=5
compared 0 drawn.dxf turned.dxf
compared 1 turned.dxf nudged.dxf
printf 'changed\n- the 28 x 8 mm cutout at (90, -475) moved to (90.01, -475)\n' | diff - out

seconds=15
compared 0 faceted.part turned.dxf
compared 1 drawn.dxf wider.dxf
grep -q '4,980 more cutouts moved or went' out
