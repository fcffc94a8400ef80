#!/bin/sh
# Runs a hillside of 180,000 triangles, in two materials, through each command of $PROGRAM.
set -eu

awk 'BEGIN {
  n = 300
  for (y = 0; y <= n; y++) for (x = 0; x <= n; x++)
    printf "v %d %d %d\n", 100 * x, 100 * y, 1000 + 900 * sin(x / 17) * cos(y / 23) + (x * y) % 13
  for (y = 0; y < n; y++) {
    if (y == 0) print "usemtl stone"
    if (y == 100) print "usemtl moss"
    for (x = 0; x < n; x++) {
      at = y * (n + 1) + x + 1
      print "f", at, at + 1, at + n + 2
      print "f", at + n + 2, at + n + 1, at
    }
  }
}' > hill.obj

triangles() { grep -c '^f' "$1"; }
boundaries() { awk '$1 == "v" && ($2 % 30000 == 0 || $3 % 30000 == 0 || $3 == 10000)' "$1"; }

"$PROGRAM" pack hill.obj hill.pmesh
"$PROGRAM" export hill.pmesh whole.obj
cmp hill.obj whole.obj

"$PROGRAM" export hill.pmesh small.obj --budget 5001
test "$(triangles small.obj)" = 5000

"$PROGRAM" export hill.pmesh backed.obj --two-sided moss 2> err
grep -qx 'pmesh: added 120000 back faces' err
awk '{ print } $2 == "moss" { is_moss = 1 } is_moss && $1 == "f" { print "f", $2, $4, $3 }' hill.obj |
  cmp - backed.obj

# A refinement takes at most four triangles, with its backs.
"$PROGRAM" export hill.pmesh backed.obj --two-sided moss --budget 9001
test "$(triangles backed.obj)" -le 9001
test "$(triangles backed.obj)" -gt 8997

# Each level's reported total is enough to export it, with the boundaries as they were.
boundaries hill.obj > boundaries.txt
"$PROGRAM" levels hill.pmesh > levels.txt
test "$(wc -l < levels.txt)" -gt 10
tail -n +3 levels.txt | while read -r _ count _ total _; do
  head -c "$total" hill.pmesh | "$PROGRAM" export - level.obj
  test "$(triangles level.obj)" = "$count"
  boundaries level.obj | cmp - boundaries.txt
done
