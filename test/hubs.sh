#!/bin/sh
# Packs models in which thousands of triangles meet at one vertex, a hub. Each takes well under a
# second, but would take minutes if every spoke cost a walk around the hub.
set -eu

# Prints a model whose rim has n vertices, with a hub above it and another below.
model() {
  awk -v shape="$1" -v n="$2" -v height="$3" 'BEGIN {
    has_teeth = shape == "crown" || shape == "gear"
    for (i = 0; i < n; i++) {
      is_tooth = has_teeth && i % 2
      r = is_tooth ? 3e8 : 1e8
      printf "v %d %d %d\n", r * cos(6.2831853 * i / n), r * sin(6.2831853 * i / n), is_tooth * 1e8
    }
    printf "v 0 0 %d\nv 0 0 %d\n", height, -1e7
    for (i = 0; i < n; i++) {
      after = (i + 1) % n + 1
      second = (i + 2) % n + 1
      print "f", n + 1, i + 1, (shape == "two_sheets" ? second : after)
      if (shape == "crown" && i % 2 == 0) print "f", i + 1, second, after
      if (shape == "lens" || shape == "gear") print "f", n + 2, after, i + 1
      if (shape == "fanned_base" && 0 < i && i < n - 1) print "f", 1, after, i + 1
    }
  }'
}

for shape in roof crown two_sheets lens gear fanned_base; do
  for height in 0 1e8; do
    model "$shape" 40000 "$height" > hub.obj
    timeout 30 "$PROGRAM" pack hub.obj hub.pmesh ||
      { echo "a $shape of height $height wasn't packed in time"; exit 1; }
    "$PROGRAM" export hub.pmesh - | cmp - hub.obj
  done
done
