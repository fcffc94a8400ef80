#!/bin/sh
# Packs a model in which thousands of triangles meet at one vertex. It takes well under a second.
set -eu

# A round floor of 4,000 triangles, with a leaning tooth on every other spoke.
awk 'BEGIN {
  n = 4000
  for (i = 0; i < n; i++) {
    r = i % 2 ? 3e8 : 1e8
    printf "v %d %d %d\n", r * cos(6.2831853 * i / n), r * sin(6.2831853 * i / n), i % 2 * 1e8
  }
  print "v 0 0 0"
  for (i = 0; i < n; i++) print "f", n + 1, i + 1, (i + 1) % n + 1
  for (i = 0; i < n; i += 2) print "f", i + 1, (i + 2) % n + 1, i + 2
}' > crown.obj

timeout 30 "$PROGRAM" pack crown.obj crown.pmesh
