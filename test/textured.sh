#!/bin/sh
# Packs a smooth, textured rock of 20,000 triangles, or of 2 × $1² if that's given.
set -eu

# The texture wraps around the rock, so it has a seam from pole to pole.
awk -v n="${1:-100}" '
  function corner(row, column,  vertex) {
    vertex = row == 0 ? 1 : row > n ? n * n + 2 : (row - 1) * n + column % n + 2
    return vertex "/" (row * (n + 1) + column + 1) "/" vertex
  }
  BEGIN {
    for (row = 0; row <= n + 1; row++) for (column = 0; column <= n; column++) {
      printf "vt %.6f %.6f\n", column / n, row / (n + 1)
      if (column == n || (column > 0 && (row == 0 || row > n))) continue
      down = 3.14159265 * row / (n + 1); around = 6.2831853 * column / n
      x = sin(down) * cos(around); y = sin(down) * sin(around); z = cos(down)
      r = n * (100 + 9 * sin(5 * x) * cos(4 * y) + 6 * sin(7 * z))
      printf "v %d %d %d\nvn %.6f %.6f %.6f\n", r * x, r * y, r * z, x, y, z
    }
    for (row = 0; row <= n; row++) for (column = 0; column < n; column++) {
      if (row < n) print "f", corner(row, column), corner(row + 1, column), corner(row + 1, column + 1)
      if (row > 0) print "f", corner(row, column), corner(row + 1, column + 1), corner(row, column + 1)
    }
  }' > rock.obj

# Prints each corner's position, texture coordinate and normal.
corners() {
  awk '$1 != "f" { line[$1, ++count[$1]] = $0 }
    $1 == "f" { for (i = 2; i <= 4; i++) { split($i, n, "/"); print line["v", n[1]], line["vt", n[2]], line["vn", n[3]] } }' "$1"
}
on_seam() { grep -E 'vt [01]\.000000' "$1"; }
export LC_ALL=C

"$PROGRAM" pack rock.obj rock.pmesh
test $((3 * $(wc -c < rock.pmesh))) -lt "$(wc -c < rock.obj)"

corners rock.obj > corners.txt
"$PROGRAM" export rock.pmesh whole.obj
corners whole.obj | cmp - corners.txt

# A back has its front's first, third and second corners, with their normals reversed.
"$PROGRAM" export rock.pmesh backed.obj --two-sided ''
corners backed.obj > backed.txt
awk '{
  print
  for (i = NF - 2; i <= NF; i++) if ($i + 0 != 0) $i = $i ~ /^-/ ? substr($i, 2) : "-" $i
  back[NR % 3] = $0
  if (NR % 3 == 0) print back[1] "\n" back[0] "\n" back[2]
}' corners.txt | cmp - backed.txt

# Each cut of the file has only corners that the original has, and both sides of the seam.
sort -u corners.txt > given.txt
on_seam given.txt > seam.txt
"$PROGRAM" levels rock.pmesh > levels.txt
test "$(wc -l < levels.txt)" -gt 10
tail -n +3 levels.txt | while read -r _ count _ total _; do
  head -c "$total" rock.pmesh | "$PROGRAM" export - level.obj
  test "$(grep -c '^f' level.obj)" = "$count"
  corners level.obj | sort -u > kept.txt
  test -z "$(comm -13 given.txt kept.txt)"
  on_seam kept.txt | cmp - seam.txt
done
