// Texture coordinates and normals, from an OBJ through `pack` and `export`.
import server/scenarios { run_command }
import ./main { printed_by, says, with_files }

const slabs = "v 0 0 0\nv 100 0 0\nv 100 100 0\nv 0 100 0\nv 10 20 0\nv 200 0 0\nv 300 0 0\n"
  + "v 300 100 0\nv 200 100 0\nv 210 20 1\n"
  + "vt 0.9 0.9\nvt 0.100000   0.200000\nvt 0 0\nvt 1. -0.0000\nvt 1 1\nvt 1E-005 1\n"
  + "vt 0.100000 0.200000\n"
  + "vn -.1 -.1 1\nvn .1 -.1 1\nvn .1 .1 1\nvn -.1 .1 1\nvn 0 0 1\n"
  + "usemtl moss\nf 1/3/1 2/4/2 5/2/5\nf 2/4/2 3/5/3 5/-1/-1\nf 3/5/3 4/6/4 5/7/5\n"
  + "f 4/6/4 1/3/1 5/2/5\n"
  + "usemtl stone\nf 6//6 7//6 10//6\nf 7//7 8//7 10//7\nf 8//8 9//8 10//8\nf 9//9 6//9 10//9\n"
  + "vn 0 -0.050 0.999\nvn 0.011 0 1.000\nvn 0 0.012 1.000\nvn -0.100 0 0.995\n"

const whole_slabs = "v 0 0 0\nv 100 0 0\nv 100 100 0\nv 0 100 0\nv 10 20 0\nv 200 0 0\nv 300 0 0\n"
  + "v 300 100 0\nv 200 100 0\nv 210 20 1\n"
  + "vt 0 0\nvt 1. -0.0000\nvt 0.100000 0.200000\nvt 1 1\nvt 1E-005 1\n"
  + "vn -.1 -.1 1\nvn .1 -.1 1\nvn 0 0 1\nvn .1 .1 1\nvn -.1 .1 1\nvn 0 -0.050 0.999\n"
  + "vn 0.011 0 1.000\nvn 0 0.012 1.000\nvn -0.100 0 0.995\n"
  + "usemtl moss\nf 1/1/1 2/2/2 5/3/3\nf 2/2/2 3/4/4 5/3/3\nf 3/4/4 4/5/5 5/3/3\n"
  + "f 4/5/5 1/1/1 5/3/3\n"
  + "usemtl stone\nf 6//6 7//6 10//6\nf 7//7 8//7 10//7\nf 8//8 9//8 10//8\nf 9//9 6//9 10//9\n"

const coarse_slabs = "v 0 0 0\nv 100 0 0\nv 100 100 0\nv 0 100 0\nv 200 0 0\nv 300 0 0\n"
  + "v 300 100 0\nv 200 100 0\n"
  + "vt 1. -0.0000\nvt 1 1\nvt 0 0\nvt 1E-005 1\n"
  + "vn .1 -.1 1\nvn .1 .1 1\nvn -.1 -.1 1\nvn -.1 .1 1\nvn 0.011 0 1.000\nvn 0 0.012 1.000\n"
  + "usemtl moss\nf 2/1/1 3/2/2 1/3/3\nf 3/2/2 4/4/4 1/3/3\n"
  + "usemtl stone\nf 6//5 7//5 5//5\nf 7//6 8//6 5//6\n"

const seamed = "v 0 0 0\nv 100 0 0\nv 100 100 0\nv 0 100 0\nv 10 20 0\nv 200 0 0\nv 300 0 0\n"
  + "v 300 100 0\nv 200 100 0\nv 205 10 0\n"
  + "vt 0 0\nvt 0.4 0.6\nvt 1 1\nvt 0 1\nvt 0.2 0.8\nvt 1 0\nvt 0.05 0.1\nvt 1 0.9\nvt 0.9 1\n"
  + "f 1/1 2/2 5/5\nf 2/2 3/3 5/5\nf 3/3 4/4 5/5\nf 4/4 1/1 5/5\nf 6/1 7/6 10/7\nf 7/6 8/8 10/7\n"
  + "f 8/9 9/4 10/7\nf 9/4 6/1 10/7\n"

const coarse_seamed = "v 0 0 0\nv 100 0 0\nv 100 100 0\nv 0 100 0\nv 200 0 0\nv 300 0 0\n"
  + "v 300 100 0\nv 200 100 0\nv 205 10 0\n"
  + "vt 0 0\nvt 0.4 0.6\nvt 0 1\nvt 1 1\nvt 1 0\nvt 0.05 0.1\nvt 1 0.9\nvt 0.9 1\n"
  + "f 1/1 2/2 4/3\nf 2/2 3/4 4/3\nf 5/1 6/5 9/6\nf 6/5 7/7 9/6\nf 7/8 8/3 9/6\nf 8/3 5/1 9/6\n"

const coarse_shape = "v 0 0 0\nv 100 0 0\nv 100 100 0\nv 0 100 0\nv 200 0 0\nv 300 0 0\n"
  + "v 300 100 0\nv 200 100 0\n"
  + "f 2 3 1\nf 3 4 1\nf 6 7 5\nf 7 8 5\n"

const square_corners = "v 0 0 0\nv 100 0 0\nv 100 100 0\nv 0 100 0\n"

const square = "{square_corners}v 80 90 0 # middle\n"
  + "vt 0.75 0.5\nvt 0.5 0.5\nvt 0 1\nvt 0 0\nvt 0.25 0.5\n"
  + "f 1/1 2/2 5/5\nf 2/2 3/3 5/5\nf 3/3 4/4 5/5\nf 4/4 1/1 5/5"

test "texture coordinates and normals are exported at every budget" with scenarios {
  with_files([("slabs.obj", slabs)], () => {
    expect run_command("pack slabs.obj slabs.pmesh")
      == says("packed 2 levels, from 4 to 8 triangles, in 262 bytes")
    expect printed_by("export slabs.pmesh -") == whole_slabs
    expect printed_by("export slabs.pmesh - --budget 4") == coarse_slabs
  })
}

test "seams and smears stop collapses, unless only the shape is packed" with scenarios {
  with_files([("seam.obj", seamed)], () => {
    expect run_command("pack seam.obj seam.pmesh")
      == says("packed 2 levels, from 6 to 8 triangles, in 186 bytes")
    expect printed_by("export seam.pmesh - --budget 6") == coarse_seamed
    warning = "warning: left out texture coordinates"
    expect run_command("pack seam.obj shape.pmesh --shape-only")
      == says("{warning}\npmesh: packed 2 levels, from 4 to 8 triangles, in 107 bytes")
    expect printed_by("export shape.pmesh - --budget 4") == coarse_shape
  })
}

test "a triangle that came with no area in the texture doesn't end up mirrored" with scenarios {
  with_files([("square.obj", square)], () => {
    expect printed_by("pack square.obj square.pmesh") == ""
    expect printed_by("export square.pmesh - --budget 2")
      == "{square_corners}vt 0 1\nvt 0 0\nvt 0.5 0.5\nvt 0.75 0.5\nf 3/1 4/2 2/3\nf 4/2 1/4 2/3\n"
  })
}
