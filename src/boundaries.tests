import ./shapes { ground, torus }

test "the border of a square is its outer vertices" {
  expect border_vertices(ground(3, 5, moss_from: 1).triangles)
    == Set.of([0, 1, 2, 3, 4, 7, 8, 11, 12, 13, 14, 15])
}

test "the rim of a hole is a border" {
  var triangles = torus(5, 0).triangles
  hole = triangles.remove(7)
  expect border_vertices(triangles) == Set.of(hole.corners())
}

test "a material boundary is the vertices that both materials use" {
  expect material_boundary_vertices(ground(3, 5, moss_from: 1).triangles) == Set.of([1, 5, 9, 13])
}

test "a closed shape of one material has no boundaries" {
  triangles = torus(5, 0).triangles
  expect border_vertices(triangles).is_empty() and material_boundary_vertices(triangles).is_empty()
}
