import ./corners
import ./obj
import ./shapes { ground, painted }

// Four triangles around vertex 5. The first has the corners that are given.
fn seam_in_tent(first_face: Str) -> List<Int> {
  values = "vt 0.5\nvt 0.50\nvt 0.5\n"
  faces = "f {first_face}\nf 2/1 3/1 5/1\nf 3/1 4/1 5/1\nf 4/1 1/1 5/1\n"
  model = obj.parse("v 0 0 0\n".repeat(7) + values + faces).model
  texture_seam_vertices(model.triangles, model.skin.textures).map(vertex => vertex + 1).sorted()
}

test "values are the same just if they're written identically, on whichever lines" {
  expect seam_in_tent("1/3 2/3 5/3").is_empty()
  expect seam_in_tent("1/2 2/2 5/2") == [1, 2, 5]
}

test "a seam has two ends, even if its triangles differ at only one" {
  expect seam_in_tent("1/1 2/2 5/1") == [2, 5]
  expect seam_in_tent("1/1 2/1 5/2") == [1, 2, 5]
}

test "having no texture coordinate differs from having one" {
  expect seam_in_tent("1 2 5") == [1, 2, 5]
}

test "a vertex whose corners differ counts as on a seam, even if no edge is one" {
  expect seam_in_tent("6/2 7/2 5/2") == [5]
}

test "the vertices on seams are those that two patches of the texture use" {
  model = painted(ground(3, 5, moss_from: 3), id => Int(id >= 6), _ => :smooth)
  expect texture_seam_vertices(model.triangles, model.skin.textures) == Set.of([4, 5, 6, 7])
  expect corners.mixed_vertices(model.triangles, model.skin.normals).is_empty()
}
