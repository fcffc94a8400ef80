import ./obj
import ./shapes { names, normal }

const points = "v 0 0 0\nv 9 0 0\nv 0 9 0\n"

// Takes and returns the lines of an OBJ file that follow its vertices.
fn backed(lines: Str, materials: [Str]) -> Text {
  model = obj.parse(points + lines).model
  two_sided = TwoSided.of(model.palette, names(materials))
  obj.format(with_backs(model, two_sided)).utf8_lossy().trim_prefix(points)
}

test "each triangle of a named material is followed by its back" {
  faces = "f 1 2 3\nusemtl ivy\nf 2 3 1\nusemtl Ivy\nf 3 1 2\n"
  expect backed(faces, []) == faces
  expect backed(faces, ["ivy", "ivy"])
    == "f 1 2 3\nusemtl ivy\nf 2 3 1\nf 2 1 3\nusemtl Ivy\nf 3 1 2\n"
  expect backed(faces, ["Ivy", ""])
    == "f 1 2 3\nf 1 3 2\nusemtl ivy\nf 2 3 1\nusemtl Ivy\nf 3 1 2\nf 3 2 1\n"
}

test "a triangle gets a back even if it has no area, or one that was made by hand" {
  expect backed("f 1 2 2\nf 1 2 3\nf 1 3 2\n", [""])
    == "f 1 2 2\nf 1 2 2\nf 1 2 3\nf 1 3 2\nf 1 3 2\nf 1 2 3\n"
}

test "a back keeps each vertex's texture coordinate, and reverses its normal" {
  textures = "vt 0 0\nvt 1 0\nvt 0 1\n"
  expect backed("{textures}f 1/1 2/2 3/3\n", [""]) == "{textures}f 1/1 2/2 3/3\nf 1/1 3/3 2/2\n"

  normals = "vn 0 0 1\nvn 0 0 -1\nvn 0 +1 0\n"
  expect backed("{normals}f 1//1 2//2 3//3\n", [""])
    == "{normals}vn 0 -1 0\nf 1//1 2//2 3//3\nf 1//2 3//4 2//1\n"
}

test "a normal that's too long to reverse matters only if a back needs it" {
  long = "0 0 0.{"9".repeat(30)}"
  faces = "vn {long}\nf 1 2 3\nusemtl ivy\nf 1//1 2//1 3//1\n"
  expect backed(faces, [""]) == "vn {long}\nf 1 2 3\nf 1 3 2\nusemtl ivy\nf 1//1 2//1 3//1\n"
  expect backed(faces, ["ivy"]) fails LongNormal { .. }
}
