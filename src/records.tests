import ./model { Triangle }
import ./shapes { Shading, ground, normal, painted, stone_and_moss, texture }

test "a split, worked by hand" {
  split = Split {
    vertex: 300,
    parent: 299,
    offset: Point { x: -4, y: 0, z: 1 },
    moved: [8, 6],
    first: Wing { id: 7, corner: 1 },
    last: Wing { id: 9, corner: 2 },
  }

  expect encode_splits(:shape_only, [split]) == [0xac, 2, 1, 7, 0, 2, 14, 7, 2, 3, 6]

  patched = Split {
    ..split,
    textures: [Run { start: 2, end: 6, value: texture("7") }],
    normals: [
      Run { start: 0, end: 3, value: normal("0 0 1") },
      Run { start: 5, end: 8, value: none },
    ],
  }

  expect encode_splits(:with_skin, [patched])
    == concat([encode_splits(:shape_only, [split]), [0, 1, '7'], [3, 0, 3, 5], "0 0 1", [5, 8, 0]])
}

test "a coarse model, worked by hand" {
  palette = Palette { materials: [copy "m".bytes] }
  mesh = Mesh {
    vertices: Map.of_pairs([(5, Point { x: 1, y: 3, z: 0 }), (2, Point { x: 1, y: 0, z: -1 })]),
    triangles: Map.of_pairs([(4, Triangle { a: 5, b: 2, c: 5 })]),
  }

  expect encode_coarse(:shape_only, palette, mesh)
    == concat([[0, 1, 1, 'm'], [2, 4, 2, 0, 1, 6, 0, 6, 2], [1, 8, 5, 5, 0, 0]])

  textures =
    Map.of_pairs([(TriangleId(4), Trio { a: texture("7"), b: texture("0.5"), c: texture("7") })])
  expect encode_coarse(:with_skin, palette, Mesh { ..mesh, skin: Skin { textures } })
    == concat([[11, 2, 1, '7', 2, 210, '5', 1, 8, 0, 2, 1], [2, 0, 0], encode_shape(palette, mesh)])
}

test "any splits are read back" (splits: List<Split>) {
  shapes = splits.map(split => Split { ..split, textures: [], normals: [] })
  expect decode_splits(:shape_only, encode_splits(:shape_only, splits)) == shapes

  // Generated text is seldom a value, so some are added.
  var patched = copy splits
  for edit split in patched {
    split.textures.push(run_over_ring(split.moved, texture("0.{split.vertex} {split.offset.x}")))
    split.normals.push(Run { start: split.parent, end: 9, value: normal("-0.25 1E-005 .5") })
  }

  expect decode_splits(:with_skin, encode_splits(:with_skin, splits + patched)) == splits + patched
}

test "a coarse model is read back, wherever its vertices are" (points: [Point; 9]) {
  var model = ground(2, 0, moss_from: 1)
  model.vertices = copy points[..]
  mesh = Mesh.of(model)
  expect decode_coarse(:shape_only, encode_coarse(:shape_only, model.palette, mesh))
    == (model.palette, mesh)
}

test "a coarse model is read back with its skin" (charts: [i8?; 8], shadings: [Shading; 8]) {
  model = painted(
    ground(2, 0, moss_from: 1),
    id => charts[id].map(chart => Int(chart)),
    id => shadings[id],
  )
  bytes = encode_coarse(:with_skin, model.palette, Mesh.of(model))
  expect decode_coarse(:with_skin, bytes) == (model.palette, Mesh.of(model))
}

test "a layer can't pick a value that it lacks, list an empty one, or have bytes left over" {
  expect decode_layer<1>([1, 1, '7', 1, 0, 0, 0, 0]).size == 1
  expect decode_layer<1>([1, 1, '7', 1, 0, 0, 0, 2]) fails Malformed {}
  expect decode_layer<1>([1, 0, 0]) fails Malformed {}
  expect decode_layer<1>([0, 0, 0]) fails Malformed {}
}

test "a coarse model can't name a vertex or a material that it lacks" {
  var mesh = Mesh.of(ground(1, 0, moss_from: 1))
  mesh.triangles[7] =
    each(Triangle { a: 0, b: 1, c: 4 }, Triangle { a: 0, b: 1, c: 2, material: 2 })
  expect decode_coarse(
    :shape_only,
    encode_coarse(:shape_only, stone_and_moss(), mesh),
  ) fails Malformed {}
}

test "a coarse model can't repeat an id, or have bytes left over" {
  (names, vertex, triangle) = ([u8(0), 1, 0], [u8(0); 4], [u8(0); 5])
  expect decode_coarse(:shape_only, concat([names, [1], vertex, [1], triangle])).1.triangles.size
    == 1
  expect decode_coarse(:shape_only, concat([
    names,
    [2],
    vertex,
    vertex,
    [1],
    triangle,
  ])) fails Malformed {}
  expect decode_coarse(:shape_only, concat([
    names,
    [1],
    vertex,
    [2],
    triangle,
    triangle,
  ])) fails Malformed {}
  expect decode_coarse(:shape_only, concat([
    names,
    [1],
    vertex,
    [1],
    triangle,
    [0],
  ])) fails Malformed {}
}

test "a name can't smuggle in a line" {
  palette = Palette { ..stone_and_moss(), libraries: [copy "a.mtl\nf 1 2 3".bytes] }
  mesh = Mesh.of(ground(1, 0, moss_from: 1))
  expect decode_coarse(:shape_only, encode_coarse(:shape_only, palette, mesh)) fails Malformed {}
}

test "an id can't be negative" { expect decode_splits(:shape_only, [0, 1]) fails Malformed {} }

test "an id can't overflow" {
  expect decode_splits(:shape_only, concat([[1, 0xfe], [0xff; 8], [1]])) fails Malformed {}
}
