import ./obj
import ./patches { Run }
import ./shapes { Shading, painted }

// Four triangles around a peak, with its place in each one varied. The west corner is given.
fn tent(west: Str) -> Model {
  vertices = "v 0 0 1\nv 4 0 0\nv -2 4 0\nv {west}\nv -2 -4 0\n"
  obj.parse(vertices + "f 3 1 2\nf 1 3 4\nf 4 5 1\nf 5 2 1\n").model
}

const peak_to_east = Split {
  vertex: 0,
  parent: 1,
  offset: Point { x: -4, y: 0, z: 1 },
  moved: [1, 2],
  first: Wing { id: 0, corner: 1 },
  last: Wing { id: 3, corner: 2 },
}

const peak_to_north = Split {
  vertex: 0,
  parent: 2,
  offset: Point { x: 2, y: -4, z: 1 },
  moved: [2, 3],
  first: Wing { id: 1, corner: 0 },
  last: Wing { id: 0, corner: 1 },
}

fn Mesh.collapse_bare(edit self, take split: Split) -> Bool {
  var patched = split
  @collapse(edit patched, Arrivals {})
}

test "a collapse removes a vertex and two triangles, and its split brings them back" {
  model = tent("-4 0 0")
  var mesh = Mesh.of(model)
  expect mesh.collapse_bare(peak_to_east)
  expect obj.format(mesh.to_model(model.palette)).utf8_lossy()
    == "v 4 0 0\nv -2 4 0\nv -4 0 0\nv -2 -4 0\nf 1 2 3\nf 3 4 1\n"
  expect mesh.refine(peak_to_east)
  expect mesh.to_model(model.palette) == model
}

test "a collapse is skipped if it leaves a triangle without area or flips it" {
  (west, is_allowed) = each(("-3 0 0", true), ("-2 0 0", false), ("-1 0 0", false))
  var mesh = Mesh.of(tent(west))
  expect mesh.collapse_bare(peak_to_north) == is_allowed
  expect (mesh == Mesh.of(tent(west))) == (not is_allowed)
}

test "a split that doesn't fit changes nothing" {
  var mesh = Mesh.of(tent("-4 0 0"))
  expect mesh.collapse_bare(peak_to_east)
  before = mesh
  expect not mesh.refine(
    each(
      Split { ..peak_to_east, vertex: 2 },
      Split { ..peak_to_east, parent: 9 },
      Split { ..peak_to_east, parent: 2 },
      Split { ..peak_to_east, moved: [1, 9] },
      Split { ..peak_to_east, first: Wing { id: 1, corner: 0 } },
      Split { ..peak_to_east, last: Wing { id: 2, corner: 0 } },
      Split { ..peak_to_east, last: peak_to_east.first },
      Split { ..peak_to_east, textures: [Run { start: 0, end: 9, value: none }] },
      Split { ..peak_to_east, normals: [Run { start: 0, end: 9, value: none }] },
    )
  )
  expect mesh == before
}

test "a split brings back the values that its collapse removed" {
  shading = each(Shading.all)
  model = painted(tent("-4 0 0"), _ => 0, _ => shading)
  var mesh = Mesh.of(model), split = copy peak_to_east
  expect mesh.collapse(edit split, Arrivals {})
  expect mesh.to_model(model.palette).skin.textures
    == Map.of_pairs([(0, model.skin.textures[1]), (1, model.skin.textures[2])])
  expect mesh.refine(split)
  expect mesh.to_model(model.palette) == model
}
