import ./archive { no_budget }
import ./measures { boundary_sides }
import ./model { Point }
import ./shapes { ground, painted, torus }

// An export renumbers vertices and materials, so this gives the boundary by positions and names.
fn boundary_in(text: [u8]) -> Set<(Point, Point, List<u8>)> {
  model = obj.parse(text).model
  Set.of(boundary_sides(model.triangles).map(((from, to, material)) => {
    (model.vertices[from], model.vertices[to], copy model.palette.materials[material])
  }))
}

test "every exported OBJ has the original's boundaries, and no new ones" (
  has_skin: Bool,
  hole: u8,
  roughness: u8,
  seed: u64,
) {
  var model = ground(6, roughness % 20, moss_from: 2, seed: seed)
  model.triangles.remove(hole % model.triangles.size)
  if has_skin { model = painted(model, id => Int(id >= 36), _ => :flat) }
  text = obj.format(model)
  (file, boundary) = (pack_obj(text).bytes, boundary_in(text))
  coarse = open_or_refuse(file).levels[0].triangles
  expect coarse < model.triangles.size
  for budget in coarse..=model.triangles.size by 2 {
    expect boundary_in(export_obj(file, budget).bytes) == boundary
  }

  expect export_obj(file, no_budget).bytes == text
}

test "a file that's cut at any byte exports what the whole one does at its last whole level" {
  model = each(torus(5, 50), painted(ground(5, 5, moss_from: 5), _ => 0, _ => :smooth))
  file = pack_obj(obj.format(model)).bytes
  levels = open_or_refuse(file).levels
  models = levels.map(level => export_obj(file, level.triangles).bytes)
  expect levels.size >= 3
  for size in 0..=file.size {
    match levels.find_last_where(level => level.end <= size) {
      some(index) => expect export_obj(file[..size], no_budget).bytes == models[index]
      none => expect export_obj(file[..size], no_budget) fails Refusal { .. }
    }
  }
}
