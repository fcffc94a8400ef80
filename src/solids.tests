import ./model { Point }
import ./obj
import ./shapes { lens, roof }

fn volumes_in(model: Model) -> List<Integer> {
  Solids.of(model, Mesh.of(model), Fans.of(model)).volumes.values()
}

test "only a closed piece that encloses something is a solid" {
  expect volumes_in(roof(4, 3, 0)).is_empty()
  expect volumes_in(lens(4, 3, 3, 0)).is_empty()
  expect volumes_in(lens(4, 3, -2, 0)) == [Integer.from_int(200_000_000_000)]
  expect volumes_in(lens(4, -2, 3, 0)) == [Integer.from_int(-200_000_000_000)]
}

test "a volume is exact at any scale" {
  bits = each(0, 13, 14, 46)
  var model = lens(4, 3, -2, 0)
  for edit point in model.vertices {
    scale = 1 << bits
    point = Point { x: scale * point.x, y: scale * point.y + 1, z: scale * point.z }
  }

  expect volumes_in(model) == [Integer.from_int(200_000_000_000).shl(3 * bits)]
}

test "vertices are in one piece just if triangles connect them" {
  model = obj.parse("v 0 0 0\n".repeat(11) + "f 1 10 11\nf 2 4 6\nf 3 5 9\nf 9 8 10\n").model
  expect find_pieces(model, Mesh.of(model), Fans.of(model)) == [0, 1, 0, 1, 0, 1, 6, 0, 0, 0, 0]
}
