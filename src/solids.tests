import ./measures { volume }
import ./model { Point, Triangle }
import ./obj
import ./shapes { Cells, lens, roof, slate, stone_and_moss }
import ./simplify { simplify }
import ./steps { every_step, expect_nothing_left_to_collapse }

fn volumes_in(model: Model) -> List<Integer> {
  Solids.of(model, Mesh.of(model), Fans.of(model)).volumes.values()
}

test "only a closed piece that encloses something is a solid" {
  expect volumes_in(roof(4, 3, 0)).is_empty()
  expect volumes_in(lens(4, 3, 3, 0)).is_empty()
  expect volumes_in(lens(4, 3, -2, 0)) == [Integer.from_int(200_000_000_000)]
  expect volumes_in(lens(4, -2, 3, 0)) == [Integer.from_int(-200_000_000_000)]
}

test "a volume is exact at any scale" {
  bits = each(0, 13, 14, 46)
  var model = lens(4, 3, -2, 0)
  for edit point in model.vertices {
    scale = 1 << bits
    point = Point { x: scale * point.x, y: scale * point.y + 1, z: scale * point.z }
  }

  expect volumes_in(model) == [Integer.from_int(200_000_000_000).shl(3 * bits)]
}

test "vertices are in one piece just if triangles connect them" {
  model = obj.parse("v 0 0 0\n".repeat(11) + "f 1 10 11\nf 2 4 6\nf 3 5 9\nf 9 8 10\n").model
  expect find_pieces(model, Mesh.of(model), Fans.of(model)) == [0, 1, 0, 1, 0, 1, 6, 0, 0, 0, 0]
}

test "a low pyramid isn't flattened" {
  vertices = "v 0 0 0\nv 100 0 0\nv 100 100 0\nv 0 100 0\nv 50 50 1\n"
  model = obj.parse(vertices + "f 1 2 5\nf 2 3 5\nf 3 4 5\nf 4 1 5\nf 1 3 2\nf 1 4 3\n").model
  expect volume(model, model.triangles) == 20_000
  expect volume(model, simplify(model).coarse.triangles.values()) == 10_000
}

// Puts the pieces in one model, and checks each of them at every step.
fn expect_solids_kept(pieces: [Model]) {
  var model = Model { palette: stone_and_moss(), vertices: [], triangles: [] }
  var piece_of = List<Size>()
  for index, piece in pieces {
    first = model.vertices.size
    for t in piece.triangles {
      model.triangles.push(Triangle { ..t, a: first + t.a, b: first + t.b, c: first + t.c })
    }

    model.vertices.extend(piece.vertices)
    piece_of.grow_by(piece.vertices.size, index)
  }

  for mesh in every_step(model) {
    for index, piece in pieces {
      before = volume(piece, piece.triangles)
      left = mesh.triangles.values().filter(t => piece_of[t.a] == index)
      if before != 0 { expect volume(model, left).sign() == before.sign() }
    }
  }

  expect_nothing_left_to_collapse(model)
}

type Sides = Int where 3 <= it <= 9
data Lens { sides: Sides, top: i8, bottom: i8, seed: u64 }

test "no solid is flattened or turned inside out, even beside others" (
  lenses: [Lens; 2],
  cells: Cells,
  thickness: u8,
  seed: u64,
) {
  var pieces = lenses.map(one => lens(one.sides, one.top, one.bottom, 30_000, one.seed))
  pieces.push(slate(cells, 9, thickness % 3, seed))
  expect_solids_kept(pieces)
}

test "an edge that would have spoiled a solid goes once the solid has grown elsewhere" {
  expect_solids_kept([slate(5, 60, 1, u64(each(0..60)))])
}
