import random
import ./model { Point }
import ./shapes { Cells, Scrap, Shading, ground, normal, painted, texture, torus }
import ./simplify { simplify }
import ./skin { Skin, Trio }
import ./steps { every_step }

// These helpers follow NOTES.md, and share nothing with the code that they check.
data Side { from: VertexId, to: VertexId, ends: (Texture?, Texture?) }

fn sides_of(mesh: Mesh, id: TriangleId) -> List<Side> {
  (vertices, textures) = (mesh.triangles[id].corners(), listed(mesh.skin.textures.get(id)))
  [0, 1, 2].map(at => {
    (low, high) = if vertices[at] < vertices[(at + 1) % 3] {
      (at, (at + 1) % 3)
    } else {
      ((at + 1) % 3, at)
    }

    Side { from: vertices[low], to: vertices[high], ends: (textures[low], textures[high]) }
  })
}

fn listed<T: Copy + Owned>(trio: read Trio<T>?) -> [T?; 3] { [trio?.a, trio?.b, trio?.c] }

// Both sides of every seam.
fn seam_sides(mesh: Mesh) -> Set<Side> {
  sides = Set.of(mesh.triangles.keys().flat_map(id => sides_of(mesh, id)))
  var kinds = Map<(VertexId, VertexId), Int>()
  for side in sides { kinds.increment((side.from, side.to)) }
  sides.filter(side => kinds[(side.from, side.to)] > 1)
}

// Every number in these tests is a whole one with the same exponent.
fn winding(trio: Trio<Texture>) -> Int {
  points = [trio.a, trio.b, trio.c].map(value => {
    value.text.value.words().map(word => word.cut('e').0.to_int() else panic("not whole"))
  })

  [0, 1, 2].sum(at => points[at][0] * (points[(at + 1) % 3][1] - points[(at + 2) % 3][1])).sign()
}

// `charts` says which patch of the texture each triangle is in.
fn expect_skin_rules_at_every_step(model: Model, charts: [Int?]) {
  var given = Set<(VertexId, Int?, Texture?)>(), normals_at = Map<VertexId, Set<Normal?>>()
  for id, triangle in model.triangles {
    for at, vertex in triangle.corners() {
      given.add((vertex, charts[id], listed(model.skin.textures.get(id))[at]))
      normals_at.get_or_insert(vertex, Set()).add(listed(model.skin.normals.get(id))[at])
    }
  }

  seams = seam_sides(Mesh.of(model))
  for mesh in every_step(model) {
    expect seam_sides(mesh) == seams
    for id, triangle in mesh.triangles {
      if model.skin.textures.get(id) is some(before) {
        expect winding(mesh.skin.textures[id]) == winding(before)
      }

      for at, vertex in triangle.corners() {
        expect given.has((vertex, charts[id], listed(mesh.skin.textures.get(id))[at]))
        var expected = listed(model.skin.normals.get(id))[at]
        if expected is not none and normals_at[vertex].keys() is [some(only)] { expected = only }
        expect listed(mesh.skin.normals.get(id))[at] == expected
      }
    }
  }
}

type Chart = Int where 0 <= it <= 2

// A third of a model's triangles.
data Band { chart: Chart?, shading: Shading }

test "the rules hold with any mix of charts and shading, odd corners and stray triangles" (
  cells: Cells,
  is_closed: Bool,
  bands: [Band; 3],
  oddities: u8,
  scrap: Scrap?,
  seed: u64,
) {
  var shape = if is_closed { torus(cells, 100, seed) } else { ground(cells, 5, cells, seed) }
  if scrap is some(stray) { shape.triangles.push(stray.triangle()) }
  count = shape.triangles.size
  charts: List<Int?> = List.filled_by(count, id => bands[3 * id / count].chart)
  var model = painted(shape, id => charts[id], id => bands[3 * id / count].shading)
  var rng = random.new(seed)
  for _ in 0..oddities % 4 {
    if edit model.skin.textures.get(rng.below(count)) is some(trio) {
      trio.b = texture("3e-4 4e-4")
    }

    if edit model.skin.normals.get(rng.below(count)) is some(trio) { trio.c = normal("1 0 0") }
  }

  expect_skin_rules_at_every_step(model, charts)
}

test "the rules hold when the texture is crumpled" (cells: Cells, spread: u8, seed: u64) {
  shape = ground(cells, 5, cells, seed)
  var crumpled = copy shape, rng = random.new(seed)
  for edit point in crumpled.vertices {
    point.x = point.x / 10 + rng.below(spread % 5 + 1)
    point.y = point.y / 10 + rng.below(spread % 5 + 1)
  }

  model = Model { ..shape, skin: painted(crumpled, _ => 0, _ => :smooth).skin }
  expect_skin_rules_at_every_step(model, List.filled_by(shape.triangles.size, _ => some(0)))
}

test "corners keep their own normals at a vertex that had none" {
  model = painted(ground(3, 5, 3, 0), _ => none, id => if id / 6 == 1 { :flat } else { :unshaded })
  expect_skin_rules_at_every_step(model, List.filled_by(18, _ => none))
}

test "a texture with no area anywhere stops no collapse" (seed: u64) {
  shape = torus(5, 100, seed)
  on_a_line = Model { ..shape, vertices: shape.vertices.map(point => Point { ..point, y: 0 }) }
  model = Model { ..shape, skin: painted(on_a_line, _ => 0, _ => :unshaded).skin }
  expect Mesh { ..simplify(model).coarse, skin: Skin {} } == simplify(shape).coarse
}

test "normals make no difference to the shape" (shadings: [Shading; 3], seed: u64) {
  shape = torus(5, 100, seed)
  shaded = painted(shape, _ => none, id => shadings[id / 17])
  expect Mesh { ..simplify(shaded).coarse, skin: Skin {} } == simplify(shape).coarse
}

test "a seam pins just what a material boundary in its place would" (seed: u64) {
  mossy = ground(6, 0, moss_from: 3, seed: seed)
  seamed =
    painted(ground(6, 0, moss_from: 6, seed: seed), id => mossy.triangles[id].material, _ => :flat)
  expect simplify(seamed).splits.map(split => (split.vertex, split.parent))
    == simplify(mossy).splits.map(split => (split.vertex, split.parent))
}
