// Rule 12: collapses that leave the surface in place go first.
import ./arrivals { would_smear }
import ./collapses { Move, Original, assess, collapse_unless_spoiled }
import ./measures { front, volume }
import ./model { Model }
import ./obj
import ./shapes { block, ground, lens, painted, slate }
import ./simplify { simplify }
import ./solids { Solids }
import ./steps { every_step }

test "a solid keeps its corners while a flat face has a vertex to spare" {
  // The last vertex is in the middle of the base, and the pyramid's shortest edge is elsewhere.
  vertices = "v 0 0 0\nv 100 0 0\nv 100 40 0\nv 0 40 0\nv 50 20 90\nv 50 20 0\n"
  sides = "f 1 2 5\nf 2 3 5\nf 3 4 5\nf 4 1 5\n"
  base = "f 2 1 6\nf 3 2 6\nf 4 3 6\nf 1 4 6\n"
  progression = simplify(obj.parse(vertices + sides + base).model)
  expect progression.splits.last()?.vertex == 5
  expect progression.coarse.triangles.size == 4
}

fn every_thousand(length: Size) -> List<Int> { List.filled_by(length / 1000 + 1, at => 1000 * at) }

test "a thin wall or beam comes down to its exact box" {
  (cuts, count) = each(
    ([every_thousand(100_000), every_thousand(3000), [0, 300]], 1612),
    ([every_thousand(30_000), [0, 200], [0, 200]], 244),
    ([every_thousand(2000), [0, 1000], [0, 20]], 20),
  )
  model = block(cuts, u64(each(0..4)))
  expect model.triangles.size == count

  steps = every_step(model)
  mesh = steps.first_where(step => step.triangles.size == 12) else panic("it stopped too soon")
  expect volume(model, mesh.triangles.values()) == volume(model, model.triangles)
  ends: List<List<Int>> = cuts.map(along => [0, along[along.size - 1]])
  expect Set.of(mesh.vertices.values()) == Set.of(block([ends[0], ends[1], ends[2]]).vertices)
}

// The helpers as far as `squared_length` share nothing with the code that they check.
fn reduced(vector: [Int; 3]) -> [Int; 3] {
  divisor = vector[0].gcd(vector[1]).gcd(vector[2])
  [vector[0] / divisor, vector[1] / divisor, vector[2] / divisor]
}

// A point at which the outline of a flat region starts or stops running along a line.
data Bend { facing: [Int; 3], line: [Int; 3], at: Point }

// This is the same for two lists of triangles just if they cover the same places, facing the same
// ways, however they're cut up. Sides that meet or run back along each other cancel out.
fn surface(model: Model, triangles: [Triangle]) -> Map<Bend, Int> {
  var bends = Map<Bend, Int>()
  for t in triangles {
    if front(model, t) == [0, 0, 0] { continue }
    for vertex in t.corners() {
      (p, q) = (model.vertices[vertex], model.vertices[t.next(vertex)])
      along = reduced([q.x - p.x, q.y - p.y, q.z - p.z])
      line = if along[..] > [0, 0, 0][..] { along } else { [-along[0], -along[1], -along[2]] }
      bends.get_or_insert(Bend { facing: reduced(front(model, t)), line, at: p }, 0) += 1
      bends.get_or_insert(Bend { facing: reduced(front(model, t)), line, at: q }, 0) -= 1
    }
  }

  bends.retain((_, count) => count != 0)
  bends
}

fn keeps_surface(model: Model, fan: [Triangle], move: Move) -> Bool {
  moved = fan.filter(t => not t.has(move.parent)).map(t => t.replacing(move.vertex, move.parent))
  surface(model, moved) == surface(model, fan)
}

fn squared_length(model: Model, move: Move) -> Int {
  (p, q) = (model.vertices[move.vertex], model.vertices[move.parent])
  (p.x - q.x).pow(2) + (p.y - q.y).pow(2) + (p.z - q.z).pow(2)
}

// Simplifies the model at `scale` times its size, and tries every other move before each collapse.
fn expect_in_place_first(model: Model, scale: Int = 1) {
  vertices = model.vertices.map(p => Point { x: scale * p.x, y: scale * p.y, z: scale * p.z })
  original = Original.of(model)
  var mesh = Mesh.of(model), fans = Fans.of(model), solids = Solids.of(model, mesh, fans)
  for split in simplify(Model { ..model, vertices }).splits.reversed() {
    var allowed = List<Move>()
    for vertex, _ in mesh.vertices {
      if original.pinned.has(vertex) or fans.is_hub(vertex) { continue }
      fan = fans.around(vertex).map(id => mesh.triangles[id])
      for move in fan.map(t => Move { vertex, parent: t.next(vertex) }) {
        if assess(mesh, fans, model, move) is none { continue }
        plan = fans.plan(mesh, vertex, move.parent) else continue
        if would_smear(mesh, model, plan.split) { continue }
        if keeps_surface(model, fan, move) { allowed.push(move) }
      }
    }

    made = Move { vertex: split.vertex, parent: split.parent }
    if allowed.map(move => squared_length(model, move)).min() is some(shortest) {
      expect allowed.has(made)
      expect squared_length(model, made) == shortest
    }

    var plan = fans.plan(mesh, made.vertex, made.parent) else panic("it was collapsed before")
    spec fine = mesh
    expect collapse_unless_spoiled(edit mesh, edit solids, edit plan.split, original)
    fans.apply(plan, proof_only(fine))
  }
}

type Kind = block | ground | slate | doubled_sheet | flat_star
type Few = Int where 0 <= it <= 2

test "no collapse moves the surface while one that leaves it in place is allowed" (
  kind: Kind,
  roughness: Few,
  gaps: [u8; 5],
  twins: [(u8, u8)?; 2],
  tilt: Few,
  seam: u8?,
  is_huge: Bool,
  seed: u64,
) {
  cut = gaps.map(gap => Int(gap) + 1)
  var model = match kind {
    :block => block([[0, cut[0], 300, 300 + cut[1]], [-cut[2], 0, cut[3]], [0, cut[4]]], seed)
    :ground => ground(5, roughness, moss_from: 4, seed)
    :slate => slate(4, roughness, 1, seed)
    :doubled_sheet => slate(3, 0, 0, seed)
    :flat_star => lens(13 + gaps[0] % 20, 0, -500, 30_000 * roughness, seed)
  }

  count = model.vertices.size
  for (one, other) in twins.filter_map(pair => pair) {
    model.vertices[one % count] = model.vertices[other % count]
  }

  for edit p in model.vertices {
    p = Point { x: p.x + tilt * p.z, y: p.y, z: p.z - tilt * p.y }
  }

  if seam is some(first) {
    model = painted(model, id => Int(id < first), _ => :unshaded)
  }

  expect_in_place_first(model, if is_huge { 12_345_678_901_237 } else { 1 })
}

test "a flat hub goes as soon as it has 256 triangles and somewhere to go" {
  expect_in_place_first(lens(258, 0, -500, each(0, 300)))
}
