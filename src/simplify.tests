import ./arrivals { would_smear }
import ./collapses { Move, assess, collapse_unless_spoiled }
import ./measures { boundary_sides, front, volume }
import ./model { Point, Triangle }
import ./obj
import ./shapes { Cells, Scrap, block, ground, lens, painted, roof, slate, stone_and_moss, torus }
import ./steps { every_step }
import ./texture_seams { texture_seam_vertices }

// These helpers share nothing with the code that they check.
fn is_unflipped(model: Model, before: Triangle, after: Triangle) -> Bool {
  if before == after { return true }
  (m, n) = (front(model, before), front(model, after))
  i128(m[0]) * n[0] + i128(m[1]) * n[1] + i128(m[2]) * n[2] > 0
}

// Where a surface is pinched, two triangles run the same way along one side.
fn pinches(triangles: [Triangle]) -> Int {
  var sides = Set<(Size, Size)>()
  for t in triangles { sides.extend([(t.a, t.b), (t.b, t.c), (t.c, t.a)]) }
  3 * triangles.size - sides.size
}

fn expect_rules_at_every_step(model: Model) {
  (steps, boundary) = (every_step(model), boundary_sides(model.triangles))
  for at, mesh in steps {
    expect boundary_sides(mesh.triangles.values()) == boundary
    expect pinches(mesh.triangles.values()) == pinches(model.triangles)
    expect mesh.vertices.all((id, point) => point == model.vertices[id])
    expect mesh.triangles.all((_, t) => t.corners().all(vertex => mesh.vertices.has(vertex)))
    expect mesh.triangles.all((id, t) => is_unflipped(model, model.triangles[id], t))
    finer = steps.get(at + 1) else continue
    expect mesh.triangles.all((id, t) => is_unflipped(model, finer.triangles[id], t))
  }
}

test "the rules hold for open ground" (cells: Cells, roughness: u8, moss_from: Cells, seed: u64) {
  expect_rules_at_every_step(ground(cells, roughness, moss_from, seed))
}

test "the rules hold for a closed shape" (cells: Cells, roughness: u8, seed: u64) {
  expect_rules_at_every_step(torus(cells, roughness, seed))
}

test "the rules hold with a skin" (cells: Cells, is_closed: Bool, seam: u8, seed: u64) {
  shape = if is_closed { torus(cells, 100, seed) } else { ground(cells, 30, 4, seed) }
  expect_rules_at_every_step(painted(shape, id => Int(id < seam), _ => :smooth))
}

test "the rules hold with holes, stray triangles and vertices in one place" (
  holes: (u8?, u8?),
  scraps: [Scrap?; 4],
  twins: [(u8, u8); 3],
  seed: u64,
) {
  var model = torus(5, 100, seed)
  for hole in [holes.0, holes.1] {
    if hole is some(at) { model.triangles.remove(at % model.triangles.size) }
  }

  model.triangles.append(scraps.filter_map(scrap => scrap?.triangle()))
  for (one, other) in twins { model.vertices[one % 25] = model.vertices[other % 25] }
  expect_rules_at_every_step(model)
}

test "the rules hold for any jumble of triangles" (scraps: List<Scrap>, seed: u64) {
  triangles = scraps.map(scrap => scrap.triangle())
  expect_rules_at_every_step(Model { ..torus(3, 100, seed), triangles })
}

test "a border stays even if triangles without area run back along it" {
  var model = ground(3, 5, moss_from: 3)
  border = boundary_sides(model.triangles)
  for (from, to, _) in border { model.triangles.push(Triangle { a: from, b: to, c: from }) }
  coarse = simplify(model).coarse
  expect coarse.triangles.size < model.triangles.size
  expect boundary_sides(coarse.triangles.values().filter(t => t.a != t.c)) == border
}

fn expect_nothing_left_to_collapse(model: Model) {
  coarse = simplify(model).coarse
  pinned = Set.of(boundary_sides(model.triangles).map(edge => edge.0))
    .union(texture_seam_vertices(model.triangles, model.skin.textures))

  // A removed triangle is stood in for by one on a spare vertex, so that the others keep their ids.
  spare = model.vertices.size
  left = Model {
    palette: model.palette,
    vertices: model.vertices + [Point { x: 0, y: 0, z: 0 }],
    triangles: List.filled_by(model.triangles.size, id => {
      coarse.triangles.get(id) else Triangle { a: spare, b: spare, c: spare }
    }),
  }

  fans = Fans.of(left)
  original = Original { model, pinned, smooth: Map() }
  var mesh = copy coarse, solids = Solids.of(left, Mesh.of(left), fans)
  for _, triangle in coarse.triangles {
    for vertex in triangle.corners() {
      edge = Edge.between(vertex, triangle.next(vertex))
      outcome = collapse_in_turn(edit mesh, edit solids, fans, original, edge, F64.infinity())
      expect outcome is :blocked
    }
  }
}

test "it stops only when no edge can be collapsed" (cells: Cells, is_closed: Bool, seed: u64) {
  model = if is_closed { torus(cells, 300, seed) } else { ground(cells, 30, 4, seed) }
  expect_nothing_left_to_collapse(model)
}

test "it stops only then with a texture too" (cells: Cells, seam: u8, seed: u64) {
  expect_nothing_left_to_collapse(
    painted(torus(cells, 300, seed), id => Int(id < seam), _ => :flat)
  )
}

test "a hub stays while it has more than 256 triangles" {
  expect simplify(roof(256, 100, 0)).splits.size == 1
  expect simplify(roof(257, 100, 0)).splits.size == 0
  expect simplify(lens(400, 100, -100, 0)).coarse.triangles.size == 4
}

test "the rules hold around hubs, and their spokes aren't forgotten" {
  model = lens(each(257, 300), each(500, 90_000), -500, each(0, 300_000))
  expect_rules_at_every_step(model)
  expect_nothing_left_to_collapse(model)
}

test "a collapse wakes the edges that wait at its parent or its rim, and no others" {
  model = ground(4, 0, moss_from: 4)
  plan = Fans.of(model).plan(Mesh.of(model), 6, 7) else panic("no plan")
  (vertex, is_woken) = each((7, true), (11, true), (23, false))
  waiting = Edge.between(vertex, 24)
  var queue = EdgeQueue(model.vertices), queued = List<Edge>()
  queue.park(waiting)
  queue_changed_edges(edit queue, Fans.of(model), plan, proof_only(Mesh.of(model)))
  while queue.pop() is some(chance) { queued.push(chance.edge()) }
  expect queued.has(waiting) == is_woken
}

test "flat ground keeps an inner vertex only if each of its collapses would spoil a triangle" {
  model = ground(8, 0, moss_from: each(4, 8), seed: u64(each(0..8)))
  coarse = simplify(model).coarse
  boundary = boundary_sides(model.triangles)
  for vertex, _ in coarse.vertices {
    if boundary.any(edge => edge.0 == vertex) { continue }
    fan = coarse.triangles.values().filter(t => t.has(vertex))
    for parent in fan.map(t => t.next(vertex)) {
      expect fan.any(t => not t.has(parent) and front(model, t.replacing(vertex, parent))[2] <= 0)
    }
  }
}

test "the shortest edge goes first" {
  var model = ground(5, 0, moss_from: 5)
  model.vertices[14].x += 7
  first_collapse = simplify(model).splits.last() else panic("nothing was collapsed")
  expect Edge.between(first_collapse.vertex, first_collapse.parent) == Edge { low: 14, high: 15 }
}

test "a solid keeps its corners while a flat face has a vertex to spare" {
  // The last vertex is in the middle of the base, and the pyramid's shortest edge is elsewhere.
  vertices = "v 0 0 0\nv 100 0 0\nv 100 40 0\nv 0 40 0\nv 50 20 90\nv 50 20 0\n"
  sides = "f 1 2 5\nf 2 3 5\nf 3 4 5\nf 4 1 5\n"
  base = "f 2 1 6\nf 3 2 6\nf 4 3 6\nf 1 4 6\n"
  progression = simplify(obj.parse(vertices + sides + base).model)
  expect progression.splits.last()?.vertex == 5
  expect progression.coarse.triangles.size == 4
}

fn every_thousand(length: Size) -> List<Int> { List.filled_by(length / 1000 + 1, at => 1000 * at) }

test "a thin wall or beam comes down to its exact box" {
  (cuts, count) = each(
    ([every_thousand(100_000), every_thousand(3000), [0, 300]], 1612),
    ([every_thousand(30_000), [0, 200], [0, 200]], 244),
    ([every_thousand(2000), [0, 1000], [0, 20]], 20),
  )
  model = block(cuts, u64(each(0..4)))
  expect model.triangles.size == count

  steps = every_step(model)
  mesh = steps.first_where(step => step.triangles.size == 12) else panic("it stopped too soon")
  expect volume(model, mesh.triangles.values()) == volume(model, model.triangles)
  ends: List<List<Int>> = cuts.map(along => [0, along[along.size - 1]])
  expect Set.of(mesh.vertices.values()) == Set.of(block([ends[0], ends[1], ends[2]]).vertices)
}

fn reduced(vector: [Int; 3]) -> [Int; 3] {
  divisor = vector[0].gcd(vector[1]).gcd(vector[2])
  [vector[0] / divisor, vector[1] / divisor, vector[2] / divisor]
}

// A point at which the outline of a flat region starts or stops running along a line.
data Bend { facing: [Int; 3], line: [Int; 3], at: Point }

// This is the same for two lists of triangles just if they cover the same places, facing the same
// ways, however they're cut up. Sides that meet or run back along each other cancel out.
fn surface(model: Model, triangles: [Triangle]) -> Map<Bend, Int> {
  var bends = Map<Bend, Int>()
  for t in triangles {
    if front(model, t) == [0, 0, 0] { continue }
    for vertex in t.corners() {
      (p, q) = (model.vertices[vertex], model.vertices[t.next(vertex)])
      along = reduced([q.x - p.x, q.y - p.y, q.z - p.z])
      line = if along[..] > [0, 0, 0][..] { along } else { [-along[0], -along[1], -along[2]] }
      bends.get_or_insert(Bend { facing: reduced(front(model, t)), line, at: p }, 0) += 1
      bends.get_or_insert(Bend { facing: reduced(front(model, t)), line, at: q }, 0) -= 1
    }
  }

  bends.retain((_, count) => count != 0)
  bends
}

fn keeps_surface(model: Model, fan: [Triangle], move: Move) -> Bool {
  moved = fan.filter(t => not t.has(move.parent)).map(t => t.replacing(move.vertex, move.parent))
  surface(model, moved) == surface(model, fan)
}

fn squared_length(model: Model, move: Move) -> Int {
  (p, q) = (model.vertices[move.vertex], model.vertices[move.parent])
  (p.x - q.x).pow(2) + (p.y - q.y).pow(2) + (p.z - q.z).pow(2)
}

// Simplifies the model at `scale` times its size, and tries every other move before each collapse.
fn expect_in_place_first(model: Model, scale: Int = 1) {
  vertices = model.vertices.map(p => Point { x: scale * p.x, y: scale * p.y, z: scale * p.z })
  original = Original.of(model)
  var mesh = Mesh.of(model), fans = Fans.of(model), solids = Solids.of(model, mesh, fans)
  for split in simplify(Model { ..model, vertices }).splits.reversed() {
    var allowed = List<Move>()
    for vertex, _ in mesh.vertices {
      if original.pinned.has(vertex) or fans.is_hub(vertex) { continue }
      fan = fans.around(vertex).map(id => mesh.triangles[id])
      for move in fan.map(t => Move { vertex, parent: t.next(vertex) }) {
        if assess(mesh, fans, model, move) is none { continue }
        plan = fans.plan(mesh, vertex, move.parent) else continue
        if would_smear(mesh, model, plan.split) { continue }
        if keeps_surface(model, fan, move) { allowed.push(move) }
      }
    }

    made = Move { vertex: split.vertex, parent: split.parent }
    if allowed.map(move => squared_length(model, move)).min() is some(shortest) {
      expect allowed.has(made)
      expect squared_length(model, made) == shortest
    }

    var plan = fans.plan(mesh, made.vertex, made.parent) else panic("it was collapsed before")
    spec fine = mesh
    expect collapse_unless_spoiled(edit mesh, edit solids, edit plan.split, original)
    fans.apply(plan, proof_only(fine))
  }
}

type Kind = block | ground | slate | doubled_sheet | flat_star
type Few = Int where 0 <= it <= 2

test "no collapse moves the surface while one that leaves it in place is allowed" (
  kind: Kind,
  roughness: Few,
  gaps: [u8; 5],
  twins: [(u8, u8)?; 2],
  tilt: Few,
  seam: u8?,
  is_huge: Bool,
  seed: u64,
) {
  cut = gaps.map(gap => Int(gap) + 1)
  var model = match kind {
    :block => block([[0, cut[0], 300, 300 + cut[1]], [-cut[2], 0, cut[3]], [0, cut[4]]], seed)
    :ground => ground(5, roughness, moss_from: 4, seed)
    :slate => slate(4, roughness, 1, seed)
    :doubled_sheet => slate(3, 0, 0, seed)
    :flat_star => lens(13 + gaps[0] % 20, 0, -500, 30_000 * roughness, seed)
  }

  count = model.vertices.size
  for (one, other) in twins.filter_map(pair => pair) {
    model.vertices[one % count] = model.vertices[other % count]
  }

  for edit p in model.vertices {
    p = Point { x: p.x + tilt * p.z, y: p.y, z: p.z - tilt * p.y }
  }

  if seam is some(first) {
    model = painted(model, id => Int(id < first), _ => :unshaded)
  }

  expect_in_place_first(model, if is_huge { 12_345_678_901_237 } else { 1 })
}

test "a flat hub goes as soon as it has 256 triangles and somewhere to go" {
  expect_in_place_first(lens(258, 0, -500, each(0, 300)))
}

test "a low pyramid isn't flattened" {
  vertices = "v 0 0 0\nv 100 0 0\nv 100 100 0\nv 0 100 0\nv 50 50 1\n"
  model = obj.parse(vertices + "f 1 2 5\nf 2 3 5\nf 3 4 5\nf 4 1 5\nf 1 3 2\nf 1 4 3\n").model
  expect volume(model, model.triangles) == 20_000
  expect volume(model, simplify(model).coarse.triangles.values()) == 10_000
}

// Puts the pieces in one model, and checks each of them at every step.
fn expect_solids_kept(pieces: [Model]) {
  var model = Model { palette: stone_and_moss(), vertices: [], triangles: [] }
  var piece_of = List<Size>()
  for index, piece in pieces {
    first = model.vertices.size
    for t in piece.triangles {
      model.triangles.push(Triangle { ..t, a: first + t.a, b: first + t.b, c: first + t.c })
    }

    model.vertices.extend(piece.vertices)
    piece_of.grow_by(piece.vertices.size, index)
  }

  for mesh in every_step(model) {
    for index, piece in pieces {
      before = volume(piece, piece.triangles)
      left = mesh.triangles.values().filter(t => piece_of[t.a] == index)
      if before != 0 { expect volume(model, left).sign() == before.sign() }
    }
  }

  expect_nothing_left_to_collapse(model)
}

type Sides = Int where 3 <= it <= 9
data Lens { sides: Sides, top: i8, bottom: i8, seed: u64 }

test "no solid is flattened or turned inside out, even beside others" (
  lenses: [Lens; 2],
  cells: Cells,
  thickness: u8,
  seed: u64,
) {
  var pieces = lenses.map(one => lens(one.sides, one.top, one.bottom, 30_000, one.seed))
  pieces.push(slate(cells, 9, thickness % 3, seed))
  expect_solids_kept(pieces)
}

test "an edge that would have spoiled a solid goes once the solid has grown elsewhere" {
  expect_solids_kept([slate(5, 60, 1, u64(each(0..60)))])
}
