import ./measures { boundary_sides, front }
import ./model { Triangle }
import ./shapes { Cells, Scrap, ground, lens, painted, roof, torus }
import ./steps { every_step, expect_nothing_left_to_collapse }

// These helpers share nothing with the code that they check.
fn is_unflipped(model: Model, before: Triangle, after: Triangle) -> Bool {
  if before == after { return true }
  (m, n) = (front(model, before), front(model, after))
  i128(m[0]) * n[0] + i128(m[1]) * n[1] + i128(m[2]) * n[2] > 0
}

// Where a surface is pinched, two triangles run the same way along one side.
fn pinches(triangles: [Triangle]) -> Int {
  var sides = Set<(Size, Size)>()
  for t in triangles { sides.extend([(t.a, t.b), (t.b, t.c), (t.c, t.a)]) }
  3 * triangles.size - sides.size
}

fn expect_rules_at_every_step(model: Model) {
  (steps, boundary) = (every_step(model), boundary_sides(model.triangles))
  for at, mesh in steps {
    expect boundary_sides(mesh.triangles.values()) == boundary
    expect pinches(mesh.triangles.values()) == pinches(model.triangles)
    expect mesh.vertices.all((id, point) => point == model.vertices[id])
    expect mesh.triangles.all((_, t) => t.corners().all(vertex => mesh.vertices.has(vertex)))
    expect mesh.triangles.all((id, t) => is_unflipped(model, model.triangles[id], t))
    finer = steps.get(at + 1) else continue
    expect mesh.triangles.all((id, t) => is_unflipped(model, finer.triangles[id], t))
  }
}

test "the rules hold for open ground" (cells: Cells, roughness: u8, moss_from: Cells, seed: u64) {
  expect_rules_at_every_step(ground(cells, roughness, moss_from, seed))
}

test "the rules hold for a closed shape" (cells: Cells, roughness: u8, seed: u64) {
  expect_rules_at_every_step(torus(cells, roughness, seed))
}

test "the rules hold with a skin" (cells: Cells, is_closed: Bool, seam: u8, seed: u64) {
  shape = if is_closed { torus(cells, 100, seed) } else { ground(cells, 30, 4, seed) }
  expect_rules_at_every_step(painted(shape, id => Int(id < seam), _ => :smooth))
}

test "the rules hold with holes, stray triangles and vertices in one place" (
  holes: (u8?, u8?),
  scraps: [Scrap?; 4],
  twins: [(u8, u8); 3],
  seed: u64,
) {
  var model = torus(5, 100, seed)
  for hole in [holes.0, holes.1] {
    if hole is some(at) { model.triangles.remove(at % model.triangles.size) }
  }

  model.triangles.append(scraps.filter_map(scrap => scrap?.triangle()))
  for (one, other) in twins { model.vertices[one % 25] = model.vertices[other % 25] }
  expect_rules_at_every_step(model)
}

test "the rules hold for any jumble of triangles" (scraps: List<Scrap>, seed: u64) {
  triangles = scraps.map(scrap => scrap.triangle())
  expect_rules_at_every_step(Model { ..torus(3, 100, seed), triangles })
}

test "a border stays even if triangles without area run back along it" {
  var model = ground(3, 5, moss_from: 3)
  border = boundary_sides(model.triangles)
  for (from, to, _) in border { model.triangles.push(Triangle { a: from, b: to, c: from }) }
  coarse = simplify(model).coarse
  expect coarse.triangles.size < model.triangles.size
  expect boundary_sides(coarse.triangles.values().filter(t => t.a != t.c)) == border
}

test "it stops only when no edge can be collapsed" (cells: Cells, is_closed: Bool, seed: u64) {
  model = if is_closed { torus(cells, 300, seed) } else { ground(cells, 30, 4, seed) }
  expect_nothing_left_to_collapse(model)
}

test "it stops only then with a texture too" (cells: Cells, seam: u8, seed: u64) {
  expect_nothing_left_to_collapse(
    painted(torus(cells, 300, seed), id => Int(id < seam), _ => :flat)
  )
}

test "a hub stays while it has more than 256 triangles" {
  expect simplify(roof(256, 100, 0)).splits.size == 1
  expect simplify(roof(257, 100, 0)).splits.size == 0
  expect simplify(lens(400, 100, -100, 0)).coarse.triangles.size == 4
}

test "the rules hold around hubs, and their spokes aren't forgotten" {
  model = lens(each(257, 300), each(500, 90_000), -500, each(0, 300_000))
  expect_rules_at_every_step(model)
  expect_nothing_left_to_collapse(model)
}

test "a collapse wakes the edges that wait at its parent or its rim, and no others" {
  model = ground(4, 0, moss_from: 4)
  plan = Fans.of(model).plan(Mesh.of(model), 6, 7) else panic("no plan")
  (vertex, is_woken) = each((7, true), (11, true), (23, false))
  waiting = Edge.between(vertex, 24)
  var queue = EdgeQueue(model.vertices), queued = List<Edge>()
  queue.park(waiting)
  queue_changed_edges(edit queue, Fans.of(model), plan, proof_only(Mesh.of(model)))
  while queue.pop() is some(chance) { queued.push(chance.edge()) }
  expect queued.has(waiting) == is_woken
}

test "flat ground keeps an inner vertex only if each of its collapses would spoil a triangle" {
  model = ground(8, 0, moss_from: each(4, 8), seed: u64(each(0..8)))
  coarse = simplify(model).coarse
  boundary = boundary_sides(model.triangles)
  for vertex, _ in coarse.vertices {
    if boundary.any(edge => edge.0 == vertex) { continue }
    fan = coarse.triangles.values().filter(t => t.has(vertex))
    for parent in fan.map(t => t.next(vertex)) {
      expect fan.any(t => not t.has(parent) and front(model, t.replacing(vertex, parent))[2] <= 0)
    }
  }
}

test "the shortest edge goes first" {
  var model = ground(5, 0, moss_from: 5)
  model.vertices[14].x += 7
  first_collapse = simplify(model).splits.last() else panic("nothing was collapsed")
  expect Edge.between(first_collapse.vertex, first_collapse.parent) == Edge { low: 14, high: 15 }
}
