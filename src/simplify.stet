// Reduces a model to a coarse mesh by collapsing short edges, until none can safely be collapsed.
part proofs/simplify

import ./arrivals { SmoothNormals, are_smooth_normals, arrivals_for, smooth_normals, would_smear }
import ./boundaries { is_on_boundary, boundary_vertices }
import ./edge_queue { Edge, EdgeQueue, Entry }
import ./fans { Fans, Plan, has_one_material, is_clean }
import ./geometry { Face, face_same_way, swept_volume }
import ./in_place { Obstacles, stays_in_place }
import ./mesh { Mesh, Split, describes, is_collapse, is_step }
import ./model { MaterialId, Model, Point, Triangle, TriangleId, VertexId }
import ./progression { Progression, is_series }
import ./shape_rules {
  faces_as_before, is_spanned, is_within, keeps_facing, keeps_shape_rules, keeps_boundaries, spans,
}
import ./skin_rules { collapse_keeps_skin, is_seam_vertex, keeps_skin, whole_keeps_skin }
import ./solids { Solids, volume_gained }
import ./texture_seams { texture_seam_vertices }

// A collapse that dents the shape waits as if its edge were this many times the size of the dent.
// By length alone, a wall's corners get chipped while its rough faces still have triangles to
// spare.
const dent_weight = 2.5

// A way to collapse an edge: `vertex` goes, and `parent` stays.
data Move { vertex: VertexId, parent: VertexId }

type Outcome = collapsed(Plan) | postponed(turn: F64) | skipped

// Whether the triangles that a move changes would still face as they did in the original.
spec fn flips_nothing(mesh: Mesh, original: Model, vertex: VertexId, parent: VertexId) -> Bool {
  every id: TriangleId {
    if mesh.triangles.get(id) is some(triangle)
        and triangle.has(vertex)
        and not triangle.has(parent) {
      faces_as_before(original, id, triangle.replacing(vertex, parent))
    }
  }
}

spec fn pins_boundaries(pinned: Set<VertexId>, model: Model) -> Bool {
  every vertex: VertexId {
    pinned.has(vertex) or not is_on_boundary(model.triangles, vertex)
  }
}

spec fn pins_texture_seams(pinned: Set<VertexId>, model: Model) -> Bool {
  every vertex: VertexId { pinned.has(vertex) or not is_seam_vertex(model, vertex) }
}

spec fn pins_material_boundaries(pinned: Set<VertexId>, mesh: Mesh) -> Bool {
  every vertex: VertexId { pinned.has(vertex) or has_one_material(mesh, vertex) }
}

pub fn simplify(model: Model) -> Progression {
  proved require model.is_valid()
  claim never panics except ["deep recursion"]

  // The splits, in order, lead from the coarse mesh back to the whole model.
  claim result.is_sound() and result.stages[result.splits.size].is_whole(model)

  // Every mesh on the way has the boundaries, and no flipped triangle.
  claim every stage in result.stages { keeps_shape_rules(stage, model) }
  claim every stage in result.stages { keeps_skin(stage, model) }

  // A vertex that has to stay is *pinned*.
  on_texture_seams = texture_seam_vertices(model.triangles, model.skin.textures)
  pinned = boundary_vertices(model.triangles).union(on_texture_seams)
  smooth = smooth_normals(model)
  var mesh = Mesh.of(model), fans = Fans.of(model), queue = inner_edges(model)
  var solids = Solids.of(model, mesh, fans), splits = List<Split>()
  var obstacles = Obstacles(model.vertices, pinned)
  for vertex in 0..model.vertices.size { obstacles.survey(edit queue, mesh, fans, vertex) }
  spec var stages: List<Mesh> = [mesh]
  proof whole_keeps_shape_rules(mesh, model)
  proof whole_keeps_skin(mesh, model)
  proof pins_cover_material_boundaries(mesh, model, pinned)
  while queue.pop_or_retry(splits.size) is some(entry) {
    invariant is_series(stages, splits.reversed())
      and identical(stages[0], mesh)
      and stages[splits.size].is_whole(model)
    invariant fans.agree_with(mesh)
      and is_within(mesh, model)
      and pins_material_boundaries(pinned, mesh)

    // An export can stop at any stage, so it isn't enough for the last one to keep the rules.
    invariant every stage in stages { keeps_shape_rules(stage, model) }
    invariant fans.have_edges_of(mesh) and every stage in stages { keeps_skin(stage, model) }

    if not mesh.vertices.has(entry.edge.low) or not mesh.vertices.has(entry.edge.high) { continue }
    match collapse_edge(edit mesh, edit solids, fans, model, pinned, smooth, entry) {
      :skipped if entry.is_offer => obstacles.decline(entry.edge)
      :skipped => queue.park(entry.edge)
      :postponed(turn) => queue.postpone(entry.edge, turn)
      :collapsed(plan) => {
        fans.apply(plan, proof_only(stages[0]))
        queue_changed_edges(edit queue, fans, plan, proof_only(mesh))
        queue.sweep(mesh)
        obstacles.review(edit queue, mesh, fans, plan)
        prove every vertex: VertexId {
          if not pinned.has(vertex) { has_one_material(mesh, vertex) }
        } by {
          collapse_mixes_no_materials(stages[0], plan.split, mesh, vertex)
        }

        proof collapse_keeps_shape_rules(stages[0], plan.split, mesh, model)
        proof series_grows(stages, splits, plan.split, mesh)
        splits.push(plan.split)
        spec stages = [mesh] + stages
      }
    }
  }

  splits.reverse()
  Progression { coarse: mesh, splits, stages: proof_only(stages) }
}

// An edge between two triangles runs one way in each, so one direction is enough to find it.
fn inner_edges(model: Model) -> EdgeQueue {
  proved require model.is_valid()
  claim never panics
  claim result.vertices.size == model.vertices.size

  var queue = EdgeQueue(model.vertices)
  for triangle in model.triangles {
    for low in triangle.corners() {
      high = triangle.next(low)
      if low < high { queue.push(Edge { low, high }) }
    }
  }

  queue
}

fn queue_changed_edges(edit queue: EdgeQueue, fans: Fans, plan: Plan, mesh: ProofOnly<Mesh>) {
  proved require fans.agree_with(mesh)
  proved require every vertex in plan.rim + [plan.split.parent] {
    vertex < queue.vertices.size and mesh.vertices.has(vertex)
  }

  claim never panics
  claim queue.vertices.size == old queue.vertices.size

  for neighbor in plan.new_neighbors() { queue.push(Edge.between(plan.split.parent, neighbor)) }

  // A hub can't go, so only a change at a spoke's other end can free that spoke.
  for vertex in plan.rim + [plan.split.parent] {
    if not fans.is_hub(vertex) { queue.wake(vertex) }
  }
}

// Tries both directions, starting with the one that makes the smaller dent. An offer is only taken
// if the surface stays in place.
fn collapse_edge(
  edit mesh: Mesh,
  edit solids: Solids,
  fans: Fans,
  original: Model,
  pinned: Set<VertexId>,
  smooth: SmoothNormals,
  entry: Entry,
) -> Outcome {
  proved require original.is_valid() and is_within(mesh, original)
  proved require fans.agree_with(mesh) and pins_material_boundaries(pinned, mesh)
  proved require mesh.vertices.has(entry.edge.low) and mesh.vertices.has(entry.edge.high)
  proved require keeps_skin(mesh, original) and fans.have_edges_of(mesh)
  proved require pins_texture_seams(pinned, original) and are_smooth_normals(smooth, original)
  proved require solids.piece_of.size == original.vertices.size
  claim never panics except ["deep recursion"]
  claim solids.piece_of == old solids.piece_of
  claim if result is :collapsed(made) {
    is_step(old mesh, made.split, mesh)
      and mesh.triangles.size == old mesh.triangles.size - 2
      and made.fits(old mesh)
      and made.has_rim(old mesh)
      and keeps_skin(mesh, original)
      and not pinned.has(made.split.vertex)
      and flips_nothing(old mesh, original, made.split.vertex, made.split.parent)
  } else {
    identical(mesh, old mesh)
  }

  moves = possible_moves(mesh, fans, original, pinned, entry.edge)
  for (turn, move) in moves {
    invariant identical(mesh, old mesh)

    if not entry.is_offer and turn > entry.turn { return :postponed(turn) }
    var plan = fans.plan(mesh, move.vertex, move.parent) else continue
    if entry.is_offer and not stays_in_place(original.vertices, plan) { continue }
    gain = volume_gained(mesh, plan.split)
    if solids.is_spoiled_by(move.vertex, gain) { continue }

    if collapse_unless_spoiled(edit mesh, edit plan.split, original, smooth) {
      solids.add(move.vertex, gain)
      return :collapsed(plan)
    }
  }

  :skipped
}

// Returns false, and changes nothing, if a triangle would be spoiled in space or in the texture.
fn collapse_unless_spoiled(
  edit mesh: Mesh,
  edit split: Split,
  original: Model,
  smooth: SmoothNormals,
) -> Bool {
  proved require mesh.has_corners() and describes(split, mesh) and is_clean(mesh, split)
  proved require keeps_skin(mesh, original) and not is_seam_vertex(original, split.vertex)
  proved require are_smooth_normals(smooth, original)
  claim never panics except ["deep recursion"]
  claim split.without_patches() == (old split).without_patches()
  claim if result {
    is_step(old mesh, split, mesh)
      and mesh.triangles.size == old mesh.triangles.size - 2
      and keeps_skin(mesh, original)
  } else {
    identical(mesh, old mesh)
  }

  if would_smear(mesh, original, split) { return false }
  arrivals = arrivals_for(mesh, original, smooth, split)
  if not mesh.collapse(edit split, arrivals) { return false }
  proof collapse_keeps_skin(old mesh, old split, mesh, original, smooth, arrivals)
  true
}

// Returns the ways to collapse an edge, each with its turn, and the earlier one first.
fn possible_moves(
  mesh: Mesh,
  fans: Fans,
  original: Model,
  pinned: Set<VertexId>,
  edge: Edge,
) -> List<(F64, Move)> {
  proved require original.is_valid() and is_within(mesh, original) and fans.agree_with(mesh)
  proved require mesh.vertices.has(edge.low) and mesh.vertices.has(edge.high)
  claim never panics except ["deep recursion"]
  claim every (_, move) in result {
    mesh.vertices.has(move.vertex)
      and mesh.vertices.has(move.parent)
      and not pinned.has(move.vertex)
      and not fans.is_hub(move.vertex)
      and flips_nothing(mesh, original, move.vertex, move.parent)
  }

  Edge { low, high } = edge
  var moves = List<(F64, Move)>()
  for move in [Move { vertex: high, parent: low }, Move { vertex: low, parent: high }] {
    if pinned.has(move.vertex) or fans.is_hub(move.vertex) { continue }
    dent = assess(mesh, fans, original, move) else continue
    moves.push((dent_weight * dent, move))
  }

  moves.sort_by(((turn, move)) => (turn, fans.around(move.vertex).size))
  moves
}

// Returns the size, as a length, of the dent or bulge that a move would make. Returns none if a
// triangle would no longer face as it did in the original, since `Mesh.collapse` judges one step at
// a time, and several small turns could add up to a flip.
fn assess(mesh: Mesh, fans: Fans, original: Model, move: Move) -> F64? {
  proved require original.is_valid() and is_within(mesh, original) and fans.agree_with(mesh)
  proved require mesh.vertices.has(move.vertex) and mesh.vertices.has(move.parent)
  proved require not fans.is_hub(move.vertex)
  claim never panics except ["deep recursion"]
  claim if result is not none { flips_nothing(mesh, original, move.vertex, move.parent) }

  points = original.vertices[..]
  var volume = 0.0
  fan = fans.around(move.vertex)
  for at, id in fan {
    invariant every done in fan[..at] {
      if mesh.triangles.get(done) is some(seen) and not seen.has(move.parent) {
        faces_as_before(original, done, seen.replacing(move.vertex, move.parent))
      }
    }

    triangle = mesh.triangles[id]
    if triangle.has(move.parent) { continue }
    moved = Face.of(points, triangle.replacing(move.vertex, move.parent))
    if not face_same_way(Face.of(points, original.triangles[id]), moved) { return none }
    prove faces_as_before(original, id, triangle.replacing(move.vertex, move.parent))
    volume += swept_volume(moved, points[move.vertex])
  }

  volume.cbrt()
}
