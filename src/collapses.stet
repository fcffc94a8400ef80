// Judges the collapse of one edge, and makes it if it's allowed.
import ./arrivals { SmoothNormals, are_smooth_normals, arrivals_for, smooth_normals, would_smear }
import ./boundaries { boundary_vertices, is_on_boundary }
import ./edge_queue { Edge }
import ./fans { Fans, Plan, has_one_material, is_clean }
import ./geometry { Face, face_same_way, swept_volume }
import ./in_place { stays_in_place }
import ./mesh { Mesh, Split, describes, is_step }
import ./model { Model, TriangleId, VertexId }
import ./shape_rules { faces_as_before, is_within }
import ./skin_rules { collapse_keeps_skin, is_seam_vertex, keeps_skin }
import ./solids { Solids, volume_gained }
import ./texture_seams { texture_seam_vertices }

// A collapse that dents the shape waits as if its edge were this many times the size of the dent.
// By length alone, a wall's corners get chipped while its rough faces still have triangles to
// spare.
const dent_weight = 2.5

// The model as it came, which every collapse is judged against. A vertex that has to stay, since
// it's on a boundary or a texture seam, is *pinned*.
pub data Original { model: read Model, pinned: Set<VertexId>, smooth: SmoothNormals }

pub fn Original.of(model: Model) -> Original {
  claim never panics
  claim identical(result.model, model)
  claim pins_boundaries(result.pinned, model) and pins_texture_seams(result.pinned, model)
  claim are_smooth_normals(result.smooth, model)

  on_texture_seams = texture_seam_vertices(model.triangles, model.skin.textures)
  pinned = boundary_vertices(model.triangles).union(on_texture_seams)
  Original { model, pinned, smooth: smooth_normals(model) }
}

pub spec fn pins_boundaries(pinned: Set<VertexId>, model: Model) -> Bool {
  every vertex: VertexId {
    pinned.has(vertex) or not is_on_boundary(model.triangles, vertex)
  }
}

spec fn pins_texture_seams(pinned: Set<VertexId>, model: Model) -> Bool {
  every vertex: VertexId { pinned.has(vertex) or not is_seam_vertex(model, vertex) }
}

pub spec fn pins_material_boundaries(pinned: Set<VertexId>, mesh: Mesh) -> Bool {
  every vertex: VertexId { pinned.has(vertex) or has_one_material(mesh, vertex) }
}

// A way to collapse an edge: `vertex` goes, and `parent` stays.
pub data Move { vertex: VertexId, parent: VertexId }

// Whether the triangles that a move changes would still face as they did in the original.
pub spec fn flips_nothing(mesh: Mesh, original: Model, vertex: VertexId, parent: VertexId) -> Bool {
  every id: TriangleId {
    if mesh.triangles.get(id) is some(triangle)
        and triangle.has(vertex)
        and not triangle.has(parent) {
      faces_as_before(original, id, triangle.replacing(vertex, parent))
    }
  }
}

// What became of an edge. The top of simplify.stet says where it goes next.
pub type Outcome = collapsed(Plan) | declined | postponed(turn: F64) | blocked

// What has to be true of a mesh, and of all that's kept beside it, before a collapse is tried.
spec fn is_ready(mesh: Mesh, solids: Solids, fans: Fans, original: Original) -> Bool {
  original.model.is_valid()
    and pins_texture_seams(original.pinned, original.model)
    and are_smooth_normals(original.smooth, original.model)
    and is_within(mesh, original.model)
    and keeps_skin(mesh, original.model)
    and pins_material_boundaries(original.pinned, mesh)
    and fans.agree_with(mesh)
    and fans.have_edges_of(mesh)
    and solids.piece_of.size == original.model.vertices.size
}

// Whether an allowed collapse has turned `before` into `after`, or else nothing has changed.
spec fn is_outcome(outcome: Outcome, before: Mesh, after: Mesh, original: Original) -> Bool {
  :collapsed(plan) = outcome else return identical(after, before)
  is_step(before, plan.split, after)
    and after.triangles.size == before.triangles.size - 2
    and plan.fits(before)
    and plan.has_rim(before)
    and keeps_skin(after, original.model)
    and not original.pinned.has(plan.split.vertex)
    and flips_nothing(before, original.model, plan.split.vertex, plan.split.parent)
}

// Collapses an edge that's on offer, but only in a way that leaves the surface in place.
pub fn collapse_in_place(
  edit mesh: Mesh,
  edit solids: Solids,
  fans: Fans,
  original: Original,
  edge: Edge,
) -> Outcome {
  proved require is_ready(mesh, solids, fans, original)
  proved require mesh.vertices.has(edge.low) and mesh.vertices.has(edge.high)
  claim never panics except ["deep recursion"]
  claim solids.piece_of == old solids.piece_of and is_outcome(result, old mesh, mesh, original)

  moves = possible_moves(mesh, fans, original, edge)
  for (_, move) in moves {
    invariant identical(mesh, old mesh)

    var plan = fans.plan(mesh, move.vertex, move.parent) else continue
    if not stays_in_place(original.model.vertices, plan) { continue }
    if collapse_unless_spoiled(edit mesh, edit solids, edit plan.split, original) {
      return :collapsed(plan)
    }
  }

  :declined
}

// Collapses an edge whose turn has come, unless its dent calls for a later one.
pub fn collapse_in_turn(
  edit mesh: Mesh,
  edit solids: Solids,
  fans: Fans,
  original: Original,
  edge: Edge,
  turn: F64,
) -> Outcome {
  proved require is_ready(mesh, solids, fans, original)
  proved require mesh.vertices.has(edge.low) and mesh.vertices.has(edge.high)
  claim never panics except ["deep recursion"]
  claim solids.piece_of == old solids.piece_of and is_outcome(result, old mesh, mesh, original)

  moves = possible_moves(mesh, fans, original, edge)
  for (due, move) in moves {
    invariant identical(mesh, old mesh)

    if due > turn { return :postponed(due) }
    var plan = fans.plan(mesh, move.vertex, move.parent) else continue
    if collapse_unless_spoiled(edit mesh, edit solids, edit plan.split, original) {
      return :collapsed(plan)
    }
  }

  :blocked
}

// Returns false, and changes nothing, if a solid would be spoiled, or a triangle would be, in space
// or in the texture.
pub fn collapse_unless_spoiled(
  edit mesh: Mesh,
  edit solids: Solids,
  edit split: Split,
  original: Original,
) -> Bool {
  proved require mesh.has_corners() and describes(split, mesh) and is_clean(mesh, split)
  proved require keeps_skin(mesh, original.model)
    and not is_seam_vertex(original.model, split.vertex)
  proved require are_smooth_normals(original.smooth, original.model)
  proved require split.vertex < solids.piece_of.size
  claim never panics except ["deep recursion"]
  claim solids.piece_of == old solids.piece_of
  claim split.without_patches() == (old split).without_patches()
  claim if result {
    is_step(old mesh, split, mesh)
      and mesh.triangles.size == old mesh.triangles.size - 2
      and keeps_skin(mesh, original.model)
  } else {
    identical(mesh, old mesh)
  }

  gain = volume_gained(mesh, split)
  if solids.is_spoiled_by(split.vertex, gain) { return false }
  if would_smear(mesh, original.model, split) { return false }
  arrivals = arrivals_for(mesh, original.model, original.smooth, split)
  if not mesh.collapse(edit split, arrivals) { return false }
  proof collapse_keeps_skin(old mesh, old split, mesh, original.model, original.smooth, arrivals)
  solids.add(split.vertex, gain)
  true
}

// Returns the ways to collapse an edge, each with the turn that its dent calls for, and the smaller
// dent first.
fn possible_moves(mesh: Mesh, fans: Fans, original: Original, edge: Edge) -> List<(F64, Move)> {
  proved require original.model.is_valid() and is_within(mesh, original.model)
  proved require fans.agree_with(mesh)
  proved require mesh.vertices.has(edge.low) and mesh.vertices.has(edge.high)
  claim never panics except ["deep recursion"]
  claim every (_, move) in result {
    mesh.vertices.has(move.vertex)
      and mesh.vertices.has(move.parent)
      and not original.pinned.has(move.vertex)
      and not fans.is_hub(move.vertex)
      and flips_nothing(mesh, original.model, move.vertex, move.parent)
  }

  Edge { low, high } = edge
  var moves = List<(F64, Move)>()
  for move in [Move { vertex: high, parent: low }, Move { vertex: low, parent: high }] {
    if original.pinned.has(move.vertex) or fans.is_hub(move.vertex) { continue }
    dent = assess(mesh, fans, original.model, move) else continue
    moves.push((dent_weight * dent, move))
  }

  moves.sort_by(((turn, move)) => (turn, fans.around(move.vertex).size))
  moves
}

// Returns the size, as a length, of the dent or bulge that a move would make. Returns none if a
// triangle would no longer face as it did in the original, since `Mesh.collapse` judges one step at
// a time, and several small turns could add up to a flip.
pub fn assess(mesh: Mesh, fans: Fans, original: Model, move: Move) -> F64? {
  proved require original.is_valid() and is_within(mesh, original) and fans.agree_with(mesh)
  proved require mesh.vertices.has(move.vertex) and mesh.vertices.has(move.parent)
  proved require not fans.is_hub(move.vertex)
  claim never panics except ["deep recursion"]
  claim if result is not none { flips_nothing(mesh, original, move.vertex, move.parent) }

  points = original.vertices[..]
  var volume = 0.0
  fan = fans.around(move.vertex)
  for at, id in fan {
    invariant every done in fan[..at] {
      if mesh.triangles.get(done) is some(seen) and not seen.has(move.parent) {
        faces_as_before(original, done, seen.replacing(move.vertex, move.parent))
      }
    }

    triangle = mesh.triangles[id]
    if triangle.has(move.parent) { continue }
    moved = Face.of(points, triangle.replacing(move.vertex, move.parent))
    if not face_same_way(Face.of(points, original.triangles[id]), moved) { return none }
    prove faces_as_before(original, id, triangle.replacing(move.vertex, move.parent))
    volume += swept_volume(moved, points[move.vertex])
  }

  volume.cbrt()
}
