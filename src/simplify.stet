// Reduces a model to a coarse mesh by collapsing short edges, until none can safely be collapsed.
//
// The queue has two lines, and an edge may be in both. Offers all go before any turn (rule 12).
//
// The line of offers is for collapses that leave the surface in place, shortest edge first.
// - An edge is *offered* whenever `Obstacles` knows of nothing that stops one of its ends from
//   going to the other in place. That's looked at for every vertex at the start, and then around
//   each collapse.
// - The offer is *declined* if it turns out that no such collapse is allowed. That becomes an
//   obstacle, so the edge is offered again only after a collapse next to it.
//
// The line of turns is for any collapse. An edge joins it at the start, or when a collapse makes
// it, and its turn is its length.
// - It's *postponed* to a later turn if it would make a large dent.
// - It's *parked*, outside the line, if it's blocked in both directions.
// - It's *woken*, and joins the line again, by a collapse next to either of its ends. When both
//   lines run out, every parked edge is woken, unless nothing has collapsed since that last
//   happened.
part proofs/simplify

import ./boundaries { is_on_boundary }
import ./collapses {
  Original, collapse_in_place, collapse_in_turn, flips_nothing, pins_boundaries,
  pins_material_boundaries,
}
import ./edge_queue { Edge, EdgeQueue }
import ./fans { Fans, Plan, has_one_material }
import ./in_place { Obstacles }
import ./mesh { Mesh, Split, is_collapse, is_step }
import ./model { MaterialId, Model, TriangleId, VertexId }
import ./progression { Progression, is_series }
import ./shape_rules {
  is_spanned, is_within, keeps_boundaries, keeps_facing, keeps_shape_rules, spans,
}
import ./skin_rules { keeps_skin, whole_keeps_skin }
import ./solids { Solids }

pub fn simplify(model: Model) -> Progression {
  proved require model.is_valid()
  claim never panics except ["deep recursion"]

  // The splits, in order, lead from the coarse mesh back to the whole model.
  claim result.is_sound() and result.stages[result.splits.size].is_whole(model)

  // Every mesh on the way has the boundaries, and no flipped triangle.
  claim every stage in result.stages { keeps_shape_rules(stage, model) }
  claim every stage in result.stages { keeps_skin(stage, model) }

  original = Original.of(model)
  var mesh = Mesh.of(model), fans = Fans.of(model), queue = inner_edges(model)
  var solids = Solids.of(model, mesh, fans), splits = List<Split>()
  var obstacles = Obstacles(model.vertices, original.pinned)
  for vertex in 0..model.vertices.size { obstacles.survey(edit queue, mesh, fans, vertex) }
  spec var stages: List<Mesh> = [mesh]
  proof whole_keeps_shape_rules(mesh, model)
  proof whole_keeps_skin(mesh, model)
  proof pins_cover_material_boundaries(mesh, model, original.pinned)
  while queue.pop_or_retry(splits.size) is some(chance) {
    invariant is_series(stages, splits.reversed())
      and identical(stages[0], mesh)
      and stages[splits.size].is_whole(model)
    invariant fans.agree_with(mesh)
      and is_within(mesh, model)
      and pins_material_boundaries(original.pinned, mesh)

    // An export can stop at any stage, so it isn't enough for the last one to keep the rules.
    invariant every stage in stages { keeps_shape_rules(stage, model) }
    invariant fans.have_edges_of(mesh) and every stage in stages { keeps_skin(stage, model) }

    edge = chance.edge()
    if not mesh.vertices.has(edge.low) or not mesh.vertices.has(edge.high) { continue }
    outcome = match chance {
      :offer(_) => collapse_in_place(edit mesh, edit solids, fans, original, edge)
      :turn(_, turn) => collapse_in_turn(edit mesh, edit solids, fans, original, edge, turn)
    }

    match outcome {
      :declined => obstacles.decline(edge)
      :postponed(turn) => queue.postpone(edge, turn)
      :blocked => queue.park(edge)
      :collapsed(plan) => {
        proof collapse_leaves_neighbors(stages[0], plan, mesh)
        fans.apply(plan, proof_only(stages[0]))
        queue_changed_edges(edit queue, fans, plan, proof_only(mesh))
        queue.sweep(mesh)
        obstacles.review(edit queue, mesh, fans, plan)
        prove every vertex: VertexId {
          if not original.pinned.has(vertex) { has_one_material(mesh, vertex) }
        } by {
          collapse_mixes_no_materials(stages[0], plan.split, mesh, vertex)
        }

        proof collapse_keeps_shape_rules(stages[0], plan.split, mesh, model)
        proof series_grows(stages, splits, plan.split, mesh)
        splits.push(plan.split)
        spec stages = [mesh] + stages
      }
    }
  }

  splits.reverse()
  Progression { coarse: mesh, splits, stages: proof_only(stages) }
}

// An edge between two triangles runs one way in each, so one direction is enough to find it.
fn inner_edges(model: Model) -> EdgeQueue {
  proved require model.is_valid()
  claim never panics
  claim result.vertices.size == model.vertices.size

  var queue = EdgeQueue(model.vertices)
  for triangle in model.triangles {
    for low in triangle.corners() {
      high = triangle.next(low)
      if low < high { queue.push(Edge { low, high }) }
    }
  }

  queue
}

fn queue_changed_edges(edit queue: EdgeQueue, fans: Fans, plan: Plan, mesh: ProofOnly<Mesh>) {
  proved require fans.agree_with(mesh)
  proved require every vertex in plan.rim + [plan.split.parent] {
    vertex < queue.vertices.size and mesh.vertices.has(vertex)
  }

  claim never panics
  claim queue.vertices.size == old queue.vertices.size

  for neighbor in plan.new_neighbors() { queue.push(Edge.between(plan.split.parent, neighbor)) }

  // A hub can't go, so only a change at a spoke's other end can free that spoke.
  for vertex in plan.rim + [plan.split.parent] {
    if not fans.is_hub(vertex) { queue.wake(vertex) }
  }
}
