// Why a walk that's back at its start after as many steps as there are triangles has met them all,
// and why the fans and their edges keep up with a collapse.
part of fans

spec fn are_distinct(ids: [TriangleId]) -> Bool {
  every later in 0..ids.size {
    every earlier in 0..later { ids[earlier] != ids[later] }
  }
}

// A list has room for nothing else if it has as many different ids as it has items.
proof fn ids_fill_fan(ids: [TriangleId], fan: [TriangleId], id: TriangleId) {
  require ids.size == fan.size and are_distinct(ids)
  require every at in 0..ids.size { fan.count_of(ids[at]) > 0 }
  decreases ids.size
  claim fan.count_of(id) == if ids.has(id) { 1 } else { 0 }

  if ids.last() is some(last) and fan.find(last) is some(place) {
    ids_fill_fan(ids[..ids.size - 1], fan.without(place), id)
  }
}

proof fn walk_is_ring(fans: Fans, mesh: Mesh, vertex: VertexId, blades: [Blade], ring: [Blade]) {
  require fans.agree_with(mesh) and mesh.vertices.has(vertex)
  require ring.size >= 3 and ring.size == fans.by_vertex[vertex].size and is_walk(blades, ring)
  require every blade in ring { is_blade(mesh, vertex, blade) }
  require ring[ring.size - 1].to == ring[0].from
  require every at in 1..ring.size { ring[at].from != ring[0].from }
  claim is_ring(mesh, vertex, ring)

  // If the walk came to a vertex twice, it would go on in the same way both times, and so it would
  // be back at its start too soon.
  prove every later in 0..ring.size {
    every earlier in 0..later { ring[earlier].from != ring[later].from }
  }

  ids = ring.map(blade => blade.id)
  fan = fans.by_vertex[vertex]
  prove are_distinct(ids)
  prove every id: TriangleId {
    corners_at(mesh.triangles.get(id), vertex) == if ids.has(id) { 1 } else { 0 }
  } by {
    ids_fill_fan(ids, fan, id)
  }

  prove every id: TriangleId {
    ids.count_of(id) == if ids.has(id) { 1 } else { 0 }
  }
}

proof fn wings_have_tips(plan: Plan, fine: Mesh) {
  require plan.fits(fine) and describes(plan.split, fine)
  claim plan.split.vertex != plan.split.parent
  claim every at: VertexId {
    shared = Int(at == plan.split.vertex) + Int(at == plan.split.parent)
    corners_at(fine.triangles.get(plan.split.first.id), at) == shared + Int(at == plan.rim[0])
      and corners_at(fine.triangles.get(plan.split.last.id), at)
        == shared + Int(at == plan.rim[plan.rim.size - 1])
  }
}

proof fn corners_after_collapse(plan: Plan, fine: Mesh, id: TriangleId, at: VertexId) {
  spec split = plan.split

  require plan.fits(fine) and describes(split, fine)

  claim if id == split.first.id or id == split.last.id { split.moved.count_of(id) == 0 }
  claim corners_at(collapsed(fine, split, id), at)
    == if at == split.vertex or id == split.first.id or id == split.last.id {
      0
    } else if at == split.parent {
      corners_at(fine.triangles.get(id), at) + split.moved.count_of(id)
    } else {
      corners_at(fine.triangles.get(id), at)
    }
}

proof fn collapse_keeps_corners(plan: Plan, fine: Mesh, coarse: Mesh) {
  require plan.fits(fine) and is_collapse(fine, plan.split, coarse) and fine.has_corners()
  claim coarse.has_corners()

  prove every id: TriangleId { corners_at(coarse.triangles.get(id), plan.split.vertex) == 0 }
}

proof fn ring_gives_rim(mesh: Mesh, ring: [Blade], plan: Plan) {
  require is_ring(mesh, plan.split.vertex, ring)
  require plan.split.moved == ring[1..ring.size - 1].map(blade => blade.id)
  require plan.rim == ring[1..].map(blade => blade.from)
  claim plan.has_rim(mesh)

  prove every at, id in plan.split.moved {
    is_blade(mesh, plan.split.vertex, Blade { id, from: plan.rim[at], to: plan.rim[at + 1] })
  }
}

proof fn new_edges_make_it_clean(edges: Set<Edge>, plan: Plan, mesh: Mesh) {
  require plan.fits(mesh)
    and plan.has_rim(mesh)
    and describes(plan.split, mesh)
    and has_edges_of(edges, mesh)
  require every at in 1..plan.rim.size - 1 {
    not edges.has(Edge.between(plan.split.parent, plan.rim[at]))
  }

  claim is_clean(mesh, plan.split)

  wings_have_tips(plan, mesh)
  prove every id in plan.split.moved { corners_at(mesh.triangles.get(id), plan.split.vertex) == 1 }

  // Every edge of the mesh is in `edges`, so no triangle joins the parent to a new neighbor.
  prove every at in 1..plan.rim.size - 1 {
    every other: TriangleId {
      not (mesh.joins(other, plan.rim[at]) and mesh.joins(other, plan.split.parent))
    }
  }
}

proof fn collapse_keeps_edges(
  before: Set<Edge>,
  after: Set<Edge>,
  plan: Plan,
  fine: Mesh,
  coarse: Mesh,
) {
  require plan.fits(fine) and plan.has_rim(fine) and is_collapse(fine, plan.split, coarse)
  require has_edges_of(before, fine) and are_edges_moved(before, after, plan)
  claim has_edges_of(after, coarse)

  wings_have_tips(plan, fine)
  prove before.has(Edge.between(plan.split.parent, plan.rim[0]))
  prove before.has(Edge.between(plan.split.parent, plan.rim[plan.rim.size - 1]))
  prove every neighbor in plan.rim { after.has(Edge.between(plan.split.parent, neighbor)) }
  prove every id: TriangleId {
    if collapsed(fine, plan.split, id) is some(triangle) { has_sides_of(after, triangle) }
  }
}
