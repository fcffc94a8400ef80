// Keeps track of the triangles around each vertex, and plans collapses that don't tear the surface.
part proofs/fans

import ./edge_queue { Edge }
import ./mesh { Mesh, Split, Wing, collapsed, describes, is_collapse, offset_between }
import ./model { Model, Triangle, TriangleId, VertexId }

// A triangle is listed once for each of its corners, in no particular order.
pub type Fans {
  by_vertex: List<List<TriangleId>>,
  edges: Set<Edge>,  // says whether two hubs are joined, without a walk around either
}

pub spec fn corners_at(triangle: Triangle?, vertex: VertexId) -> Int {
  Triangle { a, b, c, .. } = triangle else return 0
  Int(a == vertex) + Int(b == vertex) + Int(c == vertex)
}

pub spec fn Fans.agree_with(self, mesh: Mesh) -> Bool {
  mesh.has_corners()
    and (every vertex: VertexId {
      if mesh.vertices.has(vertex) { vertex < @by_vertex.size }
    })
    and every vertex in 0..@by_vertex.size {
      every id: TriangleId {
        @by_vertex[vertex].count_of(id) == corners_at(mesh.triangles.get(id), vertex)
      }
    }
}

pub spec fn Fans.have_edges_of(self, mesh: Mesh) -> Bool { has_edges_of(@edges, mesh) }

spec fn has_edges_of(edges: Set<Edge>, mesh: Mesh) -> Bool {
  opaque
  every id: TriangleId {
    if mesh.triangles.get(id) is some(triangle) { has_sides_of(edges, triangle) }
  }
}

spec fn has_sides_of(edges: Set<Edge>, triangle: Triangle) -> Bool {
  Triangle { a, b, c, .. } = triangle
  edges.has(Edge.between(a, b)) and edges.has(Edge.between(b, c)) and edges.has(Edge.between(c, a))
}

// A triangle as one of its corners sees it: `from` and `to` are the ends of the opposite side.
data Blade { id: TriangleId, from: VertexId, to: VertexId }

// `rim` has the neighbors of the split's vertex other than its parent, counterclockwise.
pub data Plan { split: Split, rim: List<VertexId> } where rim.size >= 2

// The neighbors that the parent gains. The ends of the rim are the wings' tips, which it has
// already.
pub fn Plan.new_neighbors(self) -> [VertexId] { @rim[1..@rim.size - 1] }

// Whether the plan names each triangle at its vertex once, and its rim ends at the wings' tips.
pub spec fn Plan.fits(self, mesh: Mesh) -> Bool {
  Split { vertex, parent, moved, first, last, .. } = @split
  (every id: TriangleId {
    corners_at(mesh.triangles.get(id), vertex)
      == Int(id == first.id) + moved.count_of(id) + Int(id == last.id)
  })
    and (every other in @rim {
      mesh.vertices.has(other) and other != vertex and other != parent
    })
    and corners_at(mesh.triangles.get(first.id), @rim[0]) > 0
    and corners_at(mesh.triangles.get(last.id), @rim[@rim.size - 1]) > 0
}

// Whether each moved triangle has one corner at the plan's vertex, and the others on its rim.
pub spec fn Plan.has_rim(self, mesh: Mesh) -> Bool {
  is_rim(@rim, mesh, @split.vertex, @split.moved)
}

spec fn is_rim(rim: [VertexId], mesh: Mesh, vertex: VertexId, moved: [TriangleId]) -> Bool {
  opaque
  every id in moved {
    mesh.triangles.get(id) is some(triangle)
      and triangle.has(vertex)
      and rim.has(triangle.next(vertex))
      and rim.has(triangle.previous(vertex))
  }
}

// Whether the split names each of its vertex's corners, in a triangle of its own, and the only
// neighbors that the vertex shares with its parent are the wings' tips.
pub spec fn is_clean(mesh: Mesh, split: Split) -> Bool {
  opaque
  Split { vertex, parent, moved, first, last, .. } = split
  (every id: TriangleId {
    corners_at(mesh.triangles.get(id), vertex)
      == Int(id == first.id or id == last.id or moved.has(id))
  })
    and every id in moved {
      every other: TriangleId {
        every shared: VertexId {
          if mesh.joins(id, shared) and mesh.joins(other, shared) and mesh.joins(other, parent) {
            mesh.joins(first.id, shared) or mesh.joins(last.id, shared)
          }
        }
      }
    }
}

pub spec fn has_one_material(mesh: Mesh, vertex: VertexId) -> Bool {
  every one_id: TriangleId {
    every other_id: TriangleId {
      if mesh.triangles.get(one_id) is some(one) and mesh.triangles.get(other_id) is some(other) {
        if one.has(vertex) and other.has(vertex) { one.material == other.material }
      }
    }
  }
}

pub fn Fans.of(model: Model) -> Fans {
  proved require model.is_valid()
  claim never panics
  claim every mesh: Mesh {
    if mesh.is_whole(model) { result.agree_with(mesh) and result.have_edges_of(mesh) }
  }

  var by_vertex = List.filled(model.vertices.size, List<TriangleId>())
  for id, triangle in model.triangles {
    invariant every vertex in 0..by_vertex.size {
      every other: TriangleId {
        by_vertex[vertex].count_of(other)
          == if other < id { corners_at(model.triangles.get(other), vertex) } else { 0 }
      }
    }

    by_vertex[triangle.a].push(id)
    by_vertex[triangle.b].push(id)
    by_vertex[triangle.c].push(id)
  }

  Fans { by_vertex, edges: edges_of(model.triangles) }
}

fn edges_of(triangles: [Triangle]) -> Set<Edge> {
  claim every triangle in triangles { has_sides_of(result, triangle) }

  var edges = Set<Edge>()
  for at, triangle in triangles {
    invariant every done in triangles[..at] { has_sides_of(edges, done) }

    Triangle { a, b, c, .. } = triangle
    edges.extend([Edge.between(a, b), Edge.between(b, c), Edge.between(c, a)])
  }

  edges
}

pub fn Fans.around(self, vertex: VertexId) -> [TriangleId] {
  claim every mesh: Mesh {
    if @agree_with(mesh) {
      every id: TriangleId {
        result.has(id) == (mesh.triangles.get(id) is some(triangle) and triangle.has(vertex))
      }
    }
  }

  fan = @by_vertex[vertex][..]
  prove every id: TriangleId { fan.has(id) == (fan.count_of(id) > 0) }
  fan
}

// Judging a collapse takes a walk around its vertex. That's done for each of the vertex's edges,
// and again whenever a neighbor goes, so the work can grow with the cube of the fan's size.
const max_walked_fan = 256

pub fn Fans.is_hub(self, vertex: VertexId) -> Bool { @by_vertex[vertex].size > max_walked_fan }

// Plans to collapse `vertex` into `parent`. Returns none if that would change how the surface is
// connected, as by pinching a handle shut or flattening a solid into two faces.
pub fn Fans.plan(self, mesh: Mesh, vertex: VertexId, parent: VertexId) -> Plan? {
  proved require @agree_with(mesh) and mesh.vertices.has(vertex) and mesh.vertices.has(parent)
  proved require not @is_hub(vertex)
  claim never panics
  claim if result is some(planned) {
    planned.split.vertex == vertex and planned.split.parent == parent and planned.fits(mesh)
  }

  claim if result is some(planned) and has_one_material(mesh, vertex) {
    describes(planned.split, mesh)
  }

  claim if result is some(planned) and has_one_material(mesh, vertex) and @have_edges_of(mesh) {
    planned.has_rim(mesh) and is_clean(mesh, planned.split)
  }

  ring = try @ring(mesh, vertex, parent)
  (first, last) = (ring[0].id, ring[ring.size - 1].id)
  plan = Plan {
    split: Split {
      vertex,
      parent,
      offset: offset_between(mesh.vertices[parent], mesh.vertices[vertex]),
      moved: ring[1..ring.size - 1].map(blade => blade.id),
      first: Wing.of(first, mesh.triangles[first], vertex),
      last: Wing.of(last, mesh.triangles[last], vertex),
    },
    rim: ring[1..].map(blade => blade.from),
  }

  prove ring.map(blade => blade.id) == [first] + plan.split.moved + [last]
  prove every other in plan.rim {
    mesh.vertices.has(other) and other != vertex and other != parent
  }

  prove plan.fits(mesh)
  prove plan.split.moved[0] == ring[1].id
    and plan.split.moved[ring.size - 3] == ring[ring.size - 2].id
  prove if has_one_material(mesh, vertex) { describes(plan.split, mesh) }
  if plan.new_neighbors().any(other => @edges.has(Edge.between(parent, other))) { return none }
  if plan.rim is [left, right] and @share_triangle(mesh, [parent, left, right]) { return none }
  proof ring_gives_rim(mesh, ring, plan)
  prove if has_one_material(mesh, vertex) and @have_edges_of(mesh) {
    is_clean(mesh, plan.split)
  } by {
    new_edges_make_it_clean(@edges, plan, mesh)
  }

  plan
}

spec fn is_blade(mesh: Mesh, vertex: VertexId, blade: Blade) -> Bool {
  mesh.triangles.get(blade.id) is some(triangle)
    and triangle.has(vertex)
    and blade.from == triangle.next(vertex)
    and blade.to == triangle.previous(vertex)
}

// Whether these are all of the vertex's triangles, joined side to side in one turn around it.
spec fn is_ring(mesh: Mesh, vertex: VertexId, ring: [Blade]) -> Bool {
  ring.size >= 3
    and (every blade in ring {
      is_blade(mesh, vertex, blade) and blade.from != vertex and blade.to != vertex
    })
    and (every at in 1..ring.size {
      ring[at].from == ring[at - 1].to and ring[at].from != ring[0].from
    })
    and ring[ring.size - 1].to == ring[0].from
    and every id: TriangleId {
      ring.map(blade => blade.id).count_of(id) == corners_at(mesh.triangles.get(id), vertex)
    }
}

spec fn is_walk(blades: [Blade], walk: [Blade]) -> Bool {
  (every blade in walk { blade_from(blades, blade.from) == blade })
    and every at in 1..walk.size { walk[at].from == walk[at - 1].to }
}

// Lists a vertex's triangles counterclockwise from its edge to `start`. Returns none unless they
// form one closed ring, which they don't where sheets meet, or a triangle repeats a corner.
fn Fans.ring(self, mesh: Mesh, vertex: VertexId, start: VertexId) -> List<Blade>? {
  proved require @agree_with(mesh) and mesh.vertices.has(vertex)
  claim never panics
  claim if result is some(found) { is_ring(mesh, vertex, found) and found[0].from == start }

  var blades = @around(vertex).map(id => {
    triangle = mesh.triangles[id]
    Blade { id, from: triangle.next(vertex), to: triangle.previous(vertex) }
  })

  if blades.size < 3 { return none }
  blades.sort_by(blade => blade.from)

  var ring = List<Blade>(), at = start
  while ring.size < blades.size {
    invariant if ring.last() is some(latest) {
      ring[0].from == start and at == latest.to and at != start
    } else {
      at == start
    }

    blade = try blade_from(blades, at)
    ring.push(blade)
    at = blade.to
    if at == start { break }
  }

  if at != start or ring.size != blades.size { return none }
  proof walk_is_ring(self, mesh, vertex, blades, ring)
  ring
}

// The blades are sorted by where they start.
fn blade_from(blades: [Blade], from: VertexId) -> Blade? {
  claim never panics
  claim terminates
  claim if result is some(found) { blades.has(found) and found.from == from }

  blade = try blades.get(blades.partition_point(other => other.from < from))
  if blade.from == from { blade } else { none }
}

// Whether some triangle has all of these vertices. A hub's fan may be huge, so this searches the
// smallest.
fn Fans.share_triangle(self, mesh: Mesh, vertices: [VertexId]) -> Bool {
  proved require @agree_with(mesh)
  proved require vertices.size > 0 and every vertex in vertices { mesh.vertices.has(vertex) }
  claim never panics

  smallest = vertices.min_by(vertex => @around(vertex).size) else panic("no vertex was given")
  prove every id in @by_vertex[smallest] { @by_vertex[smallest].count_of(id) > 0 }
  @around(smallest).any(id => {
    triangle = mesh.triangles[id]
    vertices.all(vertex => triangle.has(vertex))
  })
}

// Catches up with a collapse that has been made in `fine`.
pub fn Fans.apply(edit self, plan: Plan, fine: ProofOnly<Mesh>) {
  proved require @agree_with(fine) and plan.fits(fine) and describes(plan.split, fine)
  claim never panics
  claim every coarse: Mesh {
    if is_collapse(fine, plan.split, coarse) { @agree_with(coarse) }
  }

  claim every coarse: Mesh {
    if (old self).have_edges_of(fine)
        and plan.has_rim(fine)
        and is_collapse(fine, plan.split, coarse) {
      @have_edges_of(coarse)
    }
  } by {
    collapse_keeps_edges(old @edges, @edges, plan, fine, coarse)
  }

  split = plan.split
  proof wings_have_tips(plan, fine)
  move_edges(edit @edges, plan)
  @by_vertex[split.vertex] = []
  @detach(split.first.id, split.parent)
  @detach(split.first.id, plan.rim[0])
  @detach(split.last.id, split.parent)
  @detach(split.last.id, plan.rim[plan.rim.size - 1])
  @by_vertex[split.parent].extend(split.moved)
  prove every vertex in 0..@by_vertex.size {
    every id: TriangleId {
      @by_vertex[vertex].count_of(id) == corners_at(collapsed(fine, split, id), vertex)
    }
  } by {
    corners_after_collapse(plan, fine, id, vertex)
  }

  prove every coarse: Mesh {
    if is_collapse(fine, plan.split, coarse) { coarse.has_corners() }
  } by {
    collapse_keeps_corners(plan, fine, coarse)
  }
}

spec fn are_edges_moved(before: Set<Edge>, after: Set<Edge>, plan: Plan) -> Bool {
  opaque
  Split { vertex, parent, .. } = plan.split
  (every edge in before { after.has(edge) or edge.low == vertex or edge.high == vertex })
    and every at in 1..plan.rim.size - 1 { after.has(Edge.between(parent, plan.rim[at])) }
}

fn move_edges(edit edges: Set<Edge>, plan: Plan) {
  claim are_edges_moved(old edges, edges, plan)

  Split { vertex, parent, .. } = plan.split
  for neighbor in plan.rim + [parent] { edges.swap_remove(Edge.between(vertex, neighbor)) }
  for neighbor in plan.new_neighbors() { edges.add(Edge.between(parent, neighbor)) }
}

fn Fans.detach(edit self, id: TriangleId, vertex: VertexId) {
  proved require vertex < @by_vertex.size and @by_vertex[vertex].count_of(id) > 0
  claim never panics
  claim @by_vertex.size == old @by_vertex.size
  claim every at in 0..@by_vertex.size {
    every other: TriangleId {
      @by_vertex[at].count_of(other)
        == (old @by_vertex)[at].count_of(other) - Int(at == vertex and other == id)
    }
  }

  edit fan = @by_vertex[vertex]
  fan.swap_remove(fan.find(id) else panic("a triangle is in its corners' fans"))
}
