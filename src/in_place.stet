// Finds the collapses that leave the surface exactly where it is. The top of simplify.stet says how
// they come to go first.
import ./edge_queue { Edge, EdgeQueue }
import ./fans { Fans, Plan }
import ./geometry { Face, RoughPlane, face_same_way, is_flush, is_line }
import ./mesh { Mesh, Split }
import ./model { Point, Triangle, TriangleId, VertexId }

// The surface stays just if each crease at the vertex that goes is on the line that it moves along.
// Sweeping no volume isn't enough, as a sheet that's folded flat could lose a corner that way.
pub fn stays_in_place(points: [Point], plan: Plan) -> Bool {
  proved require every vertex in plan.rim + [plan.split.vertex, plan.split.parent] {
    vertex < points.size
  }

  claim never panics except ["deep recursion"]

  (vertex, parent) = (points[plan.split.vertex], points[plan.split.parent])
  var before = parent
  for at, id in plan.rim {
    (neighbor, after) = (points[id], points[plan.rim.get(at + 1) else plan.split.parent])
    is_crease = not is_flush(Face { a: vertex, b: before, c: neighbor }, after)
    if is_crease and not is_line(Face { a: vertex, b: parent, c: neighbor }) { return false }
    before = neighbor
  }

  true
}

// Why a vertex can't go to `parent` in place.
data Obstacle { parent: VertexId, cause: Cause }

type Cause =
  | triangle(TriangleId)  // one of the vertex's, which would leave its plane or be flipped
  | declined_offer  // the collapse was tried, and any of the vertex's triangles may be to blame

// Whether it still stands after a collapse that has changed some of the vertex's triangles.
fn Cause.outlasts(self, split: Split) -> Bool {
  match self {
    :triangle(id) => id != split.first.id and id != split.last.id and not split.moved.has(id)
    :declined_offer => false
  }
}

// Each way for a vertex to go is either on offer in the queue, or has an obstacle here. Only a
// change to the vertex's own triangles can lift one, so no collapse in place is missed.
pub type Obstacles {
  pub readonly points: [Point],
  pinned: read Set<VertexId>,
  by_vertex: Map<VertexId, List<Obstacle>> = Map(),  // leaves out hubs and pinned vertices
}
  claim every _, known in @by_vertex { are_within(known, @points.size) }

spec fn are_within(obstacles: [Obstacle], vertex_count: Int) -> Bool {
  every obstacle in obstacles { obstacle.parent < vertex_count }
}

spec fn are_all_within(parents: [VertexId], obstacles: [Obstacle], vertex_count: Int) -> Bool {
  are_within(obstacles, vertex_count) and every parent in parents { parent < vertex_count }
}

spec fn has_points(points: [Point], mesh: Mesh) -> Bool {
  every id: VertexId {
    if mesh.vertices.has(id) { id < points.size }
  }
}

pub fn Obstacles.new(points: [Point], pinned: Set<VertexId>) -> Obstacles {
  Obstacles { points, pinned }
}

// Looks at all of a vertex's edges afresh.
pub fn Obstacles.survey(
  edit self,
  edit queue: EdgeQueue,
  mesh: Mesh,
  fans: Fans,
  vertex: VertexId,
) {
  proved require fans.agree_with(mesh) and mesh.vertices.has(vertex)
  proved require has_points(@points, mesh) and queue.vertices.size == @points.size
  claim never panics except ["deep recursion"]
  claim @points == old @points and queue.vertices == old queue.vertices

  if @pinned.has(vertex) or fans.is_hub(vertex) { return }
  var parents = fans.around(vertex).map(id => mesh.triangles[id].next(vertex))
  var found = List<Obstacle>()
  rule_out(edit parents, edit found, @points, mesh, fans, vertex)
  for parent in parents { queue.offer(Edge.between(vertex, parent)) }
  @by_vertex[vertex] = found
}

// Catches up with a collapse, by looking at the edges that it made, or whose obstacles it changed.
pub fn Obstacles.review(edit self, edit queue: EdgeQueue, mesh: Mesh, fans: Fans, plan: Plan) {
  proved require fans.agree_with(mesh)
  proved require every vertex in plan.rim + [plan.split.parent] { mesh.vertices.has(vertex) }
  proved require has_points(@points, mesh) and queue.vertices.size == @points.size
  claim never panics except ["deep recursion"]
  claim @points == old @points and queue.vertices == old queue.vertices

  @by_vertex.swap_remove(plan.split.vertex)
  for vertex in plan.rim + [plan.split.parent] {
    if fans.is_hub(vertex) {
      @by_vertex.swap_remove(vertex)
    } else if edit @by_vertex.get(vertex) is some(known) {
      parents = reconsider(edit known, @points, mesh, fans, plan, vertex)
      for parent in parents { queue.offer(Edge.between(vertex, parent)) }
    } else {
      // It may have just stopped being a hub.
      @survey(edit queue, mesh, fans, vertex)
    }
  }
}

// Notes that an offer came to nothing.
pub fn Obstacles.decline(edit self, edge: Edge) {
  proved require edge.low < @points.size and edge.high < @points.size
  claim never panics
  claim @points == old @points

  for (vertex, parent) in [(edge.low, edge.high), (edge.high, edge.low)] {
    edit known = @by_vertex.get(vertex) else continue
    if not known.any(obstacle => obstacle.parent == parent) {
      known.push(Obstacle { parent, cause: :declined_offer })
    }
  }
}

// Brings one vertex's obstacles up to date with a collapse next to it, and returns the parents that
// it may now be able to go to.
fn reconsider(
  edit obstacles: List<Obstacle>,
  points: [Point],
  mesh: Mesh,
  fans: Fans,
  plan: Plan,
  vertex: VertexId,
) -> List<VertexId> {
  proved require fans.agree_with(mesh) and mesh.vertices.has(vertex) and has_points(points, mesh)
  proved require are_all_within(plan.rim + [plan.split.parent], obstacles, points.size)
  claim never panics except ["deep recursion"]
  claim are_all_within(result, obstacles, points.size)

  var parents = neighbors_gained(plan, vertex)

  // A vertex with no obstacle is probably still on flat ground, where a search would find none.
  if obstacles.is_empty() { return parents }
  lift(edit parents, edit obstacles, plan.split)
  rule_out(edit parents, edit obstacles, points, mesh, fans, vertex)
  parents
}

fn neighbors_gained(plan: Plan, vertex: VertexId) -> List<VertexId> {
  claim every other in result { (plan.rim + [plan.split.parent]).has(other) }

  if vertex == plan.split.parent { return plan.new_neighbors() }
  if plan.new_neighbors().has(vertex) { [plan.split.parent] } else { [] }
}

// Takes out the obstacles that a collapse has ended, and adds the parents that they stood before.
fn lift(edit parents: List<VertexId>, edit obstacles: List<Obstacle>, split: Split) {
  claim every obstacle in obstacles { (old obstacles).has(obstacle) }
  claim every parent in parents {
    (old parents).has(parent) or any obstacle in old obstacles { obstacle.parent == parent }
  }

  obstacles.retain(obstacle => {
    if obstacle.parent == split.vertex { return false }
    stands = obstacle.cause.outlasts(split)
    if not stands { parents.push(obstacle.parent) }
    stands
  })
}

// In a fan up to this size, it's quicker to offer an edge than to look for a flip first.
const max_small_fan = 12

// Takes out the parents that are plainly no use to the vertex, and adds an obstacle for each.
fn rule_out(
  edit parents: List<VertexId>,
  edit obstacles: List<Obstacle>,
  points: [Point],
  mesh: Mesh,
  fans: Fans,
  vertex: VertexId,
) {
  proved require fans.agree_with(mesh) and mesh.vertices.has(vertex) and has_points(points, mesh)
  proved require are_all_within(parents, obstacles, points.size)
  claim never panics except ["deep recursion"]
  claim are_all_within(parents, obstacles, points.size)

  rule_out_off_plane(edit parents, edit obstacles, points, mesh, fans, vertex)
  if fans.around(vertex).size > max_small_fan {
    rule_out_flips(edit parents, edit obstacles, points, mesh, fans, vertex)
  }
}

// A vertex can only go in place to a parent that's in the plane of each of its triangles.
fn rule_out_off_plane(
  edit parents: List<VertexId>,
  edit obstacles: List<Obstacle>,
  points: [Point],
  mesh: Mesh,
  fans: Fans,
  vertex: VertexId,
) {
  proved require fans.agree_with(mesh) and mesh.vertices.has(vertex) and has_points(points, mesh)
  proved require are_all_within(parents, obstacles, points.size)
  claim never panics
  claim are_all_within(parents, obstacles, points.size)

  var latest: RoughPlane? = none
  for id in fans.around(vertex) {
    invariant are_all_within(parents, obstacles, points.size)

    if parents.is_empty() { return }
    face = Face.of(points, mesh.triangles[id])

    // Trying the same plane again would rule out nothing.
    if latest is some(tried)
        and tried.may_have(face.a)
        and tried.may_have(face.b)
        and tried.may_have(face.c) {
      continue
    }

    plane = RoughPlane.of(face) else continue
    blame(id, edit parents, edit obstacles, parent => not plane.may_have(points[parent]))
    latest = plane
  }
}

// The middle of a flat star has nowhere to go, and one triangle stops many of its spokes.
fn rule_out_flips(
  edit parents: List<VertexId>,
  edit obstacles: List<Obstacle>,
  points: [Point],
  mesh: Mesh,
  fans: Fans,
  vertex: VertexId,
) {
  proved require fans.agree_with(mesh) and mesh.vertices.has(vertex) and has_points(points, mesh)
  proved require are_all_within(parents, obstacles, points.size)
  claim never panics except ["deep recursion"]
  claim are_all_within(parents, obstacles, points.size)

  fan = fans.around(vertex)
  while parents.first() is some(first) {
    invariant are_all_within(parents, obstacles, points.size)

    id = fan.first_where(other => would_flip(points, mesh.triangles[other], vertex, first))
      else return
    triangle = mesh.triangles[id]
    blame(id, edit parents, edit obstacles, parent => would_flip(points, triangle, vertex, parent))
  }
}

// Takes out the parents that this triangle stops, and adds an obstacle for each.
fn blame(
  id: TriangleId,
  edit parents: List<VertexId>,
  edit obstacles: List<Obstacle>,
  stops: fn(VertexId) -> Bool,
) {
  claim every parent in parents { (old parents).has(parent) }
  claim every obstacle in obstacles {
    (old obstacles).has(obstacle) or (old parents).has(obstacle.parent)
  }

  parents.retain(parent => {
    is_stopped = stops(parent)
    if is_stopped { obstacles.push(Obstacle { parent, cause: :triangle(id) }) }
    not is_stopped
  })
}

fn would_flip(points: [Point], triangle: Triangle, vertex: VertexId, parent: VertexId) -> Bool {
  moved = triangle.replacing(vertex, parent)
  not triangle.has(parent) and not face_same_way(Face.of(points, triangle), Face.of(points, moved))
}
