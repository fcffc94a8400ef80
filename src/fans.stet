// Keeps track of the triangles around each vertex, and plans collapses that don't tear the surface.
import ./mesh { Mesh, Split, Wing, offset_between }
import ./model { Model, TriangleId, VertexId }

// A triangle is listed once for each of its corners, in no particular order.
pub type Fans { by_vertex: List<List<TriangleId>> }

// A triangle as one of its corners sees it: `from` and `to` are the ends of the opposite side.
data Blade { id: TriangleId, from: VertexId, to: VertexId }

// `rim` has the neighbors of the split's vertex other than its parent, counterclockwise.
pub data Plan { split: Split, rim: List<VertexId> } where rim.size >= 2

// The neighbors that the parent gains. The ends of the rim are the wings' tips, which it has
// already.
pub fn Plan.new_neighbors(self) -> [VertexId] { @rim[1..@rim.size - 1] }

pub fn Fans.of(model: Model) -> Fans {
  var by_vertex = List.filled(model.vertices.size, List<TriangleId>())
  for id, triangle in model.triangles {
    for vertex in triangle.corners() { by_vertex[vertex].push(id) }
  }

  Fans { by_vertex }
}

pub fn Fans.around(self, vertex: VertexId) -> [TriangleId] { @by_vertex[vertex] }

// Plans to collapse `vertex` into `parent`. Returns none if that would change how the surface is
// connected, as by pinching a handle shut or flattening a solid into two faces.
pub fn Fans.plan(self, mesh: Mesh, vertex: VertexId, parent: VertexId) -> Plan? {
  claim if result is some(planned) { planned.split.vertex == vertex }

  ring = try @ring(mesh, vertex, parent)
  (first, last) = (ring[0].id, ring[ring.size - 1].id)
  plan = Plan {
    split: Split {
      vertex,
      parent,
      offset: offset_between(mesh.vertices[parent], mesh.vertices[vertex]),
      moved: ring[1..ring.size - 1].map(blade => blade.id),
      first: Wing.of(first, mesh.triangles[first], vertex),
      last: Wing.of(last, mesh.triangles[last], vertex),
    },
    rim: ring[1..].map(blade => blade.from),
  }

  if plan.new_neighbors().any(other => @share_triangle(mesh, [parent, other])) { return none }
  if plan.rim is [left, right] and @share_triangle(mesh, [parent, left, right]) { return none }
  plan
}

// Lists a vertex's triangles counterclockwise from its edge to `start`. Returns none unless they
// form one closed ring, which they don't where sheets meet, or a triangle repeats a corner.
fn Fans.ring(self, mesh: Mesh, vertex: VertexId, start: VertexId) -> List<Blade>? {
  var blades = @around(vertex).map(id => {
    triangle = mesh.triangles[id]
    Blade { id, from: triangle.next(vertex), to: triangle.previous(vertex) }
  })

  if blades.size < 3 { return none }
  blades.sort_by(blade => blade.from)

  var ring = List<Blade>(), at = start
  while ring.size < blades.size {
    blade = try blades.get(blades.partition_point(other => other.from < at))
    if blade.from != at { return none }
    ring.push(blade)
    at = blade.to
    if at == start { break }
  }

  if at == start and ring.size == blades.size { ring } else { none }
}

// Whether some triangle has all of these vertices. A hub's fan may be huge, so this searches the
// smallest.
fn Fans.share_triangle(self, mesh: Mesh, vertices: [VertexId]) -> Bool {
  smallest = vertices.min_by(vertex => @around(vertex).size) else panic("no vertex was given")
  @around(smallest).any(id => {
    triangle = mesh.triangles[id]
    vertices.all(vertex => triangle.has(vertex))
  })
}

// Catches up with a collapse that has been made.
pub fn Fans.apply(edit self, plan: Plan) {
  split = plan.split
  @by_vertex[split.vertex] = []
  @detach(split.first.id, [split.parent, plan.rim[0]])
  @detach(split.last.id, [split.parent, plan.rim[plan.rim.size - 1]])
  @by_vertex[split.parent].extend(split.moved)
}

fn Fans.detach(edit self, id: TriangleId, vertices: [VertexId]) {
  for vertex in vertices {
    edit fan = @by_vertex[vertex]
    fan.swap_remove(fan.find(id) else panic("a triangle is in its corners' fans"))
  }
}
