// Finds the vertices on a *boundary*: an open border, where a model meets its neighbors, or a
// material boundary, where one material meets another.
import ./model { MaterialId, Triangle, VertexId }

pub spec fn has_edge(triangle: Triangle, from: VertexId, to: VertexId) -> Bool {
  (triangle.a == from and triangle.b == to)
    or (triangle.b == from and triangle.c == to)
    or (triangle.c == from and triangle.a == to)
}

// An open edge has a triangle on one side and none on the other.
pub spec fn is_open_edge(triangles: [Triangle], from: VertexId, to: VertexId) -> Bool {
  (any triangle in triangles { has_edge(triangle, from, to) })
    and (every triangle in triangles { not has_edge(triangle, to, from) })
}

pub spec fn joins_materials(triangles: [Triangle], vertex: VertexId) -> Bool {
  any one in triangles {
    any other in triangles {
      one.has(vertex) and other.has(vertex) and one.material != other.material
    }
  }
}

pub spec fn is_on_boundary(triangles: [Triangle], vertex: VertexId) -> Bool {
  opaque
  joins_materials(triangles, vertex) or any other: VertexId {
    is_open_edge(triangles, vertex, other) or is_open_edge(triangles, other, vertex)
  }
}

pub fn boundary_vertices(triangles: [Triangle]) -> Set<VertexId> {
  claim never panics
  claim every vertex: VertexId {
    if is_on_boundary(triangles, vertex) { result.has(vertex) }
  }

  border_vertices(triangles).union(material_boundary_vertices(triangles))
}

pub fn border_vertices(triangles: [Triangle]) -> Set<VertexId> {
  claim every from: VertexId {
    every to: VertexId {
      if is_open_edge(triangles, from, to) { result.has(from) and result.has(to) }
    }
  }

  var edges = Set<(VertexId, VertexId)>()
  for at, triangle in triangles {
    invariant every done in triangles[..at] {
      edges.has((done.a, done.b)) and edges.has((done.b, done.c)) and edges.has((done.c, done.a))
    }

    invariant every edge in edges {
      any owner in triangles { has_edge(owner, edge.0, edge.1) }
    }

    edges.add((triangle.a, triangle.b))
    edges.add((triangle.b, triangle.c))
    edges.add((triangle.c, triangle.a))
  }

  var found = Set<VertexId>()
  for (from, to) in edges {
    invariant every edge in edges {
      _rest.has(edge) or edges.has((edge.1, edge.0)) or (found.has(edge.0) and found.has(edge.1))
    }

    if edges.has((to, from)) { continue }
    found.add(from)
    found.add(to)
  }

  found
}

fn material_boundary_vertices(triangles: [Triangle]) -> Set<VertexId> {
  claim every vertex: VertexId {
    if joins_materials(triangles, vertex) { result.has(vertex) }
  }

  // Each vertex gets the material of any one of its triangles, to compare the others with.
  var sample = Map<VertexId, MaterialId>()
  for triangle in triangles {
    for vertex in triangle.corners() { sample[vertex] = triangle.material }
  }

  var found = Set<VertexId>()
  for at, triangle in triangles {
    invariant every done in triangles[..at] {
      (found.has(done.a) or sample.get(done.a) == done.material)
        and (found.has(done.b) or sample.get(done.b) == done.material)
        and (found.has(done.c) or sample.get(done.c) == done.material)
    }

    if sample.get(triangle.a) != triangle.material { found.add(triangle.a) }
    if sample.get(triangle.b) != triangle.material { found.add(triangle.b) }
    if sample.get(triangle.c) != triangle.material { found.add(triangle.c) }
  }

  found
}
