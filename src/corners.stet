// Finds the vertices where corners disagree about a texture coordinate or a normal.
import ./model { CornerId, Triangle, VertexId }
import ./skin { Layer, value_at }

pub spec fn vertex_at(triangles: [Triangle], at: CornerId) -> VertexId? {
  triangles.get(at.id)?.at(at.corner)
}

// Whether two of the vertex's corners differ. Having no value differs from having one.
pub spec fn is_mixed<T: Equal + Copy>(
  triangles: [Triangle],
  layer: Layer<T>,
  vertex: VertexId,
) -> Bool {
  any one: CornerId {
    any other: CornerId {
      vertex_at(triangles, one) == vertex
        and vertex_at(triangles, other) == vertex
        and value_at(layer, one) != value_at(layer, other)
    }
  }
}

pub fn mixed_vertices<T: Equal + Copy>(triangles: [Triangle], layer: Layer<T>) -> Set<VertexId> {
  claim never panics
  claim every vertex: VertexId { result.has(vertex) == is_mixed(triangles, layer, vertex) }

  // Each vertex's corners are compared with the first of them.
  var first = Map<VertexId, CornerId>(), found = Set<VertexId>()
  if layer.is_empty() { return found }
  for index in 0..3 * triangles.size {
    invariant every seen, sample in first { vertex_at(triangles, sample) == seen }
    invariant every seen in found { is_mixed(triangles, layer, seen) }
    invariant every done: CornerId {
      if 3 * done.id + done.corner < index and vertex_at(triangles, done) is some(seen) {
        first.get(seen) is some(sample)
          and (found.has(seen) or value_at(layer, sample) == value_at(layer, done))
      }
    }

    this = CornerId { id: index / 3, corner: index % 3 }
    vertex = triangles[this.id].at(this.corner)
    earlier = first.get_or_insert(vertex, this)
    if value_at(layer, earlier) != value_at(layer, this) { found.add(vertex) }
  }

  found
}
