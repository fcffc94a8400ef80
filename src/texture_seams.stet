// Finds the vertices on a *seam*, where the texture is cut between neighboring triangles.
import ./corners { mixed_vertices, vertex_at }
import ./model { CornerId, Triangle, VertexId }
import ./skin { Layer, value_at }
import ./values { Texture }

// Whether two of the vertex's triangles have different texture coordinates at a vertex that they
// share. That's either this one, or the other end of an edge between them.
pub spec fn is_on_texture_seam(
  triangles: [Triangle],
  textures: Layer<Texture>,
  vertex: VertexId,
) -> Bool {
  any one: CornerId {
    any other: CornerId {
      triangles.get(one.id)?.has(vertex) == true
        and triangles.get(other.id)?.has(vertex) == true
        and vertex_at(triangles, one) == vertex_at(triangles, other)
        and value_at(textures, one) != value_at(textures, other)
    }
  }
}

pub fn texture_seam_vertices(triangles: [Triangle], textures: Layer<Texture>) -> Set<VertexId> {
  claim never panics
  claim every vertex: VertexId {
    if is_on_texture_seam(triangles, textures, vertex) { result.has(vertex) }
  }

  // Every seam has a mixed vertex at one end, so only the edges at those need to be remembered.
  mixed = mixed_vertices(triangles, textures)
  var sides = Sides {}
  for index in 0..3 * triangles.size {
    invariant every done: CornerId {
      if 3 * done.id + done.corner < index
          and triangles.get(done.id) is some(seen)
          and mixed.has(seen.at(done.corner)) {
        every end: VertexId {
          if seen.has(end) { sides.have_seen(textures, done, seen.at(done.corner), end) }
        }
      }
    }

    this = CornerId { id: index / 3, corner: index % 3 }
    triangle = triangles[this.id]
    vertex = triangle.at(this.corner)
    if not mixed.has(vertex) { continue }
    sides.see(textures, this, vertex, triangle.a)
    sides.see(textures, this, vertex, triangle.b)
    sides.see(textures, this, vertex, triangle.c)
  }

  sides.on_seam
}

// `first` has a corner at each vertex, for each vertex that's in one of its triangles.
data Sides { first: Map<(VertexId, VertexId), CornerId> = Map(), on_seam: Set<VertexId> = Set() }

spec fn Sides.have_seen(
  self,
  textures: Layer<Texture>,
  corner: CornerId,
  vertex: VertexId,
  end: VertexId,
) -> Bool {
  @first.get((vertex, end)) is some(sample)
    and (@on_seam.has(end) or value_at(textures, sample) == value_at(textures, corner))
}

// `end` is on a seam if this corner at `vertex` differs from one in another triangle with both.
fn Sides.see(
  edit self,
  textures: Layer<Texture>,
  corner: CornerId,
  vertex: VertexId,
  end: VertexId,
) {
  earlier = @first.get_or_insert((vertex, end), corner)
  if value_at(textures, earlier) != value_at(textures, corner) { @on_seam.add(end) }
}
