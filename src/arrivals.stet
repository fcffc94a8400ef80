// Decides which texture coordinate and normal a corner has once a collapse has moved it.
import ./corners { mixed_vertices, vertex_at }
import ./mesh { Arrivals, Mesh, Split, corner_at, describes }
import ./model { CornerId, Model, TriangleId, VertexId }
import ./skin { value_at }
import ./smears { is_unsmeared, keeps_winding }
import ./values { Normal, Texture }

// The vertex that goes isn't on a seam, so its wings and its moved triangles are all on one side of
// any seam at the parent.
pub fn texture_at_parent(mesh: Mesh, split: Split) -> Texture? {
  value_at(mesh.skin.textures, split.first.at_vertex().next())
}

// The normal of each vertex whose original corners all have the same one.
pub type SmoothNormals = Map<VertexId, Normal>

pub spec fn is_smooth(model: Model, vertex: VertexId, normal: Normal) -> Bool {
  opaque
  (any corner: CornerId { vertex_at(model.triangles, corner) == vertex })
    and every corner: CornerId {
      if vertex_at(model.triangles, corner) == vertex {
        value_at(model.skin.normals, corner) == normal
      }
    }
}

pub spec fn are_smooth_normals(smooth: SmoothNormals, model: Model) -> Bool {
  opaque
  every vertex: VertexId {
    every normal: Normal {
      (smooth.get(vertex) == normal) == is_smooth(model, vertex, normal)
    }
  }
}

pub fn smooth_normals(model: Model) -> SmoothNormals {
  claim never panics
  claim are_smooth_normals(result, model)

  var smooth = sample_normals(model)
  creased = mixed_vertices(model.triangles, model.skin.normals)
  smooth.retain((vertex, _) => not creased.has(vertex))
  smooth
}

// Returns any one of each vertex's normals.
fn sample_normals(model: Model) -> Map<VertexId, Normal> {
  claim are_samples(result, model, model.triangles.size)

  var samples = Map<VertexId, Normal>()
  for id, triangle in model.triangles {
    invariant are_samples(samples, model, id)

    normals = model.skin.normals.get(id) else continue
    prove is_normal_at(model, CornerId { id, corner: 0 }, triangle.a, normals.a)
      and is_normal_at(model, CornerId { id, corner: 1 }, triangle.b, normals.b)
      and is_normal_at(model, CornerId { id, corner: 2 }, triangle.c, normals.c)
    samples[triangle.a] = normals.a
    samples[triangle.b] = normals.b
    samples[triangle.c] = normals.c
  }

  samples
}

spec fn is_normal_at(model: Model, corner: CornerId, vertex: VertexId, normal: Normal) -> Bool {
  vertex_at(model.triangles, corner) == vertex and value_at(model.skin.normals, corner) == normal
}

spec fn are_samples(samples: Map<VertexId, Normal>, model: Model, triangles_done: Int) -> Bool {
  (every vertex, normal in samples {
    any corner: CornerId { is_normal_at(model, corner, vertex, normal) }
  })
    and every corner: CornerId {
      if corner.id < triangles_done
          and model.skin.normals.has(corner.id)
          and vertex_at(model.triangles, corner) is some(vertex) {
        samples.has(vertex)
      }
    }
}

pub spec fn has_arrival(
  arrivals: Arrivals,
  mesh: Mesh,
  original: Model,
  smooth: SmoothNormals,
  split: Split,
  id: TriangleId,
) -> Bool {
  own = value_at(original.skin.normals, corner_at(mesh.triangles, id, split.vertex))
  arrivals.textures.get(id) == texture_at_parent(mesh, split)
    and arrivals.normals.get(id) == (smooth.get(split.parent) else own)
}

pub fn arrivals_for(mesh: Mesh, original: Model, smooth: SmoothNormals, split: Split) -> Arrivals {
  proved require describes(split, mesh)
  claim never panics
  claim every id in split.moved { has_arrival(result, mesh, original, smooth, split, id) }

  (texture, shared_normal) = (texture_at_parent(mesh, split), smooth.get(split.parent))
  var arrivals = Arrivals {}
  for at, id in split.moved {
    invariant every other: TriangleId {
      if split.moved[..at].has(other) {
        has_arrival(arrivals, mesh, original, smooth, split, other)
      } else {
        not arrivals.textures.has(other) and not arrivals.normals.has(other)
      }
    }

    corner = CornerId { id, corner: mesh.triangles[id].corner_of(split.vertex) }

    // It goes back to the original, since the corner may have been at a smooth vertex on its way.
    normal = shared_normal else value_at(original.skin.normals, corner)
    if texture is some(value) { arrivals.textures[id] = value }
    if normal is some(value) { arrivals.normals[id] = value }
  }

  arrivals
}

pub spec fn smears_nothing(mesh: Mesh, original: Model, split: Split) -> Bool {
  every id in split.moved {
    if texture_at_parent(mesh, split) is some(texture)
        and original.skin.textures.get(id) is some(given)
        and mesh.skin.textures.get(id) is some(current) {
      is_unsmeared(
        given,
        current.replacing(corner_at(mesh.triangles, id, split.vertex).corner, texture),
      )
    }
  }
}

// Whether the collapse would mirror a triangle in the texture, flatten it there, or give it area.
pub fn would_smear(mesh: Mesh, original: Model, split: Split) -> Bool {
  proved require describes(split, mesh)
  claim never panics except ["deep recursion"]
  claim result == not smears_nothing(mesh, original, split)

  texture = texture_at_parent(mesh, split) else return false
  for id in split.moved {
    corner = mesh.triangles[id].corner_of(split.vertex)
    if original.skin.textures.get(id) is some(given)
        and mesh.skin.textures.get(id) is some(current)
        and not keeps_winding(given, current.replacing(corner, texture)) {
      return true
    }
  }

  false
}
