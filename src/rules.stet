// What a mesh has to keep of its original model, at every level of detail.
import ./geometry { Face, is_unflipped }
import ./mesh { Mesh }
import ./model { MaterialId, Model, Triangle, TriangleId, VertexId }
import ./seams { has_edge, is_on_seam }

pub spec fn keeps_rules(mesh: Mesh, model: Model) -> Bool {
  opaque
  mesh.is_valid(model.palette)
    and is_within(mesh, model)
    and keeps_facing(mesh, model)
    and keeps_seams(mesh, model)
}

// Each vertex is one of the model's, in its place, and each triangle has the material that it had.
pub spec fn is_within(mesh: Mesh, model: Model) -> Bool {
  (every id: VertexId {
    if mesh.vertices.has(id) { mesh.vertices.get(id) == model.vertices.get(id) }
  })
    and every id: TriangleId {
      if mesh.triangles.get(id) is some(kept) { model.triangles.get(id)?.material == kept.material }
    }
}

// Each triangle is as it was, or else has area and faces the way that it did.
pub spec fn keeps_facing(mesh: Mesh, model: Model) -> Bool {
  every id: TriangleId {
    if mesh.triangles.get(id) is some(kept) {
      model.triangles.get(id) == kept or faces_as_before(model, id, kept)
    }
  }
}

pub spec fn faces_as_before(model: Model, id: TriangleId, changed: Triangle) -> Bool {
  opaque
  model.triangles.get(id) is some(original)
    and face_in(model, original) is some(before)
    and face_in(model, changed) is some(after)
    and is_unflipped(before, after)
}

pub spec fn face_in(model: Model, triangle: Triangle) -> Face? {
  Face {
    a: try model.vertices.get(triangle.a),
    b: try model.vertices.get(triangle.b),
    c: try model.vertices.get(triangle.c),
  }
}

// If a triangle has a corner on a seam, or a side with both ends on one, some triangle of its
// material still has that corner or side.
pub spec fn keeps_seams(mesh: Mesh, model: Model) -> Bool {
  every triangle in model.triangles {
    every from: VertexId {
      every to: VertexId {
        if spans(triangle, from, to)
            and is_on_seam(model.triangles, from)
            and is_on_seam(model.triangles, to) {
          is_spanned(mesh, from, to, triangle.material)
        }
      }
    }
  }
}

// Whether the triangle has this side, or this corner if both ends are the same.
pub spec fn spans(triangle: Triangle, from: VertexId, to: VertexId) -> Bool {
  if from == to { triangle.has(from) } else { has_edge(triangle, from, to) }
}

pub spec fn is_spanned(mesh: Mesh, from: VertexId, to: VertexId, material: MaterialId) -> Bool {
  opaque
  any id: TriangleId {
    mesh.triangles.get(id) is some(kept) and spans(kept, from, to) and kept.material == material
  }
}
