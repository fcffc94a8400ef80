// What a mesh has to keep of its original's shape, at every level of detail: rules 2 and 3.
part proofs/shape_rules

import ./boundaries { has_edge, is_on_boundary }
import ./geometry { Face, is_unflipped }
import ./mesh { Mesh, are_rising }
import ./model { MaterialId, Model, Point, Triangle, TriangleId, VertexId }

pub spec fn keeps_shape_rules(mesh: Mesh, model: Model) -> Bool {
  opaque
  mesh.is_valid(model.palette)
    and is_within(mesh, model)
    and keeps_facing(mesh, model)
    and keeps_boundaries(mesh, model)
}

// Each vertex is one of the model's, in its place, and each triangle has the material that it had.
pub spec fn is_within(mesh: Mesh, model: Model) -> Bool {
  (every id: VertexId {
    if mesh.vertices.has(id) { mesh.vertices.get(id) == model.vertices.get(id) }
  })
    and every id: TriangleId {
      if mesh.triangles.get(id) is some(kept) { model.triangles.get(id)?.material == kept.material }
    }
}

// Each triangle is as it was, or else has area and faces the way that it did.
pub spec fn keeps_facing(mesh: Mesh, model: Model) -> Bool {
  every id: TriangleId {
    if mesh.triangles.get(id) is some(kept) {
      model.triangles.get(id) == kept or faces_as_before(model, id, kept)
    }
  }
}

pub spec fn faces_as_before(model: Model, id: TriangleId, changed: Triangle) -> Bool {
  opaque
  model.triangles.get(id) is some(original)
    and face_in(model, original) is some(before)
    and face_in(model, changed) is some(after)
    and is_unflipped(before, after)
}

pub spec fn face_in(model: Model, triangle: Triangle) -> Face? {
  Face {
    a: try model.vertices.get(triangle.a),
    b: try model.vertices.get(triangle.b),
    c: try model.vertices.get(triangle.c),
  }
}

// If a triangle has a corner on a boundary, or a side with both ends on one, some triangle of its
// material still has that corner or side.
pub spec fn keeps_boundaries(mesh: Mesh, model: Model) -> Bool {
  every triangle in model.triangles {
    every from: VertexId {
      every to: VertexId {
        if spans(triangle, from, to)
            and is_on_boundary(model.triangles, from)
            and is_on_boundary(model.triangles, to) {
          is_spanned(mesh, from, to, triangle.material)
        }
      }
    }
  }
}

// Whether the triangle has this side, or this corner if both ends are the same.
pub spec fn spans(triangle: Triangle, from: VertexId, to: VertexId) -> Bool {
  if from == to { triangle.has(from) } else { has_edge(triangle, from, to) }
}

pub spec fn is_spanned(mesh: Mesh, from: VertexId, to: VertexId, material: MaterialId) -> Bool {
  opaque
  any id: TriangleId {
    mesh.triangles.get(id) is some(kept) and spans(kept, from, to) and kept.material == material
  }
}

// The same rules for an exported model, whose vertices and triangles have been renumbered.
pub spec fn is_faithful(exported: Model, original: Model) -> Bool {
  (every point in exported.vertices { original.vertices.has(point) })
    and has_boundaries_of(exported, original)
    and any ids: List<TriangleId> { has_triangles_of(exported, original, ids) }
}

spec fn has_boundaries_of(exported: Model, original: Model) -> Bool {
  every triangle in original.triangles {
    every from: VertexId {
      every to: VertexId {
        if spans(triangle, from, to)
            and is_on_boundary(original.triangles, from)
            and is_on_boundary(original.triangles, to) {
          has_span_at(
            exported,
            original.vertices.get(from),
            original.vertices.get(to),
            triangle.material,
          )
        }
      }
    }
  }
}

spec fn has_span_at(model: Model, start: Point?, end: Point?, material: MaterialId) -> Bool {
  opaque
  any triangle in model.triangles {
    any from in 0..model.vertices.size {
      any to in 0..model.vertices.size {
        spans(triangle, from, to)
          and triangle.material == material
          and start == model.vertices[from]
          and end == model.vertices[to]
      }
    }
  }
}

// Each exported triangle stands for a different one of the original's, which `ids` gives.
spec fn has_triangles_of(exported: Model, original: Model, ids: [TriangleId]) -> Bool {
  ids.size == exported.triangles.size
    and are_rising(ids)
    and every at, triangle in exported.triangles {
      original.triangles.get(ids[at]) is some(source)
        and triangle.material == source.material
        and face_in(original, source) is some(before)
        and face_in(exported, triangle) is some(after)
        and (after == before or is_unflipped(before, after))
    }
}
