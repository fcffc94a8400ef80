// What a mesh has to keep of its original's texture and normals, at every level of detail: rule 8.
part proofs/skin_rules

import ./arrivals {
  SmoothNormals, are_smooth_normals, has_arrival, is_smooth, smears_nothing, texture_at_parent,
}
import ./corners { vertex_at }
import ./fans { is_clean }
import ./mesh { Arrivals, Mesh, Split, corner_at, describes, is_collapse, ring_in }
import ./model { CornerId, Model, TriangleId, VertexId }
import ./shape_rules { keeps_shape_rules }
import ./skin { Skin, value_at }
import ./smears { is_unsmeared }
import ./texture_seams { is_on_texture_seam }
import ./values { Normal, Texture }

pub spec fn keeps_skin(mesh: Mesh, model: Model) -> Bool {
  opaque
  keeps_texture_seams(mesh, model)
    and adds_no_seams(mesh, model)
    and crosses_no_seams(mesh, model)
    and has_no_smears(mesh, model)
    and keeps_normals(mesh, model)
}

// Where a corner is in the model, and in the texture.
data Spot { vertex: VertexId, texture: Texture? }

spec fn spot(mesh: Mesh, corner: CornerId) -> Spot? {
  Spot { vertex: try mesh.vertex_at(corner), texture: value_at(mesh.skin.textures, corner) }
}

spec fn original_spot(model: Model, corner: CornerId) -> Spot? {
  Spot {
    vertex: try vertex_at(model.triangles, corner),
    texture: value_at(model.skin.textures, corner),
  }
}

// This is `is_on_texture_seam`, for a whole model.
pub spec fn is_seam_vertex(model: Model, vertex: VertexId) -> Bool {
  opaque
  is_on_texture_seam(model.triangles, model.skin.textures, vertex)
}

// If a triangle has a corner on a seam, or a side with both ends on one, some triangle still has
// that corner or side, with the same texture coordinates.
spec fn keeps_texture_seams(mesh: Mesh, model: Model) -> Bool {
  opaque
  every corner: CornerId {
    if original_spot(model, corner) is some(from) and is_seam_vertex(model, from.vertex) {
      has_spot(mesh, from)
        and if original_spot(model, corner.next()) is some(to)
            and is_seam_vertex(model, to.vertex) {
              has_side(mesh, from, to)
            }
    }
  }
}

spec fn has_spot(mesh: Mesh, wanted: Spot) -> Bool {
  opaque
  any corner: CornerId { spot(mesh, corner) == wanted }
}

spec fn has_side(mesh: Mesh, from: Spot, to: Spot) -> Bool {
  opaque
  any corner: CornerId {
    spot(mesh, corner) == from and spot(mesh, corner.next()) == to
  }
}

spec fn adds_no_seams(mesh: Mesh, model: Model) -> Bool {
  every vertex: VertexId { is_seam_vertex(model, vertex) or is_seamless(mesh, vertex) }
}

// Whether the vertex's triangles agree about the texture coordinate at each vertex that they share.
spec fn is_seamless(mesh: Mesh, vertex: VertexId) -> Bool {
  opaque
  every one: CornerId {
    every other: CornerId {
      if mesh.joins(one.id, vertex)
          and mesh.joins(other.id, vertex)
          and mesh.vertex_at(one) == mesh.vertex_at(other) {
        spot(mesh, one) == spot(mesh, other)
      }
    }
  }
}

// However seams cut the model in two, each corner has a texture coordinate that the original has at
// that vertex, on the same side of the cut.
spec fn crosses_no_seams(mesh: Mesh, model: Model) -> Bool {
  opaque
  every region: List<TriangleId> {
    if is_cut_off(model, region) { stays_in(mesh, model, region) }
  }
}

spec fn is_cut_off(model: Model, region: [TriangleId]) -> Bool {
  opaque
  every inside: CornerId {
    every outside: CornerId {
      if region.has(inside.id)
          and not region.has(outside.id)
          and vertex_at(model.triangles, inside) is some(vertex) {
        vertex_at(model.triangles, outside) != vertex or is_seam_vertex(model, vertex)
      }
    }
  }
}

spec fn stays_in(mesh: Mesh, model: Model, region: [TriangleId]) -> Bool {
  opaque
  every corner: CornerId {
    if spot(mesh, corner) is some(found) { is_from(model, region, region.has(corner.id), found) }
  }
}

spec fn is_from(model: Model, region: [TriangleId], is_inside: Bool, found: Spot) -> Bool {
  opaque
  any source: CornerId {
    region.has(source.id) == is_inside and original_spot(model, source) == found
  }
}

// A triangle is textured just if it was, and isn't mirrored, flattened or given area there.
spec fn has_no_smears(mesh: Mesh, model: Model) -> Bool {
  opaque
  every id: TriangleId {
    if mesh.triangles.has(id) { has_no_smear(mesh.skin, model, id) }
  }
}

spec fn has_no_smear(skin: Skin, model: Model, id: TriangleId) -> Bool {
  given = model.skin.textures.get(id) else return not skin.textures.has(id)
  skin.textures.get(id) is some(kept) and is_unsmeared(given, kept)
}

spec fn keeps_normals(mesh: Mesh, model: Model) -> Bool {
  opaque
  every corner: CornerId {
    if mesh.vertex_at(corner) is some(vertex) {
      is_right_normal(
        model,
        vertex,
        value_at(model.skin.normals, corner),
        value_at(mesh.skin.normals, corner),
      )
    }
  }
}

// A corner that had a normal has that of a smooth vertex, and its own at any other.
spec fn is_right_normal(model: Model, vertex: VertexId, own: Normal?, kept: Normal?) -> Bool {
  if own is none { return kept is none }
  (every shared: Normal {
    if is_smooth(model, vertex, shared) { kept == shared }
  }) and (kept == own or any shared: Normal { is_smooth(model, vertex, shared) })
}

// Whether an exported model lists a mesh that keeps these rules.
pub spec fn has_faithful_skin(exported: Model, original: Model) -> Bool {
  opaque
  any mesh: Mesh {
    mesh.is_listed_in(exported) and keeps_shape_rules(mesh, original) and keeps_skin(mesh, original)
  }
}
