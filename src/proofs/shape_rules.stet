// Why renumbering a mesh for export keeps the rules.
part of shape_rules

pub proof fn listing_is_faithful(mesh: Mesh, original: Model, exported: Model) {
  require keeps_shape_rules(mesh, original) and mesh.is_listed_in(exported)
  claim is_faithful(exported, original)

  prove every vertex_ids: List<VertexId> {
    every triangle_ids: List<TriangleId> {
      if mesh.is_listed_by(exported, vertex_ids, triangle_ids) { is_faithful(exported, original) }
    }
  } by {
    prove every from: VertexId {
      every to: VertexId {
        every material: MaterialId {
          if is_spanned(mesh, from, to, material) {
            has_span_at(exported, original.vertices.get(from), original.vertices.get(to), material)
          }
        }
      }
    } by {
      span_is_listed(mesh, original, exported, vertex_ids, triangle_ids, from, to, material)
    }

    prove has_boundaries_of(exported, original)
    triangles_are_listed(mesh, original, exported, vertex_ids, triangle_ids)
  }
}

proof fn triangles_are_listed(
  mesh: Mesh,
  original: Model,
  exported: Model,
  vertex_ids: [VertexId],
  triangle_ids: [TriangleId],
) {
  require is_within(mesh, original) and keeps_facing(mesh, original)
  require mesh.is_listed_by(exported, vertex_ids, triangle_ids)
  claim has_triangles_of(exported, original, triangle_ids)
}

proof fn span_is_listed(
  mesh: Mesh,
  original: Model,
  exported: Model,
  vertex_ids: [VertexId],
  triangle_ids: [TriangleId],
  from: VertexId,
  to: VertexId,
  material: MaterialId,
) {
  require is_within(mesh, original) and mesh.is_listed_by(exported, vertex_ids, triangle_ids)
  require is_spanned(mesh, from, to, material)
  claim has_span_at(exported, original.vertices.get(from), original.vertices.get(to), material)

  unfold is_spanned(mesh, from, to, material)
}
