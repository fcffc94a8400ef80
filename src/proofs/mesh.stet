// Why the order in which a mesh was built makes no difference to its listing, or to a split.
part of mesh

proof fn same_rising_ids(one: [Size], other: [Size]) {
  require are_rising(one) and are_rising(other)
  require every id: Size { one.has(id) == other.has(id) }
  claim one == other
}

pub proof fn match_is_listed_too(mesh: Mesh, other: Mesh, model: Model) {
  require mesh.matches(other) and mesh.is_listed_in(model)
  claim other.is_listed_in(model)
}

pub proof fn has_one_listing(mesh: Mesh, one: Model, other: Model) {
  require mesh.is_listed_in(one) and mesh.is_listed_in(other) and one.palette == other.palette
  claim one == other

  prove every vertex_ids: List<VertexId> {
    every triangle_ids: List<TriangleId> {
      if mesh.is_listed_by(one, vertex_ids, triangle_ids) { one == other }
    }
  } by {
    listing_has_these_ids(mesh, other, vertex_ids, triangle_ids)
  }
}

proof fn listing_has_these_ids(
  mesh: Mesh,
  model: Model,
  vertex_ids: [VertexId],
  triangle_ids: [TriangleId],
) {
  require mesh.is_listed_in(model)
  require are_sorted_ids(vertex_ids, mesh.vertices) and are_sorted_ids(triangle_ids, mesh.triangles)
  claim mesh.is_listed_by(model, vertex_ids, triangle_ids)

  prove every vertices: List<VertexId> {
    every triangles: List<TriangleId> {
      if mesh.is_listed_by(model, vertices, triangles) {
        vertices == vertex_ids and triangles == triangle_ids
      }
    }
  } by {
    same_rising_ids(vertices, vertex_ids)
    same_rising_ids(triangles, triangle_ids)
  }
}

pub proof fn whole_mesh_lists_its_model(mesh: Mesh, original: Model, listed: Model) {
  require mesh.is_whole(original)
    and mesh.is_listed_in(listed)
    and listed.palette == original.palette
  require original.skin.is_within(original.triangles.size)
  claim listed == original

  prove every vertex_ids: List<VertexId> {
    every triangle_ids: List<TriangleId> {
      if mesh.is_listed_by(listed, vertex_ids, triangle_ids) { listed == original }
    }
  } by {
    ids_count_up(vertex_ids, original.vertices.size)
    ids_count_up(triangle_ids, original.triangles.size)
  }
}

proof fn ids_count_up(ids: [Size], count: Size) {
  require are_rising(ids) and every id: Size { ids.has(id) == (id < count) }
  decreases count
  claim ids.size == count and every at, id in ids { id == at }

  if count > 0 { ids_count_up(ids[..ids.size - 1], count - 1) }
}

pub proof fn step_reaches_match(fine: Mesh, split: Split, coarse: Mesh, other: Mesh) {
  require is_step(fine, split, coarse) and other.matches(coarse)
  claim is_step(fine, split, other)

  ring = ring_in(fine, split)
  undoes_match(split.textures, ring, coarse.skin.textures, fine.skin.textures, other.skin.textures)
  undoes_match(split.normals, ring, coarse.skin.normals, fine.skin.normals, other.skin.normals)
}

proof fn bare_step_adds_no_skin(fine: Mesh, split: Split, coarse: Skin) {
  require restores_skin(fine, split, coarse) and coarse.is_empty() and not split.has_patches()
  claim coarse.matches(fine.skin)

  ring = ring_in(fine, split)
  empty_patch_adds_nothing(split.textures, ring, coarse.textures, fine.skin.textures)
}

proof fn listing_has_same_materials(mesh: Mesh, ids: [TriangleId], listed: [Triangle]) {
  require is_permutation(ids, mesh.triangles.keys()) and listed.size == ids.size
  require every at, triangle in listed {
    mesh.triangles.get(ids[at])?.material == triangle.material
  }

  claim is_permutation(materials_of(listed), mesh.materials())

  permutation_map(ids, mesh.triangles.keys(), id => material_at(mesh, id))
  prove ids.map(id => material_at(mesh, id)) == materials_of(listed)
  prove mesh.triangles.keys().map(id => material_at(mesh, id)) == mesh.materials()
}

spec fn material_at(mesh: Mesh, id: TriangleId) -> MaterialId {
  mesh.triangles.get(id)?.material else 0
}

pub proof fn match_has_same_materials(mesh: Mesh, other: Mesh) {
  require mesh.has_shape_of(other) and mesh.triangles.size == other.triangles.size
  claim is_permutation(mesh.materials(), other.materials())

  permutation_of_equal_maps(mesh.triangles, other.triangles)
}

pub proof fn collapse_drops_wing_materials(fine: Mesh, split: Split, coarse: Mesh) {
  require is_collapse(fine, split, coarse)
  claim coarse.triangles.get(split.moved[0]) is some(first)
    and coarse.triangles.get(split.moved[split.moved.size - 1]) is some(last)
    and is_permutation(coarse.materials() + [first.material, last.material], fine.materials())

  ids = coarse.triangles.keys() + [split.first.id, split.last.id]
  prove every id: TriangleId { ids.count_of(id) == Int(fine.triangles.has(id)) }
  prove every id: TriangleId {
    fine.triangles.keys().count_of(id) == Int(fine.triangles.has(id))
  }

  (one, other) =
    (coarse.triangles[split.moved[0]], coarse.triangles[split.moved[split.moved.size - 1]])
  listed = coarse.triangles.values() + [one, other]
  listing_has_same_materials(fine, ids, listed)
  prove materials_of(listed) == coarse.materials() + [one.material, other.material]
}
