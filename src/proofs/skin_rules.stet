// Why the original keeps the rules for skins, and so does each collapse.
part of skin_rules

pub proof fn whole_keeps_skin(mesh: Mesh, model: Model) {
  require mesh.is_whole(model)
  claim keeps_skin(mesh, model)

  prove every corner: CornerId { spot(mesh, corner) == original_spot(model, corner) }
}

pub proof fn collapse_keeps_skin(
  fine: Mesh,
  split: Split,
  coarse: Mesh,
  model: Model,
  smooth: SmoothNormals,
  arrivals: Arrivals,
) {
  require is_collapse(fine, split, coarse) and is_clean(fine, split) and keeps_skin(fine, model)
  require not is_seam_vertex(model, split.vertex) and smears_nothing(fine, model, split)
  require are_smooth_normals(smooth, model) and arrivals.are_in(fine, split, coarse.skin)
  require every id in split.moved { has_arrival(arrivals, fine, model, smooth, split, id) }
  claim keeps_skin(coarse, model)

  collapse_moves_corners(fine, split, coarse)
  wings_match_neighbors(fine, split)
  collapse_moves_spots(fine, split, coarse, arrivals)
  collapse_keeps_texture_seams(fine, split, coarse, model)
  prove every vertex: VertexId {
    if is_seamless(fine, vertex) { is_seamless(coarse, vertex) }
  } by {
    collapse_adds_no_seam(fine, split, coarse, vertex)
  }

  prove every region: List<TriangleId> {
    if is_cut_off(model, region) and stays_in(fine, model, region) {
      stays_in(coarse, model, region)
    }
  } by {
    collapse_stays_in(fine, split, coarse, model, region)
  }

  collapse_adds_no_smear(fine, split, coarse, model)
  collapse_keeps_normals(fine, split, coarse, model, smooth, arrivals)
}

spec fn is_wing(split: Split, id: TriangleId) -> Bool {
  id == split.first.id or id == split.last.id
}

// The corner whose place this one has after the collapse.
spec fn source_of(fine: Mesh, split: Split, corner: CornerId) -> CornerId {
  if fine.vertex_at(corner) == split.vertex { split.first.at_vertex().next() } else { corner }
}

spec fn moves_corners(fine: Mesh, split: Split, coarse: Mesh) -> Bool {
  opaque
  every corner: CornerId {
    is_moved = fine.vertex_at(corner) == split.vertex
    if is_wing(split, corner.id) {
      coarse.vertex_at(corner) is none
    } else if is_moved {
      coarse.vertex_at(corner) == split.parent
        and ring_in(fine, split).has(corner)
        and split.moved.has(corner.id)
        and corner == corner_at(fine.triangles, corner.id, split.vertex)
    } else {
      coarse.vertex_at(corner) == fine.vertex_at(corner) and not ring_in(fine, split).has(corner)
    }
  }
}

proof fn collapse_moves_corners(fine: Mesh, split: Split, coarse: Mesh) {
  require is_collapse(fine, split, coarse) and is_clean(fine, split)
  claim moves_corners(fine, split, coarse) and describes(split, fine)

  prove every at, id in split.moved {
    ring_in(fine, split)[at + 1] == corner_at(fine.triangles, id, split.vertex)
  }
}

// Whether the wings agree at the parent, and each agrees at its tip with the triangle next to it.
spec fn has_matching_wings(fine: Mesh, split: Split) -> Bool {
  opaque
  (first, last) = (split.first.at_vertex(), split.last.at_vertex())
  (after_first, before_last) = (first_moved(fine, split), last_moved(fine, split))
  fine.vertex_at(first) == split.vertex
    and fine.vertex_at(last) == split.vertex
    and fine.vertex_at(after_first) == split.vertex
    and fine.vertex_at(before_last) == split.vertex
    and not is_wing(split, after_first.id)
    and not is_wing(split, before_last.id)
    and split.vertex != split.parent
    and fine.vertex_at(first.next()) == split.parent
    and spot(fine, last.previous()) == spot(fine, first.next())
    and spot(fine, first.previous()) == spot(fine, after_first.next())
    and spot(fine, last.next()) == spot(fine, before_last.previous())
}

spec fn first_moved(fine: Mesh, split: Split) -> CornerId {
  corner_at(fine.triangles, split.moved[0], split.vertex)
}

spec fn last_moved(fine: Mesh, split: Split) -> CornerId {
  corner_at(fine.triangles, split.moved[split.moved.size - 1], split.vertex)
}

proof fn corners_agree(mesh: Mesh, vertex: VertexId, one: CornerId, other: CornerId) {
  require is_seamless(mesh, vertex)
  claim if mesh.joins(one.id, vertex)
      and mesh.joins(other.id, vertex)
      and mesh.vertex_at(one) == mesh.vertex_at(other) {
    spot(mesh, one) == spot(mesh, other)
  }
}

proof fn wings_match_neighbors(fine: Mesh, split: Split) {
  require describes(split, fine) and is_seamless(fine, split.vertex)
  claim has_matching_wings(fine, split)

  (first, last) = (split.first.at_vertex(), split.last.at_vertex())
  corners_agree(fine, split.vertex, last.previous(), first.next())
  corners_agree(fine, split.vertex, first.previous(), first_moved(fine, split).next())
  corners_agree(fine, split.vertex, last.next(), last_moved(fine, split).previous())
}

spec fn moves_spots(fine: Mesh, split: Split, coarse: Mesh) -> Bool {
  opaque
  every corner: CornerId { moves_spot(fine, split, coarse, corner) }
}

spec fn moves_spot(fine: Mesh, split: Split, coarse: Mesh, corner: CornerId) -> Bool {
  spot(coarse, corner)
    == if is_wing(split, corner.id) { none } else { spot(fine, source_of(fine, split, corner)) }
}

proof fn spot_after(fine: Mesh, split: Split, coarse: Mesh, corner: CornerId) {
  require moves_spots(fine, split, coarse)
  claim moves_spot(fine, split, coarse, corner)
}

proof fn collapse_moves_spots(fine: Mesh, split: Split, coarse: Mesh, arrivals: Arrivals) {
  require moves_corners(fine, split, coarse) and has_matching_wings(fine, split)
  require is_seamless(fine, split.vertex) and arrivals.are_in(fine, split, coarse.skin)
  require every id in split.moved { arrivals.textures.get(id) == texture_at_parent(fine, split) }
  claim moves_spots(fine, split, coarse)

  prove every corner: CornerId { moves_spot(fine, split, coarse, corner) } by {
    corners_agree(fine, split.vertex, corner, split.first.at_vertex())
  }
}

proof fn collapse_keeps_texture_seams(fine: Mesh, split: Split, coarse: Mesh, model: Model) {
  require moves_spots(fine, split, coarse) and has_matching_wings(fine, split)
  require keeps_texture_seams(fine, model) and not is_seam_vertex(model, split.vertex)
  claim keeps_texture_seams(coarse, model)

  prove every corner: CornerId { is_kept(fine, split, coarse, corner) } by {
    collapse_keeps_corner(fine, split, coarse, corner)
  }

  prove every from: Spot {
    if has_spot(fine, from) and from.vertex != split.vertex { has_spot(coarse, from) }
  }

  prove every from: Spot {
    every to: Spot {
      if has_side(fine, from, to) and from.vertex != split.vertex and to.vertex != split.vertex {
        has_side(coarse, from, to)
      }
    }
  }
}

spec fn is_kept(fine: Mesh, split: Split, coarse: Mesh, corner: CornerId) -> Bool {
  if spot(fine, corner) is some(from) and from.vertex != split.vertex {
    has_spot(coarse, from)
      and if spot(fine, corner.next()) is some(to) and to.vertex != split.vertex {
        has_side(coarse, from, to)
      }
  }
}

// A wing's far side and its corners pass to the moved triangle next to it.
proof fn collapse_keeps_corner(fine: Mesh, split: Split, coarse: Mesh, corner: CornerId) {
  require moves_spots(fine, split, coarse) and has_matching_wings(fine, split)
  claim is_kept(fine, split, coarse, corner)

  (first, last) = (split.first.at_vertex(), split.last.at_vertex())
  heir = if corner.id == first.id {
    if corner == first.next() { first_moved(fine, split) } else { first_moved(fine, split).next() }
  } else if corner.id == last.id {
    if corner == last.next() { last_moved(fine, split).previous() } else { last_moved(fine, split) }
  } else {
    corner
  }

  spot_after(fine, split, coarse, heir)
  spot_after(fine, split, coarse, heir.next())
  is_there(coarse, heir)
}

proof fn is_there(mesh: Mesh, corner: CornerId) {
  claim if spot(mesh, corner) is some(from) and spot(mesh, corner.next()) is some(to) {
    has_spot(mesh, from) and has_side(mesh, from, to)
  }
}

proof fn collapse_adds_no_seam(fine: Mesh, split: Split, coarse: Mesh, vertex: VertexId) {
  require moves_spots(fine, split, coarse)
    and has_matching_wings(fine, split)
    and is_clean(fine, split)
  require is_seamless(fine, split.vertex) and is_seamless(fine, vertex)
  claim is_seamless(coarse, vertex)

  prove every one: CornerId {
    every other: CornerId {
      if coarse.joins(one.id, vertex)
          and coarse.joins(other.id, vertex)
          and coarse.vertex_at(one) == coarse.vertex_at(other) {
        spot(coarse, one) == spot(coarse, other)
      }
    }
  } by {
    corners_still_agree(fine, split, coarse, vertex, one, other)
  }
}

proof fn joined_before(fine: Mesh, split: Split, coarse: Mesh, id: TriangleId, vertex: VertexId) {
  require moves_spots(fine, split, coarse)
    and has_matching_wings(fine, split)
    and coarse.joins(id, vertex)
  claim fine.joins(id, vertex) or (vertex == split.parent and fine.joins(id, split.vertex))

  spot_after(fine, split, coarse, corner_at(coarse.triangles, id, vertex))
}

// A neighbor of both the vertex and its parent is a wing's corner.
proof fn shared_by_wing(
  fine: Mesh,
  split: Split,
  id: TriangleId,
  other: TriangleId,
  shared: VertexId,
) {
  require is_clean(fine, split)
  require fine.joins(id, split.vertex) and fine.joins(id, shared)
  require fine.joins(other, split.parent) and fine.joins(other, shared)
  claim fine.joins(split.first.id, shared) or fine.joins(split.last.id, shared)
}

proof fn corners_still_agree(
  fine: Mesh,
  split: Split,
  coarse: Mesh,
  vertex: VertexId,
  one: CornerId,
  other: CornerId,
) {
  require moves_spots(fine, split, coarse)
    and has_matching_wings(fine, split)
    and is_clean(fine, split)
  require is_seamless(fine, split.vertex) and is_seamless(fine, vertex)
  require coarse.joins(one.id, vertex) and coarse.joins(other.id, vertex)
  require coarse.vertex_at(one) == coarse.vertex_at(other)
  claim spot(coarse, one) == spot(coarse, other)

  spot_after(fine, split, coarse, one)
  spot_after(fine, split, coarse, other)
  joined_before(fine, split, coarse, one.id, vertex)
  joined_before(fine, split, coarse, other.id, vertex)

  // Two corners that shared no edge before the collapse agree by way of a wing.
  if fine.vertex_at(one) == split.vertex {
    if fine.vertex_at(other) != split.vertex {
      agrees_with_arrival(fine, split, vertex, one.id, other)
    }
  } else if fine.vertex_at(other) == split.vertex {
    agrees_with_arrival(fine, split, vertex, other.id, one)
  } else if fine.joins(one.id, vertex) == fine.joins(other.id, vertex) {
    corners_agree(fine, vertex, one, other)
    corners_agree(fine, split.vertex, one, other)
  } else if fine.joins(one.id, vertex) {
    agree_across_wing(fine, split, other, one)
  } else {
    agree_across_wing(fine, split, one, other)
  }
}

// A corner that's at the parent already agrees with one that arrives in a triangle next to it.
proof fn agrees_with_arrival(
  fine: Mesh,
  split: Split,
  vertex: VertexId,
  moved: TriangleId,
  corner: CornerId,
) {
  require has_matching_wings(fine, split) and is_clean(fine, split) and is_seamless(fine, vertex)
  require fine.joins(moved, split.vertex) and (fine.joins(moved, vertex) or vertex == split.parent)
  require fine.vertex_at(corner) == split.parent and fine.joins(corner.id, vertex)
  claim spot(fine, corner) == spot(fine, split.first.at_vertex().next())

  if vertex != split.parent { shared_by_wing(fine, split, moved, corner.id, vertex) }
}

// A moved triangle and one of the parent's both agree with the wing that lay between them.
proof fn agree_across_wing(fine: Mesh, split: Split, one: CornerId, other: CornerId) {
  require has_matching_wings(fine, split) and is_clean(fine, split)
  require is_seamless(fine, split.vertex) and is_seamless(fine, split.parent)
  require fine.joins(one.id, split.vertex) and fine.joins(other.id, split.parent)
  require fine.vertex_at(one) == fine.vertex_at(other)
  claim spot(fine, one) == spot(fine, other)

  tip = fine.vertex_at(one) else return
  shared_by_wing(fine, split, one.id, other.id, tip)
  wing = if fine.joins(split.first.id, tip) { split.first.id } else { split.last.id }
  prove fine.joins(wing, split.vertex) and fine.joins(wing, split.parent)
  corners_agree(fine, split.vertex, one, corner_at(fine.triangles, wing, tip))
}

proof fn collapse_stays_in(
  fine: Mesh,
  split: Split,
  coarse: Mesh,
  model: Model,
  region: [TriangleId],
) {
  require moves_spots(fine, split, coarse) and has_matching_wings(fine, split)
  require is_cut_off(model, region)
    and stays_in(fine, model, region)
    and not is_seam_vertex(model, split.vertex)
  claim stays_in(coarse, model, region)

  prove every corner: CornerId {
    if spot(coarse, corner) is some(found) { is_from(model, region, region.has(corner.id), found) }
  } by {
    if fine.vertex_at(corner) == split.vertex {
      on_one_side(fine, model, region, split.vertex, corner, split.first.at_vertex())
    }
  }
}

proof fn on_one_side(
  mesh: Mesh,
  model: Model,
  region: [TriangleId],
  vertex: VertexId,
  one: CornerId,
  other: CornerId,
) {
  require is_cut_off(model, region)
    and stays_in(mesh, model, region)
    and not is_seam_vertex(model, vertex)
  require mesh.vertex_at(one) == vertex and mesh.vertex_at(other) == vertex
  claim region.has(one.id) == region.has(other.id)
}

proof fn collapse_adds_no_smear(fine: Mesh, split: Split, coarse: Mesh, model: Model) {
  require moves_spots(fine, split, coarse)
    and moves_corners(fine, split, coarse)
    and has_matching_wings(fine, split)
  require has_no_smears(fine, model)
    and smears_nothing(fine, model, split)
    and is_seamless(fine, split.vertex)
  claim has_no_smears(coarse, model)

  prove every id: TriangleId {
    if coarse.triangles.has(id) { has_no_smear(coarse.skin, model, id) }
  } by {
    textures_after(fine, split, coarse, id)
  }
}

proof fn textures_after(fine: Mesh, split: Split, coarse: Mesh, id: TriangleId) {
  require moves_spots(fine, split, coarse)
    and moves_corners(fine, split, coarse)
    and has_matching_wings(fine, split)
  require is_seamless(fine, split.vertex) and coarse.triangles.has(id)

  spec corner = corner_at(fine.triangles, id, split.vertex)
  claim fine.triangles.has(id)
  claim if fine.joins(id, split.vertex) and fine.skin.textures.get(id) is some(before) {
    split.moved.has(id)
      and texture_at_parent(fine, split) is some(texture)
      and coarse.skin.textures.get(id) == before.replacing(corner.corner, texture)
  } else {
    coarse.skin.textures.get(id) == fine.skin.textures.get(id)
  }

  prove fine.vertex_at(corner.next()) != split.vertex
    and fine.vertex_at(corner.previous()) != split.vertex
  spot_after(fine, split, coarse, corner)
  spot_after(fine, split, coarse, corner.next())
  spot_after(fine, split, coarse, corner.previous())
}

proof fn collapse_keeps_normals(
  fine: Mesh,
  split: Split,
  coarse: Mesh,
  model: Model,
  smooth: SmoothNormals,
  arrivals: Arrivals,
) {
  require moves_corners(fine, split, coarse) and keeps_normals(fine, model)
  require are_smooth_normals(smooth, model) and arrivals.are_in(fine, split, coarse.skin)
  require every id in split.moved { has_arrival(arrivals, fine, model, smooth, split, id) }
  claim keeps_normals(coarse, model)
}
