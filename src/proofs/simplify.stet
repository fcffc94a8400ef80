// Why one more collapse keeps all that `simplify` claims.
part of simplify

// The splits are in the order of their collapses here, which is the opposite of the stages'.
proof fn series_grows(stages: [Mesh], splits: [Split], split: Split, coarse: Mesh) {
  require is_series(stages, splits.reversed())
    and is_step(stages[0], split, coarse)
    and coarse.triangles.size == stages[0].triangles.size - 2
  claim is_series([coarse] + stages, (splits + [split]).reversed())
}

// Only the plan's own vertex goes. In `simplify` itself, this takes the prover a long search.
proof fn collapse_leaves_neighbors(fine: Mesh, plan: Plan, coarse: Mesh) {
  require is_collapse(fine, plan.split, coarse) and plan.fits(fine)
  claim every vertex in plan.rim + [plan.split.parent] { coarse.vertices.has(vertex) }
}

// The parent gains triangles, but they have the material of the wings, which it had already.
proof fn collapse_mixes_no_materials(fine: Mesh, split: Split, coarse: Mesh, vertex: VertexId) {
  require is_collapse(fine, split, coarse) and has_one_material(fine, split.vertex)
  require has_one_material(fine, vertex)
  claim has_one_material(coarse, vertex)
}

proof fn pins_cover_material_boundaries(mesh: Mesh, model: Model, pinned: Set<VertexId>) {
  require mesh.is_whole(model) and pins_boundaries(pinned, model)
  claim pins_material_boundaries(pinned, mesh)
}

proof fn spanned_by(mesh: Mesh, id: TriangleId, from: VertexId, to: VertexId) {
  claim if mesh.triangles.get(id) is some(triangle) and spans(triangle, from, to) {
    is_spanned(mesh, from, to, triangle.material)
  }
}

proof fn whole_keeps_shape_rules(mesh: Mesh, model: Model) {
  require mesh.is_whole(model) and model.is_valid()
  claim keeps_shape_rules(mesh, model)
}

// A wing's far side and its corners pass to the moved triangle next to it.
proof fn collapse_keeps_span(
  fine: Mesh,
  split: Split,
  coarse: Mesh,
  from: VertexId,
  to: VertexId,
  material: MaterialId,
) {
  require is_collapse(fine, split, coarse) and is_spanned(fine, from, to, material)
  require from != split.vertex and to != split.vertex
  claim is_spanned(coarse, from, to, material)

  unfold is_collapse(fine, split, coarse)
  unfold is_spanned(fine, from, to, material)
  prove every id: TriangleId {
    if fine.triangles.get(id) is some(triangle) and spans(triangle, from, to) {
      is_spanned(coarse, from, to, triangle.material)
    }
  } by {
    if id == split.first.id {
      spanned_by(coarse, split.moved[0], from, to)
    } else if id == split.last.id {
      spanned_by(coarse, split.moved[split.moved.size - 1], from, to)
    } else {
      spanned_by(coarse, id, from, to)
    }
  }
}

proof fn collapse_keeps_shape_rules(fine: Mesh, split: Split, coarse: Mesh, model: Model) {
  require is_collapse(fine, split, coarse)
    and coarse.has_corners()
    and keeps_shape_rules(fine, model)
  require not is_on_boundary(model.triangles, split.vertex)
  require flips_nothing(fine, model, split.vertex, split.parent)
  claim keeps_shape_rules(coarse, model)

  prove every from: VertexId {
    every to: VertexId {
      every material: MaterialId {
        if is_spanned(fine, from, to, material) and from != split.vertex and to != split.vertex {
          is_spanned(coarse, from, to, material)
        }
      }
    }
  } by {
    collapse_keeps_span(fine, split, coarse, from, to, material)
  }

  prove keeps_boundaries(coarse, model)
  prove keeps_facing(coarse, model)
}
