// Why one more collapse keeps all that `simplify` claims.
part of simplify

// The splits are in the order of their collapses here, which is the opposite of the stages'.
proof fn series_grows(stages: [Mesh], splits: [Split], split: Split, coarse: Mesh) {
  require is_series(stages, splits.reversed())
    and is_collapse(stages[0], split, coarse)
    and coarse.triangles.size == stages[0].triangles.size - 2
  claim is_series([coarse] + stages, (splits + [split]).reversed())

  prove (splits + [split]).reversed() == [split] + splits.reversed()
}

// The parent gains triangles, but they have the material of the wings, which it had already.
proof fn collapse_mixes_no_materials(fine: Mesh, split: Split, coarse: Mesh, vertex: VertexId) {
  require is_collapse(fine, split, coarse) and has_one_material(fine, split.vertex)
  require has_one_material(fine, vertex)
  claim has_one_material(coarse, vertex)

  unfold is_collapse(fine, split, coarse)
  prove fine.triangles.get(split.first.id) is some(wing)
    and wing.has(split.vertex)
    and wing.has(split.parent)
}
