// The steps that the guarantees share.
part of archive

spec fn is_uncut(file: Container) -> Bool {
  file.levels[file.levels.size - 1].end == file.bytes.size
}

proof fn whole_opens(packing: Packing, file: [u8]) {
  require packing.makes(file)
  claim packing.is_in(open(file)) and is_uncut(open(file))

  written_file_opens(packing.version, packing.bodies, file)
}

proof fn cut_opens(packing: Packing, file: [u8], size: Size) {
  require packing.makes(file) and open(file).levels[0].start <= size <= file.size
  claim packing.is_in(open(file[..size]))
    and identical(open(file[..size]).levels, open(file).levels)

  cut_file_opens(packing.version, packing.bodies, open(file).levels, file[..size])
}

proof fn levels_rise(packing: Packing, file: Container, earlier: Size, later: Size) {
  require packing.is_in(file) and earlier <= later < file.levels.size
  decreases later
  claim file.levels[earlier].end <= file.levels[later].end
  claim file.levels[earlier].triangles + 2 * (later - earlier) <= file.levels[later].triangles
  claim (file.levels[later].triangles - file.levels[earlier].triangles) % 2 == 0

  if earlier < later {
    levels_rise(packing, file, earlier, later - 1)
    prove is_group_of(
      packing.version,
      packing.bodies[later],
      packing.bodies[later - 1].triangles,
      packing.progression,
    )
  }
}

proof fn group_has_bytes(packing: Packing, file: Container, index: Size) {
  require packing.is_in(file) and 0 < index < file.levels.size
  require file.levels[index - 1].end <= file.bytes.size
  claim file.levels[index - 1].end < file.levels[index].end
}

proof fn unpacks_stage(packing: Packing, file: Container, index: Size, budget: Size) {
  require packing.is_in(file) and is_last_whole(file.levels, index, file.bytes.size)
  require file.levels[0].triangles <= budget

  spec count = unpack(file, budget).mesh.triangles.size
  claim unpack(file, budget).is_from(packing)
  claim count <= min(budget, file.levels[index].triangles) < count + 2

  levels_rise(packing, file, 0, index)
  used = unpack(file, budget).level
  if used < index { levels_rise(packing, file, used + 1, index) }
  levels_rise(packing, file, used, index)
}

proof fn unpacks_level(packing: Packing, file: Container, index: Size) {
  require packing.is_in(file) and is_last_whole(file.levels, index, file.bytes.size)
  claim unpack(file, no_budget).mesh.triangles.size == file.levels[index].triangles

  unpacks_stage(packing, file, index, no_budget)
  levels_rise(packing, file, 0, index)
}

proof fn unpacks_less(packing: Packing, file: Container, index: Size) {
  require packing.is_in(file)
    and index < file.levels.size
    and file.bytes.size < file.levels[index].end
  claim if unpack(file, no_budget) returns less {
    less.mesh.triangles.size < file.levels[index].triangles
  }

  if unpack(file, no_budget) returns unpacked {
    levels_rise(packing, file, min(unpacked.level, index), max(unpacked.level, index))
  }
}

proof fn unpacks_whole(packing: Packing, file: Container) {
  require packing.is_in(file) and is_uncut(file)
  claim unpack(file, no_budget).model() == packing.model

  unpacks_level(packing, file, file.levels.size - 1)
  unpacked = unpack(file, no_budget)
  whole_mesh_lists_its_model(unpacked.mesh, packing.model, unpacked.model())
}

proof fn stage_is_faithful(packing: Packing, unpacked: Unpacked) {
  require packing.is_sound() and unpacked.is_from(packing)
  claim is_faithful(unpacked.model(), packing.model)
  claim has_faithful_skin(unpacked.model(), packing.model)

  stage = packing.progression.stages[packing.progression.stage_with(unpacked.mesh.triangles.size)]
  match_is_listed_too(unpacked.mesh, stage, unpacked.model())
  listing_is_faithful(stage, packing.model, unpacked.model())
}

proof fn unpacks_same_model(
  packing: Packing,
  whole: Container,
  cut: Container,
  index: Size,
  budget: Size,
) {
  require packing.is_in(whole)
    and is_uncut(whole)
    and packing.is_in(cut)
    and identical(cut.levels, whole.levels)
  require is_last_whole(cut.levels, index, cut.bytes.size) and cut.levels[0].triangles <= budget

  spec limit = min(budget, whole.levels[index].triangles)
  claim unpack(cut, budget).model() == unpack(whole, limit).model()

  unpacks_stage(packing, cut, index, budget)
  unpacks_stage(packing, whole, whole.levels.size - 1, limit)
  stage_has_one_model(packing, unpack(cut, budget), unpack(whole, limit))
}

proof fn stage_has_one_model(packing: Packing, one: Unpacked, other: Unpacked) {
  require one.is_from(packing) and other.is_from(packing)
  require (one.mesh.triangles.size - other.mesh.triangles.size).abs() < 2
  claim one.model() == other.model()

  match_is_listed_too(one.mesh, other.mesh, one.model())
  has_one_listing(other.mesh, one.model(), other.model())
}

proof fn next_stage_adds_wings(
  progression: Progression,
  mesh: Mesh,
  split: Split,
  two_sided: TwoSided,
) {
  require progression.leads_on(mesh, [split])

  spec at = progression.stage_with(mesh.triangles.size)
  claim two_sided.faces(progression.stages[at + 1])
    == two_sided.faces(mesh) + 2 + two_sided.count_wings(mesh, split)

  step_reaches_match(progression.stages[at + 1], split, progression.stages[at], mesh)
  collapse_drops_wing_materials(progression.stages[at + 1], split, mesh)
}

proof fn faces_rise(progression: Progression, two_sided: TwoSided, earlier: Size, later: Size) {
  require progression.is_sound() and earlier <= later < progression.stages.size
  decreases later
  claim two_sided.faces(progression.stages[earlier]) + 2 * (later - earlier)
    <= two_sided.faces(progression.stages[later])

  if earlier < later {
    faces_rise(progression, two_sided, earlier, later - 1)
    next_stage_adds_wings(
      progression,
      progression.stages[later - 1],
      progression.splits[later - 1],
      two_sided,
    )
  }
}

proof fn later_stage_is_over_budget(
  progression: Progression,
  unpacked: Unpacked,
  budget: Size,
  later: Size,
) {
  require progression.is_sound() and progression.has_stage(unpacked.mesh)
  require progression.stage_with(unpacked.mesh.triangles.size) < later < progression.stages.size
  require unpacked.faces() + 2 > budget or unpacked.is_full(progression, budget)
  claim unpacked.two_sided.faces(progression.stages[later]) > budget

  at = progression.stage_with(unpacked.mesh.triangles.size)
  match_has_same_materials(unpacked.mesh, progression.stages[at])
  faces_rise(progression, unpacked.two_sided, at, later)
  faces_rise(progression, unpacked.two_sided, at + 1, later)
}

proof fn unpacks_best_stage(
  packing: Packing,
  file: Container,
  index: Size,
  budget: Size,
  names: [Name],
  other: Size,
) {
  require packing.is_in(file) and is_last_whole(file.levels, index, file.bytes.size)
  claim if unpack(file, budget, names) returns found
      and packing.progression.stages.get(other) is some(stage)
      and found.mesh.triangles.size < stage.triangles.size <= file.levels[index].triangles {
    found.two_sided.faces(stage) > budget
  }

  if unpack(file, budget, names) returns unpacked
      and packing.progression.stages.get(other) is some(finer)
      and unpacked.mesh.triangles.size < finer.triangles.size <= file.levels[index].triangles {
    if unpacked.level < index {
      levels_rise(packing, file, unpacked.level + 1, index)
    } else {
      levels_rise(packing, file, index, unpacked.level)
    }

    later_stage_is_over_budget(packing.progression, unpacked, budget, other)
  }
}
