// The steps that the guarantees share.
part of archive

spec fn is_uncut(file: Container) -> Bool {
  file.levels[file.levels.size - 1].end == file.bytes.size
}

proof fn whole_opens(packing: Packing, file: [u8]) {
  require packing.makes(file)
  claim packing.is_in(open(file)) and is_uncut(open(file))

  written_file_opens(packing.version, packing.bodies, file)
}

proof fn cut_opens(packing: Packing, file: [u8], size: Size) {
  require packing.makes(file) and open(file).levels[0].start <= size <= file.size
  claim packing.is_in(open(file[..size]))
    and identical(open(file[..size]).levels, open(file).levels)

  written_file_opens(packing.version, packing.bodies, file)
  cut_file_opens(packing.version, packing.bodies, open(file).levels, file[..size])
}

proof fn levels_rise(packing: Packing, file: Container, earlier: Size, later: Size) {
  require packing.is_in(file) and earlier <= later < file.levels.size
  decreases later
  claim file.levels[earlier].end <= file.levels[later].end
  claim file.levels[earlier].triangles + 2 * (later - earlier) <= file.levels[later].triangles
  claim (file.levels[later].triangles - file.levels[earlier].triangles) % 2 == 0

  if earlier < later {
    levels_rise(packing, file, earlier, later - 1)
    prove is_group_of(
      packing.version,
      packing.bodies[later],
      packing.bodies[later - 1].triangles,
      packing.progression,
    )
  }
}

proof fn group_has_bytes(packing: Packing, file: Container, index: Size) {
  require packing.is_in(file) and 0 < index < file.levels.size
  require file.levels[index - 1].end <= file.bytes.size
  claim file.levels[index - 1].end < file.levels[index].end
}

proof fn unpacks_stage(packing: Packing, file: Container, index: Size, budget: Size) {
  require packing.is_in(file) and is_last_whole(file.levels, index, file.bytes.size)
  require file.levels[0].triangles <= budget

  spec count = unpack(file, budget).mesh.triangles.size
  claim unpack(file, budget).is_from(packing)
  claim count <= min(budget, file.levels[index].triangles) < count + 2

  levels_rise(packing, file, 0, index)
  used = unpack(file, budget).level
  if used < index { levels_rise(packing, file, used + 1, index) }
  levels_rise(packing, file, used, index)
}

proof fn unpacks_level(packing: Packing, file: Container, index: Size) {
  require packing.is_in(file) and is_last_whole(file.levels, index, file.bytes.size)
  claim unpack(file, no_budget).mesh.triangles.size == file.levels[index].triangles

  unpacks_stage(packing, file, index, no_budget)
  levels_rise(packing, file, 0, index)
}

proof fn unpacks_less(packing: Packing, file: Container, index: Size) {
  require packing.is_in(file)
    and index < file.levels.size
    and file.bytes.size < file.levels[index].end
  claim if unpack(file, no_budget) returns less {
    less.mesh.triangles.size < file.levels[index].triangles
  }

  if unpack(file, no_budget) returns unpacked {
    levels_rise(packing, file, min(unpacked.level, index), max(unpacked.level, index))
  }
}

proof fn unpacks_whole(packing: Packing, file: Container) {
  require packing.is_in(file) and is_uncut(file)
  claim unpack(file, no_budget).model() == packing.model

  unpacks_level(packing, file, file.levels.size - 1)
  unpacked = unpack(file, no_budget)
  whole_mesh_lists_its_model(unpacked.mesh, packing.model, unpacked.model())
}

proof fn unpacks_faithfully(packing: Packing, file: Container, budget: Size) {
  require packing.is_in(file)
  require file.levels[0].end <= file.bytes.size and file.levels[0].triangles <= budget
  claim is_faithful(unpack(file, budget).model(), packing.model)
  claim has_faithful_skin(unpack(file, budget).model(), packing.model)

  unpacked = unpack(file, budget)
  stage = packing.progression.stages[packing.progression.stage_with(unpacked.mesh.triangles.size)]
  match_is_listed_too(unpacked.mesh, stage, unpacked.model())
  listing_is_faithful(stage, packing.model, unpacked.model())
}

proof fn unpacks_same_model(
  packing: Packing,
  whole: Container,
  cut: Container,
  index: Size,
  budget: Size,
) {
  require packing.is_in(whole)
    and is_uncut(whole)
    and packing.is_in(cut)
    and identical(cut.levels, whole.levels)
  require is_last_whole(cut.levels, index, cut.bytes.size) and cut.levels[0].triangles <= budget

  spec limit = min(budget, whole.levels[index].triangles)
  claim unpack(cut, budget).model() == unpack(whole, limit).model()

  unpacks_stage(packing, cut, index, budget)
  unpacks_stage(packing, whole, whole.levels.size - 1, limit)
  stage_has_one_model(packing, unpack(cut, budget), unpack(whole, limit))
}

proof fn stage_has_one_model(packing: Packing, one: Unpacked, other: Unpacked) {
  require one.is_from(packing) and other.is_from(packing)
  require (one.mesh.triangles.size - other.mesh.triangles.size).abs() < 2
  claim one.model() == other.model()

  match_is_listed_too(one.mesh, other.mesh, one.model())
  has_one_listing(other.mesh, one.model(), other.model())
}
