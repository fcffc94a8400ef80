// The rules of NOTES.md in order, from the model that `pack` is given to the one that an export
// writes.
//
// They hold for every file that `pack` returns, since it claims that some packing makes that file.
// A client has the file's first `size` bytes. Each claim also says that its calls don't fail.
part of archive

// Whether this is the last level that's whole in the first `size` bytes.
spec fn is_last_whole(levels: [Level], index: Size, size: Int) -> Bool {
  levels.get(index) is some(level)
    and level.end <= size
    and if levels.get(index + 1) is some(next) { size < next.end }
}

// Whether the model has these materials, and its coarsest stage fits the budget with their backs.
spec fn can_export(packing: Packing, budget: Size, names: [Name]) -> Bool {
  (every name in names { packing.model.palette.materials.has(name) })
    and TwoSided.of(packing.model.palette, names).faces(packing.progression.coarse) <= budget
}

// With no two-sided materials, that's just when the header's count for level 0 fits the budget.
pub proof fn plain_export_needs_only_level_0(packing: Packing, file: [u8], budget: Size) {
  require packing.makes(file)
  claim can_export(packing, budget, []) == (open(file).levels[0].triangles <= budget)

  whole_opens(packing, file)
}

// Rules 1 and 7: applying every refinement gives exactly the original, with its skin.
pub proof fn whole_file_gives_original(packing: Packing, file: [u8]) {
  require packing.makes(file)
  claim unpack(open(file), no_budget).model() == packing.model

  whole_opens(packing, file)
  unpacks_whole(packing, open(file))
}

// Rules 2, 3 and 8: an export has the original's boundaries and texture seams, no triangle that's
// flipped, flattened or smeared, and the right normals. That's so of a whole or cut file, with or
// without two-sided materials.
pub proof fn export_is_faithful(
  packing: Packing,
  file: [u8],
  size: Size,
  budget: Size,
  names: [Name],
) {
  require packing.makes(file) and size <= file.size

  spec coarse = open(file).levels[0]
  claim if coarse.end <= size and can_export(packing, budget, names) {
    fronts = unpack(open(file[..size]), budget, names).model()
    is_faithful(fronts, packing.model) and has_faithful_skin(fronts, packing.model)
  }

  if size < coarse.end or not can_export(packing, budget, names) { return }
  cut_opens(packing, file, size)
  stage_is_faithful(packing, unpack(open(file[..size]), budget, names))
}

// Rule 4, for any file at all: an export is within the budget, with its backs.
pub proof fn export_is_within_budget(file: Container, budget: Size, names: [Name]) {
  claim if unpack(file, budget, names) returns found and found.backed_model() returns written {
    written.triangles.size <= budget
  }
}

// Rule 4, without backs: an export has every refinement that fits and arrived in a whole level.
pub proof fn export_is_most_detailed(
  packing: Packing,
  file: [u8],
  size: Size,
  index: Size,
  budget: Size,
) {
  require packing.makes(file) and size <= file.size

  spec levels = open(file).levels
  claim if is_last_whole(levels, index, size) and levels[0].triangles <= budget {
    count = unpack(open(file[..size]), budget).model().triangles.size
    count <= min(budget, levels[index].triangles) < count + 2
  }

  whole_opens(packing, file)
  if not is_last_whole(levels, index, size) or budget < levels[0].triangles { return }
  levels_rise(packing, open(file), 0, index)
  cut_opens(packing, file, size)
  unpacks_stage(packing, open(file[..size]), index, budget)
}

// Rule 4, with backs: any finer stage that has arrived is over the budget.
pub proof fn two_sided_export_is_most_detailed(
  packing: Packing,
  file: [u8],
  size: Size,
  index: Size,
  budget: Size,
  names: [Name],
  other: Size,
) {
  require packing.makes(file) and size <= file.size

  spec levels = open(file).levels
  claim if is_last_whole(levels, index, size)
      and unpack(open(file[..size]), budget, names) returns found
      and packing.progression.stages.get(other) is some(stage)
      and found.mesh.triangles.size < stage.triangles.size <= levels[index].triangles {
    found.two_sided.faces(stage) > budget
  }

  whole_opens(packing, file)
  if not is_last_whole(levels, index, size) { return }
  levels_rise(packing, open(file), 0, index)
  cut_opens(packing, file, size)
  unpacks_best_stage(packing, open(file[..size]), index, budget, names, other)
}

// Rule 5: a cut file gives the same model as the whole one does, up to its last whole level.
// - That only levels which match their checksums become a model is a claim of `unpack` itself.
pub proof fn cut_file_gives_same_model(
  packing: Packing,
  file: [u8],
  size: Size,
  index: Size,
  budget: Size,
) {
  require packing.makes(file) and size <= file.size

  spec levels = open(file).levels
  claim if is_last_whole(levels, index, size) and levels[0].triangles <= budget {
    unpack(open(file[..size]), budget).model()
      == unpack(open(file), min(budget, levels[index].triangles)).model()
  }

  whole_opens(packing, file)
  if not is_last_whole(levels, index, size) or budget < levels[0].triangles { return }
  levels_rise(packing, open(file), 0, index)
  cut_opens(packing, file, size)
  unpacks_same_model(packing, open(file), open(file[..size]), index, budget)
}

// Rule 6: the bytes up to a level's end give exactly its triangles.
pub proof fn listed_bytes_are_enough(packing: Packing, file: [u8], index: Size) {
  require packing.makes(file)
  claim if open(file).levels.get(index) is some(level) {
    level.end <= file.size
      and unpack(open(file[..level.end]), no_budget).model().triangles.size == level.triangles
  }

  whole_opens(packing, file)
  levels = open(file).levels
  if index >= levels.size { return }
  levels_rise(packing, open(file), index, levels.size - 1)
  if index + 1 < levels.size { group_has_bytes(packing, open(file), index + 1) }
  cut_opens(packing, file, levels[index].end)
  unpacks_level(packing, open(file[..levels[index].end]), index)
}

// Rule 6: any fewer bytes give fewer triangles, or no model at all.
// - That a file which is cut inside its header is refused is only tested.
pub proof fn listed_bytes_are_needed(packing: Packing, file: [u8], size: Size, index: Size) {
  require packing.makes(file) and size <= file.size

  spec levels = open(file).levels
  claim if levels.get(index) is some(level) and levels[0].start <= size < level.end {
    if unpack(open(file[..size]), no_budget) returns less {
      less.model().triangles.size < level.triangles
    }
  }

  if index >= levels.size or size < levels[0].start or size >= levels[index].end { return }
  cut_opens(packing, file, size)
  unpacks_less(packing, open(file[..size]), index)
}

// Rule 6: the costs add up to the file's size, and a cut file lists the same ones.
pub proof fn cut_file_lists_every_level(packing: Packing, file: [u8], size: Size) {
  require packing.makes(file) and size <= file.size

  spec levels = open(file).levels
  claim levels[levels.size - 1].end == file.size
  claim if levels[0].start <= size { open(file[..size]).levels == levels }

  whole_opens(packing, file)
  if levels[0].start <= size { cut_opens(packing, file, size) }
}

// Rule 7 is in `whole_file_gives_original`, with rule 1, and rule 8 is in `export_is_faithful`,
// with rules 2 and 3.

// Rules 9 and 10, for any file at all: an export has just the right backs.
pub proof fn export_has_backs(file: Container, budget: Size, names: [Name]) {
  claim if unpack(file, budget, names) returns found and found.backed_model() returns written {
    has_backs(written, found.model(), TwoSided.of(written.palette, names))
  }
}

// Rule 11 is about files, so its claim is in main.stet. Rule 12 is only tested, in in_place.tests.
