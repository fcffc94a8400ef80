// Packs a model into a progressive file, and unpacks as much of one as a budget allows.
part guarantees, proofs/archive

import ./container {
  Body, Container, DamagedLevel, Level, cut_file_opens, open, written_file_opens,
}
import ./fields { Version }
import ./mesh {
  Mesh, Split, has_one_listing, is_step, match_is_listed_too, step_reaches_match,
  triangles_per_split, whole_mesh_lists_its_model,
}
import ./model { Model, Palette }
import ./packing { Packing, are_bodies_of, is_group_of, is_packing_of }
import ./records
import ./rules { is_faithful, listing_is_faithful }
import ./simplify { Progression, simplify }
import ./skin_rules { has_faithful_skin }

// Each level adds a quarter to the triangles. So a large model has few levels, and yet a cut wastes
// at most about a fifth of the triangles that were sent.
const growth_divisor = 4

// In a smaller group, the header's entry would be a large part of the cost.
const min_splits_per_level = 8

// No mesh can have this many triangles.
pub const no_budget: Size = 1 << 56

pub fn pack(model: Model) -> List<u8> {
  proved require model.is_valid()
  claim never panics except ["deep recursion"]
  claim restores(result, model)
  claim is_packing_of(result, model)

  file = encode(model)

  // This is proved to pass. It stays because it's cheap, and a studio may discard its original.
  if not restores(file, model) { panic("the packed file doesn't restore the model") }
  file
}

fn encode(model: Model) -> List<u8> {
  proved require model.is_valid()
  claim never panics except ["deep recursion"]
  claim is_packing_of(result, model)

  progression = simplify(model)
  version = oldest_version_for(progression)
  bodies = make_levels(version, model.palette, progression)
  prove Packing { model, progression, version, bodies }.is_sound()
  container.write(version, bodies)
}

spec fn can_hold_all(version: Version, progression: Progression) -> Bool {
  (version is :with_skin or progression.coarse.skin.is_empty())
    and every split in progression.splits { records.can_hold(version, split) }
}

fn oldest_version_for(progression: Progression) -> Version {
  claim can_hold_all(result, progression)

  has_skin =
    not progression.coarse.skin.is_empty() or progression.splits.any(split => split.has_patches())
  if has_skin { :with_skin } else { :shape_only }
}

fn make_levels(version: Version, palette: Palette, progression: Progression) -> List<Body> {
  proved require can_hold_all(version, progression)
  claim never panics
  claim are_bodies_of(version, result, palette, progression)
    and result[result.size - 1].triangles == progression.triangles_at(progression.splits.size)

  var triangles = progression.coarse.triangles.size, done: Size = 0
  var bodies: List<Body> = [
    Body { triangles, bytes: records.encode_coarse(version, palette, progression.coarse) },
  ]
  while done < progression.splits.size {
    invariant done <= progression.splits.size and triangles == progression.triangles_at(done)
    invariant are_bodies_of(version, bodies, palette, progression)
      and bodies[bodies.size - 1].triangles == triangles

    group = progression.splits[done..].first_items(splits_in_level_after(triangles))
    body = Body {
      triangles: triangles + triangles_per_split * group.size,
      bytes: records.encode_splits(version, group),
    }

    (done, triangles) = (done + group.size, body.triangles)
    bodies.push(body)
  }

  bodies
}

fn splits_in_level_after(triangles: Size) -> Size {
  max(triangles / growth_divisor / triangles_per_split, min_splits_per_level)
}

fn restores(file: [u8], model: Model) -> Bool {
  claim never panics
  claim terminates
  claim if is_packing_of(file, model) { result }

  whole = unpack(open(file), no_budget) catch _ {
    prove every packing: Packing { not packing.makes(file) } by {
      whole_file_gives_original(packing, file)
    }

    return false
  }

  restored = whole.model()

  // This is rule 1, for whichever packing made the file.
  prove every packing: Packing {
    if packing.makes(file) { restored == packing.model }
  } by {
    whole_file_gives_original(packing, file)
  }

  restored == model
}

// `level` is the last one that was used, perhaps only in part.
pub type Unpacked {
  pub readonly palette: Palette,
  pub readonly mesh: Mesh,
  pub readonly level: Size,
}
  claim @palette.is_valid() and @mesh.is_valid(@palette)

pub fn Unpacked.model(self) -> Model { @mesh.to_model(@palette) }

pub spec fn Unpacked.is_from(self, packing: Packing) -> Bool {
  @palette == packing.model.palette and packing.progression.has_stage(@mesh)
}

pub type NoModel = over_budget | cut_short

pub spec fn are_intact(file: Container, levels: Int) -> Bool {
  levels <= file.levels.size and every index in 0..levels { file.is_intact(file.levels[index]) }
}

// Returns the most detailed model within the budget. Levels that it doesn't need aren't looked at.
pub fn unpack(file: Container, budget: Size) -> Unpacked {
  claim never panics
  claim terminates
  claim if succeeds { result.mesh.triangles.size <= budget }

  // Each level that went into the model arrived whole, and matches its checksum.
  claim if succeeds {
    are_intact(file, result.level + 1)
      and result.mesh.triangles.size <= file.levels[result.level].triangles
  }

  claim (fails NoModel.over_budget) == (budget < file.levels[0].triangles)
  claim (fails NoModel.cut_short)
    == (file.levels[0].triangles <= budget and file.bytes.size < file.levels[0].end)
  claim if fails DamagedLevel { index: damaged } {
    damaged < file.levels.size and are_intact(file, damaged)
  }

  // It only leaves room in the budget if it has used up every level that arrived whole.
  claim if succeeds and result.mesh.triangles.size + 2 <= budget {
    file.levels.get(result.level)?.triangles == result.mesh.triangles.size
      and if file.levels.get(result.level + 1) is some(next) { file.bytes.size < next.end }
  }

  // What `pack` wrote is never called damaged, wherever it's cut, and gives one of its stages.
  claim every packing: Packing {
    if packing.is_in(file) {
      not fails DamagedLevel and if succeeds { result.is_from(packing) }
    }
  }

  if file.levels[0].triangles > budget { fail NoModel.over_budget }
  var unpacked = unpack_coarse(file)
  for index in 1..file.levels.size {
    invariant unpacked.level == index - 1 and unpacked.mesh.triangles.size <= budget
    invariant are_intact(file, index)
      and unpacked.mesh.triangles.size <= file.levels[index - 1].triangles
    invariant every packing: Packing {
      if packing.is_in(file) { unpacked.is_from(packing) }
    }

    // While there's room, each level so far has been applied in full.
    invariant if has_room(unpacked.mesh, budget) {
      unpacked.mesh.triangles.size == file.levels[index - 1].triangles
    }

    if not has_room(unpacked.mesh, budget) { break }
    splits = read_group(file, index) else break
    if not refine_within(edit unpacked.mesh, splits, budget) { fail DamagedLevel { index } }
    unpacked.level = index
  }

  unpacked
}

pub fn has_room(mesh: Mesh, budget: Size) -> Bool {
  mesh.triangles.size + triangles_per_split <= budget
}

fn unpack_coarse(file: Container) -> Unpacked {
  claim every packing: Packing {
    if packing.is_in(file) {
      not fails DamagedLevel and if succeeds { result.is_from(packing) }
    }
  }

  body = file.body(0) else fail NoModel.cut_short
  (palette, mesh) = records.decode_coarse(file.version, body) catch _ {
    fail DamagedLevel { index: 0 }
  }

  if mesh.triangles.size != file.levels[0].triangles { fail DamagedLevel { index: 0 } }
  Unpacked { palette, mesh, level: 0 }
}

fn read_group(file: Container, index: Size) -> List<Split>? {
  require 0 < index < file.levels.size
  claim every packing: Packing {
    if packing.is_in(file) {
      succeeds
        and if result is some(group) {
          packing.progression.continues_with(file.levels[index - 1].triangles, group)
        }
    }
  }

  body = try file.body(index)

  splits = records.decode_splits(file.version, body) catch _ { fail DamagedLevel { index } }
  added = file.levels[index].triangles - file.levels[index - 1].triangles
  if triangles_per_split * splits.size != added { fail DamagedLevel { index } }
  splits
}

// Applies splits for as long as there's room. Returns false if one doesn't fit the mesh.
fn refine_within(edit mesh: Mesh, splits: [Split], budget: Size) -> Bool {
  claim if old mesh.triangles.size <= budget { mesh.triangles.size <= budget }
  claim mesh.triangles.size <= old mesh.triangles.size + triangles_per_split * splits.size
  claim if result and has_room(mesh, budget) {
    mesh.triangles.size == old mesh.triangles.size + triangles_per_split * splits.size
  }

  claim every palette: Palette {
    if (old mesh).is_valid(palette) { mesh.is_valid(palette) }
  }

  claim every progression: Progression {
    if progression.leads_on(old mesh, splits) { result and progression.has_stage(mesh) }
  }

  for at, split in splits {
    invariant every progression: Progression {
      if progression.leads_on(old mesh, splits) { progression.leads_on(mesh, splits[at..]) }
    }

    if not has_room(mesh, budget) { break }
    if not refine_stage(edit mesh, split) { return false }
  }

  true
}

// This is `Mesh.refine`, with its claim put in terms of stages.
fn refine_stage(edit mesh: Mesh, split: Split) -> Bool {
  claim every progression: Progression {
    if progression.leads_on(old mesh, [split]) { result and progression.has_stage(mesh) }
  }

  prove every progression: Progression {
    if progression.leads_on(mesh, [split]) {
      is_step(progression.stages[progression.stage_with(mesh.triangles.size) + 1], split, mesh)
    }
  } by {
    at = progression.stage_with(mesh.triangles.size)
    step_reaches_match(progression.stages[at + 1], split, progression.stages[at], mesh)
  }

  mesh.refine(split)
}
