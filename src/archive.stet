// Packs a model into a progressive file, and unpacks as much of one as a budget allows.
part guarantees, proofs/archive

import ./backs { TwoSided, has_backs, one_sided_model_has_backs, with_backs }
import ./container {
  Body, Container, DamagedLevel, Level, cut_file_opens, open, written_file_opens,
}
import ./fields { Version }
import ./mesh {
  Mesh, Split, collapse_drops_wing_materials, has_one_listing, is_step, match_has_same_materials,
  match_is_listed_too, step_reaches_match, triangles_per_split, whole_mesh_lists_its_model,
}
import ./model { Model, Name, Palette }
import ./packing { Packing, are_bodies_of, is_group_of, is_packing_of }
import ./progression { Progression }
import ./records
import ./shape_rules { is_faithful, listing_is_faithful }
import ./simplify { simplify }
import ./skin_rules { has_faithful_skin }

// Each level adds a quarter to the triangles. So a large model has few levels, and yet a cut wastes
// at most about a fifth of the triangles that were sent.
const growth_divisor = 4

// In a smaller group, the header's entry would be a large part of the cost.
const min_splits_per_level = 8

// No mesh can have this many triangles.
pub const no_budget: Size = 1 << 56

pub fn pack(model: Model) -> List<u8> {
  proved require model.is_valid()
  claim never panics except ["deep recursion"]
  claim restores(result, model)
  claim is_packing_of(result, model)

  file = encode(model)

  // This is proved to pass. It stays because it's cheap, and a studio may discard its original.
  if not restores(file, model) { panic("the packed file doesn't restore the model") }
  file
}

fn encode(model: Model) -> List<u8> {
  proved require model.is_valid()
  claim never panics except ["deep recursion"]
  claim is_packing_of(result, model)

  progression = simplify(model)
  version = oldest_version_for(progression)
  bodies = make_levels(version, model.palette, progression)
  prove Packing { model, progression, version, bodies }.is_sound()
  container.write(version, bodies)
}

spec fn can_hold_all(version: Version, progression: Progression) -> Bool {
  (version is :with_skin or progression.coarse.skin.is_empty())
    and every split in progression.splits { records.can_hold(version, split) }
}

fn oldest_version_for(progression: Progression) -> Version {
  claim can_hold_all(result, progression)

  has_skin =
    not progression.coarse.skin.is_empty() or progression.splits.any(split => split.has_patches())
  if has_skin { :with_skin } else { :shape_only }
}

fn make_levels(version: Version, palette: Palette, progression: Progression) -> List<Body> {
  proved require can_hold_all(version, progression)
  claim never panics
  claim are_bodies_of(version, result, palette, progression)
    and result[result.size - 1].triangles == progression.triangles_at(progression.splits.size)

  var triangles = progression.coarse.triangles.size, done: Size = 0
  var bodies: List<Body> = [
    Body { triangles, bytes: records.encode_coarse(version, palette, progression.coarse) },
  ]
  while done < progression.splits.size {
    invariant done <= progression.splits.size and triangles == progression.triangles_at(done)
    invariant are_bodies_of(version, bodies, palette, progression)
      and bodies[bodies.size - 1].triangles == triangles

    group = progression.splits[done..].first_items(splits_in_level_after(triangles))
    body = Body {
      triangles: triangles + triangles_per_split * group.size,
      bytes: records.encode_splits(version, group),
    }

    (done, triangles) = (done + group.size, body.triangles)
    bodies.push(body)
  }

  bodies
}

fn splits_in_level_after(triangles: Size) -> Size {
  max(triangles / growth_divisor / triangles_per_split, min_splits_per_level)
}

fn restores(file: [u8], model: Model) -> Bool {
  claim never panics
  claim terminates
  claim if is_packing_of(file, model) { result }

  whole = unpack(open(file), no_budget) catch _ {
    prove every packing: Packing { not packing.makes(file) } by {
      whole_file_gives_original(packing, file)
    }

    return false
  }

  restored = whole.model()

  // This is rule 1, for whichever packing made the file.
  prove every packing: Packing {
    if packing.makes(file) { restored == packing.model }
  } by {
    whole_file_gives_original(packing, file)
  }

  restored == model
}

pub type Unpacked {
  pub readonly palette: Palette,
  pub readonly mesh: Mesh,
  pub readonly level: Size,         // the last one that was used, perhaps only in part
  pub readonly is_cut_short: Bool,  // whether there's room for more, but the next level is missing
  pub readonly two_sided: TwoSided,
  pub readonly backs: Size,  // how many of the mesh's triangles are two-sided
}
  claim @palette.is_valid() and @mesh.is_valid(@palette)
  claim @backs == @two_sided.count(@mesh.materials())

// The model's own triangles.
pub fn Unpacked.model(self) -> Model { @mesh.to_model(@palette) }

// The model that an export writes.
pub fn Unpacked.backed_model(self) -> Model {
  claim if @backs == 0 { succeeds and result == @model() }
  claim if succeeds { result.is_valid() and result.triangles.size == @faces() }
  claim if succeeds { has_backs(result, @model(), @two_sided) }
  claim if with_backs(@model(), @two_sided) returns _ { succeeds }

  fronts = @model()
  if @backs > 0 { return with_backs(fronts, @two_sided) }
  proof one_sided_model_has_backs(fronts, @two_sided)
  fronts
}

// A client has to draw the backs too, so they count against the budget.
pub fn Unpacked.faces(self) -> Size { @mesh.triangles.size + @backs }

pub spec fn Unpacked.is_from(self, packing: Packing) -> Bool {
  @palette == packing.model.palette and packing.progression.has_stage(@mesh)
}

// Whether it has all of every level that arrived whole.
spec fn Unpacked.uses_up(self, file: Container) -> Bool {
  file.levels.get(@level)?.triangles == @mesh.triangles.size
    and if file.levels.get(@level + 1) is some(next) { file.bytes.size < next.end }
}

// Whether the next stage would be over the budget, with its backs.
spec fn Unpacked.is_full(self, progression: Progression, budget: Size) -> Bool {
  progression.stages.get(progression.stage_with(@mesh.triangles.size) + 1) is some(next)
    and @two_sided.faces(next) > budget
}

pub type NoModel = over_budget(needed: Size) | cut_short | no_such_material(Name)

// `sound_budget` is just enough for the levels before the damaged one.
pub data Damage { level: Size, sound_budget: Size }

pub spec fn are_intact(file: Container, levels: Int) -> Bool {
  levels <= file.levels.size and every index in 0..levels { file.is_intact(file.levels[index]) }
}

// Returns the most detailed model within the budget. Levels that it doesn't need aren't looked at.
pub fn unpack(file: Container, budget: Size, two_sided: [Name] = []) -> Unpacked {
  claim never panics
  claim terminates
  claim if succeeds { result.faces() <= budget }
  claim if succeeds { result.two_sided == TwoSided.of(result.palette, two_sided) }

  // Each level that went into the model arrived whole, and matches its checksum.
  claim if succeeds {
    are_intact(file, result.level + 1)
      and result.mesh.triangles.size <= file.levels[result.level].triangles
  }

  claim if two_sided.is_empty() {
    (fails NoModel.over_budget(_)) == (budget < file.levels[0].triangles)
      and (fails NoModel.cut_short)
        == (file.levels[0].triangles <= budget and file.bytes.size < file.levels[0].end)
      and not fails NoModel.no_such_material(_)
  }

  claim if fails Damage { level: damaged, .. } {
    damaged < file.levels.size and are_intact(file, damaged)
  }

  // With no backs, it only leaves room if it has used up every level that arrived whole.
  claim if succeeds and two_sided.is_empty() and result.mesh.triangles.size + 2 <= budget {
    result.uses_up(file)
  }

  // What `pack` wrote is never called damaged, wherever it's cut, and gives one of its stages.
  claim every packing: Packing {
    if packing.is_in(file) {
      not fails Damage and if succeeds { result.is_from(packing) }
    }
  }

  // With backs, it also leaves room that's too little for the next stage.
  claim every packing: Packing {
    if packing.is_in(file) and succeeds and result.faces() + 2 <= budget {
      result.is_full(packing.progression, budget) or result.uses_up(file)
    }
  }

  claim every packing: Packing {
    if packing.is_in(file) and file.levels[0].end <= file.bytes.size {
      succeeds == can_export(packing, budget, two_sided)
    }
  }

  // The header doesn't count backs, so with those only the coarse model can say what it needs.
  least = file.levels[0].triangles
  if two_sided.is_empty() and least > budget { fail NoModel.over_budget(least) }
  var unpacked = unpack_coarse(file, two_sided)
  if unpacked.faces() > budget { fail NoModel.over_budget(unpacked.faces()) }
  for index in 1..file.levels.size {
    invariant unpacked.level == index - 1 and unpacked.faces() <= budget
    invariant unpacked.two_sided == TwoSided.of(unpacked.palette, two_sided)
    invariant are_intact(file, index)
      and unpacked.mesh.triangles.size == file.levels[index - 1].triangles
    invariant every packing: Packing {
      if packing.is_in(file) { unpacked.is_from(packing) }
    }

    if unpacked.faces() + triangles_per_split > budget { break }
    damage = Damage { level: index, sound_budget: unpacked.faces() }
    group = read_group(file, index) catch _ { fail damage }
    splits = group else return Unpacked { ..unpacked, is_cut_short: true }
    applied = unpacked.refine_within(splits, budget) else fail damage
    if applied > 0 or splits.is_empty() { unpacked.level = index }
    if applied < splits.size { break }
  }

  unpacked
}

fn unpack_coarse(file: Container, names: [Name]) -> Unpacked {
  claim every packing: Packing {
    if packing.is_in(file) {
      not fails Damage and if succeeds { result.is_from(packing) }
    }
  }

  claim every packing: Packing {
    if packing.is_in(file) and succeeds {
      result.faces() == result.two_sided.faces(packing.progression.coarse)
    }
  }

  damage = Damage { level: 0, sound_budget: 0 }
  body = (file.body(0) catch _ { fail damage }) else fail NoModel.cut_short
  (palette, mesh) = records.decode_coarse(file.version, body) catch _ { fail damage }
  if mesh.triangles.size != file.levels[0].triangles { fail damage }
  for name in names {
    if not palette.materials.has(name) { fail NoModel.no_such_material(name) }
  }

  prove every other: Mesh {
    if mesh.has_shape_of(other) and mesh.triangles.size == other.triangles.size {
      is_permutation(mesh.materials(), other.materials())
    }
  } by {
    match_has_same_materials(mesh, other)
  }

  two_sided = TwoSided.of(palette, names)
  backs = mesh.triangles.count((_, triangle) => two_sided.has(triangle))
  Unpacked { palette, mesh, level: 0, is_cut_short: false, two_sided, backs }
}

fn read_group(file: Container, index: Size) -> List<Split>? {
  require 0 < index < file.levels.size
  claim every packing: Packing {
    if packing.is_in(file) {
      succeeds
        and if result is some(group) {
          packing.progression.continues_with(file.levels[index - 1].triangles, group)
        }
    }
  }

  body = try file.body(index)

  splits = records.decode_splits(file.version, body) catch _ { fail DamagedLevel { index } }
  added = file.levels[index].triangles - file.levels[index - 1].triangles
  if triangles_per_split * splits.size != added { fail DamagedLevel { index } }
  splits
}

// Applies splits for as long as there's room, and says how many. It's none if one doesn't fit the
// mesh.
fn Unpacked.refine_within(edit self, splits: [Split], budget: Size) -> Size? {
  claim @palette == old @palette and @two_sided == old @two_sided and @level == old @level
  claim if @two_sided.by_material.is_empty() and @faces() + triangles_per_split <= budget {
    result is none or result == splits.size
  }

  claim if (old self).faces() <= budget { @faces() <= budget }
  claim if result is some(applied) {
    applied <= splits.size
      and @mesh.triangles.size == old @mesh.triangles.size + triangles_per_split * applied
  }

  claim every progression: Progression {
    if progression.leads_on(old @mesh, splits) {
      result is not none
        and progression.has_stage(@mesh)
        and (result == splits.size or @is_full(progression, budget))
    }
  }

  for at, split in splits {
    invariant @mesh.triangles.size == old @mesh.triangles.size + triangles_per_split * at
    invariant every progression: Progression {
      if progression.leads_on(old @mesh, splits) { progression.leads_on(@mesh, splits[at..]) }
    }

    backs = @two_sided.count_wings(@mesh, split)
    if @faces() + triangles_per_split + backs > budget {
      prove every progression: Progression {
        if progression.leads_on(@mesh, splits[at..]) { @is_full(progression, budget) }
      } by {
        next_stage_adds_wings(progression, @mesh, split, @two_sided)
      }

      return at
    }

    if not refine_stage(edit @mesh, split) { return none }
    @backs += backs
  }

  splits.size
}

// This is `Mesh.refine`, with its claim put in terms of stages.
fn refine_stage(edit mesh: Mesh, split: Split) -> Bool {
  claim every progression: Progression {
    if progression.leads_on(old mesh, [split]) { result and progression.has_stage(mesh) }
  }

  prove every progression: Progression {
    if progression.leads_on(mesh, [split]) {
      is_step(progression.stages[progression.stage_with(mesh.triangles.size) + 1], split, mesh)
    }
  } by {
    at = progression.stage_with(mesh.triangles.size)
    step_reaches_match(progression.stages[at + 1], split, progression.stages[at], mesh)
  }

  mesh.refine(split)
}
