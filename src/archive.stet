// Packs a model into a progressive file, and unpacks as much of one as a budget allows.
import ./container { Body, Container, DamagedLevel }
import ./mesh { Mesh, Split, triangles_per_split }
import ./model { Model, Palette }
import ./records
import ./simplify { simplify }

// Each level adds a quarter to the triangles. So a large model has few levels, and yet a cut wastes
// at most about a fifth of the triangles that were sent.
const growth_divisor = 4

// In a smaller group, the header's entry would be a large part of the cost.
const min_splits_per_level = 8

// No mesh can have this many triangles.
pub const no_budget: Size = 1 << 56

pub fn pack(model: Model) -> List<u8> {
  proved require model.is_valid()
  claim restores(result, model)

  progression = simplify(model)
  var triangles = progression.coarse.triangles.size, rest = progression.splits[..]
  var bodies: List<Body> = [
    Body { triangles, bytes: records.encode_coarse(model.palette, progression.coarse) },
  ]
  while not rest.is_empty() {
    group = rest.first_items(splits_in_level_after(triangles))
    rest = rest[group.size..]
    triangles += triangles_per_split * group.size
    bodies.push(Body { triangles, bytes: records.encode_splits(group) })
  }

  file = container.write(bodies)
  if not restores(file, model) { panic("the packed file doesn't restore the model") }
  file
}

fn splits_in_level_after(triangles: Size) -> Size {
  max(triangles / growth_divisor / triangles_per_split, min_splits_per_level)
}

fn restores(file: [u8], model: Model) -> Bool {
  whole = unpack(container.open(file), no_budget) catch _ { return false }
  whole.model() == model
}

// `level` is the last one that was used, perhaps only in part.
pub type Unpacked {
  pub readonly palette: Palette,
  pub readonly mesh: Mesh,
  pub readonly level: Size,
}
  claim @mesh.is_valid(@palette)

pub fn Unpacked.model(self) -> Model { @mesh.to_model(@palette) }

pub type NoModel = over_budget | cut_short

// Returns the most detailed model within the budget. Levels that it doesn't need aren't looked at.
pub fn unpack(file: Container, budget: Size) -> Unpacked {
  claim never panics
  claim if succeeds { result.mesh.triangles.size <= budget }
  claim if succeeds { result.level < file.levels.size }
  claim if fails DamagedLevel { index: damaged } { damaged < file.levels.size }

  // It only leaves room in the budget if it has used up every level that arrived whole.
  claim if succeeds and result.mesh.triangles.size + 2 <= budget {
    file.levels.get(result.level)?.triangles == result.mesh.triangles.size
      and if file.levels.get(result.level + 1) is some(next) { file.bytes.size < next.end }
  }

  if file.levels[0].triangles > budget { fail NoModel.over_budget }
  var unpacked = unpack_coarse(file)
  for index in 1..file.levels.size {
    invariant unpacked.level == index - 1 and unpacked.mesh.triangles.size <= budget

    // While there's room, each level so far has been applied in full.
    invariant if has_room(unpacked.mesh, budget) {
      unpacked.mesh.triangles.size == file.levels[index - 1].triangles
    }

    if not has_room(unpacked.mesh, budget) { break }
    splits = read_group(file, index) else break
    if not refine_within(edit unpacked.mesh, splits, budget) { fail DamagedLevel { index } }
    unpacked.level = index
  }

  unpacked
}

pub fn has_room(mesh: Mesh, budget: Size) -> Bool {
  mesh.triangles.size + triangles_per_split <= budget
}

fn unpack_coarse(file: Container) -> Unpacked {
  body = file.body(0) else fail NoModel.cut_short
  (palette, mesh) = records.decode_coarse(body) catch _ { fail DamagedLevel { index: 0 } }
  if mesh.triangles.size != file.levels[0].triangles { fail DamagedLevel { index: 0 } }
  Unpacked { palette, mesh, level: 0 }
}

fn read_group(file: Container, index: Size) -> List<Split>? {
  require 0 < index < file.levels.size

  body = try file.body(index)
  splits = records.decode_splits(body) catch _ { fail DamagedLevel { index } }
  added = file.levels[index].triangles - file.levels[index - 1].triangles
  if triangles_per_split * splits.size != added { fail DamagedLevel { index } }
  splits
}

// Applies splits for as long as there's room. Returns false if one doesn't fit the mesh.
fn refine_within(edit mesh: Mesh, splits: [Split], budget: Size) -> Bool {
  claim if old mesh.triangles.size <= budget { mesh.triangles.size <= budget }
  claim if result and has_room(mesh, budget) {
    mesh.triangles.size == old mesh.triangles.size + triangles_per_split * splits.size
  }

  claim every palette: Palette {
    if (old mesh).is_valid(palette) { mesh.is_valid(palette) }
  }

  for split in splits {
    if not has_room(mesh, budget) { break }
    if not mesh.refine(split) { return false }
  }

  true
}
