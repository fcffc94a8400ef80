import ./mesh { Wing }
import ./model { Corner, Point }
import ./obj
import ./shapes { Shading, ground, names, painted, torus }
import ./steps { every_step }

// Two charts, with every kind of shading.
fn patchwork(shape: Model) -> Model {
  painted(shape, id => Int(id >= 14), id => Shading.all[3 * id / shape.triangles.size])
}

test "each budget and each cut gives the most detailed model available" {
  model = each(torus(6, 50), ground(6, 9, moss_from: 2), patchwork(ground(7, 9, moss_from: 7)))
  (file, steps) = (pack(model), every_step(model))
  levels = container.open(file).levels
  expect levels.size >= 4
  for size in levels.flat_map(level => [level.start, level.end - 1, level.end]) {
    cut = container.open(file[..size])
    available = levels.last_where(level => level.end <= size)?.triangles else 0
    for budget in 0..model.triangles.size + 3 {
      match steps.last_where(step => step.triangles.size <= min(budget, available)) {
        some(best) => expect unpack(cut, budget).mesh == best
        none if budget < levels[0].triangles => expect unpack(cut, budget) fails :over_budget(_)
        none => expect unpack(cut, budget) fails :cut_short
      }
    }
  }
}

test "with backs too, each budget and each cut gives the most detailed model that fits" {
  model = ground(7, 9, moss_from: 3)
  two_sided = each(names(["stone"]), names(["moss"]), names(["moss", "stone"]))
  (file, steps) = (pack(model), every_step(model))
  levels = container.open(file).levels
  costs = steps.map(step => {
    step.triangles.values().sum(t => 1 + Int(two_sided.has(model.palette.materials[t.material])))
  })

  expect levels.size >= 4
  for whole in levels {
    cut = container.open(file[..whole.end])
    available = costs[..steps.count(step => step.triangles.size <= whole.triangles)]
    for budget in 0..2 * model.triangles.size + 3 {
      unpacked = unpack(cut, budget, two_sided) catch NoModel(:over_budget(needed)) {
        expect budget < needed and needed == costs[0]
        continue
      }

      best = available.count(cost => cost <= budget) - 1
      count = steps[best].triangles.size
      expect unpacked.mesh == steps[best] and unpacked.faces() == costs[best]
      expect levels.find_where(level => level.triangles >= count) == unpacked.level
      expect unpacked.is_cut_short
        == (count == whole.triangles and whole.end < file.size and costs[best] + 2 <= budget)
    }
  }
}

test "a two-sided material has to be one of the model's" {
  name = each("", "Moss", "moss ", "mos")
  expect unpack(container.open(small_file), no_budget, names([
    "moss",
    name,
  ])) fails :no_such_material(_)
}

test "any coordinates are restored" (points: [Point; 16], unused: List<Point>) {
  model = Model { ..torus(4, 0), vertices: points[..] + unused }
  expect unpack(container.open(pack(model)), no_budget).model() == model
}

test "levels grow by a quarter, or by 16 triangles if that's more" {
  counts = container.open(pack(torus(12, 0))).levels.map(level => level.triangles)
  expect counts.last() == 288
  for at in 1..counts.size - 1 {
    expect counts[at] == counts[at - 1] + max(counts[at - 1] / 8 * 2, 16)
  }
}

test "the final check refuses a file that restores something else" {
  model = torus(5, 0)
  file = pack(model)
  var other = copy model
  other.triangles.swap(0, 1)
  expect restores(file, model)
  expect not restores(file, other) and not restores(file[..file.size - 1], model)
}

test "damage matters only if the budget reaches it" {
  var file = pack(torus(6, 0))
  levels = container.open(file).levels
  sound = unpack(container.open(file), levels[1].triangles)
  file[levels[2].start] ^= 1
  expect unpack(container.open(file), levels[1].triangles + 1) == sound
  expect unpack(container.open(file), levels[1].triangles + 2) fails Damage { level: 2, .. }
}

const small_file: List<u8> = pack(ground(4, 9, moss_from: 1))
const small_ring: List<u8> = pack(torus(6, 50))
const small_patchwork: List<u8> = pack(patchwork(ground(4, 9, moss_from: 4)))

fn bodies_of(file: [u8]) -> List<Body> {
  container.open(file).levels.map(level => {
    Body { triangles: level.triangles, bytes: file[level.start..level.end] }
  })
}

test "a forged level with a good checksum is refused, or gives a valid model" (
  has_skin: Bool,
  is_coarse: Bool,
  position: u16,
  byte: u8,
) {
  sound = if has_skin { small_patchwork[..] } else { small_file[..] }
  var bodies = bodies_of(sound)
  edit forged = bodies[if is_coarse { 0 } else { 1 }].bytes
  forged[position % forged.size] = byte
  file = container.write(container.open(sound).version, bodies)
  unpacked = unpack(container.open(file), no_budget) catch Damage(_) { return }

  exported = obj.parse(obj.format(unpacked.model())).model
  expect exported.triangles.size == 32 and exported.vertices.size == 25
}

type Forgery = overwrite(u8) | insert(u8) | delete | recount(u8) | swap_with(level: u8)

test "with forgeries all over it, a file is refused, or gives a valid model within the budget" (
  has_skin: Bool,
  forgeries: [(u8, u16, Forgery)?; 4],
) {
  sound = if has_skin { small_patchwork[..] } else { small_ring[..] }
  var bodies = bodies_of(sound)
  for (level, position, forgery) in forgeries.filter_map(forgery => forgery) {
    index = level % bodies.size
    at = position % bodies[index].bytes.size
    match forgery {
      :overwrite(byte) => bodies[index].bytes[at] = byte
      :insert(byte) => bodies[index].bytes.insert(at, byte)
      :delete => bodies[index].bytes.remove(at)
      :recount(triangles) => bodies[index].triangles = triangles
      :swap_with(other) => bodies.swap(index, other % bodies.size)
    }
  }

  file = container.write(container.open(sound).version, bodies)
  for body in bodies {
    budget = max(body.triangles + 2, bodies[0].triangles)
    unpacked = unpack(container.open(file), budget) catch Damage(_) { continue }
    exported = obj.parse(obj.format(unpacked.model())).model
    expect exported.triangles.size == unpacked.mesh.triangles.size
    expect exported.triangles.size <= budget
  }
}

// A split that no collapse made. Its numbers choose among whatever the mesh has by then.
data Invention { parent: u8, moved: [u8; 3], offset: Point, corners: (Corner, Corner) }

test "made-up refinements that fit the mesh give a valid model" (inventions: [Invention; 6]) {
  var bodies = bodies_of(small_file)
  var mesh = copy unpack(container.open(small_file), no_budget).mesh
  for invention in inventions {
    count = mesh.triangles.size
    parent = mesh.triangles[invention.parent % count].a
    fan = mesh.triangles.keys().filter(id => mesh.triangles[id].has(parent))
    split = Split {
      vertex: 3 * mesh.vertices.size,
      parent,
      offset: invention.offset,
      moved: invention.moved.map(choice => fan[choice % fan.size]),
      first: Wing { id: count, corner: invention.corners.0 },
      last: Wing { id: count + 1, corner: invention.corners.1 },
    }

    expect mesh.refine(split)
    bodies.push(Body { triangles: count + 2, bytes: records.encode_splits(:shape_only, [split]) })
  }

  unpacked = unpack(container.open(container.write(:shape_only, bodies)), no_budget)
  exported = obj.parse(obj.format(unpacked.model())).model
  expect exported.triangles.size == 32 + 12 and exported.vertices.size == 25 + 6
}

test "a file is version 2 just if some face has values, even one that level 0 lacks" {
  shape = ground(3, 0, moss_from: 3)
  shaded = each(0..=18)
  model = painted(shape, _ => none, id => if id == shaded { :flat } else { :unshaded })
  expect (container.open(pack(model)).version is :with_skin) == (shaded < 18)
}

test "a level carries only values that one of its own models uses" (seed: u64) {
  model = patchwork(ground(7, 9, moss_from: 7, seed: seed))
  (bodies, steps) = (bodies_of(pack(model)), every_step(model))
  expect records.decode_coarse(:with_skin, bodies[0].bytes).1 == steps[0]
  expect steps[0].skin.textures.all((id, _) => steps[0].triangles.has(id))
  expect steps[0].skin.normals.all((id, _) => steps[0].triangles.has(id))
  for at, split in bodies[1..].flat_map(body => records.decode_splits(:with_skin, body.bytes)) {
    used = steps[at + 1].to_model(model.palette).skin
    for value in split.textures.filter_map(run => run.value) {
      expect used.textures.any((_, trio) => [trio.a, trio.b, trio.c].has(value))
    }

    for value in split.normals.filter_map(run => run.value) {
      expect used.normals.any((_, trio) => [trio.a, trio.b, trio.c].has(value))
    }
  }
}
