// Gives the triangles of chosen materials a back, so that they can be seen from behind.
import ./mesh { Mesh, Split, adds_wing_materials }
import ./model { MaterialId, Model, Name, Palette, Triangle, materials_of }
import ./skin { Skin, Trio }
import ./values { Normal, opposite }

// Whether each of a palette's materials gets backs. It's empty if none is named.
pub data TwoSided { by_material: List<Bool> }

pub fn TwoSided.of(palette: Palette, names: [Name]) -> TwoSided {
  if names.is_empty() { return TwoSided { by_material: [] } }
  TwoSided { by_material: palette.materials.map(name => names.has(name)) }
}

pub fn TwoSided.has(self, triangle: Triangle) -> Bool {
  @by_material.get(triangle.material) == true
}

// How many backs it takes for triangles of these materials.
pub spec fn TwoSided.count(self, materials: [MaterialId]) -> Int {
  claim 0 <= result <= materials.size
  claim if @by_material.is_empty() { result == 0 }

  materials.count(material => @by_material.get(material) == true)
}

// How many of a split's wings would get a back. Each has the material of the moved triangle by it.
pub fn TwoSided.count_wings(self, coarse: Mesh, split: Split) -> Size {
  claim result <= 2 and if @by_material.is_empty() { result == 0 }
  claim every fine: Mesh {
    if adds_wing_materials(coarse, split, fine) {
      @count(fine.materials()) == @count(coarse.materials()) + result
    }
  }

  // The lookups would slow down an export that has no backs.
  if @by_material.is_empty() { return 0 }
  [split.moved[0], split.moved[split.moved.size - 1]].count(
    id => coarse.triangles.get(id) is some(moved) and @has(moved)
  )
}

// The opposite of this normal would have a number that's too long.
pub data LongNormal { normal: Normal }

// Follows each two-sided triangle with its back.
pub fn with_backs(take model: Model, two_sided: TwoSided) -> Model {
  proved require model.is_valid()
  claim never panics
  claim terminates
  claim if succeeds { result.is_valid() }
  claim if succeeds {
    result.triangles.size == model.triangles.size + two_sided.count(materials_of(model.triangles))
  }

  var triangles = List<Triangle>(), skin = Skin {}, opposites = Map<Normal, Normal>()
  for id, front in model.triangles {
    invariant triangles.size == id + two_sided.count(materials_of(model.triangles[..id]))

    (textures, normals) = (model.skin.textures.get(id), model.skin.normals.get(id))
    if textures is some(values) { skin.textures[triangles.size] = values }
    if normals is some(values) { skin.normals[triangles.size] = values }
    triangles.push(front)
    if not two_sided.has(front) { continue }

    if textures is some(values) {
      skin.textures[triangles.size] = Trio { a: values.a, b: values.c, c: values.b }
    }

    if normals is some(values) {
      skin.normals[triangles.size] = Trio {
        a: shared_opposite(edit opposites, values.a),
        b: shared_opposite(edit opposites, values.c),
        c: shared_opposite(edit opposites, values.b),
      }
    }

    triangles.push(Triangle { ..front, b: front.c, c: front.b })
  }

  Model { ..model, triangles, skin }
}

// Several corners have each normal, so its opposite is worked out once, and they share the text.
fn shared_opposite(edit opposites: Map<Normal, Normal>, normal: Normal) -> Normal {
  if opposites.get(normal) is some(known) { return known }
  made = opposite(normal) else fail LongNormal { normal }
  opposites[normal] = made
  made
}
