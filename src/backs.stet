// Gives the triangles of chosen materials a back, so that they can be seen from behind.
part back_rules

import ./geometry { Exact }
import ./mesh { Mesh, Split, adds_wing_materials }
import ./model { MaterialId, Model, Name, Palette, Triangle, TriangleId, VertexId, materials_of }
import ./shape_rules { face_in }
import ./skin { Skin, Trio }
import ./values { Normal, Texture, are_opposite, opposite }

// Whether each of a palette's materials gets backs. It's empty if none is named.
pub data TwoSided { by_material: List<Bool> }

pub fn TwoSided.of(palette: Palette, names: [Name]) -> TwoSided {
  claim every triangle: Triangle {
    result.has(triangle)
      == (palette.materials.get(triangle.material) is some(name) and names.has(name))
  }

  if names.is_empty() { return TwoSided { by_material: [] } }
  TwoSided { by_material: palette.materials.map(name => names.has(name)) }
}

pub fn TwoSided.has(self, triangle: Triangle) -> Bool {
  @by_material.get(triangle.material) == true
}

// How many backs it takes for triangles of these materials.
pub spec fn TwoSided.count(self, materials: [MaterialId]) -> Int {
  claim 0 <= result <= materials.size
  claim if @by_material.is_empty() { result == 0 }

  materials.count(material => @by_material.get(material) == true)
}

pub spec fn TwoSided.faces(self, mesh: Mesh) -> Int {
  mesh.triangles.size + @count(mesh.materials())
}

// How many of a split's wings would get a back. Each has the material of the moved triangle by it.
pub fn TwoSided.count_wings(self, coarse: Mesh, split: Split) -> Size {
  claim result <= 2 and if @by_material.is_empty() { result == 0 }
  claim every fine: Mesh {
    if adds_wing_materials(coarse, split, fine) {
      @count(fine.materials()) == @count(coarse.materials()) + result
    }
  }

  // The lookups would slow down an export that has no backs.
  if @by_material.is_empty() { return 0 }
  [split.moved[0], split.moved[split.moved.size - 1]].count(
    id => coarse.triangles.get(id) is some(moved) and @has(moved)
  )
}

// The opposite of this normal would have a number that's too long.
pub data LongNormal { normal: Normal }

// A triangle, with the values at its corners.
pub data Painted { triangle: Triangle, textures: Trio<Texture>?, normals: Trio<Normal>? }

// Follows each two-sided triangle with its back.
pub fn with_backs(take model: Model, two_sided: TwoSided) -> Model {
  proved require model.is_valid()
  claim never panics
  claim terminates
  claim if succeeds { result.is_valid() and has_backs(result, model, two_sided) }
  claim if succeeds {
    result.triangles.size == model.triangles.size + two_sided.count(materials_of(model.triangles))
  }

  // It only fails over a normal that a back needs.
  claim if fails LongNormal { normal } {
    opposite(normal) is none and any id, triangle in model.triangles {
      two_sided.has(triangle) and has_normal(model.skin.normals.get(id), normal)
    }
  }

  var triangles = List<Triangle>(), skin = Skin {}, opposites = Opposites {}
  for id, triangle in model.triangles {
    invariant are_backed(triangles, skin, model, id, two_sided)
    invariant Model { ..model, triangles, skin }.is_valid()

    prove two_sided.place(model.triangles, id + 1)
      == two_sided.place(model.triangles, id) + 1 + Int(two_sided.has(triangle))
    front = Painted {
      triangle,
      textures: model.skin.textures.get(id),
      normals: model.skin.normals.get(id),
    }

    add(edit triangles, edit skin, front)
    if two_sided.has(triangle) {
      add(edit triangles, edit skin, back_of(front, edit opposites))
    }
  }

  Model { ..model, triangles, skin }
}

fn add(edit triangles: List<Triangle>, edit skin: Skin, face: Painted) {
  proved require skin.is_within(triangles.size)
  claim triangles == old triangles + [face.triangle] and skin.is_within(triangles.size)
  claim every at: Int {
    painted_at(triangles, skin, at)
      == if at == old triangles.size { some(face) } else { painted_at(old triangles, old skin, at) }
  }

  if face.textures is some(values) { skin.textures[triangles.size] = values }
  if face.normals is some(values) { skin.normals[triangles.size] = values }
  triangles.push(face.triangle)
}

fn back_of(front: Painted, edit opposites: Opposites) -> Painted {
  claim if succeeds { is_back(result, front) }
  claim if fails LongNormal { normal } {
    opposite(normal) is none and has_normal(front.normals, normal)
  }

  var back = front
  swap(edit back.triangle.b, edit back.triangle.c)
  if edit back.textures is some(trio) { swap(edit trio.b, edit trio.c) }
  if edit back.normals is some(trio) {
    trio = Trio { a: opposites.of(trio.a), b: opposites.of(trio.c), c: opposites.of(trio.b) }
  }

  back
}

// Several corners have each normal, so its opposite is worked out once, and they share the text.
type Opposites { known: Map<Normal, Normal> = Map() }
  claim every normal, other in @known { are_opposite(normal, other) }

fn Opposites.of(edit self, normal: Normal) -> Normal {
  claim if succeeds { are_opposite(normal, result) }

  if @known.get(normal) is some(found) { return found }
  made = opposite(normal) else fail LongNormal { normal }
  @known[normal] = made
  made
}
