// What it means for a model to have its backs. Only claims use this.
part of backs

// Where a triangle comes, once those before it have their backs.
spec fn TwoSided.place(self, triangles: [Triangle], id: TriangleId) -> Int {
  opaque
  id + @count(materials_of(triangles[..min(id, triangles.size)]))
}

// Rules 9 and 10: `backed` has the model's triangles in order, each two-sided one is followed by
// its back, and there's no place for any other.
pub spec fn has_backs(backed: Model, model: Model, two_sided: TwoSided) -> Bool {
  backed.palette == model.palette
    and backed.vertices == model.vertices
    and are_backed(backed.triangles, backed.skin, model, model.triangles.size, two_sided)
}

spec fn are_backed(
  triangles: [Triangle],
  skin: Skin,
  model: Model,
  count: Size,
  two_sided: TwoSided,
) -> Bool {
  triangles.size == two_sided.place(model.triangles, count) and every id in 0..count {
    at = two_sided.place(model.triangles, id)
    painted_at(model.triangles, model.skin, id) is some(front)
      and painted_at(triangles, skin, at) == front
      and if two_sided.has(front.triangle) {
        painted_at(triangles, skin, at + 1) is some(back) and is_back(back, front)
      }
  }
}

spec fn painted_at(triangles: [Triangle], skin: Skin, at: Int) -> Painted? {
  id = try Size.of(at)
  Painted {
    triangle: try triangles.get(id),
    textures: skin.textures.get(id),
    normals: skin.normals.get(id),
  }
}

spec fn has_normal(normals: Trio<Normal>?, normal: Normal) -> Bool {
  normals is some(trio) and (trio.a == normal or trio.b == normal or trio.c == normal)
}

spec fn is_back(back: Painted, front: Painted) -> Bool {
  opaque
  Triangle { a, b, c, material } = front.triangle
  back.triangle == Triangle { a, b: c, c: b, material }
    and back.textures == front.textures.map(trio => Trio { a: trio.a, b: trio.c, c: trio.b })
    and (back.normals is none) == (front.normals is none)
    and if front.normals is some(ahead) and back.normals is some(behind) {
      are_opposite(ahead.a, behind.a)
        and are_opposite(ahead.b, behind.c)
        and are_opposite(ahead.c, behind.b)
    }
}

// Wherever the vertices are, a back covers just what its front does, and is seen from the other
// side.
pub proof fn back_faces_away(model: Model, back: Painted, front: Painted) {
  require is_back(back, front)
  claim every vertex: VertexId { back.triangle.has(vertex) == front.triangle.has(vertex) }
  claim if face_in(model, front.triangle) is some(ahead) {
    Exact { x, y, z } = geometry.normal(ahead)
    face_in(model, back.triangle) is some(behind)
      and geometry.normal(behind) == Exact { x: -x, y: -y, z: -z }
  }
}

pub proof fn one_sided_model_has_backs(model: Model, two_sided: TwoSided) {
  require two_sided.count(materials_of(model.triangles)) == 0
  claim has_backs(model, model, two_sided)
}
