// Models for the other tests.
import random
import ./model { MaterialId, Model, Name, Palette, Point, Triangle, TriangleId, VertexId }
import ./skin { Trio }
import ./values { Normal, Texture }

pub fn stone_and_moss() -> Palette {
  Palette {
    libraries: [copy "ruins.mtl".bytes],
    materials: [copy "stone".bytes, copy "moss".bytes],
  }
}

pub fn names(texts: [Str]) -> List<Name> { texts.map(text => copy text.bytes) }

// Adds a quad as two triangles. The diagonal and the corner that comes first are random.
fn add_quad(
  edit triangles: List<Triangle>,
  corners: [VertexId; 4],
  material: MaterialId,
  edit rng: random.Rng,
) {
  start = rng.below(4)
  (a, b) = (corners[start], corners[(start + 1) % 4])
  (c, d) = (corners[(start + 2) % 4], corners[(start + 3) % 4])
  triangles.extend([Triangle { a, b, c, material }, Triangle { a, b: c, c: d, material }])
}

// Few enough cells to a side that a test can look at every step.
pub type Cells = Int where 3 <= it <= 6

// An open square of ground with `cells` cells to a side, 10 units each. The vertices are listed row
// by row. It's stone in the columns before `moss_from`, and moss from there on.
pub fn ground(cells: Size, roughness: Size, moss_from: Size, seed: u64 = 1) -> Model {
  var rng = random.new(seed), vertices = List<Point>(), triangles = List<Triangle>()
  for row in 0..=cells {
    for column in 0..=cells {
      at = vertices.size
      vertices.push(Point { x: 10 * column, y: 10 * row, z: rng.below(roughness + 1) })
      if row == cells or column == cells { continue }
      material = if column < moss_from { 0 } else { 1 }
      add_quad(edit triangles, [at, at + 1, at + cells + 2, at + cells + 1], material, edit rng)
    }
  }

  Model { palette: stone_and_moss(), vertices, triangles }
}

// A closed stone: a square of ground, and an underside that shares its border.
pub fn slate(cells: Size, roughness: Size, thickness: Size, seed: u64 = 1) -> Model {
  top = ground(cells, roughness, cells, seed)
  var model = copy top, below = List<VertexId>()
  for at, point in top.vertices {
    is_inner = 0 < at / (cells + 1) < cells and 0 < at % (cells + 1) < cells
    below.push(if is_inner { model.vertices.size } else { at })
    if is_inner {
      model.vertices.push(Point { ..point, z: point.z - thickness })
    }
  }

  for t in top.triangles {
    model.triangles.push(Triangle { a: below[t.a], b: below[t.c], c: below[t.b] })
  }

  model
}

// A closed stone box, cut into cells at these coordinates along each axis.
pub fn block(cuts: [List<Int>; 3], seed: u64 = 1) -> Model {
  var rng = random.new(seed), ids = Map<Point, VertexId>(), triangles = List<Triangle>()
  for axis in 0..3 {
    (across, up) = ((axis + 1) % 3, (axis + 2) % 3)
    for is_far in [false, true] {
      for i in 1..cuts[across].size {
        for j in 1..cuts[up].size {
          var quad = [VertexId(0); 4]
          for corner, (column, row) in [(i - 1, j - 1), (i, j - 1), (i, j), (i - 1, j)] {
            var at = [0; 3]
            at[axis] = cuts[axis][if is_far { cuts[axis].size - 1 } else { 0 }]
            at[across] = cuts[across][column]
            at[up] = cuts[up][row]
            quad[corner] = ids.get_or_insert(Point { x: at[0], y: at[1], z: at[2] }, ids.size)
          }

          if not is_far { quad.reverse() }
          add_quad(edit triangles, quad, 0, edit rng)
        }
      }
    }
  }

  Model { palette: stone_and_moss(), vertices: ids.keys(), triangles }
}

// A closed stone ring, with `cells` cells each way around.
pub fn torus(cells: Size, roughness: Size, seed: u64 = 1) -> Model {
  var rng = random.new(seed), vertices = List<Point>(), triangles = List<Triangle>()
  step = (360.0 / F64(cells)).to_radians()
  for row in 0..cells {
    for column in 0..cells {
      thickness = F64(400 + rng.below(roughness + 1))
      radius = 1000.0 + thickness * (step * F64(row)).cos()
      vertices.push(Point {
        x: rounded(radius * (step * F64(column)).cos()),
        y: rounded(radius * (step * F64(column)).sin()),
        z: rounded(thickness * (step * F64(row)).sin()),
      })

      (near, far, next) = (row * cells, (row + 1) % cells * cells, (column + 1) % cells)
      add_quad(edit triangles, [near + column, near + next, far + next, far + column], 0, edit rng)
    }
  }

  Model { palette: stone_and_moss(), vertices, triangles }
}

// An open stone cone with a rough rim, which is level at height 0. Its tip is the last vertex.
pub fn roof(sides: Size, height: Int, roughness: Size, seed: u64 = 1) -> Model {
  var rng = random.new(seed), vertices = List<Point>(), triangles = List<Triangle>()
  for at in 0..sides {
    angle = (360.0 * F64(at) / F64(sides)).to_radians()
    radius = F64(100_000 + rng.below(roughness + 1))
    (x, y) = (rounded(radius * angle.cos()), rounded(radius * angle.sin()))
    vertices.push(Point { x, y, z: 0 })
    triangles.push(Triangle { a: sides, b: at, c: (at + 1) % sides })
  }

  vertices.push(Point { x: 0, y: 0, z: height })
  Model { palette: stone_and_moss(), vertices, triangles }
}

// A roof that's closed from below by a second cone. With both tips on one side, it's a shell.
pub fn lens(sides: Size, top: Int, bottom: Int, roughness: Size, seed: u64 = 1) -> Model {
  var model = roof(sides, top, roughness, seed)
  model.vertices.push(Point { x: 0, y: 0, z: bottom })
  for at in 0..sides {
    model.triangles.push(Triangle { a: sides + 1, b: (at + 1) % sides, c: at })
  }

  model
}

fn rounded(number: F64) -> Int { number.round().to_int() else panic("the shapes are small") }

pub type FewVertices = Int where 0 <= it < 8
pub data Scrap { a: FewVertices, b: FewVertices, c: FewVertices, is_mossy: Bool }

// Any triangle on the first few vertices, so that scraps often touch, repeat or have no area.
pub fn Scrap.triangle(self) -> Triangle {
  Triangle { a: @a, b: @b, c: @c, material: if @is_mossy { 1 } else { 0 } }
}

pub fn texture(text: Str) -> Texture { Texture.from_text(text.bytes) else panic("a bad vt") }
pub fn normal(text: Str) -> Normal { Normal.from_text(text.bytes) else panic("a bad vn") }

pub type Shading = smooth | flat | unshaded

// Gives a model texture coordinates and normals. Each chart is the view from above, moved to its
// own part of the texture, and the odd ones are mirrored. A triangle with no chart is untextured.
pub fn painted(
  take model: Model,
  chart_of: fn(TriangleId) -> Int?,
  shading_of: fn(TriangleId) -> Shading,
) -> Model {
  var skin = copy model.skin
  for id, triangle in model.triangles {
    if chart_of(id) is some(chart) {
      made = triangle.corners().map(vertex => {
        Point { x, y, .. } = model.vertices[vertex]
        texture("{if chart % 2 == 0 { x } else { -x }}e-4 {y + 5000 * chart}e-4")
      })

      skin.textures[id] = Trio { a: made[0], b: made[1], c: made[2] }
    }

    shading = shading_of(id)
    if shading is :unshaded { continue }
    normals = triangle.corners()
      .map(vertex => normal(if shading is :flat { "0 -0.{id} 1" } else { "0.{vertex} 0 1" }))
    skin.normals[id] = Trio { a: normals[0], b: normals[1], c: normals[2] }
  }

  Model { ..model, skin }
}
