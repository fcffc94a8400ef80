// A triangle model as it comes in and goes out.
import ./skin { Skin }

// Each of these is a position in one of the original model's lists.
pub type VertexId = Size
pub type TriangleId = Size
pub type MaterialId = Size

pub data Point { x: Int, y: Int, z: Int }

// Seen from the front, the corners run counterclockwise.
pub data Triangle { a: VertexId, b: VertexId, c: VertexId, material: MaterialId = 0 }

pub type Corner = Int where 0 <= it <= 2

// One corner of one triangle.
pub data CornerId { id: TriangleId, corner: Corner }

pub fn CornerId.next(self) -> CornerId { CornerId { ..self, corner: (@corner + 1) % 3 } }
pub fn CornerId.previous(self) -> CornerId { CornerId { ..self, corner: (@corner + 2) % 3 } }

// Names are kept as bytes, because modeling tools write them in various encodings.
pub type Name = List<u8>

// `libraries` are the files that define the materials. The default material has an empty name.
pub data Palette { libraries: List<Name> = [], materials: List<Name> = [] }

// A line break would let a name add statements of its own to an exported model.
pub spec fn is_one_line(name: [u8]) -> Bool { not name.has('\n') and not name.has('\r') }

pub spec fn Palette.is_valid(self) -> Bool {
  (every name in @libraries { is_one_line(name) })
    and (every name in @materials { is_one_line(name) })
}

pub data Model {
  palette: Palette,
  vertices: List<Point>,
  triangles: List<Triangle>,
  skin: Skin = Skin {},
}

// Whether its names can be written, and every vertex, material and triangle that it names is there.
pub spec fn Model.is_valid(self) -> Bool {
  @palette.is_valid() and @skin.is_within(@triangles.size) and every triangle in @triangles {
    triangle.a < @vertices.size
      and triangle.b < @vertices.size
      and triangle.c < @vertices.size
      and triangle.material < @palette.materials.size
  }
}

pub spec fn materials_of(triangles: [Triangle]) -> List<MaterialId> {
  triangles.map(triangle => triangle.material)
}

pub fn Triangle.corners(self) -> [VertexId; 3] { [@a, @b, @c] }

pub fn Triangle.at(self, corner: Corner) -> VertexId {
  match corner {
    0 => @a
    1 => @b
    2 => @c
  }
}

pub fn Triangle.has(self, vertex: VertexId) -> Bool { @a == vertex or @b == vertex or @c == vertex }

pub fn Triangle.corner_of(self, vertex: VertexId) -> Corner {
  require @has(vertex)

  if @a == vertex { 0 } else if @b == vertex { 1 } else { 2 }
}

// The corner that follows `vertex`, counterclockwise.
pub fn Triangle.next(self, vertex: VertexId) -> VertexId {
  require @has(vertex)

  if @a == vertex { @b } else if @b == vertex { @c } else { @a }
}

pub fn Triangle.previous(self, vertex: VertexId) -> VertexId {
  require @has(vertex)

  if @a == vertex { @c } else if @b == vertex { @a } else { @b }
}

pub fn Triangle.replacing(self, from: VertexId, to: VertexId) -> Triangle {
  Triangle {
    a: if @a == from { to } else { @a },
    b: if @b == from { to } else { @b },
    c: if @c == from { to } else { @c },
    material: @material,
  }
}
