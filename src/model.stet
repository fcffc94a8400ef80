// A triangle model as it comes in and goes out.

// Each of these is a position in one of the original model's lists.
pub type VertexId = Size
pub type TriangleId = Size
pub type MaterialId = Size

pub data Point { x: Int, y: Int, z: Int }

// Seen from the front, the corners run counterclockwise.
pub data Triangle { a: VertexId, b: VertexId, c: VertexId, material: MaterialId = 0 }

// Names are kept as bytes, because modeling tools write them in various encodings.
pub type Name = List<u8>

// `libraries` are the files that define the materials. The default material has an empty name.
pub data Palette { libraries: List<Name> = [], materials: List<Name> = [] }

pub data Model { palette: Palette, vertices: List<Point>, triangles: List<Triangle> }

pub fn Triangle.corners(self) -> [VertexId; 3] { [@a, @b, @c] }
