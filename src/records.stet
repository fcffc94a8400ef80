// The bytes of one level: the coarse model, or a group of splits. FORMAT.md has the layout.
//
// Lists grow as their items are read, so a false count can't make a reader allocate much.
import cursor { Cursor }
import leb128
import ./mesh { Mesh, Split, Wing, offset_between, shifted }
import ./model { Name, Palette, Point, Triangle }

pub data Malformed {}

const origin = Point { x: 0, y: 0, z: 0 }

// Each of a split's two wings has one of three corners.
const corner_pairs = 9

pub fn encode_coarse(palette: Palette, mesh: Mesh) -> List<u8> {
  var out = List<u8>()
  put_names(edit out, palette.libraries)
  put_names(edit out, palette.materials)

  put_count(edit out, mesh.vertices.size)
  var last_vertex: Size = 0, last_point = origin
  for entry in mesh.vertices.entry_list().sorted_by(vertex => vertex.key) {
    put_id(edit out, entry.key, last_vertex)
    put_offset(edit out, offset_between(last_point, entry.value))
    (last_vertex, last_point) = (entry.key, entry.value)
  }

  put_count(edit out, mesh.triangles.size)
  var last_triangle: Size = 0
  for entry in mesh.triangles.entry_list().sorted_by(triangle => triangle.key) {
    put_id(edit out, entry.key, last_triangle)
    put_triangle(edit out, entry.value)
    last_triangle = entry.key
  }

  out
}

pub fn decode_coarse(bytes: [u8]) -> (Palette, Mesh) {
  claim if succeeds { result.1.is_valid(result.0) }

  var input = cursor.new(bytes), mesh = Mesh { vertices: Map(), triangles: Map() }
  libraries = read_names(edit input)
  materials = read_names(edit input)

  var vertex: Size = 0, point = origin
  for _ in 0..input.varint_size() {
    vertex = read_id(edit input, vertex)
    point = shifted(point, read_offset(edit input))
    if mesh.vertices.has(vertex) { fail Malformed {} }
    mesh.vertices[vertex] = point
  }

  var id: Size = 0
  for _ in 0..input.varint_size() {
    id = read_id(edit input, id)
    triangle = read_triangle(edit input)
    if mesh.triangles.has(id) or triangle.material >= materials.size { fail Malformed {} }
    if not triangle.corners().all(corner => mesh.vertices.has(corner)) { fail Malformed {} }
    mesh.triangles[id] = triangle
  }

  if not input.is_at_end() { fail Malformed {} }
  (Palette { libraries, materials }, mesh)
}

pub fn encode_splits(splits: [Split]) -> List<u8> {
  var out = List<u8>()
  for split in splits {
    put_count(edit out, split.vertex)
    put_id(edit out, split.parent, split.vertex)
    put_offset(edit out, split.offset)
    shape = (split.moved.size - 1) * corner_pairs + 3 * split.first.corner + split.last.corner
    put_count(edit out, shape)

    put_count(edit out, split.first.id)
    var previous = split.first.id
    for id in split.moved {
      put_id(edit out, id, previous)
      previous = id
    }

    put_id(edit out, split.last.id, previous)
  }

  out
}

pub fn decode_splits(bytes: [u8]) -> List<Split> {
  var input = cursor.new(bytes), splits = List<Split>()
  while not input.is_at_end() { splits.push(read_split(edit input)) }
  splits
}

fn read_split(edit input: Cursor) -> Split {
  vertex = input.varint_size()
  parent = read_id(edit input, vertex)
  offset = read_offset(edit input)
  shape = input.varint_size()

  first = Wing { id: input.varint_size(), corner: shape / 3 % 3 }
  var previous = read_id(edit input, first.id)
  var moved: List<Size> = [previous]
  for _ in 0..shape / corner_pairs {
    previous = read_id(edit input, previous)
    moved.push(previous)
  }

  last = Wing { id: read_id(edit input, previous), corner: shape % 3 }
  Split { vertex, parent, offset, moved, first, last }
}

pub fn put_count(edit out: List<u8>, count: Size) { leb128.put(edit out, u64(count)) }

// Neighbors tend to have close ids, so an id is written as its difference from a related one.
fn put_id(edit out: List<u8>, id: Size, near: Size) { leb128.put_zigzag(edit out, id - near) }

fn read_id(edit input: Cursor, near: Size) -> Size {
  id = input.zigzag_varint().checked_add(near) else fail Malformed {}
  Size.of(id) else fail Malformed {}
}

fn put_offset(edit out: List<u8>, offset: Point) {
  for amount in [offset.x, offset.y, offset.z] { leb128.put_zigzag(edit out, amount) }
}

fn read_offset(edit input: Cursor) -> Point {
  Point { x: input.zigzag_varint(), y: input.zigzag_varint(), z: input.zigzag_varint() }
}

fn put_triangle(edit out: List<u8>, triangle: Triangle) {
  put_count(edit out, triangle.a)
  put_id(edit out, triangle.b, triangle.a)
  put_id(edit out, triangle.c, triangle.a)
  put_count(edit out, triangle.material)
}

fn read_triangle(edit input: Cursor) -> Triangle {
  a = input.varint_size()
  Triangle {
    a,
    b: read_id(edit input, a),
    c: read_id(edit input, a),
    material: input.varint_size(),
  }
}

fn put_names(edit out: List<u8>, names: [Name]) {
  put_count(edit out, names.size)
  for name in names { cursor.put_length_prefixed(edit out, name) }
}

fn read_names(edit input: Cursor) -> List<Name> {
  var names = List<Name>()
  for _ in 0..input.varint_size() {
    name = input.length_prefixed()

    // A line break would let a name add statements of its own to an exported model.
    if name.has('\n') or name.has('\r') { fail Malformed {} }
    names.push(name)
  }

  names
}
