// Reads and writes the part of Wavefront OBJ that describes triangles and their materials.
import ./model { MaterialId, Model, Name, Palette, Point, Triangle, VertexId, is_one_line }

pub table Problem   | message: Str {
  bad_line_end      | "lines have to end with LF or CR LF"
  bad_vertex        | "a vertex needs three coordinates"
  bad_coordinate    | "a coordinate has to be a whole number that fits in 64 bits"
  not_a_triangle    | "a face needs exactly three corners, so triangulate the model first"
  no_such_vertex    | "a face names a vertex that doesn't exist"
  unknown_statement | "this isn't part of an OBJ triangle model"
}

pub data BadLine { line_number: Int, problem: Problem }

// What a file may have that a Model doesn't keep.
pub table Extra | label: Str {
  texture       | "texture coordinates"
  normals       | "normals"
  colors        | "vertex colors"
  groups        | "object and group names"
  smoothing     | "smoothing groups"
}

pub data Parsed { model: Model, left_out: List<Extra> }

type Parser {
  vertices: List<Point> = [],
  triangles: List<Triangle> = [],
  libraries: List<Name> = [],
  material_ids: Map<Name, MaterialId> = Map(),
  current_material: Name = [],
  left_out: List<Extra> = [],
}

const byte_order_mark: [u8; 3] = [0xef, 0xbb, 0xbf]

pub fn parse(contents: [u8]) -> Parsed {
  claim never panics
  claim if succeeds { result.model.is_valid() }

  text = contents.strip_prefix(byte_order_mark) else contents

  // A face may come before its vertices, so those are counted first.
  spec lines = text.parts('\n')
  var vertex_count: Size = 0
  for line in text.split('\n') {
    invariant vertex_count + _rest.remaining().count(is_vertex) == lines.count(is_vertex)

    if is_vertex(line) { vertex_count += 1 }
  }

  var parser = Parser {}, line_number = 0
  for line in text.split('\n') {
    invariant parser.vertices.size + _rest.remaining().count(is_vertex) == vertex_count

    line_number += 1
    parser.read_line(line, vertex_count) catch problem { fail BadLine { line_number, problem } }
  }

  palette = Palette { libraries: parser.libraries, materials: parser.material_ids.keys() }
  Parsed {
    model: Model { palette, vertices: parser.vertices, triangles: parser.triangles },
    left_out: parser.left_out,
  }
}

fn is_vertex(line: [u8]) -> Bool {
  claim never panics
  claim terminates

  line.trim().words().first() is some(keyword) and keyword == "v"
}

// Whether what's been read will make a valid model, once it has this many vertices.
spec fn Parser.is_valid(self, vertex_count: Size) -> Bool {
  every triangle in @triangles {
    triangle.a < vertex_count
      and triangle.b < vertex_count
      and triangle.c < vertex_count
      and triangle.material < @material_ids.size
  }
    and (every name, id in @material_ids { is_one_line(name) and id < @material_ids.size })
    and (every name in @libraries { is_one_line(name) })
    and is_one_line(@current_material)
}

fn Parser.read_line(edit self, untrimmed: [u8], vertex_count: Size) {
  proved require @is_valid(vertex_count) and @vertices.size <= vertex_count
  proved require not untrimmed.has('\n')
  claim never panics
  claim if succeeds { @is_valid(vertex_count) }
  claim if succeeds {
    @vertices.size == old @vertices.size + Int(is_vertex(untrimmed))
  }

  line = untrimmed.trim()
  if line.has('\r') { fail Problem.bad_line_end }
  keyword = line.words().first() else return
  if keyword.starts_with("#") { return }

  // A name runs to the end of its line, since some tools write names such as "Material #25".
  rest = line[keyword.size..].trim()
  prove is_one_line(rest)
  match keyword {
    "v" => @read_vertex(fields(rest))
    "f" => @read_face(fields(rest), vertex_count)
    "usemtl" => @current_material = rest
    "mtllib" => @libraries.push(rest)
    "vt" => @leave_out(:texture)
    "vn" => @leave_out(:normals)
    "o" | "g" => @leave_out(:groups)
    "s" => @leave_out(:smoothing)
    else => fail Problem.unknown_statement
  }
}

fn Parser.leave_out(edit self, extra: Extra) { _ = @left_out.push_unique(extra) }

fn fields(text: [u8]) -> List<[u8]> { text.cut('#').0.words().list() }

fn Parser.read_vertex(edit self, numbers: [[u8]]) {
  match numbers.size {
    3 => {}
    6 => @leave_out(:colors)
    else => fail Problem.bad_vertex
  }

  @vertices.push(Point {
    x: parse_coordinate(numbers[0]),
    y: parse_coordinate(numbers[1]),
    z: parse_coordinate(numbers[2]),
  })
}

// Modeling tools write 12 as 12.000000.
fn parse_coordinate(word: [u8]) -> Int {
  (whole, fraction) = word.cut('.')
  if fraction is some(digits) and digits.any(digit => digit != '0') { fail Problem.bad_coordinate }
  whole.to_int() else fail Problem.bad_coordinate
}

fn Parser.read_face(edit self, corners: [[u8]], vertex_count: Size) {
  if corners.size != 3 { fail Problem.not_a_triangle }
  a = parse_corner(corners[0], @vertices.size, vertex_count)
  b = parse_corner(corners[1], @vertices.size, vertex_count)
  c = parse_corner(corners[2], @vertices.size, vertex_count)
  next_id = @material_ids.size
  material = @material_ids.get_or_insert(@current_material, next_id)
  @triangles.push(Triangle { a, b, c, material })
}

// A corner is VERTEX or VERTEX/TEXTURE/NORMAL. Vertices count from 1, and -1 is the latest one.
fn parse_corner(word: [u8], vertices_so_far: Size, vertex_count: Size) -> VertexId {
  number = word.cut('/').0.to_int() else fail Problem.no_such_vertex
  if 1 <= number <= vertex_count { return number - 1 }
  if -vertices_so_far <= number <= -1 { return vertices_so_far + number }
  fail Problem.no_such_vertex
}

pub fn format(model: Model) -> List<u8> {
  proved require model.is_valid()
  claim never panics

  var out = List<u8>()
  for library in model.palette.libraries { put_named(edit out, "mtllib", library) }
  for point in model.vertices { out.extend("v {point.x} {point.y} {point.z}\n") }

  var current_material: [u8] = []
  for triangle in model.triangles {
    material = model.palette.materials[triangle.material][..]
    if material != current_material { put_named(edit out, "usemtl", material) }
    current_material = material
    out.extend("f {triangle.a + 1} {triangle.b + 1} {triangle.c + 1}\n")
  }

  out
}

fn put_named(edit out: List<u8>, keyword: Str, name: [u8]) {
  out.extend(keyword)
  if not name.is_empty() { out.push(' ') }
  out.extend(name)
  out.push('\n')
}
