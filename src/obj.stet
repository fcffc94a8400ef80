// Reads and writes the part of Wavefront OBJ that describes triangles and how they look.
import ./model { MaterialId, Model, Name, Palette, Point, Triangle, TriangleId, is_one_line }
import ./skin { Layer, Skin, Trio }
import ./values { Normal, Texture, Value, parse_number }

pub table Problem   | message: Str {
  bad_line_end      | "lines have to end with LF or CR LF"
  bad_vertex        | "a vertex needs three coordinates"
  bad_coordinate    | "a coordinate has to be a whole number that fits in 64 bits"
  not_a_triangle    | "a face needs exactly three corners, so triangulate the model first"
  no_such_vertex    | "a face names a vertex that doesn't exist"
  bad_texture       | "a texture coordinate needs one to three numbers"
  bad_normal        | "a normal needs three numbers"
  bad_number        | "expected a decimal of up to 32 characters, with any exponent from -99 to 99"
  bad_corner        | "a corner has to be V, V/T, V//N or V/T/N"
  mixed_corners     | "a face's corners all need the same form"
  no_such_texture   | "a face names a texture coordinate that doesn't exist"
  no_such_normal    | "a face names a normal that doesn't exist"
  unknown_statement | "this isn't part of an OBJ triangle model"
}

pub data BadLine { line_number: Int, problem: Problem }

// What a file may have that isn't kept.
pub table Extra | label: Str {
  texture       | "texture coordinates"
  normals       | "normals"
  colors        | "vertex colors"
  groups        | "object and group names"
  smoothing     | "smoothing groups"
}

pub data Parsed { model: Model, left_out: List<Extra> }

// How many `v`, `vt` and `vn` lines a file has.
data Totals { vertices: Size, textures: Size, normals: Size }

// The `vt` or the `vn` lines so far, and the ones that each face names, which may be still to come.
data Indexed<T> { values: List<T> = [], positions: Layer<Size> = Map() }

type Parser {
  is_shape_only: Bool,
  vertices: List<Point> = [],
  triangles: List<Triangle> = [],
  textures: Indexed<Texture> = Indexed {},
  normals: Indexed<Normal> = Indexed {},
  libraries: List<Name> = [],
  material_ids: Map<Name, MaterialId> = Map(),
  current_material: Name = [],
  left_out: List<Extra> = [],
}

const byte_order_mark: [u8; 3] = [0xef, 0xbb, 0xbf]

// With `is_shape_only`, texture coordinates and normals are left out unread.
pub fn parse(contents: [u8], is_shape_only: Bool = false) -> Parsed {
  claim never panics
  claim if succeeds { result.model.is_valid() }

  text = contents.strip_prefix(byte_order_mark) else contents

  // A face may come before the lines that it names, so those are counted first.
  totals = Totals {
    vertices: count_statements(text, "v"),
    textures: count_statements(text, "vt"),
    normals: count_statements(text, "vn"),
  }

  var parser = Parser { is_shape_only }, line_number = 0
  for line in text.split('\n') {
    invariant parser.is_valid(totals) and parser.is_shape_only == is_shape_only
    invariant parser.vertices.size + statements_in(_rest.remaining(), "v") == totals.vertices
    invariant if not is_shape_only {
      parser.textures.values.size + statements_in(_rest.remaining(), "vt") == totals.textures
        and parser.normals.values.size + statements_in(_rest.remaining(), "vn") == totals.normals
    }

    line_number += 1
    parser.read_line(line, totals) catch problem { fail BadLine { line_number, problem } }
  }

  palette = Palette { libraries: parser.libraries, materials: parser.material_ids.keys() }
  skin = if is_shape_only {
    Skin {}
  } else {
    Skin { textures: parser.textures.layer(), normals: parser.normals.layer() }
  }

  Parsed {
    model: Model { palette, vertices: parser.vertices, triangles: parser.triangles, skin },
    left_out: parser.left_out,
  }
}

spec fn statements_in(lines: [[u8]], keyword: Str) -> Int {
  lines.count(line => is_statement(line, keyword))
}

fn count_statements(text: [u8], keyword: Str) -> Size {
  claim never panics
  claim result == statements_in(text.parts('\n'), keyword)

  var count: Size = 0
  for line in text.split('\n') {
    invariant count + statements_in(_rest.remaining(), keyword)
      == statements_in(text.parts('\n'), keyword)

    if is_statement(line, keyword) { count += 1 }
  }

  count
}

fn is_statement(line: [u8], keyword: Str) -> Bool {
  claim never panics
  claim terminates

  line.trim().words().first() is some(first) and first == keyword
}

spec fn Indexed.is_valid<T>(self, triangle_count: Int, total: Int) -> Bool {
  every id, named in @positions {
    id < triangle_count and named.a < total and named.b < total and named.c < total
  }
}

fn Indexed.layer<T: Copy>(self) -> Layer<T> {
  proved require every _, named in @positions {
    named.a < @values.size and named.b < @values.size and named.c < @values.size
  }

  claim never panics
  claim every id, _ in result { @positions.has(id) }

  var layer: Layer<T> = Map()
  for id, named in @positions {
    layer[id] = Trio { a: @values[named.a], b: @values[named.b], c: @values[named.c] }
  }

  layer
}

// Whether what's been read will make a valid model, once the rest of the lines have come.
spec fn Parser.is_valid(self, totals: Totals) -> Bool {
  every triangle in @triangles {
    triangle.a < totals.vertices
      and triangle.b < totals.vertices
      and triangle.c < totals.vertices
      and triangle.material < @material_ids.size
  }
    and @textures.is_valid(@triangles.size, totals.textures)
    and @normals.is_valid(@triangles.size, totals.normals)
    and (every name, id in @material_ids { is_one_line(name) and id < @material_ids.size })
    and (every name in @libraries { is_one_line(name) })
    and is_one_line(@current_material)
}

spec fn Parser.is_within(self, totals: Totals) -> Bool {
  @vertices.size <= totals.vertices
    and if not @is_shape_only {
      @textures.values.size <= totals.textures and @normals.values.size <= totals.normals
    }
}

fn Parser.read_line(edit self, untrimmed: [u8], totals: Totals) {
  proved require @is_valid(totals) and @is_within(totals)
  proved require not untrimmed.has('\n')
  claim never panics
  claim @is_shape_only == old @is_shape_only
  claim if succeeds { @is_valid(totals) }
  claim if succeeds {
    @vertices.size == old @vertices.size + Int(is_statement(untrimmed, "v"))
  }

  claim if succeeds and not @is_shape_only {
    @textures.values.size == old @textures.values.size + Int(is_statement(untrimmed, "vt"))
      and @normals.values.size == old @normals.values.size + Int(is_statement(untrimmed, "vn"))
  }

  line = untrimmed.trim()
  if line.has('\r') { fail Problem.bad_line_end }
  keyword = line.words().first() else return
  if keyword.starts_with("#") { return }

  // A name runs to the end of its line, since some tools write names such as "Material #25".
  rest = line[keyword.size..].trim()
  prove is_one_line(rest)
  match keyword {
    "v" => @read_vertex(fields(rest))
    "f" => @read_face(fields(rest), totals)
    "usemtl" => @current_material = rest
    "mtllib" => @libraries.push(rest)
    "vt" if @is_shape_only => @leave_out(:texture)
    "vn" if @is_shape_only => @leave_out(:normals)
    "vt" => @textures.values.push(parse_value(fields(rest), :bad_texture))
    "vn" => @normals.values.push(parse_value(fields(rest), :bad_normal))
    "o" | "g" => @leave_out(:groups)
    "s" => @leave_out(:smoothing)
    else => fail Problem.unknown_statement
  }
}

fn Parser.leave_out(edit self, extra: Extra) { _ = @left_out.push_unique(extra) }

// A comment begins only at the start of a word, since some tools write an infinity as 1.#INF00.
fn fields(text: [u8]) -> List<[u8]> {
  var words = text.words().list()
  if words.find_where(word => word.starts_with("#")) is some(comment) { words.truncate(comment) }
  words
}

fn Parser.read_vertex(edit self, numbers: [[u8]]) {
  match numbers.size {
    3 => {}
    6 => @leave_out(:colors)
    else => fail Problem.bad_vertex
  }

  @vertices.push(Point {
    x: parse_coordinate(numbers[0]),
    y: parse_coordinate(numbers[1]),
    z: parse_coordinate(numbers[2]),
  })
}

// Modeling tools write 12 as 12.000000.
fn parse_coordinate(word: [u8]) -> Int {
  (whole, fraction) = word.cut('.')
  if fraction is some(digits) and digits.any(digit => digit != '0') { fail Problem.bad_coordinate }
  whole.to_int() else fail Problem.bad_coordinate
}

fn parse_value<fewest>(numbers: [[u8]], if_miscounted: Problem) -> Value<fewest> {
  claim never panics

  var text = List<u8>()
  for number in numbers {
    if parse_number(number) is none { fail Problem.bad_number }
    if not text.is_empty() { text.push(' ') }
    text.extend(number)
  }

  Value<fewest>.from_text(text) else fail if_miscounted
}

fn Parser.read_face(edit self, corners: [[u8]], totals: Totals) {
  proved require @is_valid(totals) and @is_within(totals)

  if corners.size != 3 { fail Problem.not_a_triangle }
  vertices = Trio { a: corners[0].cut('/').0, b: corners[1].cut('/').0, c: corners[2].cut('/').0 }
  Trio { a, b, c } =
    parse_positions(vertices, @vertices.size, totals.vertices) else fail Problem.no_such_vertex
  if not @is_shape_only {
    (textures, normals) = split_corners(corners)
    @textures.read_face(@triangles.size, textures, totals.textures, :no_such_texture)
    @normals.read_face(@triangles.size, normals, totals.normals, :no_such_normal)
  }

  next_id = @material_ids.size
  material = @material_ids.get_or_insert(@current_material, next_id)
  @triangles.push(Triangle { a, b, c, material })
}

// Returns the T's of a face's corners, and their N's.
fn split_corners(corners: [[u8]]) -> (Trio<[u8]>, Trio<[u8]>) {
  proved require corners.size == 3
  claim never panics

  (a, b, c) = (split_corner(corners[0]), split_corner(corners[1]), split_corner(corners[2]))
  (Trio { a: a.0, b: b.0, c: c.0 }, Trio { a: a.1, b: b.1, c: c.1 })
}

// Returns the T and the N of V, V/T, V//N or V/T/N. One that isn't there is empty.
fn split_corner(corner: [u8]) -> ([u8], [u8]) {
  rest = corner.cut('/').1 else return ("".bytes, "".bytes)
  (texture, after_texture) = rest.cut('/')
  normal = after_texture else "".bytes
  if corner.ends_with("/") or normal.has('/') { fail Problem.bad_corner }
  (texture, normal)
}

fn Indexed.read_face<T>(
  edit self,
  id: TriangleId,
  words: Trio<[u8]>,
  total: Size,
  if_missing: Problem,
) {
  proved require @is_valid(id, total) and @values.size <= total
  claim never panics
  claim @is_valid(id + 1, total) and @values.size == old @values.size

  is_absent = words.a.is_empty()
  if words.b.is_empty() != is_absent or words.c.is_empty() != is_absent {
    fail Problem.mixed_corners
  }

  if not is_absent {
    @positions[id] = parse_positions(words, @values.size, total) else fail if_missing
  }
}

fn parse_positions(words: Trio<[u8]>, so_far: Size, total: Size) -> Trio<Size>? {
  Trio {
    a: try parse_position(words.a, so_far, total),
    b: try parse_position(words.b, so_far, total),
    c: try parse_position(words.c, so_far, total),
  }
}

// The lines of each kind count from 1, and -1 is the latest one.
fn parse_position(word: [u8], so_far: Size, total: Size) -> Size? {
  number = try word.to_int()
  if 1 <= number <= total { return number - 1 }
  if -so_far <= number <= -1 { return so_far + number }
  none
}

pub fn format(model: Model) -> List<u8> {
  proved require model.is_valid()
  claim never panics

  var out = List<u8>()
  for library in model.palette.libraries { put_named(edit out, "mtllib", library) }
  for point in model.vertices { out.extend("v {point.x} {point.y} {point.z}\n") }
  textures = put_value_lines(edit out, "vt", model.skin.textures, model.triangles.size)
  normals = put_value_lines(edit out, "vn", model.skin.normals, model.triangles.size)

  var current_material: [u8] = []
  for id, triangle in model.triangles {
    material = model.palette.materials[triangle.material][..]
    if material != current_material { put_named(edit out, "usemtl", material) }
    current_material = material
    put_face(edit out, triangle, textures.get(id), normals.get(id))
  }

  out
}

// Lists each value once, in order of first use. Returns where each corner's value is in the list.
fn put_value_lines<fewest>(
  edit out: List<u8>,
  keyword: Str,
  layer: Layer<Value<fewest>>,
  triangle_count: Size,
) -> Layer<Size> {
  claim never panics
  claim terminates

  var listed = Map<Value<fewest>, Size>(), positions: Layer<Size> = Map()
  for id in 0..triangle_count {
    values = layer.get(id) else continue
    positions[id] = Trio {
      a: listed.get_or_insert(values.a, listed.size),
      b: listed.get_or_insert(values.b, listed.size),
      c: listed.get_or_insert(values.c, listed.size),
    }
  }

  for value, _ in listed { put_named(edit out, keyword, value.text.value) }
  positions
}

fn put_face(edit out: List<u8>, triangle: Triangle, textures: Trio<Size>?, normals: Trio<Size>?) {
  if textures is none and normals is none {
    out.extend("f {triangle.a + 1} {triangle.b + 1} {triangle.c + 1}\n")
    return
  }

  out.push('f')
  for corner, vertex in triangle.corners() {
    out.extend(" {vertex + 1}/")
    if textures is some(positions) { out.extend("{positions.at(corner) + 1}") }
    if normals is some(positions) { out.extend("/{positions.at(corner) + 1}") }
  }

  out.push('\n')
}

fn put_named(edit out: List<u8>, keyword: Str, name: [u8]) {
  out.extend(keyword)
  if not name.is_empty() { out.push(' ') }
  out.extend(name)
  out.push('\n')
}
