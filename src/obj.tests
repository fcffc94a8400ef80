const three_vertices = "v 0 0 0\nv 4 0 0\nv 0 4 -1\n"

fn rewritten(text: Str) -> Text { format(parse(text).model).utf8_lossy() }

test "a plain file is written back as it was" {
  text = "mtllib ruins.mtl\n{three_vertices}f 1 2 3\nusemtl Material #25\nf 3 2 1\n"
    + "usemtl moss\nf 2 3 1\nusemtl Material #25\nf 1 1 2\nusemtl\nf 3 1 2\n"
  expect rewritten(text) == text
  expect parse(text).model.triangles.map(triangle => triangle.material) == [0, 1, 2, 1, 0]
  expect parse(text).left_out.is_empty()
}

test "what modeling tools write is understood" {
  text = "\u{feff}# Rock\r\no rock\r\n\r\nv -0.000 0 0 # origin\r\n v\t4.0 0 0 0.5 0.5 1\r\n"
    + "vt 0.5 0.5\nvn 0 0 1\ns off\nf -2/1/1 2//1 3/1\nv 0 +4 -1."
  shape = parse(text, is_shape_only: true)
  expect format(shape.model).utf8_lossy() == "{three_vertices}f 1 2 3\n"
  expect shape.left_out == [:groups, :colors, :texture, :normals, :smoothing]

  in_one_form = text.replace("2//1 3/1", "2/1/1 3/1/1")
  expect rewritten(in_one_form) == "{three_vertices}vt 0.5 0.5\nvn 0 0 1\nf 1/1/1 2/1/1 3/1/1\n"
  expect parse(in_one_form).left_out == [:groups, :colors, :smoothing]
}

test "each face keeps its form, and each number its spelling" {
  text = "{three_vertices}vt .5\nvt 0.50 -0.0000\nvt +2. 1E-005 0\nvn 0 0 1\nvn 0 0 1.0\n"
    + "f 1/1 2/2 3/3\nf 1 2 3\nf 1//1 2//2 3//1\nf 1/3/2 1/1/1 3/2/2\n"
  expect rewritten(text) == text
}

test "only used values are written, once each, in order of first use" {
  text = "vt 9 9\nvt\t1   2 # twice\nvn 1 0 0\nf 1/4/2 2/-1/-1 3/3/+2\nvt 1 2\nvt 0 0\nvn 0 1 0\nvn 7 7 7\n"
  expect rewritten(text + three_vertices)
    == "{three_vertices}vt 0 0\nvt 1 2\nvn 0 1 0\nvn 1 0 0\nf 1/1/1 2/2/2 3/2/1\n"
}

test "a name needn't be UTF-8" {
  text = concat([three_vertices, "usemtl gr", [0xfc], "n\nf 1 2 3\n"])
  expect format(parse(text).model) == text
}

test "any coordinates are read back" (vertices: List<Point>) {
  model = Model { palette: Palette {}, vertices, triangles: [] }
  expect parse(format(model)).model == model
}

type OneOfThree = Int where 0 <= it <= 2

test "any triangles are read back, each with its material's name" (choices: List<[OneOfThree; 4]>) {
  names: List<Name> = [copy "moss".bytes, [], copy "old stone #2".bytes]
  triangles = choices.map(n => Triangle { a: n[0], b: n[1], c: n[2], material: n[3] })
  model = Model { ..parse(three_vertices).model, palette: Palette { materials: names }, triangles }
  again = parse(format(model)).model
  expect again.triangles.map(t => (t.corners(), again.palette.materials[t.material]))
    == triangles.map(t => (t.corners(), names[t.material]))
}

fn expect_refused(line: Str, expected: Problem) {
  _ = parse("{three_vertices}{line}") catch e {
    expect e == BadLine { line_number: 4, problem: expected }
    return
  }

  panic("the line was accepted")
}

test "a bad line is refused with its number" {
  for line in ["v", "v 1 2", "v 1 2 3 4"] { expect_refused(line, :bad_vertex) }
  for number in ["1.5", "1e3", "1.0e3", "nan", "9223372036854775808"] {
    expect_refused("v 0 0 {number}", :bad_coordinate)
  }

  for line in ["f 1 2", "f 1 2 3 1"] { expect_refused(line, :not_a_triangle) }
  for corner in ["0", "4", "-4", "x", "/1", "-9223372036854775808"] {
    expect_refused("f 1 2 {corner}", :no_such_vertex)
  }

  expect_refused("usemtl stone\rf 1 2 3", :bad_line_end)
  for line in ["l 1 2", "solid rock"] { expect_refused(line, :unknown_statement) }
}

test "a bad value or corner is refused with its line's number, unless only the shape is read" {
  (line, problem) = each(
    ("vt", Problem.bad_texture),
    ("vt 1 2 3 4", :bad_texture),
    ("vn 1 2", :bad_normal),
    ("vn 1 2 3 4", :bad_normal),
    ("vt 0 nan", :bad_number),
    ("vn 0 0 1e100", :bad_number),
    ("vn 0 0 -1.#IND00", :bad_number),
    ("f 1/ 2/ 3/", :bad_corner),
    ("f 1// 2// 3//", :bad_corner),
    ("f 1/1/ 2/1/ 3/1/", :bad_corner),
    ("f 1/1/1 2/1/1 3/1/1/1", :bad_corner),
    ("f 1 2 3/1", :mixed_corners),
    ("f 1/1/1 2/1 3/1/1", :mixed_corners),
    ("f 1//1 2/1/1 3/1/1", :mixed_corners),
    ("f 1/1 2/2 3/3", :no_such_texture),
    ("f 1/0 2/1 3/1", :no_such_texture),
    ("f 1/1 2/-1 3/1", :no_such_texture),
    ("f 1/1/1 2/1/1 3/2/2", :no_such_normal),
    ("f 1/1#x 2/1 3/1", :no_such_texture),
    ("f 1//x 2//1 3//1", :no_such_normal),
  )
  text = "{three_vertices}{line}\nvt 0\nvt 1\nvn 0 0 1\n"
  expect parse(text, is_shape_only: true).model.skin == Skin {}
  expect_refused(text.trim_prefix(three_vertices), problem)
}

test "what older Windows tools write for a non-number is refused" {
  word = each("1.#QNAN0", "-1.#IND00", "1.#INF00")
  expect_refused("vt {word} 0.75", :bad_number)
  expect_refused("vn 0 0 {word}", :bad_number)
  expect_refused("v 0 9 {word}", :bad_coordinate)
  expect_refused("f 1 2 3#top", :no_such_vertex)
}

const suffix_characters = "#0.1eQN-;!%"

test "whatever is stuck to a number, its line is refused or comes back with every number" (
  kind: u8,
  field: OneOfThree,
  suffix: [u8?; 3],
  comment: Bool,
) {
  keyword = ["v", "vt", "vn", "f"][kind % 4]
  var words: List<Text> = ["1", "2", "3"]
  for code in suffix.filter_map(code => code) {
    words[field].push(suffix_characters[code % suffix_characters.size])
  }

  line = "{keyword} {words.join(" ")}{if comment { "\t#4 5" } else { "" }}"
  text = "{line}\n{three_vertices}vt 0\nvn 0 0 1\nf 1/1/1 2/1/1 3/1/1\n"
  again = rewritten(text) catch e {
    expect e.line_number == 1 and words != ["1", "2", "3"]
    return
  }

  kept = again.lines().first_where(other => other.starts_with("{keyword} ")) else panic("it's lost")
  expect kept.words().list()[1..].map(word => word.to_float()) == words.map(word => word.to_float())
}
