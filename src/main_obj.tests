// What `pack` says about an OBJ's text: what it refuses, leaves out or warns of.
import server/scenarios { read_file, read_file_bytes, run_command }
import ./conversions { pack_obj }
import ./main { packed_tent, says, tent, with_files, with_tent }
import ./obj
import ./shapes { ground, painted, torus }

const cut_warning = "warning: the last line has no line break, so the model may be cut short"

test "pack says what it refuses or leaves out" with scenarios {
  with_tent(() => {
    expect run_command("pack - out", input: "\nv 1 2")
      == says("line 2: a vertex needs three coordinates", 1)
    expect run_command("pack - out", input: "v 1 2 3") == says("the model has no triangles", 1)
    expect read_file("out") is none
    expect run_command("pack - out --shape-only", input: "vt 0 0\nvn 0 0 1\n{tent}").stderr
      .starts_with("pmesh: warning: left out texture coordinates, normals\n")
    expect read_file_bytes("out") == packed_tent()
    expect run_command("pack - other", input: "vt 0 0\nvn 0 0 1\ns 1\n{tent}").stderr
      .starts_with("pmesh: warning: left out smoothing groups\n")
    expect read_file_bytes("other") == packed_tent()
    expect run_command(
      "pack - bad",
      input: "v 0 0 0\nv 9 0 0\nv 0 9 0\nvt 0 0\nvt 1 0\nf 1/1 2/2 3/3\n",
    ) == says("line 6: a face names a texture coordinate that doesn't exist", 1)
  })
}

test "a face with four corners is refused with its line" with scenarios {
  with_files([], () => {
    quad = "v 0 0 0\nv 9 0 0\nv 9 9 0\nv 0 9 0\nf 1 2 3 4\n"
    expect run_command("pack - quad.pmesh", input: quad)
      == says("line 5: {obj.Problem.not_a_triangle.message}", 1)
  })
}

test "a non-number is refused with its line, unless it's left out" with scenarios {
  with_files([], () => {
    textured = "v 0 0 0\nv 9 0 0\nv 0 9 0\nvt 0 0\nvt 1 0\nvt 1.#QNAN0 0.75\nf 1/1 2/2 3/3\n"
    expect run_command("pack - bad.pmesh", input: textured)
      == says("line 6: {obj.Problem.bad_number.message}", 1)
    shaded = "vn 0 0 -1.#IND00\nv 0 0 0 #origin\nv 9 0 0\nv 0 9 1.#INF00\nf 1//1 2//1 3//1\n"
    expect run_command("pack - bad.pmesh --shape-only", input: shaded)
      == says("line 4: {obj.Problem.bad_coordinate.message}", 1)
    expect read_file("bad.pmesh") is none
  })
}

test "an OBJ that's cut inside its last line is packed with a warning" with scenarios {
  with_tent(() => {
    packed = says("{cut_warning}\npmesh: packed 2 levels, from 2 to 4 triangles, in 68 bytes")
    expect run_command("pack - out", input: tent.trim_end()) == packed
    expect read_file_bytes("out") == packed_tent()

    cut = obj.format(torus(4, 0)) + "f 1 2 16\n".bytes
    expect run_command("pack - out", input: cut[..cut.size - 2]).stderr.contains(cut_warning)
    expect run_command("pack - out", input: "{tent}f 1 2")
      == says("line 11: {obj.Problem.not_a_triangle.message}", 1)
  })
}

test "an OBJ that's cut at any byte is refused, or gets a warning just if the cut is inside a line" {
  model =
    each(ground(3, 5, moss_from: 2), painted(ground(2, 5, moss_from: 2), _ => 0, _ => :smooth))
  text = concat([obj.format(model), "\n# The end\n"]).replace("\n", each("\n", "\r\n"))
  is_shape_only = each(false, true)
  for size in 1..=text.size {
    packed = pack_obj(text[..size], is_shape_only) catch _ {
      expect size < text.size
      continue
    }

    expect packed.messages.has(cut_warning) == (text[size - 1] != '\n')
  }
}
