// These tests run the real main on a simulated machine.
import codec
import server/scenarios {
  CommandResult, check_all_or_nothing, check_concurrent, read_file, read_file_bytes, run_command,
  write_file,
}
import system { FakeDisk }
import ./measures { boundary_sides }
import ./model { Point }
import ./obj
import ./shapes { ground, painted, torus }

const tent = "v 0 0 1\nv 4 0 0\nv 0 5 0\nv -6 0 0\nv 0 -7 0\n"
  + "usemtl cloth\nf 1 2 3\nf 4 1 3\nf 4 5 1\nf 1 5 2\n"

const flat_tent = "v 4 0 0\nv 0 5 0\nv -6 0 0\nv 0 -7 0\nusemtl cloth\nf 3 1 2\nf 3 4 1\n"

// Runs a test's commands on a machine that has tent.obj, and tent.pmesh made from it.
fn with_tent(scene: fn()) {
  scenarios.run(main, autostart: false, files: [("tent.obj", tent)], () => {
    expect run_command("pack tent.obj tent.pmesh")
      == says("packed 2 levels, from 2 to 4 triangles, in 68 bytes")
    scene()
  })
}

fn says(message: Str, exit_code: Int = 0) -> CommandResult {
  CommandResult { exit_code, stderr: "pmesh: {message}\n" }
}

fn packed_tent() -> List<u8> { read_file_bytes("tent.pmesh") else panic("it wasn't packed") }

test "a whole file gives back the original, or what the budget allows" with scenarios {
  with_tent(() => {
    expect run_command("export tent.pmesh out.obj")
      == says("exported 4 of 4 triangles from the first 68 bytes")
    expect read_file("out.obj") == tent
    expect run_command("export tent.pmesh out.obj --budget 3")
      == says("exported 2 of 4 triangles from the first 58 bytes")
    expect run_command("export tent.pmesh out.obj -b 1")
      == says("the coarse model needs a budget of 2", 1)
    expect read_file("out.obj") == flat_tent
  })
}

test "a file that's cut short gives what it holds" with scenarios {
  with_tent(() => {
    exported = "pmesh: exported 2 of 4 triangles from the first 58 bytes\n"
    warning = "pmesh: warning: the file is cut short after level 0\n"
    expect run_command("export - -", input: packed_tent()[..67])
      == CommandResult { stdout: flat_tent, stderr: warning + exported }
    expect run_command("export - - -b 3", input: packed_tent()[..58])
      == CommandResult { stdout: flat_tent, stderr: exported }
    expect run_command("export - -", input: packed_tent()[..57])
      == says("the file has only 57 bytes, and its coarse model needs 58", 1)
    expect run_command("export - -", input: packed_tent()[..9])
      == says("the file ends inside its header", 1)
  })
}

fn damaged_at(position: Size) -> List<u8> {
  var bytes = packed_tent()
  bytes[position] ^= 4
  bytes
}

test "a damaged file exports nothing" with scenarios {
  with_tent(() => {
    expect run_command("export - -", input: damaged_at(9)) == says("the header is damaged", 1)
    expect run_command("export - -", input: damaged_at(40))
      == says("the coarse model is damaged", 1)
    expect run_command("export - -", input: damaged_at(60))
      == says("level 1 is damaged, but --budget 2 still exports", 1)
  })
}

test "levels lists the costs, and fails only for damage" with scenarios {
  table = """
     level  triangles  bytes  total  status
    header                22     22  ok
         0          2     36     58  ok
         1          4     10     68
    """
  with_tent(() => {
    expect run_command("levels tent.pmesh") == CommandResult { stdout: "{table}  ok\n" }
    expect run_command("levels -", input: packed_tent()[..60])
      == CommandResult { stdout: "{table}  missing\n" }
    refusal = says("level 1 is damaged, but --budget 2 still exports", 1)
    expect run_command("levels -", input: damaged_at(60))
      == CommandResult { ..refusal, stdout: "{table}  damaged\n" }
  })
}

test "pack says what it refuses or leaves out" with scenarios {
  with_tent(() => {
    expect run_command("pack - out", input: "\nv 1 2")
      == says("line 2: a vertex needs three coordinates", 1)
    expect run_command("pack - out", input: "v 1 2 3") == says("the model has no triangles", 1)
    expect read_file("out") is none
    expect run_command("pack - out --shape-only", input: "vt 0 0\nvn 0 0 1\n{tent}").stderr
      .starts_with("pmesh: warning: left out texture coordinates, normals\n")
    expect read_file_bytes("out") == packed_tent()
    expect run_command("pack - other", input: "vt 0 0\nvn 0 0 1\ns 1\n{tent}").stderr
      .starts_with("pmesh: warning: left out smoothing groups\n")
    expect read_file_bytes("other") == packed_tent()
    expect run_command(
      "pack - bad",
      input: "v 0 0 0\nv 9 0 0\nv 0 9 0\nvt 0 0\nvt 1 0\nf 1/1 2/2 3/3\n",
    ) == says("line 6: a face names a texture coordinate that doesn't exist", 1)
  })
}

const cut_warning = "warning: the last line has no line break, so the model may be cut short"

test "an OBJ that's cut inside its last line is packed with a warning" with scenarios {
  with_tent(() => {
    packed = says("{cut_warning}\npmesh: packed 2 levels, from 2 to 4 triangles, in 68 bytes")
    expect run_command("pack - out", input: tent.trim_end()) == packed
    expect read_file_bytes("out") == packed_tent()

    cut = obj.format(torus(4, 0)) + "f 1 2 16\n".bytes
    expect run_command("pack - out", input: cut[..cut.size - 2]).stderr.contains(cut_warning)
    expect run_command("pack - out", input: "{tent}f 1 2")
      == says("line 11: {obj.Problem.not_a_triangle.message}", 1)
  })
}

test "an OBJ that's cut at any byte is refused, or gets a warning just if the cut is inside a line" {
  model =
    each(ground(3, 5, moss_from: 2), painted(ground(2, 5, moss_from: 2), _ => 0, _ => :smooth))
  text = concat([obj.format(model), "\n# The end\n"]).replace("\n", each("\n", "\r\n"))
  is_shape_only = each(false, true)
  for size in 1..=text.size {
    packed = pack_obj(text[..size], is_shape_only) catch _ {
      expect size < text.size
      continue
    }

    expect packed.messages.has(cut_warning) == (text[size - 1] != '\n')
  }
}

test "a non-number is refused with its line, unless it's left out" with scenarios {
  scenarios.run(main, autostart: false, () => {
    textured = "v 0 0 0\nv 9 0 0\nv 0 9 0\nvt 0 0\nvt 1 0\nvt 1.#QNAN0 0.75\nf 1/1 2/2 3/3\n"
    expect run_command("pack - bad.pmesh", input: textured)
      == says("line 6: {obj.Problem.bad_number.message}", 1)
    shaded = "vn 0 0 -1.#IND00\nv 0 0 0 #origin\nv 9 0 0\nv 0 9 1.#INF00\nf 1//1 2//1 3//1\n"
    expect run_command("pack - bad.pmesh --shape-only", input: shaded)
      == says("line 4: {obj.Problem.bad_coordinate.message}", 1)
    expect read_file("bad.pmesh") is none
  })
}

test "mistakes in the command line" with scenarios {
  with_tent(() => {
    expect run_command("pack x out") == says("\"x\": no such file or folder", 2)
    expect run_command("pack tent.obj ./tent.obj")
      == says("the output would overwrite the input", 2)
    expect run_command("export tent.obj out") == says("this isn't a pmesh file", 1)
    expect run_command("export tent.pmesh out --budget -1").exit_code == 2
    expect read_file("tent.obj") == tent
  })
}

const rock = "v 0 0 0\nv 9 0 0\nv 0 9 0\nf 1 2 3\n"

test "pack doesn't replace a model, and export doesn't replace a packed file" with scenarios {
  with_tent(() => {
    write_file("rock.obj", rock)
    expect run_command("pack rock.obj tent.obj")
      == says("tent.obj isn't a pmesh file, so pack won't replace it", 2)
    expect read_file("tent.obj") == tent

    packed = packed_tent()
    expect run_command("export - tent.pmesh", input: packed[..60])
      == says("tent.pmesh is a pmesh file, so export won't replace it", 2)
    expect packed_tent() == packed
  })
}

type Start = Int where 0 <= it <= 4

test "whatever the output holds, it's replaced just if that can't lose a model" (
  start: Start,
  rest: List<u8>?,
  is_packing: Bool,
  is_piped: Bool,
) with scenarios {
  held = concat(["PMSH"[..start], rest else []])
  is_packed = held.starts_with("PMSH")
  with_tent(() => {
    (command, from, input, made) = if is_packing {
      ("pack", "tent.obj", copy tent.bytes, packed_tent())
    } else {
      ("export", "tent.pmesh", packed_tent(), copy tent.bytes)
    }

    write_file("delivery", held)
    result = run_command("{command} {if is_piped { "-" } else { from }} delivery", input)
    if held.is_empty() or is_packed == is_packing {
      expect result.exit_code == 0 and read_file_bytes("delivery") == made
    } else {
      expect result.exit_code == 2 and result.stderr.contains("delivery")
      expect read_file_bytes("delivery") == held
    }
  })
}

test "with its files swapped, a command refuses the output before it judges the input"
    with scenarios {
  with_tent(() => {
    expect run_command(each("pack tent.pmesh tent.obj", "export tent.obj tent.pmesh")).exit_code
      == 2
  })
}

test "an output that can't be read is left alone"
    with Fs, Disk, FileInfo, FileControl = FakeDisk.new() {
  held = each("", "PMSH", "notes")
  io.save("tent.obj", tent)
  io.save("out", held)
  file_details.chmod("out", 0o200)
  expect convert("tent.obj", "out", each(Format.all), bytes => pack_obj(bytes)) fails io.Error {
    path: "out",
    reason: :denied,
    ..,
  }

  expect Fs.files["out"] == held.bytes
}

test "a model that's saved there during a pack isn't replaced"
    with Fs, Disk, FileInfo, FileControl = FakeDisk.new() {
  io.save("tent.obj", tent)
  expect convert("tent.obj", "out", :pmesh, bytes => {
    Fs.files["out"] = copy rock.bytes
    pack_obj(bytes)
  }) fails OutputIsProtected { .. }

  expect io.read("out") == rock.bytes
}

test "whatever fails, the output is the old file or the new one" with scenarios {
  with_tent(() => {
    write_file("out", "PMSH, an earlier delivery")
    check_all_or_nothing("pack tent.obj out")
  })
}

test "an export during a pack sees the old file or the new one" with scenarios {
  with_tent(() => {
    write_file("ring.obj", obj.format(torus(4, 0)))
    check_concurrent("pack ring.obj tent.pmesh", "export tent.pmesh -")
  })
}

// An export renumbers vertices and materials, so this gives the boundary by positions and names.
fn boundary_in(text: [u8]) -> Set<(Point, Point, List<u8>)> {
  model = obj.parse(text).model
  Set.of(boundary_sides(model.triangles).map(((from, to, material)) => {
    (model.vertices[from], model.vertices[to], copy model.palette.materials[material])
  }))
}

test "every exported OBJ has the original's boundaries, and no new ones" (
  has_skin: Bool,
  hole: u8,
  roughness: u8,
  seed: u64,
) {
  var model = ground(6, roughness % 20, moss_from: 2, seed: seed)
  model.triangles.remove(hole % model.triangles.size)
  if has_skin { model = painted(model, id => Int(id >= 36), _ => :flat) }
  text = obj.format(model)
  (file, boundary) = (pack_obj(text).bytes, boundary_in(text))
  coarse = open_or_refuse(file).levels[0].triangles
  expect coarse < model.triangles.size
  for budget in coarse..=model.triangles.size by 2 {
    expect boundary_in(export_obj(file, budget).bytes) == boundary
  }

  expect export_obj(file, no_budget).bytes == text
}

test "a file that's cut at any byte exports what the whole one does at its last whole level" {
  model = each(torus(5, 50), painted(ground(5, 5, moss_from: 5), _ => 0, _ => :smooth))
  file = pack_obj(obj.format(model)).bytes
  levels = open_or_refuse(file).levels
  models = levels.map(level => export_obj(file, level.triangles).bytes)
  expect levels.size >= 3
  for size in 0..=file.size {
    match levels.find_last_where(level => level.end <= size) {
      some(index) => expect export_obj(file[..size], no_budget).bytes == models[index]
      none => expect export_obj(file[..size], no_budget) fails Refusal { .. }
    }
  }
}

const slabs = "v 0 0 0\nv 100 0 0\nv 100 100 0\nv 0 100 0\nv 10 20 0\nv 200 0 0\nv 300 0 0\n"
  + "v 300 100 0\nv 200 100 0\nv 210 20 1\n"
  + "vt 0.9 0.9\nvt 0.100000   0.200000\nvt 0 0\nvt 1. -0.0000\nvt 1 1\nvt 1E-005 1\n"
  + "vt 0.100000 0.200000\n"
  + "vn -.1 -.1 1\nvn .1 -.1 1\nvn .1 .1 1\nvn -.1 .1 1\nvn 0 0 1\n"
  + "usemtl moss\nf 1/3/1 2/4/2 5/2/5\nf 2/4/2 3/5/3 5/-1/-1\nf 3/5/3 4/6/4 5/7/5\n"
  + "f 4/6/4 1/3/1 5/2/5\n"
  + "usemtl stone\nf 6//6 7//6 10//6\nf 7//7 8//7 10//7\nf 8//8 9//8 10//8\nf 9//9 6//9 10//9\n"
  + "vn 0 -0.050 0.999\nvn 0.011 0 1.000\nvn 0 0.012 1.000\nvn -0.100 0 0.995\n"

const whole_slabs = "v 0 0 0\nv 100 0 0\nv 100 100 0\nv 0 100 0\nv 10 20 0\nv 200 0 0\nv 300 0 0\n"
  + "v 300 100 0\nv 200 100 0\nv 210 20 1\n"
  + "vt 0 0\nvt 1. -0.0000\nvt 0.100000 0.200000\nvt 1 1\nvt 1E-005 1\n"
  + "vn -.1 -.1 1\nvn .1 -.1 1\nvn 0 0 1\nvn .1 .1 1\nvn -.1 .1 1\nvn 0 -0.050 0.999\n"
  + "vn 0.011 0 1.000\nvn 0 0.012 1.000\nvn -0.100 0 0.995\n"
  + "usemtl moss\nf 1/1/1 2/2/2 5/3/3\nf 2/2/2 3/4/4 5/3/3\nf 3/4/4 4/5/5 5/3/3\n"
  + "f 4/5/5 1/1/1 5/3/3\n"
  + "usemtl stone\nf 6//6 7//6 10//6\nf 7//7 8//7 10//7\nf 8//8 9//8 10//8\nf 9//9 6//9 10//9\n"

const coarse_slabs = "v 0 0 0\nv 100 0 0\nv 100 100 0\nv 0 100 0\nv 200 0 0\nv 300 0 0\n"
  + "v 300 100 0\nv 200 100 0\n"
  + "vt 1. -0.0000\nvt 1 1\nvt 0 0\nvt 1E-005 1\n"
  + "vn .1 -.1 1\nvn .1 .1 1\nvn -.1 -.1 1\nvn -.1 .1 1\nvn 0.011 0 1.000\nvn 0 0.012 1.000\n"
  + "usemtl moss\nf 2/1/1 3/2/2 1/3/3\nf 3/2/2 4/4/4 1/3/3\n"
  + "usemtl stone\nf 6//5 7//5 5//5\nf 7//6 8//6 5//6\n"

fn printed_by(command: Str) -> Text {
  result = run_command(command)
  expect result.exit_code == 0
  result.stdout
}

test "texture coordinates and normals are exported at every budget" with scenarios {
  scenarios.run(main, autostart: false, files: [("slabs.obj", slabs)], () => {
    expect run_command("pack slabs.obj slabs.pmesh")
      == says("packed 2 levels, from 4 to 8 triangles, in 262 bytes")
    expect printed_by("export slabs.pmesh -") == whole_slabs
    expect printed_by("export slabs.pmesh - --budget 4") == coarse_slabs
  })
}

const seamed = "v 0 0 0\nv 100 0 0\nv 100 100 0\nv 0 100 0\nv 10 20 0\nv 200 0 0\nv 300 0 0\n"
  + "v 300 100 0\nv 200 100 0\nv 205 10 0\n"
  + "vt 0 0\nvt 0.4 0.6\nvt 1 1\nvt 0 1\nvt 0.2 0.8\nvt 1 0\nvt 0.05 0.1\nvt 1 0.9\nvt 0.9 1\n"
  + "f 1/1 2/2 5/5\nf 2/2 3/3 5/5\nf 3/3 4/4 5/5\nf 4/4 1/1 5/5\nf 6/1 7/6 10/7\nf 7/6 8/8 10/7\n"
  + "f 8/9 9/4 10/7\nf 9/4 6/1 10/7\n"

const coarse_seamed = "v 0 0 0\nv 100 0 0\nv 100 100 0\nv 0 100 0\nv 200 0 0\nv 300 0 0\n"
  + "v 300 100 0\nv 200 100 0\nv 205 10 0\n"
  + "vt 0 0\nvt 0.4 0.6\nvt 0 1\nvt 1 1\nvt 1 0\nvt 0.05 0.1\nvt 1 0.9\nvt 0.9 1\n"
  + "f 1/1 2/2 4/3\nf 2/2 3/4 4/3\nf 5/1 6/5 9/6\nf 6/5 7/7 9/6\nf 7/8 8/3 9/6\nf 8/3 5/1 9/6\n"

const coarse_shape = "v 0 0 0\nv 100 0 0\nv 100 100 0\nv 0 100 0\nv 200 0 0\nv 300 0 0\n"
  + "v 300 100 0\nv 200 100 0\n"
  + "f 2 3 1\nf 3 4 1\nf 6 7 5\nf 7 8 5\n"

test "seams and smears stop collapses, unless only the shape is packed" with scenarios {
  scenarios.run(main, autostart: false, files: [("seam.obj", seamed)], () => {
    expect run_command("pack seam.obj seam.pmesh")
      == says("packed 2 levels, from 6 to 8 triangles, in 186 bytes")
    expect printed_by("export seam.pmesh - --budget 6") == coarse_seamed
    warning = "warning: left out texture coordinates"
    expect run_command("pack seam.obj shape.pmesh --shape-only")
      == says("{warning}\npmesh: packed 2 levels, from 4 to 8 triangles, in 107 bytes")
    expect printed_by("export shape.pmesh - --budget 4") == coarse_shape
  })
}

const square_corners = "v 0 0 0\nv 100 0 0\nv 100 100 0\nv 0 100 0\n"

const square = "{square_corners}v 80 90 0 # middle\n"
  + "vt 0.75 0.5\nvt 0.5 0.5\nvt 0 1\nvt 0 0\nvt 0.25 0.5\n"
  + "f 1/1 2/2 5/5\nf 2/2 3/3 5/5\nf 3/3 4/4 5/5\nf 4/4 1/1 5/5"

test "a triangle that came with no area in the texture doesn't end up mirrored" with scenarios {
  scenarios.run(main, autostart: false, files: [("square.obj", square)], () => {
    expect printed_by("pack square.obj square.pmesh") == ""
    expect printed_by("export square.pmesh - --budget 2")
      == "{square_corners}vt 0 1\nvt 0 0\nvt 0.5 0.5\nvt 0.75 0.5\nf 3/1 4/2 2/3\nf 4/2 1/4 2/3\n"
  })
}

const slab_corners = "v 0 0 0\nv 2000 0 0\nv 2000 1000 0\nv 0 1000 0\n"
  + "v 0 0 20\nv 2000 0 20\nv 2000 1000 20\nv 0 1000 20\n"

const slab_sides = "f 1 3 2\nf 1 4 3\nf 1 2 6\nf 1 6 5\nf 2 3 7\nf 2 7 6\nf 3 4 8\nf 3 8 7\n"
  + "f 4 1 5\nf 4 5 8\nf 5 7 8\n"

test "a thin slab loses the vertex in its top before any corner" with scenarios {
  slab = "{slab_corners}v 1300 300 20\n{slab_sides}f 5 6 9\nf 6 7 9\nf 7 5 9\n"
  scenarios.run(main, autostart: false, files: [("slab.obj", slab), ("slab.pmesh", "")], () => {
    expect run_command("pack slab.obj slab.pmesh").stderr.contains("to 14 triangles")
    expect printed_by("export slab.pmesh - --budget 12") == "{slab_corners}{slab_sides}f 7 5 6\n"
  })
}

const gate_points = "v 0 0 0\nv 10 0 0\nv 10 20 0\nv 0 20 0\nv 0 0 5\n"

const gate_lists =
  gate_points + "vt 0 0\nvt 1 0\nvt 1 1\nvt 0 1\nvn 0 0 1\nvn -0.0 +.6 -8e-1\nvn 0 0 -1\n"

const banner = "usemtl banner\nf 1/1/1 2/2/1 3/3/2\nf 1/1/1 3/3/2 4/4/2\n"
const ivy = "usemtl old ivy\nf 1/1 4/4 5/2\n"
const stone = "usemtl stone\nf 2//3 5//3 3//3\n"
const gate = "{gate_lists}f 1 5 2\n{banner}{ivy}{stone}"

fn with_gate(scene: fn()) {
  scenarios.run(main, autostart: false, files: [("gate.obj", gate)], () => {
    expect printed_by("pack gate.obj gate.pmesh") == ""
    scene()
  })
}

test "--two-sided adds backs to the materials that it names" with scenarios {
  with_gate(() => {
    exported = "pmesh: exported 5 of 5 triangles from the first 160 bytes\n"
    expect run_command("export gate.pmesh -") == CommandResult { stdout: gate, stderr: exported }
    expect run_command("export gate.pmesh - --two-sided banner") == CommandResult {
      stdout: "{gate_lists}vn -0.0 -.6 8e-1\nf 1 5 2\nusemtl banner\n"
        + "f 1/1/1 2/2/1 3/3/2\nf 1/1/3 3/3/4 2/2/3\nf 1/1/1 3/3/2 4/4/2\nf 1/1/3 4/4/4 3/3/4\n"
        + "{ivy}{stone}",
      stderr: "{exported}pmesh: added 2 back faces\n",
    }

    several = "--two-sided stone --two-sided 'old ivy' --two-sided stone"
    expect run_command("export gate.pmesh - {several}") == CommandResult {
      stdout: "{gate_lists}f 1 5 2\n{banner}{ivy}f 1/1 5/2 4/4\n{stone}f 2//1 3//1 5//1\n",
      stderr: "{exported}pmesh: added 2 back faces\n",
    }

    expect run_command("export gate.pmesh - --two-sided ''") == CommandResult {
      stdout: "{gate_lists}f 1 5 2\nf 1 2 5\n{banner}{ivy}{stone}",
      stderr: "{exported}pmesh: added 1 back face\n",
    }
  })
}

test "--two-sided works on version 1" with scenarios {
  with_gate(() => {
    expect printed_by("pack gate.obj shape.pmesh --shape-only") == ""
    expect printed_by("export shape.pmesh - --two-sided banner")
      == "{gate_points}f 1 5 2\nusemtl banner\nf 1 2 3\nf 1 3 2\nf 1 3 4\nf 1 4 3\n"
        + "usemtl old ivy\nf 1 4 5\nusemtl stone\nf 2 5 3\n"
  })
}

test "an unknown material, or a normal that can't be reversed, writes nothing" with scenarios {
  with_gate(() => {
    expect run_command("export gate.pmesh - --two-sided banner --two-sided Stone")
      == says("the model has no material named \"Stone\"", 1)

    long = "0 0 {"1".repeat(32)}"
    write_file("long.obj", "{gate_points}vn {long}\nusemtl ivy\nf 1//1 2//1 3//1\n")
    expect printed_by("pack long.obj long.pmesh") == ""
    expect run_command("export long.pmesh out --two-sided ''")
      == says("the model has no material named \"\"", 1)
    expect run_command("export long.pmesh out --two-sided ivy")
      == says("reversing the normal {long} would take a number past 32 characters", 1)
    expect read_file("out") is none
  })
}

const backed_flat_tent =
  "v 4 0 0\nv 0 5 0\nv -6 0 0\nv 0 -7 0\n" + "usemtl cloth\nf 3 1 2\nf 3 2 1\nf 3 4 1\nf 3 1 4\n"

const flat_tent_report =
  "exported 2 of 4 triangles from the first 58 bytes\npmesh: added 2 back faces"

test "backs count against the budget" with scenarios {
  with_tent(() => {
    command = "export tent.pmesh - --two-sided cloth"
    expect run_command("{command} -b {each(0, 3)}")
      == says("the coarse model needs a budget of 4", 1)
    expect run_command("{command} -b {each(4, 7)}")
      == CommandResult { ..says(flat_tent_report), stdout: backed_flat_tent }
    expect printed_by("{command} -b 8").count("\nf ") == 8
  })
}

test "a cut or damaged file still gives its sound levels with backs" with scenarios {
  with_tent(() => {
    command = "export - - --two-sided cloth"
    warned = says("warning: the file is cut short after level 0\npmesh: {flat_tent_report}")
    expect run_command(command, input: packed_tent()[..67])
      == CommandResult { ..warned, stdout: backed_flat_tent }
    expect run_command(command, input: damaged_at(60))
      == says("level 1 is damaged, but --budget 4 still exports", 1)
    expect run_command("{command} -b 4", input: damaged_at(60)).stdout == backed_flat_tent
  })
}

// A mat with an unused vertex, and a color that isn't a number.
const mat = "o mat\nv 30 10 0\nv 3 -4 0 1 1 1.#INF00\nv 40 0 0\nv 0 50 0\nv -60 0 0\nv 0 -55 0\n"
  + "s 1\nusemtl cloth\nf 2 3 4\nf 5 2 4\nf 5 6 2\nf 2 6 3\n"

const mat_header = "504d53480102022817633b6c040a377967036f617c15"

const mat_levels = [
  "000105636c6f746805003c140004141300024f64000277630002786d000202040301000204020300",
  "01024907000900020202",
]

test "a mat packs to known bytes, and each command reads them whole, cut or damaged"
    with scenarios {
  packed = codec.from_hex(mat_header + mat_levels.join("")) else panic("it isn't hex")
  coarse = "v 30 10 0\nv 40 0 0\nv 0 50 0\nv -60 0 0\nv 0 -55 0\nusemtl cloth\n"
  table = """
     level  triangles  bytes  total  status
    header                22     22  ok
         0          2     40     62  ok
         1          4     10     72
    """
  scenarios.run(main, autostart: false, files: [("mat.obj", mat)], () => {
    warning = "warning: left out object and group names, vertex colors, smoothing groups"
    expect run_command("pack mat.obj mat.pmesh")
      == says("{warning}\npmesh: packed 2 levels, from 2 to 4 triangles, in 72 bytes")
    expect read_file_bytes("mat.pmesh") == packed
    expect printed_by("levels mat.pmesh") == "{table}  ok\n"
    expect run_command("pack mat.pmesh mat.obj")
      == says("mat.obj isn't a pmesh file, so pack won't replace it", 2)

    exported = "exported 2 of 4 triangles from the first 62 bytes"
    expect run_command("export mat.pmesh - --budget 3 --two-sided cloth")
      == says("the coarse model needs a budget of 4", 1)
    expect run_command("export mat.pmesh - --budget 7 --two-sided cloth") == CommandResult {
      ..says("{exported}\npmesh: added 2 back faces"),
      stdout: "{coarse}f 4 2 3\nf 4 3 2\nf 4 5 2\nf 4 2 5\n",
    }

    expect run_command("export - -", input: packed[..71]) == CommandResult {
      ..says("warning: the file is cut short after level 0\npmesh: {exported}"),
      stdout: "{coarse}f 4 2 3\nf 4 5 2\n",
    }

    var damaged = copy packed
    damaged[64] ^= 2
    expect run_command("levels -", input: damaged) == CommandResult {
      ..says("level 1 is damaged, but --budget 2 still exports", 1),
      stdout: "{table}  damaged\n",
    }
  })
}

test "a face with four corners is refused with its line" with scenarios {
  scenarios.run(main, autostart: false, () => {
    quad = "v 0 0 0\nv 9 0 0\nv 9 9 0\nv 0 9 0\nf 1 2 3 4\n"
    expect run_command("pack - quad.pmesh", input: quad)
      == says("line 5: {obj.Problem.not_a_triangle.message}", 1)
  })
}
