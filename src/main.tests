// These tests run the real main on a simulated machine.
import server/scenarios {
  CommandResult, check_all_or_nothing, check_concurrent, read_file, read_file_bytes, run_command,
  write_file,
}
import ./model { Point }
import ./shapes { ground, torus }

const tent = "v 0 0 1\nv 4 0 0\nv 0 5 0\nv -6 0 0\nv 0 -7 0\n"
  + "usemtl cloth\nf 1 2 3\nf 4 1 3\nf 4 5 1\nf 1 5 2\n"

const flat_tent = "v 4 0 0\nv 0 5 0\nv -6 0 0\nv 0 -7 0\nusemtl cloth\nf 3 1 2\nf 3 4 1\n"

// Runs a test's commands on a machine that has tent.obj, and tent.pmesh made from it.
fn with_tent(scene: fn()) {
  scenarios.run(main, autostart: false, files: [("tent.obj", tent)], () => {
    expect run_command("pack tent.obj tent.pmesh")
      == says("packed 2 levels, from 2 to 4 triangles, in 68 bytes")
    scene()
  })
}

fn says(message: Str, exit_code: Int = 0) -> CommandResult {
  CommandResult { exit_code, stderr: "pmesh: {message}\n" }
}

fn packed_tent() -> List<u8> { read_file_bytes("tent.pmesh") else panic("it wasn't packed") }

test "a whole file gives back the original, or what the budget allows" with scenarios {
  with_tent(() => {
    expect run_command("export tent.pmesh out.obj")
      == says("exported 4 of 4 triangles from the first 68 bytes")
    expect read_file("out.obj") == tent
    expect run_command("export tent.pmesh out.obj --budget 3")
      == says("exported 2 of 4 triangles from the first 58 bytes")
    expect run_command("export tent.pmesh out.obj -b 1")
      == says("the coarse model needs a budget of 2", 1)
    expect read_file("out.obj") == flat_tent
  })
}

test "a file that's cut short gives what it holds" with scenarios {
  with_tent(() => {
    exported = "pmesh: exported 2 of 4 triangles from the first 58 bytes\n"
    warning = "pmesh: warning: the file is cut short after level 0\n"
    expect run_command("export - -", input: packed_tent()[..67])
      == CommandResult { stdout: flat_tent, stderr: warning + exported }
    expect run_command("export - - -b 3", input: packed_tent()[..58])
      == CommandResult { stdout: flat_tent, stderr: exported }
    expect run_command("export - -", input: packed_tent()[..57])
      == says("the file has only 57 bytes, and its coarse model needs 58", 1)
    expect run_command("export - -", input: packed_tent()[..9])
      == says("the file ends inside its header", 1)
  })
}

fn damaged_at(position: Size) -> List<u8> {
  var bytes = packed_tent()
  bytes[position] ^= 4
  bytes
}

test "a damaged file exports nothing" with scenarios {
  with_tent(() => {
    expect run_command("export - -", input: damaged_at(9)) == says("the header is damaged", 1)
    expect run_command("export - -", input: damaged_at(40))
      == says("the coarse model is damaged", 1)
    expect run_command("export - -", input: damaged_at(60))
      == says("level 1 is damaged, but --budget 2 still exports", 1)
  })
}

test "levels lists the costs, and fails only for damage" with scenarios {
  table = """
     level  triangles  bytes  total  status
    header                22     22  ok
         0          2     36     58  ok
         1          4     10     68
    """
  with_tent(() => {
    expect run_command("levels tent.pmesh") == CommandResult { stdout: "{table}  ok\n" }
    expect run_command("levels -", input: packed_tent()[..60])
      == CommandResult { stdout: "{table}  missing\n" }
    refusal = says("level 1 is damaged, but --budget 2 still exports", 1)
    expect run_command("levels -", input: damaged_at(60))
      == CommandResult { ..refusal, stdout: "{table}  damaged\n" }
  })
}

test "pack says what it refuses or leaves out" with scenarios {
  with_tent(() => {
    expect run_command("pack - out", input: "\nv 1 2")
      == says("line 2: a vertex needs three coordinates", 1)
    expect run_command("pack - out", input: "v 1 2 3") == says("the model has no triangles", 1)
    expect read_file("out") is none
    expect run_command("pack - out", input: "vt 0 0\nvn 0 0 1\n{tent}").stderr
      .starts_with("pmesh: warning: left out texture coordinates, normals\n")
    expect read_file_bytes("out") == packed_tent()
  })
}

test "mistakes in the command line" with scenarios {
  with_tent(() => {
    expect run_command("pack x out") == says("\"x\": no such file or folder", 2)
    expect run_command("pack tent.obj ./tent.obj")
      == says("the output would overwrite the input", 2)
    expect run_command("export tent.obj tent.pmesh") == says("this isn't a pmesh file", 1)
    expect run_command("export tent.pmesh out --budget -1").exit_code == 2
    expect read_file("tent.obj") == tent
  })
}

test "whatever fails, the output is the old file or the new one" with scenarios {
  with_tent(() => {
    write_file("out", "an earlier delivery")
    check_all_or_nothing("pack tent.obj out")
  })
}

test "an export during a pack sees the old file or the new one" with scenarios {
  with_tent(() => {
    write_file("ring.obj", obj.format(torus(4, 0)))
    check_concurrent("pack ring.obj tent.pmesh", "export tent.pmesh -")
  })
}

// The sides in an OBJ file that have no triangle of the same material across them.
fn seams_in(text: [u8]) -> Set<(Point, Point, List<u8>)> {
  model = obj.parse(text).model
  var sides = Set<(Point, Point, List<u8>)>()
  for triangle in model.triangles {
    points = triangle.corners().map(vertex => model.vertices[vertex])
    material = model.palette.materials[triangle.material]
    for at, point in points { sides.add((point, points[(at + 1) % 3], material)) }
  }

  sides.filter(((from, to, material)) => not sides.has((to, from, material)))
}

test "every exported OBJ has the original's seams, and no new ones" (
  hole: u8,
  roughness: u8,
  seed: u64,
) {
  var model = ground(6, roughness % 20, moss_from: 2, seed: seed)
  model.triangles.remove(hole % model.triangles.size)
  text = obj.format(model)
  (file, seams) = (pack(text).bytes, seams_in(text))
  coarse = open(file).levels[0].triangles
  expect coarse < model.triangles.size
  for budget in coarse..=model.triangles.size by 2 {
    expect seams_in(export(file, budget).bytes) == seams
  }

  expect export(file, no_budget).bytes == text
}

test "a file that's cut at any byte exports what the whole one does at its last whole level" {
  file = pack(obj.format(torus(5, 50))).bytes
  levels = open(file).levels
  models = levels.map(level => export(file, level.triangles).bytes)
  expect levels.size >= 3
  for size in 0..=file.size {
    match levels.find_last_where(level => level.end <= size) {
      some(index) => expect export(file[..size], no_budget).bytes == models[index]
      none => expect export(file[..size], no_budget) fails Refusal { .. }
    }
  }
}
