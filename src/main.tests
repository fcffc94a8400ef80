// These tests run the real main on a simulated machine. So do those in protection.tests and in the
// main_*.tests files, which use the helpers here.
import codec
import server/scenarios { CommandResult, read_file, read_file_bytes, run_command }

pub const tent = "v 0 0 1\nv 4 0 0\nv 0 5 0\nv -6 0 0\nv 0 -7 0\n"
  + "usemtl cloth\nf 1 2 3\nf 4 1 3\nf 4 5 1\nf 1 5 2\n"

const flat_tent = "v 4 0 0\nv 0 5 0\nv -6 0 0\nv 0 -7 0\nusemtl cloth\nf 3 1 2\nf 3 4 1\n"

const slab_corners = "v 0 0 0\nv 2000 0 0\nv 2000 1000 0\nv 0 1000 0\n"
  + "v 0 0 20\nv 2000 0 20\nv 2000 1000 20\nv 0 1000 20\n"

const slab_sides = "f 1 3 2\nf 1 4 3\nf 1 2 6\nf 1 6 5\nf 2 3 7\nf 2 7 6\nf 3 4 8\nf 3 8 7\n"
  + "f 4 1 5\nf 4 5 8\nf 5 7 8\n"

// A mat with an unused vertex, and a color that isn't a number.
const mat = "o mat\nv 30 10 0\nv 3 -4 0 1 1 1.#INF00\nv 40 0 0\nv 0 50 0\nv -60 0 0\nv 0 -55 0\n"
  + "s 1\nusemtl cloth\nf 2 3 4\nf 5 2 4\nf 5 6 2\nf 2 6 3\n"

const mat_header = "504d53480102022817633b6c040a377967036f617c15"

const mat_levels = [
  "000105636c6f746805003c140004141300024f64000277630002786d000202040301000204020300",
  "01024907000900020202",
]

// Runs a test's commands on a machine that has these files.
pub fn with_files(files: [(Str, [u8])], scene: fn()) {
  scenarios.run(main, autostart: false, files: files, scene)
}

// Runs them on a machine that has tent.obj, and tent.pmesh made from it.
pub fn with_tent(scene: fn()) {
  with_files([("tent.obj", tent)], () => {
    expect run_command("pack tent.obj tent.pmesh")
      == says("packed 2 levels, from 2 to 4 triangles, in 68 bytes")
    scene()
  })
}

pub fn says(message: Str, exit_code: Int = 0) -> CommandResult {
  CommandResult { exit_code, stderr: "pmesh: {message}\n" }
}

pub fn packed_tent() -> List<u8> { read_file_bytes("tent.pmesh") else panic("it wasn't packed") }

pub fn damaged_at(position: Size) -> List<u8> {
  var bytes = packed_tent()
  bytes[position] ^= 4
  bytes
}

pub fn printed_by(command: Str) -> Text {
  result = run_command(command)
  expect result.exit_code == 0
  result.stdout
}

test "a whole file gives back the original, or what the budget allows" with scenarios {
  with_tent(() => {
    expect run_command("export tent.pmesh out.obj")
      == says("exported 4 of 4 triangles from the first 68 bytes")
    expect read_file("out.obj") == tent
    expect run_command("export tent.pmesh out.obj --budget 3")
      == says("exported 2 of 4 triangles from the first 58 bytes")
    expect run_command("export tent.pmesh out.obj -b 1")
      == says("the coarse model needs a budget of 2", 1)
    expect read_file("out.obj") == flat_tent
  })
}

test "a file that's cut short gives what it holds" with scenarios {
  with_tent(() => {
    exported = "pmesh: exported 2 of 4 triangles from the first 58 bytes\n"
    warning = "pmesh: warning: the file is cut short after level 0\n"
    expect run_command("export - -", input: packed_tent()[..67])
      == CommandResult { stdout: flat_tent, stderr: warning + exported }
    expect run_command("export - - -b 3", input: packed_tent()[..58])
      == CommandResult { stdout: flat_tent, stderr: exported }
    expect run_command("export - -", input: packed_tent()[..57])
      == says("the file has only 57 bytes, and its coarse model needs 58", 1)
    expect run_command("export - -", input: packed_tent()[..9])
      == says("the file ends inside its header", 1)
  })
}

test "a damaged file exports nothing" with scenarios {
  with_tent(() => {
    expect run_command("export - -", input: damaged_at(9)) == says("the header is damaged", 1)
    expect run_command("export - -", input: damaged_at(40))
      == says("the coarse model is damaged", 1)
    expect run_command("export - -", input: damaged_at(60))
      == says("level 1 is damaged, but --budget 2 still exports", 1)
  })
}

test "levels lists the costs, and fails only for damage" with scenarios {
  table = """
     level  triangles  bytes  total  status
    header                22     22  ok
         0          2     36     58  ok
         1          4     10     68
    """
  with_tent(() => {
    expect run_command("levels tent.pmesh") == CommandResult { stdout: "{table}  ok\n" }
    expect run_command("levels -", input: packed_tent()[..60])
      == CommandResult { stdout: "{table}  missing\n" }
    refusal = says("level 1 is damaged, but --budget 2 still exports", 1)
    expect run_command("levels -", input: damaged_at(60))
      == CommandResult { ..refusal, stdout: "{table}  damaged\n" }
  })
}

test "mistakes in the command line" with scenarios {
  with_tent(() => {
    expect run_command("pack x out") == says("\"x\": no such file or folder", 2)
    expect run_command("pack tent.obj ./tent.obj")
      == says("the output would overwrite the input", 2)
    expect run_command("export tent.obj out") == says("this isn't a pmesh file", 1)
    expect run_command("export tent.pmesh out --budget -1").exit_code == 2
    expect read_file("tent.obj") == tent
  })
}

test "a thin slab loses the vertex in its top before any corner" with scenarios {
  slab = "{slab_corners}v 1300 300 20\n{slab_sides}f 5 6 9\nf 6 7 9\nf 7 5 9\n"
  with_files([("slab.obj", slab), ("slab.pmesh", "")], () => {
    expect run_command("pack slab.obj slab.pmesh").stderr.contains("to 14 triangles")
    expect printed_by("export slab.pmesh - --budget 12") == "{slab_corners}{slab_sides}f 7 5 6\n"
  })
}

test "a mat packs to known bytes, and each command reads them whole, cut or damaged"
    with scenarios {
  packed = codec.from_hex(mat_header + mat_levels.join("")) else panic("it isn't hex")
  coarse = "v 30 10 0\nv 40 0 0\nv 0 50 0\nv -60 0 0\nv 0 -55 0\nusemtl cloth\n"
  table = """
     level  triangles  bytes  total  status
    header                22     22  ok
         0          2     40     62  ok
         1          4     10     72
    """
  with_files([("mat.obj", mat)], () => {
    warning = "warning: left out object and group names, vertex colors, smoothing groups"
    expect run_command("pack mat.obj mat.pmesh")
      == says("{warning}\npmesh: packed 2 levels, from 2 to 4 triangles, in 72 bytes")
    expect read_file_bytes("mat.pmesh") == packed
    expect printed_by("levels mat.pmesh") == "{table}  ok\n"
    expect run_command("pack mat.pmesh mat.obj")
      == says("mat.obj isn't a pmesh file, so pack won't replace it", 2)

    exported = "exported 2 of 4 triangles from the first 62 bytes"
    expect run_command("export mat.pmesh - --budget 3 --two-sided cloth")
      == says("the coarse model needs a budget of 4", 1)
    expect run_command("export mat.pmesh - --budget 7 --two-sided cloth") == CommandResult {
      ..says("{exported}\npmesh: added 2 back faces"),
      stdout: "{coarse}f 4 2 3\nf 4 3 2\nf 4 5 2\nf 4 2 5\n",
    }

    expect run_command("export - -", input: packed[..71]) == CommandResult {
      ..says("warning: the file is cut short after level 0\npmesh: {exported}"),
      stdout: "{coarse}f 4 2 3\nf 4 5 2\n",
    }

    var damaged = copy packed
    damaged[64] ^= 2
    expect run_command("levels -", input: damaged) == CommandResult {
      ..says("level 1 is damaged, but --budget 2 still exports", 1),
      stdout: "{table}  damaged\n",
    }
  })
}
