// `export --two-sided`, from the command line.
import server/scenarios { CommandResult, read_file, run_command, write_file }
import ./main { damaged_at, packed_tent, printed_by, says, with_files, with_tent }

const gate_points = "v 0 0 0\nv 10 0 0\nv 10 20 0\nv 0 20 0\nv 0 0 5\n"

const gate_lists =
  gate_points + "vt 0 0\nvt 1 0\nvt 1 1\nvt 0 1\nvn 0 0 1\nvn -0.0 +.6 -8e-1\nvn 0 0 -1\n"

const banner = "usemtl banner\nf 1/1/1 2/2/1 3/3/2\nf 1/1/1 3/3/2 4/4/2\n"
const ivy = "usemtl old ivy\nf 1/1 4/4 5/2\n"
const stone = "usemtl stone\nf 2//3 5//3 3//3\n"
const gate = "{gate_lists}f 1 5 2\n{banner}{ivy}{stone}"

fn with_gate(scene: fn()) {
  with_files([("gate.obj", gate)], () => {
    expect printed_by("pack gate.obj gate.pmesh") == ""
    scene()
  })
}

const backed_flat_tent =
  "v 4 0 0\nv 0 5 0\nv -6 0 0\nv 0 -7 0\n" + "usemtl cloth\nf 3 1 2\nf 3 2 1\nf 3 4 1\nf 3 1 4\n"

const flat_tent_report =
  "exported 2 of 4 triangles from the first 58 bytes\npmesh: added 2 back faces"

test "--two-sided adds backs to the materials that it names" with scenarios {
  with_gate(() => {
    exported = "pmesh: exported 5 of 5 triangles from the first 160 bytes\n"
    expect run_command("export gate.pmesh -") == CommandResult { stdout: gate, stderr: exported }
    expect run_command("export gate.pmesh - --two-sided banner") == CommandResult {
      stdout: "{gate_lists}vn -0.0 -.6 8e-1\nf 1 5 2\nusemtl banner\n"
        + "f 1/1/1 2/2/1 3/3/2\nf 1/1/3 3/3/4 2/2/3\nf 1/1/1 3/3/2 4/4/2\nf 1/1/3 4/4/4 3/3/4\n"
        + "{ivy}{stone}",
      stderr: "{exported}pmesh: added 2 back faces\n",
    }

    several = "--two-sided stone --two-sided 'old ivy' --two-sided stone"
    expect run_command("export gate.pmesh - {several}") == CommandResult {
      stdout: "{gate_lists}f 1 5 2\n{banner}{ivy}f 1/1 5/2 4/4\n{stone}f 2//1 3//1 5//1\n",
      stderr: "{exported}pmesh: added 2 back faces\n",
    }

    expect run_command("export gate.pmesh - --two-sided ''") == CommandResult {
      stdout: "{gate_lists}f 1 5 2\nf 1 2 5\n{banner}{ivy}{stone}",
      stderr: "{exported}pmesh: added 1 back face\n",
    }
  })
}

test "--two-sided works on version 1" with scenarios {
  with_gate(() => {
    expect printed_by("pack gate.obj shape.pmesh --shape-only") == ""
    expect printed_by("export shape.pmesh - --two-sided banner")
      == "{gate_points}f 1 5 2\nusemtl banner\nf 1 2 3\nf 1 3 2\nf 1 3 4\nf 1 4 3\n"
        + "usemtl old ivy\nf 1 4 5\nusemtl stone\nf 2 5 3\n"
  })
}

test "an unknown material, or a normal that can't be reversed, writes nothing" with scenarios {
  with_gate(() => {
    expect run_command("export gate.pmesh - --two-sided banner --two-sided Stone")
      == says("the model has no material named \"Stone\"", 1)

    long = "0 0 {"1".repeat(32)}"
    write_file("long.obj", "{gate_points}vn {long}\nusemtl ivy\nf 1//1 2//1 3//1\n")
    expect printed_by("pack long.obj long.pmesh") == ""
    expect run_command("export long.pmesh out --two-sided ''")
      == says("the model has no material named \"\"", 1)
    expect run_command("export long.pmesh out --two-sided ivy")
      == says("reversing the normal {long} would take a number past 32 characters", 1)
    expect read_file("out") is none
  })
}

test "backs count against the budget" with scenarios {
  with_tent(() => {
    command = "export tent.pmesh - --two-sided cloth"
    expect run_command("{command} -b {each(0, 3)}")
      == says("the coarse model needs a budget of 4", 1)
    expect run_command("{command} -b {each(4, 7)}")
      == CommandResult { ..says(flat_tent_report), stdout: backed_flat_tent }
    expect printed_by("{command} -b 8").count("\nf ") == 8
  })
}

test "a cut or damaged file still gives its sound levels with backs" with scenarios {
  with_tent(() => {
    command = "export - - --two-sided cloth"
    warned = says("warning: the file is cut short after level 0\npmesh: {flat_tent_report}")
    expect run_command(command, input: packed_tent()[..67])
      == CommandResult { ..warned, stdout: backed_flat_tent }
    expect run_command(command, input: damaged_at(60))
      == says("level 1 is damaged, but --budget 4 still exports", 1)
    expect run_command("{command} -b 4", input: damaged_at(60)).stdout == backed_flat_tent
  })
}
