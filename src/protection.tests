// Rule 11: which files a command may replace, and what it leaves if it fails.
import server/scenarios {
  check_all_or_nothing, check_concurrent, read_file, read_file_bytes, run_command, write_file,
}
import system { FakeDisk }
import ./obj
import ./shapes { torus }

const rock = "v 0 0 0\nv 9 0 0\nv 0 9 0\nf 1 2 3\n"

type Start = Int where 0 <= it <= 4

test "pack doesn't replace a model, and export doesn't replace a packed file" with scenarios {
  with_tent(() => {
    write_file("rock.obj", rock)
    expect run_command("pack rock.obj tent.obj")
      == says("tent.obj isn't a pmesh file, so pack won't replace it", 2)
    expect read_file("tent.obj") == tent

    packed = packed_tent()
    expect run_command("export - tent.pmesh", input: packed[..60])
      == says("tent.pmesh is a pmesh file, so export won't replace it", 2)
    expect packed_tent() == packed
  })
}

test "whatever the output holds, it's replaced just if that can't lose a model" (
  start: Start,
  rest: List<u8>?,
  is_packing: Bool,
  is_piped: Bool,
) with scenarios {
  held = concat(["PMSH"[..start], rest else []])
  is_packed = held.starts_with("PMSH")
  with_tent(() => {
    (command, from, input, made) = if is_packing {
      ("pack", "tent.obj", copy tent.bytes, packed_tent())
    } else {
      ("export", "tent.pmesh", packed_tent(), copy tent.bytes)
    }

    write_file("delivery", held)
    result = run_command("{command} {if is_piped { "-" } else { from }} delivery", input)
    if held.is_empty() or is_packed == is_packing {
      expect result.exit_code == 0 and read_file_bytes("delivery") == made
    } else {
      expect result.exit_code == 2 and result.stderr.contains("delivery")
      expect read_file_bytes("delivery") == held
    }
  })
}

test "with its files swapped, a command refuses the output before it judges the input"
    with scenarios {
  with_tent(() => {
    expect run_command(each("pack tent.pmesh tent.obj", "export tent.obj tent.pmesh")).exit_code
      == 2
  })
}

test "an output that can't be read is left alone"
    with Fs, Disk, FileInfo, FileControl = FakeDisk.new() {
  held = each("", "PMSH", "notes")
  io.save("tent.obj", tent)
  io.save("out", held)
  file_details.chmod("out", 0o200)
  expect convert("tent.obj", "out", each(Format.all), bytes => pack_obj(bytes)) fails io.Error {
    path: "out",
    reason: :denied,
    ..,
  }

  expect Fs.files["out"] == held.bytes
}

test "a model that's saved there during a pack isn't replaced"
    with Fs, Disk, FileInfo, FileControl = FakeDisk.new() {
  io.save("tent.obj", tent)
  expect convert("tent.obj", "out", :pmesh, bytes => {
    Fs.files["out"] = copy rock.bytes
    pack_obj(bytes)
  }) fails OutputIsProtected { .. }

  expect io.read("out") == rock.bytes
}

test "whatever fails, the output is the old file or the new one" with scenarios {
  with_tent(() => {
    write_file("out", "PMSH, an earlier delivery")
    check_all_or_nothing("pack tent.obj out")
  })
}

test "an export during a pack sees the old file or the new one" with scenarios {
  with_tent(() => {
    write_file("ring.obj", obj.format(torus(4, 0)))
    check_concurrent("pack ring.obj tent.pmesh", "export tent.pmesh -")
  })
}
