// The pmesh command: its arguments and exit codes. Only this module may use files.
part protection

import cli
import file_details
import io
import system
import ./archive { no_budget }
import ./container { magic }
import ./conversions { Converted, Refusal, export_obj, open_or_refuse, pack_obj }
import ./messages
import ./report { report }

// Stores a scenery model as a coarse shape and refinements, so one file serves any triangle budget.
type Command =
  | pack(model: cli.FileOrDash, out: cli.FileOrDash, Keep)     // make a pmesh file of an OBJ model
  | export(file: cli.FileOrDash, out: cli.FileOrDash, Client)  // write the best OBJ model that fits
  | levels(file: cli.FileOrDash)                               // list each level's cost in bytes

data Keep {
  shape_only: Bool,  // leave out texture coordinates and normals
}

data Client {
  budget: Size?,          // the most triangles to export, counting back faces
  two_sided: List<Text>,  // add a back face to each triangle of this material
}

Command is cli.Cli
Keep is cli.Cli

Client is cli.Cli {
  budget as "-b --budget N", two_sided as "--two-sided MATERIAL"
}

// No file is written unless it has passed the check, and there's no other way to write one.
claim before io.save_or_print(out, _) { last check_output(to: out) returned _ }

claim never uses files except [files.read, io.save_or_print]

fn main() -> u8 {
  command = cli.read<Command>("pmesh") catch e { return cli.report(e) }
  run(command) catch failure {
    return match failure {
      Refusal(refusal) => io.report(1, "pmesh: {system.unquoted_line(refusal.message)}")
      OutputIsInput(_) => io.report(2, "pmesh: the output would overwrite the input")
      OutputIsProtected(e) => io.report(2, "pmesh: {e.path} {e.writing.objection}")
      io.Error(e) => io.report(2, "pmesh: {e}")
    }
  }

  0
}

fn run(command: Command) {
  match command {
    :pack(model, out, keep) =>
      convert(model.path(), out.path(), :pmesh, bytes => pack_obj(bytes, keep.shape_only))
    :export(file, out, client) => {
      names = client.two_sided.map(name => system.raw_name_bytes(name))
      convert(
        file.path(),
        out.path(),
        :obj,
        bytes => export_obj(bytes, client.budget else no_budget, names),
      )
    }
    :levels(file) => print_levels(file.path())
  }
}

fn print_levels(from: Path?) {
  claim never panics

  bytes = io.reader_or_stdin(from).read_all()
  file = open_or_refuse(bytes)
  table = report(file)
  io.with_stdout(add => add(table.text))
  if table.first_damage is some(damage) { fail Refusal { message: messages.damaged(damage) } }
}
