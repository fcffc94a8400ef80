// The pmesh command: its arguments, files, messages and exit codes.
import cli
import file_details
import io
import system
import ./archive { Damage, NoModel, Unpacked, no_budget }
import ./container { Container, magic }
import ./model { Name }
import ./obj
import ./packing { is_packing_of }
import ./report { report }

// Stores a scenery model as a coarse shape and refinements, so one file serves any triangle budget.
type Command =
  | pack(model: cli.FileOrDash, out: cli.FileOrDash, Keep)     // make a pmesh file of an OBJ model
  | export(file: cli.FileOrDash, out: cli.FileOrDash, Client)  // write the best OBJ model that fits
  | levels(file: cli.FileOrDash)                               // list each level's cost in bytes

data Keep {
  shape_only: Bool,  // leave out texture coordinates and normals
}

data Client {
  budget: Size?,          // the most triangles to export, counting back faces
  two_sided: List<Text>,  // add a back face to each triangle of this material
}

Command is cli.Cli
Keep is cli.Cli

Client is cli.Cli {
  budget as "-b --budget N", two_sided as "--two-sided MATERIAL"
}

// The input was read, but can't be used.
data Refusal { message: Text }
data OutputIsInput {}
data OutputIsProtected { path: Path, writing: Format }

// What a command writes, and why it would refuse to replace a file.
table Format | objection: LogLine {
  pmesh      | "isn't a pmesh file, so pack won't replace it"
  obj        | "is a pmesh file, so export won't replace it"
}

// No file is written unless it has passed the check, and there's no other way to write one.
claim before io.save_or_print(out, _) { last check_output(to: out) returned _ }

claim never uses files except [files.read, io.save_or_print]

fn main() -> u8 {
  command = cli.read<Command>("pmesh") catch e { return cli.report(e) }
  run(command) catch failure {
    return match failure {
      Refusal(refusal) => io.report(1, "pmesh: {system.unquoted_line(refusal.message)}")
      OutputIsInput(_) => io.report(2, "pmesh: the output would overwrite the input")
      OutputIsProtected(e) => io.report(2, "pmesh: {e.path} {e.writing.objection}")
      io.Error(e) => io.report(2, "pmesh: {e}")
    }
  }

  0
}

fn run(command: Command) {
  match command {
    :pack(model, out, keep) =>
      convert(model.path(), out.path(), :pmesh, bytes => pack(bytes, keep.shape_only))
    :export(file, out, client) => {
      names = client.two_sided.map(name => system.raw_name_bytes(name))
      convert(
        file.path(),
        out.path(),
        :obj,
        bytes => export(bytes, client.budget else no_budget, names),
      )
    }
    :levels(file) => print_levels(file.path())
  }
}

// What to write, and what to tell the user once it's written.
data Converted { bytes: List<u8>, messages: List<Text> }

// A path of none means standard input or output.
fn convert(
  from: Path?,
  to: Path?,
  writing: Format,
  conversion: fn([u8]) -> Converted fails Refusal,
) {
  input = read_input(from, to)
  check_output(to, writing)
  converted = conversion(input)

  // A large model takes long enough for someone to have saved a file there meanwhile.
  check_output(to, writing)
  io.save_or_print(to, add => add(converted.bytes))
  for message in converted.messages { Log.line("pmesh: {system.unquoted_line(message)}") }
}

// Fails if the input is the file that the output would replace, even if it comes by `< FILE`.
fn read_input(from: Path?, to: Path?) -> List<u8> {
  if to is some(output) {
    if from is some(input) {
      if io.is_same_file(input, output) { fail OutputIsInput {} }
    } else if io.open_stdin() is some(input) {
      if io.stat(output) is some(stat) and stat.is_same_file(input.stat()) { fail OutputIsInput {} }
      return input.read_all()
    }
  }

  io.reader_or_stdin(from).read_all()
}

// Fails if the output is a file that mustn't be replaced, or that can't be read to find out.
fn check_output(to: Path?, writing: Format) {
  output = to else return
  if io.stat(output)?.kind != :file or is_standard_stream(output) { return }

  var start = List.filled(magic.size, u8(0))
  size = io.open(output).read_at(0, edit start)
  is_packed = start[..size] == magic.bytes
  may_replace = match writing {
    :pmesh => is_packed or size == 0
    :obj => not is_packed
  }

  if not may_replace { fail OutputIsProtected { path: output, writing } }
}

const standard_streams = [
  "/dev/stdout", "/dev/stderr", "/dev/fd/1", "/dev/fd/2", "/proc/self/fd/1", "/proc/self/fd/2",
]

// These, and links to them, are written as streams even if the shell has sent them to a file.
fn is_standard_stream(path: Path) -> Bool {
  if standard_streams.has(path.display()) { return true }
  file_details.metadata(path, follow: false)?.kind == :link
    and standard_streams.has(file_details.link_target(path).utf8_lossy())
}

fn pack(text: [u8], is_shape_only: Bool = false) -> Converted {
  claim never panics except ["deep recursion"]

  // Any model that has a triangle is packed, into a file that guarantees.stet applies to.
  claim if obj.parse(text, is_shape_only) returns given and given.model.triangles.size > 0 {
    succeeds and is_packing_of(result.bytes, given.model)
  }

  parsed = obj.parse(text, is_shape_only) catch e {
    fail Refusal { message: "line {e.line_number}: {e.problem.message}" }
  }

  if parsed.model.triangles.is_empty() { fail Refusal { message: "the model has no triangles" } }

  bytes = archive.pack(parsed.model)
  levels = open(bytes).levels
  var messages = List<Text>()
  if not text.ends_with("\n") {
    messages.push("warning: the last line has no line break, so the model may be cut short")
  }

  if not parsed.left_out.is_empty() {
    messages.push("warning: left out {parsed.left_out.map(extra => extra.label).join(", ")}")
  }

  range = "from {levels[0].triangles} to {parsed.model.triangles.size} triangles"
  messages.push("packed {levels.size.with_noun("level", "levels")}, {range}, in {bytes.size} bytes")
  Converted { bytes, messages }
}

fn export(bytes: [u8], budget: Size, two_sided: [Name] = []) -> Converted {
  claim never panics
  claim terminates

  // It writes the model that guarantees.stet is about, and refuses nothing else.
  claim if succeeds {
    result.bytes
      == obj.format(archive.unpack(container.open(bytes), budget, two_sided).backed_model())
  }

  claim if container.open(bytes) returns opened
      and archive.unpack(opened, budget, two_sided) returns found
      and found.backed_model() returns _ {
    succeeds
  }

  file = open(bytes)
  unpacked = unpack(file, budget, two_sided)
  var messages = List<Text>()
  if unpacked.is_cut_short {
    messages.push("warning: the file is cut short after level {unpacked.level}")
  }

  original = file.levels[file.levels.size - 1]
  triangles = "{unpacked.mesh.triangles.size} of {original.triangles} triangles"
  messages.push("exported {triangles} from the first {file.levels[unpacked.level].end} bytes")
  if not two_sided.is_empty() {
    messages.push("added {unpacked.backs} back face{if unpacked.backs == 1 { "" } else { "s" }}")
  }

  model = unpacked.backed_model() catch long {
    normal = long.normal.text.value.utf8_lossy()
    fail Refusal { message: "reversing the normal {normal} would take a number past 32 characters" }
  }

  Converted { bytes: obj.format(model), messages }
}

fn print_levels(from: Path?) {
  claim never panics

  bytes = io.reader_or_stdin(from).read_all()
  file = open(bytes)
  table = report(file)
  io.with_stdout(add => add(table.text))
  if table.first_damage is some(damage) { fail Refusal { message: describe(damage) } }
}

fn open(bytes: [u8]) -> Container {
  container.open(bytes) catch problem { fail Refusal { message: problem.message } }
}

fn unpack(file: Container, budget: Size, two_sided: [Name]) -> Unpacked {
  archive.unpack(file, budget, two_sided) catch failure {
    message = match failure {
      NoModel(:over_budget(needed)) => "the coarse model needs a budget of {needed}"
      NoModel(:cut_short) =>
        "the file has only {file.bytes.size} bytes, and its coarse model needs {file.levels[0].end}"
      NoModel(:no_such_material(name)) =>
        "the model has no material named \"{system.decode_file_name(name)}\""
      Damage(damage) => describe(damage)
    }

    fail Refusal { message }
  }
}

fn describe(damage: Damage) -> Text {
  if damage.level == 0 { return "the coarse model is damaged" }
  "level {damage.level} is damaged, but --budget {damage.sound_budget} still exports"
}
