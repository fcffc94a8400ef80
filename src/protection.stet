// Reads a command's input and saves its output, without replacing a file that mustn't be lost.
part of main

data OutputIsInput {}
data OutputIsProtected { path: Path, writing: Format }

// What a command writes, and why it would refuse to replace a file.
table Format | objection: LogLine {
  pmesh      | "isn't a pmesh file, so pack won't replace it"
  obj        | "is a pmesh file, so export won't replace it"
}

// A path of none means standard input or output.
fn convert(
  from: Path?,
  to: Path?,
  writing: Format,
  conversion: fn([u8]) -> Converted fails Refusal,
) {
  input = read_input(from, to)
  check_output(to, writing)
  converted = conversion(input)

  // A large model takes long enough for someone to have saved a file there meanwhile.
  check_output(to, writing)
  io.save_or_print(to, add => add(converted.bytes))
  for message in converted.messages { Log.line("pmesh: {system.unquoted_line(message)}") }
}

// Fails if the input is the file that the output would replace, even if it comes by `< FILE`.
fn read_input(from: Path?, to: Path?) -> List<u8> {
  if to is some(output) {
    if from is some(input) {
      if io.is_same_file(input, output) { fail OutputIsInput {} }
    } else if io.open_stdin() is some(input) {
      if io.stat(output) is some(stat) and stat.is_same_file(input.stat()) { fail OutputIsInput {} }
      return input.read_all()
    }
  }

  io.reader_or_stdin(from).read_all()
}

// Fails if the output is a file that mustn't be replaced, or that can't be read to find out.
fn check_output(to: Path?, writing: Format) {
  output = to else return
  if io.stat(output)?.kind != :file or is_standard_stream(output) { return }

  var start = List.filled(magic.size, u8(0))
  size = io.open(output).read_at(0, edit start)
  is_packed = start[..size] == magic.bytes
  may_replace = match writing {
    :pmesh => is_packed or size == 0
    :obj => not is_packed
  }

  if not may_replace { fail OutputIsProtected { path: output, writing } }
}

const standard_streams = [
  "/dev/stdout", "/dev/stderr", "/dev/fd/1", "/dev/fd/2", "/proc/self/fd/1", "/proc/self/fd/2",
]

// These, and links to them, are written as streams even if the shell has sent them to a file.
fn is_standard_stream(path: Path) -> Bool {
  if standard_streams.has(path.display()) { return true }
  file_details.metadata(path, follow: false)?.kind == :link
    and standard_streams.has(file_details.link_target(path).utf8_lossy())
}
