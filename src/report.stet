// The table of what each level costs, and whether this copy of the file can supply it.
import unicode
import ./archive { NoModel, no_budget, unpack }
import ./container { Container, DamagedLevel }

pub data Report { text: Text, first_damaged: Size? }

// A level is unusable if it's all there, but builds on a damaged one.
type Status = ok | missing | damaged | unusable

pub fn report(file: Container) -> Report {
  claim never panics
  claim terminates
  claim if result.first_damaged is some(level) { level < file.levels.size }

  first_damaged = find_damage(file)
  header_size = "{file.levels[0].start}"
  var rows: List<List<Text>> = [
    ["level", "triangles", "bytes", "total", "status"],
    ["header", "", header_size, header_size, Status.ok.name],
  ]
  for index, level in file.levels {
    numbers = [index, level.triangles, level.end - level.start, level.end]
    var row: List<Text> = numbers.map(number => "{number}")
    row.push(status(file, index, first_damaged).name)
    rows.push(row)
  }

  Report {
    text: unicode.format_table(rows, [:right, :right, :right, :right, :left]),
    first_damaged,
  }
}

// This applies every refinement, so that a level is only called ok if it can be exported.
fn find_damage(file: Container) -> Size? {
  _ = unpack(file, no_budget) catch failure {
    return match failure {
      DamagedLevel(damaged) => damaged.index
      NoModel(_) => none
    }
  }

  none
}

fn status(file: Container, index: Size, first_damaged: Size?) -> Status {
  if not file.holds(file.levels[index]) { return :missing }
  damaged = first_damaged else return :ok
  if index < damaged { :ok } else if index == damaged { :damaged } else { :unusable }
}
