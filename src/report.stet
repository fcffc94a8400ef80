// The table of what each level costs, and whether this copy of the file can supply it.
import unicode
import ./archive { Damage, NoModel, no_budget, unpack }
import ./container { Container }

pub data Report { text: Text, first_damage: Damage? }

// A level is unusable if it's all there, but builds on a damaged one.
type Status = ok | missing | damaged | unusable

pub fn report(file: Container) -> Report {
  claim never panics
  claim terminates
  claim if result.first_damage is some(damage) { damage.level < file.levels.size }

  first_damage = find_damage(file)
  header_size = "{file.levels[0].start}"
  heading: List<List<Text>> = [
    ["level", "triangles", "bytes", "total", "status"],
    ["header", "", header_size, header_size, Status.ok.name],
  ]

  rows = heading + level_rows(file, first_damage?.level)
  Report { text: unicode.format_table(rows, [:right, :right, :right, :right, :left]), first_damage }
}

// A level's bytes are what it adds to the total of the row above.
spec fn is_row_of(row: [Text], file: Container, index: Size) -> Bool {
  level = file.levels.get(index) else return false
  sent_before = if index == 0 { level.start } else { file.levels[index - 1].end }
  row.size == 5
    and row[0] == signed_decimal(index)
    and row[1] == signed_decimal(level.triangles)
    and row[2] == signed_decimal(level.end - sent_before)
    and row[3] == signed_decimal(level.end)
    and (row[4] == "missing") == (file.bytes.size < level.end)
    and if row[4] == "ok" { file.is_intact(level) }
}

fn level_rows(file: Container, first_damaged: Size?) -> List<List<Text>> {
  proved require is_sound_before(file, first_damaged)
  claim result.size == file.levels.size
    and every index, row in result { is_row_of(row, file, index) }

  var rows = List<List<Text>>()
  for index, level in file.levels {
    (cost, state) = (level.end - level.start, status(file, index, first_damaged))
    rows.push(["{index}", "{level.triangles}", "{cost}", "{level.end}", state.name])
  }

  rows
}

spec fn is_sound_before(file: Container, first_damaged: Size?) -> Bool {
  every index, level in file.levels {
    if index < (first_damaged else file.levels.size) and level.end <= file.bytes.size {
      file.is_intact(level)
    }
  }
}

// This applies every refinement, so that a level is only called ok if it can be exported.
fn find_damage(file: Container) -> Damage? {
  claim is_sound_before(file, result?.level)

  prove every later in 0..file.levels.size {
    every earlier in 0..later { file.levels[earlier].end <= file.levels[later].end }
  }

  _ = unpack(file, no_budget) catch failure {
    return match failure {
      Damage(damage) => damage
      NoModel(_) => none
    }
  }

  none
}

fn status(file: Container, index: Size, first_damaged: Size?) -> Status {
  if not file.holds(file.levels[index]) { return :missing }
  damaged = first_damaged else return :ok
  if index < damaged { :ok } else if index == damaged { :damaged } else { :unusable }
}
