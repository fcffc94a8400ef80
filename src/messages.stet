// The words in which the commands tell the user about a model or a packed file.
import system
import ./archive { Damage, NoModel, Unpacked }
import ./backs { LongNormal }
import ./container { Container }
import ./obj { BadLine, Extra }

pub const no_triangles = "the model has no triangles"
pub const no_line_break = "warning: the last line has no line break, so the model may be cut short"

pub fn bad_line(line: BadLine) -> Text { "line {line.line_number}: {line.problem.message}" }

pub fn left_out(extras: [Extra]) -> Text {
  "warning: left out {extras.map(extra => extra.label).join(", ")}"
}

pub fn packed(file: Container) -> Text {
  range = "from {file.levels[0].triangles} to {original_triangles(file)} triangles"
  "packed {file.levels.size.with_noun("level", "levels")}, {range}, in {file.bytes.size} bytes"
}

pub fn cut_short(last_level: Size) -> Text {
  "warning: the file is cut short after level {last_level}"
}

pub fn exported(file: Container, unpacked: Unpacked) -> Text {
  triangles = "{unpacked.mesh.triangles.size} of {original_triangles(file)} triangles"
  "exported {triangles} from the first {file.levels[unpacked.level].end} bytes"
}

// `with_noun` would write 1,200 with a comma, which no other count of triangles has.
pub fn added_backs(count: Size) -> Text {
  "added {count} back face{if count == 1 { "" } else { "s" }}"
}

pub fn no_model(file: Container, reason: NoModel) -> Text {
  match reason {
    :over_budget(needed) => "the coarse model needs a budget of {needed}"
    :cut_short =>
      "the file has only {file.bytes.size} bytes, and its coarse model needs {file.levels[0].end}"
    :no_such_material(name) => "the model has no material named \"{system.decode_file_name(name)}\""
  }
}

pub fn damaged(damage: Damage) -> Text {
  if damage.level == 0 { return "the coarse model is damaged" }
  "level {damage.level} is damaged, but --budget {damage.sound_budget} still exports"
}

pub fn long_normal(long: LongNormal) -> Text {
  normal = long.normal.text.value.utf8_lossy()
  "reversing the normal {normal} would take a number past 32 characters"
}

fn original_triangles(file: Container) -> Size { file.levels[file.levels.size - 1].triangles }
