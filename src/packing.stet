// What it means for a file to hold a model. Only claims use this.
import ./container { Body, Container, file_bytes }
import ./fields { Version }
import ./model { Model, Palette }
import ./progression { Progression }
import ./records { can_hold, spells_coarse, splits_bytes }
import ./shape_rules { keeps_shape_rules }
import ./skin_rules { keeps_skin }

// A model, and all that `pack` makes of it on the way to a file.
pub data Packing { model: Model, progression: Progression, version: Version, bodies: List<Body> }

pub spec fn is_packing_of(file: [u8], model: Model) -> Bool {
  opaque
  any packing: Packing { packing.model == model and packing.makes(file) }
}

pub spec fn Packing.makes(self, file: [u8]) -> Bool {
  @is_sound() and file == file_bytes(@version, @bodies)
}

// The file may be cut short.
pub spec fn Packing.is_in(self, file: Container) -> Bool {
  @is_sound() and file.version == @version and file.stores(@bodies)
}

pub spec fn Packing.is_sound(self) -> Bool {
  last = @progression.splits.size
  @model.is_valid()
    and @progression.is_sound()
    and @progression.stages[last].is_whole(@model)
    and (every stage in @progression.stages { keeps_shape_rules(stage, @model) })
    and (every stage in @progression.stages { keeps_skin(stage, @model) })
    and are_bodies_of(@version, @bodies, @model.palette, @progression)
    and @bodies[@bodies.size - 1].triangles == @progression.triangles_at(last)
}

// Whether the first body has the coarse mesh, and each of the others has the next splits.
pub spec fn are_bodies_of(
  version: Version,
  bodies: [Body],
  palette: Palette,
  progression: Progression,
) -> Bool {
  bodies.size > 0
    and (every split in progression.splits { can_hold(version, split) })
    and bodies[0].triangles == progression.coarse.triangles.size
    and spells_coarse(version, bodies[0].bytes, palette, progression.coarse)
    and every index in 1..bodies.size {
      is_group_of(version, bodies[index], bodies[index - 1].triangles, progression)
    }
}

pub spec fn is_group_of(
  version: Version,
  body: Body,
  triangles_before: Int,
  progression: Progression,
) -> Bool {
  (from, to) = (progression.stage_with(triangles_before), progression.stage_with(body.triangles))
  0 <= from < to <= progression.splits.size
    and triangles_before == progression.triangles_at(from)
    and body.triangles == progression.triangles_at(to)
    and body.bytes == splits_bytes(version, progression.splits[from..to])
}
