// What `pack` and `export` make of their input's bytes, or why they refuse it.
import ./archive { Damage, NoModel, Unpacked }
import ./container { Container }
import ./messages
import ./model { Name }
import ./obj
import ./packing { is_packing_of }

// What to write, and what to tell the user once it's written.
pub data Converted { bytes: List<u8>, messages: List<Text> }

// The input was read, but can't be used.
pub data Refusal { message: Text }

pub fn pack_obj(text: [u8], is_shape_only: Bool = false) -> Converted {
  claim never panics except ["deep recursion"]

  // Any model that has a triangle is packed, into a file that guarantees.stet applies to.
  claim if obj.parse(text, is_shape_only) returns given and given.model.triangles.size > 0 {
    succeeds and is_packing_of(result.bytes, given.model)
  }

  parsed = obj.parse(text, is_shape_only) catch e { fail Refusal { message: messages.bad_line(e) } }
  if parsed.model.triangles.is_empty() { fail Refusal { message: messages.no_triangles } }

  bytes = archive.pack(parsed.model)
  var said = List<Text>()
  if not text.ends_with("\n") { said.push(messages.no_line_break) }
  if not parsed.left_out.is_empty() { said.push(messages.left_out(parsed.left_out)) }
  said.push(messages.packed(open_or_refuse(bytes)))
  Converted { bytes, messages: said }
}

pub fn export_obj(bytes: [u8], budget: Size, two_sided: [Name] = []) -> Converted {
  claim never panics
  claim terminates

  // It writes the model that guarantees.stet is about, and refuses nothing else.
  claim if succeeds {
    result.bytes
      == obj.format(archive.unpack(container.open(bytes), budget, two_sided).backed_model())
  }

  claim if container.open(bytes) returns opened
      and archive.unpack(opened, budget, two_sided) returns found
      and found.backed_model() returns _ {
    succeeds
  }

  file = open_or_refuse(bytes)
  unpacked = unpack_or_refuse(file, budget, two_sided)
  var said = List<Text>()
  if unpacked.is_cut_short { said.push(messages.cut_short(unpacked.level)) }
  said.push(messages.exported(file, unpacked))
  if not two_sided.is_empty() { said.push(messages.added_backs(unpacked.backs)) }

  model = unpacked.backed_model() catch e { fail Refusal { message: messages.long_normal(e) } }
  Converted { bytes: obj.format(model), messages: said }
}

pub fn open_or_refuse(bytes: [u8]) -> Container {
  container.open(bytes) catch problem { fail Refusal { message: problem.message } }
}

fn unpack_or_refuse(file: Container, budget: Size, two_sided: [Name]) -> Unpacked {
  archive.unpack(file, budget, two_sided) catch failure {
    message = match failure {
      NoModel(reason) => messages.no_model(file, reason)
      Damage(damage) => messages.damaged(damage)
    }

    fail Refusal { message }
  }
}
