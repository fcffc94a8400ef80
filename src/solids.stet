// Keeps track of the volume of each solid: a connected piece of a model that has no open border.
//
// A low roof can sink onto its floor, or a bowl's outside pass through its inside, without any
// triangle turning far enough to count as flipped.
import big { Integer }
import ./boundaries { border_vertices }
import ./fans { Fans }
import ./geometry { Face, pyramid_volume }
import ./mesh { Mesh, Split, describes }
import ./model { Model, VertexId }

// A piece goes by its lowest vertex. `volumes` leaves out those that are open, or came in flat.
pub type Solids { pub readonly piece_of: List<VertexId>, volumes: Map<VertexId, Integer> }

pub fn Solids.of(model: Model, mesh: Mesh, fans: Fans) -> Solids {
  proved require model.is_valid() and mesh.is_whole(model) and fans.agree_with(mesh)
  claim never panics except ["deep recursion"]
  claim result.piece_of.size == model.vertices.size

  piece_of = find_pieces(model, mesh, fans)
  var volumes = Map<VertexId, Integer>()
  for triangle in model.triangles {
    piece = piece_of[triangle.a]
    edit volume = volumes.get_or_insert(piece, Integer.from_int(0))
    volume = volume.add(pyramid_volume(Face.of(model.vertices, triangle), model.vertices[piece]))
  }

  border = border_vertices(model.triangles)
  for vertex, piece in piece_of {
    if border.has(vertex) { volumes.swap_remove(piece) }
  }

  volumes.retain((_, volume) => not volume.is_zero())
  Solids { piece_of, volumes }
}

// Returns the lowest vertex that each vertex is connected to.
fn find_pieces(model: Model, mesh: Mesh, fans: Fans) -> List<VertexId> {
  proved require model.is_valid() and mesh.is_whole(model) and fans.agree_with(mesh)
  claim never panics
  claim result.size == model.vertices.size and every piece in result { piece < result.size }

  var piece_of: List<VertexId> = List.filled_by(model.vertices.size, vertex => vertex)
  for start in 0..piece_of.size {
    if piece_of[start] != start { continue }
    var waiting: List<VertexId> = [start]
    while waiting.pop() is some(vertex) {
      invariant every other in waiting { mesh.vertices.has(other) }

      for id in fans.around(vertex) {
        for corner in mesh.triangles[id].corners() {
          if piece_of[corner] != start { waiting.push(corner) }
          piece_of[corner] = start
        }
      }
    }
  }

  piece_of
}

// What a collapse would add to its piece's volume. It's measured from the vertex that goes, where
// the triangles enclose nothing until they move.
pub fn volume_gained(mesh: Mesh, split: Split) -> Integer {
  proved require mesh.has_corners() and describes(split, mesh)
  claim never panics except ["deep recursion"]

  var gain = Integer.from_int(0)
  for id in split.moved {
    moved = mesh.face(mesh.triangles[id].replacing(split.vertex, split.parent))
    gain = gain.add(pyramid_volume(moved, mesh.vertices[split.vertex]))
  }

  gain
}

// Whether the vertex is on a solid that this gain would flatten or turn inside out.
pub fn Solids.is_spoiled_by(self, vertex: VertexId, gain: Integer) -> Bool {
  proved require vertex < @piece_of.size
  claim never panics

  @volumes.get(@piece_of[vertex]) is some(volume) and volume.add(gain).sign() != volume.sign()
}

pub fn Solids.add(edit self, vertex: VertexId, gain: Integer) {
  proved require vertex < @piece_of.size
  claim never panics
  claim @piece_of == old @piece_of

  if edit @volumes.get(@piece_of[vertex]) is some(volume) { volume = volume.add(gain) }
}
