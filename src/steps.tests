// Checks of a simplified model that the other tests share.
import ./collapses { Original, collapse_in_turn }
import ./edge_queue { Edge }
import ./fans { Fans }
import ./measures { boundary_sides }
import ./mesh { Mesh }
import ./model { Model, Point, Triangle }
import ./simplify { simplify }
import ./solids { Solids }
import ./texture_seams { texture_seam_vertices }

// Every mesh from the coarse one to the original, made without going through a file.
pub fn every_step(model: Model) -> List<Mesh> {
  progression = simplify(model)
  var mesh = copy progression.coarse
  var steps: List<Mesh> = [mesh]
  for split in progression.splits {
    expect mesh.refine(split)
    steps.push(mesh)
  }

  expect mesh.to_model(model.palette) == model
  steps
}

pub fn expect_nothing_left_to_collapse(model: Model) {
  coarse = simplify(model).coarse
  pinned = Set.of(boundary_sides(model.triangles).map(edge => edge.0))
    .union(texture_seam_vertices(model.triangles, model.skin.textures))

  // A removed triangle is stood in for by one on a spare vertex, so that the others keep their ids.
  spare = model.vertices.size
  left = Model {
    palette: model.palette,
    vertices: model.vertices + [Point { x: 0, y: 0, z: 0 }],
    triangles: List.filled_by(model.triangles.size, id => {
      coarse.triangles.get(id) else Triangle { a: spare, b: spare, c: spare }
    }),
  }

  fans = Fans.of(left)
  original = Original { model, pinned, smooth: Map() }
  var mesh = copy coarse, solids = Solids.of(left, Mesh.of(left), fans)
  for _, triangle in coarse.triangles {
    for vertex in triangle.corners() {
      edge = Edge.between(vertex, triangle.next(vertex))
      outcome = collapse_in_turn(edit mesh, edit solids, fans, original, edge, F64.infinity())
      expect outcome is :blocked
    }
  }
}
