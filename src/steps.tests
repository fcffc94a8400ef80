// The walk through a simplified model that the other tests share.
import ./mesh { Mesh }
import ./model { Model }
import ./simplify { simplify }

// Every mesh from the coarse one to the original, made without going through a file.
pub fn every_step(model: Model) -> List<Mesh> {
  progression = simplify(model)
  var mesh = copy progression.coarse
  var steps: List<Mesh> = [mesh]
  for split in progression.splits {
    expect mesh.refine(split)
    steps.push(mesh)
  }

  expect mesh.to_model(model.palette) == model
  steps
}
