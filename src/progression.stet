// A coarse mesh, and the splits that lead from it back to the original.
import ./mesh { Mesh, Split, is_step }

// `stages` has each mesh that the collapses went through, from the coarse one to the original.
pub data Progression { coarse: Mesh, splits: List<Split>, stages: ProofOnly<List<Mesh>> }

// Whether each split records the collapse between its stage and the next.
pub spec fn is_series(stages: [Mesh], splits: [Split]) -> Bool {
  stages.size == splits.size + 1
    and (every at in 0..splits.size { is_step(stages[at + 1], splits[at], stages[at]) })
    and (every at in 0..stages.size {
      stages[at].triangles.size == stages[0].triangles.size + 2 * at
    })
}

pub spec fn Progression.triangles_at(self, stage: Int) -> Int { @coarse.triangles.size + 2 * stage }

pub spec fn Progression.stage_with(self, triangles: Int) -> Int {
  (triangles - @coarse.triangles.size) / 2
}

pub spec fn Progression.is_sound(self) -> Bool {
  is_series(@stages, @splits) and identical(@stages[0], @coarse)
}

pub spec fn Progression.has_stage(self, mesh: Mesh) -> Bool {
  at = @stage_with(mesh.triangles.size)
  mesh.triangles.size == @triangles_at(at)
    and @stages.get(at) is some(stage)
    and mesh.matches(stage)
}

// Whether these splits come next after the stage that has this many triangles.
pub spec fn Progression.continues_with(self, triangles: Int, next: [Split]) -> Bool {
  at = @stage_with(triangles)
  0 <= at <= @splits.size and next.is_prefix_of(@splits[at..])
}

pub spec fn Progression.leads_on(self, mesh: Mesh, next: [Split]) -> Bool {
  @is_sound() and @has_stage(mesh) and @continues_with(mesh.triangles.size, next)
}
