// Turns a plan into a job that a plotter can draw.

part of meander

// How far a home's coordinates may be from 0.
const farthest_home = 1_000_000_000

// A plan's routes, in the order that a plotter draws them. Its steps are numbered from 0, straight
// through its passes.
//
// `passes` is for callers to read. The job's lookups and its `Moves` use the same passes in
// `stored`, which can be shared without a copy.
pub type Job { pub readonly passes: List<Pass>, stored: Frozen<StoredJob> }
  claim @passes.size == @stored.passes.size
  claim every index, pass in @passes {
    pass.route.shape is :pass(around)
      and identical(around, @stored.passes[index].route)
      and pass.route_index == around.index
      and pass.steps == @stored.passes[index].steps
  }

// Where the pen waits.
pub spec fn Job.home(self) -> Cell { @stored.home }

// The drawing of one of a plan's routes, without lifting the pen.
pub data Pass {
  // Which one it draws, as an index in the plan's `routes`.
  route_index: Int,
  // The same loop in the same direction, with step 0 where the pen enters it.
  route: Route,
  // Which of the job's steps it takes.
  steps: Section,
}

// Makes a job for a pen that waits at `home`, which may be off the mask. Each pass starts at the
// undrawn cell that's nearest to the pen, as the crow flies. A tie goes to the smaller y, then the
// smaller x.
pub fn job(planned: Plan, home: Cell) -> Job fails Problem {
  claim never panics
  claim terminates
  claim succeeds == (home.x.abs() <= 1_000_000_000 and home.y.abs() <= 1_000_000_000)
  claim if succeeds {
    result.home() == home and result.passes.size == planned.routes.size
  }

  claim if succeeds { identical(result.stored.plan, planned.stored) }
  claim if succeeds {
    every cell: Cell {
      (result.step_at(cell) is none) == (planned.locate(cell) is none)
    }
  }

  if min(home.x, home.y) < -farthest_home or max(home.x, home.y) > farthest_home { fail :too_large }

  stored = Frozen.of(stored_job.nearest_first(planned.stored, home))
  passes = stored.passes.map(pass => {
    Pass {
      route_index: pass.route.index,
      route: Route { shape: :pass(pass.route) },
      steps: pass.steps,
    }
  })

  Job { passes, stored }
}

// How many cells the job draws.
pub fn Job.size(self) -> Int { @stored.size() }

// Where the pen is at a step, or none if the job has no such step.
pub fn Job.cell_at(self, step: Int) -> Cell? {
  claim never panics
  claim terminates

  @stored.cell_at(step)
}

// When the job draws a cell, or none if it never does.
pub fn Job.step_at(self, cell: Cell) -> Int? {
  claim never panics
  claim terminates

  @stored.step_at(cell)
}
