// Turns a plan into a job that a plotter can draw.

part of meander

// How far a home's coordinates may be from 0.
const farthest_home = 1_000_000_000

// A plan's routes, in the order that a plotter draws them. Its steps are numbered from 0, straight
// through its passes.
pub type Job { pub readonly passes: List<Pass>, itinerary: Frozen<Itinerary> }

// The drawing of one of a plan's routes, without lifting the pen.
pub data Pass {
  // Which one it draws, as an index in the plan's `routes`.
  route_index: Int,
  // The same loop in the same direction, with step 0 where the pen enters it.
  route: Route,
  // Which of the job's steps it takes.
  steps: Section,
}

// Makes a job for a pen that waits at `home`, which may be off the mask. Each pass starts at the
// undrawn cell that's nearest to the pen, as the crow flies. A tie goes to the smaller y, then the
// smaller x.
pub fn job(planned: Plan, home: Cell) -> Job fails Problem {
  if min(home.x, home.y) < -farthest_home or max(home.x, home.y) > farthest_home { fail :too_large }

  itinerary = Frozen.of(itineraries.nearest_first(planned.tour, home))
  passes = itinerary.legs.map(leg => {
    Pass { route_index: leg.lap.index, route: Route { shape: :pass(leg.lap) }, steps: leg.steps }
  })

  Job { passes, itinerary }
}

// How many cells the job draws.
pub fn Job.size(self) -> Int { @itinerary.size() }

// Where the pen is at a step, or none if the job has no such step.
pub fn Job.cell_at(self, step: Int) -> Cell? { @itinerary.cell_at(step) }

// When the job draws a cell, or none if it never does.
pub fn Job.step_at(self, cell: Cell) -> Int? { @itinerary.step_at(cell) }

// Cuts the job into `count` sections, just as a route is cut. One may span several passes.
pub fn Job.sections(self, count: Int) -> List<Section> fails Problem {
  sections.divide(@size(), count)
}
