// Turns a plan into a job that a plotter can draw.

part of meander

// How far a home's coordinates may be from 0.
const farthest_home = 1_000_000_000

// A plan's routes, in the order that a plotter draws them.
pub type Job { pub readonly passes: List<Pass> }

// The drawing of one of a plan's routes, without lifting the pen.
pub data Pass {
  // Which one it draws, as an index in the plan's `routes`.
  route_index: Int,
  // The same loop in the same direction, with step 0 where the pen enters it.
  route: Route,
}

// Makes a job for a pen that waits at `home`, which may be off the mask. Each pass starts at the
// undrawn cell that's nearest to the pen, as the crow flies. A tie goes to the smaller y, then the
// smaller x.
pub fn job(planned: Plan, home: Cell) -> Job fails Problem {
  if min(home.x, home.y) < -farthest_home or max(home.x, home.y) > farthest_home { fail :too_large }

  itinerary = itineraries.nearest_first(planned.tour, home)
  passes =
    itinerary.laps.map(lap => Pass { route_index: lap.index, route: Route { shape: :pass(lap) } })
  Job { passes }
}
