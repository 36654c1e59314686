// Turns a mask into a plan, which has a route for each of its parts.

part of meander

// The routes through a mask. There's one for each part whose blocks are connected by their sides,
// in the order that reading the mask line by line comes to them. Each starts at the leftmost cell
// of its top row, and ends just below that. The routes all read the plan's one set of tables.
pub type Plan { pub readonly routes: List<Route>, stored: Frozen<StoredPlan> }
  claim @routes.size == @stored.loops.size
  claim every index, route in @routes {
    route.shape is :part(stored, steps)
      and identical(stored, @stored)
      and steps == @stored.loops[index]
  }

// Where a plan visits a cell: an index in its `routes`, and a step of that route.
pub data Place { route: Int, step: Int }

// What a mask's routes should have more of.
pub type Favor =
  // The route turns at about every other cell, and stays close to where it just was.
  | turns
  // The route has long lines and few turns, so it's less compact.
  | straight_runs

// Plans the routes through a mask.
pub fn plan(mask: Mask, favor: Favor = :turns) -> Plan {
  claim never panics except ["deep recursion"]
  claim terminates
  claim every cell: Cell { (result.locate(cell) is not none) == mask.has_cell(cell) }

  // Neighbors are on the same route, so no connected part is split among several.
  claim every a: Cell {
    every b: Cell {
      if cells.share_a_side(a, b) and mask.has_cell(a) and mask.has_cell(b) {
        result.locate(a)?.route == result.locate(b)?.route
      }
    }
  }

  forest = match favor {
    :turns => compact.grow(mask)
    :straight_runs => straight.grow(mask)
  }

  stored = Frozen.of(stored_plan.wind(forest))
  Plan { routes: stored.loops.map(steps => Route { shape: :part(stored, steps) }), stored }
}

// Which route visits a cell and when, or none if the cell isn't in the mask.
pub fn Plan.locate(self, cell: Cell) -> Place? {
  claim never panics
  claim terminates

  step = try @stored.step_at(cell)
  route = @stored.loop_at(step)
  Place { route, step: step - @stored.loops[route].start }
}
