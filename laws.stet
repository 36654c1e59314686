// The rules that relate several of the package's calls, which a caller's own proofs may cite. They
// hold for every route, plan and job. The two about sections are in sections.stet.

part of meander

// Every step has a cell, and that cell leads back to it. So no cell is visited twice.
pub proof fn step_is_found_again(route: Route, step: Int) {
  claim (route.cell_at(step) is not none) == (0 <= step < route.size())
  claim if route.cell_at(step) is some(cell) { route.step_at(cell) == step }
}

// If a cell is said to have a step, the route really is there at that step.
pub proof fn cell_is_found_again(route: Route, cell: Cell) {
  claim if route.step_at(cell) is some(step) { route.cell_at(step) == cell }

  match route.shape {
    :rectangle(area) => hilbert.cell_is_found_again(area, cell)
    :part(stored, _) => stored_plan.cell_is_found_again(stored.value, cell)
    :pass(around) => pass_route.cell_is_found_again(around, cell)
  }
}

pub proof fn never_jumps(route: Route, step: Int) {
  require 1 <= step < route.size()
  claim route.cell_at(step - 1) is some(from)
    and route.cell_at(step) is some(to)
    and cells.share_a_side(from, to)

  match route.shape {
    :rectangle(area) => hilbert.never_jumps(area, step)
    :part(stored, steps) => stored_plan.never_jumps(stored.value, steps, steps.start + step)
    :pass(around) => pass_route.never_jumps(around, step)
  }
}

// A cell that's located is on the route that's named, at the step that's named.
pub proof fn located_cell_is_visited(planned: Plan, cell: Cell) {
  claim if planned.locate(cell) is some(place) {
    0 <= place.route < planned.routes.size
      and planned.routes[place.route].cell_at(place.step) == cell
  }

  stored_plan.cell_is_found_again(planned.stored.value, cell)
}

// Whatever a route visits is located there. So no two routes share a cell, and none leaves the
// mask.
pub proof fn visited_cell_is_located(planned: Plan, route: Int, step: Int) {
  require 0 <= route < planned.routes.size
  claim if planned.routes[route].cell_at(step) is some(cell) {
    planned.locate(cell) == Place { route, step }
  }
}

// `Mask.new` is only proved for the functions that the package gives it. This one stands for all
// those whose answer depends on nothing but the block.
pub proof fn mask_has_the_chosen_cells(
  columns: Int,
  rows: Int,
  chosen: Set<(Int, Int)>,
  cell: Cell,
) {
  claim if Mask.new(columns, rows, (column, row) => chosen.has((column, row))) returns mask {
    mask.has_cell(cell)
      == (0 <= cell.x < 2 * columns
        and 0 <= cell.y < 2 * rows
        and chosen.has((cell.x / 2, cell.y / 2)))
  }
}

// No route is empty, and each ends just below where it began.
pub proof fn ends_beside_its_start(planned: Plan, index: Int) {
  require 0 <= index < planned.routes.size

  spec route = planned.routes[index]
  claim route.cell_at(0) is some(first)
    and route.cell_at(route.size() - 1) is some(last)
    and last.x == first.x
    and last.y == first.y + 1
}

// Every step of a job has a cell, and that cell leads back to it. So no cell is drawn twice.
pub proof fn job_step_is_found_again(made: Job, step: Int) {
  claim (made.cell_at(step) is not none) == (0 <= step < made.size())
  claim if made.cell_at(step) is some(cell) { made.step_at(cell) == step }
}

pub proof fn job_cell_is_found_again(made: Job, cell: Cell) {
  claim if made.step_at(cell) is some(step) { made.cell_at(step) == cell }

  stored_job.cell_is_found_again(made.stored.value, cell)
}

// Of the cells that are still to be drawn, a pass starts at the one that's nearest to the pen. That
// is at the cell before, or at home if there is none.
pub proof fn pass_starts_at_the_nearest(made: Job, index: Int, later: Int) {
  require 0 <= index < made.passes.size

  spec start = made.passes[index].steps.start
  claim if later >= start and made.cell_at(later) is some(undrawn) {
    made.cell_at(start) is some(first)
      and cells.is_preferred(made.cell_at(start - 1) else made.home(), first, undrawn)
  }

  stored_job.enters_at_the_nearest(made.stored.value, index, later)
}

// A job's steps go straight through its passes.
pub proof fn steps_follow_the_passes(made: Job, index: Int, step: Int) {
  require 0 <= index < made.passes.size

  spec pass = made.passes[index]
  claim pass.steps.start == if index == 0 { 0 } else { made.passes[index - 1].steps.end }
  claim pass.steps.size() == pass.route.size()
  claim if index == made.passes.size - 1 { pass.steps.end == made.size() }
  claim if pass.steps.start <= step < pass.steps.end {
    made.cell_at(step) == pass.route.cell_at(step - pass.steps.start)
  }
}

// A pass goes once around the route that it names, in the same direction.
pub proof fn pass_follows_its_route(planned: Plan, home: Cell, index: Int, step: Int) {
  claim if job(planned, home) returns made
      and made.passes.get(index) is some(pass)
      and 0 <= step < pass.route.size() {
    planned.routes.get(pass.route_index) is some(route)
      and route.size() == pass.route.size()
      and pass.route.cell_at(0) is some(first)
      and route.step_at(first) is some(entry)
      and pass.route.cell_at(step)
        == route.cell_at(entry + step - if entry + step < route.size() { 0 } else { route.size() })
  }
}
