// The rules that relate several of the package's calls. They hold for every route and every plan.

part of meander

// Every step has a cell, and that cell leads back to it. So no cell is visited twice.
pub proof fn step_is_found_again(route: Route, step: Int) {
  claim (route.cell_at(step) is not none) == (0 <= step < route.size())
  claim if route.cell_at(step) is some(cell) { route.step_at(cell) == step }
}

// If a cell is said to have a step, the route really is there at that step.
pub proof fn cell_is_found_again(route: Route, cell: Cell) {
  claim if route.step_at(cell) is some(step) { route.cell_at(step) == cell }

  match route.shape {
    :rectangle(area) => hilbert.cell_is_found_again(area, cell)
    :part(tour, _) => tours.cell_is_found_again(tour.value, cell)
    :pass(lap) => tours.cell_is_found_again(lap.tour.value, cell)
  }
}

pub proof fn never_jumps(route: Route, step: Int) {
  require 1 <= step < route.size()
  claim route.cell_at(step - 1) is some(from)
    and route.cell_at(step) is some(to)
    and cells.share_a_side(from, to)

  match route.shape {
    :rectangle(area) => hilbert.never_jumps(area, step)
    :part(tour, steps) => tours.never_jumps(tour.value, steps, steps.start + step)
    :pass(lap) => laps.never_jumps(lap, step)
  }
}

// A cell that's located is on the route that's named, at the step that's named.
pub proof fn located_cell_is_visited(planned: Plan, cell: Cell) {
  claim if planned.locate(cell) is some(place) {
    0 <= place.route < planned.routes.size
      and planned.routes[place.route].cell_at(place.step) == cell
  }

  tours.cell_is_found_again(planned.tour.value, cell)
}

// Whatever a route visits is located there. So no two routes share a cell, and none leaves the
// mask.
pub proof fn visited_cell_is_located(planned: Plan, route: Int, step: Int) {
  require 0 <= route < planned.routes.size
  claim if planned.routes[route].cell_at(step) is some(cell) {
    planned.locate(cell) == Place { route, step }
  }
}

// `Mask.new` is only proved for the functions that the package gives it. This one stands for all
// those whose answer depends on nothing but the block.
pub proof fn mask_has_the_chosen_cells(
  columns: Int,
  rows: Int,
  chosen: Set<(Int, Int)>,
  cell: Cell,
) {
  claim if Mask.new(columns, rows, (column, row) => chosen.has((column, row))) returns mask {
    mask.has_cell(cell)
      == (0 <= cell.x < 2 * columns
        and 0 <= cell.y < 2 * rows
        and chosen.has((cell.x / 2, cell.y / 2)))
  }
}

// No route is empty, and each ends just below where it began.
pub proof fn ends_beside_its_start(planned: Plan, index: Int) {
  require 0 <= index < planned.routes.size

  spec route = planned.routes[index]
  claim route.cell_at(0) is some(first)
    and route.cell_at(route.size() - 1) is some(last)
    and last.x == first.x
    and last.y == first.y + 1
}
