// What a `Job` stores: the order in which a pen draws a stored plan's loops, and where it enters
// each.

part stored_job_proofs

import ./cell { Cell, is_preferred }
import ./cell_set { CellSet, is_in_range }
import ./pass_route { PassRoute }
import ./section { Section }
import ./stored_plan { StoredPlan }

// The pass of a loop that isn't drawn yet, which comes after every real one.
const not_yet = Int.max_value()

// What a `Pass` is made from: its route, and which of the job's steps it takes.
pub data StoredPass { route: PassRoute, steps: Section }

// A pass around each of the plan's loops, in the order that they're drawn. Its steps are numbered
// straight through them.
pub type StoredJob {
  pub readonly plan: Frozen<StoredPlan>,
  pub readonly home: Cell,
  pub readonly passes: List<StoredPass>,
  // For each of the plan's loops, its index in `passes`.
  pass_of_loop: List<Int>,
}
  claim @passes.size == @plan.loops.size and not @pass_of_loop.has(not_yet)
  claim are_matched(@plan, @passes, @pass_of_loop)
  claim are_numbered(@passes)
  claim enter_at_the_nearest(@plan, @home, @passes, @pass_of_loop)

// The pen starts at home, and always goes on to the nearest cell that it hasn't drawn.
pub fn nearest_first(take plan: Frozen<StoredPlan>, home: Cell) -> StoredJob {
  proved require is_in_range(home)
  claim never panics
  claim terminates
  claim identical(result.plan, old plan) and result.home == home

  var undrawn = cells_of(plan.value)
  var passes = List<StoredPass>(), pass_of_loop = List.filled(plan.loops.size, not_yet)
  var pen = home, drawn = 0
  while passes.size < plan.loops.size {
    invariant passes.size + pass_of_loop.count_of(not_yet) == plan.loops.size
    invariant are_matched(plan, passes, pass_of_loop) and are_numbered(passes)
    invariant enter_at_the_nearest(plan, home, passes, pass_of_loop)

    // The set holds just the cells of the loops that have no pass yet.
    invariant every cell: Cell {
      undrawn.has(cell) == (pass_of(plan, pass_of_loop, cell) == not_yet)
    }

    invariant drawn == steps_before(passes, passes.size)
      and 0 <= drawn
      and drawn + undrawn.size() <= plan.size()
    invariant pen == pen_before(home, passes, passes.size) and is_in_range(pen)
    decreases plan.loops.size - passes.size

    proof a_cell_is_left(plan, pass_of_loop, undrawn)
    first = undrawn.nearest(pen)
    route = PassRoute.new(plan, first)
    erase(edit undrawn, route)

    steps = Section { start: drawn, end: drawn + route.size() }
    proof pass_is_added(plan, home, passes, pass_of_loop, StoredPass { route, steps })
    (pen, drawn) = (route.cell_at(route.size() - 1), steps.end)
    pass_of_loop[route.index] = passes.size
    passes.push(StoredPass { route, steps })
  }

  StoredJob { plan, home, passes, pass_of_loop }
}

fn cells_of(plan: StoredPlan) -> CellSet {
  claim never panics
  claim result.width == plan.width and result.height == plan.height and result.size() <= plan.size()
  claim every cell: Cell { result.has(cell) == (plan.step_at(cell) is not none) }

  var cells = CellSet.new(plan.width, plan.height)
  for step in 0..plan.size() {
    invariant cells.width == plan.width and cells.height == plan.height and cells.size() <= step
    invariant every cell: Cell {
      cells.has(cell) == (plan.step_at(cell) is some(at) and at < step)
    }

    cells.put(plan.cell_at(step), true)
  }

  cells
}

fn erase(edit cells: CellSet, route: PassRoute) {
  proved require every cell: Cell {
    if route.step_at(cell) is not none { cells.has(cell) }
  }

  claim never panics
  claim cells.width == old cells.width and cells.height == old cells.height
  claim cells.size() == (old cells).size() - route.size()
  claim every cell: Cell {
    cells.has(cell) == ((old cells).has(cell) and route.step_at(cell) is none)
  }

  for step in 0..route.size() {
    invariant every cell: Cell {
      cells.has(cell)
        == ((old cells).has(cell) and not (route.step_at(cell) is some(at) and at < step))
    }

    prove every cell: Cell {
      (route.step_at(cell) == step) == (cell == route.cell_at(step))
    } by {
      pass_route.cell_is_found_again(route, cell)
    }

    cells.put(route.cell_at(step), false)
  }
}

pub fn StoredJob.size(self) -> Int { @passes.last()?.steps.end else 0 }

// The index of the pass that a step belongs to.
pub fn StoredJob.pass_at(self, step: Int) -> Int {
  require 0 <= step < @size()
  claim 0 <= result < @passes.size
    and @passes[result].steps.start <= step < @passes[result].steps.end

  @passes.partition_point(pass => pass.steps.end <= step)
}

pub fn StoredJob.cell_at(self, step: Int) -> Cell? {
  if not (0 <= step < @size()) { return none }
  pass = @passes[@pass_at(step)]
  pass.route.cell_at(step - pass.steps.start)
}

pub fn StoredJob.step_at(self, cell: Cell) -> Int? {
  claim (result is none) == (@plan.step_at(cell) is none)

  pass = @passes[@pass_of_loop[try @plan.loop_of(cell)]]
  pass.steps.start + try pass.route.step_at(cell)
}
