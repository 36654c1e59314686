// The shape of a pass's `Route`, which reads its cells from the stored plan.

import ./cell { Cell, share_a_side }
import ./section { Section }
import ./stored_plan { StoredPlan }

// Once around the loop that has `index` in a plan. It starts at the plan's step `entry`, goes on
// past the loop's end to its start, and stops just before `entry`. Its own steps are numbered
// from 0.
pub type PassRoute {
  pub readonly plan: Frozen<StoredPlan>,
  pub readonly index: Int,
  pub readonly entry: Int,
}
  claim 0 <= @index < @plan.loops.size
  claim @plan.loops[@index].start <= @entry < @plan.loops[@index].end

// Goes around the loop that has a cell of the plan, from that cell.
pub fn PassRoute.new(take plan: Frozen<StoredPlan>, first: Cell) -> PassRoute {
  claim identical(result.plan, old plan) and result.plan.loop_of(first) == result.index
  claim result.cell_at(0) == first

  proof stored_plan.cell_is_found_again(plan.value, first)
  entry = plan.step_at(first) else panic("the cell is in the plan")
  index = plan.loop_at(entry)
  PassRoute { plan, index, entry }
}

fn PassRoute.steps(self) -> Section { @plan.loops[@index] }

pub fn PassRoute.size(self) -> Int { @steps().size() }

pub fn PassRoute.cell_at(self, step: Int) -> Cell {
  require 0 <= step < @size()
  claim @step_at(result) == step

  in_plan = @entry + step
  @plan.cell_at(if in_plan < @steps().end { in_plan } else { in_plan - @size() })
}

pub fn PassRoute.step_at(self, cell: Cell) -> Int? {
  claim (result is not none) == (@plan.loop_of(cell) == @index)

  in_plan = try @plan.step_at(cell)
  if not (@steps().start <= in_plan < @steps().end) { return none }
  if in_plan >= @entry { in_plan - @entry } else { in_plan + @size() - @entry }
}

// The loop ends just below its start, so going on from the one to the other isn't a jump either.
pub proof fn never_jumps(route: PassRoute, step: Int) {
  require 1 <= step < route.size()
  claim share_a_side(route.cell_at(step - 1), route.cell_at(step))

  in_plan = route.entry + step
  if in_plan < route.steps().end {
    stored_plan.never_jumps(route.plan.value, route.steps(), in_plan)
  } else if in_plan > route.steps().end {
    stored_plan.never_jumps(route.plan.value, route.steps(), in_plan - route.size())
  }
}

pub proof fn cell_is_found_again(route: PassRoute, cell: Cell) {
  claim if route.step_at(cell) is some(step) {
    0 <= step < route.size() and route.cell_at(step) == cell
  }

  stored_plan.cell_is_found_again(route.plan.value, cell)
}
