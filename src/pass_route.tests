import ./compact
import ./mask { Mask }
import ./stored_plan

test "a pass's route goes once around its loop from wherever it enters" {
  plan = Frozen.of(stored_plan.wind(compact.grow(Mask.parse("#.##.#\n..#..."))))
  for steps in plan.loops {
    for entry in steps.start..steps.end {
      route = PassRoute.new(plan, plan.cell_at(entry))
      cells = List.filled_by(steps.end - entry, at => plan.cell_at(entry + at))
        + List.filled_by(entry - steps.start, at => plan.cell_at(steps.start + at))
      expect List.filled_by(route.size(), step => route.cell_at(step)) == cells
      for step in 0..plan.size() {
        expect route.step_at(plan.cell_at(step)) == cells.find(plan.cell_at(step))
      }
    }
  }
}
