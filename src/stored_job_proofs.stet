// The terms that a stored job's claims use, and what follows from those claims.

part of stored_job

// Each pass goes around another of the plan's loops, and the table says which.
spec fn are_matched(plan: Frozen<StoredPlan>, passes: [StoredPass], pass_of_loop: [Int]) -> Bool {
  pass_of_loop.size == plan.loops.size
    and (every index, pass in passes {
      identical(pass.route.plan, plan) and pass_of_loop[pass.route.index] == index
    })
    and every at, index in pass_of_loop {
      index == not_yet or 0 <= index < passes.size and passes[index].route.index == at
    }
}

// The passes' steps follow one another from 0.
spec fn are_numbered(passes: [StoredPass]) -> Bool {
  (every index, pass in passes {
    pass.steps.start == steps_before(passes, index)
      and pass.steps.start >= 0
      and pass.steps.end == pass.steps.start + pass.route.size()
  })
    and every later in 0..passes.size {
      every earlier in 0..later { passes[earlier].steps.end <= passes[later].steps.start }
    }
}

spec fn steps_before(passes: [StoredPass], index: Int) -> Int {
  passes.get(index - 1)?.steps.end else 0
}

// Where the pen is when it chooses a pass.
spec fn pen_before(home: Cell, passes: [StoredPass], index: Int) -> Cell {
  if passes.get(index - 1) is some(pass) { pass.route.cell_at(pass.route.size() - 1) } else { home }
}

// The pass that draws a cell, or none if it isn't in the plan.
spec fn pass_of(plan: Frozen<StoredPlan>, pass_of_loop: [Int], cell: Cell) -> Int? {
  pass_of_loop.get(try plan.loop_of(cell))
}

// No cell that's undrawn when a pass begins would have been a better place to begin.
spec fn enter_at_the_nearest(
  plan: Frozen<StoredPlan>,
  home: Cell,
  passes: [StoredPass],
  pass_of_loop: [Int],
) -> Bool {
  every index, pass in passes {
    every cell: Cell {
      if pass_of(plan, pass_of_loop, cell) is some(later) and later >= index {
        is_preferred(pen_before(home, passes, index), pass.route.cell_at(0), cell)
      }
    }
  }
}

proof fn a_cell_is_left(plan: Frozen<StoredPlan>, pass_of_loop: [Int], undrawn: CellSet) {
  require pass_of_loop.size == plan.loops.size, pass_of_loop.count_of(not_yet) > 0
  require every cell: Cell {
    undrawn.has(cell) == (pass_of(plan, pass_of_loop, cell) == not_yet)
  }

  claim any cell: Cell { undrawn.has(cell) }

  if pass_of_loop.find(not_yet) is some(index) {
    first = plan.cell_at(plan.loops[index].start)
    prove plan.loop_of(first) == index
    prove undrawn.has(first)
  }
}

proof fn pass_is_added(
  plan: Frozen<StoredPlan>,
  home: Cell,
  passes: [StoredPass],
  pass_of_loop: [Int],
  pass: StoredPass,
) {
  require are_matched(plan, passes, pass_of_loop),
    are_numbered(passes),
    passes.size < plan.loops.size
  require enter_at_the_nearest(plan, home, passes, pass_of_loop)
  require identical(pass.route.plan, plan), pass_of_loop[pass.route.index] == not_yet
  require pass.steps.start == steps_before(passes, passes.size),
    pass.steps.end == pass.steps.start + pass.route.size()
  require every cell: Cell {
    if pass_of(plan, pass_of_loop, cell) == not_yet {
      is_preferred(pen_before(home, passes, passes.size), pass.route.cell_at(0), cell)
    }
  }

  spec updated = pass_of_loop.with_item_at(pass.route.index, passes.size)

  claim are_matched(plan, passes + [pass], updated)
  claim are_numbered(passes + [pass])
  claim enter_at_the_nearest(plan, home, passes + [pass], updated)
}

pub proof fn cell_is_found_again(job: StoredJob, cell: Cell) {
  claim if job.step_at(cell) is some(step) { job.cell_at(step) == cell }

  if pass_of(job.plan, job.pass_of_loop, cell) is some(index) {
    pass_route.cell_is_found_again(job.passes[index].route, cell)
  }
}

// A pass's steps are those of its route.
pub proof fn pass_is_followed(job: StoredJob, index: Int, step: Int) {
  require 0 <= index < job.passes.size

  spec pass = job.passes[index]
  claim if pass.steps.start <= step < pass.steps.end {
    step < job.size()
      and job.pass_at(step) == index
      and job.cell_at(step) == pass.route.cell_at(step - pass.steps.start)
  }
}

pub proof fn enters_at_the_nearest(job: StoredJob, index: Int, later: Int) {
  require 0 <= index < job.passes.size

  spec start = job.passes[index].steps.start
  claim if later >= start and job.cell_at(later) is some(undrawn) {
    job.cell_at(start) is some(first)
      and is_preferred(job.cell_at(start - 1) else job.home, first, undrawn)
  }

  pass_is_followed(job, index, start)
  if index > 0 { pass_is_followed(job, index - 1, start - 1) }
  if later >= start and job.cell_at(later) is some(undrawn) {
    prove pass_of(job.plan, job.pass_of_loop, undrawn) == job.pass_at(later)
    prove job.pass_at(later) >= index
  }
}
