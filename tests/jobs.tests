import meander { Cell, Favor, Job, Mask, Plan, Section }
import ./checks { cell, expect_path_through, job_of, looked_up }
import ./shapes { Outline, dabbed, from_bits, outlined, speckled }

// The model: looks at every undrawn cell for each pass. It gives each pass's route and cells.
fn modeled_passes(plan: Plan, home: Cell) -> List<(Int, List<Cell>)> {
  var undrawn = List<(Cell, Int, Int)>()
  for index, route in plan.routes {
    for step, here in looked_up(route) { undrawn.push((here, index, step)) }
  }

  var passes = List<(Int, List<Cell>)>(), pen = home
  while not undrawn.is_empty() {
    (_, index, entry) = undrawn.min_by(((here, _, _)) => {
      ((here.x - pen.x).pow(2) + (here.y - pen.y).pow(2), here.y, here.x)
    }) else panic("there's a cell left")

    around = looked_up(plan.routes[index])
    cells = around[entry..] + around[..entry]
    pen = cells[cells.size - 1]
    passes.push((index, cells))
    undrawn.retain(((_, other, _)) => other != index)
  }

  passes
}

fn expect_like_the_model(mask: Mask, home: Cell) {
  for favor in Favor.all {
    plan = meander.plan(mask, favor)
    (job, model) = (meander.job(plan, home), modeled_passes(plan, home))
    expect job.passes.map(pass => (pass.route_index, looked_up(pass.route))) == model
    for index, pass in job.passes {
      expect_path_through(pass.route, Set.of(model[index].1))
      if index > 0 {
        expect model[index - 1].1.all(here => pass.route.step_at(here) is none)
      }
    }

    expect_steps(job, mask, model.map(pass => pass.1))
  }
}

// Expects the job's steps to go straight through these passes, and to cover just the mask.
fn expect_steps(job: Job, mask: Mask, passes: [List<Cell>]) {
  var step = 0
  for index, cells in passes {
    expect job.passes[index].steps == Section { start: step, end: step + cells.size }
    for here in cells {
      expect job.cell_at(step) == here and job.step_at(here) == step
      step += 1
    }
  }

  expect job.size() == step and job.cell_at(-1) is none and job.cell_at(step) is none
  for y in -1..=2 * mask.rows {
    for x in -1..=2 * mask.columns {
      expect (job.step_at(cell(x, y)) is not none) == mask.has_cell(cell(x, y))
    }
  }
}

test "the nearest route is drawn first" {
  expect job_of("##.#\n#..#", cell(0, 0)).passes.map(pass => pass.route_index) == [0, 1]
  expect job_of("##.#\n#..#", cell(9, 2)).passes.map(pass => pass.route_index) == [1, 0]
}

test "a pass counts from where the pen entered, and the plan doesn't change" {
  plan = meander.plan(Mask.parse("##.#\n#..#"), each(Favor.all))
  route = meander.job(plan, cell(9, 2)).passes[1].route
  expect route.cell_at(0) == cell(3, 1) and route.step_at(cell(0, 0)) == 8
  expect route.cell_at(each(Int.min_value(), Int.max_value())) is none
  expect route.sections(5).flat_map(section => route.cells_in(section).list()) == looked_up(route)
  expect plan.routes[0].cell_at(0) == cell(0, 0)
}

test "a job's steps go straight through its passes" {
  job = job_of("##.#\n#..#", cell(9, 2))
  expect job.size() == 20 and job.cell_at(8) == cell(3, 1) and job.step_at(cell(0, 0)) == 16
  expect job.cell_at(20) is none and job.step_at(cell(4, 0)) is none

  far = each(Int.min_value(), Int.max_value())
  expect job.cell_at(far) is none and job.step_at(cell(far, far)) is none
}

test "a home may be a billion away" {
  billion = 1_000_000_000
  expect_like_the_model(
    speckled(9, 7, 40, 1),
    cell(each(-billion, 5, billion), each(-billion, 6, billion)),
  )
}

test "a home that's more than a billion away is refused" {
  plan = meander.plan(Mask.parse(each("#", "")))
  far = each(1_000_000_001, -1_000_000_001, Int.max_value(), Int.min_value())
  for home in [cell(far, 0), cell(0, far), cell(far, far)] {
    expect meander.job(plan, home) fails :too_large
  }
}

test "every mask of three by three blocks is drawn as the model draws it" {
  set_time_limit(120s)
  home = each(cell(0, 0), cell(3, 2), cell(7, -1), cell(-2, 3))
  for bits in 0..1 << 9 { expect_like_the_model(from_bits(3, 3, bits), home) }
}

type Side = Int where 0 <= it <= 14
type Percent = Int where 0 <= it <= 100
type Near = Int where -20 <= it <= 50

test "random masks are drawn as the model draws them" (
  columns: Side,
  rows: Side,
  included: Percent,
  seed: u64,
  x: Near,
  y: Near,
) {
  expect_like_the_model(speckled(columns, rows, included, seed), cell(x, y))
}

test "specks that lie far apart are drawn as the model draws them" (seed: u64, x: Near, y: Near) {
  expect_like_the_model(speckled(60, 40, 1, seed), cell(x, y))
}

type Brush = Int where 1 <= it <= 4

test "several solid parts are drawn as the model draws them" (
  brush: Brush,
  is_round: Bool,
  seed: u64,
  x: Near,
  y: Near,
) {
  expect_like_the_model(dabbed(brush, is_round, seed), cell(x, y))
}

test "nested parts, and outlines around the home, are drawn as the model draws them" {
  rings = Mask.new(13, 13, (column, row) => max((column - 6).abs(), (row - 6).abs()) % 2 == 0)
  expect_like_the_model(rings, cell(each(-1, 7, 13), 13))
  expect_like_the_model(outlined(each(Outline.all), 13), cell(13, 12))
}
