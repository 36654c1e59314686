import meander { Cell, Favor, Mask, Place, Plan }
import ./checks { cell, expect_path_through, looked_up, turns }
import ./shapes { Outline, dabbed, from_bits, outlined, speckled }

// The model: floods the mask a cell at a time, starting each part from its first cell in reading
// order.
fn connected_parts(mask: Mask) -> List<List<Cell>> {
  var parts = List<List<Cell>>(), seen = Set<Cell>()
  for y in 0..2 * mask.rows {
    for x in 0..2 * mask.columns {
      var found = List<Cell>(), waiting: List<Cell> = [cell(x, y)]
      while waiting.pop() is some(here) {
        if not mask.has_cell(here) or seen.has(here) { continue }
        seen.add(here)
        found.push(here)
        for (right, down) in [(1, 0), (-1, 0), (0, 1), (0, -1)] {
          waiting.push(cell(here.x + right, here.y + down))
        }
      }

      if not found.is_empty() { parts.push(found) }
    }
  }

  parts
}

// Plans the mask both ways.
fn expect_covered(mask: Mask) {
  parts = connected_parts(mask)
  (turning, straight) = (meander.plan(mask, :turns), meander.plan(mask, :straight_runs))
  for plan in [turning, straight] { expect_route_for_each_part(mask, parts, plan) }
  for index, route in straight.routes { expect turns(route) <= turns(turning.routes[index]) }
}

fn expect_route_for_each_part(mask: Mask, parts: [List<Cell>], plan: Plan) {
  expect plan.routes.size == parts.size
  for index, route in plan.routes {
    expect_path_through(route, Set.of(parts[index]))
    first = parts[index][0]
    expect route.cell_at(0) == first
    expect route.cell_at(route.size() - 1) == cell(first.x, first.y + 1)
    for step, here in looked_up(route) { expect plan.locate(here) == Place { route: index, step } }

    // No other part's cell is on this route.
    for other in [index - 1, index + 1] {
      if parts.get(other) is some(cells) { expect cells.all(here => route.step_at(here) is none) }
    }
  }

  for y in -1..=2 * mask.rows {
    for x in -1..=2 * mask.columns {
      expect (plan.locate(cell(x, y)) is none) == not mask.has_cell(cell(x, y))
    }
  }
}

test "a route circles a pair of blocks clockwise" {
  plan = meander.plan(Mask.parse(".##"))
  expect plan.routes.size == 1
  expect plan.routes[0].cells().map(here => (here.x, here.y))
    == [(2, 0), (3, 0), (4, 0), (5, 0), (5, 1), (4, 1), (3, 1), (2, 1)]
}

test "blocks that only touch at a corner get separate routes" {
  plan = meander.plan(Mask.parse("#.\n.#"))
  expect plan.routes.map(route => route.size()) == [4, 4]
  expect plan.locate(cell(3, 3)) == Place { route: 1, step: 2 }
}

test "an island in a lake gets its own route" {
  mask = Mask.parse("#####\n#...#\n#.#.#\n#...#\n#####")
  expect meander.plan(mask).routes.map(route => route.size()) == [64, 4]
  expect_covered(mask)
}

test "every mask of four by three blocks is covered" {
  set_time_limit(120s)
  for bits in 0..1 << 12 { expect_covered(from_bits(4, 3, bits)) }
}

type Side = Int where 0 <= it <= 14
type Percent = Int where 0 <= it <= 100

test "random masks are covered" (columns: Side, rows: Side, left_out: Percent, seed: u64) {
  expect_covered(speckled(columns, rows, 100 - left_out, seed))
}

type Brush = Int where 1 <= it <= 6

test "masks with several solid parts are covered" (brush: Brush, is_round: Bool, seed: u64) {
  expect_covered(dabbed(brush, is_round, seed))
}

test "the plain outlines are covered" { expect_covered(outlined(each(Outline.all), 27)) }

test "a cell that's far outside the mask isn't found" {
  plan = meander.plan(Mask.parse("##\n##"))
  far = each(Int.min_value(), Int.max_value(), 4)
  for outside in [cell(far, 0), cell(0, far), cell(far, far)] {
    expect plan.locate(outside) is none and plan.routes[0].step_at(outside) is none
  }

  expect plan.routes[0].cell_at(each(Int.min_value(), Int.max_value())) is none
}
