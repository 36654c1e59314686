// Sections that are asked for by a limit on their cells.
import meander { Favor, Mask, Section, Stroke }
import ./checks { cell, job_of }

fn sizes(total: Int, limit: Int) -> List<Int> {
  meander.rectangle(total, 1).sections_of_at_most(limit).map(section => section.size())
}

test "a limit that divides the size fills each section" {
  route = meander.rectangle(4, 4)
  expect route.sections_of_at_most(4).map(section => (section.start, section.end))
    == [(0, 4), (4, 8), (8, 12), (12, 16)]
  expect route.sections_of_at_most(1)
    == List.filled_by(16, step => Section { start: step, end: step + 1 })
  expect meander.rectangle(25, 10).sections_of_at_most(125)
    == [Section { start: 0, end: 125 }, Section { start: 125, end: 250 }]
}

test "a limit at or above the size gives one section" {
  expect meander.rectangle(25, 10).sections_of_at_most(each(250, 1000, Int.max_value()))
    == [Section { start: 0, end: 250 }]
}

test "the sections are even, and not each filled to the limit" {
  expect sizes(10, 4) == [4, 3, 3]
  expect sizes(250, 249) == [125, 125]
  expect sizes(101, 25) == [21, 20, 20, 20, 20]
}

test "a route with no cells has no sections" {
  expect meander.rectangle(0, 5).sections_of_at_most(each(1, 3, Int.max_value())).is_empty()
}

test "a limit below 1 is refused, even with no cells" {
  (width, height) = each((0, 5), (4, 4))
  limit = each(0, -1, Int.min_value())
  expect meander.rectangle(width, height).sections_of_at_most(limit) fails :limit_below_one
  expect "{meander.Problem.limit_below_one}" == "the limit has to be at least one cell"
}

test "a huge rectangle is cut at once" {
  limit = 100_000_000_000_000_000
  expect meander.rectangle(1_000_000_000, 1_000_000_000).sections_of_at_most(limit)
    == List.filled_by(10, index => Section { start: index * limit, end: (index + 1) * limit })
}

test "the longest route can be cut by a limit without overflow" {
  most = Int.max_value()
  expect meander.rectangle(1, most).sections_of_at_most(most) == [Section { start: 0, end: most }]
  expect sizes(most, each(most - 1, 1 << 62)) == [1 << 62, (1 << 62) - 1]
}

test "more sections than may be asked for by number are refused" {
  square = meander.rectangle(1_000_000_000, 1_000_000_000)
  expect square.sections_of_at_most(1) fails :too_many_sections
  limit = each(1, 127)
  expect sizes(each(100_000_000, 1 << 56) * limit + 1, limit) fails :too_many_sections
}

test "a pass is cut by a limit, in its own steps" {
  route = job_of("##.#\n#..#", cell(9, 2)).passes[0].route
  sections = route.sections_of_at_most(4)
  expect sections == [Section { start: 0, end: 4 }, Section { start: 4, end: 8 }]
  expect route.cells_in(sections[1]).list() == [cell(6, 1), cell(6, 0), cell(7, 0), cell(7, 1)]
  expect route.strokes_in(sections[1]).list() == [
    Stroke { from: cell(6, 1), to: cell(6, 0) },
    Stroke { from: cell(6, 0), to: cell(7, 0) },
    Stroke { from: cell(7, 0), to: cell(7, 1) },
  ]
}

test "a plan's route is cut by a limit, in its own steps" {
  plan = meander.plan(Mask.parse("##.#\n#..#"), each(Favor.all))
  expect plan.routes[0].sections_of_at_most(6)
    == [Section { start: 0, end: 6 }, Section { start: 6, end: 12 }]
  expect plan.routes[1].sections_of_at_most(6)
    == [Section { start: 0, end: 4 }, Section { start: 4, end: 8 }]
}

test "a job is cut evenly, straight through its passes" {
  job = job_of("##.#\n#..#", cell(9, 2))
  expect job.sections_of_at_most(each(7, 8, 9)).map(section => section.size()) == [7, 7, 6]
  expect job.sections_of_at_most(each(20, 21)) == [Section { start: 0, end: 20 }]
}

test "a job with no cells has no sections, but still refuses a limit below 1" {
  job = job_of(each("", ".."), cell(0, 0))
  expect job.sections_of_at_most(3).is_empty()
  expect job.sections_of_at_most(each(0, -1)) fails :limit_below_one
}

// The model: asks for one more section at a time, until none is too long.
fn modeled_sections(route: meander.Route, limit: Int) -> List<Section> {
  if route.size() == 0 { return [] }
  var count = 1
  while route.sections(count).any(section => section.size() > limit) { count += 1 }
  route.sections(count)
}

test "every small size and limit gives the fewest sections that fit" {
  for total in 0..=40 {
    route = meander.rectangle(total, 1)
    for limit in 1..=42 {
      expect route.sections_of_at_most(limit) == modeled_sections(route, limit)
    }
  }
}
