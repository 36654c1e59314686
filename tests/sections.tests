// Cutting routes and jobs into sections.
import meander { Favor, Mask, Section, Stroke }
import ./checks { cell, job_of }

// Cutting by number.

fn sizes_by_count(total: Int, count: Int) -> List<Int> {
  meander.rectangle(total, 1).sections(count).map(section => section.size())
}

test sizes_by_count {
  12, 1 => [12]
  12, 3 => [4, 4, 4]
  14, 4 => [4, 4, 3, 3]
  2, 4  => [1, 1, 0, 0]
  0, 2  => [0, 0]
}

type Total = Int where it >= 0
type Count = Int where 1 <= it <= 300

test "sections are even, and cover the route in order" (total: Total, count: Count) {
  sections = meander.rectangle(total, 1).sections(count)
  expect sections.size == count
  var reached = 0
  for section in sections {
    expect section.start == reached and 0 <= sections[0].size() - section.size() <= 1
    reached = section.end
  }

  expect reached == total
}

test "the longest route can be cut by number without overflow" {
  most = Int.max_value()
  expect meander.rectangle(most, 1).sections(2)
    == [Section { start: 0, end: 1 << 62 }, Section { start: 1 << 62, end: most }]
}

test "a job is cut by number as a route is" {
  job = job_of("##.#\n#..#", cell(9, 2))
  expect job.sections(3).map(section => section.size()) == [7, 7, 6]
  for count in 1..=25 {
    expect job.sections(count) == meander.rectangle(20, 1).sections(count)
  }
}

// Cutting by a limit on the cells in each section.

fn sizes_by_limit(total: Int, limit: Int) -> List<Int> {
  meander.rectangle(total, 1).sections_of_at_most(limit).map(section => section.size())
}

test "a limit that divides the size fills each section" {
  route = meander.rectangle(4, 4)
  expect route.sections_of_at_most(4).map(section => (section.start, section.end))
    == [(0, 4), (4, 8), (8, 12), (12, 16)]
  expect route.sections_of_at_most(1)
    == List.filled_by(16, step => Section { start: step, end: step + 1 })
  expect meander.rectangle(25, 10).sections_of_at_most(125)
    == [Section { start: 0, end: 125 }, Section { start: 125, end: 250 }]
}

test "a limit at or above the size gives one section" {
  expect meander.rectangle(25, 10).sections_of_at_most(each(250, 1000, Int.max_value()))
    == [Section { start: 0, end: 250 }]
}

test "sections by a limit are even, and not each filled to it" {
  expect sizes_by_limit(10, 4) == [4, 3, 3]
  expect sizes_by_limit(250, 249) == [125, 125]
  expect sizes_by_limit(101, 25) == [21, 20, 20, 20, 20]
}

test "by a limit, a route or a job with no cells has no sections" {
  limit = each(1, 3, Int.max_value())
  expect meander.rectangle(0, 5).sections_of_at_most(limit).is_empty()
  expect job_of(each("", ".."), cell(0, 0)).sections_of_at_most(limit).is_empty()
}

test "a huge rectangle is cut by a limit at once" {
  limit = 100_000_000_000_000_000
  expect meander.rectangle(1_000_000_000, 1_000_000_000).sections_of_at_most(limit)
    == List.filled_by(10, index => Section { start: index * limit, end: (index + 1) * limit })
}

test "a route with too many cells to give each a section can be cut by a larger limit" {
  sections = meander.rectangle(100_000, 100_000).sections_of_at_most(1_000_000)
  expect sections.size == 10_000 and sections.all(section => section.size() == 1_000_000)
}

test "the longest route can be cut by a limit without overflow" {
  most = Int.max_value()
  expect meander.rectangle(1, most).sections_of_at_most(most) == [Section { start: 0, end: most }]
  expect sizes_by_limit(most, each(most - 1, 1 << 62)) == [1 << 62, (1 << 62) - 1]
}

test "a pass is cut by a limit, in its own steps" {
  route = job_of("##.#\n#..#", cell(9, 2)).passes[0].route
  sections = route.sections_of_at_most(4)
  expect sections == [Section { start: 0, end: 4 }, Section { start: 4, end: 8 }]
  expect route.cells_in(sections[1]).list() == [cell(6, 1), cell(6, 0), cell(7, 0), cell(7, 1)]
  expect route.strokes_in(sections[1]).list() == [
    Stroke { from: cell(6, 1), to: cell(6, 0) },
    Stroke { from: cell(6, 0), to: cell(7, 0) },
    Stroke { from: cell(7, 0), to: cell(7, 1) },
  ]
}

test "a plan's route is cut by a limit, in its own steps" {
  plan = meander.plan(Mask.parse("##.#\n#..#"), each(Favor.all))
  expect plan.routes[0].sections_of_at_most(6)
    == [Section { start: 0, end: 6 }, Section { start: 6, end: 12 }]
  expect plan.routes[1].sections_of_at_most(6)
    == [Section { start: 0, end: 4 }, Section { start: 4, end: 8 }]
}

test "a job is cut evenly by a limit, straight through its passes" {
  job = job_of("##.#\n#..#", cell(9, 2))
  expect job.sections_of_at_most(each(7, 8, 9)).map(section => section.size()) == [7, 7, 6]
  expect job.sections_of_at_most(each(20, 21)) == [Section { start: 0, end: 20 }]
}

// The model: asks for one more section at a time, until none is too long.
fn modeled_sections(route: meander.Route, limit: Int) -> List<Section> {
  if route.size() == 0 { return [] }
  var count = 1
  while route.sections(count).any(section => section.size() > limit) { count += 1 }
  route.sections(count)
}

test "every small size and limit gives the fewest sections that fit" {
  for total in 0..=40 {
    route = meander.rectangle(total, 1)
    for limit in 1..=42 {
      expect route.sections_of_at_most(limit) == modeled_sections(route, limit)
    }
  }
}

// Refusals.

test "a count below 1 is refused" {
  count = each(0, -1, Int.min_value())
  expect meander.rectangle(4, 4).sections(count) fails :no_sections
  expect job_of("##.#\n#..#", cell(9, 2)).sections(count) fails :no_sections
}

test "a limit below 1 is refused, even with no cells" {
  (width, height) = each((0, 5), (4, 4))
  limit = each(0, -1, Int.min_value())
  expect meander.rectangle(width, height).sections_of_at_most(limit) fails :limit_below_one
  expect job_of(each("", ".."), cell(0, 0)).sections_of_at_most(limit) fails :limit_below_one
}

// test/large.stet asks for just 100,000,000, which is the most that's allowed.
test "too many sections are refused by a rectangle, a plan's route, a job and a pass" {
  count = each(100_000_001, 1_000_000_000_000, Int.max_value())
  side = each(2, 4)
  expect meander.rectangle(side, side).sections(count) fails :too_many_sections

  picture = each("#", "##.#\n#..#")
  job = job_of(picture, each(cell(0, 0), cell(9, 2)))
  expect meander.plan(Mask.parse(picture)).routes[0].sections(count) fails :too_many_sections
  expect job.sections(count) fails :too_many_sections
  expect job.passes[0].route.sections(count) fails :too_many_sections
}

test "a limit that would take too many sections of a square is refused" {
  (side, limit) = each((100_000, 1), (1_000_000_000, 1), (1_000_000_000, 10_000_000_000 - 1))
  expect meander.rectangle(side, side).sections_of_at_most(limit) fails :too_many_sections
}

test "a limit that would take too many sections of a line is refused, even by one cell" {
  limit = each(1, 127)
  expect sizes_by_limit(each(100_000_000, 1 << 56) * limit + 1, limit) fails :too_many_sections
}
