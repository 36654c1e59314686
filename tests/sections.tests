import meander { Section }
import ./checks { looked_up }

fn sizes(total: Int, count: Int) -> List<Int> {
  meander.rectangle(total, 1).sections(count).map(section => section.size())
}

test sizes {
  12, 1 => [12]
  12, 3 => [4, 4, 4]
  14, 4 => [4, 4, 3, 3]
  2, 4  => [1, 1, 0, 0]
  0, 2  => [0, 0]
}

type Total = Int where it >= 0
type Count = Int where 1 <= it <= 300

test "sections are even, and cover the route in order" (total: Total, count: Count) {
  sections = meander.rectangle(total, 1).sections(count)
  expect sections.size == count
  var reached = 0
  for section in sections {
    expect section.start == reached and 0 <= sections[0].size() - section.size() <= 1
    reached = section.end
  }

  expect reached == total
}

test "the longest route can be cut without overflow" {
  most = Int.max_value()
  expect meander.rectangle(most, 1).sections(2)
    == [Section { start: 0, end: 1 << 62 }, Section { start: 1 << 62, end: most }]
}

test "impossible counts are refused" {
  route = meander.rectangle(4, 4)
  expect route.sections(each(0, -1, Int.min_value())) fails :no_sections
  expect route.sections(Int.max_value()) fails :too_many_sections
}

test "a walk can start and end at any step of a rectangle" {
  (width, height) = each((0, 3), (1, 5), (4, 4), (7, 2), (5, 6), (9, 3))
  route = meander.rectangle(width, height)
  cells = looked_up(route)
  for start in 0..=cells.size {
    for end in start..=cells.size {
      expect route.cells_in(Section { start, end }).list() == cells[start..end]
    }
  }
}

test "a section that isn't part of the route is refused" {
  (start, end) = each((-1, 3), (3, 2), (0, 17), (17, 17), (Int.min_value(), Int.max_value()))
  expect meander.rectangle(4, 4).cells_in(Section { start, end }) fails :outside_route
}
