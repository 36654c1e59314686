import meander { Section }

fn sizes(total: Int, count: Int) -> List<Int> {
  meander.rectangle(total, 1).sections(count).map(section => section.size())
}

test sizes {
  12, 1 => [12]
  12, 3 => [4, 4, 4]
  14, 4 => [4, 4, 3, 3]
  2, 4  => [1, 1, 0, 0]
  0, 2  => [0, 0]
}

type Total = Int where it >= 0
type Count = Int where 1 <= it <= 300

test "sections are even, and cover the route in order" (total: Total, count: Count) {
  sections = meander.rectangle(total, 1).sections(count)
  expect sections.size == count
  var reached = 0
  for section in sections {
    expect section.start == reached and 0 <= sections[0].size() - section.size() <= 1
    reached = section.end
  }

  expect reached == total
}

test "the longest route can be cut without overflow" {
  most = Int.max_value()
  expect meander.rectangle(most, 1).sections(2)
    == [Section { start: 0, end: 1 << 62 }, Section { start: 1 << 62, end: most }]
}

test "impossible counts are refused" {
  route = meander.rectangle(4, 4)
  expect route.sections(each(0, -1, Int.min_value())) fails :no_sections
  expect route.sections(Int.max_value()) fails :too_large
}
