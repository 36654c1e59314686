// Going through the cells of a section. `expect_path_through` does that for whole routes.
import meander { Mask, Section }
import ./checks { looked_up }

test "a rectangle's cells can be listed from any step to any other" {
  (width, height) = each((0, 3), (1, 5), (4, 4), (7, 2), (5, 6), (9, 3))
  route = meander.rectangle(width, height)
  cells = looked_up(route)
  for start in 0..=cells.size {
    for end in start..=cells.size {
      expect route.cells_in(Section { start, end }).list() == cells[start..end]
    }
  }
}

test "the cells of a later part's sections are counted from its own start" {
  route = meander.plan(Mask.parse("#.##\n..#.")).routes[1]
  expect route.sections(5).flat_map(section => route.cells_in(section).list()) == looked_up(route)
  expect route.cells_in(Section { start: 0, end: 13 }) fails :outside_route
}

test "the cells of a section that isn't part of the route are refused" {
  (start, end) = each((-1, 3), (3, 2), (0, 17), (17, 17), (Int.min_value(), Int.max_value()))
  expect meander.rectangle(4, 4).cells_in(Section { start, end }) fails :outside_route
}
