// The words of each refusal, as a caller would print them.
import meander { Mask, Problem, Section }

fn message_of<T: Owned>(call: fn() -> T fails Problem) -> Text {
  _ = call() catch problem { return "{problem}" }
  "it wasn't refused"
}

test "a refused rectangle says whether it was negative or too large" {
  expect message_of(() => meander.rectangle(-1, 5)) == "a width or a height is negative"
  expect message_of(() => meander.rectangle(1 << 32, 1 << 31))
    == "there are too many cells or sections to number, or the home is too far away"
}

test "a refused picture says where its unknown character is" {
  expect message_of(() => Mask.parse("##\n#.x")) == "line 2, column 3 isn't '#', '.' or a space"
}

test "a refused request for sections says what was wrong with it" {
  route = meander.rectangle(4, 4)
  expect message_of(() => route.sections(0)) == "a route has to be cut into at least one section"
  expect message_of(() => route.sections_of_at_most(0)) == "the limit has to be at least one cell"
  expect message_of(() => route.sections(100_000_001))
    == "too many sections: a request for more than 100,000,000 is too large"
}

test "a section that's refused says that it isn't part of the route" {
  expect message_of(() => meander.rectangle(4, 4).cells_in(Section { start: 0, end: 17 }))
    == "the section isn't a part of this route"
}
