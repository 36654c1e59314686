import meander { Mask }
import ./checks { cell }

test "each character of a picture is a block of four cells" {
  mask = Mask.parse("#.\n.#\n")
  expect mask.columns == 2 and mask.rows == 2
  for y in -3..7 {
    for x in -3..7 {
      expect mask.has_cell(cell(x, y)) == (0 <= x < 2 and 0 <= y < 2 or 2 <= x < 4 and 2 <= y < 4)
    }
  }
}

test "short lines, spaces and Windows line ends mean what they look like" {
  mask = Mask.parse("#\r\n\r\n .#")
  expect mask.columns == 3 and mask.rows == 3
  for row in 0..3 {
    for column in 0..3 {
      expect mask.has_block(column, row) == [(0, 0), (2, 2)].has((column, row))
    }
  }
}

test "a character that could mean either is refused, with its place" {
  expect Mask.parse("##\n#.x") fails :unknown_character(2, 3)
  expect Mask.parse("#█") fails :unknown_character(1, 2)
  expect Mask.parse("\t#") fails :unknown_character(1, 1)
  expect "{meander.Problem.unknown_character(2, 3)}" == "line 2, column 3 isn't '#', '.' or a space"
}

test "a mask has the blocks that its function chose, and none beyond its edges" (x: Int, y: Int) {
  mask = Mask.new(5, 3, (column, row) => column > row)
  expect mask.has_block(x, y) == (0 <= y < 3 and y < x < 5)
}

// No claim covers a function that changes something, such as one that reads the next pixel.
test "the function is asked about each block once, in reading order" {
  var asked = List<(Int, Int)>()
  mask = Mask.new(3, 2, (column, row) => {
    asked.push((column, row))
    asked.size == 2 or asked.size == 4
  })

  expect asked == [(0, 0), (1, 0), (2, 0), (0, 1), (1, 1), (2, 1)]
  expect asked.filter(((column, row)) => mask.has_block(column, row)) == [(1, 0), (0, 1)]
}

data Unreadable {}

test "a failure of that function reaches the caller" {
  expect Mask.new(2, 2, (_, row) => if row == 0 {
    true
  } else {
    fail Unreadable {}
  }) fails Unreadable {}
}

test "impossible sizes are refused" {
  expect Mask.new(-1, 1, (_, _) => true) fails :negative_size
  expect Mask.new(1, -1, (_, _) => true) fails :negative_size
  expect Mask.new(65_536, 65_537, (_, _) => true) fails :too_large
  expect Mask.new(Int.max_value(), Int.max_value(), (_, _) => true) fails :too_large
}
