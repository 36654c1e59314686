// Describing a mask, and what comes of one that has no blocks.
import meander { Favor, Mask }
import ./checks { cell }

test "each character of a picture is a block of four cells" {
  mask = Mask.parse("#.\n.#\n")
  expect mask.columns == 2 and mask.rows == 2
  for y in -3..7 {
    for x in -3..7 {
      expect mask.has_cell(cell(x, y)) == (0 <= x < 2 and 0 <= y < 2 or 2 <= x < 4 and 2 <= y < 4)
    }
  }
}

test "short lines, spaces and Windows line ends mean what they look like" {
  mask = Mask.parse("#\r\n\r\n .#")
  expect mask.columns == 3 and mask.rows == 3
  for row in 0..3 {
    for column in 0..3 {
      expect mask.has_block(column, row) == [(0, 0), (2, 2)].has((column, row))
    }
  }
}

test "an empty line at the end of a picture is a row" {
  mask = Mask.parse("#\n\n")
  expect mask.columns == 1 and mask.rows == 2
}

test "a picture's unknown character is refused, with its place" {
  expect Mask.parse("##\n#.x") fails :unknown_character(2, 3)
  expect Mask.parse("#█") fails :unknown_character(1, 2)
  expect Mask.parse("\t#") fails :unknown_character(1, 1)
  expect Mask.parse("#\r#") fails :unknown_character(1, 2)
}

test "a mask has the blocks that its function chose, and none beyond its edges" (x: Int, y: Int) {
  mask = Mask.new(5, 3, (column, row) => column > row)
  expect mask.has_block(x, y) == (0 <= y < 3 and y < x < 5)
}

// No claim covers a function that changes something, such as one that reads the next pixel.
test "Mask.new asks about each block once, in reading order" {
  var asked = List<(Int, Int)>()
  mask = Mask.new(3, 2, (column, row) => {
    asked.push((column, row))
    asked.size == 2 or asked.size == 4
  })

  expect asked == [(0, 0), (1, 0), (2, 0), (0, 1), (1, 1), (2, 1)]
  expect asked.filter(((column, row)) => mask.has_block(column, row)) == [(1, 0), (0, 1)]
}

data Unreadable {}

test "a failure of the function that Mask.new asks reaches the caller" {
  expect Mask.new(2, 2, (_, row) => if row == 0 {
    true
  } else {
    fail Unreadable {}
  }) fails Unreadable {}
}

test "a mask of an impossible size is refused" {
  expect Mask.new(-1, 1, (_, _) => true) fails :negative_size
  expect Mask.new(1, -1, (_, _) => true) fails :negative_size
  expect Mask.new(65_536, 65_537, (_, _) => true) fails :too_large
  expect Mask.new(Int.max_value(), Int.max_value(), (_, _) => true) fails :too_large
}

test "a mask that's both negative and too large is refused as negative" {
  expect Mask.new(-1, (1 << 32) + 1, (_, _) => true) fails :negative_size
}

test "a mask that's just over the limit is refused, even with no blocks" {
  (columns, rows) = each(((1 << 32) + 1, 0), (0, (1 << 32) + 1), (65_537, 65_536))
  expect Mask.new(columns, rows, (_, _) => true) fails :too_large
}

// Masks with no blocks.

fn expect_nothing_to_draw(mask: Mask) {
  origin = cell(0, 0)
  plan = meander.plan(mask, each(Favor.all))
  expect plan.routes.is_empty() and plan.locate(origin) is none

  job = meander.job(plan, each(origin, cell(3, -4)))
  expect job.passes.is_empty() and job.size() == 0 and job.moves().count() == 0
  expect job.cell_at(0) is none and job.step_at(origin) is none
}

test "a picture with no blocks has no routes, passes or moves" {
  expect_nothing_to_draw(Mask.parse(each("", "\n\n", "..", "..\n..")))
}

// A mask with no rows or no columns has no blocks, whatever its function would say.
fn without_area(side: Int) -> Mask {
  (columns, rows) = each((side, 0), (0, side))
  mask = Mask.new(columns, rows, (_, _) => true)
  expect mask.columns == columns and mask.rows == rows
  mask
}

test "the longest masks with no blocks are planned and made into jobs at once" {
  expect_nothing_to_draw(without_area(1 << 32))
}

type Side = Int where 0 <= it <= 1 << 32

// A test's steps are limited, so this fails if any stage goes along the side that isn't 0.
test "a mask with no blocks takes no work, whatever its other side" (side: Side) {
  expect_nothing_to_draw(without_area(side))
}
