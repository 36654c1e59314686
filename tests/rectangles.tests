import meander { Cell, Section }
import ./checks { cell, expect_path_through, looked_up, share_a_side }

fn expect_filled(width: Int, height: Int) {
  route = meander.rectangle(width, height)
  all = List.filled_by(width * height, i => cell(i % width, i / width))
  expect_path_through(route, Set.of(all))
  for outside in [cell(-1, 0), cell(0, -1), cell(width, 0), cell(0, height)] {
    expect route.step_at(outside) is none
  }

  if not all.is_empty() { expect route.cell_at(0) == cell(0, 0) }
}

test "every small rectangle is filled without a jump" {
  for width in 0..=24 {
    for height in 0..=24 { expect_filled(width, height) }
  }
}

test "long and thin rectangles are filled without a jump" {
  for long in [999, 1000] {
    for thin in 1..=6 {
      expect_filled(long, thin)
      expect_filled(thin, long)
    }
  }
}

test "an odd length and an even breadth need no diagonal" {
  expect looked_up(meander.rectangle(3, 2))
    == [cell(0, 0), cell(1, 0), cell(2, 0), cell(2, 1), cell(1, 1), cell(0, 1)]
}

test "a route ends across its longer side, unless that's odd and the other side is even" {
  for long in 1..=40 {
    for short in 1..=long {
      last = meander.rectangle(long, short).cell_at(long * short - 1) else panic("no last step")
      expect if long % 2 == 1 and short % 2 == 0 {
        last.y == short - 1
      } else {
        last == cell(long - 1, 0)
      }

      if short < long {
        expect meander.rectangle(short, long).cell_at(long * short - 1) == cell(last.y, last.x)
      }
    }
  }
}

// The textbook way to find a point of Hilbert's curve, two bits of the step at a time.
fn hilbert_point(side: Int, step: Int) -> Cell {
  var x = 0, y = 0, rest = step, size = 1
  while size < side {
    (x, y) = match rest % 4 {
      0 => (y, x)
      1 => (x, y + size)
      2 => (x + size, y + size)
      else => (2 * size - 1 - y, size - 1 - x)
    }

    rest /= 4
    size *= 2
  }

  cell(x, y)
}

test "a square whose side is a power of two gets Hilbert's own curve" {
  side = each(1, 2, 4, 8, 16, 64)
  expect looked_up(meander.rectangle(side, side))
    == List.filled_by(side * side, step => hilbert_point(side, step))
}

fn expect_sound_around(width: Int, height: Int, pick: Int) {
  route = meander.rectangle(width, height)
  step = pick.floor_mod(route.size())
  here = route.cell_at(step) else panic("no step {step}")
  expect 0 <= here.x < width and 0 <= here.y < height and route.step_at(here) == step
  if route.cell_at(step + 1) is some(next) { expect share_a_side(here, next) }

  count = min(route.size() - step, 40)
  expect route.cells_in(Section { start: step, end: step + count }).map(walked => some(walked))
    == List.filled_by(count, ahead => route.cell_at(step + ahead))

  there = cell(pick.floor_mod(width), (pick / 7).floor_mod(height))
  expect route.step_at(there) is some(found) and route.cell_at(found) == there
}

type Side = Int where 1 <= it <= 3_000_000_000

test "lookups and walks agree in huge rectangles" (width: Side, height: Side, pick: Int) {
  expect_sound_around(width, height, pick)
}

test "lookups and walks agree in the largest rectangles that an Int can count" {
  most = Int.max_value()
  height = each(1, 2, 3, 4, 7, 1_000_000, 2_500_000_000, 3_037_000_499, most / 2, most)
  for pick in [0, -1, -2, most / 2, most / 3] { expect_sound_around(most / height, height, pick) }
}

test "a rectangle of an impossible size is refused" {
  expect meander.rectangle(-1, 5) fails :negative_size
  expect meander.rectangle(0, -1) fails :negative_size
  expect meander.rectangle(1 << 32, 1 << 31) fails :too_large
  expect meander.rectangle(Int.max_value(), 0).size() == 0
}
