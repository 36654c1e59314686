// A mask with no rows or no columns has no blocks, so it takes no time, however long it is.
import meander { Favor, Mask }
import ./checks { cell }

fn expect_nothing_to_draw(columns: Int, rows: Int) {
  mask = Mask.new(columns, rows, (_, _) => true)
  expect mask.columns == columns and mask.rows == rows

  plan = meander.plan(mask, each(Favor.all))
  job = meander.job(plan, cell(0, 0))
  expect plan.routes.is_empty() and job.passes.is_empty() and job.moves().count() == 0
}

test "the longest masks with no blocks are planned and made into jobs at once" {
  (columns, rows) = each((1 << 32, 0), (0, 1 << 32))
  expect_nothing_to_draw(columns, rows)
}

type Side = Int where 0 <= it <= 1 << 32

// A test's steps are limited, so this fails if any stage goes along the side that isn't 0.
test "a mask with no blocks takes no work, whatever its other side" (side: Side) {
  (columns, rows) = each((side, 0), (0, side))
  expect_nothing_to_draw(columns, rows)
}

test "a mask that's just over the limit is refused, even with no blocks" {
  (columns, rows) = each(((1 << 32) + 1, 0), (0, (1 << 32) + 1), (65_537, 65_536))
  expect Mask.new(columns, rows, (_, _) => true) fails :too_large
}
