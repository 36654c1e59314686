// A set of a grid's cells, which can find the one that's nearest to a point.
//
// It has no index, and just searches ever larger squares. That's enough for a pen that always goes
// to the nearest cell and then removes it. After a hop of r cells, nothing is left within r of
// where the pen was, so a grid has room for only about area / r² such hops. Each costs about r², so
// all those between r and 2r cost a few scans of the grid together, however many parts there are.

import ./cell { Cell }

pub type CellSet { width: Int, height: Int, included: List<Bool> }
  claim @width >= 0 and @height >= 0 and @included.size == @width * @height

// An empty set, with room for the cells of a grid.
pub fn CellSet.new(width: Int, height: Int) -> CellSet {
  require width >= 0 and height >= 0

  CellSet { width, height, included: List.filled(width * height, false) }
}

pub fn CellSet.add(edit self, cell: Cell) { @included[cell.y * @width + cell.x] = true }

pub fn CellSet.remove(edit self, cell: Cell) { @included[cell.y * @width + cell.x] = false }

// The cell that's nearest to the pen, as the crow flies. A tie goes to the smaller y, then the
// smaller x. The pen may be off the grid, and the set mustn't be empty.
pub fn CellSet.nearest(self, pen: Cell) -> Cell {
  var reach = 2
  loop {
    // Whatever is outside the square is further away than `reach`.
    if @nearest_in_square(pen, reach) is some(cell)
        and distance_squared(pen, cell) <= i128(reach) * reach {
      return cell
    }

    reach *= 2
  }
}

// Looks at the cells up to `reach` from the pen on both axes. It goes in reading order, so the
// first one wins a tie.
fn CellSet.nearest_in_square(self, pen: Cell, reach: Int) -> Cell? {
  (left, right) = (max(pen.x - reach, 0), min(pen.x + reach + 1, @width))
  (top, bottom) = (max(pen.y - reach, 0), min(pen.y + reach + 1, @height))
  if left >= right { return none }

  var best: Cell? = none
  for y in top..bottom {
    // Most rows of a large square are empty, and this finds that out many cells at a time.
    if not @included[y * @width + left..y * @width + right].has(true) { continue }

    for x in left..right {
      if not @included[y * @width + x] { continue }
      cell = Cell { x, y }
      if best is some(known) and distance_squared(pen, known) <= distance_squared(pen, cell) {
        continue
      }

      best = cell
    }
  }

  best
}

// This can be too large for an Int, from a far home to the end of a long mask.
fn distance_squared(a: Cell, b: Cell) -> i128 {
  (across, down) = (i128(a.x - b.x), i128(a.y - b.y))
  across * across + down * down
}
