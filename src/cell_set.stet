// A set of a grid's cells, which can find the one that's nearest to a point.
//
// It has no index, and just searches ever larger squares. That's enough for a pen that always goes
// to the nearest cell and then removes it. After a hop of r cells, nothing is left within r of
// where the pen was, so a grid has room for only about area / r² such hops. Each costs about r², so
// all those between r and 2r cost a few scans of the grid together, however many parts there are.

import ./cell { Cell, is_preferred, squared_gap }

pub type CellSet { pub readonly width: Int, pub readonly height: Int, included: List<Bool> }
  claim @width >= 0 and @height >= 0 and @included.size == @width * @height

// An empty set, with room for the cells of a grid.
pub fn CellSet.new(width: Int, height: Int) -> CellSet {
  require width >= 0 and height >= 0
  claim result.width == width and result.height == height and result.size() == 0
  claim every cell: Cell { not result.has(cell) }

  CellSet { width, height, included: List.filled(width * height, false) }
}

pub spec fn CellSet.has(self, cell: Cell) -> Bool {
  @has_room_for(cell) and @included[cell.y * @width + cell.x]
}

pub spec fn CellSet.has_room_for(self, cell: Cell) -> Bool {
  0 <= cell.x < @width and 0 <= cell.y < @height
}

pub spec fn CellSet.size(self) -> Int { @included.count(is_included => is_included) }

// Adds a cell, or removes it.
pub fn CellSet.put(edit self, cell: Cell, is_included: Bool) {
  proved require @has_room_for(cell)
  claim @width == old @width and @height == old @height
  claim every other: Cell {
    @has(other) == if other == cell { is_included } else { (old self).has(other) }
  }

  claim @size() == (old self).size() + Int(is_included) - Int((old self).has(cell))

  @included[cell.y * @width + cell.x] = is_included
}

// No grid has a cell that's further out than this, since a list couldn't hold them all.
pub spec fn is_in_range(cell: Cell) -> Bool { cell.x.abs() <= 1 << 56 and cell.y.abs() <= 1 << 56 }

// The cell that's nearest to the pen, as the crow flies. A tie goes to the smaller y, then the
// smaller x. The pen may be off the grid.
pub fn CellSet.nearest(self, pen: Cell) -> Cell {
  proved require is_in_range(pen) and any cell: Cell { @has(cell) }
  claim never panics
  claim terminates
  claim @has(result) and is_in_range(result)
  claim every other: Cell {
    if @has(other) { is_preferred(pen, result, other) }
  }

  var reach = 2
  loop {
    decreases (1 << 59) - reach

    // Whatever is outside the square is further away than `reach`.
    if @nearest_in_square(pen, reach) is some(cell)
        and distance_squared(pen, cell) <= i128(reach) * reach {
      prove every other: Cell {
        if @has(other) { is_preferred(pen, cell, other) }
      } by {
        outside_is_further(pen, reach, other)
      }

      return cell
    }

    reach *= 2
  }
}

// Looks at the cells up to `reach` from the pen on both axes. It goes in reading order, so the
// first one wins a tie.
fn CellSet.nearest_in_square(self, pen: Cell, reach: Int) -> Cell? {
  proved require is_in_range(pen) and 0 <= reach < 1 << 59
  claim never panics
  claim terminates
  claim if result is some(cell) { @has(cell) and is_in_range(cell) }
  claim every other: Cell {
    if @has(other) and is_in_square(pen, reach, other) {
      result is some(cell) and is_preferred(pen, cell, other)
    }
  }

  (left, right) = (max(pen.x - reach, 0), min(pen.x + reach + 1, @width))
  (top, bottom) = (max(pen.y - reach, 0), min(pen.y + reach + 1, @height))
  if left >= right { return none }

  var best: Cell? = none
  for y in top..bottom {
    // Most rows of a large square are empty, and this finds that out many cells at a time.
    row = @included[y * @width + left..y * @width + right]
    if not row.has(true) { continue }

    for x in left..right {
      invariant @is_best_before(pen, reach, best, x, y)

      if not row[x - left] { continue }
      cell = Cell { x, y }
      if best is some(known) and distance_squared(pen, known) <= distance_squared(pen, cell) {
        continue
      }

      best = cell
    }
  }

  best
}

// This can be too large for an Int, from a far home to the end of a long mask.
fn distance_squared(a: Cell, b: Cell) -> i128 {
  proved require is_in_range(a) and is_in_range(b)
  claim result == squared_gap(a, b) and result <= 1 << 115

  proof square_is_bounded(a.x - b.x)
  proof square_is_bounded(a.y - b.y)
  (across, down) = (i128(a.x - b.x), i128(a.y - b.y))
  across * across + down * down
}

spec fn is_in_square(pen: Cell, reach: Int, cell: Cell) -> Bool {
  (cell.x - pen.x).abs() <= reach and (cell.y - pen.y).abs() <= reach
}

// Whether it's the pen's choice among the square's cells that come before (x, y) in reading order.
spec fn CellSet.is_best_before(self, pen: Cell, reach: Int, best: Cell?, x: Int, y: Int) -> Bool {
  (if best is some(cell) {
    @has(cell) and is_in_range(cell) and comes_before(cell, x, y)
  })
    and every other: Cell {
      if @has(other) and is_in_square(pen, reach, other) and comes_before(other, x, y) {
        best is some(cell) and is_preferred(pen, cell, other)
      }
    }
}

spec fn comes_before(cell: Cell, x: Int, y: Int) -> Bool {
  cell.y < y or cell.y == y and cell.x < x
}

proof fn outside_is_further(pen: Cell, reach: Int, cell: Cell) {
  require reach >= 0
  claim is_in_square(pen, reach, cell) or squared_gap(pen, cell) > reach * reach
}

proof fn square_is_bounded(n: Int) {
  require n.abs() <= 1 << 57
  claim n * n <= 1 << 114
}
