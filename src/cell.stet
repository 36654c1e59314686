// A cell of the grid. The top left one is (0, 0), x counts to the right and y counts down.
pub data Cell { x: Int, y: Int }

pub spec fn share_a_side(a: Cell, b: Cell) -> Bool {
  a.x == b.x and (a.y == b.y + 1 or b.y == a.y + 1)
    or a.y == b.y and (a.x == b.x + 1 or b.x == a.x + 1)
}

// The cell's mirror image in the diagonal through (0, 0).
pub fn Cell.transposed(self) -> Cell { Cell { x: @y, y: @x } }
