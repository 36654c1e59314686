// A cell of the grid. The top left one is (0, 0), x counts to the right and y counts down.
pub data Cell { x: Int, y: Int }

// The cell's mirror image in the diagonal through (0, 0).
pub fn Cell.transposed(self) -> Cell { Cell { x: @y, y: @x } }
