// A cell of the grid. The top left one is (0, 0), x counts to the right and y counts down.
pub data Cell { x: Int, y: Int }

pub spec fn share_a_side(a: Cell, b: Cell) -> Bool {
  a.x == b.x and (a.y == b.y + 1 or b.y == a.y + 1)
    or a.y == b.y and (a.x == b.x + 1 or b.x == a.x + 1)
}

// The cell's mirror image in the diagonal through (0, 0).
pub fn Cell.transposed(self) -> Cell { Cell { x: @y, y: @x } }

// Whether a pen would go to `a` rather than `b`, or they're the same cell. It prefers the one
// that's nearer as the crow flies, then the smaller y, and then the smaller x.
pub spec fn is_preferred(pen: Cell, a: Cell, b: Cell) -> Bool {
  (to_a, to_b) = (squared_gap(pen, a), squared_gap(pen, b))
  to_a < to_b or to_a == to_b and (a.y < b.y or a.y == b.y and a.x <= b.x)
}

pub spec fn squared_gap(a: Cell, b: Cell) -> Int {
  (a.x - b.x) * (a.x - b.x) + (a.y - b.y) * (a.y - b.y)
}
