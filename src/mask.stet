import ./cell { Cell }
import ./problem { Problem }

// graph.UnionFind, which the trees are grown with, has no numbers for more blocks than this.
const max_blocks = 1 << 32

// A region made of two-by-two blocks. The block in column c and row r has the cells from (2c, 2r)
// to (2c + 1, 2r + 1).
pub type Mask { pub readonly columns: Int, pub readonly rows: Int, included: List<Bool> }
  where 0 <= columns <= max_blocks
    and 0 <= rows <= max_blocks
    and included.size == columns * rows
    and included.size <= max_blocks

// Makes a mask of `columns` by `rows` blocks, by asking about each one's column and row in turn.
pub fn Mask.new<E>(columns: Int, rows: Int, is_included: fn(Int, Int) -> Bool fails E) -> Mask
    fails Problem | E {
  if columns < 0 or rows < 0 { fail Problem.negative_size }
  if max(columns, rows) > max_blocks or i128(columns) * rows > max_blocks { fail Problem.too_large }

  var included = List<Bool>()
  for index in 0..columns * rows { included.push(is_included(index % columns, index / columns)) }
  Mask { columns, rows, included }
}

// Reads a picture with one character for each block: `#` if it's included, and `.` or a space if it
// isn't. The blocks past the end of a short line are left out.
pub fn Mask.parse(picture: Str) -> Mask fails Problem {
  lines = picture.lines()
  var columns = 0
  for row, line in lines {
    if line.bytes.find_where(byte => byte is not '#' | '.' | ' ') is some(column) {
      fail Problem.unknown_character(row + 1, column + 1)
    }

    columns = max(columns, line.size)
  }

  Mask.new(columns, lines.size, (column, row) => lines[row].get(column) == '#')
}

// Whether a block is included. Those beyond the mask's edges aren't.
pub fn Mask.has_block(self, column: Int, row: Int) -> Bool {
  0 <= column < @columns and 0 <= row < @rows and @included[row * @columns + column]
}

// Whether a cell is in one of the included blocks.
pub fn Mask.has_cell(self, cell: Cell) -> Bool {
  cell.x >= 0 and cell.y >= 0 and @has_block(cell.x / 2, cell.y / 2)
}
