import ./cell { Cell }
import ./problem { Problem }

// graph.UnionFind, which the trees are grown with, has no numbers for more blocks than this.
const max_blocks = 1 << 32

// A region made of two-by-two blocks. The block in column c and row r has the cells from (2c, 2r)
// to (2c + 1, 2r + 1).
pub type Mask { pub readonly columns: Int, pub readonly rows: Int, included: List<Bool> }
  where 0 <= columns <= max_blocks
    and 0 <= rows <= max_blocks
    and included.size == columns * rows
    and included.size <= max_blocks

// Makes a mask of `columns` by `rows` blocks, by asking about each one's column and row in turn.
pub fn Mask.new<E>(columns: Int, rows: Int, is_included: fn(Int, Int) -> Bool fails E) -> Mask
    fails Problem | E {
  claim if succeeds { result.columns == columns and result.rows == rows }
  claim if succeeds {
    every column: Int {
      every row: Int {
        result.has_block(column, row)
          == (0 <= column < columns and 0 <= row < rows and is_included(column, row))
      }
    }
  }

  claim if not is_allowed_size(columns, rows) { fails Problem }
  claim if is_allowed_size(columns, rows) { never fails Problem }

  if columns < 0 or rows < 0 { fail Problem.negative_size }
  if max(columns, rows) > max_blocks or i128(columns) * rows > max_blocks { fail Problem.too_large }

  var included = List<Bool>()
  for index in 0..columns * rows { included.push(is_included(index % columns, index / columns)) }
  Mask { columns, rows, included }
}

// Reads a picture with one character for each block: `#` if it's included, and `.` or a space if it
// isn't. The blocks past the end of a short line are left out.
pub fn Mask.parse(picture: Str) -> Mask fails Problem {
  spec drawn = picture.lines()

  claim succeeds
    == every line in drawn { is_drawing(line) and is_allowed_size(line.size, drawn.size) }
  claim if succeeds { result.rows == drawn.size }
  claim if succeeds {
    result.columns == 0 or any line in drawn { line.size == result.columns }
  }

  claim if succeeds {
    every line in drawn { line.size <= result.columns }
  }

  claim if succeeds {
    every column: Int {
      every row: Int {
        result.has_block(column, row) == (drawn.get(row) is some(line) and line.get(column) == '#')
      }
    }
  }

  lines = picture.lines()
  var columns = 0
  for row, line in lines {
    invariant every passed in lines[..row] { is_drawing(passed) and passed.size <= columns }
    invariant columns == 0 or any passed in lines[..row] { passed.size == columns }

    if line.bytes.find_where(byte => byte is not '#' | '.' | ' ') is some(column) {
      fail Problem.unknown_character(row + 1, column + 1)
    }

    columns = max(columns, line.size)
  }

  Mask.new(columns, lines.size, (column, row) => lines[row].get(column) == '#')
}

// Whether a block is included. Those beyond the mask's edges aren't.
pub fn Mask.has_block(self, column: Int, row: Int) -> Bool {
  0 <= column < @columns and 0 <= row < @rows and @included[row * @columns + column]
}

// Whether a cell is in one of the included blocks.
pub fn Mask.has_cell(self, cell: Cell) -> Bool {
  claim result == @has_block(cell.x.floor_div(2), cell.y.floor_div(2))

  cell.x >= 0 and cell.y >= 0 and @has_block(cell.x / 2, cell.y / 2)
}

// The limit is written out again, so that a slip in `max_blocks` would show.
spec fn is_allowed_size(columns: Int, rows: Int) -> Bool {
  0 <= columns <= 1 << 32 and 0 <= rows <= 1 << 32 and columns * rows <= 1 << 32
}

spec fn is_drawing(line: [u8]) -> Bool {
  every byte in line { byte == '#' or byte == '.' or byte == ' ' }
}
