// The route through a piece, in the piece's own coordinates. The lookups are proved to agree with
// it.

part of hilbert

spec fn cell_in_piece(length: Int, breadth: Int, step: Int) -> Cell {
  require is_piece(length, breadth) and 0 <= step < length * breadth
  decreases effort(length, breadth)
  claim is_inside(length, breadth, result)
  claim step_in_piece(length, breadth, result) == step

  match cut(length, breadth) {
    :line => Cell { x: step, y: 0 }
    :sideways => cell_in_piece(breadth, length, step).transposed()
    :halves(first) => {
      second_start = first * breadth
      if step < second_start { return cell_in_piece(first, breadth, step) }
      cell = cell_in_piece(length - first, breadth, step - second_start)
      Cell { x: first + cell.x, y: cell.y }
    }
    :arch(reach, thickness) => {
      span_start = reach * thickness
      if step < span_start { return cell_in_piece(reach, thickness, step).transposed() }

      span_end = span_start + length * (breadth - reach)
      if step < span_end {
        cell = cell_in_piece(length, breadth - reach, step - span_start)
        return Cell { x: cell.x, y: reach + cell.y }
      }

      cell = cell_in_piece(reach, length - thickness, step - span_end)
      Cell { x: length - 1 - cell.y, y: reach - 1 - cell.x }
    }
  }
}

spec fn step_in_piece(length: Int, breadth: Int, cell: Cell) -> Int {
  require is_piece(length, breadth) and is_inside(length, breadth, cell)
  decreases effort(length, breadth)
  claim 0 <= result < length * breadth

  match cut(length, breadth) {
    :line => cell.x
    :sideways => step_in_piece(breadth, length, cell.transposed())
    :halves(first) => {
      if cell.x < first { return step_in_piece(first, breadth, cell) }
      in_second = Cell { x: cell.x - first, y: cell.y }
      first * breadth + step_in_piece(length - first, breadth, in_second)
    }
    :arch(reach, thickness) => {
      span_start = reach * thickness
      if cell.y >= reach {
        in_span = Cell { x: cell.x, y: cell.y - reach }
        return span_start + step_in_piece(length, breadth - reach, in_span)
      }

      if cell.x < thickness { return step_in_piece(reach, thickness, cell.transposed()) }

      span_end = span_start + length * (breadth - reach)
      in_last_leg = Cell { x: reach - 1 - cell.y, y: length - 1 - cell.x }
      span_end + step_in_piece(reach, length - thickness, in_last_leg)
    }
  }
}

// Where the model's route is at a step, in the rectangle's coordinates.
spec fn Piece.modeled_cell(self, step: Int) -> Cell {
  require @is_sound() and 0 <= step < @length * @breadth

  cell = cell_in_piece(@length, @breadth, step)
  Cell { x: @x_at(cell.x, cell.y), y: @y_at(cell.x, cell.y) }
}
