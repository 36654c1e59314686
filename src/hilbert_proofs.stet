// Why a rectangle's lookups undo each other, and why its route never jumps. Each lemma follows the
// cuts down to a line.

part of hilbert

// A piece that's one cell long starts and ends in the same cell, so it can't have any others.
spec fn is_piece(length: Int, breadth: Int) -> Bool {
  length >= 1
    and breadth >= 1
    and (length >= 2 or breadth == 1)
    and length * breadth <= Int.max_value()
}

spec fn is_inside(length: Int, breadth: Int, cell: Cell) -> Bool {
  0 <= cell.x < length and 0 <= cell.y < breadth
}

// Whether a route can fill the piece and leave at (length - 1, 0).
spec fn is_crossable(length: Int, breadth: Int) -> Bool { length % 2 == 0 or breadth % 2 == 1 }

// This gets smaller with each cut.
spec fn effort(length: Int, breadth: Int) -> Int { 2 * (length + breadth) + length % 2 }

proof fn step_leads_back(length: Int, breadth: Int, cell: Cell) {
  require is_piece(length, breadth), is_inside(length, breadth, cell)
  decreases effort(length, breadth)
  claim cell_in_piece(length, breadth, step_in_piece(length, breadth, cell)) == cell

  match cut(length, breadth) {
    :line => {}
    :sideways => step_leads_back(breadth, length, cell.transposed())
    :halves(first) => if cell.x < first {
      step_leads_back(first, breadth, cell)
    } else {
      step_leads_back(length - first, breadth, Cell { x: cell.x - first, y: cell.y })
    }
    :arch(reach, thickness) => if cell.y >= reach {
      step_leads_back(length, breadth - reach, Cell { x: cell.x, y: cell.y - reach })
    } else if cell.x < thickness {
      step_leads_back(reach, thickness, cell.transposed())
    } else {
      step_leads_back(reach, length - thickness, Cell {
        x: reach - 1 - cell.y,
        y: length - 1 - cell.x,
      })
    }
  }
}

proof fn enters_at_corner(length: Int, breadth: Int) {
  require is_piece(length, breadth)
  decreases effort(length, breadth)
  claim cell_in_piece(length, breadth, 0) == Cell { x: 0, y: 0 }

  match cut(length, breadth) {
    :line => {}
    :sideways => enters_at_corner(breadth, length)
    :halves(first) => enters_at_corner(first, breadth)
    :arch(reach, thickness) => enters_at_corner(reach, thickness)
  }
}

proof fn leaves_at_corner(length: Int, breadth: Int) {
  require is_piece(length, breadth), is_crossable(length, breadth)
  decreases effort(length, breadth)
  claim cell_in_piece(length, breadth, length * breadth - 1) == Cell { x: length - 1, y: 0 }

  match cut(length, breadth) {
    :line | :sideways => {}
    :halves(first) => leaves_at_corner(length - first, breadth)
    :arch(reach, thickness) => { leaves_at_corner(reach, length - thickness) }
  }
}

// A move is either inside one part, or from the corner where one ends to where the next begins.
proof fn moves_by_a_side(length: Int, breadth: Int, step: Int) {
  require is_piece(length, breadth), 1 <= step < length * breadth
  decreases effort(length, breadth)
  claim share_a_side(cell_in_piece(length, breadth, step - 1), cell_in_piece(length, breadth, step))

  match cut(length, breadth) {
    :line => {}
    :sideways => moves_by_a_side(breadth, length, step)
    :halves(first) => if step < first * breadth {
      moves_by_a_side(first, breadth, step)
    } else if step == first * breadth {
      leaves_at_corner(first, breadth)
      enters_at_corner(length - first, breadth)
    } else {
      moves_by_a_side(length - first, breadth, step - first * breadth)
    }
    :arch(reach, thickness) => {
      span_start = reach * thickness
      span_end = span_start + length * (breadth - reach)
      if step < span_start {
        moves_by_a_side(reach, thickness, step)
      } else if step == span_start {
        leaves_at_corner(reach, thickness)
        enters_at_corner(length, breadth - reach)
      } else if step < span_end {
        moves_by_a_side(length, breadth - reach, step - span_start)
      } else if step == span_end {
        leaves_at_corner(length, breadth - reach)
        enters_at_corner(reach, length - thickness)
      } else {
        moves_by_a_side(reach, length - thickness, step - span_end)
      }
    }
  }
}

pub proof fn cell_is_found_again(area: Rectangle, cell: Cell) {
  claim if area.step_at(cell) is some(step) { area.cell_at(step) == cell }

  if is_inside(area.width, area.height, cell) {
    if area.is_tall() {
      step_leads_back(area.height, area.width, cell.transposed())
    } else {
      // A wide rectangle is a piece as it stands.
      step_leads_back(area.width, area.height, cell)
    }
  }
}

pub proof fn never_jumps(area: Rectangle, step: Int) {
  require 1 <= step < area.size()
  claim area.cell_at(step - 1) is some(from)
    and area.cell_at(step) is some(to)
    and share_a_side(from, to)

  moves_by_a_side(max(area.width, area.height), min(area.width, area.height), step)
}

// A rectangle that's one cell wide or high is gone along from end to end.
pub proof fn line_is_straight(area: Rectangle) {
  require min(area.width, area.height) == 1
  claim every step in 0..area.size() {
    area.cell_at(step)
      == if area.height == 1 { Cell { x: step, y: 0 } } else { Cell { x: 0, y: step } }
  }
}
