// The terms that a tour's claims use, and what follows from those claims.

part of tour

// Each table undoes the other.
spec fn are_inverse(order: [Int], steps: [Int]) -> Bool {
  (every step, index in order { 0 <= index < steps.size and steps[index] == step })
    and every index, step in steps {
      step == unvisited or 0 <= step < order.size and order[step] == index
    }
}

// There's no jump between the steps from `start` up to `end`.
spec fn is_unbroken(order: [Int], width: Int, start: Int, end: Int) -> Bool {
  every step in 1..order.size {
    if start < step < end {
      share_a_side(cell_of(order[step - 1], width), cell_of(order[step], width))
    }
  }
}

// The cell that has an index in a table of steps.
spec fn cell_of(index: Int, width: Int) -> Cell {
  if width > 0 and 0 <= index <= Int.max_value() {
    Cell { x: index % width, y: index / width }
  } else {
    Cell { x: 0, y: 0 }
  }
}

proof fn index_leads_back(cell: Cell, width: Int, height: Int) {
  claim if 0 <= cell.x < width and 0 <= cell.y < height and width * height <= Int.max_value() {
    0 <= cell.y * width + cell.x < width * height
      and cell_of(cell.y * width + cell.x, width) == cell
  }
}

pub proof fn cell_is_found_again(tour: Tour, cell: Cell) {
  claim if tour.step_at(cell) is some(step) {
    0 <= step < tour.size() and tour.cell_at(step) == cell
  }
}

pub proof fn never_jumps(tour: Tour, steps: Section, step: Int) {
  require tour.loops.has(steps), steps.start < step < steps.end
  claim share_a_side(tour.cell_at(step - 1), tour.cell_at(step))
}
