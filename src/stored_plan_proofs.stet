// The terms that a stored plan's claims use, and what follows from those claims.

part of stored_plan

// Each table undoes the other.
spec fn are_inverse(order: [Int], steps: [Int]) -> Bool {
  (every step, index in order { 0 <= index < steps.size and steps[index] == step })
    and every index, step in steps {
      step == unvisited or 0 <= step < order.size and order[step] == index
    }
}

// There's no jump between the steps from `start` up to `end`.
spec fn is_unbroken(order: [Int], width: Int, start: Int, end: Int) -> Bool {
  every step in 1..order.size {
    if start < step < end {
      share_a_side(cell_of(order[step - 1], width), cell_of(order[step], width))
    }
  }
}

spec fn ends_below_its_start(order: [Int], width: Int, start: Int, end: Int) -> Bool {
  0 <= start < end <= order.size and order[end - 1] == order[start] + width
}

// A loop that has a cell of the mask has its neighbors too.
pub spec fn StoredPlan.keeps_parts_whole(self, mask: Mask) -> Bool {
  every steps in @loops { has_its_neighbors(mask, @steps, steps.start, steps.end) }
}

spec fn has_its_neighbors(mask: Mask, steps: [Int], start: Int, end: Int) -> Bool {
  every a: Cell {
    every b: Cell {
      if share_a_side(a, b)
          and mask.has_cell(a)
          and mask.has_cell(b)
          and start <= step_in(mask, steps, a) < end {
        start <= step_in(mask, steps, b) < end
      }
    }
  }
}

spec fn step_in(mask: Mask, steps: [Int], cell: Cell) -> Int {
  steps.get(index_in(cell, 2 * mask.columns)) else unvisited
}

spec fn index_in(cell: Cell, width: Int) -> Int { cell.y * width + cell.x }

// The trail leads from `first` to `end`.
spec fn follows_links(forest: Forest, first: Cell, trail: [Cell], end: Cell) -> Bool {
  (trail.first() else end) == first
    and every at, cell in trail { forest.next(cell) == (trail.get(at + 1) else end) }
}

// The cell that has an index in a table of steps.
spec fn cell_of(index: Int, width: Int) -> Cell {
  if width > 0 and 0 <= index <= Int.max_value() {
    Cell { x: index % width, y: index / width }
  } else {
    Cell { x: 0, y: 0 }
  }
}

proof fn index_leads_back(cell: Cell, width: Int, height: Int) {
  claim if 0 <= cell.x < width and 0 <= cell.y < height and width * height <= Int.max_value() {
    0 <= cell.y * width + cell.x < width * height
      and cell_of(cell.y * width + cell.x, width) == cell
  }
}

pub proof fn cell_is_found_again(plan: StoredPlan, cell: Cell) {
  claim if plan.step_at(cell) is some(step) {
    0 <= step < plan.size() and plan.cell_at(step) == cell
  }
}

pub proof fn never_jumps(plan: StoredPlan, steps: Section, step: Int) {
  require plan.loops.has(steps), steps.start < step < steps.end
  claim share_a_side(plan.cell_at(step - 1), plan.cell_at(step))
}

// A trail that starts at the first unvisited cell, and stops at a visited one, has gone around a
// whole part. `order` and `steps` are the tables once it has been added to `before`.
proof fn trail_circles_a_part(
  forest: Forest,
  before: StoredPlan,
  order: [Int],
  steps: [Int],
  trail: [Cell],
  end: Cell,
) {
  spec (mask, width, start) = (forest.mask, before.width, before.order.size)

  require forest.is_grown(), before.keeps_parts_whole(mask)
  require width == 2 * mask.columns, before.height == 2 * mask.rows
  require steps.size == before.steps.size, are_inverse(order, steps)
  require order.size == start + trail.size, order[..start] == before.order
  require every at, cell in trail {
    mask.has_cell(cell) and order[start + at] == index_in(cell, width)
  }

  require trail.size > 0, follows_links(forest, trail[0], trail, end)
  require mask.has_cell(end),
    step_in(mask, steps, end) != unvisited,
    share_a_side(trail[trail.size - 1], end)
  require every passed in 0..index_in(trail[0], width) {
    if mask.has_cell(cell_of(passed, width)) { before.steps.get(passed) != unvisited }
  }

  claim ends_below_its_start(order, width, start, order.size)
  claim has_its_neighbors(mask, steps, start, order.size)
  claim every earlier in before.loops { has_its_neighbors(mask, steps, earlier.start, earlier.end) }

  (first, last) = (trail[0], trail[trail.size - 1])

  // The trail has the new steps, and the other cells keep theirs.
  prove every at, cell in trail { step_in(mask, steps, cell) == start + at }
  prove every cell: Cell {
    if mask.has_cell(cell) and step_in(mask, steps, cell) >= start {
      trail.get(step_in(mask, steps, cell) - start) == cell
    }
  } by {
    index_leads_back(cell, width, before.height)
    index_leads_back(trail[step_in(mask, steps, cell) - start], width, before.height)
  }

  prove every cell: Cell {
    step_in(mask, before.steps, cell)
      == if step_in(mask, steps, cell) < start { step_in(mask, steps, cell) } else { unvisited }
  }

  // It can't have run into an earlier loop, which would have had its last cell as a neighbor.
  met = step_in(mask, steps, end) - start
  if met < 0 {
    earlier = before.loops[before.loop_at(met + start)]
    prove has_its_neighbors(mask, before.steps, earlier.start, earlier.end)
    prove earlier.start <= step_in(mask, before.steps, end) < earlier.end
    prove earlier.start <= step_in(mask, before.steps, last)
  }

  prove 0 <= met < trail.size and trail[met] == end

  // So it has run into itself. From there on it's a loop, which would have the cell before it too.
  circle = trail[met..]
  prove every at, cell in circle { circle.has(forest.next(cell)) } by {
    prove forest.next(trail[met + at]) == circle[if at + 1 < circle.size { at + 1 } else { 0 }]
  }

  forest.loop_has_its_neighbors(circle)
  if met > 0 {
    forest.moves_by_a_side(trail[met - 1])
    prove circle[0] == forest.next(trail[met - 1])
    prove circle.has(trail[met - 1])
  }

  prove met == 0
  prove circle == trail
  prove every a: Cell {
    every b: Cell {
      if share_a_side(a, b)
          and mask.has_cell(a)
          and mask.has_cell(b)
          and start <= step_in(mask, steps, a) {
        start <= step_in(mask, steps, b) < order.size
      }
    }
  } by {
    prove trail[step_in(mask, steps, a) - start] == a
    prove trail.has(b)
  }

  // Nothing of the part is above the first cell or to its left, and the route only goes left along
  // the bottom of a block.
  prove every cell in trail { index_in(cell, width) >= index_in(first, width) } by {
    index_leads_back(cell, width, before.height)
    prove step_in(mask, before.steps, cell) == unvisited
  }

  if first.y % 2 == 1 {
    above = Cell { x: first.x, y: first.y - 1 }
    prove mask.has_cell(above) and share_a_side(first, above)
    prove trail.has(above)
    prove index_in(above, width) == index_in(first, width) - width
  }

  prove first.y % 2 == 0
  forest.moves_by_a_side(last)
  prove forest.next(last) == first
  prove last.x == first.x and last.y == first.y + 1
}
