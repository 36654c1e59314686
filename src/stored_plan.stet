// What a `Plan` stores: the loops that wind around a forest's trees, in tables for lookups. Each
// loop is one of the plan's routes.

part stored_plan_proofs

import ./block { Block }
import ./cell { Cell, share_a_side }
import ./forest { Forest }
import ./mask { Mask }
import ./section { Section, covers }

const unvisited = -1

// All of a mask's cells in one numbering, loop after loop. The loops share one table of steps,
// since a table for each would cover the same ground many times where parts lie inside one another.
pub type StoredPlan {
  pub readonly width: Int,
  pub readonly height: Int,
  // For each step, its cell's index in `steps`.
  order: List<Int>,
  // For each cell, row by row, its step or `unvisited`.
  steps: List<Int>,
  pub readonly loops: List<Section>,
}
  claim @width >= 0 and @height >= 0 and @steps.size == @width * @height
  claim are_inverse(@order, @steps)
  claim covers(@loops, @order.size)
  claim every later in 0..@loops.size {
    every earlier in 0..later { @loops[earlier].end <= @loops[later].start }
  }
  claim every steps in @loops { is_unbroken(@order, @width, steps.start, steps.end) }
  claim every steps in @loops { ends_below_its_start(@order, @width, steps.start, steps.end) }

// Goes clockwise around each tree, from the leftmost cell of its top row.
pub fn wind(forest: Forest) -> StoredPlan {
  proved require forest.is_grown()
  claim every cell: Cell {
    (result.step_at(cell) is not none) == forest.mask.has_cell(cell)
  }

  claim result.keeps_parts_whole(forest.mask)

  (width, height) = (2 * forest.mask.columns, 2 * forest.mask.rows)
  var plan = StoredPlan {
    width,
    height,
    order: [],
    steps: List.filled(width * height, unvisited),
    loops: [],
  }

  for index in 0..width * height {
    invariant plan.keeps_parts_whole(forest.mask)
    invariant every passed in 0..index {
      if forest.mask.has_cell(cell_of(passed, width)) { plan.steps[passed] != unvisited }
    }

    if plan.steps[index] != unvisited { continue }
    cell = Cell { x: index % width, y: index / width }
    if forest.mask.has_cell(cell) { plan.add_loop(forest, cell) }
  }

  prove every cell: Cell {
    (plan.step_at(cell) is not none) == forest.mask.has_cell(cell)
  } by {
    index_leads_back(cell, width, height)
  }

  plan
}

fn StoredPlan.add_loop(edit self, forest: Forest, first: Cell) {
  proved require @width == 2 * forest.mask.columns and @height == 2 * forest.mask.rows
  proved require forest.is_grown() and @keeps_parts_whole(forest.mask)
  proved require forest.mask.has_cell(first) and @steps[index_of(first, @width)] == unvisited
  proved require every passed in 0..index_of(first, @width) {
    if forest.mask.has_cell(cell_of(passed, @width)) { @steps[passed] != unvisited }
  }

  proved require every visited in @order { forest.mask.has_cell(cell_of(visited, @width)) }
  claim @width == old @width and @height == old @height
  claim every visited in @order { forest.mask.has_cell(cell_of(visited, @width)) }
  claim @steps[index_of(first, @width)] != unvisited
  claim every index, step in old @steps { step == unvisited or @steps[index] == step }
  claim @keeps_parts_whole(forest.mask)

  start = @order.size
  var cell = first
  spec var trail: List<Cell> = []
  while @steps[index_of(cell, @width)] == unvisited {
    // A cell only gets a step while it has none, so the tables stay each other's inverse.
    invariant @steps.size == old @steps.size and are_inverse(@order, @steps)
    invariant forest.mask.has_cell(cell)
    decreases @steps.count(step => step == unvisited)
    invariant @order.size == start + trail.size and @order[..start] == old @order
    invariant every at, passed in trail {
      forest.mask.has_cell(passed) and @order[start + at] == index_in(passed, @width)
    }

    invariant follows_links(forest, first, trail, cell)
    invariant if @order.size == start {
      cell == first
    } else {
      @steps[index_of(first, @width)] != unvisited
        and share_a_side(cell_of(@order[@order.size - 1], @width), cell)
    }

    proof index_leads_back(cell, @width, @height)
    index = index_of(cell, @width)
    @steps[index] = @order.size
    @order.push(index)
    spec trail = trail + [cell]
    cell = next_cell(forest, cell)
  }

  proof trail_circles_a_part(forest, old self, @order, @steps, trail, cell)
  @loops.push(Section { start, end: @order.size })
}

// The route circles each block clockwise, but where a link is in its way, it follows that instead.
fn next_cell(forest: Forest, cell: Cell) -> Cell {
  claim if forest.mask.has_cell(cell) {
    forest.mask.has_cell(result) and share_a_side(cell, result) and result == forest.next(cell)
  }

  Cell { x, y } = cell
  links = forest.links_of(Block { column: x / 2, row: y / 2 })
  match (x % 2, y % 2) {
    (0, 0) => if links.up { Cell { x, y: y - 1 } } else { Cell { x: x + 1, y } }
    (1, 0) => if links.right { Cell { x: x + 1, y } } else { Cell { x, y: y + 1 } }
    (1, 1) => if links.down { Cell { x, y: y + 1 } } else { Cell { x: x - 1, y } }
    else => if links.left { Cell { x: x - 1, y } } else { Cell { x, y: y - 1 } }
  }
}

fn index_of(cell: Cell, width: Int) -> Int { cell.y * width + cell.x }

pub fn StoredPlan.size(self) -> Int { @order.size }

pub fn StoredPlan.cell_at(self, step: Int) -> Cell {
  require 0 <= step < @size()
  claim @step_at(result) == step

  Cell { x: @order[step] % @width, y: @order[step] / @width }
}

pub fn StoredPlan.step_at(self, cell: Cell) -> Int? {
  if not (0 <= cell.x < @width and 0 <= cell.y < @height) { return none }
  step = @steps[index_of(cell, @width)]
  if step == unvisited { none } else { step }
}

// The index of the loop that a step belongs to.
pub fn StoredPlan.loop_at(self, step: Int) -> Int {
  require 0 <= step < @size()
  claim 0 <= result < @loops.size and @loops[result].start <= step < @loops[result].end

  @loops.partition_point(steps => steps.end <= step)
}

// The index of the loop that visits a cell, or none if the cell isn't in the plan.
pub fn StoredPlan.loop_of(self, cell: Cell) -> Int? { @loop_at(try @step_at(cell)) }
