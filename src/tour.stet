// The loops that wind around a forest's trees, stored for lookups.

import ./block { Block }
import ./cell { Cell }
import ./forest { Forest }
import ./section { Section }

const unvisited = -1

// All of a mask's cells in one numbering, loop after loop. The loops share one table of steps,
// since a table for each would cover the same ground many times where parts lie inside one another.
pub type Tour {
  width: Int,
  height: Int,
  // For each step, its cell's index in `steps`.
  order: List<Int>,
  // For each cell, row by row, its step or `unvisited`.
  steps: List<Int>,
  pub readonly loops: List<Section>,
}

// Goes clockwise around each tree, from the leftmost cell of its top row.
pub fn wind(forest: Forest) -> Tour {
  (width, height) = (2 * forest.mask.columns, 2 * forest.mask.rows)
  var tour = Tour {
    width,
    height,
    order: [],
    steps: List.filled(width * height, unvisited),
    loops: [],
  }

  for index in 0..width * height {
    if tour.steps[index] != unvisited { continue }
    cell = Cell { x: index % width, y: index / width }
    if forest.mask.has_cell(cell) { tour.add_loop(forest, cell) }
  }

  tour
}

fn Tour.add_loop(edit self, forest: Forest, first: Cell) {
  start = @order.size
  var cell = first
  while @steps[@index_of(cell)] == unvisited {
    @steps[@index_of(cell)] = @order.size
    @order.push(@index_of(cell))
    cell = next_cell(forest, cell)
  }

  @loops.push(Section { start, end: @order.size })
}

// The route circles each block clockwise, but where a link is in its way, it follows that instead.
fn next_cell(forest: Forest, cell: Cell) -> Cell {
  Cell { x, y } = cell
  links = forest.links_of(Block { column: x / 2, row: y / 2 })
  match (x % 2, y % 2) {
    (0, 0) => if links.up { Cell { x, y: y - 1 } } else { Cell { x: x + 1, y } }
    (1, 0) => if links.right { Cell { x: x + 1, y } } else { Cell { x, y: y + 1 } }
    (1, 1) => if links.down { Cell { x, y: y + 1 } } else { Cell { x: x - 1, y } }
    else => if links.left { Cell { x: x - 1, y } } else { Cell { x, y: y - 1 } }
  }
}

fn Tour.index_of(self, cell: Cell) -> Int { cell.y * @width + cell.x }

pub fn Tour.size(self) -> Int { @order.size }

pub fn Tour.cell_at(self, step: Int) -> Cell {
  require 0 <= step < @size()

  Cell { x: @order[step] % @width, y: @order[step] / @width }
}

pub fn Tour.step_at(self, cell: Cell) -> Int? {
  if not (0 <= cell.x < @width and 0 <= cell.y < @height) { return none }
  step = @steps[@index_of(cell)]
  if step == unvisited { none } else { step }
}

// The index of the loop that a step belongs to.
pub fn Tour.loop_at(self, step: Int) -> Int {
  require 0 <= step < @size()

  @loops.partition_point(steps => steps.end <= step)
}
