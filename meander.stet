// One path through every cell of a rectangle, with lookups between its steps and its cells.

pub module

import ./src/cell as cells
import ./src/hilbert { Rectangle }
import ./src/mask as masks
import ./src/problem
import ./src/section as sections

// A cell of the grid. The top left one is (0, 0), x counts to the right and y counts down.
pub type Cell = cells.Cell

// A region made of two-by-two blocks. Make one with `Mask.new` or `Mask.parse`.
pub type Mask = masks.Mask

// The steps of a route from `start` up to, but not including, `end`.
pub type Section = sections.Section

// Why a call was refused.
pub type Problem = problem.Problem

// A path that visits each of its cells once, and only moves between cells that share a side. Its
// steps are numbered from 0.
pub type Route { rectangle: Rectangle }

// The route through a rectangle of cells, which starts at (0, 0). It isn't stored, so the rectangle
// may have as many cells as an Int can count.
pub fn rectangle(width: Int, height: Int) -> Route fails Problem {
  Route { rectangle: Rectangle.new(width, height) }
}

// How many cells the route visits.
pub fn Route.size(self) -> Int { @rectangle.size() }

// Where the route is at a step, or none if it has no such step.
pub fn Route.cell_at(self, step: Int) -> Cell? { @rectangle.cell_at(step) }

// When the route visits a cell, or none if it never does.
pub fn Route.step_at(self, cell: Cell) -> Int? { @rectangle.step_at(cell) }

// Cuts the route into `count` sections, in order. If its cells don't divide evenly, the first
// sections are one cell longer, and if there are too few of them, the last sections are empty.
pub fn Route.sections(self, count: Int) -> List<Section> fails Problem {
  sections.divide(@size(), count)
}

// Some of a route's cells, in order. Loop over them with `for`, or collect them with `list()`.
pub type Cells { walk: hilbert.Walk, left: Int }

pub Cells is Iterator {
  fn next(edit self) -> Cell? {
    if @left == 0 { return none }
    @left -= 1
    @walk.next()
  }
}

// All of the route's cells, in order. This is much faster than looking up each step.
pub fn Route.cells(self) -> Cells { @walk(Section { start: 0, end: @size() }) }

// The cells of one section, in order. It doesn't have to go through the steps before them.
pub fn Route.cells_in(self, section: Section) -> Cells fails Problem {
  if not (0 <= section.start <= section.end <= @size()) { fail :outside_route }
  @walk(section)
}

fn Route.walk(self, section: Section) -> Cells {
  Cells { walk: @rectangle.walk_from(section.start), left: section.size() }
}
