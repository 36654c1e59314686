// One path through every cell of a rectangle or a mask, with lookups between steps and cells.

pub module

part sections, strokes, jobs, moves, laws

import ./src/cell as cells
import ./src/compact
import ./src/hilbert { Rectangle }
import ./src/stored_job { StoredJob }
import ./src/pass_route { PassRoute }
import ./src/mask as masks
import ./src/problem
import ./src/section as sections
import ./src/straight
import ./src/stored_plan { StoredPlan }

// A cell of the grid. The top left one is (0, 0), x counts to the right and y counts down.
pub type Cell = cells.Cell

// A region made of two-by-two blocks. Make one with `Mask.new` or `Mask.parse`.
pub type Mask = masks.Mask

// The steps of a route or a job from `start` up to, but not including, `end`.
pub type Section = sections.Section

// Why a call was refused.
pub type Problem = problem.Problem

// A path that visits each of its cells once, and only moves between cells that share a side. Its
// steps are numbered from 0.
pub type Route { shape: Shape }
  claim if @shape is :part(stored, steps) { stored.loops.has(steps) }

// A part of a mask is one loop of the stored plan that all of its parts share. A pass goes around
// such a loop from any of its steps. It has its own case, because a plan's lookups were 10 to 45%
// slower when the two were one. The lookups test for a part first, which saves it up to 10%.
type Shape = rectangle(Rectangle) | part(Frozen<StoredPlan>, Section) | pass(PassRoute)

// The route through a rectangle of cells, which starts at (0, 0). It isn't stored, so the rectangle
// may have as many cells as an Int can count.
pub fn rectangle(width: Int, height: Int) -> Route fails Problem {
  claim succeeds == (width >= 0 and height >= 0 and width * height <= Int.max_value())
  claim if succeeds { result.size() == width * height }
  claim if succeeds {
    every cell: Cell {
      (result.step_at(cell) is not none) == (0 <= cell.x < width and 0 <= cell.y < height)
    }
  }

  Route { shape: :rectangle(Rectangle.new(width, height)) }
}

// How many cells the route visits.
pub fn Route.size(self) -> Int {
  claim never panics

  match @shape {
    :rectangle(area) => area.size()
    :part(_, steps) => steps.size()
    :pass(around) => around.size()
  }
}

// Where the route is at a step, or none if it has no such step.
pub fn Route.cell_at(self, step: Int) -> Cell? {
  claim never panics
  claim terminates

  match @shape {
    :part(stored, steps) => if 0 <= step < steps.size() {
      stored.cell_at(steps.start + step)
    } else {
      none
    }
    :rectangle(area) => area.cell_at(step)
    :pass(around) => if 0 <= step < around.size() { around.cell_at(step) } else { none }
  }
}

// When the route visits a cell, or none if it never does.
pub fn Route.step_at(self, cell: Cell) -> Int? {
  claim never panics
  claim terminates

  match @shape {
    :part(stored, steps) => {
      step = try stored.step_at(cell)
      if steps.start <= step < steps.end { step - steps.start } else { none }
    }
    :rectangle(area) => area.step_at(cell)
    :pass(around) => around.step_at(cell)
  }
}

// Some of a route's cells, in order. Loop over them with `for`, or collect them with `list()`.
pub type Cells { cursor: Cursor, left: Int }
  claim @left >= 0
  claim if @cursor is :part(stored, step) { 0 <= step and step + @left <= stored.size() }
  claim if @cursor is :pass(around, step) { 0 <= step and step + @left <= around.size() }

type Cursor = rectangle(hilbert.Walk) | part(Frozen<StoredPlan>, Int) | pass(PassRoute, Int)

// The cell that `next` will give after so many others, or none if there are too few.
pub spec fn Cells.ahead(self, count: Int) -> Cell? {
  if not (0 <= count < @left) { return none }
  match @cursor {
    :rectangle(walk) => walk.ahead(count)
    :part(stored, step) => stored.cell_at(step + count)
    :pass(around, step) => around.cell_at(step + count)
  }
}

pub Cells is Iterator {
  fn next(edit self) -> Cell? {
    claim never panics
    claim terminates
    claim result == (old self).ahead(0)
    claim every count in 0..Int.max_value() { @ahead(count) == (old self).ahead(count + 1) }

    if @left == 0 { return none }
    @left -= 1
    match edit @cursor {
      :rectangle(walk) => walk.next()
      :part(stored, step) => {
        step += 1
        stored.cell_at(step - 1)
      }
      :pass(around, step) => {
        step += 1
        around.cell_at(step - 1)
      }
    }
  }
}

// All of the route's cells, in order. In a rectangle, this is much faster than looking up each
// step.
pub fn Route.cells(self) -> Cells {
  claim never panics
  claim terminates
  claim every step: Int { result.ahead(step) == @cell_at(step) }

  @walk(Section { start: 0, end: @size() })
}

// The cells of one section, in order. It doesn't have to go through the steps before them.
pub fn Route.cells_in(self, section: Section) -> Cells fails Problem {
  claim never panics
  claim terminates
  claim succeeds == (0 <= section.start <= section.end <= @size())
  claim if succeeds { @is_walked_by(result, section) }

  if not section.is_within(@size()) { fail :outside_route }
  @walk(section)
}

// Whether the cells are those of a section's steps, in order, and no more.
pub spec fn Route.is_walked_by(self, cells_left: Cells, section: Section) -> Bool {
  every count: Int {
    cells_left.ahead(count)
      == if 0 <= count and section.start + count < section.end {
        @cell_at(section.start + count)
      } else {
        none
      }
  }
}

fn Route.walk(self, section: Section) -> Cells {
  require 0 <= section.start <= section.end <= @size()
  claim @is_walked_by(result, section)

  left = section.size()
  match @shape {
    :rectangle(area) => Cells { cursor: :rectangle(area.walk_from(section.start)), left }
    :part(stored, steps) => Cells { cursor: :part(stored, steps.start + section.start), left }
    :pass(around) => Cells.of_pass(around, section)
  }
}

fn Cells.of_pass(take around: PassRoute, section: Section) -> Cells {
  proved require 0 <= section.start <= section.end <= around.size()

  Cells { cursor: :pass(around, section.start), left: section.size() }
}

// The routes through a mask. There's one for each part whose blocks are connected by their sides,
// in the order that reading the mask line by line comes to them. Each starts at the leftmost cell
// of its top row, and ends just below that. The routes all read the plan's one set of tables.
pub type Plan { pub readonly routes: List<Route>, stored: Frozen<StoredPlan> }
  claim @routes.size == @stored.loops.size
  claim every index, route in @routes {
    route.shape is :part(stored, steps)
      and identical(stored, @stored)
      and steps == @stored.loops[index]
  }

// Where a plan visits a cell: an index in its `routes`, and a step of that route.
pub data Place { route: Int, step: Int }

// What a mask's routes should have more of.
pub type Favor =
  // The route turns at about every other cell, and stays close to where it just was.
  | turns
  // The route has long lines and few turns, so it's less compact.
  | straight_runs

// Plans the routes through a mask.
pub fn plan(mask: Mask, favor: Favor = :turns) -> Plan {
  claim never panics except ["deep recursion"]
  claim terminates
  claim every cell: Cell { (result.locate(cell) is not none) == mask.has_cell(cell) }

  // Neighbors are on the same route, so no connected part is split among several.
  claim every a: Cell {
    every b: Cell {
      if cells.share_a_side(a, b) and mask.has_cell(a) and mask.has_cell(b) {
        result.locate(a)?.route == result.locate(b)?.route
      }
    }
  }

  forest = match favor {
    :turns => compact.grow(mask)
    :straight_runs => straight.grow(mask)
  }

  stored = Frozen.of(stored_plan.wind(forest))
  Plan { routes: stored.loops.map(steps => Route { shape: :part(stored, steps) }), stored }
}

// Which route visits a cell and when, or none if the cell isn't in the mask.
pub fn Plan.locate(self, cell: Cell) -> Place? {
  claim never panics
  claim terminates

  step = try @stored.step_at(cell)
  route = @stored.loop_at(step)
  Place { route, step: step - @stored.loops[route].start }
}
