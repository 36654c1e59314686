// A route, its lookups, and the route through a rectangle.

part of meander

// A path that visits each of its cells once, and only moves between cells that share a side. Its
// steps are numbered from 0.
pub type Route { shape: Shape }
  claim if @shape is :part(stored, steps) { stored.loops.has(steps) }

// A part of a mask is one loop of the stored plan that all of its parts share. A pass goes around
// such a loop from any of its steps. It has its own case, because a plan's lookups were 10 to 45%
// slower when the two were one. The lookups test for a part first, which saves it up to 10%.
type Shape = rectangle(Rectangle) | part(Frozen<StoredPlan>, Section) | pass(PassRoute)

// The route through a rectangle of cells, which starts at (0, 0). It isn't stored, so the rectangle
// may have as many cells as an Int can count.
pub fn rectangle(width: Int, height: Int) -> Route fails Problem {
  claim succeeds == (width >= 0 and height >= 0 and width * height <= Int.max_value())
  claim if succeeds { result.size() == width * height }
  claim if succeeds {
    every cell: Cell {
      (result.step_at(cell) is not none) == (0 <= cell.x < width and 0 <= cell.y < height)
    }
  }

  Route { shape: :rectangle(Rectangle.new(width, height)) }
}

// How many cells the route visits.
pub fn Route.size(self) -> Int {
  claim never panics

  match @shape {
    :rectangle(area) => area.size()
    :part(_, steps) => steps.size()
    :pass(around) => around.size()
  }
}

// Where the route is at a step, or none if it has no such step.
pub fn Route.cell_at(self, step: Int) -> Cell? {
  claim never panics
  claim terminates

  match @shape {
    :part(stored, steps) => if 0 <= step < steps.size() {
      stored.cell_at(steps.start + step)
    } else {
      none
    }
    :rectangle(area) => area.cell_at(step)
    :pass(around) => if 0 <= step < around.size() { around.cell_at(step) } else { none }
  }
}

// When the route visits a cell, or none if it never does.
pub fn Route.step_at(self, cell: Cell) -> Int? {
  claim never panics
  claim terminates

  match @shape {
    :part(stored, steps) => {
      step = try stored.step_at(cell)
      if steps.start <= step < steps.end { step - steps.start } else { none }
    }
    :rectangle(area) => area.step_at(cell)
    :pass(around) => around.step_at(cell)
  }
}
