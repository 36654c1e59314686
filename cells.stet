// Goes through a route's cells in order.

part of meander

// Some of a route's cells, in order. Loop over them with `for`, or collect them with `list()`.
pub type Cells { cursor: Cursor, left: Int }
  claim @left >= 0
  claim if @cursor is :part(stored, step) { 0 <= step and step + @left <= stored.size() }
  claim if @cursor is :pass(around, step) { 0 <= step and step + @left <= around.size() }

type Cursor = rectangle(hilbert.Walk) | part(Frozen<StoredPlan>, Int) | pass(PassRoute, Int)

// The cell that `next` will give after so many others, or none if there are too few.
pub spec fn Cells.ahead(self, count: Int) -> Cell? {
  if not (0 <= count < @left) { return none }
  match @cursor {
    :rectangle(walk) => walk.ahead(count)
    :part(stored, step) => stored.cell_at(step + count)
    :pass(around, step) => around.cell_at(step + count)
  }
}

pub Cells is Iterator {
  fn next(edit self) -> Cell? {
    claim never panics
    claim terminates
    claim result == (old self).ahead(0)
    claim every count in 0..Int.max_value() { @ahead(count) == (old self).ahead(count + 1) }

    if @left == 0 { return none }
    @left -= 1
    match edit @cursor {
      :rectangle(walk) => walk.next()
      :part(stored, step) => {
        step += 1
        stored.cell_at(step - 1)
      }
      :pass(around, step) => {
        step += 1
        around.cell_at(step - 1)
      }
    }
  }
}

// All of the route's cells, in order. In a rectangle, this is much faster than looking up each
// step.
pub fn Route.cells(self) -> Cells {
  claim never panics
  claim terminates
  claim every step: Int { result.ahead(step) == @cell_at(step) }

  @walk(Section { start: 0, end: @size() })
}

// The cells of one section, in order. It doesn't have to go through the steps before them.
pub fn Route.cells_in(self, section: Section) -> Cells fails Problem {
  claim never panics
  claim terminates
  claim succeeds == (0 <= section.start <= section.end <= @size())
  claim if succeeds { @is_walked_by(result, section) }

  if not section.is_within(@size()) { fail :outside_route }
  @walk(section)
}

// Whether the cells are those of a section's steps, in order, and no more.
pub spec fn Route.is_walked_by(self, cells_left: Cells, section: Section) -> Bool {
  every count: Int {
    cells_left.ahead(count)
      == if 0 <= count and section.start + count < section.end {
        @cell_at(section.start + count)
      } else {
        none
      }
  }
}

fn Route.walk(self, section: Section) -> Cells {
  require 0 <= section.start <= section.end <= @size()
  claim @is_walked_by(result, section)

  left = section.size()
  match @shape {
    :rectangle(area) => Cells { cursor: :rectangle(area.walk_from(section.start)), left }
    :part(stored, steps) => Cells { cursor: :part(stored, steps.start + section.start), left }
    :pass(around) => Cells.of_pass(around, section)
  }
}

fn Cells.of_pass(take around: PassRoute, section: Section) -> Cells {
  proved require 0 <= section.start <= section.end <= around.size()

  Cells { cursor: :pass(around, section.start), left: section.size() }
}
