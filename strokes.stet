// Merges a route's cells into straight lines.

part of meander

// A straight line through the cells between two ends. If those are the same cell, it's a dot.
pub data Stroke { from: Cell, to: Cell }

// The strokes of some of a route's steps, in order. Loop over them with `for`, or collect them with
// `list()`.
pub type Strokes {
  // As much of the next stroke as is known, or none if there are no more.
  begun: Stroke?,
  // The cells after that.
  rest: Cells,
}

pub Strokes is Iterator {
  fn next(edit self) -> Stroke? {
    var stroke = try @begun
    while @rest.next() is some(cell) {
      // A route never doubles back, so a cell that's in line with the stroke's start extends it.
      if cell.x != stroke.from.x and cell.y != stroke.from.y {
        @begun = Stroke { from: stroke.to, to: cell }
        return stroke
      }

      stroke.to = cell
    }

    @begun = none
    stroke
  }
}

// All of the route's strokes, in order. Each ends at a turn or at the last cell, and the next
// begins on that same cell.
pub fn Route.strokes(self) -> Strokes { @trace_steps(Section { start: 0, end: @size() }) }

// The strokes of one section, in order. It doesn't have to go through the steps before them.
pub fn Route.strokes_in(self, section: Section) -> Strokes fails Problem {
  if not section.is_within(@size()) { fail :outside_route }
  @trace_steps(section)
}

fn Route.trace_steps(self, section: Section) -> Strokes {
  require 0 <= section.start <= section.end <= @size()

  var rest = @walk(section)
  from = rest.next() else return Strokes { begun: none, rest }

  // A line may be far too long to walk along. In any other rectangle, a turn is never far away.
  if @shape is :rectangle(area) and min(area.width, area.height) == 1 {
    to = @cell_at(section.end - 1) else panic("the section is on the route")
    return Strokes { begun: Stroke { from, to }, rest: @walk(Section { start: 0, end: 0 }) }
  }

  Strokes { begun: Stroke { from, to: from }, rest }
}
