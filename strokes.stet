// Merges a route's cells into straight lines.

part of meander

// A straight line through the cells between two ends. If those are the same cell, it's a dot.
pub data Stroke { from: Cell, to: Cell }

// How many steps it takes, which is one fewer than it has cells.
pub spec fn Stroke.length(self) -> Int { (@to.x - @from.x).abs() + (@to.y - @from.y).abs() }

// Whether going so many steps from the stroke's start, in its direction, leads to a cell.
pub spec fn Stroke.leads_to(self, count: Int, wanted: Cell?) -> Bool {
  wanted is some(cell)
    and (@from.x == @to.x or @from.y == @to.y)
    and cell.x == toward(@from.x, @to.x, count)
    and cell.y == toward(@from.y, @to.y, count)
}

spec fn toward(from: Int, to: Int, count: Int) -> Int {
  if to > from { from + count } else if to < from { from - count } else { from }
}

// Whether the stroke's cells are those of a section's first steps, in order.
pub spec fn Route.begins_with(self, section: Section, stroke: Stroke) -> Bool {
  0 <= section.start
    and section.start + stroke.length() < section.end <= @size()
    and @cell_at(section.start) == stroke.from
    and @cell_at(section.start + stroke.length()) == stroke.to
    and every step in section.start..=section.start + stroke.length() {
      stroke.leads_to(step - section.start, @cell_at(step))
    }
}

// The strokes of some of a route's steps, in order. Loop over them with `for`, or collect them with
// `list()`.
pub type Strokes {
  // As much of the next stroke as is known, or none if there are no more.
  begun: Stroke?,
  // The cells after that.
  rest: Cells,
  // The steps that are left to draw, for the claims.
  pub readonly route: ProofOnly<Route>,
  pub readonly steps: ProofOnly<Section>,
}
  claim 0 <= @steps.start <= @steps.end <= @route.size()
  claim if @begun is some(stroke) {
    @route.begins_with(@steps, stroke) and @route.is_walked_by(@rest, Section {
      start: @steps.start + stroke.length() + 1,
      end: @steps.end,
    })
  } else {
    @steps.start == @steps.end
  }

pub Strokes is Iterator {
  fn next(edit self) -> Stroke? {
    spec route = old @route
    spec steps = old @steps

    claim never panics
    claim terminates
    claim identical(@route, route) and @steps.end == steps.end
    claim (result is none) == (steps.start == steps.end)
    claim if result is some(drawn) { route.begins_with(steps, drawn) }

    // It ends only at the last cell or at a turn, and the next begins on that same cell.
    claim if result is some(drawn) and steps.start + drawn.length() + 1 < steps.end {
      drawn.length() > 0
        and @steps.start == steps.start + drawn.length()
        and not drawn.leads_to(drawn.length() + 1, route.cell_at(@steps.start + 1))
    } else {
      @steps.start == steps.end
    }

    var stroke = try @begun
    loop {
      invariant route.begins_with(steps, stroke)
      invariant route.is_walked_by(@rest, Section {
        start: steps.start + stroke.length() + 1,
        end: steps.end,
      })

      decreases steps.size() - stroke.length()

      spec reached = steps.start + stroke.length()
      cell = @rest.next() else break
      prove reached + 1 < steps.end and route.cell_at(reached + 1) == cell
      proof goes_on_or_turns(route, steps, stroke, cell)

      // A route never doubles back, so a cell that's in line with the stroke's start extends it.
      if cell.x != stroke.from.x and cell.y != stroke.from.y {
        @begun = Stroke { from: stroke.to, to: cell }
        @steps = proof_only(Section { start: reached, end: steps.end })
        return stroke
      }

      stroke.to = cell
    }

    @begun = none
    @steps = proof_only(Section { start: steps.end, end: steps.end })
    stroke
  }
}

// The cell after a stroke either makes it one longer, or begins another at a right angle.
proof fn goes_on_or_turns(route: Route, steps: Section, stroke: Stroke, cell: Cell) {
  spec reached = steps.start + stroke.length()
  spec (longer, turned) =
    (Stroke { from: stroke.from, to: cell }, Stroke { from: stroke.to, to: cell })

  require route.begins_with(steps, stroke),
    reached + 1 < steps.end,
    route.cell_at(reached + 1) == cell

  claim if cell.x == stroke.from.x or cell.y == stroke.from.y {
    longer.length() == stroke.length() + 1 and route.begins_with(steps, longer)
  } else {
    turned.length() == 1 and route.begins_with(Section { start: reached, end: steps.end }, turned)
  }

  never_jumps(route, reached + 1)
  if stroke.length() > 0 {
    step_is_found_again(route, reached - 1)
    step_is_found_again(route, reached + 1)
  }
}

// All of the route's strokes, in order. Each ends at a turn or at the last cell, and the next
// begins on that same cell.
pub fn Route.strokes(self) -> Strokes {
  claim never panics
  claim terminates
  claim identical(result.route, self) and result.steps == Section { start: 0, end: @size() }

  @start_strokes(Section { start: 0, end: @size() })
}

// The strokes of one section, in order. It doesn't have to go through the steps before them.
pub fn Route.strokes_in(self, section: Section) -> Strokes fails Problem {
  claim never panics
  claim terminates
  claim succeeds == (0 <= section.start <= section.end <= @size())
  claim if succeeds { identical(result.route, self) and result.steps == section }

  if not section.is_within(@size()) { fail :outside_route }
  @start_strokes(section)
}

fn Route.start_strokes(self, section: Section) -> Strokes {
  require 0 <= section.start <= section.end <= @size()
  claim identical(result.route, self) and result.steps == section

  route: ProofOnly<Route> = proof_only(self)
  steps: ProofOnly<Section> = proof_only(section)

  // A line may be far too long to walk along. In any other rectangle, a turn is never far away.
  if @shape is :rectangle(area) and min(area.width, area.height) == 1 and section.size() > 0 {
    proof hilbert.line_is_straight(area)
    from = @cell_at(section.start) else panic("the section is on the route")
    to = @cell_at(section.end - 1) else panic("the section is on the route")
    rest = @walk(Section { start: section.end, end: section.end })
    return Strokes { begun: Stroke { from, to }, rest, route, steps }
  }

  Strokes.through(@walk(section), route, steps)
}

// The strokes through some cells. Only the claims need to know which route and steps those are.
fn Strokes.through(
  take rest: Cells,
  take route: ProofOnly<Route>,
  steps: ProofOnly<Section>,
) -> Strokes {
  proved require 0 <= steps.start <= steps.end <= route.size() and route.is_walked_by(rest, steps)
  claim identical(result.route, old route) and result.steps == steps

  from = rest.next() else return Strokes { begun: none, rest, route, steps }
  Strokes { begun: Stroke { from, to: from }, rest, route, steps }
}
