// What a caller sees over several calls of `next`, which a claim can't make itself.

import ./meander { Route, Section }

// A loop over a section meets the cell of each of its steps, in order, and then ends.
pub fn loop_agrees_with_lookups(route: Route, section: Section) -> Bool fails meander.Problem {
  claim never panics
  claim terminates
  claim if 0 <= section.start <= section.end <= route.size() { succeeds and result }

  var cells = route.cells_in(section)
  for step in section.start..section.end {
    invariant route.is_walked_by(cells, Section { start: step, end: section.end })

    if cells.next() != route.cell_at(step) { return false }
  }

  cells.next() is none
}
