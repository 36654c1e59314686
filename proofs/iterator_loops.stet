// Proves what a caller sees over a whole loop through cells, strokes or moves. That takes several
// calls of `next`, which a law can't make, so each function here is such a loop, with a claim that
// it always returns true. They're only here to be proved, and nothing imports them.

import meander { Cell, Job, Route, Section, Stroke }

// A loop over a section meets the cell of each of its steps, in order, and then ends.
pub fn loop_agrees_with_lookups(route: Route, section: Section) -> Bool fails meander.Problem {
  claim never panics
  claim terminates
  claim if 0 <= section.start <= section.end <= route.size() { succeeds and result }

  var cells = route.cells_in(section)
  for step in section.start..section.end {
    invariant route.is_walked_by(cells, Section { start: step, end: section.end })

    if cells.next() != route.cell_at(step) { return false }
  }

  cells.next() is none
}

// A pen that's put down at the first stroke, and then follows them all, inks the cell of each of
// the section's steps, in order, and no other.
pub fn strokes_ink_the_section(route: Route, section: Section) -> Bool fails meander.Problem {
  claim never panics
  claim terminates
  claim if 0 <= section.start <= section.end <= route.size() { succeeds and result }

  var strokes = route.strokes_in(section), inked = section.start, pen: Cell? = none
  loop {
    invariant identical(strokes.route, route) and strokes.steps.end == section.end
    invariant if pen is none {
      inked == section.start
    } else {
      inked > 0 and route.cell_at(inked - 1) == pen
    }

    invariant if strokes.steps.size() == 0 {
      inked == section.end
    } else {
      inked == strokes.steps.start + Int(pen is not none)
    }

    decreases strokes.steps.size()

    spec steps = strokes.steps
    stroke = strokes.next() else return inked == section.end
    var here = stroke.from
    if pen is none {
      if route.cell_at(inked) != here { return false }
      inked += 1
    } else if pen != here {
      return false
    }

    while here != stroke.to {
      invariant steps.start < inked <= steps.start + stroke.length() + 1
      invariant route.cell_at(inked - 1) == here and stroke.leads_to(inked - 1 - steps.start, here)
      decreases section.end - inked

      prove stroke.leads_to(inked - steps.start, route.cell_at(inked))
      here = nearer(here, stroke.to)
      if route.cell_at(inked) != here { return false }
      inked += 1
    }

    pen = here
  }
}

// A plotter that follows the moves from home inks the cell of each of the section's steps, in
// order, and no other. Each move starts where the one before ended.
pub fn moves_ink_the_section(job: Job, home: Cell, section: Section) -> Bool fails meander.Problem {
  claim never panics
  claim terminates
  claim if home == job.home() and 0 <= section.start <= section.end <= job.size() {
    succeeds and result
  }

  var moves = job.moves_in(section), inked = section.start, pen = home, is_down = false
  if moves.pen != home { return false }
  loop {
    invariant identical(moves.job, job) and moves.end() == section.end and moves.pen == pen
    invariant inked == moves.start() + Int(moves.is_on_a_pass() and is_down)
    decreases (section.end - moves.start(), Int(not moves.is_on_a_pass()))

    spec start = moves.start()
    move = moves.next() else return inked == section.end
    if move.from != pen { return false }
    if move.kind is :travel {
      (pen, is_down) = (move.to, false)
      continue
    }

    if not is_down {
      if job.cell_at(inked) != pen { return false }
      (inked, is_down) = (inked + 1, true)
    }

    spec stroke = Stroke { from: move.from, to: move.to }
    while pen != move.to {
      invariant start < inked <= start + stroke.length() + 1
      invariant job.cell_at(inked - 1) == pen and stroke.leads_to(inked - 1 - start, pen)
      decreases section.end - inked

      prove stroke.leads_to(inked - start, job.cell_at(inked))
      pen = nearer(pen, move.to)
      if job.cell_at(inked) != pen { return false }
      inked += 1
    }
  }
}

// The next cell on the way to another.
fn nearer(from: Cell, to: Cell) -> Cell {
  Cell {
    x: from.x + Int(to.x > from.x) - Int(to.x < from.x),
    y: from.y + Int(to.y > from.y) - Int(to.y < from.y),
  }
}
