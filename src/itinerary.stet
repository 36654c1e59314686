// The order in which a pen draws a tour's loops, and where it enters each.

part itinerary_proofs

import ./cell { Cell, is_preferred }
import ./cell_set { CellSet, is_in_range }
import ./lap as laps { Lap }
import ./section { Section }
import ./tour as tours { Tour }

// The leg of a loop that isn't drawn yet, which comes after every real one.
const not_yet = Int.max_value()

// A lap, and which of the itinerary's steps it takes.
pub data Leg { lap: Lap, steps: Section }

// A lap of each of the tour's loops, in the order that they're drawn. Its steps are numbered
// straight through them.
pub type Itinerary {
  pub readonly tour: Frozen<Tour>,
  pub readonly home: Cell,
  pub readonly legs: List<Leg>,
  // For each of the tour's loops, its index in `legs`.
  leg_of_loop: List<Int>,
}
  claim @legs.size == @tour.loops.size and not @leg_of_loop.has(not_yet)
  claim are_matched(@tour, @legs, @leg_of_loop)
  claim are_numbered(@legs)
  claim enter_at_the_nearest(@tour, @home, @legs, @leg_of_loop)

// The pen starts at home, and always goes on to the nearest cell that it hasn't drawn.
pub fn nearest_first(take tour: Frozen<Tour>, home: Cell) -> Itinerary {
  proved require is_in_range(home)
  claim never panics
  claim terminates
  claim identical(result.tour, old tour) and result.home == home

  var undrawn = cells_of(tour.value)
  var legs = List<Leg>(), leg_of_loop = List.filled(tour.loops.size, not_yet)
  var pen = home, drawn = 0
  while legs.size < tour.loops.size {
    invariant legs.size + leg_of_loop.count_of(not_yet) == tour.loops.size
    invariant are_matched(tour, legs, leg_of_loop) and are_numbered(legs)
    invariant enter_at_the_nearest(tour, home, legs, leg_of_loop)

    // The set holds just the cells of the loops that have no leg yet.
    invariant every cell: Cell {
      undrawn.has(cell) == (leg_of(tour, leg_of_loop, cell) == not_yet)
    }

    invariant drawn == steps_before(legs, legs.size)
      and 0 <= drawn
      and drawn + undrawn.size() <= tour.size()
    invariant pen == pen_before(home, legs, legs.size) and is_in_range(pen)
    decreases tour.loops.size - legs.size

    proof a_cell_is_left(tour, leg_of_loop, undrawn)
    first = undrawn.nearest(pen)
    lap = Lap.new(tour, first)
    erase(edit undrawn, lap)

    steps = Section { start: drawn, end: drawn + lap.size() }
    proof leg_is_added(tour, home, legs, leg_of_loop, Leg { lap, steps })
    (pen, drawn) = (lap.cell_at(lap.size() - 1), steps.end)
    leg_of_loop[lap.index] = legs.size
    legs.push(Leg { lap, steps })
  }

  Itinerary { tour, home, legs, leg_of_loop }
}

fn cells_of(tour: Tour) -> CellSet {
  claim never panics
  claim result.width == tour.width and result.height == tour.height and result.size() <= tour.size()
  claim every cell: Cell { result.has(cell) == (tour.step_at(cell) is not none) }

  var cells = CellSet.new(tour.width, tour.height)
  for step in 0..tour.size() {
    invariant cells.width == tour.width and cells.height == tour.height and cells.size() <= step
    invariant every cell: Cell {
      cells.has(cell) == (tour.step_at(cell) is some(at) and at < step)
    }

    cells.put(tour.cell_at(step), true)
  }

  cells
}

fn erase(edit cells: CellSet, lap: Lap) {
  proved require every cell: Cell {
    if lap.step_at(cell) is not none { cells.has(cell) }
  }

  claim never panics
  claim cells.width == old cells.width and cells.height == old cells.height
  claim cells.size() == (old cells).size() - lap.size()
  claim every cell: Cell {
    cells.has(cell) == ((old cells).has(cell) and lap.step_at(cell) is none)
  }

  for step in 0..lap.size() {
    invariant every cell: Cell {
      cells.has(cell)
        == ((old cells).has(cell) and not (lap.step_at(cell) is some(at) and at < step))
    }

    prove every cell: Cell { (lap.step_at(cell) == step) == (cell == lap.cell_at(step)) } by {
      laps.cell_is_found_again(lap, cell)
    }

    cells.put(lap.cell_at(step), false)
  }
}

pub fn Itinerary.size(self) -> Int { @legs.last()?.steps.end else 0 }

// The index of the leg that a step belongs to.
pub fn Itinerary.leg_at(self, step: Int) -> Int {
  require 0 <= step < @size()
  claim 0 <= result < @legs.size and @legs[result].steps.start <= step < @legs[result].steps.end

  @legs.partition_point(leg => leg.steps.end <= step)
}

pub fn Itinerary.cell_at(self, step: Int) -> Cell? {
  if not (0 <= step < @size()) { return none }
  leg = @legs[@leg_at(step)]
  leg.lap.cell_at(step - leg.steps.start)
}

pub fn Itinerary.step_at(self, cell: Cell) -> Int? {
  claim (result is none) == (@tour.step_at(cell) is none)

  leg = @legs[@leg_of_loop[try @tour.loop_of(cell)]]
  leg.steps.start + try leg.lap.step_at(cell)
}
