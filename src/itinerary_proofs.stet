// The terms that an itinerary's claims use, and what follows from those claims.

part of itinerary

// Each leg is a lap of another of the tour's loops, and the table says which.
spec fn are_matched(tour: Frozen<Tour>, legs: [Leg], leg_of_loop: [Int]) -> Bool {
  leg_of_loop.size == tour.loops.size
    and (every index, leg in legs {
      identical(leg.lap.tour, tour) and leg_of_loop[leg.lap.index] == index
    })
    and every at, index in leg_of_loop {
      index == not_yet or 0 <= index < legs.size and legs[index].lap.index == at
    }
}

// The legs' steps follow one another from 0.
spec fn are_numbered(legs: [Leg]) -> Bool {
  (every index, leg in legs {
    leg.steps.start == steps_before(legs, index)
      and leg.steps.start >= 0
      and leg.steps.end == leg.steps.start + leg.lap.size()
  })
    and every later in 0..legs.size {
      every earlier in 0..later { legs[earlier].steps.end <= legs[later].steps.start }
    }
}

spec fn steps_before(legs: [Leg], index: Int) -> Int { legs.get(index - 1)?.steps.end else 0 }

// Where the pen is when it chooses a leg.
spec fn pen_before(home: Cell, legs: [Leg], index: Int) -> Cell {
  if legs.get(index - 1) is some(leg) { leg.lap.cell_at(leg.lap.size() - 1) } else { home }
}

// The leg that draws a cell, or none if it isn't on the tour.
spec fn leg_of(tour: Frozen<Tour>, leg_of_loop: [Int], cell: Cell) -> Int? {
  leg_of_loop.get(try tour.loop_of(cell))
}

// No cell that's undrawn when a leg begins would have been a better place to begin.
spec fn enter_at_the_nearest(
  tour: Frozen<Tour>,
  home: Cell,
  legs: [Leg],
  leg_of_loop: [Int],
) -> Bool {
  every index, leg in legs {
    every cell: Cell {
      if leg_of(tour, leg_of_loop, cell) is some(later) and later >= index {
        is_preferred(pen_before(home, legs, index), leg.lap.cell_at(0), cell)
      }
    }
  }
}

proof fn a_cell_is_left(tour: Frozen<Tour>, leg_of_loop: [Int], undrawn: CellSet) {
  require leg_of_loop.size == tour.loops.size, leg_of_loop.count_of(not_yet) > 0
  require every cell: Cell {
    undrawn.has(cell) == (leg_of(tour, leg_of_loop, cell) == not_yet)
  }

  claim any cell: Cell { undrawn.has(cell) }

  if leg_of_loop.find(not_yet) is some(index) {
    first = tour.cell_at(tour.loops[index].start)
    prove tour.loop_of(first) == index
    prove undrawn.has(first)
  }
}

proof fn leg_is_added(tour: Frozen<Tour>, home: Cell, legs: [Leg], leg_of_loop: [Int], leg: Leg) {
  require are_matched(tour, legs, leg_of_loop), are_numbered(legs), legs.size < tour.loops.size
  require enter_at_the_nearest(tour, home, legs, leg_of_loop)
  require identical(leg.lap.tour, tour), leg_of_loop[leg.lap.index] == not_yet
  require leg.steps.start == steps_before(legs, legs.size),
    leg.steps.end == leg.steps.start + leg.lap.size()
  require every cell: Cell {
    if leg_of(tour, leg_of_loop, cell) == not_yet {
      is_preferred(pen_before(home, legs, legs.size), leg.lap.cell_at(0), cell)
    }
  }

  spec updated = leg_of_loop.with_item_at(leg.lap.index, legs.size)

  claim are_matched(tour, legs + [leg], updated)
  claim are_numbered(legs + [leg])
  claim enter_at_the_nearest(tour, home, legs + [leg], updated)
}

pub proof fn cell_is_found_again(itinerary: Itinerary, cell: Cell) {
  claim if itinerary.step_at(cell) is some(step) { itinerary.cell_at(step) == cell }

  if leg_of(itinerary.tour, itinerary.leg_of_loop, cell) is some(index) {
    laps.cell_is_found_again(itinerary.legs[index].lap, cell)
  }
}

// A leg's steps are those of its lap.
pub proof fn leg_is_followed(itinerary: Itinerary, index: Int, step: Int) {
  require 0 <= index < itinerary.legs.size

  spec leg = itinerary.legs[index]
  claim if leg.steps.start <= step < leg.steps.end {
    step < itinerary.size()
      and itinerary.leg_at(step) == index
      and itinerary.cell_at(step) == leg.lap.cell_at(step - leg.steps.start)
  }
}

pub proof fn enters_at_the_nearest(itinerary: Itinerary, index: Int, later: Int) {
  require 0 <= index < itinerary.legs.size

  spec start = itinerary.legs[index].steps.start
  claim if later >= start and itinerary.cell_at(later) is some(undrawn) {
    itinerary.cell_at(start) is some(first)
      and is_preferred(itinerary.cell_at(start - 1) else itinerary.home, first, undrawn)
  }

  leg_is_followed(itinerary, index, start)
  if index > 0 { leg_is_followed(itinerary, index - 1, start - 1) }
  if later >= start and itinerary.cell_at(later) is some(undrawn) {
    prove leg_of(itinerary.tour, itinerary.leg_of_loop, undrawn) == itinerary.leg_at(later)
    prove itinerary.leg_at(later) >= index
  }
}
