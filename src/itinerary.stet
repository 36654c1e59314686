// The order in which a pen draws a tour's loops, and where it enters each.

import ./cell { Cell }
import ./cell_set { CellSet }
import ./lap { Lap }
import ./section { Section }
import ./tour { Tour }

const unvisited = -1

// A lap, and which of the itinerary's steps it takes.
pub data Leg { lap: Lap, steps: Section }

// A lap of each of the tour's loops, in the order that they're drawn. Its steps are numbered
// straight through them.
pub type Itinerary {
  tour: Frozen<Tour>,
  pub readonly home: Cell,
  pub readonly legs: List<Leg>,
  // For each of the tour's loops, its index in `legs`.
  leg_of_loop: List<Int>,
}

// The pen starts at home, and always goes on to the nearest cell that it hasn't drawn.
pub fn nearest_first(take tour: Frozen<Tour>, home: Cell) -> Itinerary {
  var undrawn = CellSet.new(tour.width, tour.height)
  for step in 0..tour.size() { undrawn.add(tour.cell_at(step)) }

  var legs = List<Leg>(), leg_of_loop = List.filled(tour.loops.size, unvisited)
  var pen = home, drawn = 0
  while legs.size < tour.loops.size {
    entry = tour.step_at(undrawn.nearest(pen)) else panic("an undrawn cell is on the tour")
    lap = Lap.new(tour, entry)
    for step in 0..lap.size() { undrawn.remove(lap.cell_at(step)) }

    steps = Section { start: drawn, end: drawn + lap.size() }
    (pen, drawn) = (lap.cell_at(lap.size() - 1), steps.end)
    leg_of_loop[lap.index] = legs.size
    legs.push(Leg { lap, steps })
  }

  Itinerary { tour, home, legs, leg_of_loop }
}

pub fn Itinerary.size(self) -> Int { @legs.last()?.steps.end else 0 }

// The index of the leg that a step belongs to.
pub fn Itinerary.leg_at(self, step: Int) -> Int {
  require 0 <= step < @size()

  @legs.partition_point(leg => leg.steps.end <= step)
}

pub fn Itinerary.cell_at(self, step: Int) -> Cell? {
  if not (0 <= step < @size()) { return none }
  leg = @legs[@leg_at(step)]
  leg.lap.cell_at(step - leg.steps.start)
}

pub fn Itinerary.step_at(self, cell: Cell) -> Int? {
  leg = @legs[@leg_of_loop[@tour.loop_at(try @tour.step_at(cell))]]
  leg.steps.start + try leg.lap.step_at(cell)
}
