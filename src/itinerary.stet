// The order in which a pen draws a tour's loops, and where it enters each.

import ./cell { Cell }
import ./cell_set { CellSet }
import ./lap { Lap }
import ./tour { Tour }

// A lap of each of the tour's loops, in the order that they're drawn.
pub type Itinerary { pub readonly laps: List<Lap> }

// The pen starts at home, and always goes on to the nearest cell that it hasn't drawn.
pub fn nearest_first(tour: Frozen<Tour>, home: Cell) -> Itinerary {
  var undrawn = CellSet.new(tour.width, tour.height)
  for step in 0..tour.size() { undrawn.add(tour.cell_at(step)) }

  var laps = List<Lap>(), pen = home
  while laps.size < tour.loops.size {
    entry = tour.step_at(undrawn.nearest(pen)) else panic("an undrawn cell is on the tour")
    lap = Lap.new(tour, entry)
    for step in 0..lap.size() { undrawn.remove(lap.cell_at(step)) }
    pen = lap.cell_at(lap.size() - 1)
    laps.push(lap)
  }

  Itinerary { laps }
}
