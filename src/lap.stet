import ./cell { Cell, share_a_side }
import ./section { Section }
import ./tour as tours { Tour }

// Once around the loop that has `index` in a tour. It starts at the tour's step `entry`, goes on
// past the loop's end to its start, and stops just before `entry`. Its own steps are numbered
// from 0.
pub type Lap { pub readonly tour: Frozen<Tour>, pub readonly index: Int, pub readonly entry: Int }
  claim 0 <= @index < @tour.loops.size
  claim @tour.loops[@index].start <= @entry < @tour.loops[@index].end

// Goes around the loop that has a cell of the tour, from that cell.
pub fn Lap.new(take tour: Frozen<Tour>, first: Cell) -> Lap {
  claim identical(result.tour, old tour) and result.tour.loop_of(first) == result.index
  claim result.cell_at(0) == first

  proof tours.cell_is_found_again(tour.value, first)
  entry = tour.step_at(first) else panic("the cell is on the tour")
  index = tour.loop_at(entry)
  Lap { tour, index, entry }
}

fn Lap.steps(self) -> Section { @tour.loops[@index] }

pub fn Lap.size(self) -> Int { @steps().size() }

pub fn Lap.cell_at(self, step: Int) -> Cell {
  require 0 <= step < @size()
  claim @step_at(result) == step

  in_tour = @entry + step
  @tour.cell_at(if in_tour < @steps().end { in_tour } else { in_tour - @size() })
}

pub fn Lap.step_at(self, cell: Cell) -> Int? {
  claim (result is not none) == (@tour.loop_of(cell) == @index)

  in_tour = try @tour.step_at(cell)
  if not (@steps().start <= in_tour < @steps().end) { return none }
  if in_tour >= @entry { in_tour - @entry } else { in_tour + @size() - @entry }
}

// The loop ends just below its start, so going on from the one to the other isn't a jump either.
pub proof fn never_jumps(lap: Lap, step: Int) {
  require 1 <= step < lap.size()
  claim share_a_side(lap.cell_at(step - 1), lap.cell_at(step))

  in_tour = lap.entry + step
  if in_tour < lap.steps().end {
    tours.never_jumps(lap.tour.value, lap.steps(), in_tour)
  } else if in_tour > lap.steps().end {
    tours.never_jumps(lap.tour.value, lap.steps(), in_tour - lap.size())
  }
}

pub proof fn cell_is_found_again(lap: Lap, cell: Cell) {
  claim if lap.step_at(cell) is some(step) { 0 <= step < lap.size() and lap.cell_at(step) == cell }

  tours.cell_is_found_again(lap.tour.value, cell)
}
