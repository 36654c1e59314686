import ./compact
import ./mask { Mask }
import ./tour as tours

test "a lap goes once around its loop from wherever it enters" {
  tour = Frozen.of(tours.wind(compact.grow(Mask.parse("#.##.#\n..#..."))))
  for steps in tour.loops {
    for entry in steps.start..steps.end {
      lap = Lap.new(tour, tour.cell_at(entry))
      cells = List.filled_by(steps.end - entry, at => tour.cell_at(entry + at))
        + List.filled_by(entry - steps.start, at => tour.cell_at(steps.start + at))
      expect List.filled_by(lap.size(), step => lap.cell_at(step)) == cells
      for step in 0..tour.size() {
        expect lap.step_at(tour.cell_at(step)) == cells.find(tour.cell_at(step))
      }
    }
  }
}
