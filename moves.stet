// What a plotter is told to do, to draw a job or a section of one.

part of meander

// A straight move of the pen.
pub data Move { kind: MoveKind, from: Cell, to: Cell }

// The pen is up for a travel, and down for a stroke.
pub type MoveKind = travel | stroke

// The moves that draw some of a job's steps, in order. Loop over them with `for`, or collect them
// with `list()`.
pub type Moves {
  itinerary: Frozen<Itinerary>,
  pen: Cell,
  // What's left of the pass that the pen is on, or none before the first travel.
  strokes: Strokes?,
  // The job's steps after that.
  later: Section,
}

pub Moves is Iterator {
  fn next(edit self) -> Move? {
    from = @pen
    if edit @strokes is some(strokes) and strokes.next() is some(stroke) {
      @pen = stroke.to
      return Move { kind: :stroke, from, to: @pen }
    }

    if @later.size() == 0 { return none }
    leg = @itinerary.legs[@itinerary.leg_at(@later.start)]
    end = min(@later.end, leg.steps.end)
    piece = Section { start: @later.start - leg.steps.start, end: end - leg.steps.start }

    @pen = leg.lap.cell_at(piece.start)
    @strokes = Route { shape: :pass(leg.lap) }.start_strokes(piece)
    @later.start = end
    Move { kind: :travel, from, to: @pen }
  }
}

// All of the job's moves, in order. Each pass gives one travel to its first cell, even if the pen
// is there already, and then its strokes. The first travel is from home, and there's none back.
pub fn Job.moves(self) -> Moves { @start_moves(Section { start: 0, end: @size() }) }

// The moves that draw one section, starting from home. It doesn't have to go through the steps
// before them.
pub fn Job.moves_in(self, section: Section) -> Moves fails Problem {
  if not section.is_within(@size()) { fail :outside_route }
  @start_moves(section)
}

fn Job.start_moves(self, section: Section) -> Moves {
  require 0 <= section.start <= section.end <= @size()

  Moves { itinerary: @itinerary, pen: @itinerary.home, strokes: none, later: section }
}
