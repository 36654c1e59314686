// What a plotter is told to do, to draw a job or a section of one.

part of meander

// A straight move of the pen.
pub data Move { kind: MoveKind, from: Cell, to: Cell }

// The pen is up for a travel, and down for a stroke.
pub type MoveKind = travel | stroke

// The moves that draw some of a job's steps, in order. Loop over them with `for`, or collect them
// with `list()`.
pub type Moves {
  stored: Frozen<StoredJob>,
  // Where the next move starts.
  pub readonly pen: Cell,
  // What's left of the pass that the pen is on, or none before the first travel.
  strokes: Strokes?,
  // The job's steps after that.
  later: Section,
  // The job that they draw, for the claims.
  pub readonly job: ProofOnly<Job>,
}
  claim identical(@stored, @job.stored) and 0 <= @later.start <= @later.end <= @job.size()
  claim if @strokes is some(strokes) and strokes.steps.start < strokes.steps.end {
    @later.start > 0 and @job.is_finished_by(strokes, @pen, @later)
  }

// Whether the strokes go on from the pen to the end of a pass, or of the run, where `later` begins.
spec fn Job.is_finished_by(self, strokes: Strokes, pen: Cell, later: Section) -> Bool {
  require 0 < later.start <= @size()

  pass = @passes[@stored.pass_at(later.start - 1)]
  identical(strokes.route, pass.route)
    and later.start == pass.steps.start + strokes.steps.end
    and later.start == min(later.end, pass.steps.end)
    and strokes.route.cell_at(strokes.steps.start) == pen
}

// Whether the pen has reached a pass that it still has strokes to draw on.
pub spec fn Moves.is_on_a_pass(self) -> Bool {
  @strokes is some(strokes) and strokes.steps.start < strokes.steps.end
}

// The first of the job's steps that are left to draw. It's the pen's own, if that's on a pass.
pub spec fn Moves.start(self) -> Int {
  @later.start - if @strokes is some(strokes) { strokes.steps.size() } else { 0 }
}

pub spec fn Moves.end(self) -> Int { @later.end }

// Where the pass that has a step ends.
pub spec fn Job.end_of_pass(self, step: Int) -> Int {
  claim if 0 <= step < @size() {
    any pass in @passes {
      pass.steps.start <= step < pass.steps.end and pass.steps.end == result
    }
  }

  if 0 <= step < @size() { @passes[@stored.pass_at(step)].steps.end } else { step }
}

// Whether the stroke's cells are those of the job's steps from `start` on, in order.
pub spec fn Job.has_stroke(self, start: Int, stroke: Stroke) -> Bool {
  0 <= start
    and start + stroke.length() < @size()
    and @cell_at(start) == stroke.from
    and @cell_at(start + stroke.length()) == stroke.to
    and every step in start..=start + stroke.length() {
      stroke.leads_to(step - start, @cell_at(step))
    }
}

pub Moves is Iterator {
  fn next(edit self) -> Move? {
    spec made = old @job
    spec start = (old self).start()
    spec stop = min((old self).end(), made.end_of_pass(start))

    claim never panics
    claim terminates
    claim identical(@job, made) and @end() == (old self).end() and @start() <= @end()
    claim (result is none) == (start == @end())
    claim if result is some(move) {
      move.from == old @pen
        and move.to == @pen
        and (move.kind is :stroke) == (old self).is_on_a_pass()
    } else {
      @start() == start
    }

    // A travel goes to the first cell of what's left, and then there are strokes to draw.
    claim if result is some(move) and move.kind is :travel {
      made.cell_at(start) == move.to and @start() == start and @is_on_a_pass()
    }

    // A stroke stays on its pass, and ends only at a turn or at the last cell.
    claim if result is some(move) and move.kind is :stroke {
      drawn = Stroke { from: move.from, to: move.to }
      reached = start + drawn.length()
      made.has_stroke(start, drawn)
        and reached < stop
        and if reached + 1 < stop {
          @is_on_a_pass()
            and @start() == reached
            and reached > start
            and not drawn.leads_to(drawn.length() + 1, made.cell_at(reached + 1))
        } else {
          not @is_on_a_pass() and @start() == stop
        }
    }

    @continue_pass() else @start_next_pass()
  }
}

// Draws the next stroke of the pass that the pen is on, or gives none if there isn't one.
fn Moves.continue_pass(edit self) -> Move? {
  spec (made, start) = (@job, @start())
  spec index = if @is_on_a_pass() { @stored.pass_at(@later.start - 1) } else { 0 }

  edit strokes = try @strokes
  stroke = try strokes.next()

  // The strokes count the pass's own steps, and the claims count the job's.
  spec steps = @stored.passes[index].steps
  prove every step in steps.start..steps.end {
    made.cell_at(step) == strokes.route.cell_at(step - steps.start)
  } by {
    stored_job.pass_is_followed(made.stored.value, index, step)
  }

  proof stored_job.pass_is_followed(made.stored.value, index, start)
  Move { kind: :stroke, from: replace(edit @pen, stroke.to), to: stroke.to }
}

// Travels to the first of the later steps, and gets the strokes ready for as much of that pass as
// is to be drawn. It gives none if there are no later steps.
fn Moves.start_next_pass(edit self) -> Move? {
  if @later.size() == 0 { return none }
  index = @stored.pass_at(@later.start)
  pass = @stored.passes[index]
  end = min(@later.end, pass.steps.end)
  piece = Section { start: @later.start - pass.steps.start, end: end - pass.steps.start }

  proof stored_job.pass_is_followed(@stored.value, index, end - 1)
  (from, to) = (@pen, pass.route.cell_at(piece.start))
  @strokes = Strokes.through(
    Cells.of_pass(pass.route, piece),
    proof_only(@job.passes[index].route),
    proof_only(piece),
  )
  @pen = to
  @later.start = end
  Move { kind: :travel, from, to }
}

// All of the job's moves, in order. Each pass gives one travel to its first cell, even if the pen
// is there already, and then its strokes. The first travel is from home, and there's none back.
pub fn Job.moves(self) -> Moves {
  claim never panics
  claim terminates
  claim @is_started_by(result, Section { start: 0, end: @size() })

  @start_moves(Section { start: 0, end: @size() })
}

// The moves that draw one section, starting from home. It doesn't have to go through the steps
// before them.
pub fn Job.moves_in(self, section: Section) -> Moves fails Problem {
  claim never panics
  claim terminates
  claim succeeds == (0 <= section.start <= section.end <= @size())
  claim if succeeds { @is_started_by(result, section) }

  if not section.is_within(@size()) { fail :outside_route }
  @start_moves(section)
}

// Whether the pen is at home, with just a section's steps to draw.
pub spec fn Job.is_started_by(self, moves: Moves, section: Section) -> Bool {
  identical(moves.job, self)
    and moves.pen == @home()
    and not moves.is_on_a_pass()
    and moves.start() == section.start
    and moves.end() == section.end
}

fn Job.start_moves(self, section: Section) -> Moves {
  require 0 <= section.start <= section.end <= @size()

  Moves { stored: @stored, pen: @stored.home, strokes: none, later: section, job: proof_only(self) }
}
