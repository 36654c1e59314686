import meander { Cell, Favor, Job, Move, Section, Stroke }
import ./checks { cell, inked, job_of, looked_up, strokes_through }
import ./shapes { speckled }

// Writes each move as the cell that it goes to. Each has to come from where the one before ended.
fn written(home: Cell, moves: [Move]) -> Text {
  var text = "", pen = home, last: meander.MoveKind? = none
  for move in moves {
    expect move.from == pen
    if last is not none {
      text.add(if last == move.kind { ", " } else { "; " })
    }

    if last != move.kind {
      text.add(if move.kind is :travel { "up " } else { "down " })
    }

    text.add("({move.to.x},{move.to.y})")
    (pen, last) = (move.to, move.kind)
  }

  text
}

fn moves_of(picture: Str, home: Cell) -> Text {
  written(home, job_of(picture, home).moves().list())
}

test "a pass travels to its first cell, even if the pen is there already" {
  expect moves_of("##.#\n#..#", cell(0, 0))
    == "up (0,0); down (3,0), (3,1), (1,1), (1,3), (0,3), (0,1); "
      + "up (6,1); down (6,0), (7,0), (7,3), (6,3), (6,2)"
}

test "a pass goes on past its route's old end" {
  expect moves_of("##.#\n#..#", cell(9, 2))
    == "up (7,2); down (7,3), (6,3), (6,0), (7,0), (7,1); "
      + "up (3,1); down (1,1), (1,3), (0,3), (0,0), (3,0)"
}

test "of two cells that are equally near, a pass starts at the one with the smaller y" {
  expect moves_of(".#\n#.", cell(0, 0))
    == "up (2,0); down (3,0), (3,1), (2,1); up (1,2); down (1,3), (0,3), (0,2)"
}

test "a pass starts at the nearest cell as the crow flies" {
  expect moves_of("...#\n....\n..#.", cell(0, 0))
    == "up (4,4); down (5,4), (5,5), (4,5); up (6,1); down (6,0), (7,0), (7,1)"
}

test "the first travel is from home, however far" {
  expect moves_of("#", cell(-1_000_000_000, 1_000_000_000)) == "up (0,1); down (0,0), (1,0), (1,1)"
}

test "each section's moves start from home" {
  home = cell(9, 2)
  job = job_of("##.#\n#..#", home)
  expect job.sections(3).map(section => written(home, job.moves_in(section).list())) == [
    "up (7,2); down (7,3), (6,3), (6,0), (7,0)",
    "up (7,1); down (7,1); up (3,1); down (1,1), (1,3), (0,3)",
    "up (0,2); down (0,0), (3,0)",
  ]
}

test "one fill of ink may span several passes" {
  home = cell(9, 2)
  job = job_of("##.#\n#..#", home)
  expect written(home, job.moves_in(job.sections_of_at_most(7)[1]).list())
    == "up (7,1); down (7,1); up (3,1); down (1,1), (1,3), (0,3)"
}

test "a job in more sections than it has cells gives a dot for each cell, and then no moves" {
  home = cell(5, 5)
  job = job_of("#", home)
  sections = job.sections(6)
  expect sections.map(section => written(home, job.moves_in(section).list())) == [
    "up (1,1); down (1,1)",
    "up (0,1); down (0,1)",
    "up (0,0); down (0,0)",
    "up (1,0); down (1,0)",
    "",
    "",
  ]

  expect sections[4..].all(section => section == Section { start: 4, end: 4 })
}

test "the sections of a job with no cells are empty, and have no moves" {
  job = job_of("..", cell(0, 0))
  sections = job.sections(3)
  expect sections == List.filled(3, Section { start: 0, end: 0 })
  expect sections.all(section => job.moves_in(section).count() == 0)
}

test "an empty run has no moves" {
  step = each(0, 3, 8, 20)
  expect job_of("##.#\n#..#", cell(9, 2)).moves_in(Section { start: step, end: step }).count() == 0
}

test "the moves of a run that isn't part of the job are refused" {
  (start, end) = each((15, 21), (-1, 3), (3, 2), (21, 21), (Int.min_value(), Int.max_value()))
  expect job_of("##.#\n#..#", cell(9, 2)).moves_in(Section { start, end }) fails :outside_route
}

test "moves stay ended" {
  var moves = job_of("#", cell(0, 0)).moves()
  for _ in 0..4 { expect moves.next() is not none }
  expect moves.next() is none and moves.next() is none
}

test "a copy of a job's moves goes on from the same place as the original" {
  var moves = job_of("#.#", cell(0, 0)).moves()
  for _ in 0..3 { expect moves.next() is not none }

  var copied = copy moves
  var rest = List<Move>()
  while moves.next() is some(move) { rest.push(move) }
  expect written(cell(1, 1), rest) == "down (0,1); up (4,1); down (4,0), (5,0), (5,1)"
  expect (take copied).list() == rest
}

// The model: takes each pass's cells that are in the run, and gives a travel and their strokes.
fn modeled_moves(job: Job, home: Cell, run: Section) -> List<Move> {
  var moves = List<Move>(), step = 0
  for pass in job.passes {
    var piece = List<Cell>()
    for here in looked_up(pass.route) {
      if run.start <= step < run.end { piece.push(here) }
      step += 1
    }

    first = piece.first() else continue
    moves.push(Move { kind: :travel, from: moves.last()?.to else home, to: first })
    for stroke in strokes_through(piece) {
      moves.push(Move { kind: :stroke, from: stroke.from, to: stroke.to })
    }
  }

  moves
}

// The cells that a plotter inks.
fn plotted(moves: [Move]) -> List<Cell> {
  moves.split_where(move => move.kind is :travel).flat_map(lowered => {
    inked(lowered.map(move => Stroke { from: move.from, to: move.to }))
  })
}

fn expect_run_is_drawn(job: Job, home: Cell, run: Section) {
  moves = job.moves_in(run).list()
  expect moves == modeled_moves(job, home, run)
  expect plotted(moves).map(here => some(here))
    == List.filled_by(run.size(), ahead => job.cell_at(run.start + ahead))
}

test "the moves of any run ink just its cells" {
  home = each(cell(0, 0), cell(5, 3), cell(12, -1))
  job = job_of("#.###\n.#.##\n##..#", home)
  for start in 0..=job.size() {
    for end in start..=job.size() { expect_run_is_drawn(job, home, Section { start, end }) }
  }
}

type Side = Int where 0 <= it <= 12
type Percent = Int where 0 <= it <= 100
type Near = Int where -20 <= it <= 50

test "the moves of each section of a random mask ink just its cells" (
  side: Side,
  included: Percent,
  seed: u64,
  x: Near,
  y: Near,
  cuts: Side,
) {
  home = cell(x, y)
  for favor in Favor.all {
    job = meander.job(meander.plan(speckled(side, side, included, seed), favor), home)
    expect job.moves().list() == modeled_moves(job, home, Section { start: 0, end: job.size() })
    for section in job.sections(cuts + 1) { expect_run_is_drawn(job, home, section) }
  }
}

type Fill = Int where 1 <= it <= 100

test "a pen never runs dry, and couldn't have done with one fill less" (
  side: Side,
  included: Percent,
  seed: u64,
  limit: Fill,
) {
  for favor in Favor.all {
    job = meander.job(meander.plan(speckled(side, side, included, seed), favor), cell(0, 0))
    fills = job.sections_of_at_most(limit).map(section => plotted(job.moves_in(section).list()))
    expect fills.all(cells => cells.size <= limit) and (fills.size - 1) * limit < job.size()
    expect fills.join([]) == plotted(job.moves().list())
  }
}
