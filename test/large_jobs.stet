// Makes jobs of large masks as a user's program would, checks every move and prints how long each
// took. Its argument is the masks' side in blocks, 1,000 by default.
import meander { Cell, Favor, Job, Mask }
import random
import ./harness { chessboard, nested_corners, side_in_blocks, square, timed }

const origin = Cell { x: 0, y: 0 }
const far_away = Cell { x: 1_000_000_000, y: -1_000_000_000 }

fn check_step(job: Job, step: Int, pen: Cell) {
  if job.cell_at(step) != pen or job.step_at(pen) != step { panic("step {step} is wrong") }
}

// Follows the moves a cell at a time, and returns how many there are.
fn check_moves(job: Job, home: Cell) -> Int {
  var pen = home, drawn = 0, count = 0
  for move in job.moves() {
    if move.from != pen { panic("move {count} doesn't start at the pen") }
    match move.kind {
      // The pen comes down on the cell that it travels to.
      :travel => {
        pen = move.to
        check_step(job, drawn, pen)
        drawn += 1
      }
      // A stroke's first cell is drawn already.
      :stroke => while pen != move.to {
        pen = Cell { x: pen.x + (move.to.x - pen.x).sign(), y: pen.y + (move.to.y - pen.y).sign() }
        check_step(job, drawn, pen)
        drawn += 1
      }
    }

    count += 1
  }

  if drawn != job.size() { panic("the moves ended after {drawn} cells") }
  count
}

// Cuts the job by a limit, and checks that the fills draw all of it in order.
fn check_fills(job: Job, limit: Int) {
  fills = job.sections_of_at_most(limit)
  var reached = 0
  for fill in fills {
    if fill.start != reached or fill.size() > limit { panic("the fill at step {reached} is wrong") }
    reached = fill.end
  }

  if reached != job.size() { panic("the fills ended at step {reached}") }
  if (fills.size - 1) * limit >= job.size() { panic("fewer fills would do") }
}

fn try_mask(name: Str, mask: Mask, home: Cell) {
  plan = meander.plan(mask)
  (job, taken) = timed(() => meander.job(plan, home))
  if job.size() != plan.routes.sum(route => route.size()) { panic("the {name} isn't covered") }

  for limit in [1, 7, 100_000] { check_fills(job, limit) }

  moves = check_moves(job, home)
  Console.print("{name}: {taken.ms()} ms for a job of {job.passes.size} passes and {moves} moves")
}

// Half a million parts have to be planned, ordered and drawn in under ten seconds.
fn try_deadline(favor: Favor) {
  ((job, moves), taken) = timed(() => {
    made = meander.job(meander.plan(chessboard(1000), favor), origin)
    count = made.moves().count()
    (made, count)
  })

  Console.print("chessboard, {favor.name}: {taken.ms()} ms from the mask to the last move")

  if taken >= 10s { panic("that's too slow") }
  if job.passes.size != 500_000 or moves != 2_000_000 {
    panic("the chessboard has the wrong moves")
  }

  for index, (x, y) in [(0, 0), (2, 2), (1, 4)] {
    if job.passes[index].route.cell_at(0) != Cell { x, y } {
      panic("pass {index} starts elsewhere")
    }
  }
}

// However long a mask is, it has no work in it if its other side is 0.
fn try_no_blocks(favor: Favor) {
  (_, taken) = timed(() => {
    for (columns, rows) in [(1 << 32, 0), (0, 1 << 32)] {
      job = meander.job(meander.plan(Mask.new(columns, rows, (_, _) => true), favor), origin)
      if job.moves().count() != 0 { panic("a mask with no blocks has moves") }
    }
  })

  if taken >= 500ms { panic("a mask with no blocks is too slow") }
}

fn main() {
  side = side_in_blocks()
  for favor in Favor.all {
    try_deadline(favor)
    try_no_blocks(favor)
  }

  var rng = random.new(1)
  try_mask("chessboard", chessboard(side), far_away)
  try_mask("square", square(side), far_away)
  try_mask("nested corners", nested_corners(side), origin)
  try_mask("sparse specks", Mask.new(side, side, (_, _) => rng.below(200) == 0), origin)
  try_mask("dotted row", Mask.new(side * side, 1, (_, _) => rng.below(3) == 0), far_away)
  try_mask("dotted column", Mask.new(1, side * side, (_, _) => rng.below(3) == 0), origin)

  disc_among_specks = Mask.new(side, side, (column, row) => {
    (2 * column - side).pow(2) + (2 * row - side).pow(2) < side * side / 2
      or (column + row) % 2 == 0
  })

  try_mask("disc among specks", disc_among_specks, Cell { x: side, y: side })

  specks_in_a_net = Mask.new(side, side, (column, row) => {
    column % 4 == 0 or row % 4 == 0 or column % 4 == 2 and row % 4 == 2
  })

  try_mask("specks in a net", specks_in_a_net, origin)

  // Clusters within clusters make the pen take long hops at every scale.
  dust = Mask.new(side, side, (column, row) => ((column | row) & 0x1111_1111) == 0)
  try_mask("dust", dust, origin)
}
