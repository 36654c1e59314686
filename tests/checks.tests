// What the tests expect of every route, and ways to measure one.
import meander { Cell, Favor, Job, Mask, Route, Stroke }

pub fn cell(x: Int, y: Int) -> Cell { Cell { x, y } }

pub fn share_a_side(a: Cell, b: Cell) -> Bool { (a.x - b.x).abs() + (a.y - b.y).abs() == 1 }

// A test that calls this runs for both favors.
pub fn job_of(picture: Str, home: Cell) -> Job {
  meander.job(meander.plan(Mask.parse(picture), each(Favor.all)), home)
}

pub fn looked_up(route: Route) -> List<Cell> {
  List.filled_by(route.size(), step => route.cell_at(step) else panic("no step {step}"))
}

// Expects the route to visit just these cells, once each and without a jump.
pub fn expect_path_through(route: Route, wanted: Set<Cell>) {
  cells = looked_up(route)
  expect cells.size == wanted.size and Set.of(cells) == wanted
  expect route.cells().list() == cells
  expect route.strokes().list() == strokes_through(cells)
  expect route.cell_at(-1) is none and route.cell_at(cells.size) is none
  for step, here in cells {
    expect route.step_at(here) == step
    if step > 0 { expect share_a_side(cells[step - 1], here) }
  }
}

// The model of strokes: they join the first cell, each one that's a corner, and the last.
pub fn strokes_through(cells: [Cell]) -> List<Stroke> {
  var from = cells.first() else return []
  var strokes = List<Stroke>()
  for step in 1..cells.size - 1 {
    (before, here, after) = (cells[step - 1], cells[step], cells[step + 1])
    if (here.x - before.x, here.y - before.y) != (after.x - here.x, after.y - here.y) {
      strokes.push(Stroke { from, to: here })
      from = here
    }
  }

  strokes + [Stroke { from, to: cells[cells.size - 1] }]
}

// The cells that a pen inks, if it draws these strokes without being lifted.
pub fn inked(strokes: [Stroke]) -> List<Cell> {
  var pen = strokes.first()?.from else return []
  var cells: List<Cell> = [pen]
  for stroke in strokes {
    expect stroke.from == pen and (stroke.to.x == pen.x or stroke.to.y == pen.y)
    while pen != stroke.to {
      pen = cell(pen.x + (stroke.to.x - pen.x).sign(), pen.y + (stroke.to.y - pen.y).sign())
      cells.push(pen)
    }
  }

  cells
}

pub fn turns(route: Route) -> Int {
  cells = route.cells().list()
  var count = 0
  for step in 2..cells.size {
    count += Int(cells[step].x != cells[step - 2].x and cells[step].y != cells[step - 2].y)
  }

  count
}
