// Runs large rectangles and plans through the package as a user's program would, checks every step
// and prints how long each took. Its argument is the shapes' side in blocks, 1,000 by default.
import meander { Cell, Favor, Mask, Route }
import random
import ./harness { chessboard, nested_corners, side_in_blocks, square, timed }

fn print_time(label: Str, taken: Duration, cells: Int) {
  Console.print("{label}: {taken.ms()} ms, or {taken.micros() * 1000 / max(cells, 1)} ns a cell")
}

fn check_steps(route: Route) {
  var step = 0, last: Cell? = none
  for cell in route.cells() {
    if route.cell_at(step) != cell or route.step_at(cell) != step {
      panic("the lookups disagree at step {step}")
    }

    if last is some(from) and (cell.x - from.x).abs() + (cell.y - from.y).abs() != 1 {
      panic("there's a jump at step {step}")
    }

    last = cell
    step += 1
  }

  if step != route.size() { panic("the walk ended after {step} steps") }
}

// From every step, 2, 4, 8 and so on up to `most` steps lead no further than `factor` times their
// square root.
fn check_closeness(name: Str, route: Route, factor: Int, most: Int) {
  cells = route.cells().list()
  var steps = 2
  while steps <= most {
    for from in 0..cells.size - steps {
      (a, b) = (cells[from], cells[from + steps])
      if (a.x - b.x).pow(2) + (a.y - b.y).pow(2) > factor * factor * steps {
        panic("in the {name}, the route strays in the {steps} steps from ({a.x}, {a.y})")
      }
    }

    steps *= 2
  }
}

// No place in the mask is less than `narrowest` blocks wide.
fn try_closeness(name: Str, mask: Mask, narrowest: Int) {
  for route in meander.plan(mask).routes { check_closeness(name, route, 6, (2 * narrowest).pow(2)) }
}

fn try_rectangle(width: Int, height: Int) {
  route = meander.rectangle(width, height)
  name = "{width} by {height} rectangle"
  (total, walking) = timed(() => {
    var sum = 0
    for cell in route.cells() { sum += cell.y * width + cell.x }
    sum
  })

  print_time("{name}, walking", walking, route.size())
  if total != route.size() * (route.size() - 1) / 2 { panic("the {name} isn't filled") }

  (_, looking_up) = timed(() => check_steps(route))
  print_time("{name}, both lookups", looking_up, route.size())
  check_closeness(name, route, 3, min(width, height).pow(2))
}

fn try_most_sections() {
  (route, limit) = (meander.rectangle(1_000_000_000, 1_000_000_000), 10_000_000_000)
  sections = route.sections_of_at_most(limit)
  if sections.size != 100_000_000 or sections.any(section => section.size() != limit) {
    panic("the most sections that are allowed came out wrong")
  }
}

fn try_mask(name: Str, mask: Mask, parts: Int?) {
  var cells = 0
  for row in 0..mask.rows {
    for column in 0..mask.columns { cells += 4 * Int(mask.has_block(column, row)) }
  }

  for favor in Favor.all {
    (plan, taken) = timed(() => meander.plan(mask, favor))
    print_time("{name}, planning {favor.name}", taken, cells)
    if plan.routes.sum(route => route.size()) != cells { panic("the {name} isn't covered") }
    if parts is some(count) and plan.routes.size != count {
      panic("the {name} has the wrong parts")
    }

    for route in plan.routes { check_steps(route) }
  }
}

fn main() {
  side = side_in_blocks()
  side_in_cells = 2 * side
  try_rectangle(side_in_cells + 1, side_in_cells)
  try_rectangle(2, side_in_cells * side_in_cells / 2 + 1)
  try_most_sections()

  var rng = random.new(1)
  try_mask("square", square(side), 1)
  try_mask("triangle", Mask.new(side, side, (column, row) => column <= row), 1)
  try_mask("corridor", Mask.new(1, side * side, (_, _) => true), 1)
  try_mask("speckles", Mask.new(side, side, (_, _) => rng.below(10) < 7), none)
  try_mask("chessboard", chessboard(side), (side * side).ceil_div(2))
  try_mask("nested corners", nested_corners(side), side.ceil_div(2))

  split = Mask.new(side, side, (column, _) => column != side / 2 + 1)
  try_closeness("split square", split, side / 2 - 2)

  ring = Mask.new(side, side, (column, row) => {
    distance_squared = (2 * column + 1 - side).pow(2) + (2 * row + 1 - side).pow(2)
    (side / 2 - 4).pow(2) <= distance_squared <= side * side
  })

  try_closeness("ring", ring, side / 4)
}
