// A program that uses the package. It draws a rectangle's route and its sections, and then the
// routes through a mask, both ways.
import meander { Cell, Favor, Mask, Route }

const picture = """
  ..#######.....
  .#########..##
  ####...####.##
  ###.....###...
  ####...#######
  .#############
  ..#######.....
  """

// Whether the route moves between a cell and one at an offset from it, in either direction.
fn joins(route: Route, cell: Cell, x: Int, y: Int) -> Bool {
  route.step_at(cell) is some(step)
    and route.step_at(Cell { x: cell.x + x, y: cell.y + y }) is some(other)
    and (other - step).abs() == 1
}

// Draws one of the route's cells, and the gap to its right.
fn glyph(route: Route, cell: Cell) -> Text {
  (left, right) = (joins(route, cell, -1, 0), joins(route, cell, 1, 0))
  (up, down) = (joins(route, cell, 0, -1), joins(route, cell, 0, 1))
  line(left, right, up, down) + if right { "─" } else { " " }
}

table line(left: Bool, right: Bool, up: Bool, down: Bool) -> Str {
  true | true | _    | _    => "─"
  _    | _    | true | true => "│"
  true | _    | true | _    => "┘"
  true | _    | _    | true => "┐"
  _    | true | true | _    => "└"
  _    | true | _    | true => "┌"
  _    | _    | _    | _    => "o"
}

fn draw(width: Int, height: Int, text_of: fn(Cell) -> Text) {
  for y in 0..height {
    Console.print(List.filled_by(width, x => text_of(Cell { x, y })).join("").trim_end())
  }

  Console.print("")
}

fn show_rectangle(width: Int, height: Int) {
  route = meander.rectangle(width, height)
  Console.print("A rectangle of {width} by {height} cells:")
  draw(width, height, cell => glyph(route, cell))

  var owners = Map<Cell, Int>()
  for index, section in route.sections(5) {
    for cell in route.cells_in(section) { owners[cell] = index + 1 }
  }

  Console.print("Its five sections:")
  draw(width, height, cell => "{owners.get(cell) else panic("every cell is in a section")} ")
}

fn show_mask(mask: Mask, favor: Favor) {
  plan = meander.plan(mask, favor)
  Console.print("A mask in {plan.routes.size} parts, favoring {favor.name.replace("_", " ")}:")
  draw(2 * mask.columns, 2 * mask.rows, cell => {
    place = plan.locate(cell) else return "  "
    glyph(plan.routes[place.route], cell)
  })
}

fn main() {
  show_rectangle(25, 10)
  for favor in Favor.all { show_mask(Mask.parse(picture), favor) }
}
