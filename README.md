# meander
This Stet package finds one path through every cell of a shape. It's for plotters, infill planners and
image scanners, which want to visit each cell once and stay close to where they just were.

Give it a rectangle of any proportions, or a mask made of two-by-two blocks. You get a route that only
moves between cells that share a side. You can look up its steps and cells, cut it into even sections,
or turn a mask's routes into a plotter's moves.

```text
o─┐ ┌─────┐ ┌─────┐ ┌───────┐ ┌───────┐ ┌───┐ ┌─┐
┌─┘ └─┐ ┌─┘ └─┐ ┌─┘ └─┐ ┌───┘ └───┐ ┌─┘ └─┐ └─┘ │
└─────┘ └─┐ ┌─┘ └─────┘ └─┐ ┌───┐ │ └─┐ ┌─┘ ┌─┐ │
┌─────┐ ┌─┘ └─┐ ┌─────┐ ┌─┘ └─┐ │ │ ┌─┘ └─┐ │ └─┘
└─┐ ┌─┘ └─┐ ┌─┘ └─┐ ┌─┘ └─────┘ └─┘ └─────┘ └───┐
┌─┘ └─────┘ └─────┘ └─┐ ┌─┐ ┌─────┐ ┌─────┐ ┌───┘
└───┐ ┌─────────┐ ┌───┘ │ │ └─┐ ┌─┘ └─┐ ┌─┘ │ ┌─┐
┌───┘ └───┐ ┌───┘ └───┐ │ └───┘ └─┐ ┌─┘ └─┐ └─┘ │
│ ┌─┐ ┌─┐ │ │ ┌─┐ ┌─┐ │ └───┐ ┌───┘ └─┐ ┌─┘ ┌─┐ │
└─┘ └─┘ └─┘ └─┘ └─┘ └─┘ o───┘ └───────┘ └───┘ └─┘
```

## Getting started
Add this folder to your project with `stet add PATH/TO/THIS/FOLDER local/meander`. Each example below is
a whole program. Put it in src/main.stet, and run it with `stet run src/main.stet`.

### A first route
A rectangle is measured in cells. The top left cell is (0, 0), y counts down, and steps count from 0.

```stet
import local/meander { Cell }

fn main() {
  route = meander.rectangle(4, 3)
  Console.print(route.cells().map(cell => "{cell.x},{cell.y}").join(" "))

  if route.step_at(Cell { x: 1, y: 2 }) is some(step) and route.cell_at(step + 1) is some(next) {
    Console.print("(1, 2) is step {step}, and then comes ({next.x}, {next.y})")
  }
}
```

That prints:

```text
0,0 1,0 1,1 0,1 0,2 1,2 2,2 3,2 3,1 2,1 2,0 3,0
(1, 2) is step 5, and then comes (2, 2)
```

### A first plot
A *mask* is measured in blocks, so each `#` here is four cells. Its *plan* has a route for each connected
part, and this mask has two. A *job* puts those routes in order for a pen that waits at a home, and gives
the pen's moves.

```stet
import local/meander { Cell, Mask }

fn main() {
  plan = meander.plan(Mask.parse("##.#\n#..#"))
  for route in plan.routes {
    Console.print("route: " + route.cells().map(cell => "{cell.x},{cell.y}").join(" "))
  }

  job = meander.job(plan, Cell { x: 9, y: 2 })
  for move in job.moves() {
    verb = if move.kind is :travel { "travel" } else { "  draw" }
    Console.print("{verb} to {move.to.x},{move.to.y}")
  }
}
```

That prints:

```text
route: 0,0 1,0 2,0 3,0 3,1 2,1 1,1 1,2 1,3 0,3 0,2 0,1
route: 6,0 7,0 7,1 7,2 7,3 6,3 6,2 6,1
travel to 7,2
  draw to 7,3
  draw to 6,3
  draw to 6,0
  draw to 7,0
  draw to 7,1
travel to 3,1
  draw to 1,1
  draw to 1,3
  draw to 0,3
  draw to 0,0
  draw to 3,0
```

To see some routes drawn in the terminal, run `stet build demo/main.stet -o tmp/demo && tmp/demo` in this
folder.

## The calls
| Call | What it gives |
|-|-|
| `rectangle(width, height)` | A `Route` in the manner of a Hilbert curve, from (0, 0) |
| `Mask.new(columns, rows, (column, row) => …)` | A `Mask` of the blocks that your function says are included |
| `Mask.parse(picture)` | A `Mask` from lines of `#` for a block, and `.` or a space for a gap |
| `plan(mask, favor)` | A `Plan`, whose `routes` has a `Route` for each connected part. `favor` is `:turns`, the default, or `:straight_runs` |
| `plan.locate(cell)` | The index of the `route` that visits the cell and the `step`, or none |
| `route.size()` | How many cells it visits |
| `route.cell_at(step)`, `route.step_at(cell)` | The one from the other, or none if it isn't on the route |
| `route.sections(count)` | That many runs of steps, whose lengths differ by at most one |
| `route.sections_of_at_most(limit)` | As few such runs as will do, with at most `limit` cells in each |
| `route.cells()`, `route.cells_in(section)` | The cells in order, for a `for` loop or `.list()` |
| `route.strokes()`, `route.strokes_in(section)` | The same cells as straight lines, one at a time. Each `Stroke` has a `from` and a `to` |
| `job(plan, home)` | A `Job`, whose `passes` draw each of the plan's routes, the nearest first |
| `pass.route_index`, `pass.route`, `pass.steps` | Which of the plan's routes a `Pass` draws, a `Route` around it from where the pen enters, and which of the job's steps it takes |
| `job.size()`, `job.cell_at(step)`, `job.step_at(cell)`, `job.sections(count)`, `job.sections_of_at_most(limit)` | The same as for a route, counting straight through the passes |
| `job.moves()`, `job.moves_in(section)` | What the pen does, starting from home, one at a time. Each `Move` has a `from`, a `to` and a `kind`, which is `:travel` or `:stroke` |

### Turns or straight runs
A plan favors one or the other. With `:turns`, a route turns at about every other cell and stays close
to where it just was. With `:straight_runs`, it has long lines and few turns, though not always the
fewest possible.

### Passes and moves
A job draws each of the plan's routes in one *pass*. Each pass starts at the undrawn cell that's nearest
to the pen, as the crow flies, and goes once around that route's loop. A tie goes to the smaller y, then
the smaller x.

A pass, or a section's piece of one, gives one travel with the pen up and then its strokes. A stroke ends
only at a turn or at the last cell, and the next begins on that same cell. A lone cell is a dot, from
itself to itself. The first travel is from home, and there's no travel back at the end.

### Sections
A *section* is a run of a route's or a job's steps. To share the work among several plotters, ask for
that many with `sections`. If you know how many cells one fill of ink will draw, give that limit to
`sections_of_at_most`. Travel uses no ink, so only cells count, and a section may span several passes.

Either way the sections are even, and the longer ones come first. So 10 cells with a limit of 4 give 4, 3
and 3. By a limit, a route or a job with no cells gives no sections.

```stet
import local/meander { Cell, Mask }

fn main() {
  // Three scanners share a rectangle.
  route = meander.rectangle(25, 10)
  for section in route.sections(3) {
    Console.print("{route.cells_in(section).count()} cells from step {section.start}")
  }

  // Two plotters share a job, and both wait at (9, 2).
  plan = meander.plan(Mask.parse("##.#\n#..#"), :straight_runs)
  job = meander.job(plan, Cell { x: 9, y: 2 })
  for section in job.sections(2) {
    var line = "plotter:"
    for move in job.moves_in(section) {
      pen = if move.kind is :travel { "up" } else { "down" }
      line.add(" {pen} {move.to.x},{move.to.y}")
    }

    Console.print(line)
  }

  // Or one plotter draws it all, with a pen that holds ink for 7 cells.
  for section in job.sections_of_at_most(7) {
    Console.print("fill: {section.size()} cells in {job.moves_in(section).count()} moves")
  }
}
```

That prints:

```text
84 cells from step 0
83 cells from step 84
83 cells from step 167
plotter: up 7,2 down 7,3 down 6,3 down 6,0 down 7,0 down 7,1 up 3,1 down 2,1
plotter: up 1,1 down 1,3 down 0,3 down 0,0 down 3,0
fill: 7 cells in 5 moves
fill: 7 cells in 6 moves
fill: 6 cells in 3 moves
```

### Limits and refusals
A call that's refused fails with a `Problem`, which you can catch or print.

| `Problem` | When you get it |
|-|-|
| `:negative_size` | A rectangle or a mask has a negative side. |
| `:too_large` | A rectangle has more than 2^63 - 1 cells, a mask's grid has more than 2^32 blocks in all or on one side, or a home has a coordinate beyond a billion either way. |
| `:unknown_character(line, column)` | A picture has a character other than `#`, `.`, a space or a line end. |
| `:no_sections` | You ask for fewer than one section. |
| `:limit_below_one` | You give a limit below 1. |
| `:too_many_sections` | There would be more than 100,000,000 sections, by number or by a limit. |
| `:outside_route` | A section lies outside the route or job. |

## How close a route stays
In n steps, a route gets at most 3√n cells away in a rectangle, as the crow flies. In a mask that favors
turns, the figure is 6√n, but that's an aim and no guarantee. Contrived shapes can miss it. The worst that
a search found was 6.76√n, in a tangle of 13 bars where 33,856 steps lead 1,243 cells away.

Both figures are for every n up to w², where w is the shape's narrowest width in cells. That's a
rectangle's shorter side, or the widest round or square brush that could paint the mask. Along a narrow
corridor, any route has to go further.

## Time and memory
### Time
A rectangle's route isn't stored. A lookup takes logarithmic time, which was about 150 ns among 100
million cells, and going through them in order took about 10 ns each.

A mask's routes are stored, and a lookup on one takes constant time. `locate` and a job's lookups do a
binary search. Planning a full mask of 100 million cells took 4 s for turns and 11 s for straight runs,
and a speckled one took 7 s and 22 s. A mask with no rows or no columns is planned at once.

Making a job took 0.2 s for a chessboard of half a million parts, and 1 to 2 s for 100 million cells,
whether they were full or had that many specks. Cutting sections takes time for each section, and not
for each cell.

### Memory
To choose a machine, add up these costs. They give the peak, with either favor. A block is four cells,
and a job shares its plan's tables.

| Bytes for each | A plan, with its mask | A job, on top of its plan |
|-|-|-|
| Cell of the grid, included or not | 10 | 1 |
| Included cell | 8 more | |
| Connected part | 40 | 110 |

A chessboard of 2,000 by 2,000 blocks has a grid of 16 million cells, 8 million of them included, and
2 million parts. That comes to 304 MB for the plan, and 540 MB with its job. The measured peaks were
about 300 MB and 540 MB. Full, striped, speckled and nearly empty masks were within a quarter of their
sums too.

Each section takes 16 bytes, so the most that you may ask for take 1.6 GB.

## What's proved
These hold for every size and both favors.

- **Masks.** A mask has just the blocks that you described to `Mask.new` or `Mask.parse`, and four cells
  for each. Neither call refuses a description that's valid and within the size limit.
- **Every cell once.** A rectangle's route visits each of its cells exactly once, and no other cell. A
  plan's routes together do the same for its mask, and so does a job. Looking up a step's cell and then
  that cell's step gives the step back, and the other way around. `locate` agrees with the routes.
- **No jumps.** Each step of a route or a pass is to a cell that shares a side with the last one, so no
  route can cross from one part of a mask to another. Each connected part gets just one route, which
  isn't empty and ends just below its start.
- **Passes.** A job's steps go straight through its passes. Each pass starts at the nearest undrawn cell,
  with ties settled as said above, and goes once around the route that it names, in the same direction.
  `job` only refuses a home that's too far away.
- **Sections.** They cover the route or job in order, with no gap or overlap, and their lengths differ by
  at most one. By number, you get as many as you asked for. By a limit, none is empty or over the limit,
  and no other cut that keeps to the limit has fewer. A request is refused just when its count or limit is
  below 1, or it would take more than 100,000,000 sections.
- **Cells, strokes and moves.** For a whole route or job, or any section, these give just its cells, in
  order, and then end. Each stroke or move starts where the one before ended, and the first move starts at
  home. There's one travel for each pass or piece of one. A stroke never leaves its pass, and ends only at
  a turn or at the last cell of its route, pass or section.
- **Finishing.** `cell_at`, `step_at`, `locate`, `job`, and going through cells, strokes or moves, always
  finish and never panic. They don't overflow, read out of range or recurse. `plan` always finishes, and
  doesn't overflow or read out of range.

### Where the proofs stop
- They all assume that memory doesn't run out. A mask or a list of sections can be within the size
  limits and still not fit. Then your program stops, with no `Problem` to catch.
- `Mask.new` is proved for a function whose answer depends only on the block. One that changes
  something or uses a port, such as one that draws random numbers, is only tested.
- `plan` recurses, and isn't proved to fit on the stack, though it goes fewer than 70 levels deep.
- `Mask.new`, `Mask.parse`, `rectangle`, `sections` and `sections_of_at_most` aren't proved to finish
  without a panic. When they do give an answer or a refusal, it's as said above.
- The proofs take the claims of Stet's own libraries as given, such as those on `graph.UnionFind` and
  on splitting a text into lines.

## What's only tested
- **Closeness.** The trees that a mask's routes wind around are grown by a heuristic, so the figures above
  are measured. Small rectangles, masks that are painted at random and their passes, and arms at every
  offset are measured from every step, over every number of steps. Shapes of millions of cells are
  measured over each power of two.
- **Turns.** Favoring straight runs gives few turns, and a plan's route never has more than when it favors
  turns. A pass may have up to two more, depending on where the pen enters.
- **Which route you get.** Tests check where a route starts, where a rectangle's route ends, the order of a
  mask's routes, and that they go clockwise. A square whose side is a power of two gets Hilbert's own
  curve. A mask's routes are compared with a flood fill, on every mask of four by three blocks and on
  larger ones.
- **Sections and refusals.** The longer sections come first, and a refusal has the right `Problem` and
  message.
- **Speed.** Making a job takes seconds, even of half a million parts or of a huge one among specks. A huge
  rectangle's first strokes, or a few sections of it, come at once, and so do the plan and the job of a
  mask with no rows or no columns. The times and memory above were measured by hand.
- **Releasing.** A program that uses the package can be released. That's tried from a separate project,
  with each example above, with each of the calls alone, and with all of them together.

NOTES.md has the rules that must always hold, and some finer points. To work on the package, start with
AGENTS.md.
