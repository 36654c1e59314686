# meander
One path through every cell, for plotters, infill planners and image scanners. Give it a rectangle of
any proportions, or a mask made of two-by-two blocks. You get a route that only moves between cells
that share a side, lookups between its steps and its cells, and sections of equal length. A mask's routes
can be made into a job, which gives a plotter its moves.

```text
o─┐ ┌─────┐ ┌─────┐ ┌───────┐ ┌───────┐ ┌───┐ ┌─┐
┌─┘ └─┐ ┌─┘ └─┐ ┌─┘ └─┐ ┌───┘ └───┐ ┌─┘ └─┐ └─┘ │
└─────┘ └─┐ ┌─┘ └─────┘ └─┐ ┌───┐ │ └─┐ ┌─┘ ┌─┐ │
┌─────┐ ┌─┘ └─┐ ┌─────┐ ┌─┘ └─┐ │ │ ┌─┘ └─┐ │ └─┘
└─┐ ┌─┘ └─┐ ┌─┘ └─┐ ┌─┘ └─────┘ └─┘ └─────┘ └───┐
┌─┘ └─────┘ └─────┘ └─┐ ┌─┐ ┌─────┐ ┌─────┐ ┌───┘
└───┐ ┌─────────┐ ┌───┘ │ │ └─┐ ┌─┘ └─┐ ┌─┘ │ ┌─┐
┌───┘ └───┐ ┌───┘ └───┐ │ └───┘ └─┐ ┌─┘ └─┐ └─┘ │
│ ┌─┐ ┌─┐ │ │ ┌─┐ ┌─┐ │ └───┐ ┌───┘ └─┐ ┌─┘ ┌─┐ │
└─┘ └─┘ └─┘ └─┘ └─┘ └─┘ o───┘ └───────┘ └───┘ └─┘
```

## Using it
Add this folder to your project with `stet add PATH/TO/THIS/FOLDER local/meander`.

```stet
import local/meander { Cell, Mask }

fn main() {
  // A rectangle is measured in cells.
  route = meander.rectangle(25, 10)
  if route.step_at(Cell { x: 3, y: 2 }) is some(step) and route.cell_at(step + 1) is some(next) {
    Console.print("(3, 2) is step {step}, and then comes ({next.x}, {next.y})")
  }

  for section in route.sections(3) {
    Console.print("{route.cells_in(section).count()} cells from step {section.start}")
  }

  // A mask is measured in blocks, so each # is four cells. This one has two parts.
  plan = meander.plan(Mask.parse("##.#\n#..#"), :straight_runs)
  for piece in plan.routes {
    var line = "route:"
    for cell in piece.cells() { line.add(" {cell.x},{cell.y}") }
    Console.print(line)
  }

  // A job draws the nearest part first. Two plotters share this one, and both wait at (9, 2).
  job = meander.job(plan, Cell { x: 9, y: 2 })
  for section in job.sections(2) {
    var line = "plotter:"
    for move in job.moves_in(section) {
      pen = if move.kind is :travel { "up" } else { "down" }
      line.add(" {pen} {move.to.x},{move.to.y}")
    }

    Console.print(line)
  }

  // Or one plotter draws it all, with a pen that holds ink for 7 cells.
  for section in job.sections_of_at_most(7) {
    Console.print("fill: {section.size()} cells in {job.moves_in(section).count()} moves")
  }
}
```

That prints:

```text
(3, 2) is step 7, and then comes (3, 1)
84 cells from step 0
83 cells from step 84
83 cells from step 167
route: 0,0 1,0 2,0 3,0 3,1 2,1 1,1 1,2 1,3 0,3 0,2 0,1
route: 6,0 7,0 7,1 7,2 7,3 6,3 6,2 6,1
plotter: up 7,2 down 7,3 down 6,3 down 6,0 down 7,0 down 7,1 up 3,1 down 2,1
plotter: up 1,1 down 1,3 down 0,3 down 0,0 down 3,0
fill: 7 cells in 5 moves
fill: 7 cells in 6 moves
fill: 6 cells in 3 moves
```

demo/main.stet draws some routes in the terminal. Build and run it with
`stet build demo/main.stet -o tmp/demo && tmp/demo`.

| Call | What it gives |
|-|-|
| `rectangle(width, height)` | A `Route` in the manner of a Hilbert curve, from (0, 0) |
| `Mask.new(columns, rows, (column, row) => …)` | A `Mask` of the blocks that your function says are included |
| `Mask.parse(picture)` | A `Mask` from lines of `#` for a block, and `.` or a space for a gap |
| `plan(mask, favor)` | A `Plan`, whose `routes` has a `Route` for each connected part. `favor` is `:turns`, the default, or `:straight_runs` |
| `plan.locate(cell)` | The index of the `route` that visits the cell and the `step`, or none |
| `route.size()` | How many cells it visits |
| `route.cell_at(step)`, `route.step_at(cell)` | The one from the other, or none if it isn't on the route |
| `route.sections(count)` | That many runs of steps, whose lengths differ by at most one |
| `route.sections_of_at_most(limit)` | As few such runs as will do, with at most `limit` cells in each |
| `route.cells()`, `route.cells_in(section)` | The cells in order, for a `for` loop or `.list()` |
| `route.strokes()`, `route.strokes_in(section)` | The same cells as straight lines, one at a time. Each `Stroke` has a `from` and a `to` |
| `job(plan, home)` | A `Job`, whose `passes` draw each of the plan's routes, the nearest first |
| `pass.route_index`, `pass.route`, `pass.steps` | Which of the plan's routes a `Pass` draws, a `Route` around it from where the pen enters, and which of the job's steps it takes |
| `job.size()`, `job.cell_at(step)`, `job.step_at(cell)`, `job.sections(count)`, `job.sections_of_at_most(limit)` | The same as for a route, counting straight through the passes |
| `job.moves()`, `job.moves_in(section)` | What the pen does, starting from home, one at a time. Each `Move` has a `from`, a `to` and a `kind`, which is `:travel` or `:stroke` |

The top left cell is (0, 0), y counts down, and steps count from 0. With `:turns`, a route turns at
about every other cell and stays close to where it just was. With `:straight_runs`, it has long lines
and few turns, though not always the fewest possible. A call fails with a `Problem` if a size is
negative or too large, a picture has some other character, `count` or `limit` is below 1, there
would be more than 100,000,000 sections (that one is `:too_many_sections`), a section lies outside the
route or job, or a home has a coordinate beyond a billion either way.

If you know how many cells one fill of ink will draw, give that to `sections_of_at_most`. Travel uses no
ink, so only cells count, and a section may span several passes. The sections are still even, so 10 cells
with a limit of 4 give 4, 3 and 3. A route or a job with no cells gives none. Either way of asking takes
time for each section and not for each cell, and each section takes 16 bytes, so the most that you may
ask for take 1.6 GB.

Each pass starts at the undrawn cell that's nearest to the pen, as the crow flies, and goes once around
that route's loop. A tie goes to the smaller y, then the smaller x. A pass, or a section's piece of one,
gives one travel with the pen up and then its strokes. A stroke ends only at a turn or at the last cell,
and a lone cell is a dot, from itself to itself. There's no travel back at the end.

Staying close means that n steps lead at most 3√n cells away in a rectangle, and 6√n in a mask, as the
crow flies. That's for every n up to w², where w is the shape's narrowest width in cells: a
rectangle's shorter side, or the widest round or square brush that could paint the mask. Along a
narrow corridor, any route has to go further. The figure for masks is an aim and no guarantee.
Contrived shapes can miss it, and the worst found is 6.76√n.

A rectangle's route isn't stored, so it may have up to 2^63 - 1 cells. A lookup takes logarithmic
time, which was about 150 ns among 100 million cells, and going through them in order took about 10 ns
each. A mask's routes are stored, and a lookup on one takes constant time, though `locate` does a binary
search among the routes. Planning a full mask of 100 million cells took 4 s for turns and 11 s for
straight runs, and a speckled one took 7 s and 22 s. A mask's grid may have up to 2^32 blocks. One with
no rows or no columns is planned at once.

Making a job took 0.2 s for a chessboard of half a million parts, and 1 to 2 s for 100 million cells,
whether they were full or had that many specks. Its lookups do a binary search.

To choose a machine, add up these costs. They give the peak, with either favor. A block is four cells,
and a job shares its plan's tables.

| Bytes for each | A plan, with its mask | A job, on top of its plan |
|-|-|-|
| Cell of the grid, included or not | 10 | 1 |
| Included cell | 8 more | |
| Connected part | 40 | 110 |

A chessboard of 2,000 by 2,000 blocks has a grid of 16 million cells, 8 million of them included, and
2 million parts. That comes to 304 MB for the plan, and 540 MB with its job. The measured peaks were
about 300 MB and 540 MB. Full, striped, speckled and nearly empty masks were within a quarter of their
sums too.

## What's proved
These hold for every size and both favors.
- A mask has just the blocks that you described to `Mask.new` or `Mask.parse`, and four cells for each.
  Neither refuses a description that's valid and within the size limit.
- A rectangle's route visits each of its cells exactly once, and no other cell.
- A plan's routes together visit each cell of the mask exactly once, and no other cell.
- Every step is to a cell that shares a side with the last one, in rectangles, masks and passes. So no
  route can cross from one part of a mask to another.
- Each connected part gets just one route, since cells of the mask that share a side are always on the
  same route. None of a plan's routes is empty, and each ends just below its start.
- Looking up a step's cell and then that cell's step gives the step back, and the other way around.
  `locate` agrees with the routes.
- `cells` and `cells_in` give the same cells as `cell_at`, in order, and then end.
- Sections cover the route or job in order, with no gap or overlap, and their lengths differ by at most one.
- When you ask by a limit, no section is empty or has more cells than the limit, and no other way of
  cutting the route or job that keeps to the limit has fewer sections. Only a limit that's below 1, or that
  would take more than 100,000,000 sections, is refused.
- When you ask by number, you get that many, and just a count below 1 or above 100,000,000 is refused.
- A job draws each cell of the mask exactly once, and no other cell. Its lookups agree both ways, and
  its steps go straight through its passes. Only a home that's too far away is refused.
- Each pass starts at the undrawn cell that's nearest to the pen, with ties settled as said above. It
  goes once around the route that it names, in the same direction.
- Following the strokes of any section of a route gives just its cells, in order. Each stroke ends only
  at a turn or at the last cell, and the next begins there.
- Following the moves of any section of a job draws just its cells, in order. The first move starts at
  home, and each of the others where the one before ended. There's one travel for each pass or piece of
  one. A stroke never leaves its pass, and ends only at a turn or at the last cell of that pass or piece.
- `cell_at`, `step_at`, `locate`, `job`, and going through cells, strokes or moves, always finish and
  never panic. They don't overflow, read out of range or recurse.
- `plan` always finishes, and doesn't overflow or read out of range.

Here is where those proofs stop.
- All of them assume that memory doesn't run out. A mask or a list of sections can be within the size
  limits and still not fit. Then your program stops, with no `Problem` to catch.
- `Mask.new` is proved for a function whose answer depends only on the block. One that changes
  something or uses a port, such as one that draws random numbers, is only tested.
- `plan` recurses, and isn't proved to fit on the stack, though it goes fewer than 70 levels deep.
- `Mask.new`, `Mask.parse`, `rectangle`, `sections` and `sections_of_at_most` aren't proved to finish
  without a panic. When they do give an answer or a refusal, it's as said above.
- The proofs take the claims of Stet's own libraries as given, such as those on `graph.UnionFind` and
  on splitting a text into lines.

## What's only tested
- Routes stay as close as is said above. That's measured from every step of every route, over every
  number of steps, in small rectangles, in masks that are painted at random and along arms at every
  offset. Passes are measured in the random masks. Shapes of millions of cells are measured over each power of two. The trees of a mask are
  grown by a heuristic, and some masks do worse. The worst that a search found was 6.76√n, in a tangle
  of 13 bars where 33,856 steps lead 1,243 cells away.
- A square whose side is a power of two gets Hilbert's own curve.
- Favoring straight runs gives few turns, and a plan's route never has more than when it favors turns.
  A pass may have up to two more, depending on where the pen enters.
- Which cell a route starts at, where a rectangle's route ends, the order of a mask's routes and that
  they go clockwise. A mask's routes are compared with a flood fill, on every mask of four by three
  blocks and on larger ones.
- Making a job takes seconds, even of half a million parts or of a huge one among specks, and a huge
  rectangle's first strokes, or a few sections of it, come at once. So do the plan and the job of a mask
  with no rows or no columns.
- The longer sections come first, and a refusal names the right `Problem`.
- A program that uses the package can be released. That's tried from a separate project, with the example
  above, with each call in the table alone, and with all of them together.
