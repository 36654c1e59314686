// Routes stay as close to where they just were as rule 6 in NOTES.md says, from every step and over
// every number of steps. `first_stray` is the one measure. Its limit is a square, so 9 stands for
// 3 √n and 36 for 6 √n.
import meander { Mask, Route }
import ./checks { cell, turns }
import ./shapes { Bar, Outline, barred, dabbed, outlined, painted, stroked }

// Finds a step, and a number of steps n up to `most`, in which the route gets further away than the
// square root of `limit * n`.
fn first_stray(route: Route, limit: Int, most: Int) -> (Int, Int)? {
  cells = route.cells().list()
  for from, start in cells {
    var steps = 1
    while steps <= most and cells.get(from + steps) is some(end) {
      distance_squared = (end.x - start.x).pow(2) + (end.y - start.y).pow(2)
      if distance_squared > limit * steps { return (from, steps) }

      // A step moves by one cell, so the route can't stray until it has used up what it has to
      // spare.
      steps += max((limit * steps).isqrt() - distance_squared.isqrt(), 1)
    }
  }

  none
}

test "a straight run is found to stray, just as soon as it does" {
  line = meander.rectangle(100, 1)
  expect first_stray(line, 36, 36) is none
  expect first_stray(line, 36, 100) == (0, 37)
}

test "n steps in a small rectangle lead at most 3 √n cells away" {
  set_time_limit(120s)
  for short in 1..=20 {
    for long in short..=2 * short + 4 {
      expect first_stray(meander.rectangle(long, short), 9, short * short) is none
    }
  }
}

type Side = Int where 1 <= it <= 90

test "n steps in a larger rectangle lead at most 3 √n cells away" (width: Side, height: Side) {
  set_time_limit(120s)
  expect first_stray(meander.rectangle(width, height), 9, min(width, height).pow(2)) is none
}

type Brush = Int where 4 <= it <= 14

test "n steps among dabs lead at most 6 √n cells away" (brush: Brush, is_round: Bool, seed: u64) {
  set_time_limit(120s)
  for route in meander.plan(dabbed(brush, is_round, seed)).routes {
    expect first_stray(route, 36, (2 * brush).pow(2)) is none
    expect turns(route) * 100 >= route.size() * 40
  }
}

// No place in the mask is less than `brush` blocks wide.
fn expect_close(mask: Mask, brush: Int) {
  for route in meander.plan(mask).routes {
    expect first_stray(route, 36, (2 * brush).pow(2)) is none
  }
}

test "n steps among long strokes lead at most 6 √n cells away" (brush: Brush, seed: u64) {
  set_time_limit(120s)
  expect_close(stroked(brush, seed), brush)
}

// A cut can split a long arm lengthwise in any proportion, and leave a thin strip on both sides.
test "a long arm stays close wherever it lies" {
  set_time_limit(120s)
  brush = each(4, 5, 6, 8)
  side = 8 * brush + each(0, 1)
  (has_slits, is_transposed) = (each(false, true), each(false, true))
  for left in brush + 1..side - 2 * brush {
    right = left + brush
    var bars: List<Bar> = [(left, 0, brush, side)]
    if has_slits {
      bars.extend([(0, 0, left - 1, side), (right + 1, 0, side - right - 1, side)])
    } else {
      bars.push((0, 0, side, brush))
    }

    if is_transposed {
      bars = bars.map(((x, y, width, height)) => (y, x, height, width))
    }

    expect_close(barred(bars), brush)
  }
}

// A search for the worst masks found these, which simpler rules for slivers get wrong.
test "slivers that meet other cuts, or face each other across a slit, stay close" {
  set_time_limit(120s)
  corners: List<(Int, Int)> = each(
    [(58, 60), (74, 82), (10, 144), (0, 30), (27, 1), (139, 2), (90, 55), (58, 85)],
    [(136, 38), (87, 43), (93, 15), (113, 41), (22, 144), (137, 62), (69, 1), (27, 53), (108, 64)],
  )

  for route in meander.plan(painted(24, false, corners)).routes {
    expect first_stray(route, 36, 48 * 48) is none
  }
}

// A search found these too. They stray if every cut goes through the very middle.
test "tangles of bars stay close" {
  set_time_limit(120s)
  (brush, bars): (Int, List<Bar>) = each(
    (
      10,
      [
        (46, 38, 10, 12),
        (17, 38, 10, 11),
        (6, 30, 10, 37),
        (28, 44, 11, 16),
        (44, 40, 30, 10),
        (27, 48, 16, 22),
        (7, 48, 10, 14),
        (17, 56, 10, 12),
        (4, 46, 12, 10),
        (34, 49, 10, 22),
        (34, 34, 11, 11),
        (3, 49, 14, 13),
      ],
    ),
    (
      14,
      [
        (43, 53, 32, 17),
        (59, 14, 14, 20),
        (81, 39, 77, 48),
        (71, 22, 15, 38),
        (66, 38, 21, 14),
        (43, 71, 40, 26),
        (69, 35, 79, 57),
        (64, 0, 29, 20),
        (73, 80, 14, 14),
        (46, 10, 25, 14),
      ],
    ),
  )

  expect_close(barred(bars), brush)
}

// This mask misses the aim, as NOTES.md says that one can, and it mustn't get worse.
test "a contrived tangle strays less than 6.5 √n cells" {
  set_time_limit(120s)
  tangle = barred([
    (24, 49, 67, 24),
    (53, 30, 24, 24),
    (83, 24, 44, 24),
    (56, 14, 24, 41),
    (84, 72, 24, 127),
    (55, 29, 24, 26),
    (99, 37, 24, 24),
    (88, 132, 24, 24),
    (59, 48, 26, 25),
    (78, 4, 32, 24),
    (79, 125, 24, 25),
    (56, 0, 47, 27),
    (6, 80, 24, 24),
  ])

  for route in meander.plan(tangle).routes { expect first_stray(route, 42, 48 * 48) is none }
}

// README.md and NOTES.md give this figure, so change them if it changes.
test "the worst tangle found strays 6.76 √n cells" {
  tangle = barred([
    (180, 196, 183, 97),
    (203, 291, 118, 129),
    (348, 1, 104, 228),
    (228, 0, 96, 126),
    (340, 287, 96, 527),
    (63, 192, 284, 104),
    (396, 96, 117, 147),
    (333, 530, 111, 98),
    (159, 100, 164, 151),
    (332, 48, 112, 144),
    (315, 501, 110, 97),
    (240, 0, 156, 98),
    (0, 167, 247, 118),
  ])

  route = meander.plan(tangle).routes[0]
  (from, to, steps) = (cell(874, 1250), cell(598, 38), 33_856)
  start = route.step_at(from) else panic("the cell is in the tangle")
  expect route.cell_at(start + steps) == to

  distance = F64((to.x - from.x).pow(2) + (to.y - from.y).pow(2)).sqrt()
  expect (distance / F64(steps).sqrt()).to_fixed(2) == "6.76"
}

test "the stem of a T stays close" {
  letter = Mask.new(65, 65, (column, row) => row < 8 or 27 <= column < 35)
  expect first_stray(meander.plan(letter).routes[0], 36, 16 * 16) is none
}

test "a bar between two slits stays close" {
  slit = Mask.new(32, 32, (column, _) => column != 13 and column != 18)
  expect first_stray(meander.plan(slit).routes[1], 36, 8 * 8) is none
}

type Near = Int where -20 <= it <= 200

// A pass goes on from its route's end to its start, which a plan's route never does.
test "a job's passes stay as close as the routes" (
  brush: Brush,
  is_round: Bool,
  seed: u64,
  x: Near,
  y: Near,
) {
  set_time_limit(120s)
  mask = if is_round { dabbed(brush, true, seed) } else { stroked(brush, seed) }
  for pass in meander.job(meander.plan(mask), meander.Cell { x, y }).passes {
    expect first_stray(pass.route, 36, (2 * brush).pow(2)) is none
  }
}

// The rest are held to tighter limits than the rule's, so that a change which makes routes a little
// worse shows too.

test "chosen rectangles stay within √(8n) cells for 1,000 steps" {
  (width, height) = each((64, 64), (100, 63), (101, 64), (95, 64), (37, 150), (77, 77), (301, 20))
  expect first_stray(meander.rectangle(width, height), 8, 1000) is none
}

test "every route of the small plain outlines stays within √(20n) cells" {
  set_time_limit(120s)
  outline = each(Outline.all)
  for side in 1..=32 {
    for route in meander.plan(outlined(outline, side)).routes {
      expect first_stray(route, 20, route.size()) is none
    }
  }
}

test "large plain outlines stay within √(20n) cells for 1,024 steps" {
  route = meander.plan(outlined(each(Outline.all), each(50, 64))).routes[0]
  expect first_stray(route, 20, 1024) is none
}

test "a solid part stays within √(20n) cells wherever its neighbor begins" {
  set_time_limit(120s)
  for gap in 8..22 {
    for route in meander.plan(Mask.new(30, 30, (column, _) => column != gap)).routes {
      expect first_stray(route, 20, 16 * 16) is none
    }
  }
}

// Halving these masks cuts a strip from the edge of a solid part. It mustn't get one straight run.
test "a route stays within √(20n) cells where a cut passes just inside an edge" {
  (side, thickness) = each((60, 1), (61, 1), (90, 2), (120, 3))
  (is_transposed, is_mirrored) = (each(false, true), each(false, true))
  has_neck = each(false, true)
  mask = Mask.new(side, side, (column, row) => {
    (across, along) = if is_transposed { (row, column) } else { (column, row) }
    gap = if is_mirrored { side / 2 - thickness - 1 } else { side / 2 + thickness }
    across != gap or has_neck and along < side / 3
  })

  for route in meander.plan(mask).routes { expect first_stray(route, 20, 256) is none }
}
