import meander { Favor, Mask }
import ./checks { cell, turns }
import ./shapes { Outline, outlined, speckled }

fn turns_of(mask: Mask, favor: Favor) -> List<Int> {
  meander.plan(mask, favor).routes.map(route => turns(route))
}

// Where each of the route's strokes ends. The first has to start at (0, 0).
fn stroke_ends(mask: Mask, favor: Favor) -> Text {
  strokes = meander.plan(mask, favor).routes[0].strokes().list()
  expect strokes[0].from == cell(0, 0)
  strokes.map(stroke => "{stroke.to.x},{stroke.to.y}").join(" ")
}

test "each favor has its own known route through three by three blocks" {
  full = Mask.new(3, 3, (_, _) => true)
  expect stroke_ends(full, :turns)
    == "3,0 3,2 4,2 4,0 5,0 5,5 4,5 4,3 3,3 3,5 0,5 0,4 2,4 2,3 0,3 0,2 2,2 2,1 0,1"
  expect stroke_ends(full, :straight_runs) == "5,0 5,1 1,1 1,2 5,2 5,3 1,3 1,4 5,4 5,5 0,5 0,1"
}

test "each favor has its own known route through a T" {
  letter = Mask.new(65, 65, (column, row) => row < 8 or 27 <= column < 35)
  (favor, strokes, at_2000) =
    each((Favor.turns, 1889, cell(63, 69)), (Favor.straight_runs, 64, cell(69, 19)))
  expect meander.plan(letter, favor).routes is [route]
    and route.size() == 3904
    and route.strokes().count() == strokes
    and route.cell_at(2000) == at_2000
}

test "straight runs follow a rectangle's longer side" {
  (columns, rows) = each((30, 17), (17, 30), (40, 3), (2, 9))

  // Each line of blocks is gone along and back, which takes four turns. The route's own two ends
  // aren't turns, and the last cell may not have been one anyway.
  most = 4 * min(columns, rows) - 1
  expect turns_of(Mask.new(columns, rows, (_, _) => true), :straight_runs) is [count]
    and most - 1 <= count <= most
}

test "each arm of an L gets runs in its own direction" {
  // The arms are 10 blocks thick, so that makes 20 strips. Rows or columns alone would make 40.
  expect turns_of(outlined(:elbow, 40), :straight_runs) is [count] and count <= 4 * 20
}

test "each part chooses its own direction for straight runs" {
  wide_and_tall = Mask.new(13, 7, (column, row) => column < 7 and row < 5 or column > 7)
  expect turns_of(wide_and_tall, :straight_runs) is [wide, tall] and wide < 20 and tall < 20
}

test "favoring turns makes about every other cell a turn" {
  route = meander.plan(outlined(each(Outline.all), 40), :turns).routes[0]
  expect turns(route) * 100 >= route.size() * 40
}

// These are the turns of the closed loops that a separate prototype of the method found. With
// strips along rows alone, the ring has 286 and the elbow has 160.
test "favoring straight runs makes few turns in a solid shape" {
  (outline, most) =
    each((Outline.square, 160), (:disc, 204), (:ring, 268), (:triangle, 158), (:elbow, 78))
  expect turns_of(outlined(outline, 40), :straight_runs) is [count] and count < most
}

test "turns are the default" {
  mask = outlined(:disc, 9)
  expect meander.plan(mask).routes[0].cells().list()
    == meander.plan(mask, :turns).routes[0].cells().list()
}

// The cells where a pass starts and stops aren't turns, and the two jobs may enter a loop at
// different cells. Rule 7 in NOTES.md allows for that.
test "a pass of straight runs has at most two more turns than one that favors turns" (seed: u64) {
  (mask, home) = (speckled(12, 8, 60, seed), cell(6, 5))
  turning = meander.job(meander.plan(mask, :turns), home).passes.sorted_by(pass => pass.route_index)
  for pass in meander.job(meander.plan(mask, :straight_runs), home).passes {
    expect turns(pass.route) <= turns(turning[pass.route_index].route) + 2
  }
}
