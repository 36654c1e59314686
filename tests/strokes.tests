import meander { Favor, Mask, Route, Section, Stroke }
import ./checks { cell, inked, looked_up, strokes_through }

fn stroke(from: (Int, Int), to: (Int, Int)) -> Stroke {
  Stroke { from: cell(from.0, from.1), to: cell(to.0, to.1) }
}

test "a stroke ends at each turn, and the next begins there" {
  route = meander.rectangle(4, 4)
  expect route.strokes().count() == 13
  expect route.strokes_in(Section { start: 3, end: 10 }).list() == [
    stroke((0, 1), (0, 3)),
    stroke((0, 3), (1, 3)),
    stroke((1, 3), (1, 2)),
    stroke((1, 2), (2, 2)),
    stroke((2, 2), (2, 3)),
  ]
}

test "a lone cell is a dot, and no cells give no strokes" {
  expect meander.rectangle(1, 1).strokes().list() == [stroke((0, 0), (0, 0))]
  expect meander.rectangle(0, 5).strokes().list().is_empty()
  expect meander.rectangle(0, 1).strokes().list().is_empty()
}

test "strokes stay ended" {
  var strokes = meander.rectangle(2, 1).strokes()
  expect strokes.next() is not none and strokes.next() is none and strokes.next() is none
}

fn expect_every_run_is_stroked(route: Route) {
  cells = looked_up(route)
  for start in 0..=cells.size {
    for end in start..=cells.size {
      strokes = route.strokes_in(Section { start, end }).list()
      expect strokes == strokes_through(cells[start..end])
      expect inked(strokes) == cells[start..end]
    }
  }
}

test "the strokes of any run in a rectangle ink just its cells" {
  (width, height) = each((0, 3), (1, 5), (5, 1), (4, 4), (7, 2), (5, 6), (9, 3))
  expect_every_run_is_stroked(meander.rectangle(width, height))
}

test "the strokes of any run in a mask ink just its cells" {
  for route in meander.plan(Mask.parse("#.###\n..###\n##..#"), each(Favor.all)).routes {
    expect_every_run_is_stroked(route)
  }
}

test "the longest lines are one stroke, at once" {
  long = each(1_000_000_000_000_000, Int.max_value())
  expect meander.rectangle(1, long).strokes().list() == [stroke((0, 0), (0, long - 1))]
  expect meander.rectangle(long, 1).strokes_in(Section { start: 7, end: long - 2 }).list()
    == [stroke((7, 0), (long - 3, 0))]
}

// No stroke of these is long, or the run of 60 cells would end before the third.
fn expect_first_strokes(width: Int, height: Int, start: Int) {
  route = meander.rectangle(width, height)
  cells = route.cells_in(Section { start, end: start + 60 }).list()
  var strokes = route.strokes_in(Section { start, end: route.size() })
  for wanted in strokes_through(cells)[..3] { expect strokes.next() == wanted }
}

test "the first strokes from the middle of a huge rectangle come at once" {
  expect_first_strokes(1_000_000_000, 1_000_000_000, 500_000_000_000_000_000)
  for thin in 2..=9 {
    for long in [1_000_000_000_000_000, 1_000_000_000_000_001] {
      for start in [0, thin * long / 2, thin * long - 60] {
        expect_first_strokes(thin, long, start)
        expect_first_strokes(long, thin, start)
      }
    }
  }
}

type Side = Int where 8 <= it <= 3_000_000_000

test "the first strokes from any step of a huge rectangle come at once" (
  width: Side,
  height: Side,
  pick: Int,
) {
  expect_first_strokes(width, height, pick.floor_mod(width * height - 60))
}

test "the strokes of a run that isn't part of the route are refused" {
  (start, end) = each((-1, 3), (3, 2), (0, 17), (17, 17), (Int.min_value(), Int.max_value()))
  expect meander.rectangle(4, 4).strokes_in(Section { start, end }) fails :outside_route
}
