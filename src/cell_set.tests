fn set_of(width: Int, height: Int, cells: [Cell]) -> CellSet {
  var set = CellSet.new(width, height)
  for cell in cells { set.put(cell, true) }
  set
}

test "a nearer cell is found just outside the square that has a further one" {
  (corner, side) = (Cell { x: 4, y: 4 }, Cell { x: 5, y: 0 })
  expect set_of(9, 9, [corner, side]).nearest(Cell { x: 0, y: 0 }) == side
}

test "ties go to the smaller y, then the smaller x" {
  // Each of these is 5 from (5, 5).
  ring = [(5, 0), (2, 1), (8, 1), (1, 2), (9, 2), (0, 5), (10, 5), (1, 8), (8, 9), (5, 10)]
  cells = ring.map(((x, y)) => Cell { x, y })
  var set = set_of(11, 11, cells)
  for cell in cells {
    expect set.nearest(Cell { x: 5, y: 5 }) == cell
    set.put(cell, false)
  }
}

test "distances are compared exactly, where a float would round and an Int would overflow" {
  set = set_of(2, 2, [Cell { x: 0, y: 0 }, Cell { x: 0, y: 1 }])
  far = each(1_000_000_000, 4_000_000_000, 1 << 56)
  expect set.nearest(Cell { x: each(far, -far), y: 1 }) == Cell { x: 0, y: 1 }
}

type Inside = Int where 0 <= it < 40
type Around = Int where -60 <= it <= 100

test "the nearest cell is the one that looking at every cell finds" (
  places: List<(Inside, Inside)>,
  x: Around,
  y: Around,
) {
  var cells = places.map(place => Cell { x: place.0, y: place.1 })
  var set = set_of(40, 40, cells), pen = Cell { x, y }
  while cells.min_by(cell => ((cell.x - pen.x).pow(2) + (cell.y - pen.y).pow(2), cell.y, cell.x))
      is some(wanted) {
    expect set.nearest(pen) == wanted
    pen = wanted
    set.put(pen, false)
    cells.retain(cell => cell != pen)
  }
}
