// Goes through a rectangle's cells in order. It remembers the pieces that it hasn't reached yet, so
// it needn't cut the rectangle up again for each cell, as a lookup does.

part of hilbert

// A move of one cell.
type Direction { x: Int, y: Int }

fn Direction.reversed(self) -> Direction { Direction { x: -@x, y: -@y } }

// A piece, placed in the rectangle. `along` and `across` are the directions of its own x and y.
type Piece { entry: Cell, along: Direction, across: Direction, length: Int, breadth: Int }

// Where a point of the piece's own coordinates lies in the rectangle.
fn Piece.at(self, x: Int, y: Int) -> Cell {
  Cell { x: @entry.x + x * @along.x + y * @across.x, y: @entry.y + x * @along.y + y * @across.y }
}

fn Piece.transposed(self) -> Piece {
  Piece { entry: @entry, along: @across, across: @along, length: @breadth, breadth: @length }
}

// The walk is `done` cells along `line`. The last of the `pending` pieces comes after that.
pub type Walk { line: Piece, done: Int, pending: List<Piece> }

// Starts a walk at a step. It goes on to the end of the route.
pub fn Rectangle.walk_from(self, step: Int) -> Walk {
  require 0 <= step <= @size()

  whole = Piece {
    entry: Cell { x: 0, y: 0 },
    along: Direction { x: 1, y: 0 },
    across: Direction { x: 0, y: 1 },
    length: @width,
    breadth: @height,
  }

  var walk = Walk { line: Piece { ..whole, length: 0 }, done: 0, pending: [] }
  if step == @size() { return walk }

  // Pass over each piece that ends before the step, and cut up the one that holds it.
  var piece = if @is_tall() { whole.transposed() } else { whole }, skip = step
  while skip >= piece.length or piece.breadth > 1 {
    if skip >= piece.length * piece.breadth {
      skip -= piece.length * piece.breadth
      piece = walk.pending.pop() else panic("the step is in one of the pieces")
    } else {
      piece = first_part(piece, edit walk.pending)
    }
  }

  walk.line = piece
  walk.done = skip
  walk
}

pub fn Walk.next(edit self) -> Cell? {
  if @done == @line.length {
    var piece = try @pending.pop()
    while piece.breadth > 1 { piece = first_part(piece, edit @pending) }
    @line = piece
    @done = 0
  }

  @done += 1
  @line.at(@done - 1, 0)
}

// Cuts a piece, and returns its first part. The other parts go on `pending`, the last one first.
inline fn first_part(piece: Piece, edit pending: List<Piece>) -> Piece {
  match cut(piece.length, piece.breadth) {
    :line => piece
    :sideways => piece.transposed()
    :halves(first) => {
      pending.push(Piece { ..piece, entry: piece.at(first, 0), length: piece.length - first })
      Piece { ..piece, length: first }
    }
    :arch(reach, thickness) => {
      pending.push(Piece {
        entry: piece.at(piece.length - 1, reach - 1),
        along: piece.across.reversed(),
        across: piece.along.reversed(),
        length: reach,
        breadth: piece.length - thickness,
      })

      pending.push(Piece { ..piece, entry: piece.at(0, reach), breadth: piece.breadth - reach })
      Piece { ..piece.transposed(), length: reach, breadth: thickness }
    }
  }
}
