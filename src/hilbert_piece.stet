// The pieces that a rectangle is cut into, and where they lie in it.

part of hilbert

// A move of one cell.
type Direction { x: Int, y: Int }

fn Direction.reversed(self) -> Direction { Direction { x: -@x, y: -@y } }

// A piece, placed in the rectangle. `along` and `across` are the directions of its own x and y.
type Piece { entry: Cell, along: Direction, across: Direction, length: Int, breadth: Int }

// Where a point of the piece's own coordinates lies in the rectangle.
//
// A user's release has to work out that a lookup returns, without the `never panics` claims. It can
// only do that if this and the parts below each require enough not to overflow.
fn Piece.at(self, x: Int, y: Int) -> Cell {
  proved require @is_sound() and 0 <= x < @length and 0 <= y < @breadth
  claim result.x == @x_at(x, y) and result.y == @y_at(x, y)

  Cell { x: @entry.x + x * @along.x + y * @across.x, y: @entry.y + x * @along.y + y * @across.y }
}

fn Piece.transposed(self) -> Piece {
  Piece { entry: @entry, along: @across, across: @along, length: @breadth, breadth: @length }
}

fn Piece.first_half(self, first: Int) -> Piece { Piece { ..self, length: first } }

fn Piece.second_half(self, first: Int) -> Piece {
  proved require @is_sound() and 0 <= first < @length

  Piece { ..self, entry: @at(first, 0), length: @length - first }
}

fn Piece.first_leg(self, reach: Int, thickness: Int) -> Piece {
  Piece { ..@transposed(), length: reach, breadth: thickness }
}

fn Piece.span(self, reach: Int) -> Piece {
  proved require @is_sound() and 0 <= reach < @breadth

  Piece { ..self, entry: @at(0, reach), breadth: @breadth - reach }
}

fn Piece.last_leg(self, reach: Int, thickness: Int) -> Piece {
  proved require @is_sound() and 0 < reach <= @breadth and 0 <= thickness < @length

  Piece {
    entry: @at(@length - 1, reach - 1),
    along: @across.reversed(),
    across: @along.reversed(),
    length: reach,
    breadth: @length - thickness,
  }
}

// Its directions are at right angles, and an Int can hold each of its cells' coordinates.
spec fn Piece.is_sound(self) -> Bool {
  is_piece(@length, @breadth)
    and (@along.is_horizontal() and @across.is_vertical()
      or @along.is_vertical() and @across.is_horizontal())
    and @entry.x >= 0
    and @entry.y >= 0
    and 0 <= @x_at(@length - 1, @breadth - 1) <= Int.max_value()
    and 0 <= @y_at(@length - 1, @breadth - 1) <= Int.max_value()
}

spec fn Direction.is_horizontal(self) -> Bool { (@x == 1 or @x == -1) and @y == 0 }
spec fn Direction.is_vertical(self) -> Bool { @x == 0 and (@y == 1 or @y == -1) }

// These say what `at` works out, in terms that are easier to reason about.
spec fn Piece.x_at(self, x: Int, y: Int) -> Int {
  @entry.x + signed(x, @along.x) + signed(y, @across.x)
}

spec fn Piece.y_at(self, x: Int, y: Int) -> Int {
  @entry.y + signed(x, @along.y) + signed(y, @across.y)
}

spec fn signed(n: Int, sign: Int) -> Int {
  if sign > 0 { n } else if sign < 0 { -n } else { 0 }
}

proof fn parts_are_sound(piece: Piece) {
  require piece.is_sound()
  claim match cut(piece.length, piece.breadth) {
    :line => true
    :sideways => piece.transposed().is_sound()
    :halves(first) => piece.first_half(first).is_sound() and piece.second_half(first).is_sound()
    :arch(reach, thickness) => piece.first_leg(reach, thickness).is_sound()
      and piece.span(reach).is_sound()
      and piece.last_leg(reach, thickness).is_sound()
  }
}

// The route through a piece is the route through each of its parts, one after another.
proof fn parts_follow_the_model(piece: Piece, step: Int) {
  require piece.is_sound(), 0 <= step < piece.length * piece.breadth
  claim piece.modeled_cell(step) == match cut(piece.length, piece.breadth) {
    :line => piece.at(step, 0)
    :sideways => piece.transposed().modeled_cell(step)
    :halves(first) => if step < first * piece.breadth {
      piece.first_half(first).modeled_cell(step)
    } else {
      piece.second_half(first).modeled_cell(step - first * piece.breadth)
    }
    :arch(reach, thickness) => {
      span_start = reach * thickness
      span_end = span_start + piece.length * (piece.breadth - reach)
      if step < span_start {
        piece.first_leg(reach, thickness).modeled_cell(step)
      } else if step < span_end {
        piece.span(reach).modeled_cell(step - span_start)
      } else {
        piece.last_leg(reach, thickness).modeled_cell(step - span_end)
      }
    }
  }

  parts_are_sound(piece)
}
