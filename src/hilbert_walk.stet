// Goes through a rectangle's cells in order. It remembers the pieces that it hasn't reached yet, so
// it needn't cut the rectangle up again for each cell, as a lookup does.

part of hilbert

// The walk is `done` cells along `line`. The last of the `pending` pieces comes after that.
pub type Walk { line: Piece, done: Int, pending: List<Piece> }

// Starts a walk at a step. It goes on to the end of the route.
pub fn Rectangle.walk_from(self, step: Int) -> Walk {
  require 0 <= step <= @size()

  whole = @piece()
  var walk = Walk { line: Piece { ..whole, length: 0 }, done: 0, pending: [] }
  if step == @size() { return walk }

  // Pass over each piece that ends before the step, and cut up the one that holds it.
  var piece = whole, skip = step
  while skip >= piece.length or piece.breadth > 1 {
    if skip >= piece.length * piece.breadth {
      skip -= piece.length * piece.breadth
      piece = walk.pending.pop() else panic("the step is in one of the pieces")
    } else {
      piece = first_part(piece, edit walk.pending)
    }
  }

  walk.line = piece
  walk.done = skip
  walk
}

pub fn Walk.next(edit self) -> Cell? {
  if @done == @line.length {
    var piece = try @pending.pop()
    while piece.breadth > 1 { piece = first_part(piece, edit @pending) }
    @line = piece
    @done = 0
  }

  @done += 1
  @line.at(@done - 1, 0)
}

// Cuts a piece, and returns its first part. The other parts go on `pending`, the last one first.
inline fn first_part(piece: Piece, edit pending: List<Piece>) -> Piece {
  match cut(piece.length, piece.breadth) {
    :line => piece
    :sideways => piece.transposed()
    :halves(first) => {
      pending.push(piece.second_half(first))
      piece.first_half(first)
    }
    :arch(reach, thickness) => {
      pending.push(piece.last_leg(reach, thickness))
      pending.push(piece.span(reach))
      piece.first_leg(reach, thickness)
    }
  }
}
