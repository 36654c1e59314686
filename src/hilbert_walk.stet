// Goes through a rectangle's cells in order. It remembers the pieces that it hasn't reached yet, so
// it needn't cut the rectangle up again for each cell, as a lookup does.

part of hilbert

// The walk is `done` cells along `line`. The last of the `pending` pieces comes after that.
pub type Walk { line: Piece, done: Int, pending: List<Piece> }
  claim @line.length == 0 or @line.is_sound() and @line.breadth == 1
  claim 0 <= @done <= @line.length
  claim every piece in @pending { piece.is_sound() }

// The cell that the walk will give after so many others, or none if it ends before that.
pub spec fn Walk.ahead(self, count: Int) -> Cell? { upcoming(@line, @pending, @done + count) }

// The cell at a step of the route through a piece, and then through the pending ones.
spec fn upcoming(piece: Piece, pending: [Piece], step: Int) -> Cell? {
  decreases pending.size

  size = if piece.is_sound() { piece.length * piece.breadth } else { 0 }
  if 0 <= step < size { return piece.modeled_cell(step) }
  next = try pending.last()
  upcoming(next, pending[..pending.size - 1], step - size)
}

// Starts a walk at a step. It goes on to the end of the route.
pub fn Rectangle.walk_from(self, step: Int) -> Walk {
  require 0 <= step <= @size()
  claim never panics
  claim terminates
  claim every count in 0..@size() - step { result.ahead(count) == @cell_at(step + count) }

  whole = @piece()
  if step == @size() {
    return Walk { line: Piece { ..whole, length: 0 }, done: 0, pending: [] }
  }

  // Pass over each piece that ends before the step, and cut up the one that holds it.
  var piece = whole, skip = step, pending = List<Piece>()
  while skip >= piece.length or piece.breadth > 1 {
    invariant piece.is_sound() and 0 <= skip <= step
    invariant every waiting in pending { waiting.is_sound() }
    invariant every at in skip..skip + @size() - step {
      upcoming(piece, pending, at) == whole.modeled_cell(step + at - skip)
    }

    decreases (skip, effort(piece.length, piece.breadth))

    prove upcoming(piece, pending, skip) is not none
    if skip >= piece.length * piece.breadth {
      skip -= piece.length * piece.breadth
      piece = pending.pop() else panic("the step is in one of the pieces")
    } else {
      piece = first_part(piece, edit pending)
    }
  }

  Walk { line: piece, done: skip, pending }
}

pub fn Walk.next(edit self) -> Cell? {
  claim never panics
  claim terminates
  claim result == (old self).ahead(0)
  claim every count in 0..Int.max_value() { @ahead(count) == (old self).ahead(count + 1) }

  if @done == @line.length {
    var piece = try @pending.pop()
    while piece.breadth > 1 {
      invariant piece.is_sound()
      invariant every count in 0..=Int.max_value() {
        upcoming(piece, @pending, count) == (old self).ahead(count)
      }

      decreases effort(piece.length, piece.breadth)

      piece = first_part(piece, edit @pending)
    }

    @line = piece
    @done = 0
  }

  @done += 1
  @line.at(@done - 1, 0)
}

// Cuts a piece, and returns its first part. The other parts go on `pending`, the last one first.
inline fn first_part(piece: Piece, edit pending: List<Piece>) -> Piece {
  proved require piece.is_sound() and every waiting in pending { waiting.is_sound() }
  claim result.is_sound() and every waiting in pending { waiting.is_sound() }
  claim piece.breadth == 1
    or effort(result.length, result.breadth) < effort(piece.length, piece.breadth)
  claim every step in 0..=Int.max_value() {
    upcoming(result, pending, step) == upcoming(piece, old pending, step)
  } by {
    parts_come_in_order(piece, old pending, step)
  }

  proof parts_are_sound(piece)
  match cut(piece.length, piece.breadth) {
    :line => piece
    :sideways => piece.transposed()
    :halves(first) => {
      pending.push(piece.second_half(first))
      piece.first_half(first)
    }
    :arch(reach, thickness) => {
      pending.push(piece.last_leg(reach, thickness))
      pending.push(piece.span(reach))
      piece.first_leg(reach, thickness)
    }
  }
}

proof fn parts_come_in_order(piece: Piece, pending: [Piece], step: Int) {
  require piece.is_sound(), step >= 0
  claim upcoming(piece, pending, step) == match cut(piece.length, piece.breadth) {
    :line => upcoming(piece, pending, step)
    :sideways => upcoming(piece.transposed(), pending, step)
    :halves(first) => upcoming(piece.first_half(first), pending + [piece.second_half(first)], step)
    :arch(reach, thickness) => upcoming(
      piece.first_leg(reach, thickness),
      pending + [piece.last_leg(reach, thickness)] + [piece.span(reach)],
      step,
    )
  }

  parts_are_sound(piece)
  if step < piece.length * piece.breadth { parts_follow_the_model(piece, step) }
}
