// A Hilbert curve for rectangles of any proportions.
//
// The rectangle is cut into smaller pieces again and again, until each is a line. Every piece has
// coordinates of its own, in which it's `length` cells along x and `breadth` cells along y. The
// route enters it at (0, 0) and leaves at (length - 1, 0).
//
// Color the cells like a chessboard, and it's clear that no route can do that if the length is odd
// and the breadth is even. The cuts never make such a piece from another kind. If the whole
// rectangle is one, its last piece is crossed sideways, so that no diagonal move is needed.

part hilbert_piece, hilbert_walk, hilbert_model, hilbert_proofs

import ./cell { Cell, share_a_side }
import ./problem { Problem }

pub type Rectangle { pub readonly width: Int, pub readonly height: Int }
  where width >= 0 and height >= 0
  claim @width * @height <= Int.max_value()

pub fn Rectangle.new(width: Int, height: Int) -> Rectangle fails Problem {
  claim succeeds == (width >= 0 and height >= 0 and width * height <= Int.max_value())
  claim if succeeds { result.width == width and result.height == height }

  if width < 0 or height < 0 { fail :negative_size }
  if width.checked_mul(height) is none { fail :too_large }
  Rectangle { width, height }
}

pub fn Rectangle.size(self) -> Int { @width * @height }

// The route runs along the longer side.
fn Rectangle.is_tall(self) -> Bool { @height > @width }

// The whole rectangle, as one piece.
fn Rectangle.piece(self) -> Piece {
  whole = Piece {
    entry: Cell { x: 0, y: 0 },
    along: Direction { x: 1, y: 0 },
    across: Direction { x: 0, y: 1 },
    length: @width,
    breadth: @height,
  }

  if @is_tall() { whole.transposed() } else { whole }
}

pub fn Rectangle.cell_at(self, step: Int) -> Cell? {
  claim (result is not none) == (0 <= step < @width * @height)
  claim if result is some(cell) { @step_at(cell) == step }

  if not (0 <= step < @size()) { return none }
  @piece().cell_at(step)
}

pub fn Rectangle.step_at(self, cell: Cell) -> Int? {
  claim (result is not none) == (0 <= cell.x < @width and 0 <= cell.y < @height)

  if not (0 <= cell.x < @width and 0 <= cell.y < @height) { return none }
  if @is_tall() {
    find_step(@height, @width, cell.transposed())
  } else {
    find_step(@width, @height, cell)
  }
}

type Cut =
  | line
  // Two pieces, end to end. This holds the length of the first.
  | halves(Int)
  // Three pieces: a leg that leads away from y = 0, a span of the full length, and a leg that leads
  // back. This holds how far the legs reach along y, and how thick the first one is along x.
  | arch(Int, Int)
  // The same piece, with x and y swapped.
  | sideways

fn cut(length: Int, breadth: Int) -> Cut {
  require length >= 1 and breadth >= 1
  claim never panics

  if breadth == 1 { return :line }
  if length - breadth > breadth / 2 { return :halves(even_half(length)) }
  if length % 2 == 1 and breadth % 2 == 0 { return :sideways }

  // Only a two-by-two piece is left with a breadth of 2, and its legs are single cells.
  :arch(if breadth == 2 { 1 } else { even_half(breadth) }, length / 2)
}

// An even number that's as near as can be to half of n.
fn even_half(n: Int) -> Int { n / 2 + n / 2 % 2 }

// Follows the cuts down to the line that holds a step. The lookups loop rather than recurse, so
// that they can't run out of stack.
//
// Without `inline`, a program that walks a rectangle and never looks up a step can't be released.
inline fn Piece.cell_at(self, step: Int) -> Cell {
  proved require @is_sound() and 0 <= step < @length * @breadth
  claim never panics
  claim terminates
  claim result == @modeled_cell(step)

  var piece = self, rest = step
  loop {
    invariant piece.is_sound() and 0 <= rest < piece.length * piece.breadth
    invariant piece.modeled_cell(rest) == @modeled_cell(step)
    decreases effort(piece.length, piece.breadth)

    proof parts_are_sound(piece)
    proof parts_follow_the_model(piece, rest)
    match cut(piece.length, piece.breadth) {
      :line => return piece.at(rest, 0)
      :sideways => piece = piece.transposed()
      :halves(first) => {
        second_start = first * piece.breadth
        if rest < second_start {
          piece = piece.first_half(first)
        } else {
          (piece, rest) = (piece.second_half(first), rest - second_start)
        }
      }
      :arch(reach, thickness) => {
        span_start = reach * thickness
        span_end = span_start + piece.length * (piece.breadth - reach)
        if rest < span_start {
          piece = piece.first_leg(reach, thickness)
        } else if rest < span_end {
          (piece, rest) = (piece.span(reach), rest - span_start)
        } else {
          (piece, rest) = (piece.last_leg(reach, thickness), rest - span_end)
        }
      }
    }
  }
}

// Follows the cuts down to the line that holds a cell, and counts the cells of the parts that come
// before it.
fn find_step(whole_length: Int, whole_breadth: Int, wanted: Cell) -> Int {
  proved require is_piece(whole_length, whole_breadth)
    and is_inside(whole_length, whole_breadth, wanted)
  claim never panics
  claim terminates
  claim result == step_in_piece(whole_length, whole_breadth, wanted)

  var length = whole_length, breadth = whole_breadth, cell = wanted, passed = 0
  loop {
    invariant is_piece(length, breadth) and is_inside(length, breadth, cell)
    invariant passed >= 0 and passed + length * breadth <= Int.max_value()
    invariant passed + step_in_piece(length, breadth, cell)
      == step_in_piece(whole_length, whole_breadth, wanted)
    decreases effort(length, breadth)

    match cut(length, breadth) {
      :line => return passed + cell.x
      :sideways => (length, breadth, cell) = (breadth, length, cell.transposed())
      :halves(first) => if cell.x < first {
        length = first
      } else {
        passed += first * breadth
        (length, cell) = (length - first, Cell { x: cell.x - first, y: cell.y })
      }
      :arch(reach, thickness) => if cell.y >= reach {
        passed += reach * thickness
        (breadth, cell) = (breadth - reach, Cell { x: cell.x, y: cell.y - reach })
      } else if cell.x < thickness {
        (length, breadth, cell) = (reach, thickness, cell.transposed())
      } else {
        passed += reach * thickness + length * (breadth - reach)
        cell = Cell { x: reach - 1 - cell.y, y: length - 1 - cell.x }
        (length, breadth) = (reach, length - thickness)
      }
    }
  }
}
