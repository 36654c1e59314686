// A Hilbert curve for rectangles of any proportions.
//
// The rectangle is cut into smaller pieces again and again, until each is a line. Every piece has
// coordinates of its own, in which it's `length` cells along x and `breadth` cells along y. The
// route enters it at (0, 0) and leaves at (length - 1, 0).
//
// Color the cells like a chessboard, and it's clear that no route can do that if the length is odd
// and the breadth is even. The cuts never make such a piece from another kind. If the whole
// rectangle is one, its last piece is crossed sideways, so that no diagonal move is needed.

part hilbert_walk, hilbert_proofs

import ./cell { Cell, share_a_side }
import ./problem { Problem }

pub type Rectangle { pub readonly width: Int, pub readonly height: Int }
  where width >= 0 and height >= 0
  claim @width * @height <= Int.max_value()

pub fn Rectangle.new(width: Int, height: Int) -> Rectangle fails Problem {
  claim succeeds == (width >= 0 and height >= 0 and width * height <= Int.max_value())
  claim if succeeds { result.width == width and result.height == height }

  if width < 0 or height < 0 { fail :negative_size }
  if width.checked_mul(height) is none { fail :too_large }
  Rectangle { width, height }
}

pub fn Rectangle.size(self) -> Int { @width * @height }

// The route runs along the longer side.
fn Rectangle.is_tall(self) -> Bool { @height > @width }

pub fn Rectangle.cell_at(self, step: Int) -> Cell? {
  claim (result is not none) == (0 <= step < @width * @height)
  claim if result is some(cell) { @step_at(cell) == step }

  if not (0 <= step < @size()) { return none }
  if @is_tall() {
    cell_in_piece(@height, @width, step).transposed()
  } else {
    cell_in_piece(@width, @height, step)
  }
}

pub fn Rectangle.step_at(self, cell: Cell) -> Int? {
  claim (result is not none) == (0 <= cell.x < @width and 0 <= cell.y < @height)

  if not (0 <= cell.x < @width and 0 <= cell.y < @height) { return none }
  if @is_tall() {
    step_in_piece(@height, @width, cell.transposed())
  } else {
    step_in_piece(@width, @height, cell)
  }
}

type Cut =
  | line
  // Two pieces, end to end. This holds the length of the first.
  | halves(Int)
  // Three pieces: a leg that leads away from y = 0, a span of the full length, and a leg that leads
  // back. This holds how far the legs reach along y, and how thick the first one is along x.
  | arch(Int, Int)
  // The same piece, with x and y swapped.
  | sideways

fn cut(length: Int, breadth: Int) -> Cut {
  if breadth == 1 { return :line }
  if length - breadth > breadth / 2 { return :halves(even_half(length)) }
  if length % 2 == 1 and breadth % 2 == 0 { return :sideways }

  // Only a two-by-two piece is left with a breadth of 2, and its legs are single cells.
  :arch(if breadth == 2 { 1 } else { even_half(breadth) }, length / 2)
}

// An even number that's as near as can be to half of n.
fn even_half(n: Int) -> Int { n / 2 + n / 2 % 2 }

// allow(deep-input): a cut about halves a piece, so even the largest needs fewer than 100.
fn cell_in_piece(length: Int, breadth: Int, step: Int) -> Cell {
  proved require is_piece(length, breadth) and 0 <= step < length * breadth
  decreases effort(length, breadth)
  claim terminates
  claim is_inside(length, breadth, result)
  claim step_in_piece(length, breadth, result) == step

  match cut(length, breadth) {
    :line => Cell { x: step, y: 0 }
    :sideways => cell_in_piece(breadth, length, step).transposed()
    :halves(first) => {
      second_start = first * breadth
      if step < second_start { return cell_in_piece(first, breadth, step) }
      cell = cell_in_piece(length - first, breadth, step - second_start)
      Cell { x: first + cell.x, y: cell.y }
    }
    :arch(reach, thickness) => {
      span_start = reach * thickness
      if step < span_start { return cell_in_piece(reach, thickness, step).transposed() }

      span_end = span_start + length * (breadth - reach)
      if step < span_end {
        cell = cell_in_piece(length, breadth - reach, step - span_start)
        return Cell { x: cell.x, y: reach + cell.y }
      }

      cell = cell_in_piece(reach, length - thickness, step - span_end)
      Cell { x: length - 1 - cell.y, y: reach - 1 - cell.x }
    }
  }
}

// allow(deep-input): a cut about halves a piece, so even the largest needs fewer than 100.
fn step_in_piece(length: Int, breadth: Int, cell: Cell) -> Int {
  proved require is_piece(length, breadth) and is_inside(length, breadth, cell)
  decreases effort(length, breadth)
  claim terminates
  claim 0 <= result < length * breadth

  match cut(length, breadth) {
    :line => cell.x
    :sideways => step_in_piece(breadth, length, cell.transposed())
    :halves(first) => {
      if cell.x < first { return step_in_piece(first, breadth, cell) }
      in_second = Cell { x: cell.x - first, y: cell.y }
      first * breadth + step_in_piece(length - first, breadth, in_second)
    }
    :arch(reach, thickness) => {
      span_start = reach * thickness
      if cell.y >= reach {
        in_span = Cell { x: cell.x, y: cell.y - reach }
        return span_start + step_in_piece(length, breadth - reach, in_span)
      }

      if cell.x < thickness { return step_in_piece(reach, thickness, cell.transposed()) }

      span_end = span_start + length * (breadth - reach)
      in_last_leg = Cell { x: reach - 1 - cell.y, y: length - 1 - cell.x }
      span_end + step_in_piece(reach, length - thickness, in_last_leg)
    }
  }
}
