// Masks for the tests to plan.
import meander { Mask }
import random

// The mask whose blocks are the bits of a number.
pub fn from_bits(columns: Int, rows: Int, bits: Int) -> Mask {
  Mask.new(columns, rows, (column, row) => (bits >> (row * columns + column)) % 2 == 1)
}

pub fn speckled(columns: Int, rows: Int, percent_included: Int, seed: u64) -> Mask {
  var rng = random.new(seed)
  Mask.new(columns, rows, (_, _) => rng.below(100) < percent_included)
}

pub type Outline = square | disc | ring | triangle | elbow | sieve | speckles

pub fn outlined(outline: Outline, side: Int) -> Mask {
  var rng = random.new(1)
  Mask.new(side, side, (column, row) => {
    distance_squared = (2 * column + 1 - side).pow(2) + (2 * row + 1 - side).pow(2)
    match outline {
      :square => true
      :disc => distance_squared <= side * side
      :ring => side * side / 4 <= distance_squared <= side * side
      :triangle => column <= row
      :elbow => column < side / 4 or row >= side - side / 4
      :sieve => column % 3 != 1 or row % 3 != 1
      :speckles => rng.below(10) != 0
    }
  })
}

// Scatters dabs of a brush that's `width` blocks wide, so that no place is narrower than that. They
// make several parts, with overlaps, slits and edges at all offsets.
pub fn dabbed(width: Int, is_round: Bool, seed: u64) -> Mask {
  var rng = random.new(seed)
  corners =
    List.filled_by(2 + rng.below(16), _ => (Int(rng.below(4 * width)), Int(rng.below(4 * width))))
  painted(width, is_round, corners)
}

// A dab of the brush for each of these top left corners.
pub fn painted(width: Int, is_round: Bool, corners: [(Int, Int)]) -> Mask {
  side = width + (corners.map(((left, top)) => max(left, top)).max() else 0)
  Mask.new(side, side, (column, row) => corners.any(((left, top)) => {
    (x, y) = (2 * (column - left) + 1 - width, 2 * (row - top) + 1 - width)
    if is_round { x * x + y * y <= width * width } else { max(x.abs(), y.abs()) < width }
  }))
}

// A rectangle of blocks, as its left, top, width and height.
pub type Bar = (Int, Int, Int, Int)

pub fn barred(bars: [Bar]) -> Mask {
  columns = bars.map(((left, _, width, _)) => left + width).max() else 0
  rows = bars.map(((_, top, _, height)) => top + height).max() else 0
  Mask.new(columns, rows, (column, row) => bars.any(((left, top, width, height)) => {
    left <= column < left + width and top <= row < top + height
  }))
}

// Scatters long strokes of a square brush that's `width` blocks wide, across and down.
pub fn stroked(width: Int, seed: u64) -> Mask {
  var rng = random.new(seed)
  barred(List.filled_by(2 + rng.below(8), _ => {
    (along, across) = (Int(rng.below(4 * width)), Int(rng.below(8 * width)))
    (length, breadth) = (width + rng.below(8 * width), width + rng.below(width))
    if rng.below(2) == 0 {
      (along, across, length, breadth)
    } else {
      (across, along, breadth, length)
    }
  }))
}
