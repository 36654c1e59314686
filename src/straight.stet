// Grows trees whose routes have long straight runs and few turns.
//
// It covers the mask with straight strips of blocks, the longest first, and then links the strips
// where that makes the fewest elbows. That's a good answer, but not always the best there is.

import ./block { Axis, Span }
import ./compact
import ./forest { Forest, most_new_elbows }
import ./mask { Mask }

// Grows one tree for each connected part of the mask.
pub fn grow(mask: Mask) -> Forest {
  claim result.mask == mask and result.is_grown()

  // Starting from the compact trees means that no part ends up with more turns than they have.
  var best = compact.grow(mask)
  for preferred in Axis.all {
    var forest = Forest.new(mask)
    lay_strips(edit forest, preferred)
    join_strips(edit forest)
    best.adopt_straighter_trees(forest)
  }

  best
}

// Each round halves the length that a strip needs, and offers the preferred axis its strips first.
fn lay_strips(edit forest: Forest, preferred: Axis) {
  var shortest = 1
  while 2 * shortest <= max(forest.mask.columns, forest.mask.rows) { shortest *= 2 }
  while shortest >= 2 {
    lay_strips_along(edit forest, preferred, shortest)
    lay_strips_along(edit forest, preferred.other(), shortest)
    shortest /= 2
  }
}

// Makes a strip of each stretch of unlinked blocks that's long enough.
fn lay_strips_along(edit forest: Forest, axis: Axis, shortest: Int) {
  claim forest.mask == old forest.mask

  // There may be billions of lines, even if they have no blocks.
  if forest.extent(axis) < shortest { return }

  for line in 0..forest.extent(axis.other()) {
    var rest = Span { start: 0, end: forest.extent(axis) }
    while rest.size() >= shortest {
      strip = rest.first_stretch(at => forest.has_unlinked(axis.block(at, line))) else break
      rest.start = strip.end
      if strip.size() < shortest { continue }
      prove every at in strip.start..strip.end { has_at(forest.mask, axis, at, line) }

      for at in strip.start..strip.end - 1 {
        prove has_at(forest.mask, axis, at, line) and has_at(forest.mask, axis, at + 1, line)
        forest.join(axis.block(at, line), axis)
      }
    }
  }
}

spec fn has_at(mask: Mask, axis: Axis, along: Int, across: Int) -> Bool {
  opaque
  if axis is :horizontal { mask.has_block(along, across) } else { mask.has_block(across, along) }
}

// The last round allows any link, so it leaves each part as one tree.
fn join_strips(edit forest: Forest) {
  claim forest.mask == old forest.mask and forest.is_grown()

  for allowed_elbows in 0..=most_new_elbows { forest.join_pairs(allowed_elbows) }
}
