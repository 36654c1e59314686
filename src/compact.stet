// Grows trees whose routes turn often and stay close to where they just were.
//
// It cuts the mask in two, grows the trees of each side, and links those in the middle of the seam.
// So a route finishes one neighborhood before it moves on, at every scale, and no trunk runs along
// an edge where the route would have to follow it in a straight line.
//
// A cut that runs along an edge shaves off a thin strip. Grown by itself, that would be just such a
// trunk. So a link goes in the middle of the mask's whole width there, on whichever side of the cut
// that is. The other side is left in short pieces, and each is linked across the cut.

part compact_seam

import ./block { Axis, Block, Span }
import ./forest { Forest, most_new_elbows }
import ./mask { Mask }

// Grows one tree for each connected part of the mask.
pub fn grow(mask: Mask) -> Forest {
  claim result.mask == mask and result.is_grown()

  var forest = Forest.new(mask)
  (columns, rows) = (Span { start: 0, end: mask.columns }, Span { start: 0, end: mask.rows })
  var crossings = List<Crossing>()
  grow_within(edit forest, :horizontal, columns, rows, edit crossings)

  // No mask is known to need this last pass. But it makes each part one tree whatever the stitches
  // have left undone, so the proof of that doesn't depend on them.
  forest.join_pairs(most_new_elbows)
  forest
}

// The area is `along` on the axis, and `across` on the other one. `crossings` is for `stitch`.
// allow(deep-input): each cut takes over a quarter off a side, which has at most 2^32 blocks.
fn grow_within(
  edit forest: Forest,
  axis: Axis,
  along: Span,
  across: Span,
  edit crossings: List<Crossing>,
) {
  proved require lies_within(forest, axis, along) and lies_within(forest, axis.other(), across)
  decreases along.size() + across.size()
  claim never panics except ["deep recursion"]
  claim terminates
  claim forest.mask == old forest.mask

  if along.size() * across.size() < 2 { return }

  // Without its empty margins, the area is cut through the middle of what's really in it.
  length = trimmed(forest, axis, along, across)
  breadth = trimmed(forest, axis.other(), across, length)
  (long_axis, long, short) = if length.size() >= breadth.size() {
    (axis, length, breadth)
  } else {
    (axis.other(), breadth, length)
  }

  if long.size() < 2 { return }

  cut = narrowest_cut(forest, long_axis, long, short)
  grow_within(edit forest, long_axis, Span { ..long, end: cut }, short, edit crossings)
  grow_within(edit forest, long_axis, Span { ..long, start: cut }, short, edit crossings)
  stitch(edit forest, Seam.before(cut, long_axis, short), long.size(), edit crossings)
}

spec fn lies_within(forest: Forest, axis: Axis, span: Span) -> Bool {
  0 <= span.start <= span.end <= forest.extent(axis)
}

// What's left of `along` without the empty lines at its ends.
fn trimmed(forest: Forest, axis: Axis, along: Span, across: Span) -> Span {
  proved require lies_within(forest, axis, along) and lies_within(forest, axis.other(), across)
  claim never panics
  claim terminates
  claim if along.start <= along.end { along.start <= result.start <= result.end <= along.end }

  var start = along.start, end = along.end
  while start < end and is_empty_line(forest, axis, start, across) { start += 1 }
  while start < end - 1 and is_empty_line(forest, axis, end - 1, across) { end -= 1 }
  Span { start, end }
}

fn is_empty_line(forest: Forest, axis: Axis, line: Int, across: Span) -> Bool {
  for at in across.start..across.end {
    if forest.has(axis.block(line, at)) { return false }
  }

  true
}

// Where the far side of a cut starts. Of the cuts in the middle third of `along`, it's the one that
// parts the fewest blocks, so it keeps clear of an edge if it can. Ties go to the nearest the
// middle.
fn narrowest_cut(forest: Forest, axis: Axis, along: Span, across: Span) -> Int {
  proved require lies_within(forest, axis, along) and lies_within(forest, axis.other(), across)
  proved require along.size() >= 2
  claim never panics
  claim terminates
  claim along.start < result < along.end

  middle = along.middle()
  if along.size() < 6 { return middle }

  var best = middle, fewest = Seam.before(middle, axis, across).pairs(forest)
  for offset in 1..=along.size() / 6 {
    for cut in [middle + offset, middle - offset] {
      pairs = Seam.before(cut, axis, across).pairs(forest)
      if pairs < fewest { (best, fewest) = (cut, pairs) }
    }
  }

  best
}
