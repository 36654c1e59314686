// Grows trees whose routes turn often and stay close to where they just were.
//
// It cuts the mask in two, grows the trees of each side, and links those in the middle of the seam.
// So a route finishes one neighborhood before it moves on, at every scale, and no trunk runs along
// an edge where the route would have to follow it in a straight line.
//
// A cut that runs along an edge shaves off a thin strip. Grown by itself, that would be just such a
// trunk. So a link goes in the middle of the mask's whole width there, on whichever side of the cut
// that is. The other side is left in short pieces, and each is linked across the cut.

import ./block { Axis, Span }
import ./forest { Forest, most_new_elbows }
import ./mask { Mask }

// Grows one tree for each connected part of the mask.
pub fn grow(mask: Mask) -> Forest {
  claim result.mask == mask and result.is_grown()

  var forest = Forest.new(mask)
  (columns, rows) = (Span { start: 0, end: mask.columns }, Span { start: 0, end: mask.rows })
  grow_within(edit forest, :horizontal, columns, rows)

  // No mask is known to need this last pass. But it makes each part one tree whatever the stitches
  // have left undone, so the proof of that doesn't depend on them.
  forest.join_pairs(most_new_elbows)
  forest
}

// The area is `along` on the axis, and `across` on the other one.
// allow(deep-input): each cut takes over a quarter off a side, which has at most 2^32 blocks.
fn grow_within(edit forest: Forest, axis: Axis, along: Span, across: Span) {
  proved require lies_within(forest, axis, along) and lies_within(forest, axis.other(), across)
  decreases along.size() + across.size()
  claim never panics except ["deep recursion"]
  claim terminates
  claim forest.mask == old forest.mask

  if along.size() * across.size() < 2 { return }

  // Without its empty margins, the area is cut through the middle of what's really in it.
  length = trimmed(forest, axis, along, across)
  breadth = trimmed(forest, axis.other(), across, length)
  (long_axis, long, short) = if length.size() >= breadth.size() {
    (axis, length, breadth)
  } else {
    (axis.other(), breadth, length)
  }

  if long.size() < 2 { return }

  cut = narrowest_cut(forest, long_axis, long, short)
  grow_within(edit forest, long_axis, Span { ..long, end: cut }, short)
  grow_within(edit forest, long_axis, Span { ..long, start: cut }, short)
  stitch(edit forest, long_axis, cut - 1, short, long.size())
}

spec fn lies_within(forest: Forest, axis: Axis, span: Span) -> Bool {
  0 <= span.start <= span.end <= forest.extent(axis)
}

// Whether the blocks on both sides of a seam are in the mask, at one place along it.
spec fn is_crossable(mask: Mask, axis: Axis, line: Int, at: Int) -> Bool {
  opaque
  0 <= line < 1 << 32 and 0 <= at < 1 << 32 and match axis {
    :horizontal => mask.has_block(line, at) and mask.has_block(line + 1, at)
    :vertical => mask.has_block(at, line) and mask.has_block(at, line + 1)
  }
}

// What's left of `along` without the empty lines at its ends.
fn trimmed(forest: Forest, axis: Axis, along: Span, across: Span) -> Span {
  proved require lies_within(forest, axis, along) and lies_within(forest, axis.other(), across)
  claim never panics
  claim terminates
  claim if along.start <= along.end { along.start <= result.start <= result.end <= along.end }

  var start = along.start, end = along.end
  while start < end and is_empty_line(forest, axis, start, across) { start += 1 }
  while start < end and is_empty_line(forest, axis, end - 1, across) { end -= 1 }
  Span { start, end }
}

fn is_empty_line(forest: Forest, axis: Axis, line: Int, across: Span) -> Bool {
  for at in across.start..across.end {
    if forest.has(axis.block(line, at)) { return false }
  }

  true
}

// Where the far side of a cut starts. Of the cuts in the middle third of `along`, it's the one that
// parts the fewest blocks, so it keeps clear of an edge if it can. Ties go to the nearest the
// middle.
fn narrowest_cut(forest: Forest, axis: Axis, along: Span, across: Span) -> Int {
  proved require lies_within(forest, axis, along) and lies_within(forest, axis.other(), across)
  proved require along.size() >= 2
  claim never panics
  claim terminates
  claim along.start < result < along.end

  middle = along.middle()
  if along.size() < 6 { return middle }

  var best = middle, fewest = pairs_across(forest, axis, middle - 1, across)
  for offset in 1..=along.size() / 6 {
    for cut in [middle + offset, middle - offset] {
      pairs = pairs_across(forest, axis, cut - 1, across)
      if pairs < fewest { (best, fewest) = (cut, pairs) }
    }
  }

  best
}

// At how many places along a seam its two sides touch.
fn pairs_across(forest: Forest, axis: Axis, line: Int, seam: Span) -> Int {
  var count = 0
  for at in seam.start..seam.end { count += Int(forest.has_pair(axis.block(line, at), axis)) }

  count
}

// A place for a link, and how far it is from the middle of its seam.
type Crossing { at: Int, offset: Int }

// Joins the trees on the two sides of the seam that follows `line`, in an area of this length.
fn stitch(edit forest: Forest, axis: Axis, line: Int, seam: Span, length: Int) {
  proved require 0 <= line < forest.extent(axis) and lies_within(forest, axis.other(), seam)
  claim never panics
  claim terminates
  claim forest.mask == old forest.mask

  // About half of all seams lie between just two blocks, and have just one place for a link.
  if length == 2 and seam.size() == 1 {
    block = axis.block(line, seam.start)
    if not forest.has_pair(block, axis) { return }
    width = whole_width(forest, axis, line, seam, seam, length)
    if seam.has(width.middle()) { forest.join(block, axis) }
    return
  }

  var crossings = List<Crossing>(), rest = seam
  while next_stretch(edit forest, axis, line, rest) is some(stretch) {
    invariant every crossing in crossings { is_crossable(forest.mask, axis, line, crossing.at) }
    decreases rest.end - rest.start

    rest.start = stretch.end
    width = whole_width(forest, axis, line, seam, stretch, length)
    if not stretch.has(width.middle()) { continue }
    at = best_crossing(forest, axis, line, stretch, width)

    // Most of the others are one stretch, which needs no list.
    if stretch == seam {
      prove is_crossable(forest.mask, axis, line, at)
      forest.join(axis.block(line, at), axis)
      return
    }

    crossings.push(Crossing { at, offset: offset_from_middle(seam, at) })
  }

  crossings.sort_by(crossing => crossing.offset)
  for crossing in crossings {
    prove is_crossable((old forest).mask, axis, line, crossing.at)
    forest.join(axis.block(line, crossing.at), axis)
  }
}

// The first unbroken stretch of a seam where the same two trees touch. One link there is enough.
fn next_stretch(edit forest: Forest, axis: Axis, line: Int, seam: Span) -> Span? {
  proved require 0 <= line < forest.extent(axis) and lies_within(forest, axis.other(), seam)
  claim forest.mask == old forest.mask
  claim if result is some(stretch) {
    seam.start <= stretch.start < stretch.end <= seam.end
      and every at in stretch.start..stretch.end { is_crossable(forest.mask, axis, line, at) }
  }

  var start = seam.start
  while start < seam.end and not forest.has_pair(axis.block(line, start), axis) { start += 1 }
  if start >= seam.end { return none }

  var end = start + 1
  while end < seam.end and forest.has_pair(axis.block(line, end), axis) {
    invariant forest.mask == old forest.mask and start < end <= seam.end
    invariant every at in start..end { is_crossable(forest.mask, axis, line, at) }

    prove is_crossable(forest.mask, axis, line, end - 1)
      and is_crossable(forest.mask, axis, line, end)
    last = axis.block(line, end - 1)
    if not forest.are_joined(last, axis.other()) { break }
    if not forest.are_joined(last.next(axis), axis.other()) { break }
    end += 1
  }

  Span { start, end }
}

// If a stretch crosses a thin strip between an edge of the mask and an earlier cut, this extends it
// over the ground beyond that cut. It stops once the middle is out of the stretch.
fn whole_width(
  forest: Forest,
  axis: Axis,
  line: Int,
  seam: Span,
  stretch: Span,
  length: Int,
) -> Span {
  proved require 0 <= line < forest.extent(axis) and lies_within(forest, axis.other(), stretch)
  claim never panics
  claim terminates
  claim stretch.start - stretch.size() - 1 <= result.start <= stretch.start
  claim stretch.end <= result.end <= stretch.end + stretch.size() + 1

  if 2 * stretch.size() > length { return stretch }

  var start = stretch.start, end = stretch.end
  if start == seam.start and not forest.has_pair(axis.block(line, end), axis) {
    limit = start - stretch.size() - 1
    while start > limit and forest.has_pair(axis.block(line, start - 1), axis) { start -= 1 }
  } else if end == seam.end and not forest.has_pair(axis.block(line, start - 1), axis) {
    limit = end + stretch.size() + 1
    while end < limit and forest.has_pair(axis.block(line, end), axis) { end += 1 }
  }

  Span { start, end }
}

// The middle of a width. If that has two places in the stretch, it's the one where a link makes
// more turns.
fn best_crossing(forest: Forest, axis: Axis, line: Int, stretch: Span, width: Span) -> Int {
  proved require lies_within(forest, axis.other(), stretch)
  proved require stretch.has(width.middle())
  proved require every at in stretch.start..stretch.end {
    is_crossable(forest.mask, axis, line, at)
  }

  claim stretch.start <= result < stretch.end

  at = width.middle()
  if width.size() % 2 == 1 or at == stretch.start { return at }

  prove is_crossable(forest.mask, axis, line, at) and is_crossable(forest.mask, axis, line, at - 1)
  gain = forest.new_elbows(axis.block(line, at), axis)
    - forest.new_elbows(axis.block(line, at - 1), axis)

  // Ties go to alternate sides, or the links in a narrow strip would all lie along one edge.
  if gain > 0 or gain == 0 and line % 2 == 0 { at } else { at - 1 }
}

// The distance is in half blocks.
fn offset_from_middle(span: Span, at: Int) -> Int { (2 * at + 1 - span.start - span.end).abs() }
