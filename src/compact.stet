// Grows trees whose routes turn often and stay close to where they just were.
//
// It cuts the mask in half, grows the trees of each half, and links those near the middle of the
// seam. So a route finishes one neighborhood before it moves on, at every scale, and no trunk runs
// along an edge where the route would have to follow it in a straight line.

import ./block { Axis, Span }
import ./forest { Forest }
import ./mask { Mask }

// Grows one tree for each connected part of the mask.
pub fn grow(mask: Mask) -> Forest {
  claim result.mask == mask

  var forest = Forest.new(mask)
  (columns, rows) = (Span { start: 0, end: mask.columns }, Span { start: 0, end: mask.rows })
  grow_within(edit forest, :horizontal, columns, rows)
  forest
}

// The area is `along` on the axis, and `across` on the other one.
// allow(deep-input): each cut halves a side, and a side has at most 2^32 blocks.
fn grow_within(edit forest: Forest, axis: Axis, along: Span, across: Span) {
  require along.start <= along.end and across.start <= across.end
  decreases (along.size() + across.size(), 1)
  claim terminates
  claim forest.mask == old forest.mask

  if along.size() * across.size() < 2 { return }

  // Without its empty margins, the area is cut through the middle of what's really in it.
  length = trimmed(forest, axis, along, across)
  breadth = trimmed(forest, axis.other(), across, length)
  if length.size() >= breadth.size() {
    grow_halves(edit forest, axis, length, breadth)
  } else {
    grow_halves(edit forest, axis.other(), breadth, length)
  }
}

fn grow_halves(edit forest: Forest, axis: Axis, along: Span, across: Span) {
  require along.start <= along.end and across.start <= across.end
  decreases (along.size() + across.size(), 0)
  claim forest.mask == old forest.mask

  if along.size() < 2 { return }

  middle = along.start + along.size() / 2
  grow_within(edit forest, axis, Span { ..along, end: middle }, across)
  grow_within(edit forest, axis, Span { ..along, start: middle }, across)
  stitch(edit forest, axis, middle - 1, across)
}

// What's left of `along` without the empty lines at its ends.
fn trimmed(forest: Forest, axis: Axis, along: Span, across: Span) -> Span {
  claim if along.start <= along.end { along.start <= result.start <= result.end <= along.end }

  var start = along.start, end = along.end
  while start < end and is_empty_line(forest, axis, start, across) { start += 1 }
  while start < end and is_empty_line(forest, axis, end - 1, across) { end -= 1 }
  Span { start, end }
}

fn is_empty_line(forest: Forest, axis: Axis, line: Int, across: Span) -> Bool {
  for at in across.start..across.end {
    if forest.has(axis.block(line, at)) { return false }
  }

  true
}

// Joins the trees on the two sides of the seam that follows `line`. Where the sides touch for an
// unbroken stretch, each is one tree already, so it's enough to try one link there.
fn stitch(edit forest: Forest, axis: Axis, line: Int, seam: Span) {
  var crossings = List<Int>(), rest = seam
  while rest.first_stretch(at => forest.has_pair(axis.block(line, at), axis)) is some(stretch) {
    crossings.push(best_crossing(forest, axis, line, stretch))
    rest.start = stretch.end
  }

  crossings.sort_by(at => offset_from_middle(seam, at))
  for at in crossings { forest.join(axis.block(line, at), axis) }
}

// Of the few places in the middle of a stretch, the one where a link makes the most turns.
fn best_crossing(forest: Forest, axis: Axis, line: Int, stretch: Span) -> Int {
  margin = max(stretch.size() - 3, 0) / 2
  var best = stretch.start + margin
  for at in best + 1..stretch.end - margin {
    if merit(forest, axis, line, stretch, at) > merit(forest, axis, line, stretch, best) {
      best = at
    }
  }

  best
}

fn merit(forest: Forest, axis: Axis, line: Int, stretch: Span, at: Int) -> (Int, Int, Int) {
  // Ties go to alternate sides, or the links in a narrow strip would all lie along one edge.
  side = if line % 2 == 0 { at } else { -at }
  (forest.new_elbows(axis.block(line, at), axis), -offset_from_middle(stretch, at), side)
}

// The distance is in half blocks.
fn offset_from_middle(span: Span, at: Int) -> Int { (2 * at + 1 - span.start - span.end).abs() }
