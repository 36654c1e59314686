// Links the trees on the two sides of a cut.

part of compact

// Where a cut passes between `line` and the next line on `axis`. It runs along the other axis, over
// the places in `span`.
type Seam { axis: Axis, line: Int, span: Span }

fn Seam.before(cut: Int, axis: Axis, span: Span) -> Seam { Seam { axis, line: cut - 1, span } }

// The block on the near side of the seam, at a place along it.
fn Seam.block(self, at: Int) -> Block { @axis.block(@line, at) }

// Whether the blocks on both sides are in the mask. The place may be beyond the seam's ends.
fn Seam.has_pair(self, forest: Forest, at: Int) -> Bool { forest.has_pair(@block(at), @axis) }

// At how many places its two sides touch.
fn Seam.pairs(self, forest: Forest) -> Int {
  var count = 0
  for at in @span.start..@span.end { count += Int(@has_pair(forest, at)) }

  count
}

// A place for a link, and how far it is from the middle of its seam, in half blocks. Sorting a list
// of bare places would make the proofs rest on library code that isn't proved.
type Crossing { at: Int, offset: Int }

fn Seam.crossing(self, at: Int) -> Crossing {
  Crossing { at, offset: (2 * at + 1 - @span.start - @span.end).abs() }
}

// Joins the trees on the two sides of a seam, in an area of this length. Each stretch where two
// trees touch offers a link in the middle of its whole width, if that's on the stretch. The links
// nearest the middle of the seam are made first, and one that would close a cycle is left out.
//
// There's a seam for nearly every block. So this is inline, and it reuses the list `crossings`,
// which holds nothing of use between calls.
inline fn stitch(edit forest: Forest, seam: Seam, length: Int, edit crossings: List<Crossing>) {
  proved require seam.lies_in(forest)
  claim never panics
  claim terminates
  claim forest.mask == old forest.mask

  crossings.clear()
  var from = seam.span.start
  while next_stretch(edit forest, seam, from) is some(stretch) {
    invariant every crossing in crossings { seam.can_link(forest.mask, crossing.at) }
    decreases seam.span.end - from

    from = stretch.end
    width = whole_width(forest, seam, stretch, length)
    if not stretch.has(width.middle()) { continue }
    crossings.push(seam.crossing(best_place(forest, seam, stretch, width)))
  }

  if crossings.size > 1 { crossings.sort_by(crossing => crossing.offset) }
  for crossing in crossings {
    prove seam.can_link((old forest).mask, crossing.at)
    forest.join(seam.block(crossing.at), seam.axis)
  }
}

// The first unbroken stretch of a seam, from a place on, where the same two trees touch. One link
// there is enough.
fn next_stretch(edit forest: Forest, seam: Seam, from: Int) -> Span? {
  proved require seam.lies_in(forest) and seam.span.start <= from <= seam.span.end
  claim forest.mask == old forest.mask
  claim if result is some(stretch) {
    from <= stretch.start < stretch.end <= seam.span.end
      and every at in stretch.start..stretch.end { seam.can_link(forest.mask, at) }
  }

  var start = from
  while start < seam.span.end and not seam.has_pair(forest, start) { start += 1 }
  if start >= seam.span.end { return none }

  var end = start + 1
  while end < seam.span.end and seam.has_pair(forest, end) {
    invariant forest.mask == old forest.mask and start < end <= seam.span.end
    invariant every at in start..end { seam.can_link(forest.mask, at) }

    prove seam.can_link(forest.mask, end - 1) and seam.can_link(forest.mask, end)
    last = seam.block(end - 1)
    if not forest.are_joined(last, seam.axis.other()) { break }
    if not forest.are_joined(last.next(seam.axis), seam.axis.other()) { break }
    end += 1
  }

  Span { start, end }
}

// If a stretch crosses a thin strip between an edge of the mask and an earlier cut, this extends it
// over the ground beyond that cut. It stops once the middle is out of the stretch.
fn whole_width(forest: Forest, seam: Seam, stretch: Span, length: Int) -> Span {
  proved require seam.lies_in(forest) and lies_within(forest, seam.axis.other(), stretch)
  claim never panics
  claim terminates
  claim stretch.start - stretch.size() - 1 <= result.start <= stretch.start
  claim stretch.end <= result.end <= stretch.end + stretch.size() + 1

  if 2 * stretch.size() > length { return stretch }

  var start = stretch.start, end = stretch.end
  if start == seam.span.start and not seam.has_pair(forest, end) {
    limit = start - stretch.size() - 1
    while start > limit and seam.has_pair(forest, start - 1) { start -= 1 }
  } else if end == seam.span.end and not seam.has_pair(forest, start - 1) {
    limit = end + stretch.size() + 1
    while end < limit and seam.has_pair(forest, end) { end += 1 }
  }

  Span { start, end }
}

// The middle of a width. If that has two places in the stretch, it's the one where a link makes
// more turns.
fn best_place(forest: Forest, seam: Seam, stretch: Span, width: Span) -> Int {
  proved require lies_within(forest, seam.axis.other(), stretch)
  proved require stretch.has(width.middle())
  proved require every at in stretch.start..stretch.end { seam.can_link(forest.mask, at) }
  claim stretch.start <= result < stretch.end

  at = width.middle()
  if width.size() % 2 == 1 or at == stretch.start { return at }

  prove seam.can_link(forest.mask, at) and seam.can_link(forest.mask, at - 1)
  gain =
    forest.new_elbows(seam.block(at), seam.axis) - forest.new_elbows(seam.block(at - 1), seam.axis)

  // Ties go to alternate sides, or the links in a narrow strip would all lie along one edge.
  if gain > 0 or gain == 0 and seam.line % 2 == 0 { at } else { at - 1 }
}

spec fn Seam.lies_in(self, forest: Forest) -> Bool {
  0 <= @line < forest.extent(@axis) and lies_within(forest, @axis.other(), @span)
}

// Whether the blocks on both sides of the seam are in the mask, at one place along it.
spec fn Seam.can_link(self, mask: Mask, at: Int) -> Bool {
  opaque
  0 <= @line < 1 << 32 and 0 <= at < 1 << 32 and match @axis {
    :horizontal => mask.has_block(@line, at) and mask.has_block(@line + 1, at)
    :vertical => mask.has_block(at, @line) and mask.has_block(at, @line + 1)
  }
}
