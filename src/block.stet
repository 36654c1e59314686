// A place in a mask's grid of blocks, and the means to write one loop for both rows and columns.

pub data Block { column: Int, row: Int }
pub type Axis = horizontal | vertical

pub fn Axis.other(self) -> Axis {
  if self is :horizontal { :vertical } else { :horizontal }
}

// The block that's so far along this axis, and so far along the other one.
pub fn Axis.block(self, along: Int, across: Int) -> Block {
  match self {
    :horizontal => Block { column: along, row: across }
    :vertical => Block { column: across, row: along }
  }
}

// The neighbor to the right, or below.
pub fn Block.next(self, axis: Axis) -> Block {
  match axis {
    :horizontal => Block { column: @column + 1, row: @row }
    :vertical => Block { column: @column, row: @row + 1 }
  }
}

// The positions on an axis from `start` up to, but not including, `end`.
pub data Span { start: Int, end: Int }

pub fn Span.size(self) -> Int { @end - @start }

pub fn Span.has(self, at: Int) -> Bool { @start <= at < @end }

// Of two positions in the middle, this is the later one.
pub fn Span.middle(self) -> Int { @start + @size() / 2 }

// The first unbroken stretch of positions that pass a test.
pub fn Span.first_stretch(self, passes: fn(Int) -> Bool) -> Span? {
  var start = @start
  while start < @end and not passes(start) { start += 1 }
  if start >= @end { return none }

  var end = start + 1
  while end < @end and passes(end) { end += 1 }
  Span { start, end }
}
