// What large.stet and large_jobs.stet share. It has no main, so it isn't run as a script.
import meander { Mask }

// The scripts' one argument: the side of their shapes, in blocks.
pub fn side_in_blocks() -> Int {
  [given] = Env.args() else return 1000
  given.to_int() else panic("the side isn't a number")
}

// Does some work, and returns its result and how long it took.
pub fn timed<T: Owned, E>(work: fn() -> T fails E) -> (T, Duration) fails E {
  start = Clock.monotonic()
  result = work()
  (result, Clock.monotonic() - start)
}

pub fn square(side: Int) -> Mask { Mask.new(side, side, (_, _) => true) }

// Each block is a part by itself.
pub fn chessboard(side: Int) -> Mask {
  Mask.new(side, side, (column, row) => (column + row) % 2 == 0)
}

// Each part is an L, with the smaller ones inside its corner.
pub fn nested_corners(side: Int) -> Mask {
  Mask.new(side, side, (column, row) => max(column, row) % 2 == 0)
}
