// Picks at most `limit` items from all along a list, in order. The steps are uneven, so that they
// can't fall in with the rows of a grid, but they're the same in every run.
import random

pub fn sample<T: Copy + Owned>(items: [T], limit: Size) -> List<T> {
  require limit > 0

  if items.size <= limit { return copy items }
  picks(items.size, limit).map(at => items[at])
}

// The positions of the sample, in a list of this size.
pub fn picks(size: Size, limit: Size) -> List<Size> {
  require limit > 0

  var rng = random.new(0)
  run = max(size.ceil_div(limit), 1)
  List.filled_by(size.ceil_div(run), k => k * run + rng.below(min(run, size - k * run)))
}

expect sample([1, 2, 3], 3) == [1, 2, 3]
expect sample(List.filled_by(100, i => i), 4).map(i => i / 25) == [0, 1, 2, 3]

test "one item is drawn from each run" (items: [u8], limit: u8) {
  var rng = random.new(0)
  runs = items.chunks(max(items.size.ceil_div(Int(limit) + 1), 1))
  expect sample(items, Int(limit) + 1) == runs.map(run => run[rng.below(run.size)])
}
