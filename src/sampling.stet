// Picks at most `limit` items from all along a list, in order. The steps are uneven, so that they
// can't fall in with the rows of a grid, but they're the same in every run.
import random

pub fn sample<T: Copy + Owned>(items: [T], limit: Size) -> List<T> {
  require limit > 0

  var rng = random.new(0)
  items.chunks(max(items.size.ceil_div(limit), 1)).map(run => run[rng.below(run.size)])
}

expect sample([1, 2, 3], 3) == [1, 2, 3]
expect sample(List.filled_by(100, i => i), 4).map(i => i / 25) == [0, 1, 2, 3]
