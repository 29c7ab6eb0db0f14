// Narrows down some candidates by one rule at a time. A rule keeps the best, and also any that are
// too close to call, which it leaves to the next rule. They stay in their order.

// A score ties with the least if it's at most `ratio` times that, plus `margin`. The margin is for
// scores near 0, where a ratio says nothing.
//
// No tie's figures follow from a formula, so run the scripts in slow/ if you change one.
pub data Tie { ratio: F64 = 1.0, margin: F64 = 0.0 }

// Unless a rule needs another, a score has to be half as much again to be plainly worse.
pub const usual_ratio = 1.5

// The items whose score ties with the least.
pub fn keep_close<T: Copy + Owned>(items: [T], tie: Tie, score: fn(T) -> F64) -> List<T> {
  least = items.map(item => score(item)).min() else return []
  items.filter(item => score(item) <= least * tie.ratio + tie.margin)
}

pub fn keep_least<T: Copy + Owned>(items: [T], score: fn(T) -> F64) -> List<T> {
  keep_close(items, Tie {}, score)
}

// The items that are good, or all of them if none is.
pub fn prefer<T: Copy + Owned>(items: [T], is_good: fn(T) -> Bool) -> List<T> {
  keep_least(items, item => if is_good(item) { 0.0 } else { 1.0 })
}

expect keep_close([7.5, 7.0, 4.0], Tie { ratio: 1.5, margin: 1.0 }, score => score) == [7.0, 4.0]
expect keep_least([3.0, -2.0, 2.0], item => item.abs()) == [-2.0, 2.0]
expect prefer([3, 1, 2], item => item > 1) == [3, 2]
expect prefer([3, 1, 2], item => item > 3) == [3, 1, 2]
