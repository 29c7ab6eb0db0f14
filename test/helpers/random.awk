# Numbers that follow from `seed`. They're the same in every awk, which those of rand() aren't.

function uniform() { seed = seed * 16807 % 2147483647; return seed / 2147483647 }

# A small seed starts with small numbers.
function warm_up() { uniform(); uniform() }

function between(low, high) { return low + (high - low) * uniform() }

function one_of(list,  items, count) {
  count = split(list, items)
  return items[1 + int(count * uniform())] + 0
}
