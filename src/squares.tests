import random

test "equations that agree are solved, and an unknown that's in none of them is 0" (seed: u32) {
  var rng = random.new(seed)
  answer = List.filled_by(1 + rng.below(10), _ => rng.normal())
  var squares = Squares.new(answer.size + 1)
  for _ in 0..60 {
    row = List.filled_by(answer.size, _ => rng.normal())
    target = List.filled_by(row.size, i => row[i] * answer[i]).sum()
    squares.add(row + [0.0], target, 0.5 + rng.float())
  }

  found = squares.solve()
  for i, exact in answer + [0.0] { expect found[i].is_near(exact, 1e-3) }
}

test "equations that disagree count by their weights" {
  var squares = Squares.new(1)
  squares.add([1.0], 0.0, 3.0)
  squares.add([1.0], 8.0, 1.0)
  expect squares.solve()[0].is_near(2.0, 1e-3)
}
