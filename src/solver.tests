import random

fn equations(rows: [(Six, F64)]) -> Equations {
  var all = Equations.new()
  for (row, target) in rows { all.add(row, target, 1.0) }
  all
}

fn is_close(a: Six, b: Six) -> Bool {
  List.filled_by(6, i => (a[i] - b[i]).abs()).all(gap => gap < 1e-9)
}

test "the modes of a matrix are at right angles, and it only scales them" (rows: [[i8; 6]]) {
  matrix = equations(rows.map(row => (six_by(k => F64(row[k]) / 128.0), 0.0))).matrix
  modes = modes_of(matrix)
  for i, mode in modes {
    scaled = six_by(k => mode.vector[k] * mode.value)
    expect is_close(six_by(k => dot(matrix[k], mode.vector)), scaled)
    for j, other in modes {
      expect (dot(mode.vector, other.vector) - F64(Int(i == j))).abs() < 1e-12
    }
  }
}

test "equations that agree are solved, however they're shared out" (seed: u32, in_first: u8) {
  var rng = random.new(seed)
  answer = six_by(_ => rng.normal())
  rows = List.filled_by(30, _ => {
    row = six_by(_ => rng.normal())
    (row, dot(row, answer))
  })

  split = Int(in_first) % 10
  expect is_close(solve(equations(rows[..split]), 1e-3, equations(rows[split..])), answer)
}

test "the second equations can't move what the first decide, and what's undecided stays 0" {
  first = equations([([1.0, 0.0, 0.0, 0.0, 0.0, 0.0], 4.0), ([1.0, 0.0, 0.0, 0.0, 0.0, 0.0], 6.0)])
  second =
    equations([([1.0, 0.0, 0.0, 0.0, 0.0, 0.0], 900.0), ([1.0, 1.0, 0.0, 0.0, 0.0, 0.0], 7.0)])
  expect first.rank(1e-3) == 1
  expect is_close(solve(first, 1e-3, second), [5.0, 2.0, 0.0, 0.0, 0.0, 0.0])
  expect solve(Equations.new(), 1e-3, Equations.new()) == [0.0; 6]
}

test "a side that's too short to count changes no hypotenuse" (seed: u32) {
  var rng = random.new(seed)
  for power in -310..310 {
    side = rng.normal() * F64(10.0).powi(power)
    expect hypot_with_one(side) == side.hypot(1.0)
  }
}
