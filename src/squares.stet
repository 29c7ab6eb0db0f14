// Least squares in any number of unknowns, which should all have about the same scale.

// Relative to the equations' weight, how hard each unknown is held at 0.
const damping = 1e-6

// The normal equations. Each line ends with its target.
pub type Squares { lines: List<List<F64>>, weight: F64 = 0.0 }

pub fn Squares.new(unknowns: Size) -> Squares {
  Squares { lines: List.filled(unknowns, List.filled(unknowns + 1, 0.0)) }
}

// Asks that the dot product of `row` and the unknowns be `target`.
pub fn Squares.add(edit self, row: [F64], target: F64, weight: F64) {
  require row.size == @lines.size

  for i, edit line in @lines {
    if row[i] == 0.0 { continue }
    for j, entry in row { line[j] += weight * row[i] * entry }
    line[row.size] += weight * row[i] * target
  }

  @weight += weight
}

// The answer is 0 in any direction that the equations don't decide.
pub fn Squares.solve(self) -> List<F64> {
  var lines = copy @lines
  for i, edit line in lines { line[i] += damping * (@weight + 1.0) }
  for i in 0..lines.size {
    pivot = lines[i].map(entry => entry / lines[i][i])
    for edit line in lines {
      factor = line[i]
      for j, entry in pivot { line[j] -= factor * entry }
    }

    lines[i] = pivot
  }

  lines.map(line => line[lines.size])
}
