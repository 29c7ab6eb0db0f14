// Least squares in six unknowns, where some combinations of them may be left undecided.
part sums

import ./lanes { Floats, Lane, Packet, width }
import ./units { Vector }

pub type Six = [F64; 6]

// A direction that a symmetric matrix only scales, and the amount that it scales it by.
pub data Mode<n> { vector: [F64; n], value: F64 }

// The eigenvectors of a symmetric matrix by Jacobi's method, from the smallest value up.
pub fn modes_of<n>(symmetric: [[F64; n]; n]) -> List<Mode<n>> {
  var matrix = symmetric, basis = [[0.0; n]; n]
  for i in 0..n { basis[i][i] = 1.0 }

  // Each sweep about doubles the number of right digits, so this many reach a float's limit.
  for _ in 0..12 {
    for p in 0..n {
      for q in p + 1..n {
        if matrix[p][q] == 0.0 { continue }
        ratio = (matrix[q][q] - matrix[p][p]) / (2.0 * matrix[p][q])
        tangent = F64(1.0).copysign(ratio) / (ratio.abs() + hypot_with_one(ratio))
        cosine = 1.0 / hypot_with_one(tangent)
        sine = tangent * cosine
        for k in 0..n {
          (matrix[k][p], matrix[k][q]) = turn(matrix[k][p], matrix[k][q], cosine, sine)
        }

        for k in 0..n {
          (matrix[p][k], matrix[q][k]) = turn(matrix[p][k], matrix[q][k], cosine, sine)
          (basis[p][k], basis[q][k]) = turn(basis[p][k], basis[q][k], cosine, sine)
        }

        (matrix[p][q], matrix[q][p]) = (0.0, 0.0)
      }
    }
  }

  List
    .filled_by(n, i => Mode { vector: basis[i], value: matrix[i][i] })
    .sorted_by(mode => mode.value)
}

// After the first few sweeps, one side is nearly always too short to count.
fn hypot_with_one(side: F64) -> F64 {
  if side.abs() > 1e9 { side.abs() } else if side.abs() < 1e-9 { 1.0 } else { side.hypot(1.0) }
}

fn turn(a: F64, b: F64, cosine: F64, sine: F64) -> (F64, F64) {
  (cosine * a - sine * b, sine * a + cosine * b)
}

fn six_by(item: fn(Size) -> F64) -> Six { [item(0), item(1), item(2), item(3), item(4), item(5)] }

pub fn dot(a: Six, b: Six) -> F64 {
  var total = 0.0
  for i in 0..6 { total += a[i] * b[i] }
  total
}

inline fn add_scaled(edit total: Six, part: Six, scale: F64) {
  for i in 0..6 { total[i] += part[i] * scale }
}

// Weighted equations of the form `dot(row, x) == target`, added up into their normal equations.
pub type Equations {
  matrix: [Six; 6] = [[0.0; 6]; 6],
  targets: Six = [0.0; 6],
  pub readonly weight: F64 = 0.0,
}

pub Equations is Equal

pub fn Equations.new() -> Equations { Equations {} }

pub inline fn Equations.add(edit self, row: Six, target: F64, weight: F64) {
  for i in 0..6 { add_scaled(edit @matrix[i], row, weight * row[i]) }
  add_scaled(edit @targets, row, weight * target)
  @weight += weight
}

// Adds all of `other`'s equations, with their weights multiplied by `scale`.
pub fn Equations.merge(edit self, other: Equations, scale: F64 = 1.0) {
  for i in 0..6 { add_scaled(edit @matrix[i], other.matrix[i], scale) }
  add_scaled(edit @targets, other.targets, scale)
  @weight += other.weight * scale
}

// How many directions the equations decide. They decide one if a step of 1 along it changes their
// mean squared error by more than `firmness`.
pub fn Equations.rank(self, firmness: F64) -> Size {
  modes_of(@matrix).count(mode => mode.value > firmness * @weight)
}

// By how much a step changes an equation's error, as a root mean square. It's 0 if there are none.
pub fn Equations.change_by(self, step: Six) -> F64 {
  if @weight == 0.0 { return 0.0 }
  (dot(six_by(k => dot(@matrix[k], step)), step).abs() / @weight).sqrt()
}

// The directions that they don't decide.
pub fn Equations.undecided(self, firmness: F64) -> List<Six> {
  modes_of(@matrix).filter(mode => mode.value <= firmness * @weight).map(mode => mode.vector)
}

// Solves `first` in the directions that it decides, with no regard to `second`. Then it solves
// `second` in the directions that are left. The answer is 0 in any that neither decides.
pub fn solve(first: Equations, firmness: F64, second: Equations) -> Six {
  var answer = [0.0; 6], free = List<Six>()
  for mode in modes_of(first.matrix) {
    if mode.value > firmness * first.weight {
      add_scaled(edit answer, mode.vector, dot(mode.vector, first.targets) / mode.value)
    } else {
      free.push(mode.vector)
    }
  }

  // Restate `second` with one unknown for each free direction, and the answer so far taken as
  // given.
  var matrix = [[0.0; 6]; 6], targets = [0.0; 6]
  for i, direction in free {
    response = six_by(k => dot(second.matrix[k], direction))
    targets[i] = dot(second.targets, direction) - dot(response, answer)
    for j, other in free { matrix[i][j] = dot(response, other) }
  }

  for mode in modes_of(matrix) {
    // One equation in a million is enough, but the rounding of the drawing's directions isn't.
    if mode.value <= 1e-7 * second.weight { continue }
    amount = dot(mode.vector, targets) / mode.value
    for i, direction in free { add_scaled(edit answer, direction, amount * mode.vector[i]) }
  }

  answer
}
