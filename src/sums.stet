// Adds up equations 16 at a time. They go in the same order and with the same rounding as by
// `Equations.add`, so the sums are the same to the last bit.
part of solver

// Six unknowns, and two spare lanes to fill a vector.
type Eight = [F64; 8]

// 16 equations. The first three unknowns of each row are in `turns`, and the others in `shifts`.
pub type Rows {
  turns: Packet = Packet {},
  shifts: Packet = Packet {},
  targets: Floats = [0.0; width],

  // Eight of them, as `stage` leaves them. Line i of the sums gets `staged[k]` times
  // `scales[i][k]`, and the last scale is the weight itself.
  staged: [Eight; 8] = [[0.0; 8]; 8],
  scales: [Eight; 8] = [[0.0; 8]; 8],
}

pub fn Rows.new() -> Rows { Rows {} }

pub inline fn Rows.set(edit self, k: Lane, turn: Vector, shift: Vector, target: F64) {
  @turns.set(k, turn)
  @shifts.set(k, shift)
  @targets[k] = target
}

// The lines are those of the matrix, and then the targets.
pub type Sums { lines: [Eight; 7] = [[0.0; 8]; 7], weight: F64 = 0.0 }

pub fn Sums.new() -> Sums { Sums {} }

// An equation with a weight of 0 changes nothing.
pub simd fn Sums.add(edit self, edit rows: Rows, weights: Floats) {
  var sums = self
  for half in 0..2 {
    rows.stage(weights, 8 * half)
    for k in 0..8 { sums.add_staged(rows, k) }
  }

  self = sums
}

// Takes one equation from `first` and one from `second` by turns.
pub simd fn Sums.add_pairs(
  edit self,
  edit first: Rows,
  first_weights: Floats,
  edit second: Rows,
  second_weights: Floats,
) {
  var sums = self
  for half in 0..2 {
    first.stage(first_weights, 8 * half)
    second.stage(second_weights, 8 * half)
    for k in 0..8 {
      sums.add_staged(first, k)
      sums.add_staged(second, k)
    }
  }

  self = sums
}

inline fn Sums.add_staged(edit self, rows: Rows, k: Size) {
  for i in 0..7 {
    for j in 0..8 { @lines[i][j] += rows.staged[k][j] * rows.scales[i][k] }
  }

  @weight += rows.scales[7][k]
}

inline fn Rows.stage(edit self, weights: Floats, start: Size) {
  require start <= 8

  var columns = [[0.0; 8]; 6]
  for k in 0..8 {
    (turn, shift) = (@turns.get(start + k), @shifts.get(start + k))
    (columns[0][k], columns[1][k], columns[2][k]) = (turn.x, turn.y, turn.z)
    (columns[3][k], columns[4][k], columns[5][k]) = (shift.x, shift.y, shift.z)
  }

  for i in 0..6 {
    for k in 0..8 { @scales[i][k] = weights[start + k] * columns[i][k] }
  }

  for k in 0..8 { @scales[6][k] = weights[start + k] * @targets[start + k] }
  for k in 0..8 { @scales[7][k] = weights[start + k] }

  // Turn the columns into rows. Each array that's written out here is one shuffle instruction.
  for odd in 0..2 {
    a = zip(columns[0], columns[1], odd)
    b = zip(columns[2], columns[3], odd)
    c = zip(columns[4], columns[5], odd)
    for h in 0..8 by 4 {
      ab = [a[h], a[h + 1], b[h], b[h + 1], a[h + 2], a[h + 3], b[h + 2], b[h + 3]]
      for side in 0..2 {
        (i, j) = (4 * side, h + 2 * side)
        @staged[j + odd] = [ab[i], ab[i + 1], ab[i + 2], ab[i + 3], c[j], c[j + 1], c[j], c[j + 1]]
      }
    }
  }
}

// The even or the odd lanes of both, by turns.
inline fn zip(a: Eight, b: Eight, odd: Size) -> Eight {
  [a[odd], b[odd], a[2 + odd], b[2 + odd], a[4 + odd], b[4 + odd], a[6 + odd], b[6 + odd]]
}

pub fn Sums.equations(self) -> Equations {
  var equations = Equations { targets: six_by(j => @lines[6][j]), weight: @weight }
  for i in 0..6 { equations.matrix[i] = six_by(j => @lines[i][j]) }
  equations
}
