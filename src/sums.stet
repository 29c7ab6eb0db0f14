// Adds up equations 16 at a time. They go in the same order and with the same rounding as by
// `Equations.add`, so the sums are the same to the last bit.
part of solver

// The six unknowns, the target and a spare lane, which fill a vector.
type Eight = [F64; 8]

// 16 equations, one in each lane. Three of the unknowns are in `turns`, and three in `shifts`.
pub type Rows {
  turns: Packet = Packet {},
  shifts: Packet = Packet {},
  targets: Floats = [0.0; width],
}

pub fn Rows.new() -> Rows { Rows {} }

pub inline fn Rows.set(edit self, k: Lane, turn: Vector, shift: Vector, target: F64) {
  @turns.set(k, turn)
  @shifts.set(k, shift)
  @targets[k] = target
}

// Lane i of line j is entry (i, j) of the matrix, and lane 6 is target j.
pub type Sums { lines: [Eight; 6] = [[0.0; 8]; 6], weight: F64 = 0.0 }

pub fn Sums.new() -> Sums { Sums {} }

// An equation with a weight of 0 changes nothing.
pub simd fn Sums.add(edit self, rows: Rows, weights: Floats) {
  var sums = self
  for start in 0..width by 8 {
    weighted = rows.weighted(weights, start)
    for k in 0..8 { sums.add_one(weighted[k], rows, weights, start + k) }
  }

  self = sums
}

// Takes one equation from `first` and one from `second` by turns.
pub simd fn Sums.add_pairs(
  edit self,
  first: Rows,
  first_weights: Floats,
  second: Rows,
  second_weights: Floats,
) {
  var sums = self
  for start in 0..width by 8 {
    (firsts, seconds) =
      (first.weighted(first_weights, start), second.weighted(second_weights, start))
    for k in 0..8 {
      sums.add_one(firsts[k], first, first_weights, start + k)
      sums.add_one(seconds[k], second, second_weights, start + k)
    }
  }

  self = sums
}

inline fn Sums.add_one(edit self, weighted: Eight, rows: Rows, weights: Floats, k: Size) {
  (turn, shift) = (rows.turns.get(k), rows.shifts.get(k))
  for i in 0..8 {
    @lines[0][i] += turn.x * weighted[i]
    @lines[1][i] += turn.y * weighted[i]
    @lines[2][i] += turn.z * weighted[i]
    @lines[3][i] += shift.x * weighted[i]
    @lines[4][i] += shift.y * weighted[i]
    @lines[5][i] += shift.z * weighted[i]
  }

  @weight += weights[k]
}

// Eight of the equations, each multiplied by its weight and in a vector of its own.
inline fn Rows.weighted(self, weights: Floats, start: Size) -> [Eight; 8] {
  require start <= 8

  var columns = [[0.0; 8]; 8]
  for k in 0..8 {
    weight = weights[start + k]
    (turn, shift) = (@turns.get(start + k) * weight, @shifts.get(start + k) * weight)
    (columns[0][k], columns[1][k], columns[2][k]) = (turn.x, turn.y, turn.z)
    (columns[3][k], columns[4][k], columns[5][k]) = (shift.x, shift.y, shift.z)
    columns[6][k] = @targets[start + k] * weight
  }

  // Turn the columns into rows, by swapping lanes, then pairs of them, then fours.
  for stage in 0..3 {
    (step, before) = (1 << stage, columns)
    for i in 0..8 {
      if i & step != 0 { continue }
      for k in 0..8 {
        columns[i][k] = if k & step == 0 { before[i][k] } else { before[i + step][k ^ step] }
        columns[i + step][k] = if k & step == 0 { before[i][k ^ step] } else { before[i + step][k] }
      }
    }
  }

  columns
}

pub fn Sums.equations(self) -> Equations {
  var equations = Equations { targets: six_by(j => @lines[j][6]), weight: @weight }
  for i in 0..6 { equations.matrix[i] = six_by(j => @lines[j][i]) }
  equations
}
