// A turn and a shift. Only this module can make one, and it can't make one that stretches or
// mirrors.
import vectors { vec3 }
import extra/space { Mat3, Quat }
import ./units { Vector }

// `matrix` is `turn` in the form that's quicker to apply. It's made afresh for each motion, so
// rounding doesn't build up in it.
pub type Motion { turn: Quat<F64>, matrix: Mat3<F64>, shift: Vector }
  claim is_rotation(@matrix)

// The axes keep their lengths, their right angles and their handedness.
spec fn is_rotation(m: Mat3<F64>) -> Bool {
  is_about(m.x.dot(m.x), 1.0)
    and is_about(m.y.dot(m.y), 1.0)
    and is_about(m.z.dot(m.z), 1.0)
    and is_about(m.x.dot(m.y), 0.0)
    and is_about(m.y.dot(m.z), 0.0)
    and is_about(m.z.dot(m.x), 0.0)
    and is_about(m.x.cross(m.y).dot(m.z), 1.0)
}

spec fn is_about(value: F64, exact: F64) -> Bool { (value - exact).abs() <= 1e-12 }

fn rotation_matrix(x: F64, y: F64, z: F64, w: F64) -> Mat3<F64> {
  require x.abs() <= 1.01, y.abs() <= 1.01, z.abs() <= 1.01, w.abs() <= 1.01
  require (x * x + y * y + z * z + w * w - 1.0).abs() <= 1e-14
  claim is_rotation(result)

  Mat3 {
    x: vec3(w * w + x * x - y * y - z * z, 2.0 * (x * y + w * z), 2.0 * (x * z - w * y)),
    y: vec3(2.0 * (x * y - w * z), w * w - x * x + y * y - z * z, 2.0 * (y * z + w * x)),
    z: vec3(2.0 * (x * z + w * y), 2.0 * (y * z - w * x), w * w - x * x - y * y + z * z),
  }
}

// Turns about the origin, and then shifts.
fn Motion.new(turn: Quat<F64>, shift: Vector) -> Motion {
  unit = turn.normalize() else panic("a turn's quaternion has a length of about 1")
  [x, y, z, w] = unit.parts
  Motion { turn: unit, matrix: rotation_matrix(x, y, z, w), shift }
}

pub fn Motion.identity() -> Motion { Motion.new(Quat.identity(), vec3(0.0, 0.0, 0.0)) }

// Turns about `from`, and carries that point to `to`.
pub fn Motion.carrying(turn: Quat<F64>, from: Vector, to: Vector) -> Motion {
  Motion.new(turn, to - Motion.new(turn, vec3(0.0, 0.0, 0.0)).apply(from))
}

pub fn Motion.shifting(shift: Vector) -> Motion { Motion.new(Quat.identity(), shift) }

// Turns and shifts at a steady rate, as a screw does. `shift` is how fast `pivot` moves at first.
pub fn Motion.screw(pivot: Vector, turn: Vector, shift: Vector) -> Motion {
  angle = turn.length()
  if angle == 0.0 { return Motion.shifting(shift) }
  aside = (turn / angle).cross(shift)
  path = shift
    + aside * ((1.0 - angle.cos()) / angle)
    + (turn / angle).cross(aside) * (1.0 - angle.sin() / angle)
  Motion.carrying(Quat.from_rotation_vector(turn), pivot, pivot + path)
}

pub inline fn Motion.apply(self, point: Vector) -> Vector {
  claim identical(result, @matrix.x * point.x + @matrix.y * point.y + @matrix.z * point.z + @shift)

  @matrix.apply(point) + @shift
}

pub fn Motion.then(self, next: Motion) -> Motion {
  Motion.new(next.turn.times(@turn), next.apply(@shift))
}

pub fn Motion.inverse(self) -> Motion {
  Motion.carrying(@turn.inverse(), @shift, vec3(0.0, 0.0, 0.0))
}

// In radians, from 0 to pi.
pub fn Motion.angle(self) -> F64 { @turn.to_rotation_vector().length() }

// Two motions leave a part the same way around if their turns differ by less than this.
pub const same_way_angle = 0.25

pub fn Motion.is_same_way(self, other: Motion) -> Bool {
  @turn.times(other.turn.inverse()).to_rotation_vector().length() < same_way_angle
}

// How far it moves these points, in all.
pub fn Motion.travel(self, points: [Vector]) -> F64 {
  points.sum(point => (@apply(point) - point).length())
}
