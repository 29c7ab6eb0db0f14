import math { pi }

type Triple = (i16, i16, i16)

fn vector(triple: Triple) -> Vector { vec3(F64(triple.0), F64(triple.1), F64(triple.2)) }

fn any_motion(turn: Triple, from: Triple, to: Triple) -> Motion {
  Motion.carrying(Quat.from_rotation_vector(vector(turn) / 100.0), vector(from), vector(to))
}

test "a quarter turn about z takes x to y" {
  quarter = Quat.from_rotation_vector(vec3(0.0, 0.0, pi / 2.0))
  motion = Motion.carrying(quarter, vec3(10.0, 0.0, 0.0), vec3(0.0, 0.0, 5.0))
  expect (motion.apply(vec3(11.0, 0.0, 0.0)) - vec3(0.0, 1.0, 5.0)).length() < 1e-12
  expect motion.angle().is_near(pi / 2.0, 1e-12)
}

test "a chain of motions moves a point as its links do" (
  links: [(Triple, Triple, Triple)],
  start: Triple,
) {
  var chain = Motion.identity(), point = vector(start)
  for (turn, from, to) in links {
    link = any_motion(turn, from, to)
    (chain, point) = (chain.then(link), link.apply(point))
  }

  expect (chain.apply(vector(start)) - point).length() < 1e-6
}

test "many motions keep a shape's lengths and its handedness" (turn: Triple, to: Triple) {
  var motion = Motion.identity()
  for _ in 0..1000 { motion = motion.then(any_motion(turn, (0, 0, 0), to)) }

  origin = motion.apply(vec3(0.0, 0.0, 0.0))
  a = motion.apply(vec3(3e5, 0.0, 0.0)) - origin
  b = motion.apply(vec3(0.0, 4e5, 0.0)) - origin
  c = motion.apply(vec3(0.0, 0.0, 1e5)) - origin
  expect (a.length() - 3e5).abs() < 1e-6 and ((a - b).length() - 5e5).abs() < 1e-6
  expect (a.cross(b).dot(c) / 12e15 - 1.0).abs() < 1e-9
}

test "a motion's inverse undoes it" {
  motion = Motion.carrying(
    Quat.from_rotation_vector(vec3(0.3, -2.0, 1.0)),
    vec3(1.0, 2.0, 3.0),
    vec3(-40.0, 5.0, 6.0),
  )
  point = vec3(7.0, -8.0, 9.0)
  expect (motion.inverse().apply(motion.apply(point)) - point).length() < 1e-9
}

test "a screw motion keeps to its axis, though the pivot is off it" {
  // The axis is the z axis, and the pivot circles it while it rises.
  angle = each(0.0, 1e-9, 0.5, 3.0)
  screw = Motion.screw(vec3(10.0, 0.0, 0.0), vec3(0.0, 0.0, angle), vec3(0.0, 10.0 * angle, 2.0))
  expect (screw.apply(vec3(0.0, 0.0, 0.0)) - vec3(0.0, 0.0, 2.0)).length() < 1e-6
}
