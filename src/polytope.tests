import random
import ./shapes { any_vector }

// The corners must reach as far in every direction as any point that the planes keep.
test "the corners are inside every plane, and enclose all that's left" (seed: u32, count: u8) {
  var rng = random.new(seed)
  var solid = Polytope.cube(vec3(0.5, 0.0, -1.0), 2.0)

  // Rounded directions give planes that repeat, and that meet in a line or a point.
  planes = List.filled_by(count % 12, _ => Plane {
    normal: any_vector(edit rng).map(part => part.round()).normalize() else vec3(1.0, 0.0, 0.0),
    offset: 1.0,
  })

  for plane in planes { solid.cut(plane) }
  for corner in solid.corners {
    expect planes.all(plane => corner.dot(plane.normal) < 1.0 + 1e-9)
  }

  for _ in 0..100 {
    point = vec3(0.5, 0.0, -1.0) + any_vector(edit rng).map(part => (2.0 * part).clamp(-2.0, 2.0))
    if planes.any(plane => point.dot(plane.normal) > 1.0) { continue }
    way = point + any_vector(edit rng) / 2.0
    expect solid.corners.any(corner => corner.dot(way) > point.dot(way) - 1e-9)
  }
}

test "a plane that's been cut away loses its tag" {
  var solid = Polytope.cube(vec3(0.0, 0.0, 0.0), 4.0)
  for tag, offset in [3.0, 1.0, 2.0] {
    solid.cut(Plane { normal: vec3(0.0, 1.0, 0.0), offset, tag: u32(tag) })
  }

  expect solid.tags() == [1]
}
