const coordinates = [
  0.0, -1.0, 1_048_575.0, -1_048_576.0, 1_048_576.0, -1_048_577.0, 0.5, 2_097_152.0, -25e6,
]

fn point_of(picks: (u8, u8, u8)) -> Vector {
  // Most can be packed.
  at = [picks.0, picks.1, picks.2].map(
    pick => coordinates[if pick < 200 { pick % 4 } else { pick % 9 }]
  )
  vec3(at[0], at[1], at[2])
}

test "points come back as they went in" (first: [(u8, u8, u8)], more: [(u8, u8, u8)]) {
  var points = Points.of(first.map(point_of))
  points.append(Points.of(more.map(point_of)), 1)
  expect points.list() == first.map(point_of) + more.map(point_of)
}

test "just the whole numbers that are close to 0 are packed" {
  (k, axis) = (each(0..coordinates.size), each(0..3))
  point = vec3(F64(Int(axis == 0)), F64(Int(axis == 1)), F64(Int(axis == 2))) * coordinates[k]
  expect (Points.of([point]) is :packed(_)) == (k < 4)
}
