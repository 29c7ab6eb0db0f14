// How far a rough distance, in F32s, can be trusted. The claims here are what lets a search rule a
// point out without measuring it in F64s.
part of nearest

// The proofs are for points and queries within a kilometer of 0. A file's are within 25 m.
pub spec fn is_in_range(at: Vector) -> Bool {
  at.x.abs() <= 1e9 and at.y.abs() <= 1e9 and at.z.abs() <= 1e9
}

// The squared distance that decides.
pub spec fn true_square(point: Vector, query: Vector) -> F64 {
  opaque

  (x, y, z) = (point.x - query.x, point.y - query.y, point.z - query.z)
  x * x + y * y + z * z
}

spec fn rough_square_of(point: Vec3<F32>, query: Vec3<F32>) -> F32 {
  opaque

  rough_square(point.x - query.x, point.y - query.y, point.z - query.z)
}

inline fn rough_square(x: F32, y: F32, z: F32) -> F32 { x.mul_add(x, y.mul_add(y, z * z)) }

// The most that rounding to F32s can change a short distance to a point, if none of that point's
// coordinates is further from 0 than `extent`.
fn blur_within(extent: F32) -> F64 {
  claim every point: Vector {
    if is_in_range(point)
        and extent <= 1.2e9
        and F32(point.x).abs() <= extent
        and F32(point.y).abs() <= extent
        and F32(point.z).abs() <= extent {
      is_blur_for(result, point)
    }
  }

  blur = F64(extent) * 2.21e-7 + 2e-4
  prove every value: F64 {
    if value.abs() <= 1e9 and F32(value).abs() <= extent <= 1.2e9 {
      value.abs() * 2.2e-7 + 1e-4 <= blur <= 300.0
    }
  }

  blur
}

spec fn is_blur_for(blur: F64, point: Vector) -> Bool {
  opaque

  claim if result { 1e-4 <= blur <= 300.0 and is_in_range(point) }

  is_in_range(point)
    and blur <= 300.0
    and point.x.abs() * 2.2e-7 + 1e-4 <= blur
    and point.y.abs() * 2.2e-7 + 1e-4 <= blur
    and point.z.abs() * 2.2e-7 + 1e-4 <= blur
}

// It's finite, which keeps a search out of unused lanes.
inline fn rough_limit(squared_distance: F64, blur: F64) -> F32 {
  widened = lesser(squared_distance, 1e36).sqrt() + blur
  F32(widened * widened * 1.000002)
}

// No point that's within a squared distance has a rough one above its `rough_limit`.
pub proof fn rough_limit_is_wide_enough(
  point: Vector,
  query: Vector,
  squared_distance: F64,
  blur: F64,
) {
  require is_blur_for(blur, point),
    is_in_range(query),
    true_square(point, query) <= squared_distance
  claim rough_square_of(point.to_f32(), query.to_f32()) <= rough_limit(squared_distance, blur)

  lengths_are_close(point, query, blur)
  limit_is_wide_enough(
    rough_square_of(point.to_f32(), query.to_f32()),
    true_square(point, query),
    lesser(squared_distance, 1e36),
    blur,
  )
}

inline fn as_rough_as(squared_distance: F32, blur: F64) -> F32 {
  widened = squared_distance.sqrt() + F32(2.0 * blur)
  widened * widened * 1.000004
}

// No point that's truly as near as another has a rough squared distance above `as_rough_as` the
// other's.
pub proof fn as_rough_as_is_wide_enough(point: Vector, other: Vector, query: Vector, blur: F64) {
  require is_blur_for(blur, point), is_blur_for(blur, other), is_in_range(query)
  require true_square(point, query) <= true_square(other, query)
  claim rough_square_of(point.to_f32(), query.to_f32())
    <= as_rough_as(rough_square_of(other.to_f32(), query.to_f32()), blur)

  lengths_are_close(point, query, blur)
  lengths_are_close(other, query, blur)
  rival_is_within(
    rough_square_of(point.to_f32(), query.to_f32()),
    true_square(point, query),
    rough_square_of(other.to_f32(), query.to_f32()),
    true_square(other, query),
    blur,
  )
}
