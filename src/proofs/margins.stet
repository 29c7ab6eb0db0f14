// Proves that the margins for rounding to F32s are wide enough.
//
// Rounding moves each coordinate of an offset by a small share of itself, and a share of the tree's
// blur. By the triangle inequality, the same goes for the offset's length. The prover follows only
// a few roundings at a time, so each lemma takes a small step.
part of nearest

// A rough length and a true one differ by no more than this.
spec fn is_about_at_most(length: F64, other: F64, blur: F64) -> Bool {
  0.0 <= length <= 1e10 and length <= other * 1.0000004 + 0.98 * blur
}

proof fn lengths_are_close(point: Vector, query: Vector, blur: F64) {
  require is_blur_for(blur, point), is_in_range(query)
  claim 0.0 <= true_square(point, query) <= 1e20
  claim 0.0 <= rough_square_of(point.to_f32(), query.to_f32()) <= 1e20
  claim is_about_at_most(
    F64(rough_square_of(point.to_f32(), query.to_f32())).sqrt(),
    true_square(point, query).sqrt(),
    blur,
  )
  claim is_about_at_most(
    true_square(point, query).sqrt(),
    F64(rough_square_of(point.to_f32(), query.to_f32())).sqrt(),
    blur,
  )

  axis_is_close(point.x, query.x, blur)
  axis_is_close(point.y, query.y, blur)
  axis_is_close(point.z, query.z, blur)
  (a, b, c) =
    (F32(point.x) - F32(query.x), F32(point.y) - F32(query.y), F32(point.z) - F32(query.z))
  (x, y, z) = (point.x - query.x, point.y - query.y, point.z - query.z)
  offsets_are_close(a, b, c, x, y, z, blur)
}

spec fn are_close(rough: F64, exact: F64, blur: F64) -> Bool {
  0.0 <= rough <= 3e9
    and 0.0 <= exact <= 3e9
    and rough <= exact * 1.00000013 + 0.555 * blur
    and exact <= rough * 1.00000013 + 0.555 * blur
}

proof fn offsets_are_close(a: F32, b: F32, c: F32, x: F64, y: F64, z: F64, blur: F64) {
  require 1e-4 <= blur <= 300.0
  require are_close(F64(a).abs(), x.abs(), blur),
    are_close(F64(b).abs(), y.abs(), blur),
    are_close(F64(c).abs(), z.abs(), blur)
  claim 0.0 <= x * x + y * y + z * z <= 1e20
  claim 0.0 <= rough_square(a, b, c) <= 1e20
  claim is_about_at_most(F64(rough_square(a, b, c)).sqrt(), (x * x + y * y + z * z).sqrt(), blur)
  claim is_about_at_most((x * x + y * y + z * z).sqrt(), F64(rough_square(a, b, c)).sqrt(), blur)

  (ra, rb, rc) = (F64(a).abs(), F64(b).abs(), F64(c).abs())
  rough_length_is_close(a, b, c)
  length_ignores_signs(x, y, z)
  triangle(ra, rb, rc, x.abs(), y.abs(), z.abs(), 0.555 * blur)
  triangle(x.abs(), y.abs(), z.abs(), ra, rb, rc, 0.555 * blur)
  errors_add_up(
    F64(rough_square(a, b, c)).sqrt(),
    length_of(ra, rb, rc),
    length_of(x.abs(), y.abs(), z.abs()),
    (x * x + y * y + z * z).sqrt(),
    blur,
  )
}

spec fn length_of(x: F64, y: F64, z: F64) -> F64 {
  opaque

  (x * x + y * y + z * z).sqrt()
}

proof fn length_ignores_signs(x: F64, y: F64, z: F64) {
  require x.abs() <= 3e9, y.abs() <= 3e9, z.abs() <= 3e9
  claim 0.0 <= x * x + y * y + z * z <= 1e20
  claim are_about_equal(length_of(x.abs(), y.abs(), z.abs()), (x * x + y * y + z * z).sqrt())
}

spec fn are_about_equal(a: F64, b: F64) -> Bool {
  0.0 <= a <= 1e10
    and 0.0 <= b <= 1e10
    and a <= b * 1.000000001 + 1e-15
    and b <= a * 1.000000001 + 1e-15
}

proof fn roots_are_in_order(a: F64, b: F64) {
  require 0.0 <= a <= 1e36, 0.0 <= b <= 1e36, a <= b * 1.0000000001 + 1e-40
  claim a.sqrt() <= b.sqrt() * 1.000000001 + 1e-15
}

proof fn errors_add_up(rounded: F64, rough: F64, unsigned: F64, exact: F64, blur: F64) {
  require 1e-4 <= blur <= 300.0, 0.0 <= rounded <= 1e10, 0.0 <= rough <= 1e10
  require rounded <= rough * 1.00000012 + 1e-14, rough <= rounded * 1.00000012 + 1e-14
  require rough <= (unsigned + 1.761 * (0.555 * blur)) * 1.00000016
  require unsigned <= (rough + 1.761 * (0.555 * blur)) * 1.00000016
  require are_about_equal(unsigned, exact)
  claim is_about_at_most(rounded, exact, blur) and is_about_at_most(exact, rounded, blur)
}

proof fn rough_length_is_close(a: F32, b: F32, c: F32) {
  require F64(a).abs() <= 3e9, F64(b).abs() <= 3e9, F64(c).abs() <= 3e9
  claim 0.0 <= rough_square(a, b, c) <= 1e20
  claim 0.0 <= F64(rough_square(a, b, c)).sqrt() <= 1e10
  claim F64(rough_square(a, b, c)).sqrt()
    <= length_of(F64(a).abs(), F64(b).abs(), F64(c).abs()) * 1.00000012 + 1e-14
  claim length_of(F64(a).abs(), F64(b).abs(), F64(c).abs())
    <= F64(rough_square(a, b, c)).sqrt() * 1.00000012 + 1e-14

  length_ignores_signs(F64(a), F64(b), F64(c))
  square = F64(a) * F64(a) + F64(b) * F64(b) + F64(c) * F64(c)
  prove F64(rough_square(a, b, c)) <= square * 1.0000002 + 1e-40
  prove square <= F64(rough_square(a, b, c)) * 1.0000002 + 1e-40
  roots_are_close(F64(rough_square(a, b, c)), square)
  roots_are_close(square, F64(rough_square(a, b, c)))
}

proof fn roots_are_close(a: F64, b: F64) {
  require 0.0 <= a <= 1e20, 0.0 <= b <= 1e20, a <= b * 1.0000002 + 1e-40
  claim a.sqrt() <= b.sqrt() * 1.00000011 + 1e-15
}

// One coordinate of an offset.
proof fn axis_is_close(point: F64, query: F64, blur: F64) {
  require point.abs() <= 1e9, query.abs() <= 1e9, point.abs() * 2.2e-7 + 1e-4 <= blur <= 300.0
  claim are_close(F64(F32(point) - F32(query)).abs(), (point - query).abs(), blur)

  (p, q) = (F32(point), F32(query))
  difference_is_close(p, q)
  ends_are_moved(
    F64(p),
    F64(q),
    point,
    query,
    6e-8 * point.abs() + 1e-30,
    6e-8 * query.abs() + 1e-30,
  )
  prove query.abs() <= point.abs() + (point - query).abs() + 1e-6
  axis_errors_add_up(
    F64(p - q).abs(),
    (F64(p) - F64(q)).abs(),
    (point - query).abs(),
    point.abs(),
    query.abs(),
    blur,
  )
}

proof fn difference_is_close(a: F32, b: F32) {
  require a.abs() <= 1.1e9, b.abs() <= 1.1e9
  claim F64(a - b).abs() <= (F64(a) - F64(b)).abs() * 1.000000061 + 1e-6
  claim (F64(a) - F64(b)).abs() <= F64(a - b).abs() * 1.000000061 + 1e-6
}

proof fn ends_are_moved(a: F64, b: F64, p: F64, q: F64, a_error: F64, b_error: F64) {
  require a.abs() <= 1.2e9, b.abs() <= 1.2e9, p.abs() <= 1e9, q.abs() <= 1e9
  require 0.0 <= a_error <= 100.0, 0.0 <= b_error <= 100.0
  require (a - p).abs() <= a_error, (b - q).abs() <= b_error
  claim (a - b).abs() <= (p - q).abs() + a_error + b_error + 2e-6
  claim (p - q).abs() <= (a - b).abs() + a_error + b_error + 2e-6
}

proof fn axis_errors_add_up(rounded: F64, rough: F64, exact: F64, p: F64, q: F64, blur: F64) {
  require 0.0 <= rounded <= 3e9, 0.0 <= rough <= 3e9, 0.0 <= exact <= 3e9
  require 0.0 <= p <= 1e9, 0.0 <= q <= p + exact + 1e-6, p * 2.2e-7 + 1e-4 <= blur <= 300.0
  require rounded <= rough * 1.000000061 + 1e-6, rough <= rounded * 1.000000061 + 1e-6
  require rough <= exact + (6e-8 * p + 1e-30) + (6e-8 * q + 1e-30) + 2e-6
  require exact <= rough + (6e-8 * p + 1e-30) + (6e-8 * q + 1e-30) + 2e-6
  claim are_close(rounded, exact, blur)
}

// If each side grows by `e`, the length grows by about `e` times the root of 3.
proof fn triangle(a: F64, b: F64, c: F64, x: F64, y: F64, z: F64, e: F64) {
  require 0.0 <= x <= 3e9, 0.0 <= y <= 3e9, 0.0 <= z <= 3e9, 1e-5 <= e <= 200.0
  require 0.0 <= a <= x * 1.00000013 + e,
    0.0 <= b <= y * 1.00000013 + e,
    0.0 <= c <= z * 1.00000013 + e
  claim 0.0 <= length_of(x, y, z) <= 6e9
  claim length_of(a, b, c) <= (length_of(x, y, z) + 1.761 * e) * 1.00000016

  prove identical(length_of(x, y, z), (x * x + y * y + z * z).sqrt())
  prove identical(length_of(a, b, c), (a * a + b * b + c * c).sqrt())

  root_is_enough(x * x + y * y + z * z)
  r = length_of(x, y, z) * 1.000000001 + 1e-10
  sides_add_up(x, y, z, r)
  square_grows(a, x, e)
  square_grows(b, y, e)
  square_grows(c, z, e)
  prove x * e + y * e + z * e <= 1.751 * (r * e)
  squares_add_up(a * a, b * b, c * c, x * x, y * y, z * z, x * e, y * e, z * e, e * e, r * r, r * e)
  root_of_grown(a * a + b * b + c * c, r, e)
  prove (r + 1.76 * e) * 1.00000015 <= (length_of(x, y, z) + 1.761 * e) * 1.00000016
}

proof fn root_is_enough(square: F64) {
  require 0.0 <= square <= 3e19
  claim 0.0 <= square.sqrt() <= 6e9
  claim square <= (square.sqrt() * 1.000000001 + 1e-10) * (square.sqrt() * 1.000000001 + 1e-10)
}

proof fn sides_add_up(x: F64, y: F64, z: F64, r: F64) {
  require 0.0 <= x <= 3e9, 0.0 <= y <= 3e9, 0.0 <= z <= 3e9, 1e-10 <= r <= 1e10
  require x * x + y * y + z * z <= r * r
  claim x + y + z <= 1.75 * r

  product_is_at_most_squares(x, 0.577 * r)
  product_is_at_most_squares(y, 0.577 * r)
  product_is_at_most_squares(z, 0.577 * r)
}

proof fn product_is_at_most_squares(x: F64, y: F64) {
  require 0.0 <= x <= 1e10, 0.0 <= y <= 1e10
  claim 2.0 * x * y <= (x * x + y * y) * 1.000001 + 1e-50

  // Multiplied out, this is the claim.
  prove (x - y) * (x - y) >= 0.0
}

proof fn square_grows(a: F64, x: F64, e: F64) {
  require 0.0 <= x <= 3e9, 1e-5 <= e <= 200.0, 0.0 <= a <= x * 1.00000013 + e
  claim a * a <= (x * x + 2.0 * (x * e) + e * e) * 1.00000027
}

// Each parameter stands for the product that it's named after.
proof fn squares_add_up(
  aa: F64,
  bb: F64,
  cc: F64,
  xx: F64,
  yy: F64,
  zz: F64,
  xe: F64,
  ye: F64,
  ze: F64,
  ee: F64,
  rr: F64,
  re: F64,
) {
  require 0.0 <= xx <= 1e20, 0.0 <= yy <= 1e20, 0.0 <= zz <= 1e20, 0.0 <= rr <= 1e21
  require 0.0 <= xe <= 1e20,
    0.0 <= ye <= 1e20,
    0.0 <= ze <= 1e20,
    0.0 <= re <= 1e20,
    1e-11 <= ee <= 1e20
  require 0.0 <= aa <= (xx + 2.0 * xe + ee) * 1.00000027
  require 0.0 <= bb <= (yy + 2.0 * ye + ee) * 1.00000027
  require 0.0 <= cc <= (zz + 2.0 * ze + ee) * 1.00000027
  require xx + yy + zz <= rr, xe + ye + ze <= 1.751 * re
  claim 0.0 <= aa + bb + cc <= (rr + 3.51 * re + 3.01 * ee) * 1.00000028
}

proof fn root_of_grown(square: F64, r: F64, e: F64) {
  require 1e-10 <= r <= 1e10, 1e-5 <= e <= 200.0
  require 0.0 <= square <= (r * r + 3.51 * (r * e) + 3.01 * (e * e)) * 1.00000028
  claim square.sqrt() <= (r + 1.76 * e) * 1.00000015
}

// The steps from there to `rough_limit`.
proof fn limit_is_wide_enough(rough: F32, exact: F64, limit: F64, blur: F64) {
  require 1e-4 <= blur <= 300.0, 0.0 <= rough <= 1e20, 0.0 <= exact <= limit, limit <= 1e36
  require is_about_at_most(F64(rough).sqrt(), exact.sqrt(), blur)
  claim rough <= F32((limit.sqrt() + blur) * (limit.sqrt() + blur) * 1.000002)

  roots_are_in_order(exact, limit)
}

// And to `as_rough_as`.
proof fn rival_is_within(rough: F32, exact: F64, other_rough: F32, other_exact: F64, blur: F64) {
  require 1e-4 <= blur <= 300.0, 0.0 <= rough <= 1e20, 0.0 <= other_rough <= 1e20
  require 0.0 <= exact <= other_exact, other_exact <= 1e20
  require is_about_at_most(F64(rough).sqrt(), exact.sqrt(), blur)
  require is_about_at_most(other_exact.sqrt(), F64(other_rough).sqrt(), blur)
  claim rough
    <= (other_rough.sqrt() + F32(2.0 * blur)) * (other_rough.sqrt() + F32(2.0 * blur)) * 1.000004

  roots_are_in_order(exact, other_exact)
  prove F64(other_rough).sqrt() <= F64(other_rough.sqrt()) * 1.0000001 + 1e-15
  both_errors_add_up(
    F64(rough).sqrt(),
    exact.sqrt(),
    other_exact.sqrt(),
    F64(other_rough).sqrt(),
    blur,
  )
  prove F64(rough).sqrt() <= F64(other_rough.sqrt() + F32(2.0 * blur)) * 1.0000011
  rough_square_is_within(rough, other_rough.sqrt() + F32(2.0 * blur))
}

proof fn both_errors_add_up(rough: F64, exact: F64, other_exact: F64, other_rough: F64, blur: F64) {
  require 1e-4 <= blur <= 300.0, 0.0 <= exact <= 2e10, 0.0 <= other_rough <= 2e10
  require is_about_at_most(rough, exact, blur), is_about_at_most(other_exact, other_rough, blur)
  require exact <= other_exact * 1.000000001 + 1e-15
  claim rough <= other_rough * 1.00000081 + 1.97 * blur
}

proof fn rough_square_is_within(rough: F32, widened: F32) {
  require 0.0 <= rough <= 1e20,
    1e-4 <= widened <= 2e10,
    F64(rough).sqrt() <= F64(widened) * 1.0000011
  claim rough <= widened * widened * 1.000004

  prove F64(rough) <= F64(widened) * F64(widened) * 1.0000023
}
