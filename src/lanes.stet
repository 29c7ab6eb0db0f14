// Rows of 16 numbers, which vector instructions work on all at once. A *mask* has a bit for each
// lane of a row.
import masks
import vectors { Vec3, vec3 }
import ./units { Vector }

pub const width = 16

pub type Lane = masks.Lane16
pub type Mask = u16
pub type Row = [F32; width]

pub const all: Mask = 0xffff

// The mask of the first `count` lanes.
pub inline fn first(count: Size) -> Mask {
  if count >= width { all } else { u16((1 << count) - 1) }
}

pub inline fn only(lane: Lane) -> Mask { u16(1) << lane }

pub inline fn has(mask: Mask, lane: Lane) -> Bool {
  claim if result { mask != 0 }

  (mask >> lane) & 1 != 0
}

pub inline fn both(a: Mask, b: Mask) -> Mask {
  claim every k in 0..width { has(result, k) == (has(a, k) and has(b, k)) }

  a & b
}

pub inline fn either(a: Mask, b: Mask) -> Mask {
  claim every k in 0..width { has(result, k) == (has(a, k) or has(b, k)) }

  a | b
}

pub inline fn except(a: Mask, b: Mask) -> Mask {
  claim every k in 0..width { has(result, k) == (has(a, k) and not has(b, k)) }

  a & ~b
}

pub inline fn equal_to(row: [u32; width], value: u32) -> Mask {
  claim every k in 0..width { has(result, k) == (row[k] == value) }

  mask_of(k => row[k] == value)
}

pub inline fn without(mask: Mask, lane: Lane) -> Mask {
  claim every k in 0..width { has(result, k) == (has(mask, k) and k != lane) }

  mask & ~only(lane)
}

// It's 0 if the mask is.
pub inline fn without_lowest(mask: Mask) -> Mask {
  claim every k in 0..width {
    has(result, k) == (has(mask, k) and k != mask.trailing_zeros())
  }

  claim if mask == 0 { result == 0 } else { result.count_ones() == mask.count_ones() - 1 }

  mask & (mask -% 1)
}

pub inline fn mask_of(is_set: fn(Lane) -> Bool) -> Mask { masks.bitmask_x16(is_set) }

pub inline fn lowest(mask: Mask) -> Lane {
  require mask != 0

  mask.trailing_zeros()
}

// Calls `visit` with each lane of the mask, in order.
pub inline fn visit(mask: Mask, each: fn(Lane)) {
  var rest = mask
  while rest != 0 {
    each(lowest(rest))
    rest &= rest - 1
  }
}

pub inline fn up_to(row: Row, limit: F32) -> Mask {
  claim every k in 0..width { has(result, k) == (row[k] <= limit) }

  mask_of(k => row[k] <= limit)
}

// These two are one instruction each, where `min` and `max` also have to deal with NaN.
pub inline fn lesser<T: Float + Ordered>(a: T, b: T) -> T {
  if a < b { a } else { b }
}

pub inline fn greater<T: Float + Ordered>(a: T, b: T) -> T {
  if a > b { a } else { b }
}

pub inline fn least(row: Row) -> F32 {
  claim any each in row { identical(result, each) }
  claim if every each in row { not each.is_nan() } {
    every each in row { result <= each }
  }

  fold(row, (a, b) => lesser(a, b))[0]
}

pub inline fn greatest(row: Row) -> F32 {
  claim any each in row { identical(result, each) }
  claim if every each in row { not each.is_nan() } {
    every each in row { result >= each }
  }

  fold(row, (a, b) => greater(a, b))[0]
}

// The first lane that has the least.
pub inline fn find_least(row: Row) -> Lane {
  everywhere = fold(row, (a, b) => lesser(a, b))
  lowest(mask_of(k => row[k] <= everywhere[k]))
}

inline fn lesser_each(a: Row, b: Row) -> Row {
  claim every k in 0..width { identical(result[k], lesser(a[k], b[k])) }

  var row = [F32(0); width]
  for k in 0..width { row[k] = lesser(a[k], b[k]) }
  row
}

pub inline fn greater_each(a: Row, b: Row) -> Row {
  claim every k in 0..width { identical(result[k], greater(a[k], b[k])) }

  var row = [F32(0); width]
  for k in 0..width { row[k] = greater(a[k], b[k]) }
  row
}

// Joins all the lanes, and has the answer in each. Every step works on the whole row, since with
// narrower ones a caller may get no version for AVX-512.
inline fn fold(row: Row, join: fn(F32, F32) -> F32) -> Row {
  fold_by(fold_by(fold_by(fold_by(row, 8, join), 4, join), 2, join), 1, join)
}

inline fn fold_by(row: Row, step: Lane, join: fn(F32, F32) -> F32) -> Row {
  var folded = [F32(0); width]
  for k in 0..width { folded[k] = join(row[k], row[k ^ step]) }
  folded
}

pub type Floats = [F64; width]

// Has 0 in the lanes that aren't in the mask.
pub inline fn kept(row: Floats, mask: Mask) -> Floats {
  var masked = row
  for k in 0..width {
    masked[k] = if has(mask, k) { row[k] } else { 0.0 }
  }

  masked
}

pub inline fn put<T: Plain>(edit row: [T; width], mask: Mask, value: T) {
  claim every k in 0..width {
    identical(row[k], if has(mask, k) { value } else { (old row)[k] })
  }

  for k in 0..width {
    row[k] = if has(mask, k) { value } else { row[k] }
  }
}

// 16 vectors.
pub data Packet { x: Floats = [0.0; width], y: Floats = [0.0; width], z: Floats = [0.0; width] }

pub inline fn Packet.get(self, k: Lane) -> Vector { vec3(@x[k], @y[k], @z[k]) }

pub inline fn Packet.set(edit self, k: Lane, to: Vector) {
  (@x[k], @y[k], @z[k]) = (to.x, to.y, to.z)
}

// 16 vectors, rounded to F32s.
pub data Rough { x: Row = [0.0; width], y: Row = [0.0; width], z: Row = [0.0; width] }

pub inline fn Rough.set(edit self, k: Lane, to: Vec3<F32>) {
  (@x[k], @y[k], @z[k]) = (to.x, to.y, to.z)
}

pub inline fn Rough.get(self, k: Lane) -> Vec3<F32> { vec3(@x[k], @y[k], @z[k]) }

pub inline fn Rough.least(self, other: Rough) -> Rough {
  Rough { x: lesser_each(@x, other.x), y: lesser_each(@y, other.y), z: lesser_each(@z, other.z) }
}

pub inline fn Rough.greatest(self, other: Rough) -> Rough {
  Rough { x: greater_each(@x, other.x), y: greater_each(@y, other.y), z: greater_each(@z, other.z) }
}
