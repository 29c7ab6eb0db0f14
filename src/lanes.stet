// Rows of 16 numbers, which vector instructions work on all at once. A *mask* has a bit for each
// lane of a row.
import masks
import vectors { vec3 }
import ./units { Vector }

pub const width = 16

pub type Lane = masks.Lane16
pub type Mask = u16
pub type Row = [F32; width]

pub const all: Mask = 0xffff

// The mask of the first `count` lanes.
pub inline fn first(count: Size) -> Mask {
  if count >= width { all } else { u16((1 << count) - 1) }
}

pub inline fn only(lane: Lane) -> Mask { u16(1) << lane }

pub inline fn has(mask: Mask, lane: Lane) -> Bool { (mask >> lane) & 1 != 0 }

pub inline fn mask_of(is_set: fn(Lane) -> Bool) -> Mask { masks.bitmask_x16(is_set) }

pub inline fn lowest(mask: Mask) -> Lane {
  require mask != 0

  mask.trailing_zeros()
}

// Calls `visit` with each lane of the mask, in order.
pub inline fn visit(mask: Mask, each: fn(Lane)) {
  var rest = mask
  while rest != 0 {
    each(lowest(rest))
    rest &= rest - 1
  }
}

pub inline fn up_to(row: Row, limit: F32) -> Mask { mask_of(k => row[k] <= limit) }

// These two are one instruction each, where `min` and `max` also have to deal with NaN.
pub inline fn lesser<T: Float + Ordered>(a: T, b: T) -> T {
  if a < b { a } else { b }
}

pub inline fn greater<T: Float + Ordered>(a: T, b: T) -> T {
  if a > b { a } else { b }
}

pub inline fn least(row: Row) -> F32 { fold(row, (a, b) => lesser(a, b)) }

pub inline fn greatest(row: Row) -> F32 { fold(row, (a, b) => greater(a, b)) }

inline fn fold(row: Row, join: fn(F32, F32) -> F32) -> F32 {
  var eight = [F32(0); 8], four = [F32(0); 4]
  for k in 0..8 { eight[k] = join(row[k], row[k + 8]) }
  for k in 0..4 { four[k] = join(eight[k], eight[k + 4]) }
  join(join(four[0], four[2]), join(four[1], four[3]))
}

pub type Floats = [F64; width]

// Has 0 in the lanes that aren't in the mask.
pub inline fn kept(row: Floats, mask: Mask) -> Floats {
  var masked = row
  for k in 0..width {
    masked[k] = if has(mask, k) { row[k] } else { 0.0 }
  }

  masked
}

// 16 vectors.
pub data Packet { x: Floats = [0.0; width], y: Floats = [0.0; width], z: Floats = [0.0; width] }

pub inline fn Packet.get(self, k: Lane) -> Vector { vec3(@x[k], @y[k], @z[k]) }

pub inline fn Packet.set(edit self, k: Lane, to: Vector) {
  (@x[k], @y[k], @z[k]) = (to.x, to.y, to.z)
}
