// A long list of points. They take a third of the room if every coordinate is a whole number of
// micrometers that's within about a meter of 0, as is usual.
import vectors { Vec3, vec3 }
import ./units { Vector }

pub trait Point: Plain { position(self) -> Vector }

pub Vec3<T: Float> is Point {
  inline fn position(self) -> Vector { @to_f64() }
}

// A key by which a Set can hold a position.
pub fn bits_of(at: Vector) -> [u64; 3] { [at.x.bits(), at.y.bits(), at.z.bits()] }

// Three coordinates in one number. Each has `bias` added, so that it isn't negative.
pub type Packed { bits: u64 }

const field_bits = 21
const field_mask: u64 = (1 << field_bits) - 1
const bias = 1 << (field_bits - 1)

pub Packed is Point {
  inline fn position(self) -> Vector { vec3(@coordinate(0), @coordinate(1), @coordinate(2)) }
}

// A whole number that's added to 2^52 is that float's lowest bits.
inline fn Packed.coordinate(self, axis: vectors.Axis) -> F64 {
  F64.from_bits(@field(axis) | 0x4330_0000_0000_0000) - F64((1 << 52) + bias)
}

inline fn Packed.field(self, axis: vectors.Axis) -> u64 {
  (@bits >> (field_bits * axis)) & field_mask
}

// This puts points in the order of one coordinate, and is quicker to work out than that.
pub inline fn Packed.key(self, axis: vectors.Axis) -> u64 {
  @bits & (field_mask << (field_bits * axis))
}

inline fn Packed.of(x: Int, y: Int, z: Int) -> Packed? {
  (a, b, c) = (u64.wrap(x +% bias), u64.wrap(y +% bias), u64.wrap(z +% bias))
  if (a | b | c) > field_mask { return none }
  Packed { bits: a | (b <<% field_bits) | (c <<% (2 * field_bits)) }
}

pub type Points = packed(List<Packed>) | wide(List<Vector>)

pub fn Points.new() -> Points { :packed([]) }

pub fn Points.of(list: [Vector]) -> Points {
  var points = Points.new()
  for point in list { points.push(point) }
  points
}

// A coordinate of -0 may become 0.
pub fn Points.push(edit self, point: Vector) {
  (x, y, z) = (point.x.to_int_clamped(), point.y.to_int_clamped(), point.z.to_int_clamped())
  if vec3(F64(x), F64(y), F64(z)) == point { return @push_whole(x, y, z) }
  @edit_widened((edit points) => points.push(point))
}

pub inline fn Points.push_whole(edit self, x: Int, y: Int, z: Int) {
  if edit self is :packed(points) and Packed.of(x, y, z) is some(packed) {
    points.push(packed)
  } else {
    @edit_widened((edit points) => points.push(vec3(F64(x), F64(y), F64(z))))
  }
}

inline fn Points.edit_widened(edit self, change: fn(edit List<Vector>)) {
  if self is :packed(_) { self = :wide(@list()) }
  if edit self is :wide(points) { change(edit points) }
}

pub inline fn Points.size(self) -> Size {
  match self {
    :packed(points) => points.size
    :wide(points) => points.size
  }
}

// What `get` returns. It's 0 past the end.
pub spec fn Points.at(self, index: Int) -> Vector {
  opaque

  match self {
    :packed(points) => if points.get(index) is some(point) {
      point.position()
    } else {
      Vector.zero()
    }
    :wide(points) => points.get(index) else Vector.zero()
  }
}

pub inline fn Points.get(self, index: Size) -> Vector {
  claim index < @size() and identical(result, @at(index))

  match self {
    :packed(points) => points[index].position()
    :wide(points) => points[index]
  }
}

pub inline fn Points.prefetch(self, index: Size) {
  match self {
    :packed(points) => points.prefetch(index)
    :wide(points) => points.prefetch(index)
  }
}

pub fn Points.list(self) -> List<Vector> { List.filled_by(@size(), index => @get(index)) }

// `parts` is about how many as large as this will be added in all.
pub fn Points.append(edit self, more: Points, parts: Size) {
  if edit self is :packed(points) and more is :packed(added) {
    if points.is_empty() { points.reserve(added.size * parts) }
    points.extend(added)
    return
  }

  @edit_widened((edit points) => {
    if points.is_empty() { points.reserve(more.size() * parts) }
    for index in 0..more.size() { points.push(more.get(index)) }
  })
}
