// Puts points that are close in space close in a list. Searching for them in that order is several
// times quicker than in a random one, as each search finds what it needs in the cache.
//
// A scan's order also decides its samples, and which of two equal readings is reported.
import parallel
import sorted
import vectors { Vec3, vec3 }
import ./lanes { greater, lesser, width }
import ./points { Points }
import ./units { Vector }

// A part that's longer than this is shared between cores.
const shared_size = 1 << 13

// A scan's points are left in any order within runs of this many.
const scan_run = 32

// The order that a scan is inspected in.
pub fn arrange_scan(take scan: Points) -> Points {
  claim result.size() == (old scan).size()

  match take scan {
    :packed(points) => :packed(packed_in_spatial_order(points))
    :wide(points) => :wide(in_spatial_order(points))
  }
}

fn packed_in_spatial_order(take list: List<points.Packed>) -> List<points.Packed> {
  arrange(
    edit list,
    scan_run,
    point => point.position(),
    (edit part, split, sides) => {
      axis = sides.dominant_axis()
      sorted.select_nth(edit part, split, (a, b) => a.key(axis) < b.key(axis))
    },
  )

  list
}

pub fn in_spatial_order(take points: List<Vector>) -> List<Vector> {
  arrange(
    edit points,
    scan_run,
    point => point,
    (edit part, split, sides) => match sides.dominant_axis() {
      0 => sorted.select_nth(edit part, split, (a, b) => a.x < b.x)
      1 => sorted.select_nth(edit part, split, (a, b) => a.y < b.y)
      else => sorted.select_nth(edit part, split, (a, b) => a.z < b.z)
    },
  )

  points
}

// The order for the leaves of a tree. Its cuts are a little askew, so a line of a grid is cut in
// one place and isn't dealt out at random. That keeps the leaves' boxes from overlapping.
pub fn arrange_in_leaves(edit entries: [Entry]) {
  arrange(
    edit entries,
    width,
    entry => entry.position(),
    (edit part, split, sides) => {
      longest = sides.dominant_axis()
      (one, other) = ((longest + 1) % 3, (longest + 2) % 3)
      next = if sides.component(one) >= sides.component(other) { one } else { other }
      sorted.select_nth(edit part, split, (a, b) => a.key(longest, next) < b.key(longest, next))
    },
  )
}

// A point of a tree. Its coordinates are an array so that a key can pick them without a branch.
pub data Entry { at: [F32; 3], id: u32 }

inline fn Entry.position(self) -> Vec3<F32> { vec3(@at[0], @at[1], @at[2]) }

inline fn Entry.key(self, longest: vectors.Axis, next: vectors.Axis) -> F32 {
  @at[next].mul_add(1.0 / 1024.0, @at[longest])
}

// Orders the items so that each run of `run_size` lies close together, and so does each run of
// twice or four times that, and so on. For that, every split is at a power of two. `divide` makes
// one split, and is given the sides of the box around the part.
fn arrange<T: Plain, F: Float + Ordered>(
  edit items: [T],
  run_size: Size,
  at: pure fn(T) -> Vec3<F>,
  divide: pure fn(edit [T], Size, Vector),
) {
  if items.size <= run_size { return }

  split = 1 << ((items.size - 1).bit_width() - 1)
  divide(edit items, split, box_sides(items, at))
  if items.size > shared_size {
    parallel.parts(
      edit items,
      [0, split, items.size],
      (_, edit side) => arrange(edit side, run_size, at, divide),
    )
  } else {
    arrange(edit items[..split], run_size, at, divide)
    arrange(edit items[split..], run_size, at, divide)
  }
}

const row_size = 8

simd fn box_sides<T: Plain, F: Float + Ordered>(items: [T], at: pure fn(T) -> Vec3<F>) -> Vector {
  require items.size >= row_size

  first = at(items[0])
  var low = [[first.x; row_size], [first.y; row_size], [first.z; row_size]], high = copy low
  for start in 0..items.size by row_size {
    from = min(start, items.size - row_size)
    row = items[from..from + row_size]
    for k in 0..row_size {
      point = at(row[k])
      (low[0][k], high[0][k]) = (lesser(low[0][k], point.x), greater(high[0][k], point.x))
      (low[1][k], high[1][k]) = (lesser(low[1][k], point.y), greater(high[1][k], point.y))
      (low[2][k], high[2][k]) = (lesser(low[2][k], point.z), greater(high[2][k], point.z))
    }
  }

  vec3(ends(high[0]).1, ends(high[1]).1, ends(high[2]).1).to_f64()
    - vec3(ends(low[0]).0, ends(low[1]).0, ends(low[2]).0).to_f64()
}

inline fn ends<F: Float + Ordered>(row: [F; row_size]) -> (F, F) {
  var least = row[0], most = row[0]
  for k in 1..row_size {
    (least, most) = (lesser(least, row[k]), greater(most, row[k]))
  }

  (least, most)
}
