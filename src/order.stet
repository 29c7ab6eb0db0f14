// Puts points that are close in space close in a list. Searching for them in that order is several
// times quicker than in a random one, as each search finds what it needs in the cache.
//
// A scan's order also decides its samples, and which of two equal readings is reported.
import parallel
import sorted
import vectors { Vec3 }
import ./lanes { greater, lesser }

// A part that's longer than this is shared between cores.
const shared_size = 1 << 13

// Orders the items so that each run of `run_size` lies close together, and so does each run of
// twice or four times that, and so on. For that, every split is at a power of two.
pub fn arrange<T: Plain, F: Float + Ordered>(
  edit items: [T],
  run_size: Size,
  at: pure fn(T) -> Vec3<F>,
) {
  if items.size <= run_size { return }

  split = 1 << ((items.size - 1).bit_width() - 1)
  match longest_axis(items, at) {
    0 => sorted.select_nth(edit items, split, (a, b) => at(a).x < at(b).x)
    1 => sorted.select_nth(edit items, split, (a, b) => at(a).y < at(b).y)
    else => sorted.select_nth(edit items, split, (a, b) => at(a).z < at(b).z)
  }

  if items.size > shared_size {
    parallel.parts(
      edit items,
      [0, split, items.size],
      (_, edit side) => arrange(edit side, run_size, at),
    )
  } else {
    arrange(edit items[..split], run_size, at)
    arrange(edit items[split..], run_size, at)
  }
}

fn longest_axis<T: Plain, F: Float + Ordered>(
  items: [T],
  at: pure fn(T) -> Vec3<F>,
) -> vectors.Axis {
  var low = at(items[0]), high = low
  for item in items {
    point = at(item)
    low = Vec3 { x: lesser(low.x, point.x), y: lesser(low.y, point.y), z: lesser(low.z, point.z) }
    high = Vec3 {
      x: greater(high.x, point.x),
      y: greater(high.y, point.y),
      z: greater(high.z, point.z),
    }
  }

  (high.to_f64() - low.to_f64()).dominant_axis()
}

// The order that a scan is inspected in.
pub fn in_spatial_order<F: Float + Ordered>(take points: List<Vec3<F>>) -> List<Vec3<F>> {
  arrange(edit points, 32, point => point)
  points
}
