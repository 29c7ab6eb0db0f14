import random

import extra/space { Bounds }

fn plain_arrange(edit points: [Vector]) {
  if points.size <= 32 { return }

  var bounds = Bounds<F64>.empty()
  for point in points { bounds = bounds.expand_to_point(point) }
  axis = bounds.size().dominant_axis()
  split = 1 << ((points.size - 1).bit_width() - 1)
  sorted.select_nth(edit points, split, (a, b) => a.component(axis) < b.component(axis))
  plain_arrange(edit points[..split])
  plain_arrange(edit points[split..])
}

fn scattered(count: Size, extent: Int) -> List<Vector> {
  var rng = random.new(count)
  List.filled_by(count, _ => {
    vec3(F64(rng.below(extent)), F64(rng.below(extent)), F64(rng.below(extent)))
  })
}

test "putting points in spatial order loses none" {
  points = scattered(each(0, 33, 20_000), 81)
  expect in_spatial_order(points).sorted_by(at => (at.x, at.y, at.z))
    == points.sorted_by(at => (at.x, at.y, at.z))
}

test "points go in the plain order, whether or not they're packed" {
  points = scattered(each(32, 33, 64, 65, 1000, 20_000), each(1, 3, 1_000_000))
  var plain = copy points
  plain_arrange(edit plain)
  expect in_spatial_order(points) == plain
  expect arrange_scan(Points.of(points)).list() == plain
}
