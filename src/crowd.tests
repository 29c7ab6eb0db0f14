import random
import ./order
import ./shapes { any_vector }

test "it counts the points that a plain search counts" (seed: u32) {
  var rng = random.new(seed)
  size = 1 + rng.below([100, 10_000][rng.below(2)])
  points = order.in_spatial_order(List.filled_by(size, _ => any_vector(edit rng)))
  (index, radius) = (rng.below(size), 3.0 * rng.float())
  count = List
    .filled_by(size, k => k)
    .count(k => k % 3 != 0 and (points[k] - points[index]).length_squared() <= radius * radius)
  crowd = Crowd.of(points)
  expect crowd.has_near(index, radius, count, k => k % 3 != 0)
  expect not crowd.has_near(index, radius, count + 1, k => k % 3 != 0)
}
