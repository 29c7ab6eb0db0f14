import random
import vectors { vec3 }
import ./units { max_coordinate }

type Coordinate = Int where -max_coordinate <= it <= max_coordinate
type Whole { x: Coordinate, y: Coordinate, z: Coordinate }

fn Whole.vector(self) -> Vector { vec3(F64(@x), F64(@y), F64(@z)) }

// The plain search. It looks at every point, and uses integers, so nothing is rounded.
fn plain_nearest(points: [Whole], query: Whole, limit: Int, accepts: fn(Size) -> Bool) -> Size? {
  var best: Size? = none, best_distance = limit + 1
  for id, point in points {
    distance = (point.x - query.x).pow(2) + (point.y - query.y).pow(2) + (point.z - query.z).pow(2)
    if distance < best_distance and accepts(id) { (best, best_distance) = (id, distance) }
  }

  best
}

fn expect_plain_choices(points: [Whole], queries: [Whole]) {
  tree = Tree.new(points.map(point => point.vector()))
  for query in queries {
    expected = plain_nearest(points, query, 1 << 60, _ => true) else panic("there are points")
    for guess in [points[expected], points[points.size - 1], query] {
      expect tree.nearest(query.vector(), guess.vector()) == expected
    }
  }
}

fn scattered(edit rng: random.Rng, count: Size, extent: Int) -> List<Whole> {
  List.filled_by(count, _ => Whole {
    x: rng.below(2 * extent + 1) - extent,
    y: rng.below(2 * extent + 1) - extent,
    z: rng.below(2 * extent + 1) - extent,
  })
}

test "any points give a plain search's choices" (first: Whole, rest: [Whole], queries: [Whole]) {
  expect_plain_choices([first] + rest, queries)
}

// In a small space, most choices are ties and many points are repeated.
test "trees of every shape give a plain search's choices" {
  count = each(1, 31, 32, 33, 255, 256, 257, 2048, 2049, 20_000)
  extent = each(0, 3, 40, max_coordinate)
  var rng = random.new(count + extent)
  points = scattered(edit rng, count, extent)
  expect_plain_choices(points, scattered(edit rng, 40, min(extent + 2, max_coordinate)))
}

test "a search with a limit and a filter gives a plain search's choices" (
  seed: u32,
  count: u8,
  limit: u8,
  one_in: u8,
) {
  var rng = random.new(seed)
  points = scattered(edit rng, 2 * Int(count) + 1, 8)
  tree = Tree.new(points.map(point => point.vector()))
  period = Int(one_in) + 1
  for query in scattered(edit rng, 10, 10) {
    expect tree.nearest_where(query.vector(), F64(limit), id => id % period == 0)
      == plain_nearest(points, query, limit, id => id % period == 0)

    var visited = List<Size>()
    tree.each_within(query.vector(), F64(limit), id => visited.push(id))
    expect visited.sorted() == List.filled_by(points.size, id => Size(id)).filter(id => {
      plain_nearest([points[id]], query, limit, _ => true) is not none
    })
  }
}

test "across the whole range, one square micrometer decides" {
  far = max_coordinate
  query = Whole { x: -far, y: -far, z: 0 }
  points = [Whole { x: far, y: far, z: 1 }, Whole { x: far, y: far, z: 0 }]
  tree = Tree.new(points.map(point => point.vector()))
  expect tree.nearest(query.vector(), points[0].vector()) == 1
}

test "putting points in spatial order loses none" {
  var rng = random.new(1)
  points = scattered(edit rng, each(0, 33, 20_000), 40).map(point => point.vector())
  expect in_spatial_order(points).sorted_by(at => (at.x, at.y, at.z))
    == points.sorted_by(at => (at.x, at.y, at.z))
}
