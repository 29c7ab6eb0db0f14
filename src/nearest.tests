import random
import vectors { vec3 }
import ./shapes { any_rows, any_vector }
import ./sheets { Strip }
import ./units { max_coordinate }

type Coordinate = Int where -max_coordinate <= it <= max_coordinate
type Whole { x: Coordinate, y: Coordinate, z: Coordinate }

fn Whole.vector(self) -> Vector { vec3(F64(@x), F64(@y), F64(@z)) }

fn Whole.near(at: Vector) -> Whole {
  Whole { x: at.x.to_int_clamped(), y: at.y.to_int_clamped(), z: at.z.to_int_clamped() }
}

// The plain search. It looks at every point, and uses integers, so nothing is rounded.
fn plain_nearest(points: [Whole], query: Whole, limit: Int, accepts: fn(Id) -> Bool) -> Id? {
  var best: Id? = none, best_distance = limit + 1
  for id, point in points {
    distance = (point.x - query.x).pow(2) + (point.y - query.y).pow(2) + (point.z - query.z).pow(2)
    if distance < best_distance and accepts(u32(id)) { (best, best_distance) = (u32(id), distance) }
  }

  best
}

fn tree_of(points: [Whole]) -> Tree {
  Tree.new(Points.of(points.map(point => point.vector())), direction_of)
}

// The points face every which way.
fn direction_of(id: Id) -> Vector {
  vec3(F64(id % 3) - 1.0, F64(id % 5) - 2.0, F64(id % 7) - 3.0).normalize_or_zero()
}

// Mapping the cells of more points than this makes a test slow.
const max_mapped = 600

fn expect_plain_choices(points: [Whole], queries: [Whole]) {
  var tree = tree_of(points)
  choices = queries.map(query => {
    plain_nearest(points, query, 1 << 60, _ => true) else panic("there are points")
  })

  for k, query in queries {
    expected = choices[k]
    for guess in [expected, 0, u32(points.size - 1)] {
      expect tree.nearest(query.vector(), guess) == expected
    }
  }

  for has_cells in [false, points.size <= max_mapped] {
    if has_cells { tree.map_cells() }
    for guess in [no_guess, u32(points.size - 1)] {
      expect tree.nearest_in_packets(queries.map(query => query.vector()), guess) == choices
    }
  }
}

fn Tree.nearest_in_packets(self, queries: [Vector], guess: Id) -> List<Id> {
  var wave = Wave.new()
  queries.chunks(group_size * width).list().flat_map(group => {
    count = group.size.ceil_div(width)
    var packets = [Packet {}; group_size], ids = [[guess; width]; group_size]
    for k in 0..count * width {
      packets[k / width].set(k % width, group[min(k, group.size - 1)])
    }

    @nearest_each(packets, count, edit ids, edit wave)
    List.filled_by(group.size, k => ids[k / width][k % width])
  })
}

fn scattered(edit rng: random.Rng, count: Size, extent: Int) -> List<Whole> {
  List.filled_by(count, _ => Whole {
    x: rng.below(2 * extent + 1) - extent,
    y: rng.below(2 * extent + 1) - extent,
    z: rng.below(2 * extent + 1) - extent,
  })
}

test "any points give a plain search's choices" (first: Whole, rest: [Whole], queries: [Whole]) {
  expect_plain_choices([first] + rest, queries)
}

// In a small space, most choices are ties and many points are repeated.
test "trees of every shape give a plain search's choices" {
  count = each(1, 15, 16, 17, 31, 32, 33, 255, 256, 257, 2048, 2049, 4096, 4097, 20_000)
  extent = each(0, 3, 40, max_coordinate)
  var rng = random.new(count + extent)
  points = scattered(edit rng, count, extent)
  expect_plain_choices(points, scattered(edit rng, 40, min(extent + 2, max_coordinate)))
}

test "a search with a limit and a filter gives a plain search's choices" (
  seed: u32,
  count: u8,
  limit: u8,
  one_in: u8,
) {
  var rng = random.new(seed)
  points = scattered(edit rng, 2 * Int(count) + 1, 8)
  tree = tree_of(points)
  period = Int(one_in) + 1
  any_way = Facing { direction: vec3(0.0, 0.0, 1.0) }
  for query in scattered(edit rng, 10, 10) {
    expect tree.nearest_where(query.vector(), F64(limit), any_way, id => id % period == 0)
      == plain_nearest(points, query, limit, id => id % period == 0)

    var visited = List<Size>()
    tree.each_within(query.vector(), F64(limit), any_way, id => visited.push(id))
    expect visited.sorted() == List.filled_by(points.size, id => Size(id)).filter(id => {
      plain_nearest([points[id]], query, limit, _ => true) is not none
    })
  }
}

test "across the whole range, one square micrometer decides" {
  far = max_coordinate
  query = Whole { x: -far, y: -far, z: 0 }
  points = [Whole { x: far, y: far, z: 1 }, Whole { x: far, y: far, z: 0 }]
  tree = tree_of(points)
  expect tree.nearest(query.vector(), 0) == 1
}

// The searches are proved to agree with a plain one in F64s, and this is why that's exact.
test "a squared distance between whole points isn't rounded" (point: Whole, query: Whole) {
  expect 3 * (2 * max_coordinate).pow(2) < 1 << 53
  exact = (point.x - query.x).pow(2) + (point.y - query.y).pow(2) + (point.z - query.z).pow(2)
  expect tree_of([point]).squared_distance(0, query.vector()).to_int() == exact
}

// An F32 can't tell these points apart.
test "far from the origin, close points give a plain search's choices" (seed: u32, count: u8) {
  var rng = random.new(seed)
  far = max_coordinate - 10
  shifted = scattered(edit rng, 2 * Int(count) + 21, 10)
    .map(point => Whole { x: point.x + far, y: point.y - far, z: point.z + far })
  expect_plain_choices(shifted[20..], shifted[..20] + scattered(edit rng, 5, max_coordinate))
}

test "a search that passes over some directions gives a plain search's choices" (
  seed: u32,
  way: u8,
  low: i8,
) {
  var rng = random.new(seed)
  points = scattered(edit rng, 600, 30).sorted_by(point => point.x)
  tree = Tree.new(Points.of(points.map(point => point.vector())), id => direction_of(id / 100))
  facing = Facing {
    direction: direction_of(way),
    low: F64(low) / 128.0,
    high: F64(low) / 128.0 + 0.4,
  }

  for query in scattered(edit rng, 10, 30) {
    expect tree.nearest_where(
      query.vector(),
      900.0,
      facing,
      id => facing.has(direction_of(id / 100)),
    ) == plain_nearest(points, query, 900, id => facing.has(direction_of(id / 100)))
  }
}

test "a point that's just at the limit of the directions isn't passed over" (seed: u32) {
  var rng = random.new(seed)
  (own, direction) =
    (any_vector(edit rng).normalize_or_zero(), any_vector(edit rng).normalize_or_zero())
  tree = Tree.new(Points.of([Vector.zero()]), _ => own)
  facing = Facing { direction, low: direction.dot(own), high: direction.dot(own) }
  expect tree.may_have(Vector.zero(), 1.0, facing)
}

fn Facing.has(self, other: Vector) -> Bool { @low <= @direction.dot(other) <= @high }

// Many queries are just midway between points of the grid, or a micrometer from that.
test "dense queries on, over and beside a grid give a plain search's choices" (seed: u32) {
  set_time_limit(120s)
  var rng = random.new(seed)
  step = [2, 10, 1000][rng.below(3)]
  corner = [0, 100_000, max_coordinate - 100_000][rng.below(3)]
  slope = rng.below(3)
  points = List.filled_by(400, k => Whole {
    x: corner + k % 20 * step,
    y: corner + k / 20 * step,
    z: -corner + k % 20 * slope,
  })

  center = Whole { ..points[rng.below(400)], z: -corner + [0, 1, 3, 50][rng.below(4)] * step }
  queries = scattered(edit rng, 1 + rng.below(300), 1 + rng.below(8)).map(offset => Whole {
    x: center.x + offset.x * step / 2 + rng.below(3) - 1,
    y: center.y + offset.y * step / 2,
    z: center.z + offset.z * step / 8,
  })

  expect_plain_choices(points, queries)
}

// A search that was unsure of every lane would meet its claims, and only be slow.
test "a search of packets settles most dense queries by itself" {
  tree = tree_of(List.filled_by(400, k => Whole { x: k % 20 * 100, y: k / 20 * 100, z: 0 }))
  var rng = random.new(1), queries = [Rough {}; 4], ids = [[Id(0); width]; group_size]
  for edit rough in queries {
    for k in 0..width {
      rough.set(k, (vec3(1000.0, 1000.0, 0.0) + any_vector(edit rng) * 40.0).to_f32())
    }
  }

  expect tree.search_together(queries, edit ids)[..4].sum(unsure => unsure.count_ones()) < 8
}

// The center of a ball is about as near to every leaf as to any other.
test "queries inside a ball give a plain search's choices" {
  var rng = random.new(1)
  points = List.filled_by(3000, _ => {
    Whole.near(any_vector(edit rng).normalize_or_zero() * 50_000.0)
  })

  expect_plain_choices(points, scattered(edit rng, 70, each(0, 5000, 30_000)))
}

// Halves the way between two queries until they're a micrometer apart, and have different points.
fn across_a_wall(tree: Tree, from: Vector, to: Vector) -> (Vector, Vector) {
  var a = from, b = to
  while (a - b).length() > 1.0 {
    middle = (a + b) / 2.0
    if tree.nearest(middle, 0) == tree.nearest(a, 0) { a = middle } else { b = middle }
  }

  (a, b)
}

// Cells that are long and thin, and many points that are as far from one line, are the hard cases.
test "a walk to near either side of a wall gives a plain search's choice" (seed: u32) {
  set_time_limit(120s)
  var rng = random.new(seed)
  points = any_rows(edit rng).map(row => Whole.near(row.at))
  var tree = tree_of(points)
  tree.map_cells()

  var queries = List<Whole>()
  for _ in 0..20 {
    (a, b) = across_a_wall(tree, any_vector(edit rng) * 5000.0, any_vector(edit rng) * 5000.0)
    queries.extend([Whole.near(a), Whole.near(b)])
  }

  expect tree.nearest_in_packets(queries.map(query => query.vector()), 0).map(id => some(id))
    == queries.map(query => plain_nearest(points, query, 1 << 60, _ => true))
}

// The points are meters apart, so an F32 can't tell which side of a wall these queries are on.
test "a walk to within rounding of a wall gives a plain search's choice" {
  var rng = random.new(each(0..4))
  points = scattered(edit rng, 30, 2_000_000)
  tree = tree_of(points)
  var queries = List<Whole>()
  for _ in 0..30 {
    // Some are outside the cube that the cells cover.
    extent = [2e6, 6e6][rng.below(2)]
    (a, _) = across_a_wall(tree, any_vector(edit rng) * extent, any_vector(edit rng) * extent)
    if a.max_abs_component() > F64(max_coordinate - 2) { continue }
    queries.append(scattered(edit rng, 8, 1).map(offset => Whole.near(a + offset.vector())))
  }

  expect_plain_choices(points, queries)
}

// Four cells nearly meet in each square of the grid, and two of them share a very narrow wall.
test "a walk to a corner of a slightly uneven grid gives a plain search's choice" {
  var rng = random.new(each(0..4))
  step = 100_000
  points = List.filled_by(25, k => Whole {
    x: k % 5 * step + rng.below(21),
    y: k / 5 * step + rng.below(21),
    z: 0,
  })

  queries = List.filled_by(600, _ => Whole {
    x: rng.below(4) * step + step / 2 + rng.below(21),
    y: rng.below(4) * step + step / 2 + rng.below(21),
    z: 0,
  })

  expect_plain_choices(points, queries)
}

// From far enough above, a point that's a little higher is nearer than any around it.
test "queries beyond the cube that the cells cover give a plain search's choices" {
  var rng = random.new(1)
  points = List.filled_by(49, k => Whole { x: k % 7 * 1000, y: k / 7 * 1000, z: rng.below(60) })
  queries =
    List.filled_by(200, _ => Whole { x: rng.below(6000), y: rng.below(6000), z: rng.below(70_000) })
  expect_plain_choices(points, queries)
}

test "every point of a bent sheet gets a cell" {
  var tree = tree_of(
    Strip { legs: [5000.0, 3000.0], bends: [90.0], width: 4000.0 }.rows(:top)
      .map(row => Whole.near(row.at))
  )
  tree.map_cells()
  cells = tree.cells else panic("they were just mapped")
  for id in 0..tree.points.size() { expect cells.walls[id].to[0] != lost }
}
