// Searches for 32 queries at once, one in each lane of two packets. That suits a dense scan that's
// close to the drawing, where they all have the same dozen points to look at. It guesses how far
// away those are from the queries before. A lane that proves to be further, or whose answer isn't
// clear from rough distances, is left for another search.
part of nearest

// Queries share a search only if they're at most this many steps across, and this many from the
// points. Otherwise they'd each look at too many points that only the others need.
const max_run_steps = 20.0
const max_reach_steps = 8.0

const max_nodes = 32

// The parents of all the leaves that have a point within a squared distance of some queries.
type Nearby { squared_reach: F64 = 0.0, nodes: [u32; max_nodes] = [0; max_nodes], count: Size = 0 }

// For each lane, the two least squared distances so far, and the point that has the least.
type Contest { best: Row, second: Row, ids: Ids }

// Finds the nearest point to each query that it can, and leaves the other lanes set in `unsure`.
fn Tree.search_together(self, queries: [Rough], edit ids: [Ids], edit unsure: [Mask]) {
  var nearby = Nearby {}, expected: F64? = none, is_shared = false
  for n in 0..queries.size by 2 {
    last = min(n + 1, queries.size - 1)
    box = Box.around_pair(queries[n], queries[last])
    if box.longest_side() > max_run_steps * @step { continue }

    // The margins are for a surface that slopes away, and for a query that's further between
    // points.
    squared_reach =
      1.1 * (expected else @expected_near(queries[n].get(0), ids[n][0])) + 0.2 * @step * @step
    if n == 0 {
      is_shared = @find_nearby(Box.around_all(queries), 1.5 * squared_reach, edit nearby)
    }

    if not is_shared and not @find_nearby(box, 1.5 * squared_reach, edit nearby) {
      expected = none
      continue
    }

    // A second try goes as far as those nodes allow.
    var pair = [Contest { best: unused[0], second: unused[0], ids: ids[n] }; 2]
    var reached = lesser(squared_reach, nearby.squared_reach)
    var widest = @hold_contests(queries[n], queries[last], box, nearby, reached, edit pair)
    if widest > reached and reached < nearby.squared_reach {
      reached = nearby.squared_reach
      widest = @hold_contests(queries[n], queries[last], box, nearby, reached, edit pair)
    }

    limit = rough_limit(reached, @blur)
    (ids[n], unsure[n]) = (pair[0].ids, @unclear(pair[0], limit))
    (ids[last], unsure[last]) = (pair[1].ids, @unclear(pair[1], limit))
    expected = lesser(widest, reached)
  }
}

// About the squared distance to expect of the queries that are close to this one.
fn Tree.expected_near(self, query: Vec3<F32>, guess: Id) -> F64 {
  @squared_distance(@nearest(query.to_f64(), guess), query.to_f64()) + 0.25 * @step * @step
}

// Returns false if the queries in this box shouldn't share a search.
simd fn Tree.find_nearby(self, box: Box, squared_reach: F64, edit nearby: Nearby) -> Bool {
  if box.longest_side() > max_run_steps * @step { return false }
  if squared_reach > (max_reach_steps * @step).powi(2) { return false }

  // Go down a level at a time, from the root.
  limit = rough_limit(squared_reach, @blur)
  (nearby.squared_reach, nearby.nodes[0], nearby.count) = (squared_reach, 0, 1)
  for level in reverse 1..@level_starts.size {
    parents = nearby.nodes
    for parent in parents[..replace(edit nearby.count, 0)] {
      boxes = @places[@level_starts[level] + parent]
      near = lanes.up_to(box.squared_gaps(boxes.low, boxes.high), limit)
      if nearby.count + near.count_ones() > max_nodes { return false }
      lanes.visit(near, k => {
        nearby.nodes[nearby.count] = parent * width + u32(k)
        nearby.count += 1
      })
    }
  }

  true
}

// Tries every point that's within `squared_reach` of the box, and returns the worst lane's best.
simd fn Tree.hold_contests(
  self,
  first: Rough,
  second: Rough,
  box: Box,
  nearby: Nearby,
  squared_reach: F64,
  edit pair: [Contest; 2],
) -> F64 {
  limit = rough_limit(squared_reach, @blur)
  var a = Contest { ..pair[0], best: unused[0], second: unused[0] }
  var b = Contest { ..pair[1], best: unused[0], second: unused[0] }
  for node in nearby.nodes[..nearby.count] {
    boxes = @places[node]
    var leaves = lanes.up_to(box.squared_gaps(boxes.low, boxes.high), limit)
    while leaves != 0 {
      leaf = @leaves[Int(node) * width + lanes.lowest(leaves)]
      leaves &= leaves - 1
      var near = lanes.up_to(box.squared_gaps(leaf.at, leaf.at), limit)
      while near != 0 {
        k = lanes.lowest(near)
        near &= near - 1
        a.enter(first, leaf.get(k), leaf.ids[k])
        b.enter(second, leaf.get(k), leaf.ids[k])
      }
    }
  }

  (pair[0], pair[1]) = (a, b)
  F64(lanes.greatest(lanes.joined(a.best, b.best, (x, y) => greater(x, y))))
}

inline fn Contest.enter(edit self, queries: Rough, point: Vec3<F32>, id: Id) {
  for k in 0..width {
    offset = queries.get(k) - point
    distance = rough_square(offset.x, offset.y, offset.z)
    @ids[k] = if distance < @best[k] { id } else { @ids[k] }
    @second[k] = lesser(greater(@best[k], distance), @second[k])
    @best[k] = lesser(distance, @best[k])
  }
}

// The lanes whose winner may be out of reach, or may have won only by rounding.
simd fn Tree.unclear(self, contest: Contest, limit: F32) -> Mask {
  ~lanes.mask_of(k => {
    rivals = as_rough_as(contest.best[k], @blur)
    (rivals <= limit) & (rivals < contest.second[k])
  })
}

simd fn Box.around_all(queries: [Rough]) -> Box {
  var low = copy queries[0], high = copy queries[0]
  for rough in queries[1..] {
    low = low.joined(rough, (a, b) => lesser(a, b))
    high = high.joined(rough, (a, b) => greater(a, b))
  }

  Box.between(low, high)
}

simd fn Box.around_pair(first: Rough, second: Rough) -> Box {
  Box.between(
    first.joined(second, (a, b) => lesser(a, b)),
    first.joined(second, (a, b) => greater(a, b)),
  )
}

inline fn Box.between(low: Rough, high: Rough) -> Box {
  Box {
    low: vec3(lanes.least(low.x), lanes.least(low.y), lanes.least(low.z)),
    high: vec3(lanes.greatest(high.x), lanes.greatest(high.y), lanes.greatest(high.z)),
  }
}

inline fn Box.longest_side(self) -> F64 {
  sides = @high - @low
  F64(greater(greater(sides.x, sides.y), sides.z))
}

// The squared distances from this box to 16 others.
inline fn Box.squared_gaps(self, low: [Row; 3], high: [Row; 3]) -> Row {
  var gaps = [F32(0); width]
  for k in 0..width {
    gaps[k] = rough_square(
      greater(greater(low[0][k] - @high.x, @low.x - high[0][k]), 0.0),
      greater(greater(low[1][k] - @high.y, @low.y - high[1][k]), 0.0),
      greater(greater(low[2][k] - @high.z, @low.z - high[2][k]), 0.0),
    )
  }

  gaps
}
