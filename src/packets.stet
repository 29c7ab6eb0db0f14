// Searches for 32 queries at once, one in each lane of two packets. That suits a dense scan that's
// close to the drawing, where they all have the same dozen points to look at. It guesses how far
// away those are from the queries before. A lane that proves to be further, or whose answer isn't
// clear from rough distances, is left for another search.
part of nearest

// Queries share a search only if they're at most this many steps across, and this many from the
// points. Otherwise they'd each look at too many points that only the others need.
const max_run_steps = 20.0
const max_reach_steps = 8.0

const max_nodes = 32

// The parents of all the leaves that have a point within a squared distance of some queries.
// `limit` is that distance's rough limit.
type Nearby {
  squared_reach: F64 = 0.0,
  limit: F32 = 0.0,
  nodes: [u32; max_nodes] = [0; max_nodes],
  count: Size = 0,
}

// For each lane, the two least squared distances so far, and the point that has the least.
type Contest { best: Row = unused[0], second: Row = unused[0], ids: Ids }

// Finds the nearest point to each query that it can, and returns the other lanes.
fn Tree.search_together(self, queries: [Rough], edit ids: [Ids; group_size]) -> [Mask; group_size] {
  require queries.size <= group_size
  spec are_real = every rough in queries { is_real(rough) }
  claim if are_real {
    every n, rough in queries { @are_settled(rough, ids[n], result[n]) }
  }

  var unsure = [lanes.all; group_size], nearby = Nearby {}, expected: F64? = none, is_shared = false
  for pair_number in 0..queries.size.ceil_div(2) {
    invariant if are_real {
      every n, rough in queries { @are_settled(rough, ids[n], unsure[n]) }
    }

    invariant if are_real and is_shared {
      every rough in queries { @has_homes(nearby, rough) }
    }

    n = 2 * pair_number
    last = min(n + 1, queries.size - 1)
    box = Box.around_pair(queries[n], queries[last])
    if box.longest_side() > max_run_steps * @step { continue }

    // The margins are for a surface that slopes away, and for a query that's further between
    // points.
    squared_reach =
      1.1 * (expected else @expected_near(queries[n].get(0), ids[n][0])) + 0.2 * @step * @step
    if n == 0 {
      is_shared = @find_nearby(Box.around_all(queries), 1.5 * squared_reach, edit nearby)
    }

    if not is_shared and not @find_nearby(box, 1.5 * squared_reach, edit nearby) {
      expected = none
      continue
    }

    prove if are_real {
      @has_homes(nearby, queries[n]) and @has_homes(nearby, queries[last])
    }

    // A second try goes as far as those nodes allow.
    var pair = [Contest { ids: ids[n] }; 2]
    var reached = lesser(squared_reach, nearby.squared_reach)
    var limit = lesser(rough_limit(reached, @blur), nearby.limit)
    var widest = @hold_contests(queries[n], queries[last], box, nearby, limit, edit pair)
    if widest > reached and reached < nearby.squared_reach {
      (reached, limit) = (nearby.squared_reach, nearby.limit)
      widest = @hold_contests(queries[n], queries[last], box, nearby, limit, edit pair)
    }

    (ids[n], unsure[n]) = (pair[0].ids, @unclear(pair[0], proof_only(queries[n]), limit))
    (ids[last], unsure[last]) = (pair[1].ids, @unclear(pair[1], proof_only(queries[last]), limit))
    expected = lesser(widest, reached)
  }

  unsure
}

// About the squared distance to expect of the queries that are close to this one.
fn Tree.expected_near(self, query: Vec3<F32>, guess: Id) -> F64 {
  @squared_distance(@nearest(query.to_f64(), guess), query.to_f64()) + 0.25 * @step * @step
}

// Returns false if the queries in this box shouldn't share a search.
simd fn Tree.find_nearby(self, box: Box, squared_reach: F64, edit nearby: Nearby) -> Bool {
  claim if result {
    every rough: Rough {
      if box.holds(rough) { @has_homes(nearby, rough) }
    }
  }

  if box.longest_side() > max_run_steps * @step { return false }
  if squared_reach > (max_reach_steps * @step).powi(2) { return false }

  // Go down a level at a time, from the root.
  (nearby.squared_reach, nearby.limit) = (squared_reach, rough_limit(squared_reach, @blur))
  (nearby.nodes[0], nearby.count) = (0, 1)
  prove every query: Vector {
    if @is_wanted(query, box, nearby.limit) {
      @level_starts.size > 0 and nearby.has(@home(query, @level_starts.size))
    }
  } by {
    @winner_is_in_its_leaf(query)
  }

  for level in reverse 1..@level_starts.size {
    invariant every query: Vector {
      if @is_wanted(query, box, nearby.limit) { nearby.has(@home(query, level)) }
    }

    if not @find_children(box, level, edit nearby) { return false }
  }

  true
}

// Replaces the nodes with those of their children that are near. It's false if there's no room.
inline fn Tree.find_children(self, box: Box, level: Size, edit nearby: Nearby) -> Bool {
  claim identical(nearby.limit, old nearby.limit)
  claim every query: Vector {
    if result
        and @is_wanted(query, box, nearby.limit)
        and (old nearby).has(@home(query, level + 1)) {
      nearby.has(@home(query, level))
    }
  }

  (parents, count) = (nearby.nodes, replace(edit nearby.count, 0))
  for parent in parents[..count] {
    invariant identical(nearby.limit, old nearby.limit)

    near = @near_children(box, level, parent, nearby.limit)
    if nearby.count + near.count_ones() > max_nodes { return false }
    nearby.add(parent, near)
  }

  true
}

inline fn Nearby.add(edit self, parent: u32, children: Mask) {
  claim identical(@limit, old @limit)
  claim every place: Int {
    if (old self).has(place) { @has(place) }
  }

  claim every k in 0..width {
    if lanes.has(children, k) { @has(parent * width + k) }
  }

  var rest = children
  while rest != 0 {
    invariant every k in 0..width {
      if lanes.has(children, k) { lanes.has(rest, k) or @has(parent * width + k) }
    }

    child = parent * width + u32(lanes.lowest(rest))
    @nodes[@count] = child
    @count += 1
    rest = lanes.without_lowest(rest)
  }
}

// The children of a node that are within a limit of the box.
inline fn Tree.near_children(self, box: Box, level: Size, place: u32, limit: F32) -> Mask {
  claim every query: Vector {
    if @is_wanted(query, box, limit) and @home(query, level + 1) == place {
      lanes.has(result, @home_lane(query, level))
        and @home(query, level) == place * width + @home_lane(query, level)
    }
  }

  boxes = @places[@level_starts[level] + place]
  gaps = box.squared_gaps(boxes.low, boxes.high)
  prove every query: Vector {
    if @is_wanted(query, box, limit) and @home(query, level + 1) == place {
      gaps[@home_lane(query, level)] <= limit
        and @home(query, level) == place * width + @home_lane(query, level)
    }
  } by {
    @winner_is_in_its_box(query, level)
    boxes_are_no_further(
      box,
      boxes.box(@home_lane(query, level)),
      @points.at(@winner(query)).to_f32(),
      query.to_f32(),
    )
  }

  lanes.up_to(gaps, limit)
}

// Tries every point that's within `limit` of the box, and returns the worst lane's best.
simd fn Tree.hold_contests(
  self,
  first: Rough,
  second: Rough,
  box: Box,
  nearby: Nearby,
  limit: F32,
  edit pair: [Contest; 2],
) -> F64 {
  spec is_ready = box.holds(first)
    and box.holds(second)
    and not (limit > nearby.limit)
    and not nearby.limit.is_nan()
    and @has_homes(nearby, first)
    and @has_homes(nearby, second)
  claim if is_ready {
    @is_over(pair[0], first, limit) and @is_over(pair[1], second, limit)
  }

  var a = Contest { ids: pair[0].ids }, b = Contest { ids: pair[1].ids }
  for n, node in nearby.nodes[..nearby.count] {
    invariant @has_tried_nodes(a, first, box, limit, nearby.nodes, n)
      and @has_tried_nodes(b, second, box, limit, nearby.nodes, n)

    spec (a_before, b_before) = (a, b)
    var leaves = @near_children(box, 0, node, limit)
    while leaves != 0 {
      invariant @has_tried(a, a_before, first, box, limit, 1, node, leaves)
        and @has_tried(b, b_before, second, box, limit, 1, node, leaves)

      @enter_leaf(
        Int(node) * width + lanes.lowest(leaves),
        first,
        second,
        box,
        limit,
        edit a,
        edit b,
      )
      leaves = lanes.without_lowest(leaves)
    }
  }

  (pair[0], pair[1]) = (a, b)
  F64(lanes.greatest(lanes.greater_each(a.best, b.best)))
}

inline fn Tree.enter_leaf(
  self,
  place: Size,
  first: Rough,
  second: Rough,
  box: Box,
  limit: F32,
  edit a: Contest,
  edit b: Contest,
) {
  claim @has_tried(a, old a, first, box, limit, 0, place, 0)
    and @has_tried(b, old b, second, box, limit, 0, place, 0)

  leaf = @leaves[place]
  gaps = box.squared_gaps(leaf.at, leaf.at)
  var near = lanes.up_to(gaps, limit)
  prove every query: Vector {
    if @is_wanted(query, box, limit) and @home(query, 0) == place {
      gaps[@winner_lane(query)] <= limit
    }
  } by {
    @winner_is_in_its_leaf(query)
    rough_point_is_real(@points.at(@winner(query)))
    boxes_are_no_further(
      box,
      Box.at(leaf.get(@winner_lane(query))),
      @points.at(@winner(query)).to_f32(),
      query.to_f32(),
    )
  }

  while near != 0 {
    spec (a_before, b_before, had) = (a, b, near)
    k = lanes.lowest(near)
    near = lanes.without_lowest(near)
    a.enter(first, leaf.get(k), leaf.ids[k])
    b.enter(second, leaf.get(k), leaf.ids[k])
    proof @one_more_entrant(a, a_before, old a, first, box, limit, place, k, had, near)
    proof @one_more_entrant(b, b_before, old b, second, box, limit, place, k, had, near)
  }
}

inline fn Contest.enter(edit self, queries: Rough, point: Vec3<F32>, id: Id) {
  claim every k in 0..width {
    @has_scored(old self, k, rough_square_of(point, queries.get(k)), id)
  }

  for k in 0..width {
    invariant every j in 0..k {
      @has_scored(old self, j, rough_square_of(point, queries.get(j)), id)
    }

    offset = point - queries.get(k)
    distance = rough_square(offset.x, offset.y, offset.z)
    @ids[k] = if distance < @best[k] { id } else { @ids[k] }
    @second[k] = lesser(greater(@best[k], distance), @second[k])
    @best[k] = lesser(distance, @best[k])
  }
}

// The lanes whose winner may be out of reach, or may have won only by rounding.
simd fn Tree.unclear(self, contest: Contest, queries: ProofOnly<Rough>, limit: F32) -> Mask {
  claim if @is_over(contest, queries, limit) { @are_settled(queries, contest.ids, result) }

  prove every k in 0..width {
    every query: Vector {
      if @is_over(contest, queries, limit)
          and @is_query(query, queries, k)
          and @is_clear(contest, k, limit) {
        contest.ids[k] == @winner(query)
      }
    }
  } by {
    @clear_lane_has_won(contest, queries, limit, k, query)
  }

  lanes.mask_of(k => not @is_clear(contest, k, limit))
}

inline fn Tree.is_clear(self, contest: Contest, k: Lane, limit: F32) -> Bool {
  rivals = as_rough_as(contest.best[k], @blur)
  (rivals <= limit) & (rivals < contest.second[k])
}

simd fn Box.around_all(queries: [Rough]) -> Box {
  spec are_real = every rough in queries { is_real(rough) }
  claim if are_real {
    every rough in queries { result.holds(rough) }
  }

  var low = copy queries[0], high = copy queries[0]
  for n in 1..queries.size {
    invariant if are_real {
      is_real(low) and is_real(high) and every m in 0..n { is_between(low, queries[m], high) }
    }

    low = low.least(queries[n])
    high = high.greatest(queries[n])
  }

  Box.between(low, high)
}

simd fn Box.around_pair(first: Rough, second: Rough) -> Box {
  claim if is_real(first) and is_real(second) { result.holds(first) and result.holds(second) }

  (low, high) = (first.least(second), first.greatest(second))
  Box.between(low, high)
}

inline fn Box.between(low: Rough, high: Rough) -> Box {
  claim every rough: Rough {
    if is_real(low) and is_real(high) and is_between(low, rough, high) { result.holds(rough) }
  }

  Box {
    low: vec3(lanes.least(low.x), lanes.least(low.y), lanes.least(low.z)),
    high: vec3(lanes.greatest(high.x), lanes.greatest(high.y), lanes.greatest(high.z)),
  }
}

inline fn Box.longest_side(self) -> F64 {
  sides = @high - @low
  F64(greater(greater(sides.x, sides.y), sides.z))
}

// The squared distances from this box to 16 others.
inline fn Box.squared_gaps(self, low: [Row; 3], high: [Row; 3]) -> Row {
  claim every k in 0..width {
    identical(result[k], @rough_gap_to(Boxes { low, high }.box(k)))
  }

  var gaps = [F32(0); width]
  for k in 0..width {
    gaps[k] = rough_square(
      gap_between(@low.x, @high.x, low[0][k], high[0][k]),
      gap_between(@low.y, @high.y, low[1][k], high[1][k]),
      gap_between(@low.z, @high.z, low[2][k], high[2][k]),
    )
  }

  gaps
}

// The signed distance from one range to another.
inline fn gap_between(low: F32, high: F32, other_low: F32, other_high: F32) -> F32 {
  lesser(greater(other_low - high, 0.0), other_high - low)
}
