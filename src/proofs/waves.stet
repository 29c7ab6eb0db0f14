// What's true of a wave between its steps.
part of nearest

// No query's limit rules out its winner.
spec fn Tree.has_wide_limits(
  self,
  queries: [Vector; wave_size],
  limits: [F32; wave_size],
  count: Int,
) -> Bool {
  every q in 0..min(count, wave_size) {
    if @can_search(queries[q]) { @bar(queries[q]) <= limits[q] }
  }
}

// Each query is to visit its winner's home at this height, unless it's left to a search of its own.
spec fn Tree.is_on_track(self, wave: Wave, side: Side, height: Int) -> Bool {
  every q in 0..min(wave.count, wave_size) {
    if @can_search(wave.queries[q]) {
      has_bit(wave.given_up, q) or wave.visits[side].has(q, @home(wave.queries[q], height))
    }
  }
}

// If the visit is to a node on the way to its query's winner, `near` has the next on that way.
spec fn Tree.keeps_home(
  self,
  queries: [Vector; wave_size],
  count: Int,
  visit: Visit,
  near: Mask,
  level: Int,
) -> Bool {
  query = queries.get(visit.query) else return true
  visit.query >= count
    or not @can_search(query)
    or visit.place != @home(query, level + 1)
    or lanes.has(near, @home_lane(query, level))
}

// The same for a leaf, unless the query has its winner already.
spec fn Tree.keeps_winner(
  self,
  queries: [Vector; wave_size],
  ids: [Id; wave_size],
  count: Int,
  visit: Visit,
  near: Mask,
) -> Bool {
  query = queries.get(visit.query) else return true
  visit.query >= count
    or not @can_search(query)
    or visit.place != @home(query, 0)
    or ids[visit.query] == @winner(query)
    or lanes.has(near, @winner_lane(query))
}

spec fn is_listed(items: [Visit], count: Int, q: Int, place: Int) -> Bool {
  any n in 0..min(count, items.size) { items[n].query == q and items[n].place == place }
}

spec fn Visits.has(self, q: Int, place: Int) -> Bool { is_listed(@items, @count, q, place) }

spec fn has_children(items: [Visit], count: Int, parent: Visit, children: Mask) -> Bool {
  every k in 0..width {
    if lanes.has(children, k) {
      is_listed(items, count, parent.query, parent.place * width + k)
    }
  }
}

spec fn Visits.has_children(self, parent: Visit, children: Mask) -> Bool {
  has_children(@items, @count, parent, children)
}

// `add_children` has got as far as `at`, and has the `rest` to go.
spec fn is_adding(
  items: [Visit],
  first: [Visit],
  count: Int,
  at: Int,
  parent: Visit,
  children: Mask,
  rest: Mask,
) -> Bool {
  end = count + children.count_ones()
  0 <= count <= at
    and items.size == first.size
    and (every n in 0..min(count, items.size) { items[n] == first[n] })
    and (rest == 0 or at + rest.count_ones() == end)
    and every k in 0..width {
      if lanes.has(children, k) {
        lanes.has(rest, k) or is_listed(items, min(at, end), parent.query, parent.place * width + k)
      }
    }
}

// Any lane of any leaf is either unused, or gives a limit that the winner is within.
proof fn Tree.lane_gives_a_limit(self, place: Int, k: Lane, query: Vector) {
  require @can_search(query), 0 <= place < @leaves.size

  spec rough = rough_square_of(@leaves[place].get(k), query.to_f32())
  claim rough == F32.infinity()
    or (@leaves[place].ids[k] < @points.size()
      and identical(rough, @rough_to(@leaves[place].ids[k], query)))
  claim rough == F32.infinity()
    or (0.0 <= rough <= 1e20 and @bar(query) <= as_rough_as(rough, @blur))

  if @order.get(place * width + k) is some(id) {
    @winner_beats(id, query)
  } else {
    nowhere_is_far(query.to_f32())
  }
}

spec fn square_of(x: F32, y: F32, z: F32) -> F32 {
  opaque

  rough_square(x, y, z)
}

proof fn nowhere_is_far(query: Vec3<F32>) {
  require Box.at(query).is_real()
  claim rough_square_of(nowhere, query) == F32.infinity()

  far = F32.infinity()
  prove square_of(far, far, far) == far
}

// Each query is the one at its origin.
spec fn Wave.is_from(self, queries: [Packet]) -> Bool {
  every q in 0..min(@count, wave_size) {
    queries.get(@origins[q] / width) is some(packet)
      and identical(@queries[q], packet.get(@origins[q] % width))
  }
}

spec fn is_origin(origins: [u8], count: Int, n: Int, k: Int) -> Bool {
  any q in 0..min(count, origins.size) { origins[q] == n * width + k }
}

// Whether it has the query in lane `k` of packet `n`.
spec fn Wave.has(self, n: Int, k: Int) -> Bool { is_origin(@origins, @count, n, k) }
