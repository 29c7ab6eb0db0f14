// What's true of a search of packets between its steps. It only has rough queries, so each fact is
// about any true query that rounds to one of them.
part of nearest

spec fn is_real(rough: Rough) -> Bool {
  every k in 0..width {
    -1.1e9 <= rough.x[k] <= 1.1e9
      and -1.1e9 <= rough.y[k] <= 1.1e9
      and -1.1e9 <= rough.z[k] <= 1.1e9
  }
}

spec fn is_between(low: Rough, rough: Rough, high: Rough) -> Bool {
  every k in 0..width {
    low.x[k] <= rough.x[k] <= high.x[k]
      and low.y[k] <= rough.y[k] <= high.y[k]
      and low.z[k] <= rough.z[k] <= high.z[k]
  }
}

spec fn Box.holds(self, rough: Rough) -> Bool {
  every k in 0..width { @encloses(Box.at(rough.get(k))) }
}

spec fn Tree.is_query(self, query: Vector, rough: Rough, k: Lane) -> Bool {
  @can_search(query) and identical(query.to_f32(), rough.get(k))
}

// Each lane that isn't unsure has its winner.
spec fn Tree.are_settled(self, rough: Rough, ids: Ids, unsure: Mask) -> Bool {
  every k in 0..width {
    every query: Vector {
      if @is_query(query, rough, k) { lanes.has(unsure, k) or ids[k] == @winner(query) }
    }
  }
}

// The query is in the box, and its winner is within the limit.
spec fn Tree.is_wanted(self, query: Vector, box: Box, limit: F32) -> Bool {
  @can_search(query) and box.encloses(Box.at(query.to_f32())) and @bar(query) <= limit
}

spec fn is_among(nodes: [u32], count: Int, place: Int) -> Bool {
  any n in 0..min(count, nodes.size) { nodes[n] == place }
}

spec fn Nearby.has(self, place: Int) -> Bool { is_among(@nodes, @count, place) }

// The nodes have each lane's winner, if that's within their limit.
spec fn Tree.has_homes(self, nearby: Nearby, rough: Rough) -> Bool {
  every k in 0..width {
    every query: Vector {
      if @is_query(query, rough, k) and @bar(query) <= nearby.limit { nearby.has(@home(query, 1)) }
    }
  }
}

// The lane's best is a real point's, if it has one.
spec fn Tree.is_fair(self, contest: Contest, k: Lane, query: Vector) -> Bool {
  contest.second[k] >= 0.0
    and contest.best[k] >= 0.0
    and (contest.best[k] == F32.infinity()
      or (contest.ids[k] < @points.size()
        and identical(contest.best[k], @rough_to(contest.ids[k], query))))
}

// Once the winner has entered, it leads, or the runner-up is as near as it is.
spec fn Tree.has_entered(self, contest: Contest, k: Lane, query: Vector) -> Bool {
  contest.best[k] <= @bar(query)
    and (contest.ids[k] == @winner(query) or contest.second[k] <= @bar(query))
}

// Since `before`, the contest has tried all of a leaf or a node but the `rest` of its lanes.
spec fn Tree.has_tried(
  self,
  contest: Contest,
  before: Contest,
  rough: Rough,
  box: Box,
  limit: F32,
  height: Int,
  place: Int,
  rest: Mask,
) -> Bool {
  every k in 0..width {
    every query: Vector {
      if @is_query(query, rough, k) and @is_fair(before, k, query) {
        @is_fair(contest, k, query)
          and (@has_entered(contest, k, query)
            or not (@has_entered(before, k, query)
              or @is_tried(query, box, limit, height, place, rest)))
      }
    }
  }
}

spec fn Tree.is_tried(
  self,
  query: Vector,
  box: Box,
  limit: F32,
  height: Int,
  place: Int,
  rest: Mask,
) -> Bool {
  lane = if height == 0 { @winner_lane(query) } else { @home_lane(query, height - 1) }
  @is_wanted(query, box, limit) and @home(query, height) == place and not lanes.has(rest, lane)
}

spec fn Tree.has_tried_nodes(
  self,
  contest: Contest,
  rough: Rough,
  box: Box,
  limit: F32,
  nodes: [u32],
  count: Int,
) -> Bool {
  every k in 0..width {
    every query: Vector {
      if @is_query(query, rough, k) {
        @is_fair(contest, k, query)
          and (@has_entered(contest, k, query)
            or not (@is_wanted(query, box, limit) and is_among(nodes, count, @home(query, 1))))
      }
    }
  }
}

// Each winner that's within the limit has entered.
spec fn Tree.is_over(self, contest: Contest, rough: Rough, limit: F32) -> Bool {
  every k in 0..width {
    every query: Vector {
      if @is_query(query, rough, k) {
        @is_fair(contest, k, query)
          and (@has_entered(contest, k, query) or not (@bar(query) <= limit))
      }
    }
  }
}

spec fn Contest.has_scored(self, before: Contest, k: Lane, distance: F32, id: Id) -> Bool {
  @ids[k] == (if distance < before.best[k] { id } else { before.ids[k] })
    and identical(@second[k], lesser(greater(before.best[k], distance), before.second[k]))
    and identical(@best[k], lesser(distance, before.best[k]))
}

proof fn Tree.one_more_entrant(
  self,
  contest: Contest,
  before: Contest,
  first: Contest,
  rough: Rough,
  box: Box,
  limit: F32,
  place: Int,
  lane: Lane,
  had: Mask,
  rest: Mask,
) {
  require 0 <= place < @leaves.size and @has_tried(before, first, rough, box, limit, 0, place, had)
  require every k in 0..width { k == lane or lanes.has(rest, k) == lanes.has(had, k) }
  require every k in 0..width {
    contest.has_scored(
      before,
      k,
      rough_square_of(@leaves[place].get(lane), rough.get(k)),
      @leaves[place].ids[lane],
    )
  }

  claim @has_tried(contest, first, rough, box, limit, 0, place, rest)

  prove every k in 0..width {
    every query: Vector {
      if @is_query(query, rough, k) and @is_fair(before, k, query) {
        @is_fair(contest, k, query)
          and (@has_entered(contest, k, query)
            or not (@has_entered(before, k, query)
              or (@home(query, 0) == place and @winner_lane(query) == lane)))
      }
    }
  } by {
    @lane_gives_a_limit(place, lane, query)
    @winner_is_in_its_leaf(query)
  }
}

proof fn Tree.clear_lane_has_won(
  self,
  contest: Contest,
  rough: Rough,
  limit: F32,
  k: Lane,
  query: Vector,
) {
  require @is_over(contest, rough, limit), @is_query(query, rough, k), @is_clear(contest, k, limit)
  claim contest.ids[k] == @winner(query)

  @point_is_in_range(0, query)
  if contest.best[k] == F32.infinity() {
    prove as_rough_as(contest.best[k], @blur) == F32.infinity()
  } else {
    @winner_beats(contest.ids[k], query)
  }
}

spec fn Box.rough_gap_to(self, other: Box) -> F32 {
  opaque

  rough_square(
    gap_between(@low.x, @high.x, other.low.x, other.high.x),
    gap_between(@low.y, @high.y, other.low.y, other.high.y),
    gap_between(@low.z, @high.z, other.low.z, other.high.z),
  )
}

proof fn boxes_are_no_further(queries: Box, points: Box, point: Vec3<F32>, query: Vec3<F32>) {
  require queries.encloses(Box.at(query)), points.encloses(Box.at(point))
  claim queries.rough_gap_to(points) <= rough_square_of(point, query)

  (low, high) = (queries.low, queries.high)
  ranges_are_no_further(low.x, high.x, points.low.x, points.high.x, point.x, query.x)
  ranges_are_no_further(low.y, high.y, points.low.y, points.high.y, point.y, query.y)
  ranges_are_no_further(low.z, high.z, points.low.z, points.high.z, point.z, query.z)
  shorter_sides(
    gap_between(low.x, high.x, points.low.x, points.high.x),
    gap_between(low.y, high.y, points.low.y, points.high.y),
    gap_between(low.z, high.z, points.low.z, points.high.z),
    point.x - query.x,
    point.y - query.y,
    point.z - query.z,
  )
}

proof fn ranges_are_no_further(
  low: F32,
  high: F32,
  other_low: F32,
  other_high: F32,
  point: F32,
  query: F32,
) {
  require -1.1e9 <= low <= query <= high <= 1.1e9,
    -1.1e9 <= other_low <= point <= other_high <= 1.1e9
  claim gap_between(low, high, other_low, other_high).abs() <= (point - query).abs() <= 3e9
}
