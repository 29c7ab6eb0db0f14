// Finds the nearest of many points, by a tree of boxes.
//
// A leaf holds 16 points and a node holds the boxes around 16 children. Both keep each coordinate
// in a row of F32s, so one pass of vector instructions measures all of their points or boxes. Those
// rough distances only rule out what's further than rounding could explain. Whatever is left is
// measured again in F64s, and that alone decides.
part cells
part layout
part margins
part packets
part waves
part proofs/margins
part proofs/packets
part proofs/waves
part proofs/winner

import masks
import parallel
import vectors { Vec3, vec3 }
import extra/space { Bounds }
import ./lanes { Lane, Mask, Packet, Rough, Row, greater, lesser, width }
import ./order
import ./points { Points }
import ./polytope { Plane, Polytope }
import ./sampling
import ./units { Vector }

// A point's position in the list that the tree was made from.
pub type Id = u32

// As the first guess of a group, this says that there are none.
pub const no_guess: Id = 0xffff_ffff

pub type Ids = [Id; width]

// This many levels of nodes hold as many points as there are ids.
const max_depth = 8

// Unused lanes are infinitely far away.
type Leaf { at: [Row; 3], ids: Ids }
type Boxes { low: [Row; 3], high: [Row; 3] }
type Box { low: Vec3<F32>, high: Vec3<F32> }

// Level 0 has the parents of the leaves, and the last level has only the root. The children of
// item n of a level are items 16n to 16n + 15 of the one below.
pub type Tree {
  pub readonly points: Points,
  leaves: List<Leaf>,
  level_starts: List<Size>,
  places: List<Boxes>,      // of each node's children
  directions: List<Boxes>,  // that their points face
  cells: Cells? = none,
  step: F64,  // the usual distance from a point to the next
  blur: F64,  // the most that rounding two points to F32s can change their distance
  order: ProofOnly<List<Id>>,  // of the points in the leaves
}
  claim if are_in_range(@points) {
    is_sound(@points, @order, @leaves, @level_starts, @places, @blur)
  }

inline fn Leaf.get(self, k: Lane) -> Vec3<F32> { vec3(@at[0][k], @at[1][k], @at[2][k]) }

inline fn Boxes.box(self, k: lanes.Lane) -> Box {
  Box {
    low: vec3(@low[0][k], @low[1][k], @low[2][k]),
    high: vec3(@high[0][k], @high[1][k], @high[2][k]),
  }
}

// A cluster is the points of one node's leaves, in their order.
pub fn Tree.cluster_count(self) -> Size { @leaves.size.ceil_div(width) }

pub fn Tree.cluster(self, number: Size) -> List<Id> {
  var ids = List<Id>()
  ids.reserve(width * width)
  for leaf in @leaves.chunk_up_to(number, width) { ids.extend(leaf.ids) }
  ids.truncate(@points.size() - number * width * width)
  ids
}

// The plain search. It looks at the first `count` points in turn, and keeps the first of the
// nearest.
spec fn first_nearest(points: Points, query: Vector, count: Int) -> Int {
  claim 0 <= result < max(count, 1)

  if count <= 1 { return 0 }
  earlier = first_nearest(points, query, count - 1)
  is_nearer = true_square(points.at(count - 1), query) < true_square(points.at(earlier), query)
  if is_nearer { count - 1 } else { earlier }
}

pub spec fn Tree.winner(self, query: Vector) -> Int {
  first_nearest(@points, query, @points.size())
}

// What the searches are proved for.
pub spec fn Tree.can_search(self, query: Vector) -> Bool {
  opaque

  @points.size() > 0 and are_in_range(@points) and is_in_range(query)
}

spec fn Tree.true_to(self, id: Int, query: Vector) -> F64 { true_square(@points.at(id), query) }

// Returns the id of the point that's nearest to `query`, or the lowest id if several are. `guess`
// never changes the answer, but the search is quicker if that point is close by.
pub simd fn Tree.nearest(self, query: Vector, guess: Id) -> Id {
  claim if @can_search(query) { result == @winner(query) }

  @search(query, @squared_distance(guess, query), guess, false, _ => lanes.all, _ => true)
    else panic("the guess is within the limit")
}

// `nearest_each` takes at most this many packets.
pub const group_size = 16
pub const group_points = group_size * width

// Finds the nearest point to each query in the first `count` packets. `ids` starts with a guess
// for each.
pub fn Tree.nearest_each(
  self,
  queries: [Packet; group_size],
  count: Size,
  edit ids: [Ids; group_size],
  edit wave: Wave,
) {
  spec is_plain = not @has_cells()
    and every n in 0..min(count, group_size) { @can_search_each(queries[n]) }
  claim if is_plain {
    every n in 0..count { @are_winners(queries[n], ids[n]) }
  }

  if ids[0][0] == no_guess { @make_guesses(queries, count, edit ids, edit wave) }

  var unsure = [lanes.all; group_size]
  if @cells is some(cells) {
    @walk(cells, queries[..count], edit wave.walkers, edit ids, edit unsure)
  } else {
    rough = roughly(queries, count)
    prove every n in 0..count {
      if is_plain { is_real(rough[n]) }
    } by {
      prove every k in 0..width { Box.at(rough[n].get(k)).is_real() } by {
        rough_point_is_real(queries[n].get(k))
      }
    }

    unsure = @search_together(rough[..count], edit ids)
  }

  @search_unsure(queries[..count], unsure, edit ids, edit wave)
  wave.last = ids[count - 1][width - 1]
}

pub spec fn Tree.has_cells(self) -> Bool { @cells is not none }

pub spec fn Tree.can_search_each(self, queries: Packet) -> Bool {
  every k in 0..width { @can_search(queries.get(k)) }
}

pub spec fn Tree.are_winners(self, queries: Packet, ids: Ids) -> Bool {
  every k in 0..width { ids[k] == @winner(queries.get(k)) }
}

// A walk is short only if it starts close by, so the first query of each packet goes ahead.
fn Tree.make_guesses(
  self,
  queries: [Packet; group_size],
  count: Size,
  edit ids: [Ids; group_size],
  edit wave: Wave,
) {
  var firsts = [[wave.last; width]; group_size]
  if @cells is some(cells) {
    var scouts = [Packet {}], unsure = [lanes.all; group_size]
    for k in 0..width { scouts[0].set(k, queries[min(k, count - 1)].get(0)) }
    @walk(cells, scouts, edit wave.walkers, edit firsts, edit unsure)
  }

  for n in 0..count { ids[n] = [firsts[0][n]; width] }
}

simd fn roughly(queries: [Packet; group_size], count: Size) -> [Rough; group_size] {
  claim count <= group_size and every n in 0..count {
    every k in 0..width { identical(result[n].get(k), queries[n].get(k).to_f32()) }
  }

  var rough = [Rough {}; group_size]
  for n in 0..count {
    for k in 0..width { rough[n].set(k, queries[n].get(k).to_f32()) }
  }

  rough
}

// The points whose direction has a dot product of `low` to `high` with this one.
pub data Facing { direction: Vector, low: F64 = -2.0, high: F64 = 2.0 }

// Searches only the accepted points whose squared distance is at most `squared_limit`. `accepts`
// has to turn down any that aren't in `facing`, as those may or may not be passed over.
pub simd fn Tree.nearest_where(
  self,
  query: Vector,
  squared_limit: F64,
  facing: Facing,
  accepts: fn(Id) -> Bool,
) -> Id? {
  @search(query, squared_limit, none, true, node => @directions[node].may_be(facing), accepts)
}

// False only if no point in `facing` has a squared distance of at most `squared_limit`.
pub inline fn Tree.may_have(self, query: Vector, squared_limit: F64, facing: Facing) -> Bool {
  @nearest_where(query, squared_limit, facing, _ => true) is not none
}

// Calls `visit` with each point in `facing` whose squared distance is at most `squared_limit`, and
// with some that face other ways.
pub fn Tree.each_within(self, query: Vector, squared_limit: F64, facing: Facing, visit: fn(Id)) {
  _ = @nearest_where(query, squared_limit, facing, id => {
    visit(id)
    false
  })
}

inline fn Tree.squared_distance(self, id: Id, query: Vector) -> F64 {
  claim id < @points.size() and identical(result, @true_to(id, query))

  offset = @points.get(id) - query
  offset.x * offset.x + offset.y * offset.y + offset.z * offset.z
}

// The nearest point that a search has found, its squared distance, and that distance's rough limit.
type Best { id: Id?, distance: F64, limit: F32 }

// `guess` must be accepted, and be just `squared_limit` away. If the search `is_choosy`, `children`
// picks the children of a node that are worth a visit, and `accepts` picks the points.
inline fn Tree.search(
  self,
  query: Vector,
  squared_limit: F64,
  guess: Id?,
  is_choosy: Bool,
  children: fn(Size) -> Mask,
  accepts: fn(Id) -> Bool,
) -> Id? {
  spec is_plain =
    not is_choosy and @can_search(query) and @is_distance_to(query, guess, squared_limit)
  claim if is_plain { @has_won(query, result) }

  rough = query.to_f32()
  var best = Best { id: guess, distance: squared_limit, limit: rough_limit(squared_limit, @blur) }
  prove if is_plain {
    @is_best_so_far(query, best)
      and @level_starts.size > 0
      and @home(query, @level_starts.size) == 0
  } by {
    @winner_beats(guess else 0, query)
    @winner_is_in_its_leaf(query)
  }

  // For each level, the children that are still to be visited.
  var waiting = [Mask(0); max_depth], waiting_distances = [[F32(0); width]; max_depth]
  top = @level_starts.size - 1
  var level = top, place: Size = 0
  spec var fork = 0  // the level at which it last left the way to the winner
  loop {
    invariant -1 <= level <= top
    invariant if is_plain { @is_best_so_far(query, best) }
    invariant if is_plain {
      @has_won(query, best.id)
        or place == @home(query, level + 1)
        or @will_return(query, level, place, fork, waiting, waiting_distances)
    }

    if level >= 0 {
      node = @level_starts[level] + place
      distances = @places[node].squared_distances(rough)
      within = lanes.up_to(distances, best.limit)
      near = if is_choosy { within & children(node) } else { within }
      spec is_home = is_plain and place == @home(query, level + 1)
      prove if is_home {
        lanes.has(near, @home_lane(query, level))
          and distances[@home_lane(query, level)] <= @bar(query)
          and @home(query, level) == place * width + @home_lane(query, level)
      } by {
        @winner_is_in_its_box(query, level)
      }

      if near != 0 {
        // Go straight on to the closest child, which makes the most of the others needless.
        k = closest(distances, near)
        (waiting[level], waiting_distances[level]) = (lanes.without(near, k), distances)
        spec fork = if is_home { level } else { fork }
        prove if fork >= level {
          ancestor(place * width + k, fork - level + 1) == ancestor(place, fork - level)
        } by {
          ancestor_of_parent(place * width + k, fork - level)
        }

        (level, place) = (level - 1, place * width + k)
        continue
      }
    } else {
      @try_leaf(place, query, rough, is_choosy, accepts, edit best)
    }

    // Climb to the first level that has a child left within the limit.
    loop {
      invariant -1 <= level <= top
      invariant if is_plain {
        @has_won(query, best.id)
          or @will_return(query, level, place, fork, waiting, waiting_distances)
      }

      if level == top { return best.id }
      prove if fork > level {
        ancestor(place, fork - level) == ancestor(place / width, fork - level - 1)
      } by {
        ancestor_of_parent(place, fork - level - 1)
      }

      (level, place) = (level + 1, place / width)
      near = lanes.both(waiting[level], lanes.up_to(waiting_distances[level], best.limit))
      if near == 0 { continue }
      k = closest(waiting_distances[level], near)
      waiting[level] = lanes.without(near, k)
      prove if fork >= level {
        ancestor(place * width + k, fork - level + 1) == ancestor(place, fork - level)
      } by {
        ancestor_of_parent(place * width + k, fork - level)
      }

      prove @home(query, level) == @home(query, level + 1) * width + @home_lane(query, level)
      (level, place) = (level - 1, place * width + k)
      break
    }
  }
}

inline fn Tree.try_leaf(
  self,
  place: Size,
  query: Vector,
  rough: Vec3<F32>,
  is_choosy: Bool,
  accepts: fn(Id) -> Bool,
  edit best: Best,
) {
  spec is_plain = not is_choosy
    and @can_search(query)
    and identical(rough, query.to_f32())
    and @is_best_so_far(query, old best)
  claim if is_plain { @is_best_so_far(query, best) }
  claim if is_plain and (@has_won(query, old best.id) or place == @home(query, 0)) {
    @has_won(query, best.id)
  }

  leaf = @leaves[place]
  distances = leaf.squared_distances(rough)
  var untried = lanes.up_to(distances, best.limit)
  spec is_home = is_plain and place == @home(query, 0)
  prove if is_home {
    leaf.ids[@winner_lane(query)] == @winner(query)
      and distances[@winner_lane(query)] <= @bar(query)
  } by {
    @winner_is_in_its_leaf(query)
  }

  var k = if untried == 0 { 0 } else { closest(distances, untried) }
  while untried != 0 {
    invariant if is_plain { @is_best_so_far(query, best) }
    invariant if is_home {
      @has_won(query, best.id) or lanes.has(untried, @winner_lane(query))
    }

    id = leaf.ids[k]
    untried = lanes.without(untried, k)
    distance = @squared_distance(id, query)
    wins_tie = if best.id is some(other) { id < other } else { true }
    prove if is_plain {
      @bar(query) <= rough_limit(distance, @blur)
        and @is_no_worse(query, id)
        and @is_no_worse(query, best.id else 0)
    } by {
      @winner_beats(id, query)
      @winner_beats(best.id else 0, query)
    }

    if (distance < best.distance or (distance == best.distance and wins_tie))
        and (not is_choosy or accepts(id)) {
      best = Best { id, distance, limit: rough_limit(distance, @blur) }
      untried = lanes.both(untried, lanes.up_to(distances, best.limit))
    }

    if untried != 0 { k = lanes.lowest(untried) }
  }
}

// The lane of `among` that has the least distance.
inline fn closest(distances: Row, among: Mask) -> lanes.Lane {
  require among != 0

  if among & (among - 1) == 0 { return lanes.lowest(among) }
  var row = distances
  for k in 0..width {
    row[k] = if lanes.has(among, k) { row[k] } else { F32.infinity() }
  }

  lanes.find_least(row)
}

inline fn Leaf.squared_distances(self, query: Vec3<F32>) -> Row {
  claim every k in 0..width { identical(result[k], rough_square_of(@get(k), query)) }

  var distances = [F32(0); width]
  for k in 0..width {
    distances[k] = rough_square(@at[0][k] - query.x, @at[1][k] - query.y, @at[2][k] - query.z)
  }

  distances
}

spec fn Box.rough_gap(self, query: Vec3<F32>) -> F32 {
  opaque

  rough_square(
    gap(@low.x, @high.x, query.x),
    gap(@low.y, @high.y, query.y),
    gap(@low.z, @high.z, query.z),
  )
}

inline fn Boxes.squared_distances(self, query: Vec3<F32>) -> Row {
  claim every k in 0..width { identical(result[k], @box(k).rough_gap(query)) }

  var distances = [F32(0); width]
  for k in 0..width {
    distances[k] = rough_square(
      gap(@low[0][k], @high[0][k], query.x),
      gap(@low[1][k], @high[1][k], query.y),
      gap(@low[2][k], @high[2][k], query.z),
    )
  }

  distances
}

// The boxes of directions that may have one in `facing`.
inline fn Boxes.may_be(self, facing: Facing) -> Mask {
  direction = facing.direction.to_f32()
  var least = [F32(0); width], most = [F32(0); width]
  for axis in 0..3 {
    part = direction.component(axis)
    for k in 0..width {
      least[k] += lesser(@low[axis][k] * part, @high[axis][k] * part)
      most[k] += greater(@low[axis][k] * part, @high[axis][k] * part)
    }
  }

  // The margin is for rounding.
  (low, high) = (F32(facing.low - 1e-5), F32(facing.high + 1e-5))
  lanes.up_to(least, high) & lanes.mask_of(k => most[k] >= low)
}

// The signed distance from `value` to the range from `low` to `high`.
inline fn gap(low: F32, high: F32, value: F32) -> F32 { lesser(greater(low, value), high) - value }
