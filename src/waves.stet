// Searches for many scattered queries by turns, a level of the tree at a time. One search alone
// spends most of its time waiting for memory and for branches, and here those waits overlap.
part of nearest

// A wave takes at most this many queries.
const wave_size = 64

// A query that needs more than this many children of one node had a poor guess. A search of its own
// does better, as that narrows its limit as it goes.
const max_children = 8

const max_visits = 512

// One query's look at a node, a leaf or a point.
type Visit { query: u8 = 0, place: u32 = 0 }
type Visits { count: Size = 0, items: [Visit; max_visits + width] = [Visit {}; max_visits + width] }

// One of a wave's two lists of visits.
type Side = Int where 0 <= it <= 1

// The queries that are waiting, and the scratch space that `nearest_each` keeps between calls.
pub type Wave {
  count: Size = 0,
  queries: [Vector; wave_size] = [Vector.zero(); wave_size],
  rough: [Vec3<F32>; wave_size] = [Vec3<F32>.zero(); wave_size],
  ids: [Id; wave_size] = [0; wave_size],      // the best points so far
  origins: [u8; wave_size] = [0; wave_size],  // where each query is in its group
  limits: [F32; wave_size] = [0.0; wave_size],
  visits: [Visits; 2] = [Visits {}; 2],  // those of one level, and of the next
  near: [Mask; max_visits + width] = [0; max_visits + width],  // the children that each visit needs
  last: Id = 0,  // the last answer
  walkers: Walkers = Walkers {},
  given_up: u64 = 0,  // a bit for each query
}
  claim @count <= wave_size and every q in 0..@count { identical(@rough[q], @queries[q].to_f32()) }

pub fn Wave.new() -> Wave { Wave {} }

// Finds the nearest point to the queries in the `unsure` lanes.
fn Tree.search_unsure(
  self,
  queries: [Packet],
  unsure: [Mask; group_size],
  edit ids: [Ids; group_size],
  edit wave: Wave,
) {
  require queries.size <= group_size
  spec is_plain = every n, packet in queries {
    every k in 0..width {
      @can_search(packet.get(k))
        and (lanes.has(unsure[n], k) or (old ids)[n][k] == @winner(packet.get(k)))
    }
  }

  claim if is_plain {
    every n, packet in queries { @are_winners(packet, ids[n]) }
  }

  wave.count = 0
  for n, packet in queries {
    invariant wave.is_from(queries) and (n < queries.size or wave.count == 0)
    invariant if is_plain {
      every m, each in queries {
        every k in 0..width {
          ids[m][k] == @winner(each.get(k))
            or (if m < n { wave.has(m, k) } else { lanes.has(unsure[m], k) })
        }
      }
    }

    wave.add(queries, n, unsure[n], ids[n])
    if wave.count == 0 or (wave.count + width <= wave_size and n + 1 < queries.size) { continue }
    @search_by_turns(edit wave)
    @hand_back(wave, proof_only(queries), edit ids)
    wave.count = 0
  }
}

// Adds some lanes of packet `n`.
inline fn Wave.add(edit self, queries: [Packet], n: Size, among: Mask, guesses: Ids) {
  proved require @is_from(queries) and queries.size <= group_size
  claim @is_from(queries)
  claim every m in 0..group_size {
    every k in 0..width {
      if (old self).has(m, k) or (m == n and lanes.has(among, k)) { @has(m, k) }
    }
  }

  var rest = among
  while rest != 0 {
    invariant every m in 0..group_size {
      every k in 0..width {
        if (old self).has(m, k) or (m == n and lanes.has(among, k) and not lanes.has(rest, k)) {
          @has(m, k)
        }
      }
    }

    spec before = self
    lane = lanes.lowest(rest)
    query = queries[n].get(lane)
    (@queries[@count], @rough[@count]) = (query, query.to_f32())
    (@ids[@count], @origins[@count]) = (guesses[lane], u8(n * width + lane))
    @count += 1
    prove @has(n, lane) and every m in 0..group_size {
      every k in 0..width {
        if before.has(m, k) { @has(m, k) }
      }
    }

    rest = lanes.without_lowest(rest)
  }
}

// Puts each answer where its query came from.
inline fn Tree.hand_back(
  self,
  wave: Wave,
  queries: ProofOnly<List<Packet>>,
  edit ids: [Ids; group_size],
) {
  spec are_right = queries.size <= group_size
    and wave.is_from(queries)
    and every q in 0..wave.count { wave.ids[q] == @winner(wave.queries[q]) }
  claim if are_right {
    every m, each in queries {
      every k in 0..width {
        if wave.has(m, k) or (old ids)[m][k] == @winner(each.get(k)) {
          ids[m][k] == @winner(each.get(k))
        }
      }
    }
  }

  for q in 0..wave.count {
    invariant if are_right {
      every m, each in queries {
        every k in 0..width {
          if is_origin(wave.origins, q, m, k) or (old ids)[m][k] == @winner(each.get(k)) {
            ids[m][k] == @winner(each.get(k))
          }
        }
      }
    }

    origin = wave.origins[q]
    ids[origin / width][origin % width] = wave.ids[q]
  }
}

// Leaves the nearest point to each query in `ids`.
fn Tree.search_by_turns(self, edit wave: Wave) {
  claim wave.has_queries_of(old wave)
  claim every q in 0..wave.count {
    if @can_search(wave.queries[q]) { wave.ids[q] == @winner(wave.queries[q]) }
  }

  @improve_guesses(edit wave)
  side = @find_leaves(edit wave)
  @try_leaves(edit wave, side)
  @try_rivals(edit wave, 1 - side)
  while wave.given_up != 0 {
    invariant every q in 0..wave.count {
      if @can_search(wave.queries[q]) {
        wave.ids[q] == @winner(wave.queries[q]) or has_bit(wave.given_up, q)
      }
    }

    q = masks.first_set_bit(wave.given_up)
    wave.ids[q] = @nearest(wave.queries[q], wave.ids[q])
    wave.given_up = masks.clear_first_set_bit(wave.given_up)
  }
}

spec fn Wave.has_queries_of(self, other: Wave) -> Bool {
  @count == other.count and identical(@queries, other.queries) and @origins == other.origins
}

// Going down by the closest child usually ends at the nearest point, or one close to it.
simd fn Tree.improve_guesses(self, edit wave: Wave) {
  claim wave.has_queries_of(old wave) and @has_wide_limits(wave.queries, wave.limits, wave.count)

  places = @closest_leaves(wave)
  for q in 0..wave.count {
    leaf = @leaves[places[q]]
    distances = leaf.squared_distances(wave.rough[q])
    k = lanes.find_least(distances)
    offset = @points.get(wave.ids[q]).to_f32() - wave.rough[q]
    guessed = rough_square(offset.x, offset.y, offset.z)
    prove identical(guessed, @rough_to(wave.ids[q], wave.queries[q]))
    prove if @can_search(wave.queries[q]) {
      @bar(wave.queries[q]) <= as_rough_as(lesser(distances[k], guessed), @blur)
    } by {
      @winner_beats(wave.ids[q], wave.queries[q])
      @lane_gives_a_limit(places[q], k, wave.queries[q])
    }

    wave.ids[q] = if distances[k] < guessed { leaf.ids[k] } else { wave.ids[q] }
    wave.limits[q] = lesser(distances[k], guessed)
  }

  widen(edit wave.limits, @blur)
}

inline fn Tree.closest_leaves(self, wave: Wave) -> [u32; wave_size] {
  var places = [u32(0); wave_size]
  for level in reverse 0..@level_starts.size {
    start = @level_starts[level]
    for q in 0..wave.count {
      distances = @places[start + places[q]].squared_distances(wave.rough[q])
      places[q] = places[q] * width + u32(lanes.find_least(distances))
      if level == 0 {
        @leaves.prefetch(places[q])
        @points.prefetch(wave.ids[q])
      } else {
        @places.prefetch(@level_starts[level - 1] + places[q])
      }
    }
  }

  places
}

inline fn widen(edit limits: [F32; wave_size], blur: F64) {
  claim every q in 0..wave_size { identical(limits[q], as_rough_as((old limits)[q], blur)) }

  for q in 0..wave_size { limits[q] = as_rough_as(limits[q], blur) }
}

// Lists the leaves that are within each query's limit, and returns which of `visits` has them.
simd fn Tree.find_leaves(self, edit wave: Wave) -> Side {
  proved require @has_wide_limits(wave.queries, wave.limits, wave.count)
  claim wave.has_queries_of(old wave) and identical(wave.limits, old wave.limits)
  claim @is_on_track(wave, result, 0)

  for q in 0..wave.count {
    invariant every p in 0..q {
      wave.visits[0].items[p].query == p and wave.visits[0].items[p].place == 0
    }

    wave.visits[0].items[q] = Visit { query: u8(q) }
  }

  wave.visits[0].count = wave.count
  prove every q in 0..wave.count {
    if @can_search(wave.queries[q]) {
      wave.visits[0].has(q, @home(wave.queries[q], @level_starts.size))
    }
  } by {
    @winner_is_in_its_leaf(wave.queries[q])
  }

  var side: Side = 0
  for level in reverse 0..@level_starts.size {
    // The heart of the proof: no level rules out the box that a query's winner is in.
    invariant @is_on_track(wave, side, level)

    @try_nodes(edit wave, side, level)
    side = 1 - side
  }

  side
}

inline fn Tree.try_nodes(self, edit wave: Wave, side: Side, level: Size) {
  proved require @has_wide_limits(wave.queries, wave.limits, wave.count)
    and @is_on_track(wave, side, level + 1)
  claim wave.has_queries_of(old wave) and identical(wave.limits, old wave.limits)
  claim @is_on_track(wave, 1 - side, level)

  start = @level_starts[level]
  for n in 0..wave.visits[side].count {
    invariant every m in 0..n {
      @keeps_home(wave.queries, wave.count, wave.visits[side].items[m], wave.near[m], level)
    }

    visit = wave.visits[side].items[n]
    q = visit.query % wave_size
    distances = @places[start + visit.place].squared_distances(wave.rough[q])
    near = lanes.up_to(distances, wave.limits[q])
    prove if visit.query < wave.count
        and @can_search(wave.queries[q])
        and visit.place == @home(wave.queries[q], level + 1) {
      lanes.has(near, @home_lane(wave.queries[q], level))
    } by {
      @winner_is_in_its_box(wave.queries[q], level)
    }

    wave.near[n] = near
  }

  wave.go_down(side)
  prove every q in 0..wave.count {
    if @can_search(wave.queries[q]) {
      has_bit(wave.given_up, q) or wave.visits[1 - side].has(q, @home(wave.queries[q], level))
    }
  }
}

// Lists the `near` children of one side's visits on the other. That's a loop of its own, since a
// load may have to wait until the address of every store before it is known.
inline fn Wave.go_down(edit self, side: Side) {
  spec from = old @visits[side]
  claim @has_queries_of(old self) and identical(@limits, old @limits) and @ids == old @ids
  claim every q in 0..wave_size {
    if has_bit(old @given_up, q) { has_bit(@given_up, q) }
  }

  claim from.count <= max_visits + width
  claim every n in 0..from.count {
    has_bit(@given_up, from.items[n].query % wave_size)
      or @visits[1 - side].has_children(from.items[n], (old @near)[n])
  }

  var count: Size = 0
  for n in 0..@visits[side].count {
    invariant identical(@visits[side], from) and n <= max_visits + width

    (visit, near) = (@visits[side].items[n], @near[n])
    if near.count_ones() > max_children or count > max_visits {
      @given_up = with_bit(@given_up, visit.query % wave_size)
    } else {
      count = add_children(edit @visits[1 - side].items, count, visit, near)
    }
  }

  @visits[1 - side].count = count
}

inline fn with_bit(bits: u64, q: masks.Lane64) -> u64 {
  claim every p in 0..64 { has_bit(result, p) == (has_bit(bits, p) or p == q) }

  bits | (u64(1) << q)
}

// Returns the new count. It writes three at a time, as that's quicker than asking how many there
// are.
inline fn add_children(
  edit items: [Visit; max_visits + width],
  count: Size,
  parent: Visit,
  children: Mask,
) -> Size {
  claim has_children(items, result, parent, children)
  claim every earlier: Visit {
    every mask: Mask {
      if has_children(old items, count, earlier, mask) {
        has_children(items, result, earlier, mask)
      }
    }
  }

  var rest = children, at = count
  loop {
    invariant is_adding(items, old items, count, at, parent, children, rest)

    for _ in 0..3 {
      invariant is_adding(items, old items, count, at, parent, children, rest)

      items[at] = Visit { ..parent, place: parent.place * width +% u32(rest.trailing_zeros()) }

      rest = lanes.without_lowest(rest)
      at += 1
    }

    if rest == 0 { return count + children.count_ones() }
  }
}

simd fn Tree.try_leaves(self, edit wave: Wave, side: Side) {
  proved require @has_wide_limits(wave.queries, wave.limits, wave.count)
    and @is_on_track(wave, side, 0)
  claim wave.has_queries_of(old wave)
  claim every q in 0..wave.count {
    query = wave.queries[q]
    if @can_search(query) {
      wave.ids[q] == @winner(query)
        or has_bit(wave.given_up, q)
        or wave.visits[1 - side].has(q, @winner_slot(query))
    }
  }

  count = wave.visits[side].count
  for visit in wave.visits[side].items[..count] { @leaves.prefetch(visit.place) }

  for n in 0..count {
    invariant every m in 0..n {
      @keeps_winner(wave.queries, wave.ids, wave.count, wave.visits[side].items[m], wave.near[m])
    }

    visit = wave.visits[side].items[n]
    q = visit.query % wave_size
    wave.near[n] = @rivals_in(
      visit.place,
      proof_only(wave.queries[q]),
      wave.rough[q],
      wave.limits[q],
      wave.ids[q],
    )
  }

  wave.go_down(side)
}

// The points of a leaf that may beat the guess, and aren't plainly beaten in that leaf.
inline fn Tree.rivals_in(
  self,
  place: u32,
  query: ProofOnly<Vector>,
  rough: Vec3<F32>,
  limit: F32,
  guess: Id,
) -> Mask {
  spec is_home = @can_search(query)
    and identical(rough, query.to_f32())
    and place == @home(query, 0)
    and @bar(query) <= limit
  claim if is_home {
    guess == @winner(query) or lanes.has(result, @winner_lane(query))
  }

  leaf = @leaves[place]
  distances = leaf.squared_distances(rough)
  least = lanes.least(distances)
  prove if is_home {
    leaf.ids[@winner_lane(query)] == @winner(query)
      and distances[@winner_lane(query)] <= @bar(query)
      and @bar(query) <= as_rough_as(least, @blur)
  } by {
    @winner_is_in_its_leaf(query)
    @winner_beats(0, query)
    prove every k in 0..width {
      0.0 <= distances[k]
        and (distances[k] > 1e20 or @bar(query) <= as_rough_as(distances[k], @blur))
    } by {
      @lane_gives_a_limit(place, k, query)
    }

    prove least <= distances[@winner_lane(query)]
  }

  lanes.both(
    lanes.up_to(distances, lesser(limit, as_rough_as(least, @blur))),
    lanes.mask_of(k => leaf.ids[k] != guess),
  )
}

fn Tree.try_rivals(self, edit wave: Wave, side: Side) {
  claim wave.has_queries_of(old wave) and wave.given_up == old wave.given_up
  claim every q in 0..wave.count {
    query = wave.queries[q]
    if @can_search(query)
        and ((old wave.ids)[q] == @winner(query)
          or (old wave.visits[side]).has(q, @winner_slot(query))) {
      wave.ids[q] == @winner(query)
    }
  }

  count = wave.visits[side].count
  @look_up_ids(edit wave.visits[side].items[..count])
  for q in 0..wave.count { @points.prefetch(wave.ids[q]) }
  spec rivals = wave.visits[side].items
  for n in 0..count {
    invariant every q in 0..wave.count {
      if @can_search(wave.queries[q])
          and ((old wave.ids)[q] == @winner(wave.queries[q])
            or is_listed(rivals, n, q, @winner(wave.queries[q]))) {
        wave.ids[q] == @winner(wave.queries[q])
      }
    }

    Visit { query: q, place: id } = wave.visits[side].items[n]
    wave.ids[q] = @nearer(id, wave.ids[q], wave.queries[q])
  }
}

// Turns each one's place from a lane of a leaf into the id that's there.
inline fn Tree.look_up_ids(self, edit rivals: [Visit]) {
  claim every n, was in old rivals {
    rivals[n].query == was.query
      and @leaves.get(was.place / width) is some(leaf)
      and rivals[n].place == leaf.ids[was.place % width]
  }

  for edit rival in rivals {
    rival.place = @leaves[rival.place / width].ids[rival.place % width]
    @points.prefetch(rival.place)
  }
}

inline fn Tree.nearer(self, a: Id, b: Id, query: Vector) -> Id {
  claim if @can_search(query) and (a == @winner(query) or b == @winner(query)) {
    result == @winner(query)
  }

  (to_a, to_b) = (@squared_distance(a, query), @squared_distance(b, query))
  prove if @can_search(query) { @is_no_worse(query, a) and @is_no_worse(query, b) } by {
    @winner_beats(a, query)
    @winner_beats(b, query)
  }

  if (to_a < to_b) | ((to_a == to_b) & (a < b)) { a } else { b }
}
