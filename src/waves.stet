// Searches for many scattered queries by turns, a level of the tree at a time. One search alone
// spends most of its time waiting for memory and for branches, and here those waits overlap.
part of nearest

// A wave takes at most this many queries.
const wave_size = 64

// A query that needs more than this many children of one node had a poor guess. A search of its own
// does better, as that narrows its limit as it goes.
const max_children = 8

const max_visits = 512

// One query's look at a node, a leaf or a point.
type Visit { query: u8 = 0, place: u32 = 0 }
type Visits { count: Size = 0, items: [Visit; max_visits + width] = [Visit {}; max_visits + width] }

// The queries that are waiting, and the scratch space that `nearest_each` keeps between calls.
pub type Wave {
  count: Size = 0,
  queries: [Vector; wave_size] = [Vector.zero(); wave_size],
  rough: [Vec3<F32>; wave_size] = [Vec3<F32>.zero(); wave_size],
  ids: [Id; wave_size] = [0; wave_size],  // the best points so far
  limits: [F32; wave_size] = [0.0; wave_size],
  visits: [Visits; 2] = [Visits {}; 2],  // those of one level, and of the next
  near: [Mask; max_visits + width] = [0; max_visits + width],  // the children that each visit needs
  last: Id = 0,  // the last answer
  walkers: Walkers = Walkers {},
  given_up: u64 = 0,  // a bit for each query
}

pub fn Wave.new() -> Wave { Wave {} }

inline fn Wave.add(edit self, query: Vector, guess: Id) {
  (@queries[@count], @rough[@count], @ids[@count]) = (query, query.to_f32(), guess)
  @count += 1
}

// Leaves the nearest point to each query in `ids`.
fn Tree.search_by_turns(self, edit wave: Wave) {
  @improve_guesses(edit wave)
  side = @find_leaves(edit wave)
  @try_leaves(edit wave, side)
  @try_rivals(edit wave, 1 - side)
  while wave.given_up != 0 {
    q = wave.given_up.trailing_zeros()
    wave.ids[q] = @nearest(wave.queries[q], wave.ids[q])
    wave.given_up &= wave.given_up - 1
  }
}

// Going down by the closest child usually ends at the nearest point, or one close to it.
simd fn Tree.improve_guesses(self, edit wave: Wave) {
  var places = [u32(0); wave_size]
  for level in reverse 0..@level_starts.size {
    start = @level_starts[level]
    for q in 0..wave.count {
      distances = @places[start + places[q]].squared_distances(wave.rough[q])
      places[q] = places[q] * width + u32(lanes.find_least(distances))
      if level == 0 {
        @leaves.prefetch(places[q])
        @points.prefetch(wave.ids[q])
      } else {
        @places.prefetch(@level_starts[level - 1] + places[q])
      }
    }
  }

  for q in 0..wave.count {
    leaf = @leaves[places[q]]
    distances = leaf.squared_distances(wave.rough[q])
    k = lanes.find_least(distances)
    offset = @points.get(wave.ids[q]).to_f32() - wave.rough[q]
    guessed = rough_square(offset.x, offset.y, offset.z)
    wave.ids[q] = if distances[k] < guessed { leaf.ids[k] } else { wave.ids[q] }
    wave.limits[q] = lesser(distances[k], guessed)
  }

  for q in 0..wave_size { wave.limits[q] = as_rough_as(wave.limits[q], @blur) }
}

// Lists the leaves that are within each query's limit, and returns which of `visits` has them.
simd fn Tree.find_leaves(self, edit wave: Wave) -> Size {
  for q in 0..wave.count { wave.visits[0].items[q] = Visit { query: u8(q) } }
  wave.visits[0].count = wave.count
  var side = 0
  for start in reverse @level_starts {
    for n in 0..wave.visits[side].count {
      visit = wave.visits[side].items[n]
      q = visit.query % wave_size
      distances = @places[start + visit.place].squared_distances(wave.rough[q])
      wave.near[n] = lanes.up_to(distances, wave.limits[q])
    }

    wave.go_down(side)
    side = 1 - side
  }

  side
}

// Lists the `near` children of one side's visits on the other. That's a loop of its own, since a
// load may have to wait until the address of every store before it is known.
inline fn Wave.go_down(edit self, side: Size) {
  var count = 0
  for n in 0..@visits[side].count {
    (visit, near) = (@visits[side].items[n], @near[n])
    if near.count_ones() > max_children or count > max_visits {
      @given_up |= u64(1) << (visit.query % wave_size)
    } else {
      count = add_children(edit @visits[1 - side], count, visit, near)
    }
  }

  @visits[1 - side].count = count
}

// Returns the new count. It writes three at a time, as that's quicker than asking how many there
// are.
inline fn add_children(edit visits: Visits, count: Size, parent: Visit, children: Mask) -> Size {
  var rest = children, at = count
  loop {
    for _ in 0..3 {
      visits.items[at] = Visit {
        ..parent,
        place: parent.place * width +% u32(rest.trailing_zeros()),
      }

      rest &= rest -% 1
      at += 1
    }

    if rest == 0 { return count + children.count_ones() }
  }
}

simd fn Tree.try_leaves(self, edit wave: Wave, side: Size) {
  count = wave.visits[side].count
  for visit in wave.visits[side].items[..count] { @leaves.prefetch(visit.place) }

  // List the points that may beat the guess, and aren't plainly beaten in their own leaf.
  for n in 0..count {
    visit = wave.visits[side].items[n]
    q = visit.query % wave_size
    leaf = @leaves[visit.place]
    distances = leaf.squared_distances(wave.rough[q])
    limit = lesser(wave.limits[q], as_rough_as(lanes.least(distances), @blur))
    wave.near[n] = lanes.up_to(distances, limit) & lanes.mask_of(k => leaf.ids[k] != wave.ids[q])
  }

  wave.go_down(side)
}

fn Tree.try_rivals(self, edit wave: Wave, side: Size) {
  rivals = wave.visits[side].count
  for edit rival in wave.visits[side].items[..rivals] {
    rival.place = @leaves[rival.place / width].ids[rival.place % width]
    @points.prefetch(rival.place)
  }

  for q in 0..wave.count { @points.prefetch(wave.ids[q]) }
  for Visit { query: q, place: id } in wave.visits[side].items[..rivals] {
    (query, best) = (wave.queries[q], wave.ids[q])
    (distance, to_beat) = (@squared_distance(id, query), @squared_distance(best, query))
    wave.ids[q] = if (distance < to_beat) | ((distance == to_beat) & (id < best)) {
      id
    } else {
      best
    }
  }
}
