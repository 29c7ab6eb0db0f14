// Searches a small drawing by walking from a guess. Each point has a *cell*, which is the space
// that's nearer to it than to any other, and whose *walls* are midway to its neighbors. One pass of
// vector instructions tells whether a query is inside them all, and if not, which way to go. That
// takes no longer for a query that's far from the drawing.
part of nearest

// Cells only cover a cube around the points. These are shares of half its side. No true wall cuts
// into a cell by more than `overshoot`, and a query has to be `clearance` inside the cell, which
// allows for that and for rounding to F32s.
const overshoot = 1e-7
const clearance = 1.3e-6

// A query that's within `clearance` of a wall would go back and forth for ever.
const max_strides = 24

// A point that needs more cuts than this gets no cell, and its queries go to the tree.
const max_cuts = 80

// A query's room from a wall is its offset plus the dot product with `inward`, and a wall leads
// `to` the point beyond it. The first wall that it's past is taken, so the furthest come first. The
// last lane is always past, so it's taken if no other is, and leads to more walls of the same cell,
// or to `arrived`.
type Walls {
  inward: Rough = Rough {},
  offsets: Row = [F32.infinity(); width],
  to: Ids = [arrived; width],
}

const arrived: Id = 0xffff_ffff
const lost: Id = 0xffff_fffe  // the query is left for another search

// `walls` has the first of each point's, and then all the rest. They're measured from `center`.
type Cells { center: Vector, half_side: F64, walls: List<Walls> = [] }

// Mapping a point's cell takes about as long as it saves on this many searches.
pub const searches_per_cell = 300

// Makes later searches by `nearest_each` quicker.
pub fn Tree.map_cells(edit self) {
  var bounds = Bounds<F64>.empty()
  for point in @points.list() { bounds = bounds.expand_to_point(point) }
  var cells = Cells { center: (bounds.low + bounds.high) / 2.0, half_side: bounds.size().length() }
  if cells.half_side < 1.0 { return }

  neighbors = parallel.filled_by(@points.size(), id => @neighbors_of(u32(id), cells))
  cells.walls.grow_to(@points.size(), Walls {})
  for id, found in neighbors { cells.add(@points, u32(id), found) }
  @cells = cells
}

// With no neighbors, the point gets a wall that loses every query.
fn Cells.add(edit self, points: Points, id: Id, neighbors: [Id]) {
  var at = Int(id)
  if neighbors.is_empty() { (@walls[at].offsets[0], @walls[at].to[0]) = (-1.0, lost) }
  for n, group in neighbors.chunks(width - 1).list() {
    if n > 0 {
      @walls[at].to[width - 1] = u32(@walls.size)
      at = @walls.size
      @walls.push(Walls {})
    }

    edit walls = @walls[at]
    walls.offsets[width - 1] = -1.0
    for k, other in group.sorted_by(
      other => -(points.get(other) - points.get(id)).length_squared()
    ) {
      outward = points.get(other) - points.get(id)
      middle = points.get(id) - @center + outward / 2.0
      (walls.inward.x[k], walls.inward.y[k], walls.inward.z[k]) =
        (F32(-outward.x), F32(-outward.y), F32(-outward.z))
      walls.offsets[k] = F32(outward.dot(middle) - clearance * @half_side * outward.length())
      walls.to[k] = other
    }
  }
}

// The points whose walls bound this one's cell, the nearest first, and then some others to stride
// to. It's empty if the cell can't be trusted, as when the point is repeated.
fn Tree.neighbors_of(self, id: Id, cells: Cells) -> List<Id> {
  at = @points.get(id)
  any_way = Facing { direction: Vector.zero() }
  closest_id = @nearest_where(at, F64.max_value(), any_way, other => other != id) else return []
  gap = (@points.get(closest_id) - at).length()
  if gap < 1e-5 * cells.half_side { return [] }

  var solid = Polytope.cube(cells.center - at, cells.half_side), cuts = List<Id>()
  @each_within(at, 1.2 * gap * gap, any_way, other => {
    if other != id { cuts.push(other) }
  })

  for other in cuts { solid.cut(@wall(id, other)) }

  // The solid is convex, so it's inside the true cell once each of its corners is. No other point's
  // wall is past a corner by more than the nearest one's lead, divided by twice the gap.
  var checked = List<Vector>()
  same_corner = (0.1 * overshoot * cells.half_side).powi(2)
  while solid.corners.first_where(
    corner => not checked.any(other => (other - corner).length_squared() < same_corner)
  ) is some(found) {
    corner = copy found
    other = @nearest(at + corner, id)
    lead = @squared_distance(id, at + corner) - @squared_distance(other, at + corner)
    if lead <= 1.6 * gap * overshoot * cells.half_side {
      checked.push(corner)
    } else if cuts.has(other) or cuts.size >= max_cuts {
      return []
    } else {
      cuts.push(other)
      solid.cut(@wall(id, other))
    }
  }

  var neighbors = solid.tags().sorted_by(other => @squared_distance(other, at))
  @add_strides(id, edit neighbors)
  neighbors
}

// As seen from the point `id`.
fn Tree.wall(self, id: Id, other: Id) -> Plane {
  outward = @points.get(other) - @points.get(id)
  Plane { normal: outward / outward.length(), offset: outward.length() / 2.0, tag: other }
}

// Fills the spare lanes with points that are further off. Their walls are outside the cell, and
// only shorten the walk.
fn Tree.add_strides(self, id: Id, edit neighbors: List<Id>) {
  at = @points.get(id)
  ways = neighbors.first_items(4).map(other => @points.get(other) - at)
  for stride in ways.map(way => way * 3.0) + ways.map(way => way * 8.0) {
    if neighbors.size >= width - 1 { break }
    other = @nearest(at + stride, id)
    if other != id { neighbors.push_unique(other) }
  }
}

// The queries of a group, and the walls that each is to be tried against next.
type Walkers {
  x: [F32; group_points] = [0.0; group_points],
  y: [F32; group_points] = [0.0; group_points],
  z: [F32; group_points] = [0.0; group_points],
  next: [u32; group_points] = [arrived; group_points],
}

inline fn Walkers.stride(edit self, q: Size, all_walls: [Walls]) {
  walls = all_walls[@next[q]]
  crossed = u64(lanes.mask_of(k => walls.room(k, vec3(@x[q], @y[q], @z[q])) <= 0.0))
  @next[q] = walls.to[masks.first_set_bit(crossed) % width]
}

// Finds the nearest point to each query that it can, and leaves the other lanes set in `unsure`.
simd fn Tree.walk(
  self,
  cells: Cells,
  queries: [Packet],
  edit walkers: Walkers,
  edit ids: [Ids; group_size],
  edit unsure: [Mask; group_size],
) {
  require queries.size <= group_size

  count = queries.size
  var walking = [u64(0); group_size / 4]  // a bit for each query that's on its way
  limit = F32(0.999 * cells.half_side)
  for n in 0..count {
    var furthest = [F32(0); width]
    for k in 0..width {
      (q, rough) = (n * width + k, (queries[n].get(k) - cells.center).to_f32())
      (walkers.x[q], walkers.y[q], walkers.z[q]) = (rough.x, rough.y, rough.z)
      furthest[k] = greater(greater(rough.x.abs(), rough.y.abs()), rough.z.abs())
    }

    for k in 0..width { walkers.next[n * width + k] = ids[n][k] }
    inside = lanes.up_to(furthest, limit)
    unsure[n] = ~inside
    walking[n / 4] |= u64(inside) << (n % 4 * width)
  }

  (all_walls, point_count) = (cells.walls[..], u32(@points.size()))
  for q in 0..count * width { walkers.stride(q, all_walls) }
  for _ in 0..max_strides {
    var still: u64 = 0
    for word, edit bits in walking {
      if bits == 0 { continue }
      var moving: u64 = 0
      for part in 0..4 {
        n = 4 * word + part
        var next = [u32(0); width]
        for k in 0..width { next[k] = walkers.next[n * width + k] }
        for k in 0..width {
          ids[n][k] = if next[k] < point_count { next[k] } else { ids[n][k] }
        }

        unsure[n] |= lanes.mask_of(k => next[k] == lost)
        moving |= u64(lanes.mask_of(k => next[k] < lost)) << (part * width)
      }

      bits &= moving
      still |= bits
    }

    if still == 0 { return }
    for word in 0..walking.size {
      var rest = walking[word]
      while rest != 0 {
        walkers.stride(64 * word + rest.trailing_zeros(), all_walls)
        rest &= rest - 1
      }
    }
  }

  for n in 0..count { unsure[n] |= u16.wrap(walking[n / 4] >> (n % 4 * width)) }
}

inline fn Walls.room(self, k: Lane, query: Vec3<F32>) -> F32 {
  query.x.mul_add(
    @inward.x[k],
    query.y.mul_add(@inward.y[k], query.z.mul_add(@inward.z[k], @offsets[k])),
  )
}
