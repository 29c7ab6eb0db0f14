// Where a search will find the *winner*, which is the point that a plain search picks. Each search
// is proved by showing that it never rules that one point out.
part of nearest

spec fn Tree.winner_slot(self, query: Vector) -> Int {
  opaque

  claim result >= 0

  @order.find_where(id => id == @winner(query)) else 0
}

// The winner's leaf if `height` is 0, and otherwise the node that's this far above it.
spec fn Tree.home(self, query: Vector, height: Int) -> Int {
  ancestor(@winner_slot(query) / width, height)
}

// Which child of its parent that is.
spec fn Tree.home_lane(self, query: Vector, height: Int) -> Lane { @home(query, height) % width }

spec fn Tree.winner_lane(self, query: Vector) -> Lane { @winner_slot(query) % width }

spec fn Tree.rough_to(self, id: Int, query: Vector) -> F32 {
  rough_square_of(@points.at(id).to_f32(), query.to_f32())
}

// The winner's rough squared distance. A limit that's at least this can't rule it out.
spec fn Tree.bar(self, query: Vector) -> F32 { @rough_to(@winner(query), query) }

proof fn Tree.point_is_in_range(self, id: Int, query: Vector) {
  require @can_search(query), 0 <= id < @points.size()
  claim is_blur_for(@blur, @points.at(id))
  claim 0.0 <= @true_to(id, query) <= 1e20 and 0.0 <= @rough_to(id, query) <= 1e20

  lengths_are_close(@points.at(id), query, @blur)
}

proof fn Tree.first_nearest_wins(self, query: Vector, count: Int, id: Int) {
  require @can_search(query), 0 <= id < count <= @points.size()

  spec first = first_nearest(@points, query, count)
  claim @true_to(first, query) < @true_to(id, query)
    or (@true_to(first, query) == @true_to(id, query) and first <= id)

  @point_is_in_range(count - 1, query)
  if count > 1 {
    @point_is_in_range(first_nearest(@points, query, count - 1), query)
  }

  if id < count - 1 { @first_nearest_wins(query, count - 1, id) }
}

// The winner beats any point, and is within either limit that the point gives.
proof fn Tree.winner_beats(self, id: Int, query: Vector) {
  require @can_search(query), 0 <= id < @points.size()

  spec winner = @winner(query)
  claim @true_to(winner, query) < @true_to(id, query)
    or (@true_to(winner, query) == @true_to(id, query) and winner <= id)
  claim @bar(query) <= rough_limit(@true_to(id, query), @blur)
  claim @bar(query) <= as_rough_as(@rough_to(id, query), @blur)
  claim 0.0 <= @rough_to(id, query) <= 1e20 and 0.0 <= @bar(query) <= 1e20

  @first_nearest_wins(query, @points.size(), id)
  @point_is_in_range(id, query)
  @point_is_in_range(winner, query)
  rough_limit_is_wide_enough(@points.at(winner), query, @true_to(id, query), @blur)
  as_rough_as_is_wide_enough(@points.at(winner), @points.at(id), query, @blur)
}

proof fn Tree.winner_is_in_its_leaf(self, query: Vector) {
  require @can_search(query)
  claim @leaves.get(@home(query, 0)) is some(leaf)
    and leaf.ids[@winner_lane(query)] == @winner(query)
    and identical(leaf.get(@winner_lane(query)), @points.at(@winner(query)).to_f32())
  claim leads_to(
    @level_starts,
    @places,
    @home(query, 0),
    Box.at(@points.at(@winner(query)).to_f32()),
  )
  claim @level_starts.size > 0 and @home(query, @level_starts.size) == 0
}

proof fn Tree.winner_is_in_its_box(self, query: Vector, level: Int) {
  require @can_search(query), 0 <= level < @level_starts.size
  claim @places.get(@level_starts[level] + @home(query, level + 1)) is some(node)
    and node.box(@home_lane(query, level)).encloses(Box.at(@points.at(@winner(query)).to_f32()))
    and node.box(@home_lane(query, level)).rough_gap(query.to_f32()) <= @bar(query)
  claim @home(query, level) == @home(query, level + 1) * width + @home_lane(query, level)

  @winner_is_in_its_leaf(query)
  point = @points.at(@winner(query)).to_f32()
  node = @places[@level_starts[level] + @home(query, level + 1)]
  box_is_no_further(node.box(@home_lane(query, level)), point, query.to_f32())
}

proof fn box_is_no_further(box: Box, point: Vec3<F32>, query: Vec3<F32>) {
  require box.encloses(Box.at(point)), Box.at(query).is_real()
  claim box.rough_gap(query) <= rough_square_of(point, query)

  gap_is_no_further(box.low.x, box.high.x, point.x, query.x)
  gap_is_no_further(box.low.y, box.high.y, point.y, query.y)
  gap_is_no_further(box.low.z, box.high.z, point.z, query.z)
  shorter_sides(
    gap(box.low.x, box.high.x, query.x),
    gap(box.low.y, box.high.y, query.y),
    gap(box.low.z, box.high.z, query.z),
    point.x - query.x,
    point.y - query.y,
    point.z - query.z,
  )
}

proof fn gap_is_no_further(low: F32, high: F32, point: F32, query: F32) {
  require -1.1e9 <= low <= point <= high <= 1.1e9, -1.1e9 <= query <= 1.1e9
  claim gap(low, high, query).abs() <= (point - query).abs() <= 3e9
}

proof fn shorter_sides(a: F32, b: F32, c: F32, x: F32, y: F32, z: F32) {
  require a.abs() <= x.abs() <= 3e9, b.abs() <= y.abs() <= 3e9, c.abs() <= z.abs() <= 3e9
  claim rough_square(a, b, c) <= rough_square(x, y, z)
}

proof fn ancestor_of_parent(place: Int, levels: Int) {
  require place >= 0, levels >= 0
  claim ancestor(place, levels + 1) == ancestor(place / width, levels)

  if levels > 0 { ancestor_of_parent(place, levels - 1) }
}

spec fn Tree.is_no_worse(self, query: Vector, id: Int) -> Bool {
  winner = @winner(query)
  @true_to(winner, query) < @true_to(id, query)
    or (@true_to(winner, query) == @true_to(id, query) and winner <= id)
}

spec fn Tree.has_won(self, query: Vector, best_id: Id?) -> Bool {
  best_id is some(id) and id == @winner(query)
}

spec fn Tree.is_distance_to(self, query: Vector, found: Id?, distance: F64) -> Bool {
  found is some(id) and id < @points.size() and identical(distance, @true_to(id, query))
}

spec fn Tree.is_best_so_far(self, query: Vector, best: Best) -> Bool {
  @is_distance_to(query, best.id, best.distance) and @bar(query) <= best.limit
}

// Whether the search will climb back to `fork`, where the way to the winner is still waiting.
spec fn Tree.will_return(
  self,
  query: Vector,
  level: Int,
  place: Int,
  fork: Int,
  waiting: [Mask; max_depth],
  distances: [Row; max_depth],
) -> Bool {
  0 <= fork < max_depth
    and level < fork < @level_starts.size
    and ancestor(place, fork - level) == @home(query, fork + 1)
    and lanes.has(waiting[fork], @home_lane(query, fork))
    and distances[fork][@home_lane(query, fork)] <= @bar(query)
}
