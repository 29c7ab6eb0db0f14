// Finds the nearest of many points, by a tree of boxes.
//
// A leaf holds 32 points and a node holds the boxes around 8 children. Both keep each coordinate in
// a row of its own, so one pass of vector instructions measures all of their points or boxes.
//
// A box's distance is worked out by the same float operations as a point's, and rounding never
// reverses an order. So a box is never further than a point inside it, and skipping a box that's
// further than the best point so far can't change the answer.
import masks
import parallel
import sorted
import extra/space { Bounds }
import ./units { Vector }

const leaf_size = 32
const node_size = 8

// A search leaves at most 7 children waiting on each level, and no list could fill 18 levels.
const max_waiting = 128

// Unused lanes are infinitely far away.
type Leaf { x: [F64; leaf_size], y: [F64; leaf_size], z: [F64; leaf_size], ids: [Size; leaf_size] }

type Node { low: [[F64; node_size]; 3], high: [[F64; node_size]; 3], first_child: Size }

// Leaves are numbered from 0, and nodes go on from there. The root comes last.
pub type Tree { leaves: List<Leaf>, nodes: List<Node> }

type Entry { at: Vector, id: Size }

// A point's id is its position in `points`.
pub fn Tree.new(points: [Vector]) -> Tree {
  require points.size > 0

  entries = arranged(points)
  var leaves = List<Leaf>(), boxes = List<Bounds<F64>>()
  for group in entries.chunks(leaf_size) {
    leaves.push(Leaf.of(group))
    boxes.push(bounds_of(group))
  }

  var nodes = List<Node>(), first_child: Size = 0
  while nodes.is_empty() or boxes.size > 1 {
    var parents = List<Bounds<F64>>()
    for children in boxes.chunks(node_size) {
      nodes.push(Node.of(children, first_child))
      first_child += children.size

      var parent = Bounds<F64>.empty()
      for child in children { parent = parent.union(child) }
      parents.push(parent)
    }

    boxes = parents
  }

  Tree { leaves, nodes }
}

// Puts points that are close in space close in the list. Searching for them in that order is
// several times quicker than in a random one, as each search finds what it needs in the cache.
pub fn in_spatial_order(points: [Vector]) -> List<Vector> {
  arranged(points).map(entry => entry.at)
}

fn arranged(points: [Vector]) -> List<Entry> {
  var entries = List.filled_by(points.size, id => Entry { at: points[id], id })
  arrange(edit entries)
  entries
}

// Orders the entries so that those of each leaf, and of each node, lie close together. Every split
// is at a power of two, so that it never cuts through a leaf or a smaller node.
fn arrange(edit entries: [Entry]) {
  if entries.size <= leaf_size { return }

  split = 1 << ((entries.size - 1).bit_width() - 1)
  match bounds_of(entries).size().dominant_axis() {
    0 => sorted.select_nth(edit entries, split, (a, b) => a.at.x < b.at.x)
    1 => sorted.select_nth(edit entries, split, (a, b) => a.at.y < b.at.y)
    else => sorted.select_nth(edit entries, split, (a, b) => a.at.z < b.at.z)
  }

  if entries.size > 1 << 14 {
    parallel.parts(edit entries, [0, split, entries.size], (_, edit side) => arrange(edit side))
  } else {
    arrange(edit entries[..split])
    arrange(edit entries[split..])
  }
}

fn bounds_of(entries: [Entry]) -> Bounds<F64> {
  var bounds = Bounds<F64>.empty()
  for entry in entries { bounds = bounds.expand_to_point(entry.at) }
  bounds
}

fn Leaf.of(entries: [Entry]) -> Leaf {
  require entries.size <= leaf_size

  unused = [F64.infinity(); leaf_size]
  var leaf = Leaf { x: unused, y: unused, z: unused, ids: [0; leaf_size] }
  for k, entry in entries {
    (leaf.x[k], leaf.y[k], leaf.z[k], leaf.ids[k]) = (entry.at.x, entry.at.y, entry.at.z, entry.id)
  }

  leaf
}

fn Node.of(children: [Bounds<F64>], first_child: Size) -> Node {
  require children.size <= node_size

  unused = [[F64.infinity(); node_size]; 3]
  var node = Node { low: unused, high: unused, first_child }
  for k, child in children {
    for axis in 0..3 {
      node.low[axis][k] = child.low.component(axis)
      node.high[axis][k] = child.high.component(axis)
    }
  }

  node
}

// Returns the id of the point that's nearest to `query`, or the lowest id if several are. `guess`
// never changes the answer, but the search is quicker if it's one of the points and is close by.
pub fn Tree.nearest(self, query: Vector, guess: Vector) -> Size {
  offset = guess - query
  @nearest_where(query, squared_length(offset.x, offset.y, offset.z), _ => true)
    else @nearest_where(query, F64.max_value(), _ => true)
    else panic("a query is a finite distance away")
}

// Calls `visit` with each point whose squared distance is at most `squared_limit`.
pub fn Tree.each_within(self, query: Vector, squared_limit: F64, visit: fn(Size)) {
  _ = @nearest_where(query, squared_limit, id => {
    visit(id)
    false
  })
}

// Searches only the accepted points whose squared distance is at most `squared_limit`.
pub simd fn Tree.nearest_where(
  self,
  query: Vector,
  squared_limit: F64,
  accepts: fn(Size) -> Bool,
) -> Size? {
  require squared_limit.is_finite()  // This keeps the search out of unused lanes.

  var best = squared_limit, best_id: Size? = none
  var waiting = [Size(0); max_waiting], waiting_distances = [0.0; max_waiting], waiting_count = 0
  var place = @leaves.size + @nodes.size - 1
  loop {
    if place >= @leaves.size {
      node = @nodes[place - @leaves.size]
      distances = node.squared_distances(query)
      closest = least(distances)
      if closest <= best {
        // Go straight on to the closest child, which makes the most of the others needless.
        first = masks.first_set_bit(lanes_up_to(distances, closest))
        var others = lanes_up_to(distances, best) & ~(u64(1) << first)
        while others != 0 {
          k = masks.first_set_bit(others)
          waiting[waiting_count] = node.first_child + k
          waiting_distances[waiting_count] = distances[k]
          waiting_count += 1
          others = masks.clear_first_set_bit(others)
        }

        place = node.first_child + first
        continue
      }
    } else {
      leaf = @leaves[place]
      distances = leaf.squared_distances(query)
      closest = least(distances)

      // Try the closest points first, and the rest only if those are all turned down.
      var untried = if closest <= best { lanes_up_to(distances, closest) } else { 0 }
      var is_first_try = true
      while untried != 0 {
        k = masks.first_set_bit(untried)
        (distance, id) = (distances[k], leaf.ids[k])
        wins_tie = if best_id is some(other) { id < other } else { true }
        if (distance < best or (distance == best and wins_tie)) and accepts(id) {
          (best, best_id) = (distance, id)
        }

        untried = masks.clear_first_set_bit(untried)
        if untried == 0 and is_first_try and closest < best {
          untried = lanes_up_to(distances, best) & ~lanes_up_to(distances, closest)
          is_first_try = false
        }
      }
    }

    // A box that's exactly as far as the best point may still hold a lower id.
    while waiting_count > 0 and waiting_distances[waiting_count - 1] > best { waiting_count -= 1 }
    if waiting_count == 0 { return best_id }
    waiting_count -= 1
    place = waiting[waiting_count]
  }
}

inline fn Leaf.squared_distances(self, query: Vector) -> [F64; leaf_size] {
  var distances = [0.0; leaf_size]
  for k in 0..leaf_size {
    distances[k] = squared_length(@x[k] - query.x, @y[k] - query.y, @z[k] - query.z)
  }

  distances
}

inline fn Node.squared_distances(self, query: Vector) -> [F64; node_size] {
  var distances = [0.0; node_size]
  for k in 0..node_size {
    distances[k] = squared_length(
      gap(@low[0][k], @high[0][k], query.x),
      gap(@low[1][k], @high[1][k], query.y),
      gap(@low[2][k], @high[2][k], query.z),
    )
  }

  distances
}

inline fn squared_length(x: F64, y: F64, z: F64) -> F64 { x * x + y * y + z * z }

// The signed distance from `value` to the range from `low` to `high`.
inline fn gap(low: F64, high: F64, value: F64) -> F64 {
  raised = if value < low { low } else { value }
  (if raised > high { high } else { raised }) - value
}

inline fn least<n>(row: [F64; n]) -> F64 {
  var four = [row[0], row[1], row[2], row[3]]
  for start in 4..n by 4 {
    for k in 0..4 { four[k] = lesser(row[start + k], four[k]) }
  }

  lesser(lesser(four[0], four[2]), lesser(four[1], four[3]))
}

// This is one instruction, where `min` also has to deal with NaN.
inline fn lesser(a: F64, b: F64) -> F64 {
  if a < b { a } else { b }
}

// Has a bit for each lane that's at most `limit`.
inline fn lanes_up_to<n>(row: [F64; n], limit: F64) -> u64 {
  var lanes: u64 = 0
  for k in 0..n {
    lanes |= if row[k] <= limit { u64(1) << k } else { 0 }
  }

  lanes
}
