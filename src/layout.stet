// Builds the tree, and says what a search can rely on finding in it.
part of nearest

// `direction` gives the way that each point faces, with a length of at most 1.
pub fn Tree.new(take points: Points, direction: pure fn(Id) -> Vector) -> Tree {
  require points.size() > 0
  claim identical(result.points, old points) and result.cells is none

  ids = ids_in_order(points)
  leaves = leaves_of(ids, points)
  facing = parallel.filled_by(leaves.size, n => {
    group = ids.chunk_up_to(n, width)
    Box.around(group.size, k => direction(group[k]).to_f32())
  })

  places = place_leaves(leaves, ids.size, proof_only(ids), proof_only(points))
  blur = blur_within(places.whole.extent())

  Tree {
    step: usual_step(ids, points),
    blur,
    points,
    leaves,
    level_starts: places.starts,
    places: places.nodes,
    directions: Levels.of(facing).nodes,
    order: proof_only(ids),
  }
}

pub spec fn are_in_range(points: Points) -> Bool {
  every id in 0..points.size() { is_in_range(points.at(id)) }
}

// Every point is in a leaf, and inside each box on the way down to it. `ids` is in the leaves'
// order.
spec fn is_sound(
  points: Points,
  ids: [Id],
  leaves: [Leaf],
  starts: [Size],
  nodes: [Boxes],
  blur: F64,
) -> Bool {
  opaque

  has_every_id(ids, points.size())
    and are_leaves_of(leaves, ids, points)
    and every slot, id in ids {
      leads_to(starts, nodes, slot / width, Box.at(points.at(id).to_f32()))
        and is_blur_for(blur, points.at(id))
    }
}

spec fn has_every_id(ids: [Id], count: Int) -> Bool {
  (every id in ids { id < count }) and every id in 0..count {
    any other in ids { other == id }
  }
}

spec fn are_leaves_of(leaves: [Leaf], ids: [Id], points: Points) -> Bool {
  leaves.size == (ids.size + width - 1) / width
    and every n, leaf in leaves { is_leaf_of(leaf, ids, n * width, points) }
}

// Whether it has the points from `ids[first]` on.
spec fn is_leaf_of(leaf: Leaf, ids: [Id], first: Int, points: Points) -> Bool {
  every k in 0..width {
    if ids.get(first + k) is some(id) {
      leaf.ids[k] == id and identical(leaf.get(k), points.at(id).to_f32())
    } else {
      identical(leaf.get(k), nowhere)
    }
  }
}

// The place that's this many levels above another.
spec fn ancestor(place: Int, levels: Int) -> Int {
  claim if place >= 0 { 0 <= result <= place }
  claim if place >= 0 and levels > 0 { result == ancestor(place, levels - 1) / width }

  if levels <= 0 { place } else { ancestor(place, levels - 1) / width }
}

// Whether each box on the way from the root to a leaf encloses this one.
spec fn leads_to(starts: [Size], nodes: [Boxes], leaf: Int, box: Box) -> Bool {
  opaque

  starts.size > 0 and ancestor(leaf, starts.size) == 0 and is_enclosed(starts, nodes, leaf, box)
}

spec fn is_enclosed(starts: [Size], nodes: [Boxes], leaf: Int, box: Box) -> Bool {
  every level, start in starts {
    nodes.get(start + ancestor(leaf, level + 1)) is some(node)
      and node.encloses(ancestor(leaf, level), box)
  }
}

spec fn Boxes.encloses(self, child: Int, box: Box) -> Bool {
  opaque

  child >= 0 and @box(child % width).encloses(box)
}

// It's also in range, and so has no NaN.
spec fn Box.encloses(self, other: Box) -> Bool {
  opaque

  -1.1e9 <= @low.x <= other.low.x <= other.high.x <= @high.x <= 1.1e9
    and -1.1e9 <= @low.y <= other.low.y <= other.high.y <= @high.y <= 1.1e9
    and -1.1e9 <= @low.z <= other.low.z <= other.high.z <= @high.z <= 1.1e9
}

spec fn Box.is_real(self) -> Bool { @encloses(self) }

fn ids_in_order(points: Points) -> List<Id> {
  claim has_every_id(result, points.size())

  var entries = parallel.filled_by(points.size(), id => {
    at = points.get(id).to_f32()
    order.Entry { at: [at.x, at.y, at.z], id: u32(id) }
  })

  order.arrange_in_leaves(edit entries)
  ids = entries.map(entry => entry.id)
  if not has_them_all(ids, points.size()) { panic("arranging the points loses none") }
  ids
}

// The arranging isn't proved, so its answer is checked.
fn has_them_all(ids: [Id], count: Size) -> Bool {
  claim if result { has_every_id(ids, count) }

  var seen = List.filled(count, false)
  for at, id in ids {
    invariant every other in 0..count {
      if seen[other] {
        any earlier in ids[..at] { earlier == other }
      }
    }

    seen[id] = true
  }

  not seen.has(false)
}

fn usual_step(ids: [Id], points: Points) -> F64 {
  steps = sampling.picks(ids.size, 100).filter_map(at => {
    ids.chunk_up_to(at / width, width)
      .map(other => (points.get(other) - points.get(ids[at])).length())
      .filter(step => step > 0.0)
      .min()
  })

  steps.sorted_by(step => step).get(steps.size / 2) else 0.0
}

const unused = [[F32.infinity(); width]; 3]
const nowhere = vec3(F32.infinity(), F32.infinity(), F32.infinity())

fn leaves_of(ids: [Id], points: Points) -> List<Leaf> {
  claim are_leaves_of(result, ids, points)

  parallel.filled_by(ids.size.ceil_div(width), n => Leaf.of(ids, n * width, points))
}

fn Leaf.of(ids: [Id], first: Size, points: Points) -> Leaf {
  claim is_leaf_of(result, ids, first, points)

  var leaf = Leaf { at: unused, ids: [0; width] }
  for k in 0..min(ids.size - first, width) {
    id = ids[first + k]
    at = points.get(id).to_f32()
    (leaf.at[0][k], leaf.at[1][k], leaf.at[2][k], leaf.ids[k]) = (at.x, at.y, at.z, id)
  }

  leaf
}

// The boxes around `count` points.
fn place_leaves(
  leaves: [Leaf],
  count: Size,
  ids: ProofOnly<List<Id>>,
  points: ProofOnly<Points>,
) -> Levels {
  proved require count == ids.size
    and are_leaves_of(leaves, ids, points)
    and every id in ids { id < points.size() }
  claim if are_in_range(points) {
    every slot, id in ids {
      leads_to(result.starts, result.nodes, slot / width, Box.at(points.at(id).to_f32()))
        and result.whole.encloses(Box.at(points.at(id).to_f32()))
    }
  }

  boxes = parallel.filled_by(leaves.size, n => leaves[n].box(min(count - n * width, width)))
  levels = Levels.of(boxes)
  prove if are_in_range(points) {
    every slot, id in ids {
      identical(leaves[slot / width].get(slot % width), points.at(id).to_f32())
        and Box.at(points.at(id).to_f32()).is_real()
    }
  } by {
    prove every id in ids { Box.at(points.at(id).to_f32()).is_real() } by {
      rough_point_is_real(points.at(id))
    }
  }

  prove if are_in_range(points) {
    every n in 0..leaves.size {
      every k in 0..min(count - n * width, width) { Box.at(leaves[n].get(k)).is_real() }
    }
  }

  prove if are_in_range(points) {
    every slot, id in ids { boxes[slot / width].encloses(Box.at(points.at(id).to_f32())) }
  }

  levels
}

proof fn rough_point_is_real(point: Vector) {
  require is_in_range(point)
  claim Box.at(point.to_f32()).is_real()
}

inline fn Leaf.box(self, count: Size) -> Box {
  require 0 < count <= width
  claim if every k in 0..count { Box.at(@get(k)).is_real() } {
    result.is_real() and every k in 0..count { result.encloses(Box.at(@get(k))) }
  }

  var box = Box.at(@get(0))
  for k in 1..count { box = box.joined(Box.at(@get(k))) }
  box
}

inline fn Box.at(point: Vec3<F32>) -> Box { Box { low: point, high: point } }

inline fn Box.around(count: Size, at: fn(Size) -> Vec3<F32>) -> Box {
  var box = Box.at(at(0))
  for k in 1..count { box = box.joined(Box.at(at(k))) }
  box
}

inline fn Box.joined(self, other: Box) -> Box {
  claim if @is_real() and other.is_real() {
    result.is_real() and result.encloses(other) and every inner: Box {
      if @encloses(inner) { result.encloses(inner) }
    }
  }

  (low, high) = (other.low, other.high)
  Box {
    low: vec3(lesser(@low.x, low.x), lesser(@low.y, low.y), lesser(@low.z, low.z)),
    high: vec3(greater(@high.x, high.x), greater(@high.y, high.y), greater(@high.z, high.z)),
  }
}

// The furthest that any coordinate in it is from 0.
fn Box.extent(self) -> F32 {
  claim every point: Vec3<F32> {
    if @encloses(Box.at(point)) {
      result <= 1.2e9
        and point.x.abs() <= result
        and point.y.abs() <= result
        and point.z.abs() <= result
    }
  }

  greater(greater(greater(-@low.x, @high.x), greater(-@low.y, @high.y)), greater(-@low.z, @high.z))
}

// The nodes above some leaves, laid out as in a Tree, and the box around them all.
type Levels { starts: List<Size>, nodes: List<Boxes>, whole: Box }

fn Levels.of(leaves: [Box]) -> Levels {
  claim if every box in leaves { box.is_real() } {
    every n, box in leaves {
      leads_to(result.starts, result.nodes, n, box) and result.whole.encloses(box)
    }
  }

  var boxes = copy leaves, starts = List<Size>(), nodes = List<Boxes>()
  while starts.is_empty() or boxes.size > 1 {
    invariant if every box in leaves { box.is_real() } { are_stacked(leaves, starts, nodes, boxes) }

    count = boxes.size.ceil_div(width)
    parents = List.filled_by(count, n => Boxes.of(boxes.chunk_up_to(n, width)))
    wholes = List.filled_by(count, n => Box.around_each(boxes.chunk_up_to(n, width)))
    starts.push(nodes.size)
    nodes.append(parents)
    boxes = wholes
  }

  Levels { starts, nodes, whole: boxes[0] }
}

// `tops` are the boxes around the nodes of the last level.
spec fn are_stacked(leaves: [Box], starts: [Size], nodes: [Boxes], tops: [Box]) -> Bool {
  (every top in tops { top.is_real() }) and every n, box in leaves {
    is_enclosed(starts, nodes, n, box)
      and tops.get(ancestor(n, starts.size)) is some(top)
      and top.encloses(box)
  }
}

fn Boxes.of(children: [Box]) -> Boxes {
  require children.size <= width
  claim every k, child in children { identical(result.box(k), child) }

  var boxes = Boxes { low: unused, high: unused }
  for k, Box { low, high } in children {
    (boxes.low[0][k], boxes.low[1][k], boxes.low[2][k]) = (low.x, low.y, low.z)
    (boxes.high[0][k], boxes.high[1][k], boxes.high[2][k]) = (high.x, high.y, high.z)
  }

  boxes
}

fn Box.around_each(boxes: [Box]) -> Box {
  claim if every box in boxes { box.is_real() } {
    result.is_real() and every box in boxes { result.encloses(box) }
  }

  var whole = boxes[0]
  for k in 1..boxes.size { whole = whole.joined(boxes[k]) }
  whole
}
