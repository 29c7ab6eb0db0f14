// Where the scan shows that there's metal, and which of those marks is nearest to a point.
//
// A scan's spatial order is already that of a binary tree, so the marks stay in it. Marks that are
// close together are nearly parallel, so a rod around them fits tightly, where a box would have to
// be as wide as a slanting mark is long.
import parallel
import ./drawing { Drawing, Thickness }
import ./motion { Motion }
import ./points { Point, bits_of }
import ./units { Vector }

// A leaf of the tree has the marks of this many scanned points.
const leaf_size = 32

// Each core takes this many points at a time.
const batch_size = 512 * leaf_size

// A straight line from a spot on the surface, which goes `inward` through the sheet.
pub data Mark { spot: Vector, inward: Vector }

pub inline fn Mark.squared_distance(self, point: Vector) -> F64 {
  offset = point - @spot
  (along, whole) = (offset.dot(@inward), @inward.length_squared())
  share = if along <= 0.0 { 0.0 } else if along >= whole { 1.0 } else { along / whole }
  (offset - @inward * share).length_squared()
}

pub inline fn Mark.distance(self, point: Vector) -> F64 { @squared_distance(point).sqrt() }

// Level 0 has a rod around each leaf, and the last level has only one. Rod n is around rods 2n and
// 2n + 1 of the level below, and is none if there are no marks under it.
pub type Marks { leaves: List<List<Mark>>, levels: List<List<Rod?>> }

pub spec fn Marks.has(self, mark: Mark) -> Bool {
  any leaf in @leaves {
    any each in leaf { identical(each, mark) }
  }
}

// `points` should be in spatial order. `strays` are where `motion` puts those that mark nothing.
pub fn Marks.of_scan<P: Point>(
  drawing: Drawing,
  thicknesses: [Thickness],
  points: [P],
  motion: Motion,
  strays: [Vector],
) -> Marks {
  skipped = Set.of(strays.map(bits_of))
  batches = parallel.filled_by(points.size.ceil_div(batch_size), n => {
    var leaves = List<List<Mark>>(), done = 0
    drawing.each_packet(points.chunk_up_to(n, batch_size), motion, contacts => {
      if done % leaf_size == 0 { leaves.push([]) }
      edit leaf = leaves[done / leaf_size]
      leaf.reserve(contacts.count)
      done += contacts.count
      for k in 0..contacts.count {
        contact = contacts.get(k)
        if not contact.is_on_surface() or skipped.has(bits_of(contact.point)) { continue }
        id = drawing.site_to_mark(thicknesses, contacts.site_ids[k], contact.point)
        spot = drawing.spot_under(id, contact.point)
        leaf.push(Mark { spot: spot.at, inward: spot.normal * -thicknesses[id].depth })
      }
    })

    leaves
  })

  var leaves = List<List<Mark>>()
  for batch in take batches { leaves.append(batch) }
  Marks.of(leaves)
}

// Each rod is fitted to the leaves under it. One that was fitted to its two halves would be looser.
fn Marks.of(take leaves: List<List<Mark>>) -> Marks {
  rods = parallel.map(leaves, leaf => Rod.around(leaf.map(axis => Rod { axis, radius: 0.0 })))
  levels = List.filled_by(max(rods.size - 1, 0).bit_width() + 1, level => {
    parallel.filled_by(rods.size.ceil_div(1 << level), n => {
      Rod.around(rods.chunk_up_to(n, 1 << level).filter_map(rod => rod))
    })
  })

  Marks { leaves, levels }
}

// All that's within `radius` of a line.
type Rod { axis: Mark, radius: F64 }

fn Rod.around(rods: [Rod]) -> Rod? {
  first = try rods.first()
  var middles = Vector.zero(), lengths = Vector.zero()
  for Rod { axis, .. } in rods {
    middles += axis.spot + axis.inward * 0.5

    // The marks from the two sides of a sheet go opposite ways.
    lengths += if axis.inward.dot(first.axis.inward) < 0.0 { -axis.inward } else { axis.inward }
  }

  count = F64(rods.size)
  mean = Mark { spot: (middles - lengths * 0.5) / count, inward: lengths / count }
  var widest = 0.0
  for Rod { axis, radius } in rods {
    ends = max(mean.squared_distance(axis.spot), mean.squared_distance(axis.spot + axis.inward))
    widest = max(widest, ends.sqrt() + radius)
  }

  Rod { axis: mean, radius: widest }
}

// The nearest mark that a search has found, by its leaf and its place in that.
type Best { at: (Size, Size)? = none, distance: F64 = F64.infinity() }

// It's none if there are no marks.
pub fn Marks.nearest(self, point: Vector) -> Mark? {
  claim if result is some(mark) { @has(mark) }

  var best = Best {}
  if not @leaves.is_empty() { @search(@levels.size - 1, 0, point, edit best) }
  (n, k) = try best.at
  @leaves[n][k]
}

// Looks at the marks in rod n of this level.
fn Marks.search(self, level: Size, n: Size, point: Vector, edit best: Best) {
  if level == 0 {
    for k, mark in @leaves[n] {
      square = mark.squared_distance(point)
      if square < best.distance * best.distance {
        best = Best { at: (n, k), distance: square.sqrt() }
      }
    }

    return
  }

  // The nearer half goes first, as it makes most of the other needless.
  bounds = [@least_distance(level - 1, 2 * n, point), @least_distance(level - 1, 2 * n + 1, point)]
  nearer = Int(bounds[1] < bounds[0])
  for half in [nearer, 1 - nearer] {
    if bounds[half] < best.distance { @search(level - 1, 2 * n + half, point, edit best) }
  }
}

inline fn Marks.least_distance(self, level: Size, n: Size, point: Vector) -> F64 {
  some(some(rod)) = @levels[level].get(n) else return F64.infinity()
  rod.axis.distance(point) - rod.radius
}
