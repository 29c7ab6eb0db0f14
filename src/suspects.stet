// Finds the scanned points that may be strays. Each is known by its position in the scan, and the
// lists of those are in order.
import parallel
import ./crowd { Crowd }
import ./drawing { Contacts, Drawing }
import ./lanes { Mask }
import ./motion { Motion }
import ./points { Point }
import ./sampling

// They may all be in one clump.
pub const max_strays = 5

// In reaches, which are two steps each. A stray is five steps from the part, but scattered sites
// make a step seem wider than it is.
const lone_distance = 1.5

// In reaches. A fit can draw a stray in until it's just within reach of a site.
const suspect_distance = 0.5

const batch_size = 1 << 14

// What an alignment shows. A point is *far* if it's out of tolerance, and out of its site's reach.
// It's *lone* if no more than a clump of strays are near it.
pub data Findings {
  suspects: List<Size>,  // the lone points that are out of tolerance, or aren't close to a site
  lone_far: List<Size>,  // Unlike the other lists, this has the furthest first.
  counts: Counts,
}

// Of the points that are out of tolerance.
pub data Counts { far: Int = 0, off_surface: Int = 0, lone: Int = 0, in_company: Int = 0 }

pub fn Findings.strays(self) -> List<Size> { @lone_far.first_items(max_strays).sorted() }

// What one core finds in its share of the scan.
type Batch {
  suspects: List<Size> = [],
  lone_far: List<Size> = [],
  counts: Counts = Counts {},

  // From each point to its site. It's 0 or left off the end for a good point that's close to it.
  distances: List<F32> = [],
}

pub fn find<P: Point>(drawing: Drawing, scan: Crowd<P>, motion: Motion) -> Findings {
  batches = parallel.filled_by(scan.points.size.ceil_div(batch_size), n => {
    var batch = Batch {}, first = n * batch_size
    drawing.each_packet(scan.points.chunk_up_to(n, batch_size), motion, contacts => {
      batch.add(scan, first, contacts)
      first += contacts.count
    })

    batch
  })

  Findings {
    suspects: batches.flat_map(batch => batch.suspects),
    lone_far: without_sparse_flaws(scan, batches).sorted_by(index => -distance_at(batches, index)),
    counts: Counts {
      far: batches.sum(batch => batch.counts.far),
      off_surface: batches.sum(batch => batch.counts.off_surface),
      lone: batches.sum(batch => batch.counts.lone),
      in_company: batches.sum(batch => batch.counts.in_company),
    },
  }
}

fn distance_at(batches: [Batch], index: Size) -> F32 {
  batches[index / batch_size].distances.get(index % batch_size) else 0.0
}

// `first` is the position of the first of these contacts' points.
simd fn Batch.add<P: Point>(edit self, scan: Crowd<P>, first: Size, contacts: Contacts) {
  (flawed, far) = (flawed_lanes(contacts), far_lanes(contacts))
  @counts.far += far.count_ones()
  @counts.off_surface += (flawed & contacts.off_surface()).count_ones()
  lanes.visit(flawed | beyond(contacts, suspect_distance), k => {
    index = first + k
    @distances.grow_to(index % batch_size, 0.0)
    @distances.push(F32((contacts.points.get(k) - contacts.sites.get(k)).length()))
    if is_alone(scan, index, lone_distance * contacts.reaches[k]) {
      @counts.lone += Int(lanes.has(flawed, k))
      @suspects.push(index)
      if lanes.has(far, k) { @lone_far.push(index) }
    } else {
      @counts.in_company += Int(lanes.has(flawed, k))
    }
  })
}

// The lanes whose points are further from their sites than this many reaches.
inline fn beyond(contacts: Contacts, reaches: F64) -> Mask {
  contacts.used() & lanes.mask_of(k => {
    limit = reaches * contacts.reaches[k]
    (contacts.points.get(k) - contacts.sites.get(k)).length_squared() > limit * limit
  })
}

inline fn flawed_lanes(contacts: Contacts) -> Mask {
  distances = contacts.distances()
  contacts.used() & lanes.mask_of(k => distances[k] > contacts.tolerances[k])
}

inline fn far_lanes(contacts: Contacts) -> Mask { beyond(contacts, 1.0) & flawed_lanes(contacts) }

pub fn far_count<P: Point>(drawing: Drawing, points: [P], motion: Motion) -> Int {
  var count = 0
  drawing.each_packet(points, motion, contacts => { count += far_lanes(contacts).count_ones() })
  count
}

fn is_alone<P: Point>(scan: Crowd<P>, index: Size, radius: F64) -> Bool {
  not scan.has_near(index, radius, max_strays + 1, _ => true)
}

// Where the scan is much sparser than the drawing, all its points are lone. Those of a bent flange
// are then told from strays by the others around them that are about as far off.
fn without_sparse_flaws<P: Point>(scan: Crowd<P>, batches: [Batch]) -> List<Size> {
  lone_far = batches.flat_map(batch => batch.lone_far)
  if lone_far.is_empty() or scan.points.size <= max_strays { return lone_far }
  radius = 3.0 * usual_radius(scan)
  parallel.filter(lone_far, index => {
    not scan.has_near(index, radius, max_strays + 1, other => {
      distance_at(batches, other) >= distance_at(batches, index) / 2.0
    })
  })
}

// About the least radius within which three quarters of the points aren't alone.
fn usual_radius<P: Point>(scan: Crowd<P>) -> F64 {
  require scan.points.size > max_strays

  picks = sampling.picks(scan.points.size, 200)
  var radius = 1.0
  while 4 * picks.count(index => is_alone(scan, index, radius)) > picks.size { radius *= 1.25 }
  radius
}

// The points that are much further from others than is usual in this scan.
pub fn loners<P: Point>(scan: Crowd<P>) -> List<Size> {
  if scan.points.size <= max_strays { return [] }
  radius = 2.0 * usual_radius(scan)
  parallel
    .filled_by(scan.points.size.ceil_div(batch_size), n => {
      List
        .filled_by(scan.points.chunk_up_to(n, batch_size).size, k => Size(n * batch_size + k))
        .filter(index => is_alone(scan, index, radius))
    })
    .flatten()
}
