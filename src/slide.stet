// Searches the motions that the mounting surfaces leave free, for a place where no scanned metal is
// over a hole or beyond the outline. A fit can't find it, since the pulls on the points in a hole
// cancel out.
//
// The motions are split into ever smaller boxes. A box is dropped once some point is further from
// the drawing than any motion in the box could bring it back.
//
// A point's *miss* is its distance from the drawing's sites, as a share of the most that would
// pass. An even grid leaves misses of up to about `grid_offset`, so that's as good as a place can
// be.
import ./drawing { Contact, Drawing }
import ./fit { Freedom }
import ./motion { Motion }
import ./nearest
import ./place { grid_offset }
import ./points { Point, Points }
import ./sampling
import ./units { Vector }

// A box is dropped unless it could narrow the widest miss by this much.
const least_gain = 0.05

// In radians. The alignment has a start for each quarter turn, so a little over half of one will
// do.
const max_turn = 0.9

// The search gives up after this many matches in all, or for each point that there is.
const max_matches = 10_000_000
const max_matches_per_point = 3000

// Once it has found a place, it goes on for this long to get the part further from the limit.
const centering_boxes = 5000

// The amounts of each free motion that are within `half` of `center`. Some point has a miss of
// `miss` at the center.
type Box { center: [F64; 3], half: [F64; 3], miss: F64 }

type Found { motion: Motion, miss: F64 }

// The points as they lie at the start. Most searches are over before they need more than samples.
type Search<P: Point> {
  drawing: read Drawing,
  freedom: read Freedom,
  start: Motion,
  scan: [P],
  few: List<Vector> = [],
  many: List<Vector> = [],
  all: List<Vector> = [],
  tree: nearest.Tree? = none,  // of `all`

  // Spots in holes or beyond the outline, where an earlier box put metal. The next box probably
  // does too, and that's much quicker to see from the spot than by trying every point.
  voids: List<Vector> = [],
  matches: Int = 0,
}

// Of the places that are about equally snug, returns the one that turns the scan least. It's none
// if no place is found that turns it by at most `max_angle`.
pub fn clear_place<P: Point>(
  drawing: Drawing,
  freedom: Freedom,
  scan: [P],
  start: Motion,
  max_angle: F64,
) -> Motion? {
  // Any surface holds three motions, so more are free only if the scan hardly fits at all.
  if not (1 <= freedom.count() <= 3) { return none }

  var search = Search { drawing, freedom, start, scan }
  search.few = search.pressed(sampling.sample(scan, 30))
  search.many = search.pressed(sampling.sample(scan, 1000))

  var best = try search.run(max_angle, 1.0)
  loop {
    max_miss = max(best.miss, grid_offset) + least_gain
    best = search.run(best.motion.angle() - motion.same_way_angle, max_miss) else return best.motion
  }
}

// A dent goes with the part wherever it slides, so it's pressed out first.
fn Search.pressed(self, points: [P]) -> List<Vector> {
  var pressed = List<Vector>()
  @drawing.each_contact(points, @start, contact => {
    normal = contact.site.normal
    dent = if @freedom.keeps_height(contact.point, normal) { contact.height } else { 0.0 }
    pressed.push(contact.point - normal * dent)
  })

  pressed
}

// Finds the place with the narrowest misses, of those that are within both limits.
fn Search.run(edit self, max_angle: F64, max_miss: F64) -> Found? {
  var half = [0.0; 3]
  for k in 0..@freedom.count() { half[k] = @freedom.range }

  var waiting = Heap.of([Box { center: [0.0; 3], half, miss: 0.0 }], is_snugger)
  var best: Found? = none, best_miss = max_miss, boxes_since = 0
  while waiting.pop(is_snugger) is some(parent) {
    if @matches > min(max_matches, max_matches_per_point * @scan.size) { break }
    if best_miss <= grid_offset or boxes_since > centering_boxes { break }
    for box in parent.thirds() {
      if best is not none { boxes_since += 1 }
      slide = @freedom.motion(box.center)
      moved = @start.then(slide)
      turn = @freedom.widest_turn(box.half)
      if slide.angle() - turn > max_turn or max(moved.angle() - turn, 0.0) > max_angle { continue }

      miss = @miss_in(box, best_miss) else continue
      if miss < best_miss and moved.angle() <= max_angle {
        (best, best_miss) = (Found { motion: moved, miss }, miss)
      }

      waiting.push(Box { ..box, miss }, is_snugger)
    }
  }

  best
}

fn is_snugger(a: Box, b: Box) -> Bool { a.miss < b.miss }

// Splits the longest side. The middle third keeps the center, so the start itself is tried first.
fn Box.thirds(self) -> List<Box> {
  k = @half.find_max_by(half => half) else panic("a box has sides")
  [0.0, -2.0, 2.0].map(offset => {
    var box = self
    box.half[k] /= 3.0
    box.center[k] += offset * box.half[k]
    box
  })
}

fn Box.corners(self) -> List<List<F64>> {
  List.filled_by(8, corner => {
    List.filled_by(3, k => @center[k] + if (corner >> k) & 1 == 0 { @half[k] } else { -@half[k] })
  })
}

// A miss at the box's center: the widest, or else one that's no better than `best`. It's none if
// the whole box can be dropped.
fn Search.miss_in(edit self, box: Box, best: F64) -> F64? {
  slide = @freedom.motion(box.center)
  back = slide.inverse()
  var suspects = List<Vector>()
  if @tree is some(tree) {
    suspects = @voids.map(spot => @all[tree.nearest(back.apply(spot), 0)])
  }

  suspects.extend(@few)
  var worst = @worst_of(suspects, slide)
  @matches += suspects.size
  for is_all in [false, true] {
    if @miss(worst.1, 0.0) >= best { break }
    if @tree is none {
      @all = @pressed(@scan)
      @tree = nearest.Tree.new(Points.wide(@all), _ => Vector.zero())
    }

    worst = @worst_of(if is_all { @all } else { @many }, slide)
    @matches += if is_all { @all.size } else { @many.size }
    if @miss(worst.1, 0.0) >= best { @voids.push(worst.1.point) }
  }

  (point, contact) = worst
  var play = 0.0
  for corner in box.corners() {
    play = max(play, (@freedom.motion(corner).apply(point) - contact.point).length())
  }

  if @miss(contact, play) > best - least_gain { none } else { @miss(contact, 0.0) }
}

// The point with the widest miss, and its contact.
fn Search.worst_of(self, points: [Vector], slide: Motion) -> (Vector, Contact) {
  var worst: (Vector, Contact)? = none, widest = -1.0, k = 0
  @drawing.each_contact(points, slide, contact => {
    miss = @miss(contact, 0.0)
    if miss > widest { (worst, widest) = ((points[k], contact), miss) }
    k += 1
  })

  worst else panic("a scan has points")
}

// The least that a point's miss could be after a move of `play`. Where the wall of a hole is drawn,
// a point in the hole is high on that wall, and has only the wall's tolerance.
fn Search.miss(self, contact: Contact, play: F64) -> F64 {
  tolerance = @drawing.tolerance_at(contact)
  limit = contact.reach + tolerance
  miss = ((contact.point - contact.site.at).length() - play) / limit
  if @freedom.keeps_height(contact.point, contact.site.normal) { return miss }
  max(miss, (contact.height - play) / tolerance)
}
