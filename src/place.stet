// How well a scan fits the drawing in one place, and the rules that narrow several places down.
// Each rule keeps at least one place, and leaves a close contest to the next rule.
import ./drawing { Contacts, Drawing }
import ./lanes { greater, lesser, width }
import ./motion { Motion }
import ./points { Point }
import ./units { negligible }

// Misfits that are this close are as good as equal.
pub const misfit_margin = 0.1
pub const outline_margin = 0.001

// The furthest that a point can be from the sites of an even grid, in reaches.
pub const grid_gap = 0.36

pub data Place {
  motion: Motion,

  // The mean distance from the drawing, leaving out as much as every region allows. So a good
  // part's noise counts for nothing, and one small feature can tell which way around it goes.
  misfit: F64 = 0.0,

  // The mean distance sideways from a site beyond `grid_gap`, in reaches. It shows an outline
  // that's one step out, which `misfit` doesn't.
  outline_misfit: F64 = 0.0,
  worst_distance: F64 = 0.0,
  lost_share: F64 = 0.0,  // of the points, those that are on neither side of the sheet
  has_strays: Bool = false,
  counts: List<Size>,  // of the points on each region
}

pub fn Place.of<P: Point>(drawing: Drawing, points: [P], motion: Motion) -> Place {
  (tightest, loosest) = tolerance_range(drawing)
  largest = drawing.regions.max_by(region => region.site_ids.size) else panic("there are regions")
  scale = Scale {
    tightest,
    thickness: drawing.sheet?.thickness else 0.0,
    lost_distance: loosest + (drawing.sheet?.thickness else 0.0) / 2.0,
    usual_reach: max(largest.reach, negligible),
    share: 1.0 / F64(points.size),
  }

  var place = Place { motion, counts: List.filled(drawing.regions.size, 0) }
  drawing.each_packet(points, motion, contacts => place.add(contacts, scale))
  place
}

// What each contact is judged by. `share` is one point's part of a mean.
type Scale {
  tightest: F64,
  thickness: F64,  // It's 0 if only one side of the sheet is drawn.
  lost_distance: F64,

  // A tight bend has its sites in close lines, so its own reach understates the gaps along them.
  usual_reach: F64,
  share: F64,
}

simd fn Place.add(edit self, contacts: Contacts, scale: Scale) {
  var distances = contacts.distances(), misfits = [0.0; width], outlines = [0.0; width]
  for k in 0..width {
    // A dent that's deeper than half the sheet is measured from the far side, and so seems smaller.
    // A bump is made as much smaller, or a plate would be turned over to make its bump such a dent.
    either_way = lesser(distances[k], (contacts.heights[k] - scale.thickness).abs())
    distances[k] = if contacts.overhangs[k] > negligible { distances[k] } else { either_way }
    misfits[k] = greater(distances[k] - scale.tightest, 0.0) * scale.share
    reaches = contacts.get(k).distance_along() / greater(contacts.reaches[k], scale.usual_reach)
    outlines[k] = lesser(greater(reaches - grid_gap, 0.0), 1.0) * scale.share
  }

  var misfit = @misfit, outline = @outline_misfit, worst = @worst_distance, lost = @lost_share
  for k in 0..contacts.count {
    misfit += misfits[k]
    outline += outlines[k]
    worst = greater(worst, distances[k])
    lost += if distances[k] > scale.lost_distance { scale.share } else { 0.0 }
  }

  (@misfit, @outline_misfit, @worst_distance, @lost_share) = (misfit, outline, worst, lost)
  if contacts.has_strays() { @has_strays = true }
  contacts.by_region(contacts.used() & ~contacts.off_surface(), (region, alike) => {
    @counts[region] += alike.count_ones()
  })
}

// The tightest and the loosest.
pub fn tolerance_range(drawing: Drawing) -> (F64, F64) {
  sorted = drawing.regions.map(region => region.tolerance).sorted()
  (units.to_float(sorted[0]), units.to_float(sorted[sorted.size - 1]))
}

// Whether only a place that's turned less could beat this one.
pub fn Place.is_faultless(self, drawing: Drawing) -> Bool {
  for r, region in drawing.regions {
    if region.is_mounting and @counts[r] == 0 { return false }
  }

  @misfit <= misfit_margin
    and @outline_misfit <= outline_margin
    and @worst_distance <= tolerance_range(drawing).1
    and not @has_strays
}

// The items whose score is at most `ratio` times the least, plus `margin`.
pub fn keep_close<T: Copy + Owned>(
  items: [T],
  ratio: F64,
  margin: F64,
  score: fn(T) -> F64,
) -> List<T> {
  least = items.map(item => score(item)).min() else return []
  items.filter(item => score(item) <= least * ratio + margin)
}

// A place that's on the wrong side of the sheet, or has metal over a hole, may yet be mended.
pub fn promising(places: [Place]) -> List<Place> {
  keep_close(places, 1.5, 0.25, place => place.lost_share)
}

pub fn closest_fits(places: [Place]) -> List<Place> {
  keep_close(places, 1.5, misfit_margin, place => place.misfit)
}

pub fn closest_outlines(places: [Place]) -> List<Place> {
  keep_close(places, 1.5, outline_margin, place => place.outline_misfit)
}

// The places whose holes and outline agree best with the drawing's. A few points over a hole hardly
// change a mean, so this looks at single points first.
pub fn clearest(drawing: Drawing, places: [Place]) -> List<Place> {
  clear = keep_close(places, 1.0, 0.0, place => if place.has_strays { 1.0 } else { 0.0 })

  // Where the wall of a hole is drawn, a point in the hole is high on that wall, and isn't a stray.
  closest_outlines(
    keep_close(clear, 1.5, tolerance_range(drawing).1, place => place.worst_distance)
  )
}

// The places that leave the fewest mounting surfaces bare. One is bare if it gets less than a tenth
// of the points that another place gives it.
pub fn on_most_mounts(drawing: Drawing, places: [Place]) -> List<Place> {
  keep_close(places, 1.0, 0.0, place => {
    var bare = 0.0
    for r, region in drawing.regions {
      if region.is_mounting and places.any(other => other.counts[r] > 10 * place.counts[r]) {
        bare += 1.0
      }
    }

    bare
  })
}

pub fn least_turned(places: [Place]) -> Place {
  places.min_by(place => place.motion.angle()) else panic("each rule keeps a place")
}

// Gathers the items that have the part the same way around. Those that fit best come first.
pub fn by_way_around<T: Copy + Owned>(items: [T], place_of: fn(T) -> Place) -> List<List<T>> {
  var groups = List<List<T>>()
  for item in items.sorted_by(item => place_of(item).misfit) {
    motion = place_of(item).motion
    k = groups.find_where(group => place_of(group[0]).motion.is_same_way(motion)) else groups.size
    if k == groups.size { groups.push([]) }
    groups[k].push(item)
  }

  groups
}
