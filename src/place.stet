// How well a scan fits the drawing in one place, and the rules that narrow several places down.
// Each rule keeps at least one place, and leaves a close contest to the next rule.
import vectors { Vec3 }
import ./drawing { Contact, Drawing }
import ./motion { Motion }
import ./units { negligible }

// Misfits that are this close are as good as equal.
const misfit_margin = 0.1
const outline_margin = 0.001

// The furthest that a point can be from the sites of an even grid, in reaches.
const grid_gap = 0.36

pub data Place {
  motion: Motion,

  // The mean distance from the drawing, leaving out as much as every region allows. So a good
  // part's noise counts for nothing, and one small feature can tell which way around it goes.
  misfit: F64 = 0.0,

  // The mean distance sideways from a site beyond `grid_gap`, in reaches. It shows an outline
  // that's one step out, which `misfit` doesn't.
  outline_misfit: F64 = 0.0,
  worst_distance: F64 = 0.0,
  lost_share: F64 = 0.0,  // of the points, those that are on neither side of the sheet
  has_strays: Bool = false,
  counts: List<Size>,  // of the points on each region
}

pub fn Place.of<F: Float>(drawing: Drawing, points: [Vec3<F>], motion: Motion) -> Place {
  (tightest, loosest) = tolerance_range(drawing)
  lost_distance = loosest + (drawing.sheet?.thickness else 0.0) / 2.0

  // A tight bend has its sites in close lines, so its own reach understates the gaps along them.
  largest = drawing.regions.max_by(region => region.site_ids.size) else panic("there are regions")
  usual_reach = max(largest.reach, negligible)

  share = 1.0 / F64(points.size)
  var place = Place { motion, counts: List.filled(drawing.regions.size, 0) }
  drawing.each_contact(points, motion, contact => {
    distance = distance_either_way(drawing, contact)
    reaches =
      contact.distance_along() / max(drawing.regions[contact.site.region].reach, usual_reach)
    place.misfit += max(distance - tightest, 0.0) * share
    place.outline_misfit += (reaches - grid_gap).clamp(0.0, 1.0) * share
    place.worst_distance = max(place.worst_distance, distance)
    if distance > lost_distance { place.lost_share += share }
    if drawing.is_stray(contact) { place.has_strays = true }
    if contact.is_on_surface() { place.counts[contact.site.region] += 1 }
  })

  place
}

fn tolerance_range(drawing: Drawing) -> (F64, F64) {
  sorted = drawing.regions.map(region => region.tolerance).sorted()
  (units.to_float(sorted[0]), units.to_float(sorted[sorted.size - 1]))
}

// A dent that's deeper than half the sheet is measured from the far side, and so seems smaller. A
// bump is made as much smaller here, or a plate would be turned over to make its bump such a dent.
fn distance_either_way(drawing: Drawing, contact: Contact) -> F64 {
  deviation = contact.deviation()
  if drawing.sheet is some(sheet) and contact.is_on_surface() {
    return min(deviation.abs(), (deviation - sheet.thickness).abs())
  }

  deviation.abs()
}

// Whether only a place that's turned less could beat this one.
pub fn Place.is_faultless(self, drawing: Drawing) -> Bool {
  for r, region in drawing.regions {
    if region.is_mounting and @counts[r] == 0 { return false }
  }

  @misfit <= misfit_margin
    and @outline_misfit <= outline_margin
    and @worst_distance <= tolerance_range(drawing).1
    and not @has_strays
}

// The items whose score is at most `ratio` times the least, plus `margin`.
pub fn keep_close<T: Copy + Owned>(
  items: [T],
  ratio: F64,
  margin: F64,
  score: fn(T) -> F64,
) -> List<T> {
  least = items.map(item => score(item)).min() else return []
  items.filter(item => score(item) <= least * ratio + margin)
}

// A place that's on the wrong side of the sheet, or has metal over a hole, may yet be mended.
pub fn promising(places: [Place]) -> List<Place> {
  keep_close(places, 1.5, 0.25, place => place.lost_share)
}

pub fn closest_fits(places: [Place]) -> List<Place> {
  keep_close(places, 1.5, misfit_margin, place => place.misfit)
}

pub fn closest_outlines(places: [Place]) -> List<Place> {
  keep_close(places, 1.5, outline_margin, place => place.outline_misfit)
}

// The places whose holes and outline agree best with the drawing's. A few points over a hole hardly
// change a mean, so this looks at single points first.
pub fn clearest(drawing: Drawing, places: [Place]) -> List<Place> {
  clear = keep_close(places, 1.0, 0.0, place => if place.has_strays { 1.0 } else { 0.0 })

  // Where the wall of a hole is drawn, a point in the hole is high on that wall, and isn't a stray.
  closest_outlines(
    keep_close(clear, 1.5, tolerance_range(drawing).1, place => place.worst_distance)
  )
}

// The places that leave the fewest mounting surfaces bare. One is bare if it gets less than a tenth
// of the points that another place gives it.
pub fn on_most_mounts(drawing: Drawing, places: [Place]) -> List<Place> {
  keep_close(places, 1.0, 0.0, place => {
    var bare = 0.0
    for r, region in drawing.regions {
      if region.is_mounting and places.any(other => other.counts[r] > 10 * place.counts[r]) {
        bare += 1.0
      }
    }

    bare
  })
}

pub fn least_turned(places: [Place]) -> Place {
  places.min_by(place => place.motion.angle()) else panic("each rule keeps a place")
}

// Gathers the items that have the part the same way around. Those that fit best come first.
pub fn by_way_around<T: Copy + Owned>(items: [T], place_of: fn(T) -> Place) -> List<List<T>> {
  var groups = List<List<T>>()
  for item in items.sorted_by(item => place_of(item).misfit) {
    motion = place_of(item).motion
    k = groups.find_where(group => place_of(group[0]).motion.is_same_way(motion)) else groups.size
    if k == groups.size { groups.push([]) }
    groups[k].push(item)
  }

  groups
}
