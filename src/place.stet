// How well a scan fits the drawing in one place, and the rules that narrow several places down.
// Each rule keeps at least one place, and leaves a close contest to the next rule.
import ./drawing { Contacts, Drawing }
import ./lanes { greater, lesser, width }
import ./motion { Motion }
import ./points { Point }
import ./shortlist { Tie, keep_close, keep_least, prefer, usual_ratio }
import ./units { negligible }

// Misfits that are this close are as good as equal.
pub const misfit_tie = Tie { ratio: usual_ratio, margin: 0.1 }  // a report's last digit
const outline_tie = Tie { ratio: usual_ratio, margin: 0.001 }

// The furthest that a point can be from the sites of an even grid, in reaches.
pub const grid_offset = 0.36

pub data Place {
  motion: Motion,

  // The mean distance from the drawing, leaving out as much as every region allows. So a good
  // part's noise counts for nothing, and one small feature can tell which way around it goes.
  misfit: F64 = 0.0,

  // The mean distance sideways from a site beyond `grid_offset`, in reaches. It shows an outline
  // that's one step out, which `misfit` doesn't.
  outline_misfit: F64 = 0.0,
  worst_distance: F64 = 0.0,
  lost_share: F64 = 0.0,          // of the points, those that are on neither side of the sheet
  has_extra_metal: Bool = false,  // whether any point is over a hole or beyond the outline
  counts: List<Size>,             // of the points on each region
}

pub fn Place.of<P: Point>(drawing: Drawing, points: [P], motion: Motion) -> Place {
  Tolerances { tightest, loosest } = tolerances(drawing)
  largest = drawing.regions.max_by(region => region.site_ids.size) else panic("there are regions")
  scale = Scale {
    tightest,
    thickness: drawing.sheet?.thickness else 0.0,
    lost_distance: loosest + (drawing.sheet?.thickness else 0.0) / 2.0,
    usual_reach: max(largest.reach, negligible),
    share: 1.0 / F64(points.size),
  }

  var place = Place { motion, counts: List.filled(drawing.regions.size, 0) }
  drawing.each_packet(points, motion, contacts => place.add(contacts, scale))
  place
}

// What each contact is judged by. `share` is one point's part of a mean.
type Scale {
  tightest: F64,
  thickness: F64,  // It's 0 if only one side of the sheet is drawn.
  lost_distance: F64,

  // A tight bend has its sites in close lines, so its own reach understates the gaps along them.
  usual_reach: F64,
  share: F64,
}

simd fn Place.add(edit self, contacts: Contacts, scale: Scale) {
  var distances = contacts.distances(), misfits = [0.0; width], outlines = [0.0; width]
  for k in 0..width {
    // A dent that's deeper than half the sheet is measured from the far side, and so seems smaller.
    // A bump is made as much smaller, or a plate would be turned over to make its bump such a dent.
    either_way = lesser(distances[k], (contacts.heights[k] - scale.thickness).abs())
    distances[k] = if contacts.overhangs[k] > negligible { distances[k] } else { either_way }
    misfits[k] = greater(distances[k] - scale.tightest, 0.0) * scale.share
    reaches = contacts.get(k).distance_along() / greater(contacts.reaches[k], scale.usual_reach)
    outlines[k] = lesser(greater(reaches - grid_offset, 0.0), 1.0) * scale.share
  }

  var misfit = @misfit, outline = @outline_misfit, worst = @worst_distance, lost = @lost_share
  for k in 0..contacts.count {
    misfit += misfits[k]
    outline += outlines[k]
    worst = greater(worst, distances[k])
    lost += if distances[k] > scale.lost_distance { scale.share } else { 0.0 }
  }

  (@misfit, @outline_misfit, @worst_distance, @lost_share) = (misfit, outline, worst, lost)
  if contacts.has_extra_metal() { @has_extra_metal = true }
  contacts.by_region(contacts.used() & ~contacts.off_surface(), (region, alike) => {
    @counts[region] += alike.count_ones()
  })
}

pub data Tolerances { tightest: F64, loosest: F64 }

pub fn tolerances(drawing: Drawing) -> Tolerances {
  sorted = drawing.regions.map(region => region.tolerance).sorted()
  Tolerances {
    tightest: units.to_float(sorted[0]),
    loosest: units.to_float(sorted[sorted.size - 1]),
  }
}

// Whether only a place that's turned less could beat this one.
pub fn Place.is_faultless(self, drawing: Drawing) -> Bool {
  for r, region in drawing.regions {
    if region.is_mounting and @counts[r] == 0 { return false }
  }

  @misfit <= misfit_tie.margin
    and @outline_misfit <= outline_tie.margin
    and @worst_distance <= tolerances(drawing).loosest
    and not @has_extra_metal
}

// The best of some places that fit about equally well. Their holes and outlines come first, as
// those can show a place to be wrong. The mounting surfaces and the turn only settle a tie.
pub fn choose(drawing: Drawing, places: [Place], outline_allowance: F64 = 0.0) -> Place {
  least_turned(on_most_mounts(drawing, clearest(drawing, places, outline_allowance)))
}

// Drops only the places that have far more of their points off the sheet. One that's on the wrong
// side of it, or has metal over a hole, may yet be mended.
pub fn promising(places: [Place]) -> List<Place> {
  keep_close(places, Tie { ratio: usual_ratio, margin: 0.25 }, place => place.lost_share)
}

pub fn closest_fits(places: [Place]) -> List<Place> {
  keep_close(places, misfit_tie, place => place.misfit)
}

// The first `allowance` of an outline's misfit isn't held against it.
pub fn closest_outlines(places: [Place], allowance: F64 = 0.0) -> List<Place> {
  keep_close(places, outline_tie, place => max(place.outline_misfit - allowance, 0.0))
}

// The places whose holes and outline agree best with the drawing's. A few points over a hole hardly
// change a mean, so this looks at single points first.
pub fn clearest(drawing: Drawing, places: [Place], outline_allowance: F64 = 0.0) -> List<Place> {
  clear = without_extra_metal(places, place => place)
  closest_outlines(closest_at_worst(drawing, clear), outline_allowance)
}

// If some place has no metal over a hole or beyond the outline, those that do are misplaced. If all
// have some, it's a flaw of the part.
pub fn without_extra_metal<T: Copy + Owned>(items: [T], place_of: fn(T) -> Place) -> List<T> {
  prefer(items, item => not place_of(item).has_extra_metal)
}

// Where the wall of a hole is drawn, a point in the hole isn't beyond any surface. It shows only as
// being high on that wall. A distance that some region would allow doesn't tell places apart.
fn closest_at_worst(drawing: Drawing, places: [Place]) -> List<Place> {
  tie = Tie { ratio: usual_ratio, margin: tolerances(drawing).loosest }
  keep_close(places, tie, place => place.worst_distance)
}

// The places that leave the fewest mounting surfaces bare. One is bare if it gets less than a tenth
// of the points that another place gives it.
pub fn on_most_mounts(drawing: Drawing, places: [Place]) -> List<Place> {
  keep_least(places, place => {
    var bare = 0.0
    for r, region in drawing.regions {
      if region.is_mounting and places.any(other => other.counts[r] > 10 * place.counts[r]) {
        bare += 1.0
      }
    }

    bare
  })
}

pub fn least_turned(places: [Place]) -> Place {
  places.min_by(place => place.motion.angle()) else panic("each rule keeps a place")
}

// Gathers the items that have the part the same way around. Those that fit best come first.
pub fn by_way_around<T: Copy + Owned>(items: [T], place_of: fn(T) -> Place) -> List<List<T>> {
  var groups = List<List<T>>()
  for item in items.sorted_by(item => place_of(item).misfit) {
    motion = place_of(item).motion
    k = groups.find_where(group => place_of(group[0]).motion.is_same_way(motion)) else groups.size
    if k == groups.size { groups.push([]) }
    groups[k].push(item)
  }

  groups
}
