// Seats a scanned cut edge on the drawing's. If the part is free to slide and its other end is
// hidden, that edge can be left inside the sheet, where it looks like a line of dents. Nothing
// pulls it out from there, but a fit does pull it back from beyond the outline. So this pushes the
// scan past each of the drawing's cut edges, and fits it again.
import ./drawing { Drawing, Site }
import ./fit { Fitter, Freedom }
import ./motion { Motion }
import ./place { Place }
import ./points { Point }
import ./sampling

const rounds = 15

// Edges face the same way if their directions are within 30 degrees.
const same_way_cosine = 0.866

// The fit undoes part of a push toward an edge that's at a slant to the slide.
const overshoot = 1.5

// This many low points at the end of a scan are taken for a nick, and not for a cut edge.
const nick_points = 5

// It's none if no push makes a cut edge of points that are low at `start`.
pub fn on_cut_edges<P: Point>(
  drawing: Drawing,
  fitter: Fitter,
  points: [P],
  start: Motion,
) -> Motion? {
  if drawing.edge_ids.is_empty() { return none }

  var best = Try.of(drawing, points, start), seated: Motion? = none
  for stop in stops(drawing, fitter.freedom(points, start)) {
    if best.low_count <= nick_points { break }

    motion = best.place.motion
    heights = points.map(point => stop.height_of(motion.apply(point.position())))
    room = -(heights.max() else panic("some points are low"))
    if room <= 0.0 { continue }

    pushed = motion.then(Motion.shifting(stop.normal * (room * overshoot)))
    tried = Try.of(drawing, points, fitter.fit(points, pushed, rounds).motion)
    if tried.beats(best) { (best, seated) = (tried, tried.place.motion) }
  }

  seated
}

// `low_count` is how many points are out of tolerance on the low side.
type Try { place: Place, low_count: Size }

fn Try.of<P: Point>(drawing: Drawing, points: [P], motion: Motion) -> Try {
  var low_count = 0
  drawing.each_contact(points, motion, contact => {
    if contact.height < -drawing.tolerance_at(contact) { low_count += 1 }
  })

  Try { place: Place.of(drawing, points, motion), low_count }
}

// A dent that has only been moved onto a looser region leaves the misfit as it was.
fn Try.beats(self, other: Try) -> Bool {
  @low_count + nick_points < other.low_count
    and @place.misfit < 0.999 * other.place.misfit
    and @place.motion.is_same_way(other.place.motion)
    and (other.place.has_extra_metal or not @place.has_extra_metal)
}

// The outermost site for each way that edges face, of those edges that the part can slide toward.
fn stops(drawing: Drawing, freedom: Freedom) -> List<Site> {
  var outermost = List<Site>()
  for id in sampling.sample(drawing.edge_ids, 2000) {
    site = drawing.site(id)
    if freedom.keeps_height(site.at, site.normal) { continue }
    if outermost.find_where(other => other.normal.dot(site.normal) > same_way_cosine) is some(k) {
      if outermost[k].height_of(site.at) > 0.0 { outermost[k] = site }
    } else {
      outermost.push(site)
    }
  }

  outermost
}
