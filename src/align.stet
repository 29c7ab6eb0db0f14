// Aligns a scan however the part lay on the table. A fit only finds the best position near its
// start, so this tries several starts on a sample, puts each on the right side of the sheet,
// slides it clear of the holes, and seats its cut edges. Then it fits the whole scan from the best.
// Last, it allows for any flange that's sprung, and reseats a part that one has drawn out of place.
part reseat, sprung

import parallel
import extra/space { Mat3, Quat }
import ./drawing { Contact, Drawing }
import ./fit { Fit, Fitter }
import ./flats { Flats }
import ./hinges { HingedFit, Pose }
import ./motion { Motion }
import ./nearest
import ./place { Place }
import ./points { Point }
import ./sampling
import ./seat
import ./shortlist { Tie, keep_close, usual_ratio }
import ./sides
import ./slide
import ./spread { Spread }
import ./units { Vector }

const rough_sample_size = 1000
const rough_rounds = 30
const fine_sample_size = 30_000

// The reasons not to trust an alignment.
pub table Doubt    | reason: Str {
  unsettled        | "the fit didn't settle"
  unmeasured_mount | "a mounting surface has too few points"
  loose_mounts     | "too little of the mounting surfaces was scanned to hold the part"
}

// The last fit of the whole scan, and any reason not to trust it.
pub type Alignment { pub readonly fit: Fit, pub readonly doubt: Doubt? }
  claim if @doubt is none { @fit.is_settled }

// `to_hold` is how many motions the mounting surfaces would hold if all of them were scanned.
fn Alignment.of(fit: Fit, to_hold: Size) -> Alignment {
  claim (result.doubt is none) == (fit.is_settled and fit.held >= to_hold)

  if not fit.is_settled { return Alignment { fit, doubt: :unsettled } }
  Alignment { fit, doubt: if fit.held < to_hold { :loose_mounts } else { none } }
}

// `scan` should be in spatial order, which makes it quicker and its samples even.
pub fn align<P: Point>(drawing: Drawing, scan: [P]) -> Alignment {
  if scan.is_empty() {
    return Alignment {
      fit: Fit { motion: Motion.identity(), is_settled: false, held: 0 },
      doubt: :unmeasured_mount,
    }
  }

  // Only one way around is right, and the others keep missing the drawing for all their rounds.
  sample = sampling.sample(scan, rough_sample_size).map(point => point.position())
  fitter = Fitter.new(drawing)
  ways = ways_around(drawing, fitter, sample)
  misses = (ways.size - 1) * rough_rounds * min(scan.size, fine_sample_size)
  if misses > nearest.searches_per_cell * drawing.positions().size() {
    mapped = drawing.with_cells()
    align_ways(mapped, fitter.with_drawing(mapped), scan, sample, ways)
  } else {
    align_ways(drawing, fitter, scan, sample, ways)
  }
}

// The stages of an alignment, from the rough fits on.
fn align_ways<P: Point>(
  drawing: Drawing,
  fitter: Fitter,
  scan: [P],
  sample: [Vector],
  take rough_ways: List<Motion>,
) -> Alignment {
  // A face that starts out slanting through the sheet may only be straightened by the first pass.
  var ways = rough_ways
  for _ in 0..2 { ways = sides.on_scanned_side(drawing, fitter, sample, ways) }

  rigid = align_from(drawing, fitter, scan, ways)
  search = SpringSearch.of(drawing, fitter, scan, sample) else return rigid
  proposal = search.allow_for_springs(scan, rigid)
  search.reseated(scan, proposal) else proposal.alignment
}

// Each of `ways` should have the scan on the right side of the sheet.
fn align_from<P: Point>(drawing: Drawing, fitter: Fitter, scan: [P], ways: [Motion]) -> Alignment {
  places = best_places(drawing, fitter, sampling.sample(scan, fine_sample_size), ways)
  best = place.choose(drawing, places)
  var opening = fitter.open(scan, best.motion)

  // A small hole can fall between the sample's points.
  if scan.size > fine_sample_size and not best.has_extra_metal and opening.has_extra_metal() {
    again = best_places(drawing, fitter, scan, places.map(each => each.motion))
    opening = fitter.open(scan, place.choose(drawing, again).motion)
  }

  Alignment.of(fitter.finish(scan, opening), fitter.motions_to_hold())
}

// A fit for each way around that the part could lie.
fn ways_around(drawing: Drawing, fitter: Fitter, sample: [Vector]) -> List<Motion> {
  whole_part = fitter.without_mounts()
  tries = parallel.map(starts(drawing, sample), start => {
    Place.of(drawing, sample, whole_part.fit(sample, start, rough_rounds).motion)
  })

  place.by_way_around(place.promising(tries), each => each).map(alike => {
    place.least_turned(place.closest_outlines(place.closest_fits(alike))).motion
  })
}

// The places that fit the points about as well as any, starting from these ways around.
fn best_places<P: Point>(
  drawing: Drawing,
  fitter: Fitter,
  points: [P],
  ways: [Motion],
) -> List<Place> {
  // A fit that has only now turned the same way as an earlier one never had its side chosen.
  var fitted = List<Place>()
  for each in parallel.map(ways, way => fitted_place(drawing, fitter, points, way)) {
    if not fitted.any(other => other.motion.is_same_way(each.motion)) { fitted.push(each) }
  }

  faultless_angles =
    fitted.filter(each => each.is_faultless(drawing)).map(each => each.motion.angle())
  max_angle = (faultless_angles.min() else F64.infinity()) - motion.same_way_angle
  places = parallel.map(fitted, each => {
    seated(drawing, fitter, points, slid_clear(drawing, fitter, points, each, max_angle))
  })

  if places.size == 1 { return places }
  place.closest_fits(places) + closest_once_evened(drawing, fitter, points, places)
}

// A place that misses the mounting surfaces is free to even out a flaw, and so seems to fit better.
// This compares the places by how well they'd fit if each had done the same.
fn closest_once_evened<P: Point>(
  drawing: Drawing,
  fitter: Fitter,
  points: [P],
  places: [Place],
) -> List<Place> {
  sample = sampling.sample(points, rough_sample_size)
  scored = parallel.map(places, each => {
    if each.is_faultless(drawing) { return (each, each.misfit) }
    evened = fitter.without_mounts().fit(sample, each.motion, rough_rounds).motion
    if not evened.is_same_way(each.motion) { return (each, each.misfit) }
    (each, Place.of(drawing, points, evened).misfit)
  })

  keep_close(scored, place.misfit_tie, ((_, misfit)) => misfit).map(((each, _)) => each)
}

fn fitted_place<P: Point>(drawing: Drawing, fitter: Fitter, points: [P], start: Motion) -> Place {
  fit = fitter.fit(sampling.sample(points, fine_sample_size), start, rough_rounds)
  Place.of(drawing, points, fit.motion)
}

// Keeps `start` unless sliding finds a place that's plainly better.
fn slid_clear<P: Point>(
  drawing: Drawing,
  fitter: Fitter,
  points: [P],
  start: Place,
  max_angle: F64,
) -> Place {
  if start.is_faultless(drawing) or max_angle < 0.0 { return start }
  freedom = fitter.freedom(sampling.sample(points, fine_sample_size), start.motion)
  clear = slide.clear_place(drawing, freedom, points, start.motion, max_angle) else return start
  both = [start, fitted_place(drawing, fitter, points, clear)]
  place.clearest(drawing, place.closest_fits(both))[0]
}

fn seated<P: Point>(drawing: Drawing, fitter: Fitter, points: [P], start: Place) -> Place {
  sample = sampling.sample(points, fine_sample_size)
  motion = seat.on_cut_edges(drawing, fitter, sample, start.motion) else return start
  Place.of(drawing, points, motion)
}

// The scan as it lies, the scan centered on the drawing, and the 24 ways to line up their axes. Any
// axis may go to any other, since a part can be about as wide as it's long.
fn starts(drawing: Drawing, sample: [Vector]) -> List<Motion> {
  from = Spread.of([copy sample])
  sites = drawing.positions()
  to = Spread.of([sampling.picks(sites.size(), fine_sample_size).map(id => sites.get(id))])
  var motions: List<Motion> = [
    Motion.identity(),
    Motion.carrying(Quat.identity(), from.center, to.center),
  ]
  back = Mat3 { x: from.axes[0], y: from.axes[1], z: from.axes[2] }.transpose()
  directions = to.axes.flat_map(axis => [axis, -axis])
  for i, x in directions {
    for j, y in directions {
      if i / 2 == j / 2 { continue }
      turn = Quat.from_mat3(Mat3 { x, y, z: x.cross(y) }.times(back))
        else panic("both sets of axes are right-handed")
      motions.push(Motion.carrying(turn, from.center, to.center))
    }
  }

  motions
}
