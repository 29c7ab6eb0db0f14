// Aligns a part whose flanges are sprung. No rigid fit suits such a part: to bring the flange
// nearer, it slides or swings the mounting surfaces off their outline, or tilts them through the
// sheet. So this aligns a copy of the scan that has the flanges bent back. Only the motion is kept,
// and it's the scan itself that's measured.
part of align

// In radians, about a degree.
const slight_spring = 0.017

// The springs that the whole scan is bent back by are measured on this many points.
const spring_sample_size = 5000

// A hinged fit can leave a line of points a little over the outline, which makes up to this much
// outline misfit.
const hinged_outline_allowance = 0.005

// Looks for the springs in one scan. `sample` and `points` are its rough and its fine sample.
type SpringSearch {
  drawing: read Drawing,
  fitter: read Fitter,
  flats: Flats,
  sample: [Vector],
  points: List<Vector>,
}

// It's none if the drawing has no flange that could be sprung.
fn SpringSearch.of<P: Point>(
  drawing: Drawing,
  fitter: Fitter,
  scan: [P],
  sample: [Vector],
) -> SpringSearch? {
  flats = try Flats.of(drawing)
  points = sampling.sample(scan, fine_sample_size).map(point => point.position())
  SpringSearch { drawing, fitter, flats, sample, points }
}

// `place` and `distance` are those of the points once they're bent back.
type Unsprung { pose: Pose, place: Place, distance: F64 }

// An alignment of the scan once it's bent back by `pose`, which may have no springs. If it seems to
// have missed the part's place altogether, `rival` is the hinged fit that found a likelier one.
type Proposal { alignment: Alignment, pose: Pose, rival: Pose? = none }

// `rigid` is the alignment of the scan as it is. It stands unless bending a flange back does
// better.
fn SpringSearch.allow_for_springs<P: Point>(self, scan: [P], rigid: Alignment) -> Proposal {
  as_scanned = Proposal { alignment: rigid, pose: Pose.rigid(@flats, rigid.fit.motion) }
  distance = @distance(as_scanned.pose, rigid.fit.motion)
  if not @may_be_dragged(rigid, distance) { return as_scanned }

  best = @best_way(rigid.fit.motion) else return as_scanned
  if @align_bent_back(scan, best, distance) is some(bent_back) { return bent_back }

  is_lost = rigid.doubt is not none or distance > 2.0 * best.distance
  if is_lost { Proposal { ..as_scanned, rival: best.pose } } else { as_scanned }
}

// It's none unless a flange is plainly sprung, and bending it back brings the scan's distance from
// the drawing under `to_beat`.
fn SpringSearch.align_bent_back<P: Point>(
  self,
  scan: [P],
  way: Unsprung,
  to_beat: F64,
) -> Proposal? {
  if not (@is_plainly_sprung(way.pose) and way.distance < to_beat) { return none }

  many = sampling.sample(@points, spring_sample_size)
  pose = hinges.fit(@drawing, @flats, many, way.pose, :nearest_side).pose
  alignment = align_from(@drawing, @fitter, pose.bent_back(@flats, scan), [way.place.motion])
  if @distance(pose, alignment.fit.motion) < to_beat { Proposal { alignment, pose } } else { none }
}

// Whether a flange may have drawn the part out of its place. It hasn't if it only has to be bent
// back to fit there, unless it reaches far enough to have chosen the other side of the sheet.
fn SpringSearch.may_be_dragged(self, rigid: Alignment, distance: F64) -> Bool {
  if rigid.doubt is not none { return true }

  close = place.tolerances(@drawing).tightest / 2.0

  // A shallow bend comes close even if it's the wrong way around.
  if @flats.has_shallow_bend() and distance > close / 5.0 { return true }

  pose = @rough_fit(rigid.fit.motion).pose
  bent_back = @distance(pose, rigid.fit.motion)
  if not @is_plainly_sprung(pose) { return min(distance, bent_back) > close }
  bent_back > min(distance / 2.0, close)
    or pose.tips(@flats).any(tip => 0.0 < @flats.half_thickness < tip)
}

// Whether a flat is out of tolerance at its tip, and by more than a best fit may even out.
fn SpringSearch.is_plainly_sprung(self, pose: Pose) -> Bool {
  for k, tip in pose.tips(@flats) {
    tolerances = if pose.springs[k].abs() > slight_spring { 1.0 } else { 2.0 }
    if tip > tolerances * @flats.all[k].tolerance { return true }
  }

  false
}

// A rigid fit may have missed the right way around, so this starts afresh. It's none if the part
// fits nowhere, however it's bent.
fn SpringSearch.best_way(self, rigid: Motion) -> Unsprung? {
  var tries = @rivals_of(rigid, parallel.map(@ways(rigid), way => @unsprung(way)))
  if tries.is_empty() { return none }

  tries = place.without_extra_metal(tries, each => each.place)
  tries = @fairly_close(tries)
  tries = @without_needless_springs(tries)
  tries = @closest(tries)
  tries = least_sprung(tries)
  chosen = place.choose(@drawing, tries.map(each => each.place), hinged_outline_allowance)
  tries.first_where(each => each.place.motion.is_same_way(chosen.motion))
}

// The part isn't turned around for a flaw that's only a little like a spring. So another way around
// has to do away with three quarters of the rigid fit's misfit.
fn SpringSearch.rivals_of(self, rigid: Motion, tries: [Unsprung]) -> List<Unsprung> {
  to_beat = Place.of(@drawing, @points, rigid).misfit / 4.0 + place.misfit_tie.margin
  tries.filter(each => each.place.motion.is_same_way(rigid) or each.place.misfit <= to_beat)
}

// Springs can bring a wrong way around closer than the right one. So until they've been compared,
// only a way that's several times as far off is dropped.
fn SpringSearch.fairly_close(self, tries: [Unsprung]) -> List<Unsprung> {
  keep_close(tries, Tie { ratio: 4.0, margin: @slight_distance() }, each => each.distance)
}

// If the part fits as well some way around with no plain spring, it isn't taken to have one.
fn SpringSearch.without_needless_springs(self, tries: [Unsprung]) -> List<Unsprung> {
  fitting = keep_close(tries, place.misfit_tie, each => each.place.misfit)
  straight = fitting.filter(each => not @is_plainly_sprung(each.pose))
  if straight.is_empty() { copy tries } else { straight }
}

// This goes by the whole distance, since a shallow bend can be within tolerance, and so have no
// misfit, even the wrong way around.
fn SpringSearch.closest(self, tries: [Unsprung]) -> List<Unsprung> {
  keep_close(tries, Tie { ratio: usual_ratio, margin: @slight_distance() }, each => each.distance)
}

// A mean distance that's too far inside every tolerance to tell two ways apart.
fn SpringSearch.slight_distance(self) -> F64 { place.tolerances(@drawing).tightest / 20.0 }

// Of ways that are about as close, the likeliest is the one that needs plainly less spring. The
// scores are in radians, and the margin is about a twentieth of a degree.
fn least_sprung(tries: [Unsprung]) -> List<Unsprung> {
  tie = Tie { ratio: 1.3, margin: 0.001 }
  keep_close(tries, tie, each => each.pose.springs.sum(angle => angle.abs()))
}

// A hinged fit for each way around that puts most of the points near the drawing.
fn SpringSearch.ways(self, rigid: Motion) -> List<Pose> {
  // A shallow bend would also fit upside down, if it could be sprung past flat.
  fits = parallel
    .map(starts(@drawing, @sample) + [rigid], start => @rough_fit(start))
    .filter(each => not each.pose.is_past_flat(@flats))

  // These fits are rough, so a distance that some region would allow doesn't tell them apart.
  tie = Tie { ratio: usual_ratio, margin: place.tolerances(@drawing).loosest }
  close = keep_close(fits, tie, each => each.misfit)
  var ways = List<Pose>()
  for each in close.sorted_by(each => each.misfit) {
    if not ways.any(way => way.motion.is_same_way(each.pose.motion)) { ways.push(each.pose) }
  }

  ways.filter(
    way => Place.of(@drawing, way.bent_back(@flats, @sample), way.motion).lost_share < 0.5
  )
}

// Puts the part on the side that was scanned, and clear of its holes. The side is easier to tell
// once the springs are known, and the springs once the side is.
fn SpringSearch.unsprung(self, rough: Pose) -> Unsprung {
  var pose = rough
  for _ in 0..4 {
    back = pose.motion.inverse()
    sided = sides.on_scanned_side(@drawing, @fitter, pose.bent_back(@flats, @sample), [pose.motion])
    pose = @fine_fit(Pose { ..pose, motion: sided[0] })
    if pose.motion.then(back).travel(@sample) <= @flats.half_thickness / 4.0 * F64(@sample.size) {
      break
    }
  }

  points = pose.bent_back(@flats, @points)
  var found = Place.of(@drawing, points, pose.motion)
  if not found.is_faultless(@drawing) {
    places = best_places(@drawing, @fitter, points, [pose.motion]) + [found]
    found = place.choose(@drawing, place.closest_fits(places))
  }

  Unsprung { distance: @distance(pose, found.motion), pose, place: found }
}

fn SpringSearch.rough_fit(self, start: Motion) -> HingedFit {
  hinges.fit(@drawing, @flats, @sample, Pose.rigid(@flats, start), :middle)
}

fn SpringSearch.fine_fit(self, start: Pose) -> Pose {
  hinges.fit(@drawing, @flats, @sample, start, :nearest_side).pose
}

// The sample's mean distance from the drawing, once it's bent back by `pose` and moved by `motion`.
// As in a place's misfit, a bump counts as little as it would from the side that hides it.
fn SpringSearch.distance(self, pose: Pose, motion: Motion) -> F64 {
  @drawing.contacts(pose.bent_back(@flats, @sample), motion).sum(contact => {
    min(contact.height.abs(), (contact.height - 2.0 * @flats.half_thickness).abs())
      + contact.overhang
  }) / F64(@sample.size)
}
