// Aligns a part whose flanges are sprung. No rigid fit suits such a part: to bring the flange
// nearer, it slides or swings the mounting surfaces off their outline, or tilts them through the
// sheet. So this aligns a copy of the scan that has the flanges bent back. Only the motion is kept,
// and it's the scan itself that's measured.
part of align

// In radians, about a degree.
const slight_spring = 0.017

// The springs that the whole scan is bent back by are measured on this many points.
const spring_sample_size = 5000

// A hinged fit can leave a line of points a little over the outline, which makes up to this much
// outline misfit.
const hinged_outline_allowance = 0.005

// `sample` and `points` are the rough and the fine sample of the scan.
type Springs {
  drawing: read Drawing,
  fitter: read Fitter,
  flats: read Flats,
  sample: [Vector],
  points: List<Vector>,
}

// `place` and `distance` are those of the points once they're bent back.
type Unsprung { pose: Pose, place: Place, distance: F64 }

// `rigid` is the alignment of the scan as it is. It stands unless there's a reason to replace it.
fn allow_for_springs<P: Point>(
  drawing: Drawing,
  fitter: Fitter,
  scan: [P],
  sample: [Vector],
  rigid: Alignment,
) -> Alignment {
  flats = Flats.of(drawing) else return rigid
  points = sampling.sample(scan, fine_sample_size).map(point => point.position())
  springs = Springs { drawing, fitter, flats, sample, points }
  as_scanned = Pose.rigid(flats, rigid.fit.motion)
  distance = springs.distance(as_scanned, rigid.fit.motion)
  found = if springs.may_be_dragged(rigid, distance) {
    springs.best_way(rigid.fit.motion)
  } else {
    none
  }

  best = found else return springs.reseated(scan, rigid, as_scanned, as_scanned)

  if springs.is_plainly_sprung(best.pose) and best.distance < distance {
    many = sampling.sample(springs.points, spring_sample_size)
    pose = hinges.fit(drawing, flats, many, best.pose, :nearest).pose
    unsprung = align_from(drawing, fitter, pose.bent_back(flats, scan), [best.place.motion])
    if springs.distance(pose, unsprung.fit.motion) < distance {
      return springs.reseated(scan, unsprung, pose, pose)
    }
  }

  is_lost = rigid.doubt is not none or distance > 2.0 * best.distance
  springs.reseated(scan, rigid, as_scanned, if is_lost { best.pose } else { as_scanned })
}

// Whether a flange may have drawn the part out of its place. It hasn't if it only has to be bent
// back to fit there, unless it reaches far enough to have chosen the other side of the sheet.
fn Springs.may_be_dragged(self, rigid: Alignment, distance: F64) -> Bool {
  if rigid.doubt is not none { return true }

  close = place.tolerances(@drawing).tightest / 2.0

  // A shallow bend comes close even if it's the wrong way around.
  if @flats.has_shallow_bend() and distance > close / 5.0 { return true }

  pose = @rough_fit(rigid.fit.motion).pose
  bent_back = @distance(pose, rigid.fit.motion)
  if not @is_plainly_sprung(pose) { return min(distance, bent_back) > close }
  bent_back > min(distance / 2.0, close) or pose.tips(@flats).any(tip => 0.0 < @flats.depth < tip)
}

// Whether a flat is out of tolerance at its tip, and by more than a best fit may even out.
fn Springs.is_plainly_sprung(self, pose: Pose) -> Bool {
  for k, tip in pose.tips(@flats) {
    tolerances = if pose.springs[k].abs() > slight_spring { 1.0 } else { 2.0 }
    if tip > tolerances * @flats.all[k].tolerance { return true }
  }

  false
}

// A rigid fit may have missed the right way around, so this starts afresh. It's none if the part
// fits nowhere, however it's bent.
fn Springs.best_way(self, rigid: Motion) -> Unsprung? {
  var tries = @rivals_of(rigid, parallel.map(@ways(rigid), way => @unsprung(way)))
  if tries.is_empty() { return none }

  tries = place.without_extra_metal(tries, each => each.place)
  tries = @fairly_close(tries)
  tries = @without_needless_springs(tries)
  tries = @closest(tries)
  tries = least_sprung(tries)
  chosen = place.choose(@drawing, tries.map(each => each.place), hinged_outline_allowance)
  tries.first_where(each => each.place.motion.is_same_way(chosen.motion))
}

// The part isn't turned around for a flaw that's only a little like a spring. So another way around
// has to do away with three quarters of the rigid fit's misfit.
fn Springs.rivals_of(self, rigid: Motion, tries: [Unsprung]) -> List<Unsprung> {
  to_beat = Place.of(@drawing, @points, rigid).misfit / 4.0 + place.misfit_tie.margin
  tries.filter(each => each.place.motion.is_same_way(rigid) or each.place.misfit <= to_beat)
}

// Springs can bring a wrong way around closer than the right one. So until they've been compared,
// only a way that's several times as far off is dropped.
fn Springs.fairly_close(self, tries: [Unsprung]) -> List<Unsprung> {
  keep_close(tries, Tie { ratio: 4.0, margin: @slight_distance() }, each => each.distance)
}

// If the part fits as well some way around with no plain spring, it isn't taken to have one.
fn Springs.without_needless_springs(self, tries: [Unsprung]) -> List<Unsprung> {
  fitting = keep_close(tries, place.misfit_tie, each => each.place.misfit)
  straight = fitting.filter(each => not @is_plainly_sprung(each.pose))
  if straight.is_empty() { copy tries } else { straight }
}

// This goes by the whole distance, since a shallow bend can be within tolerance, and so have no
// misfit, even the wrong way around.
fn Springs.closest(self, tries: [Unsprung]) -> List<Unsprung> {
  keep_close(tries, Tie { ratio: usual_ratio, margin: @slight_distance() }, each => each.distance)
}

// A mean distance that's too far inside every tolerance to tell two ways apart.
fn Springs.slight_distance(self) -> F64 { place.tolerances(@drawing).tightest / 20.0 }

// Of ways that are about as close, the likeliest is the one that needs plainly less spring. The
// scores are in radians, and the margin is about a twentieth of a degree.
fn least_sprung(tries: [Unsprung]) -> List<Unsprung> {
  tie = Tie { ratio: 1.3, margin: 0.001 }
  keep_close(tries, tie, each => each.pose.springs.sum(angle => angle.abs()))
}

// A hinged fit for each way around that puts most of the points near the drawing.
fn Springs.ways(self, rigid: Motion) -> List<Pose> {
  // A shallow bend would also fit upside down, if it could be sprung past flat.
  fits = parallel
    .map(starts(@drawing, @sample) + [rigid], start => @rough_fit(start))
    .filter(each => not each.pose.is_past_flat(@flats))

  // These fits are rough, so a distance that some region would allow doesn't tell them apart.
  tie = Tie { ratio: usual_ratio, margin: place.tolerances(@drawing).loosest }
  close = keep_close(fits, tie, each => each.misfit)
  var ways = List<Pose>()
  for each in close.sorted_by(each => each.misfit) {
    if not ways.any(way => way.motion.is_same_way(each.pose.motion)) { ways.push(each.pose) }
  }

  ways.filter(
    way => Place.of(@drawing, way.bent_back(@flats, @sample), way.motion).lost_share < 0.5
  )
}

// Puts the part on the side that was scanned, and clear of its holes. The side is easier to tell
// once the springs are known, and the springs once the side is.
fn Springs.unsprung(self, rough: Pose) -> Unsprung {
  var pose = rough
  for _ in 0..4 {
    back = pose.motion.inverse()
    sided = sides.on_scanned_side(@drawing, @fitter, pose.bent_back(@flats, @sample), [pose.motion])
    pose = @fine_fit(Pose { ..pose, motion: sided[0] })
    if pose.motion.then(back).travel(@sample) <= @flats.depth / 4.0 * F64(@sample.size) { break }
  }

  points = pose.bent_back(@flats, @points)
  var found = Place.of(@drawing, points, pose.motion)
  if not found.is_faultless(@drawing) {
    places = best_places(@drawing, @fitter, points, [pose.motion]) + [found]
    found = place.choose(@drawing, place.closest_fits(places))
  }

  Unsprung { distance: @distance(pose, found.motion), pose, place: found }
}

fn Springs.rough_fit(self, start: Motion) -> HingedFit {
  hinges.fit(@drawing, @flats, @sample, Pose.rigid(@flats, start), :unknown)
}

fn Springs.fine_fit(self, start: Pose) -> Pose {
  hinges.fit(@drawing, @flats, @sample, start, :nearest).pose
}

// The sample's mean distance from the drawing, once it's bent back by `pose` and moved by `motion`.
// As in a place's misfit, a bump counts as little as it would from the side that hides it.
fn Springs.distance(self, pose: Pose, motion: Motion) -> F64 {
  @drawing.contacts(pose.bent_back(@flats, @sample), motion).sum(contact => {
    min(contact.height.abs(), (contact.height - 2.0 * @flats.depth).abs()) + contact.overhang
  }) / F64(@sample.size)
}
