// Aligns a part whose flanges are sprung. No rigid fit suits such a part: to bring the flange
// nearer, it slides or swings the mounting surfaces off their outline, or tilts them through the
// sheet. So this aligns a copy of the scan that has the flanges bent back. Only the motion is kept,
// and it's the scan itself that's measured.
part of align

// In radians, about a degree.
const slight_spring = 0.017

// The springs that the whole scan is bent back by are measured on this many points.
const spring_sample_size = 5000

// `sample` and `points` are the rough and the fine sample of the scan.
type Springs {
  drawing: read Drawing,
  fitter: read Fitter,
  flats: read Flats,
  sample: [Vector],
  points: List<Vector>,
}

// `place` and `distance` are those of the points once they're bent back.
type Unsprung { pose: Pose, place: Place, distance: F64 }

// `rigid` is the alignment of the scan as it is. It stands unless there's a reason to replace it.
fn allow_for_springs<P: Point>(
  drawing: Drawing,
  fitter: Fitter,
  scan: [P],
  sample: [Vector],
  rigid: Alignment,
) -> Alignment {
  flats = Flats.of(drawing) else return rigid
  points = sampling.sample(scan, fine_sample_size).map(point => point.position())
  springs = Springs { drawing, fitter, flats, sample, points }
  as_scanned = Pose.rigid(flats, rigid.fit.motion)
  distance = springs.distance(as_scanned, rigid.fit.motion)
  found = if springs.may_be_dragged(rigid, distance) {
    springs.best_way(rigid.fit.motion)
  } else {
    none
  }

  best = found else return springs.reseated(scan, rigid, as_scanned, as_scanned)

  if springs.is_plainly_sprung(best.pose) and best.distance < distance {
    many = sampling.sample(springs.points, spring_sample_size)
    pose = hinges.fit(drawing, flats, many, best.pose, :nearest).pose
    unsprung = align_from(drawing, fitter, pose.bent_back(flats, scan), [best.place.motion])
    if springs.distance(pose, unsprung.fit.motion) < distance {
      return springs.reseated(scan, unsprung, pose, pose)
    }
  }

  is_lost = rigid.doubt is not none or distance > 2.0 * best.distance
  springs.reseated(scan, rigid, as_scanned, if is_lost { best.pose } else { as_scanned })
}

// Whether a flange may have drawn the part out of its place. It hasn't if it only has to be bent
// back to fit there, unless it reaches far enough to have chosen the other side of the sheet.
fn Springs.may_be_dragged(self, rigid: Alignment, distance: F64) -> Bool {
  if rigid.doubt is not none { return true }

  close = place.tolerance_range(@drawing).0 / 2.0

  // A shallow bend comes close even if it's the wrong way around.
  if @flats.has_shallow_bend() and distance > close / 5.0 { return true }

  pose = @rough_fit(rigid.fit.motion).pose
  bent_back = @distance(pose, rigid.fit.motion)
  if not @is_plainly_sprung(pose) { return min(distance, bent_back) > close }
  bent_back > min(distance / 2.0, close) or pose.tips(@flats).any(tip => 0.0 < @flats.depth < tip)
}

// Whether a flat is out of tolerance at its tip, and by more than a best fit may even out.
fn Springs.is_plainly_sprung(self, pose: Pose) -> Bool {
  for k, tip in pose.tips(@flats) {
    tolerances = if pose.springs[k].abs() > slight_spring { 1.0 } else { 2.0 }
    if tip > tolerances * @flats.all[k].tolerance { return true }
  }

  false
}

// A rigid fit may have missed the right way around, so this starts afresh. It's none if the part
// fits nowhere, however it's bent.
fn Springs.best_way(self, rigid: Motion) -> Unsprung? {
  var tries = parallel.map(@ways(rigid), way => @unsprung(way))

  // The part isn't turned around for a flaw that's only a little like a spring.
  to_beat = Place.of(@drawing, @points, rigid).misfit / 4.0 + place.misfit_margin
  tries.retain(each => each.place.motion.is_same_way(rigid) or each.place.misfit <= to_beat)
  if tries.is_empty() { return none }

  tries = place.keep_close(tries, 1.0, 0.0, each => if each.place.has_strays { 1.0 } else { 0.0 })
  margin = place.tolerance_range(@drawing).0 / 20.0
  tries = place.keep_close(tries, 4.0, margin, each => each.distance)

  // A way that needs no spring comes first. Of ways that are about as close, so does one that needs
  // plainly less.
  fitting = place.keep_close(tries, 1.5, place.misfit_margin, each => each.place.misfit)
  straight = fitting.filter(each => not @is_plainly_sprung(each.pose))
  if not straight.is_empty() { tries = straight }
  tries = place.keep_close(tries, 1.5, margin, each => each.distance)
  tries = place.keep_close(tries, 1.3, 0.001, each => each.pose.springs.sum(angle => angle.abs()))

  // A hinged fit can leave a line of points a little over the outline.
  places = tries.map(each => Place {
    ..each.place,
    outline_misfit: max(each.place.outline_misfit - 0.005, 0.0),
  })

  chosen = choose(@drawing, places)
  tries.first_where(each => each.place.motion.is_same_way(chosen.motion))
}

// A hinged fit for each way around that puts most of the points near the drawing.
fn Springs.ways(self, rigid: Motion) -> List<Pose> {
  // A shallow bend would also fit upside down, if it could be sprung past flat.
  fits = parallel
    .map(starts(@drawing, @sample) + [rigid], start => @rough_fit(start))
    .filter(each => not each.pose.is_past_flat(@flats))
  close = place.keep_close(fits, 1.5, place.tolerance_range(@drawing).1, each => each.misfit)
  var ways = List<Pose>()
  for each in close.sorted_by(each => each.misfit) {
    if not ways.any(way => way.motion.is_same_way(each.pose.motion)) { ways.push(each.pose) }
  }

  ways.filter(
    way => Place.of(@drawing, way.bent_back(@flats, @sample), way.motion).lost_share < 0.5
  )
}

// Puts the part on the side that was scanned, and clear of its holes. The side is easier to tell
// once the springs are known, and the springs once the side is.
fn Springs.unsprung(self, rough: Pose) -> Unsprung {
  var pose = rough
  for _ in 0..4 {
    back = pose.motion.inverse()
    sided = sides.on_scanned_side(@drawing, @fitter, pose.bent_back(@flats, @sample), [pose.motion])
    pose = @fine_fit(Pose { ..pose, motion: sided[0] })
    if pose.motion.then(back).travel(@sample) <= @flats.depth / 4.0 * F64(@sample.size) { break }
  }

  points = pose.bent_back(@flats, @points)
  var found = Place.of(@drawing, points, pose.motion)
  if not found.is_faultless(@drawing) {
    places = best_places(@drawing, @fitter, points, [pose.motion]) + [found]
    found = choose(@drawing, place.closest_fits(places))
  }

  Unsprung { distance: @distance(pose, found.motion), pose, place: found }
}

fn Springs.rough_fit(self, start: Motion) -> HingedFit {
  hinges.fit(@drawing, @flats, @sample, Pose.rigid(@flats, start), :unknown)
}

fn Springs.fine_fit(self, start: Pose) -> Pose {
  hinges.fit(@drawing, @flats, @sample, start, :nearest).pose
}

// The sample's mean distance from the drawing, once it's bent back by `pose` and moved by `motion`.
// As in a place's misfit, a bump counts as little as it would from the side that hides it.
fn Springs.distance(self, pose: Pose, motion: Motion) -> F64 {
  @drawing.contacts(pose.bent_back(@flats, @sample), motion).sum(contact => {
    min(contact.height.abs(), (contact.height - 2.0 * @flats.depth).abs()) + contact.overhang
  }) / F64(@sample.size)
}
