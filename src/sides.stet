// Finds which side of the sheet was scanned. A fit leaves each face on whichever side it met first,
// where a flat face fits just as well. So this moves the faces through the sheet, and compares the
// bends and outlines.
import parallel
import vectors { vec3 }
import ./drawing { Contact, Drawing }
import ./fit { Fitter, Strictness }
import ./motion { Motion }
import ./place { Place }
import ./shortlist { Tie, keep_close, keep_least, usual_ratio }
import ./solver { Equations }
import ./spread { Spread }
import ./units { Vector }

const rounds = 15

// Faces count as parallel if their directions are within about 3 degrees.
const parallel_cosine = 0.9986

// The points that lie on parallel faces, of either side.
type FaceGroup { direction: Vector, contacts: List<Contact> = [] }

type Try { start: Motion, place: Place, groups: List<FaceGroup> }

type Search {
  drawing: read Drawing,
  fitter: read Fitter,
  sample: [Vector],
  center: Vector,  // of the sample
  thickness: F64,
  fit_error: F64,  // A distance this small may be only the fit's own error.
  is_flat: Bool,
}

// For each way around, the fit that has the sample on the side that suits it best.
pub fn on_scanned_side(
  drawing: Drawing,
  fitter: Fitter,
  sample: [Vector],
  ways: [Motion],
) -> List<Motion> {
  thickness = drawing.sheet?.thickness else return copy ways
  spread = Spread.of([copy sample])
  search = Search {
    drawing,
    fitter,
    sample,
    center: spread.center,
    thickness,
    fit_error: min(thickness / 50.0, 0.4 * place.tolerances(drawing).tightest),

    // A flat plate that's scanned on both sides spreads by half its thickness.
    is_flat: spread.variances[0].sqrt() < 0.6 * thickness,
  }

  starts = ways.flat_map(way => {
    directions = main_directions(search.face_groups(way))
    shifts(directions, thickness).map(shift => way.then(Motion.shifting(shift)))
  })

  // Two ways may have become one by the time that their sides are chosen.
  var tries = parallel.map(starts, start => search.try_from(start, fitter))
  for _ in 0..2 {
    tries = parallel.map(place.by_way_around(tries, each => each.place), alike => {
      best = search.best_side(search.closest_shapes(alike))
      Try { start: best.motion, groups: search.face_groups(best.motion), place: best }
    })
  }

  tries.map(each => each.place.motion)
}

fn Search.try_from(self, start: Motion, fitter: Fitter) -> Try {
  motion = fitter.fit(@sample, start, rounds).motion
  Try { start, place: Place.of(@drawing, @sample, motion), groups: @face_groups(motion) }
}

// A fit to the mounting surfaces isn't fair to both sides. A bump tilts it only on the side that
// shows the bump, and a side with no mounting surface is free to even out a flange. At a shallow
// bend, that outweighs the bend. So the tries that are within two faces of the best are made again
// with a fair fit, and the closest of those stay in too.
fn Search.closest_shapes(self, tries: [Try]) -> List<Try> {
  slack = @slack(tries)
  rivals = @least_lifted(@within_two_faces(tries, slack))
  if rivals.size == 1 { return @closest(tries, slack) }

  fair = @fitter.strict(Strictness { tolerance: @fit_error, reach: place.grid_offset })
  again = parallel
    .map(rivals, rival => @try_from(rival.start, fair))
    .filter(each => each.place.motion.is_same_way(tries[0].place.motion))

  @closest(tries, slack) + @closest(again, slack) + @closest(@uncrossed(again), slack)
}

// The tries that a flaw on two of their faces could have kept from being the closest.
fn Search.within_two_faces(self, tries: [Try], slack: F64) -> List<Try> {
  keep_close(tries, Tie { margin: 2.0 * @most_counted(slack) }, each => @misfit(each, slack))
}

// A start that lifts a face off the sheet only comes back to where another one is, so it isn't
// worth fitting again. A twentieth of the points isn't taken for a face.
fn Search.least_lifted(self, tries: [Try]) -> List<Try> {
  keep_close(tries, Tie { ratio: usual_ratio, margin: 0.05 }, each => @lifted_share(each.start))
}

// A try with one face on each side can seem close, as few points cross the sheet between them. Its
// deepest point gives it away, by being well into the sheet.
fn Search.uncrossed(self, tries: [Try]) -> List<Try> {
  keep_close(tries, Tie { ratio: usual_ratio, margin: @thickness / 10.0 }, each => @deepest(each))
}

// The ratio is narrow, since a flaw adds as much to either side's misfit, and only the bends
// differ. The margin is five points' worth, so that a speck can't choose the side that would hide
// it, and is wider for a rough scan.
fn Search.closest(self, tries: [Try], slack: F64) -> List<Try> {
  speck = 5.0 * @most_counted(slack) / F64(@sample.size)
  roughness = (slack - @fit_error) / 10.0
  keep_close(tries, Tie { ratio: 1.1, margin: speck + roughness }, each => @misfit(each, slack))
}

// Chooses among tries whose bends fit equally well. It goes by the outline and the mounting
// surfaces, and if those tie too, the scan stays as near as it can to where it lay.
fn Search.best_side(self, tries: [Try]) -> Place {
  var places = tries.map(each => each.place)

  // A flat plate has one outline, however its two sides were sampled.
  if @is_flat {
    places = place.on_most_mounts(@drawing, places)
  } else {
    places = place.on_most_mounts(@drawing, place.closest_outlines(places))
    places = @snuggest(places, main_directions(@larger_than(0.01, tries[0].groups)))
  }

  places.min_by(each => each.motion.travel(@sample)) else panic("each rule keeps a place")
}

// Going through the sheet slides a bent part's faces along themselves, so even a slightly snugger
// outline tells the side. Any place that shares that outline stays in too.
fn Search.snuggest(self, places: [Place], directions: [Vector]) -> List<Place> {
  best = keep_least(places, each => each.outline_misfit)
  places.filter(each => best.any(snug => @share_outline(each.motion, snug.motion, directions)))
}

// Whether the way through the sheet from one place to the other hardly slides the main faces, as at
// a shallow bend. Then it's chance which has the snugger outline.
fn Search.share_outline(self, a: Motion, b: Motion, directions: [Vector]) -> Bool {
  through = shift_by(directions, k => {
    distance = (a.apply(@center) - b.apply(@center)).dot(directions[k])
    if @folded(distance) < @thickness / 4.0 { distance } else { 0.0 }
  })

  directions.first_items(2).all(direction => through.cross(direction).length() <= @thickness / 2.0)
}

// The distance that says nothing about the side. No face is smoother than the scan's noise, or than
// a bow that's in the whole part.
fn Search.slack(self, tries: [Try]) -> F64 {
  var roughness = @thickness / 5.0
  for group in tries.flat_map(each => @larger_than(0.05, each.groups)) {
    heights = group.contacts.map(contact => contact.height.abs())
    roughness = min(roughness, heights.sorted_by(height => height)[heights.size * 9 / 10])
  }

  max(roughness, @fit_error)
}

// Each direction counts the same unless it has hardly any points, so that a narrow bend, which
// tells the sides apart, outweighs a wide flange that's out of place. The cut edges of a flat plate
// don't count, as they belong to both sides.
fn Search.misfit(self, tried: Try, slack: F64) -> F64 {
  tried.groups
    .filter(each => not @is_flat or each.direction.dot(tried.groups[0].direction).abs() > 0.3)
    .sum(each => {
      each.contacts.sum(contact => @counted(@distance_of(contact), slack))
        / max(F64(each.contacts.size), F64(@sample.size) / 50.0)
    })
}

// A large distance is capped, so that a flaw can't outweigh a bend.
fn Search.counted(self, distance: F64, slack: F64) -> F64 {
  max(min(distance, @thickness / 4.0) - slack, 0.0)
}

// The most that a point can count, and so the most that one direction can add to a misfit.
fn Search.most_counted(self, slack: F64) -> F64 { @counted(@thickness, slack) }

// A bump counts as little as it would from the side that hides it. But points that are just a sheet
// high count in full, as they're the other side of a scan that has both.
fn Search.distance_of(self, contact: Contact) -> F64 {
  folded = @folded(contact.height)
  if contact.is_on_surface() and folded > @fit_error { folded } else { contact.deviation().abs() }
}

// How far a height is from a whole number of sheets. That's the same from either side.
fn Search.folded(self, height: F64) -> F64 {
  (height - (height / @thickness).round() * @thickness).abs()
}

fn Search.deepest(self, tried: Try) -> F64 {
  var deepest = 0.0
  for group in tried.groups {
    for contact in group.contacts { deepest = max(deepest, @folded(contact.height)) }
  }

  deepest
}

fn Search.lifted_share(self, motion: Motion) -> F64 {
  var lifted = 0.0
  @drawing.each_contact(@sample, motion, contact => {
    if contact.height > @thickness / 2.0 { lifted += 1.0 }
  })

  lifted / F64(@sample.size)
}

// Those with the most points come first.
fn Search.face_groups(self, motion: Motion) -> List<FaceGroup> {
  var all = List<FaceGroup>()
  @drawing.each_contact(@sample, motion, contact => {
    direction = contact.site.normal
    k = all.find_where(each => each.direction.dot(direction).abs() > parallel_cosine) else all.size
    if k == all.size { all.push(FaceGroup { direction }) }
    all[k].contacts.push(contact)
  })

  all.sorted_by(each => -each.contacts.size)
}

// The groups that have more than this share of the sample.
fn Search.larger_than(self, share: F64, groups: [FaceGroup]) -> List<FaceGroup> {
  groups.filter(each => F64(each.contacts.size) > share * F64(@sample.size))
}

// Up to three directions that most points face, none of them in a line or a plane with the others.
fn main_directions(all: [FaceGroup]) -> List<Vector> {
  var directions = List<Vector>(), axes = List<Vector>()
  for group in all {
    var rest = group.direction
    for axis in axes { rest -= axis * rest.dot(axis) }
    if rest.length() < 0.2 { continue }
    directions.push(group.direction)
    axes.push(rest.normalize_or_zero())
  }

  directions
}

// Each way to move those faces in or out by the sheet's thickness, or to leave them.
fn shifts(directions: [Vector], thickness: F64) -> List<Vector> {
  List.filled_by(Int(3).pow(directions.size), choice => {
    shift_by(directions, k => [0.0, 1.0, -1.0][choice / Int(3).pow(k) % 3] * thickness)
  })
}

// The shortest shift that goes the given distance along each direction.
fn shift_by(directions: [Vector], distance: fn(Size) -> F64) -> Vector {
  var equations = Equations.new()
  for k, direction in directions {
    equations.add([0.0, 0.0, 0.0, direction.x, direction.y, direction.z], distance(k), 1.0)
  }

  answer = solver.solve(equations, 1e-6, Equations.new())
  vec3(answer[3], answer[4], answer[5])
}
