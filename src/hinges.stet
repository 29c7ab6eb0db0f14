// Fits a scan as if each flat could swing on its hinge, to find how far the flanges are sprung.
import parallel
import vectors { vec3 }
import extra/space { Quat }
import ./drawing { Contact, Drawing }
import ./flats { Flats }
import ./motion { Motion }
import ./nudge { Nudge }
import ./points { Point }
import ./squares { Squares }
import ./units { Vector }

const rounds = 25

// In radians. With no limit, a part that's the wrong way around could be folded to fit.
const max_spring = 0.2

// In reaches. A point that's further sideways than this from its site is pulled toward it, since
// little else places a part whose bends are shallow.
const free_offset = 0.5

// `motion` places the mounting surfaces. Each flat is then bent back about its hinge by its angle
// in `springs`, and takes along those that hang from it.
pub data Pose { motion: Motion, springs: List<F64> }

pub fn Pose.rigid(flats: Flats, motion: Motion) -> Pose {
  Pose { motion, springs: List.filled(flats.all.size, 0.0) }
}

// How far each flat's own spring moves its tip.
pub fn Pose.tips(self, flats: Flats) -> List<F64> {
  List.filled_by(@springs.size, k => @springs[k].abs() * (flats.all[k].hinge?.length else 0.0))
}

// Whether it takes some flat to be bent the wrong way, by more than about a quarter of a degree.
pub fn Pose.is_past_flat(self, flats: Flats) -> Bool {
  for k, flat in flats.all {
    hinge = flat.hinge else continue
    if (hinge.bend + @springs[k]) * hinge.bend.sign() < -0.005 { return true }
  }

  false
}

// The motion that bends each flat back, once the scan is in place.
fn Pose.swings(self, flats: Flats) -> List<Motion> {
  var swings = List<Motion>()
  for k, flat in flats.all {
    var swing = if flat.parent is some(parent) { swings[parent] } else { Motion.identity() }
    if flat.hinge is some(hinge) {
      turn = Quat.from_rotation_vector(hinge.axis * @springs[k])
      swing = swing.then(Motion.carrying(turn, hinge.at, hinge.at))
    }

    swings.push(swing)
  }

  swings
}

// The points as they'd have been scanned if nothing were sprung.
pub fn Pose.bent_back<P: Point>(self, flats: Flats, points: [P]) -> List<Vector> {
  moves = @swings(flats).map(swing => @motion.then(swing).then(@motion.inverse()))
  parallel.map(points, point => {
    at = point.position()
    moves[flats.owner_of(@motion.apply(at))].apply(at)
  })
}

// Until a point's side of the sheet is known, its height is taken from the middle. Otherwise a face
// that slants through the sheet would stay there, with one end on each side.
pub type HeightsFrom = middle | nearest_side

// `misfit` is the points' mean distance from where they were being pulled.
pub data HingedFit { pose: Pose, misfit: F64 }

// The unknowns of a round are three turns, three shifts, the lift, and then a spring for each flat.
const lift_column = 6
const first_spring = 7

pub fn fit(
  drawing: Drawing,
  flats: Flats,
  sample: [Vector],
  start: Pose,
  heights_from: HeightsFrom,
) -> HingedFit {
  pivot = flats.all[0].center
  radius = flats.all.map(flat => (flat.center - pivot).length() + flat.spacing + 1.0).max()
    else panic("there are flats")
  var pose = start, lift = 0.0, misfit = 0.0
  for _ in 0..rounds {
    var round = Round {
      drawing,
      flats,
      heights_from,
      pivot,
      radius,
      lift,
      returns: pose.swings(flats).map(swing => swing.inverse()),
      squares: Squares.new(first_spring + flats.all.size),
      row: List.filled(first_spring + flats.all.size, 0.0),
    }

    round.add_points(sample, pose)
    misfit = round.total_distance / F64(sample.size)
    step = round.squares.solve()
    turn = vec3(step[0], step[1], step[2]) / radius
    nudge = Nudge { pivot, radius, turn, shift: vec3(step[3], step[4], step[5]) }
    share = nudge.allowed_share()
    pose.motion = pose.motion.then(nudge.allowed_motion())
    lift += step[lift_column] * share
    for k, edit spring in pose.springs {
      spring = (spring + step[first_spring + k] * share / radius).clamp(-max_spring, max_spring)
    }

    if step.all(amount => amount.abs() < 1.0) { break }
  }

  HingedFit { pose, misfit }
}

// One round's equations. Each angle is scaled by `radius`, so that all the unknowns are lengths.
type Round {
  drawing: read Drawing,
  flats: read Flats,
  heights_from: HeightsFrom,
  pivot: Vector,
  radius: F64,
  lift: F64,  // how far the scanned side is from the middle of the sheet, along the flats' normals
  returns: List<Motion>,  // These undo the swings.
  squares: Squares,
  row: List<F64>,
  total_distance: F64 = 0.0,
}

fn Round.add_points(edit self, sample: [Vector], pose: Pose) {
  swings = pose.swings(@flats)
  placed = sample.map(point => pose.motion.apply(point))
  owners = placed.map(point => @flats.owner_of(point))
  bent = List.filled_by(placed.size, k => swings[owners[k]].apply(placed[k]))
  for k, contact in @drawing.contacts(bent, Motion.identity()) { @add_contact(contact, owners[k]) }

  // On most parts, a shift can do all that the lift does, so this keeps it from drifting.
  @squares.add(
    List.filled_by(@row.size, i => F64(Int(i == lift_column))),
    -@lift,
    F64(sample.size) / 100.0,
  )
}

fn Round.add_contact(edit self, contact: Contact, owner: Size) {
  normal = contact.site.normal
  cosine = normal.dot(@flats.all[owner].normal)
  tolerance = @drawing.tolerance_at(contact)
  if @heights_from is :nearest_side {
    @add_pull(owner, contact.point, normal, contact.height, tolerance)
  } else if cosine.abs() > 0.95 {
    height = contact.height + @flats.half_thickness - @lift * cosine.sign()
    side = if @flats.half_thickness > 0.0 { cosine.sign() } else { 0.0 }
    @add_pull(owner, contact.point, normal, height, tolerance + 2.0 * @flats.half_thickness, side)
  } else if cosine.abs() < 0.1 and contact.height > 0.0 {
    // A point that's inside a cut edge may only be between the two sides. A bend has another shape
    // on each side, so it doesn't pull at all.
    @add_pull(owner, contact.point, normal, contact.height, tolerance)
  }

  excess = contact.distance_along() - free_offset * contact.reach
  if excess <= 0.0 { return }
  limit = if @heights_from is :nearest_side { tolerance } else { contact.reach }
  @add_pull(owner, contact.point, contact.outward(), excess, limit)

  // Otherwise a slight slant in that pull could send the part far along its edge.
  if contact.is_on_surface() {
    @add_pull(owner, contact.point, contact.outward().cross(normal), 0.0, limit)
  }
}

// Asks for a point to go back by `distance` along `direction`. Beyond `limit`, it pulls no harder.
// `side` is how far a lift of 1 would move the surface along that direction.
fn Round.add_pull(
  edit self,
  owner: Size,
  point: Vector,
  direction: Vector,
  distance: F64,
  limit: F64,
  side: F64 = 0.0,
) {
  at = @returns[owner].apply(point)
  way = @returns[owner].apply(point + direction) - at
  moment = (at - @pivot).cross(way) / @radius
  for edit entry in @row { entry = 0.0 }
  for i in 0..3 {
    (@row[i], @row[3 + i]) = (moment.component(i), way.component(i))
  }

  @row[lift_column] = -side

  var next: Size? = owner
  while next is some(k) {
    if @flats.all[k].hinge is some(hinge) {
      @row[first_spring + k] = hinge.axis.cross(point - hinge.at).dot(direction) / @radius
    }

    next = @flats.all[k].parent
  }

  @squares.add(@row, -distance, if distance.abs() > limit { limit / distance.abs() } else { 1.0 })
  @total_distance += distance.abs()
}
