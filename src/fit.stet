// Fits a scan to the drawing from a nearby start. Each round matches every point to its nearest
// site, and then makes the small turn and shift that bring the points closest to those sites'
// planes.
import parallel
import vectors { Vec3, vec3 }
import extra/space { Quat }
import ./drawing { Contacts, Drawing }
import ./lanes { Floats, width }
import ./motion { Motion }
import ./nearest { Ids }
import ./sampling
import ./solver { Equations, Rows, Six, Sums }
import ./spread { Spread }
import ./units { Vector, negligible }

// Each core takes this many points at a time. It's fixed, so the sums are the same on any machine.
const batch_size = 2048

// The mounting surfaces hold a motion if it takes them at least about 2 degrees away from sliding
// along themselves. Less than that may only be noise in the drawing's directions.
const firmness = 1e-3

// A turn is worked out as if it were small, so a round makes at most this many radians of one.
const max_turn = 0.3

// `held` is how many of the six rigid motions the scanned mounting surfaces decided.
pub data Fit { motion: Motion, is_settled: Bool, held: Size, has_strays: Bool }

// The six unknowns of a round: three turns about `pivot`, and then shifts along x, y and z. Each is
// scaled so that 1 moves the mounting surfaces by about 1 µm, whatever their size and shape.
pub type Fitter {
  drawing: read Drawing,
  mounts: List<Size>,
  pivot: Vector,
  turns: [Vector; 3],
  radius: F64,  // from the pivot to the furthest site
}

pub fn Fitter.new(drawing: Drawing) -> Fitter {
  var mounts = List<Size>(), samples = List<List<Vector>>()
  for number, region in drawing.regions {
    if not region.is_mounting { continue }
    mounts.push(number)
    samples.push(sampling.sample(region.site_ids, 2000).map(id => drawing.positions()[id]))
  }

  Spread { center: pivot, axes, variances } = Spread.of(samples)
  var squared_radius = 1.0
  for at in drawing.positions() {
    squared_radius = lanes.greater(squared_radius, (at - pivot).length_squared())
  }

  radius = squared_radius.sqrt()

  // The last term keeps the scale finite if the mounting sites are all in a line.
  var turns = axes
  for k in 0..3 {
    turns[k] /= (variances[(k + 1) % 3] + variances[(k + 2) % 3] + (radius / 1000.0).powi(2)).sqrt()
  }

  Fitter { drawing, mounts, pivot, turns, radius }
}

// A fitter that treats all surfaces alike. It's steadier while most matches are still wrong.
pub fn Fitter.without_mounts(self) -> Fitter { Fitter { ..self, mounts: [] } }

// How far each turn moves the point `at` along `direction`.
inline fn Fitter.leverage(self, at: Vector, direction: Vector) -> Vector {
  moment = (at - @pivot).cross(direction)
  vec3(moment.dot(@turns[0]), moment.dot(@turns[1]), moment.dot(@turns[2]))
}

// How far each unknown does.
inline fn Fitter.row(self, at: Vector, direction: Vector) -> Six {
  turned = @leverage(at, direction)
  [turned.x, turned.y, turned.z, direction.x, direction.y, direction.z]
}

// How many motions the mounting surfaces would clearly hold if all of them were scanned.
pub fn Fitter.motions_to_hold(self) -> Size {
  each_mount = @mounts.map(number => {
    var equations = Equations.new()
    for id in @drawing.regions[number].site_ids {
      equations.add(@row(@drawing.site(id).at, @drawing.site(id).normal), 0.0, 1.0)
    }

    equations
  })

  balanced(each_mount).rank(4.0 * firmness)
}

// Each surface counts the same, so that a small locating face isn't lost beside a large one.
fn balanced(surfaces: [Equations]) -> Equations {
  var all = Equations.new()
  for surface in surfaces {
    if surface.weight > 0.0 { all.merge(surface, 1.0 / surface.weight) }
  }

  all
}

// What a round's matches ask for: of each mounting surface, and of everything else.
type Pulls { mounts: List<Equations>, rest: Equations, has_strays: Bool = false }

// The pulls of one batch. `sums` has those on each mounting surface, and then the rest.
type Batch { sums: List<Sums>, has_strays: Bool = false }

// `guesses` has a list for each batch, as `each_packet_from` takes them.
fn Fitter.match_points<F: Float>(
  self,
  points: [Vec3<F>],
  motion: Motion,
  edit guesses: [List<Ids>],
) -> Pulls {
  var batches = List.filled(guesses.size, Batch { sums: List.filled(@mounts.size + 1, Sums.new()) })
  parallel.each_index(batches.size, n => {
    edit batch = batches[n]
    var upright = Rows.new(), sideways = Rows.new()
    @drawing.each_packet_from(
      points.chunk_up_to(n, batch_size),
      motion,
      edit guesses[n],
      contacts => {
        @add_contacts(edit batch, contacts, edit upright, edit sideways)
      },
    )
  })

  var total = Pulls { mounts: List.filled(@mounts.size, Equations.new()), rest: Equations.new() }
  for batch in batches {
    for k, edit mount in total.mounts { mount.merge(batch.sums[k].equations()) }
    total.rest.merge(batch.sums[@mounts.size].equations())
    if batch.has_strays { total.has_strays = true }
  }

  total
}

// Every point is pulled toward its site's plane, and one that's off the surface is also pulled
// sideways. The two sets of rows are only scratch space.
simd fn Fitter.add_contacts(
  self,
  edit batch: Batch,
  contacts: Contacts,
  edit upright: Rows,
  edit sideways: Rows,
) {
  for k in 0..width {
    normal = contacts.normals.get(k)
    upright.set(k, @leverage(contacts.sites.get(k), normal), normal, -contacts.heights[k])
  }

  off = contacts.off_surface()
  if off != 0 {
    if contacts.has_strays() { batch.has_strays = true }
    for k in 0..width {
      outward = contacts.get(k).outward()
      sideways.set(k, @leverage(contacts.points.get(k), outward), outward, -contacts.overhangs[k])
    }
  }

  weights = weights_of(contacts)
  var rest = contacts.used()
  contacts.by_region(rest & ~off, (region, alike) => {
    k = @mounts.find(region) else return
    batch.sums[k].add(edit upright, lanes.kept(weights, alike))
    rest &= ~alike
  })

  edit others = batch.sums[@mounts.size]
  if off != 0 {
    others.add_pairs(
      edit upright,
      lanes.kept(weights, rest),
      edit sideways,
      lanes.kept(weights, off),
    )
  } else if rest != 0 {
    others.add(edit upright, lanes.kept(weights, rest))
  }
}

// A point that's out of tolerance pulls no harder than one at the limit, so that a dent or a speck
// can't drag the good surface out of place.
inline fn weights_of(contacts: Contacts) -> Floats {
  distances = contacts.distances()
  var weights = [1.0; width]
  if lanes.mask_of(k => distances[k] > contacts.tolerances[k]) == 0 { return weights }
  for k in 0..width {
    weights[k] = contacts.tolerances[k] / lanes.greater(distances[k], contacts.tolerances[k])
  }

  weights
}

// A large scan is dense enough to do without them.
fn first_guesses(point_count: Size) -> List<List<Ids>> {
  packet_count = if point_count > 100_000 {
    0
  } else {
    min(point_count, batch_size).ceil_div(width)
  }

  List.filled(point_count.ceil_div(batch_size), List.filled(packet_count, [u32(0); width]))
}

pub fn Fitter.fit<F: Float>(self, points: [Vec3<F>], start: Motion, max_rounds: Size = 100) -> Fit {
  var motion = start, held: Size = 0, has_strays = false, last_step = [0.0; 6], gain = 1.0
  var guesses = first_guesses(points.size)
  for _ in 0..max_rounds {
    pulls = @match_points(points, motion, edit guesses)
    mounts = balanced(pulls.mounts)
    (held, has_strays) = (mounts.rank(firmness), pulls.has_strays)
    step = solver.solve(mounts, firmness, pulls.rest)

    // A point that's midway between two sites can send the fit back and forth forever.
    gain = if turns_back(step, last_step) {
      gain / braking(step, last_step)
    } else {
      min(gain * 1.2, 1.0)
    }

    last_step = step

    turn = (@turns[0] * step[0] + @turns[1] * step[1] + @turns[2] * step[2]) * gain
    shift = vec3(step[3], step[4], step[5]) * gain
    scale = min(1.0, min(max_turn / turn.length(), @radius / shift.length()))
    motion = motion.then(
      Motion.carrying(Quat.from_rotation_vector(turn * scale), @pivot, @pivot + shift * scale)
    )

    if turn.length() * @radius + shift.length() < negligible {
      return Fit { motion, is_settled: true, held, has_strays }
    }
  }

  Fit { motion, is_settled: false, held, has_strays }
}

// Whether a step goes against the last one, and isn't much shorter.
fn turns_back(step: Six, last: Six) -> Bool {
  solver.dot(step, last) < 0.0 and solver.dot(step, step) > 0.5 * solver.dot(last, last)
}

// A long step back after many short ones forward is cut down to half of the last of them, or the
// gain would recover before the next one.
fn braking(step: Six, last: Six) -> F64 {
  2.0 * (solver.dot(step, step) / solver.dot(last, last)).sqrt().clamp(1.0, 32.0)
}

// The motions that slide the scanned surfaces along themselves. An amount of 1 of any of them moves
// no site by more than 1 µm, and no place on the drawing needs an amount beyond `range`.
pub type Freedom {
  pivot: Vector,
  turns: List<Vector>,
  shifts: List<Vector>,
  pub readonly range: F64,
}

// Besides the mounting surfaces, any other that already fits holds the part. An edge doesn't, since
// a part that's in the wrong place is often resting against one.
pub fn Fitter.freedom<F: Float>(self, points: [Vec3<F>], motion: Motion) -> Freedom {
  var holding = List.filled(@mounts.size + 1, Equations.new())
  @drawing.each_contact(points, motion, contact => {
    if not contact.is_on_surface() { return }
    row = @row(contact.site.at, contact.site.normal)
    if @mounts.find(contact.site.region) is some(k) {
      holding[k].add(row, 0.0, 1.0)
    } else if contact.height.abs() <= @drawing.tolerance_at(contact)
        and not @drawing.is_by_edge(contact) {
      holding[@mounts.size].add(row, 0.0, 1.0)
    }
  })

  var freedom = Freedom { pivot: @pivot, turns: [], shifts: [], range: 4.0 * @radius }
  for step in balanced(holding).undecided(firmness) {
    turn = @turns[0] * step[0] + @turns[1] * step[1] + @turns[2] * step[2]
    shift = vec3(step[3], step[4], step[5])
    speed = turn.length() * @radius + shift.length()
    freedom.turns.push(turn / speed)
    freedom.shifts.push(shift / speed)
  }

  freedom
}

pub fn Freedom.count(self) -> Size { @turns.size }

pub fn Freedom.motion(self, amounts: [F64]) -> Motion {
  var turn = vec3(0.0, 0.0, 0.0), shift = vec3(0.0, 0.0, 0.0)
  for k in 0..@count() {
    turn += @turns[k] * amounts[k]
    shift += @shifts[k] * amounts[k]
  }

  Motion.screw(@pivot, turn, shift)
}

pub fn Freedom.widest_turn(self, amounts: [F64]) -> F64 {
  List.filled_by(@count(), k => @turns[k].length() * amounts[k]).sum()
}

// Whether a face with this direction only slides along itself.
pub fn Freedom.keeps_height(self, at: Vector, direction: Vector) -> Bool {
  for k, turn in @turns {
    if (turn.cross(at - @pivot) + @shifts[k]).dot(direction).abs() > 0.05 { return false }
  }

  true
}
