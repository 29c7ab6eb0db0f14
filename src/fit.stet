// Fits a scan to the drawing from a nearby start. Each round matches every point to its nearest
// site, and then makes the small turn and shift that bring the points closest to the surface
// there.
import parallel
import vectors { vec3 }
import ./drawing { Contacts, Drawing }
import ./lanes { Floats, Lane, Packet, width }
import ./motion { Motion }
import ./nearest { Ids }
import ./nudge { Nudge }
import ./pace { Pace }
import ./points { Point }
import ./sampling
import ./solver { Equations, Rows, Six, Sums }
import ./spread { Spread }
import ./units { Vector, negligible }

// Each core takes this many points at a time. It's fixed, so the sums are the same on any machine.
const batch_size = 2048

// The mounting surfaces hold a motion if it takes them at least about 2 degrees away from sliding
// along themselves. Less than that may only be noise in the drawing's directions.
const firmness = 1e-3

const usual_rounds = 100

// `held` is how many of the six rigid motions the scanned mounting surfaces decided.
pub data Fit { motion: Motion, is_settled: Bool, held: Size }

// The six unknowns of a round: three turns about `pivot`, and then shifts along x, y and z. Each is
// scaled so that 1 moves the mounting surfaces by about 1 µm, whatever their size and shape.
pub type Fitter {
  drawing: read Drawing,
  mounts: List<Size>,
  pivot: Vector,
  turns: [Vector; 3],
  radius: F64,  // from the pivot to the furthest site
  strictness: Strictness? = none,
  may_slide: Bool = true,  // whether it makes the motions that the mounting surfaces leave free
}

// A tighter tolerance than the regions' own, and a share of the sites' reach.
pub data Strictness { tolerance: F64, reach: F64 }

pub fn Fitter.new(drawing: Drawing) -> Fitter {
  var mounts = List<Size>(), samples = List<List<Vector>>()
  for number, region in drawing.regions {
    if not region.is_mounting { continue }
    mounts.push(number)
    samples.push(sampling.sample(region.site_ids, 2000).map(id => drawing.positions().get(id)))
  }

  Spread { center: pivot, axes, variances } = Spread.of(samples)
  var squared_radius = 1.0
  for id in 0..drawing.positions().size() {
    at = drawing.positions().get(id)
    squared_radius = lanes.greater(squared_radius, (at - pivot).length_squared())
  }

  radius = squared_radius.sqrt()

  // The last term keeps the scale finite if the mounting sites are all in a line.
  var turns = axes
  for k in 0..3 {
    turns[k] /= (variances[(k + 1) % 3] + variances[(k + 2) % 3] + (radius / 1000.0).powi(2)).sqrt()
  }

  Fitter { drawing, mounts, pivot, turns, radius }
}

// A fitter that treats all surfaces alike. It's steadier while most matches are still wrong.
pub fn Fitter.without_mounts(self) -> Fitter { Fitter { ..self, mounts: [] } }

// Like `without_mounts`, but a flaw hardly pulls on it, and it keeps the scan well inside the
// outline.
pub fn Fitter.strict(self, strictness: Strictness) -> Fitter {
  Fitter { ..self, mounts: [], strictness }
}

// A fitter that makes only the motions that the mounting surfaces hold.
pub fn Fitter.without_sliding(self) -> Fitter { Fitter { ..self, may_slide: false } }

// The same fitter, for another copy of its drawing.
pub fn Fitter.with_drawing(self, drawing: Drawing) -> Fitter {
  Fitter {
    drawing,
    mounts: @mounts,
    pivot: @pivot,
    turns: @turns,
    radius: @radius,
    strictness: @strictness,
    may_slide: @may_slide,
  }
}

// How far each turn moves the point `at` along `direction`.
inline fn Fitter.leverage(self, at: Vector, direction: Vector) -> Vector {
  moment = (at - @pivot).cross(direction)
  vec3(moment.dot(@turns[0]), moment.dot(@turns[1]), moment.dot(@turns[2]))
}

// The equations that move each site along its direction by its target.
inline fn Fitter.set_rows(
  self,
  edit rows: Rows,
  sites: Packet,
  normals: Packet,
  target: fn(Lane) -> F64,
) {
  for k in 0..width {
    rows.set(k, @leverage(sites.get(k), normals.get(k)), normals.get(k), target(k))
  }
}

// How many motions the mounting surfaces would clearly hold if all of them were scanned.
pub fn Fitter.motions_to_hold(self) -> Size {
  balanced(parallel.map(@mounts, number => @hold_of(@drawing.regions[number].site_ids)))
    .rank(4.0 * firmness)
}

simd fn Fitter.hold_of(self, ids: [nearest.Id]) -> Equations {
  var sums = Sums.new(), rows = Rows.new(), sites = Packet {}, normals = Packet {}
  for run in ids.chunks(width) {
    for k, id in run {
      sites.set(k, @drawing.site(id).at)
      normals.set(k, @drawing.site(id).normal)
    }

    @set_rows(edit rows, sites, normals, _ => 0.0)
    sums.add(rows, lanes.kept([1.0; width], lanes.first(run.size)))
  }

  sums.equations()
}

// Each surface counts the same, so that a small locating face isn't lost beside a large one.
fn balanced(surfaces: [Equations]) -> Equations {
  var all = Equations.new()
  for surface in surfaces {
    if surface.weight > 0.0 { all.merge(surface, 1.0 / surface.weight) }
  }

  all
}

// What a round's matches ask for: of each mounting surface, and of everything else.
type Pulls { mounts: List<Equations>, rest: Equations, has_extra_metal: Bool = false }

// The mounting surfaces decide the motions that they hold. The rest decide the others, if the part
// is sliding.
fn Pulls.step(self, is_sliding: Bool) -> Six {
  solver.solve(balanced(@mounts), firmness, if is_sliding { @rest } else { Equations.new() })
}

fn Pulls.held(self) -> Size { balanced(@mounts).rank(firmness) }

// The pulls of one batch. `sums` has those on each mounting surface, and then the rest.
type Batch { sums: List<Sums>, has_extra_metal: Bool = false }

// `guesses` has a list for each batch, as `each_packet_from` takes them.
fn Fitter.match_points<P: Point>(
  self,
  points: [P],
  motion: Motion,
  edit guesses: [List<Ids>],
) -> Pulls {
  var batches = List.filled(guesses.size, Batch { sums: List.filled(@mounts.size + 1, Sums.new()) })
  parallel.each_index(batches.size, n => {
    edit batch = batches[n]
    var upright = Rows.new(), sideways = Rows.new()
    @drawing.each_packet_from(
      points.chunk_up_to(n, batch_size),
      motion,
      edit guesses[n],
      contacts => {
        if @strictness is some(strictness) {
          @add_contacts(edit batch, strictness.applied_to(contacts), edit upright, edit sideways)
        } else {
          @add_contacts(edit batch, contacts, edit upright, edit sideways)
        }
      },
    )
  })

  var total = Pulls { mounts: List.filled(@mounts.size, Equations.new()), rest: Equations.new() }
  for batch in batches {
    for k, edit mount in total.mounts { mount.merge(batch.sums[k].equations()) }
    total.rest.merge(batch.sums[@mounts.size].equations())
    if batch.has_extra_metal { total.has_extra_metal = true }
  }

  total
}

simd fn Strictness.applied_to(self, contacts: Contacts) -> Contacts {
  var strict = contacts
  for k in 0..width {
    strict.tolerances[k] = lanes.lesser(contacts.tolerances[k], @tolerance)
    strict.overhangs[k] =
      lanes.greater(contacts.get(k).distance_along() - @reach * contacts.reaches[k], 0.0)
  }

  strict
}

// Every point is pulled along its site's direction, and one that's off the surface is also pulled
// sideways. The two sets of rows are only scratch space.
simd fn Fitter.add_contacts(
  self,
  edit batch: Batch,
  contacts: Contacts,
  edit upright: Rows,
  edit sideways: Rows,
) {
  @set_rows(edit upright, contacts.sites, contacts.normals, k => -contacts.heights[k])

  off = contacts.off_surface()
  if off != 0 {
    if contacts.has_extra_metal() { batch.has_extra_metal = true }
    for k in 0..width {
      outward = contacts.get(k).outward()
      sideways.set(k, @leverage(contacts.points.get(k), outward), outward, -contacts.overhangs[k])
    }
  }

  weights = weights_of(contacts)
  var rest = contacts.used()
  contacts.by_region(rest & ~off, (region, alike) => {
    k = @mounts.find(region) else return
    batch.sums[k].add(upright, lanes.kept(weights, alike))
    rest &= ~alike
  })

  edit others = batch.sums[@mounts.size]
  if off != 0 {
    others.add_pairs(upright, lanes.kept(weights, rest), sideways, lanes.kept(weights, off))
  } else if rest != 0 {
    others.add(upright, lanes.kept(weights, rest))
  }
}

// A point that's out of tolerance pulls no harder than one at the limit, so that a dent or a speck
// can't drag the good surface out of place.
inline fn weights_of(contacts: Contacts) -> Floats {
  distances = contacts.distances()
  var weights = [1.0; width]
  if lanes.mask_of(k => distances[k] > contacts.tolerances[k]) == 0 { return weights }
  for k in 0..width {
    weights[k] = contacts.tolerances[k] / lanes.greater(distances[k], contacts.tolerances[k])
  }

  weights
}

// A larger scan is dense enough to do without guesses from the round before.
const max_guessed = 100_000

fn first_guesses(point_count: Size) -> List<List<Ids>> {
  packet_count = if point_count > max_guessed {
    0
  } else {
    min(point_count, batch_size).ceil_div(width)
  }

  List.filled(
    point_count.ceil_div(batch_size),
    List.filled(packet_count, [nearest.no_guess; width]),
  )
}

// A fit's first matches, which are enough to tell whether there is extra metal at its start.
pub type Opening { start: Motion, pulls: Pulls, guesses: List<List<Ids>> }

pub fn Opening.has_extra_metal(self) -> Bool { @pulls.has_extra_metal }

pub fn Fitter.open<P: Point>(self, points: [P], start: Motion) -> Opening {
  var guesses = first_guesses(points.size)
  pulls = @match_points(points, start, edit guesses)
  Opening { start, pulls, guesses }
}

pub fn Fitter.fit<P: Point>(
  self,
  points: [P],
  start: Motion,
  max_rounds: Size = usual_rounds,
) -> Fit {
  @finish(points, @open(points, start), max_rounds)
}

pub fn Fitter.finish<P: Point>(
  self,
  points: [P],
  take opening: Opening,
  max_rounds: Size = usual_rounds,
) -> Fit {
  var motion = opening.start, pulls = take opening.pulls, guesses = take opening.guesses
  var pace = Pace.new(@may_slide)
  for round in 0..max_rounds {
    if round > 0 { pulls = @match_points(points, motion, edit guesses) }
    step = pulls.step(pace.is_sliding)
    pace.adjust(round, step, pulls.rest.change_by(step))

    nudge = @nudge(step, pace.gain)
    motion = motion.then(nudge.allowed_motion())
    if nudge.travel() < negligible { return Fit { motion, is_settled: true, held: pulls.held() } }
  }

  Fit { motion, is_settled: false, held: pulls.held() }
}

// The turn and shift that are `gain` times these six unknowns.
fn Fitter.nudge(self, step: Six, gain: F64 = 1.0) -> Nudge {
  Nudge {
    pivot: @pivot,
    radius: @radius,
    turn: (@turns[0] * step[0] + @turns[1] * step[1] + @turns[2] * step[2]) * gain,
    shift: vec3(step[3], step[4], step[5]) * gain,
  }
}

// The motions that slide the scanned surfaces along themselves. An amount of 1 of any of them moves
// no site by more than 1 µm, and no place on the drawing needs an amount beyond `range`.
pub type Freedom {
  pivot: Vector,
  turns: List<Vector>,
  shifts: List<Vector>,
  pub readonly range: F64,
}

// Besides the mounting surfaces, any other that already fits holds the part. An edge doesn't, since
// a part that's in the wrong place is often resting against one.
pub fn Fitter.freedom<P: Point>(self, points: [P], motion: Motion) -> Freedom {
  var freedom = Freedom { pivot: @pivot, turns: [], shifts: [], range: 4.0 * @radius }
  for step in balanced(@holds(points, motion)).undecided(firmness) {
    nudge = @nudge(step)
    freedom.turns.push(nudge.turn / nudge.travel())
    freedom.shifts.push(nudge.shift / nudge.travel())
  }

  freedom
}

// What each mounting surface holds, and then what the others do.
fn Fitter.holds<P: Point>(self, points: [P], motion: Motion) -> List<Equations> {
  var holding = List.filled(@mounts.size + 1, Sums.new()), rows = Rows.new()
  @drawing.each_packet(points, motion, contacts => @add_holds(edit holding, contacts, edit rows))
  holding.map(sums => sums.equations())
}

simd fn Fitter.add_holds(self, edit holding: [Sums], contacts: Contacts, edit rows: Rows) {
  @set_rows(edit rows, contacts.sites, contacts.normals, _ => 0.0)
  var others = contacts.used() & ~contacts.off_surface()
  contacts.by_region(others, (region, alike) => {
    k = @mounts.find(region) else return
    holding[k].add(rows, lanes.kept([1.0; width], alike))
    others &= ~alike
  })

  others &= lanes.mask_of(k => contacts.heights[k].abs() <= contacts.tolerances[k])
  lanes.visit(others, k => {
    if @drawing.is_by_edge(contacts.sites.get(k)) { others &= ~lanes.only(k) }
  })

  if others != 0 {
    holding[@mounts.size].add(rows, lanes.kept([1.0; width], others))
  }
}

pub fn Freedom.count(self) -> Size { @turns.size }

pub fn Freedom.motion(self, amounts: [F64]) -> Motion {
  var turn = vec3(0.0, 0.0, 0.0), shift = vec3(0.0, 0.0, 0.0)
  for k in 0..@count() {
    turn += @turns[k] * amounts[k]
    shift += @shifts[k] * amounts[k]
  }

  Motion.screw(@pivot, turn, shift)
}

pub fn Freedom.widest_turn(self, amounts: [F64]) -> F64 {
  List.filled_by(@count(), k => @turns[k].length() * amounts[k]).sum()
}

// Whether a face with this direction only slides along itself.
pub fn Freedom.keeps_height(self, at: Vector, direction: Vector) -> Bool {
  for k, turn in @turns {
    if (turn.cross(at - @pivot) + @shifts[k]).dot(direction).abs() > 0.05 { return false }
  }

  true
}
