// Sheets whose true surface is known everywhere, and tests that a reading is the height above it.
import random
import vectors { vec3 }
import ./motion { Motion }
import ./reference { ReferenceRow }
import ./shapes { any_vector, drawing_of, placement }
import ./sheets { Grid, Side, Strip, thickness }

// A flat or a bend. It turns down by `degrees` in `length`, which is 0 at a sharp fold.
data Piece { length: F64, degrees: F64 = 0.0 }

fn bend(radius: F64, degrees: F64) -> Piece {
  Piece { length: radius * degrees.abs().to_radians(), degrees }
}

// One side of a sheet that starts along x, and is `width` wide along y.
data Profile { pieces: List<Piece>, width: F64, side: Side = :top }

fn Profile.length(self) -> F64 { @pieces.sum(piece => piece.length) }

fn Profile.underside(self) -> Profile {
  pieces = @pieces.map(piece => {
    Piece { ..piece, length: piece.length - piece.degrees.to_radians() * thickness }
  })

  Profile { pieces, width: @width, side: :under }
}

// The point that's `distance` along the surface. Each piece is a region.
fn Profile.row(self, distance: F64, y: F64) -> ReferenceRow {
  var at = vec3(0.0, y, if @side is :top { 0.0 } else { -thickness }), angle = 0.0, left = distance
  for k, piece in @pieces {
    run = min(left, piece.length)
    turn = piece.degrees.to_radians() * if run < piece.length { run / piece.length } else { 1.0 }
    chord = if turn == 0.0 { run } else { 2.0 * run / turn * (turn / 2.0).sin() }
    at += vec3((angle + turn / 2.0).cos(), 0.0, -(angle + turn / 2.0).sin()) * chord
    angle += turn
    left -= run
    if left < 1e-6 {
      normal = vec3(angle.sin(), 0.0, angle.cos()) * @side.sign
      return ReferenceRow { at, normal, region: "{@side.name}{k}", tolerance: 50 }
    }
  }

  panic("the distance is within the profile")
}

// `accuracy` is how true a reading must be, as a share of a step.
table Layout | accuracy: F64 {
  rows       | 0.01
  staggered  | 0.01  // Every other row is half a step to the side.
  jittered   | 0.03  // Each site is anywhere in its cell of a grid.
  scattered  | 0.03  // Each site is anywhere at all.
}

// The sites are `step` apart around the bends, and `side_step` across the width. A bend may start
// anywhere among them.
fn Profile.sites(
  self,
  layout: Layout,
  step: F64,
  side_step: F64,
  edit rng: random.Rng,
) -> List<ReferenceRow> {
  lines = (@length() / step).ceil().to_int_clamped()
  columns = (@width / side_step).ceil().to_int_clamped()
  phase = rng.float()
  places = List.filled_by(lines * columns, k => {
    (line, column) = (F64(k / columns), F64(k % columns))
    match layout {
      :rows => (line + phase, column + 0.5)
      :staggered => (line + phase, column + 0.25 + F64(k / columns % 2) / 2.0)
      :jittered => (line + rng.float(), column + rng.float())
      :scattered => (F64(lines) * rng.float(), F64(columns) * rng.float())
    }
  })

  // A gap across the whole width would be a coarser step than was asked for.
  alongs = places.map(place => place.0).sorted_by(along => along)
  if List.filled_by(alongs.size - 1, k => alongs[k + 1] - alongs[k]).any(gap => gap > 1.25) {
    return @sites(layout, step, side_step, edit rng)
  }

  places.map(((along, across)) => {
    @row(@length() * along / F64(lines), @width * across / F64(columns))
  })
}

fn Profile.any_spots(self, edit rng: random.Rng) -> List<ReferenceRow> {
  List.filled_by(300, _ => @row(@length() * rng.float(), @width * rng.float()))
}

// Scattered sites can leave a gap that's as wide as a hole, and the drawing has no surface there.
fn is_drawn(spot: ReferenceRow, sites: [ReferenceRow], step: F64) -> Bool {
  sites.any(site => (site.at - spot.at).length() <= 2.0 * step)
}

fn between(low: F64, high: F64, edit rng: random.Rng) -> F64 { low + (high - low) * rng.float() }

fn any_sign(edit rng: random.Rng) -> F64 { [1.0, -1.0][rng.below(2)] }

// The most that a reading is off, for points that are up to `max_height` from these spots. The
// drawing lies any way around, and is rounded as a file is.
fn worst_error(
  sites: [ReferenceRow],
  spots: [ReferenceRow],
  max_height: F64,
  edit rng: random.Rng,
) -> F64 {
  turn = placement(any_vector(edit rng) * [0.0, 90.0][rng.below(2)], vec3(0.0, 0.0, 0.0))
  rounded = sites.map(row => ReferenceRow {
    ..row,
    at: turn.apply(row.at).map(part => part.round()),
    normal: turn.apply(row.normal).map(part => (part * 1e5).round()).normalize_or_zero(),
  })

  heights = spots.map(_ => between(-max_height, max_height, edit rng))
  points = List.filled_by(spots.size, k => spots[k].at + spots[k].normal * heights[k])
  var errors = List<F64>()
  drawing_of(rounded, []).each_contact(points, turn, contact => {
    errors.push((contact.height - heights[errors.size]).abs())
  })

  expect not errors.any(error => error.is_nan())
  errors.max() else panic("there are spots")
}

test "a reading is true anywhere on a bend, inside or outside, and on either side" (
  seed: u32,
  layout: Layout,
  has_underside: Bool,
) {
  set_time_limit(120s)
  expect_true_readings(seed, layout, has_underside)
}

test "a dent isn't given to the far side by the plane of a site that's well around the bend" {
  expect_true_readings(74, :scattered, true)
}

fn expect_true_readings(seed: u32, layout: Layout, has_underside: Bool) {
  var rng = random.new(seed)
  radius = between(2000, 8000, edit rng)
  step = (radius - thickness) * [20.0, between(3, 20, edit rng)][rng.below(2)].to_radians()
  flat = Piece { length: between(3, 6, edit rng) * step }
  first = bend(radius, between(30, 100, edit rng) * any_sign(edit rng))
  second = bend(radius, between(30, 100, edit rng) * any_sign(edit rng))
  side_step = step * if layout is :rows | :staggered { between(0.5, 3, edit rng) } else { 1.0 }
  top = Profile { pieces: [flat, first, flat, second, flat], width: 8.0 * side_step }
  sides = [top, top.underside()][..1 + Int(has_underside)]
  var sites = List<ReferenceRow>(), spots = List<ReferenceRow>()
  for side in sides {
    own = side.sites(layout, step, side_step, edit rng)
    spots.append(side.any_spots(edit rng).filter(spot => is_drawn(spot, own, max(step, side_step))))
    sites.append(own)
  }

  // However fine the step, the sites themselves are only true to a micrometer.
  expect worst_error(sites, spots, 300, edit rng) <= max(layout.accuracy * step, 1.0)
}

test "the spot under a point is on the true surface, and faces as that does" (
  seed: u32,
  layout: Layout,
) {
  set_time_limit(120s)
  var rng = random.new(seed)
  flat = Piece { length: 4000.0 }
  profile = Profile { pieces: [flat, bend(3000, 90.0 * any_sign(edit rng)), flat], width: 8000.0 }
  sites = profile.sites(layout, 1000, 1000, edit rng)
  spots = profile.any_spots(edit rng).filter(spot => is_drawn(spot, sites, 1000))
  points = spots.map(spot => spot.at + spot.normal * between(-900, 900, edit rng))
  drawing = drawing_of(sites, [])
  var done = 0
  drawing.each_packet(points, Motion.identity(), contacts => {
    for k in 0..contacts.count {
      found = drawing.spot_under(contacts.site_ids[k], contacts.points.get(k))
      expect (found.at - spots[done].at).length() <= 1000.0 * layout.accuracy
      expect (found.normal - spots[done].normal).length() <= layout.accuracy
      done += 1
    }
  })
}

// Each is what comes after a first flat.
type Hard =
  | short_bend   // It may have only one row of sites.
  | reversed     // One bend runs straight into an opposite one.
  | narrow_wall  // The flat between two opposite bends may have no sites.
  | two_radii
  | curled_end  // The sheet ends on its bend.

test "a reading is true where bends are short, or close together" (
  seed: u32,
  layout: Layout,
  hard: Hard,
) {
  set_time_limit(120s)
  var rng = random.new(seed)
  radius = between(2000, 8000, edit rng)
  step = radius * between(10, 20, edit rng).to_radians()
  flat = Piece { length: between(3, 6, edit rng) * step }
  first = bend(radius, between(45, 90, edit rng) * any_sign(edit rng))
  back = bend(radius + thickness, -first.degrees)
  pieces: List<Piece> = match hard {
    :short_bend => [flat, bend(radius, 25.0 * first.degrees.sign()), flat]
    :reversed => [flat, first, back, flat]
    :narrow_wall => [flat, first, Piece { length: between(0.1, 2, edit rng) * step }, back, flat]
    :two_radii => [flat, first, bend(3.0 * radius, first.degrees), flat]
    :curled_end => [flat, first]
  }

  profile = Profile { pieces, width: 12.0 * step }
  sites = profile.sites(layout, step, step, edit rng)
  expect worst_error(sites, profile.any_spots(edit rng), 200, edit rng) <= layout.accuracy * step
}

test "a bend in rows that are up to 30 degrees apart meets its coarse flats smoothly" (seed: u32) {
  set_time_limit(120s)
  var rng = random.new(seed)
  strip = Strip { legs: [9000.0, 9000.0], bends: [90.0], radius: 3000.0, width: 9000.0 }
  grid = Grid {
    step: between(500, 3000, edit rng),
    phase: rng.float(),
    bend_steps: 3 + rng.below(9),
  }

  side = Side.all[rng.below(2)]
  spots = strip.rows(side, Grid { step: 700.0, bend_steps: 13 })
  expect worst_error(strip.rows(side, grid), spots, 200, edit rng) <= 4.0
}

test "a reading is true where a bend meets its cut edge" (seed: u32) {
  set_time_limit(120s)
  expect_true_at_cut_edge(seed)
}

test "a cut edge doesn't seem to turn off where the bend's sites are rounded past it" {
  expect_true_at_cut_edge(2345)
}

fn expect_true_at_cut_edge(seed: u32) {
  var rng = random.new(seed)
  strip = Strip { legs: [6000.0, 6000.0], bends: [90.0], radius: 6000.0, width: 8000.0 }
  sites = strip.solid(Grid { step: 2000.0, phase: rng.float() / 2.0, bend_steps: 5 })
  fine = Grid { bend_steps: 23 }
  inset = between(20, 100, edit rng)
  by_edge = Side.all
    .flat_map(side => strip.rows(side, fine).filter(row => row.at.y == 0.0))
    .map(row => ReferenceRow { ..row, at: row.at + vec3(0.0, inset, 0.0) })
  spots = by_edge + strip.cut_edges([inset, thickness - inset], fine)
  expect worst_error(sites, spots, 0, edit rng) <= 18.0
}

test "the corner of a flat leads into both of its bends" (seed: u32) {
  set_time_limit(120s)
  expect corner_error(seed) <= 10.0
}

test "a site that's barely around one bend isn't taken for the start of another" {
  expect corner_error(1756352272) <= 10.0
}

fn corner_error(seed: u32) -> F64 {
  var rng = random.new(seed)
  flat = Piece { length: 4000.0 }
  profile = Profile { pieces: [flat, bend(3000, 90.0 * any_sign(edit rng)), flat], width: 4000.0 }
  sites = with_mirrored_wall(profile.sites(:rows, 1000, 1000, edit rng))
  worst_error(sites, with_mirrored_wall(profile.any_spots(edit rng)), 20, edit rng)
}

// What comes after the first flat, which is square, is also on that flat's next edge.
fn with_mirrored_wall(rows: [ReferenceRow]) -> List<ReferenceRow> {
  copy rows + rows.filter(row => row.region != "top0").map(row => ReferenceRow {
    ..row,
    at: vec3(row.at.y, row.at.x, row.at.z),
    normal: vec3(row.normal.y, row.normal.x, row.normal.z),
  })
}

test "two flats with no site between them meet sharply, at any angle" (seed: u32, layout: Layout) {
  set_time_limit(120s)
  var rng = random.new(seed)
  flat = Piece { length: between(3000, 5000, edit rng) }
  fold = Piece { length: 0.0, degrees: between(2, 60, edit rng) * any_sign(edit rng) }
  profile = Profile { pieces: [flat, fold, flat, bend(3000, 60), flat], width: 8000.0 }
  drawing = drawing_of(profile.sites(layout, 1000, 1000, edit rng), [])
  spots = Profile { ..profile, pieces: [flat, fold, flat] }.any_spots(edit rng)
  drawing.each_contact(spots.map(spot => spot.at), Motion.identity(), contact => {
    if drawing.regions[contact.site.region].name == "top3" { return }
    expect contact.height.is_near(contact.site.height_of(contact.point), 0.01)
  })
}

test "a dome or a saddle in rows reads true to 5% of a step" (seed: u32) {
  set_time_limit(120s)
  var rng = random.new(seed)
  step = 3000.0 * between(10, 20, edit rng).to_radians()
  sweep = between(6000, 15_000, edit rng) * any_sign(edit rng)
  phase = rng.float()
  sites = List.filled_by(81, k => {
    on_ring(sweep, (F64(k / 9 - 4) + phase) * step, F64(k % 9) * step)
  })

  spots = List.filled_by(300, _ => {
    on_ring(sweep, between(-3, 4, edit rng) * step, between(0, 8, edit rng) * step)
  })

  expect worst_error(sites, spots, 100, edit rng) <= 0.05 * step
}

// A bend with a radius of 3000, whose crest goes around a circle with a radius of `sweep`.
fn on_ring(sweep: F64, around: F64, along: F64) -> ReferenceRow {
  (tilt, turn) = (around / 3000.0, along / sweep)
  out = vec3(turn.cos(), turn.sin(), 0.0)
  normal = out * tilt.cos() + vec3(0.0, 0.0, tilt.sin())
  ReferenceRow {
    at: out * (sweep - 3000.0) + normal * 3000.0,
    normal,
    region: "ring",
    tolerance: 50,
  }
}

test "a finely drawn wavy sheet reads true, even if its directions are a little off" (seed: u32) {
  set_time_limit(120s)
  expect_true_on_wave(seed)
}

test "a direction that's off to one side doesn't make a tight bend" { expect_true_on_wave(864) }

fn expect_true_on_wave(seed: u32) {
  var rng = random.new(seed)
  (x, y) = (between(0, 30_000, edit rng), between(0, 40_000, edit rng))
  wobble = [0.0, 0.01][rng.below(2)]
  sites = List.filled_by(400, k => {
    row = on_wave(x + 200.0 * F64(k / 20), y + 200.0 * F64(k % 20))
    ReferenceRow { ..row, normal: row.normal + any_vector(edit rng) * wobble }
  })

  spots = List.filled_by(300, _ => {
    on_wave(x + between(0, 3800, edit rng), y + between(0, 3800, edit rng))
  })

  // It's 5% of a step, and as much again as a very wrong direction makes over a step.
  expect worst_error(sites, spots, 0, edit rng) <= 200.0 * (0.05 + 5.0 * wobble)
}

fn on_wave(x: F64, y: F64) -> ReferenceRow {
  (u, v) = (x / 5000.0, y / 7500.0)
  normal = vec3(-0.3 * u.cos() * v.sin(), -0.2 * u.sin() * v.cos(), 1.0).normalize_or_zero()
  ReferenceRow { at: vec3(x, y, 1500.0 * u.sin() * v.sin()), normal, region: "wave", tolerance: 50 }
}
