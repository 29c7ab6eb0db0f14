import random
import ./depths { Sampling, deep_scan }
import ./shapes {
  Rectangle, any_rows, any_vector, points_around, base, bracket, drawing_of, mm, placement, rows_of,
  scan_of,
}
import ./sheets { Grid, Side, Strip }

const all_mounts: List<Text> = ["base", "wall", "side"]

fn askew() -> Motion { placement(vec3(1.0, -1.5, 2.0), mm(0.7, -0.4, 0.9)) }

fn fit_of(scanned: [Rectangle], mounts: [Text]) -> Fit {
  drawing = drawing_of(rows_of(bracket(), 1000), mounts)
  Fitter.new(drawing).fit(scan_of(scanned, askew()), Motion.identity())
}

// How far from its true place the fit leaves a far corner of the part.
fn Fit.miss(self) -> Vector {
  corner = mm(40, 30, 26)
  @motion.apply(askew().apply(corner)) - corner
}

fn with_bent_flange() -> List<Rectangle> {
  var faces = bracket()
  faces[3].corner.z += 900.0
  faces[3].across.z -= 900.0
  faces
}

test "a perfect part is put back where it belongs, whatever its mounting surfaces hold" {
  (count, held) = each((1, 3), (2, 5), (3, 6))
  fit = fit_of(bracket(), all_mounts[..count])
  expect fit.is_settled and fit.held == held and fit.miss().length() < 0.01

  drawing = drawing_of(rows_of(bracket(), 1000), all_mounts[..count])
  expect Fitter.new(drawing).motions_to_hold() == held
}

test "a bent flange doesn't tilt the fit" {
  fit = fit_of(with_bent_flange(), all_mounts[..each(1, 3)])
  expect fit.is_settled and fit.miss().length() < 0.01
}

test "if the bent flange is the mounting surface, the rest of the part tilts" {
  expect fit_of(with_bent_flange(), ["flange"]).miss().z.abs() > 2000.0
}

test "a speck on a mounting surface hardly moves the fit" {
  speck = Rectangle { ..base(), corner: mm(30, 20, 2), across: mm(1, 0, 0), up: mm(0, 1, 0) }
  expect fit_of(bracket() + [speck], all_mounts).miss().length() < 1.0
}

test "a flat plate is slid onto its outline" {
  drawing = drawing_of(rows_of([base()], 1000), ["base"])
  points = scan_of([base()], placement(vec3(0.0, 1.0, 8.0), mm(6, -5, 1)))
  fit = Fitter.new(drawing).fit(points, Motion.identity())
  expect fit.is_settled and fit.held == 3
  drawing.each_contact(points, fit.motion, contact => { expect contact.deviation().abs() < 0.1 })
}

test "one line of points across a mounting surface doesn't hold its tilt" {
  line = Rectangle { ..base(), corner: mm(0, 15, 0), up: mm(0, 0.1, 0) }
  expect fit_of([line] + bracket()[1..], ["base"]).held == 2
}

test "a fit that runs out of rounds isn't settled" {
  drawing = drawing_of(rows_of(bracket(), 1000), all_mounts)
  expect not Fitter.new(drawing).fit(scan_of(bracket(), askew()), Motion.identity(), 2).is_settled
}

// With these seeds, a point changes sites just before the fit arrives, and throws it back.
test "a fit that's thrown back every few rounds still settles" {
  strip = Strip { legs: [8000.0, 5000.0], bends: [60.0], width: 8000.0 }
  var rng = random.new(each(761, 823, 2106))
  scan = strip.rows(:under, Grid { phase: rng.float() })
    .map(row => row.at + row.normal * (40.0 * rng.float() - 20.0))
  drawing = drawing_of(strip.rows(:under), ["base", "wall"])
  expect Fitter.new(drawing).fit(scan, Motion.identity()).is_settled
}

test "a good part's fit settles, however shallow its bend" {
  set_time_limit(480s)
  var rng = random.new(each(0..300))
  strip = Strip { legs: [8000.0, 20_000.0], bends: [0.5 + 5.0 * rng.float()], width: 4000.0 }

  // Some or all of the scanned points are midway between two sites, and so keep changing sites.
  grid = Grid { step: [800.0, 1000.0][rng.below(2)], bend_steps: 1 }
  scan = strip.rows(:top, grid).map(row => row.at)
  drawing = drawing_of(strip.rows(:top, Grid { phase: 0.5, bend_steps: 1 }), ["base"])
  expect Fitter.new(drawing).fit(scan, Motion.identity()).is_settled
}

fn Fitter.row(self, at: Vector, direction: Vector) -> Six {
  turned = @leverage(at, direction)
  [turned.x, turned.y, turned.z, direction.x, direction.y, direction.z]
}

// Adds one equation at a time. There's only one batch.
fn Fitter.plain_pulls(self, points: [Vector], motion: Motion) -> Pulls {
  var pulls = Pulls { mounts: List.filled(@mounts.size, Equations.new()), rest: Equations.new() }
  @drawing.each_contact(points, motion, contact => {
    tolerance = @drawing.tolerance_at(contact)
    weight = tolerance / max(contact.deviation().abs(), tolerance)
    row = @row(contact.site.at, contact.site.normal)
    if not contact.is_on_surface() {
      if contact.overhang > tolerance { pulls.has_extra_metal = true }
      along = contact.point - contact.site.at - contact.site.normal * contact.height
      pulls.rest.add(row, -contact.height, weight)
      pulls.rest.add(@row(contact.point, along.normalize_or_zero()), -contact.overhang, weight)
    } else if @mounts.find(contact.site.region) is some(k) {
      pulls.mounts[k].add(row, -contact.height, weight)
    } else {
      pulls.rest.add(row, -contact.height, weight)
    }
  })

  pulls
}

test "a round's pulls are the plain ones, to the last bit" (seed: u32) {
  set_time_limit(120s)
  var rng = random.new(seed)
  rows = any_rows(edit rng)
  drawing = drawing_of(rows, [rows[0].region, rows[rng.below(rows.size)].region])
  points = points_around(drawing.positions().list(), edit rng)
  fitter = Fitter.new(drawing)
  var guesses = first_guesses(points.size)
  expect fitter.match_points(points, askew(), edit guesses) == fitter.plain_pulls(points, askew())
}

test "what the mounting surfaces and the others hold is the plain sum, to the last bit" (
  seed: u32,
) {
  set_time_limit(120s)
  var rng = random.new(seed)
  rows = any_rows(edit rng)
  drawing = drawing_of(rows, [rows[0].region])
  fitter = Fitter.new(drawing)
  var whole = Equations.new()
  for row in rows.filter(row => row.region == rows[0].region) {
    whole.add(fitter.row(row.at, row.normal), 0.0, 1.0)
  }

  expect fitter.hold_of(drawing.regions[0].site_ids) == whole

  points = rows.map(row => row.at + any_vector(edit rng) * 80.0)
    + points_around(drawing.positions().list(), edit rng)
  var plain = [Equations.new(); 2]
  drawing.each_contact(points, Motion.identity(), contact => {
    is_mount = contact.site.region == 0
    fits = contact.height.abs() <= drawing.tolerance_at(contact)
      and not drawing.is_by_edge(contact.site.at)
    if contact.is_on_surface() and (is_mount or fits) {
      plain[Int(not is_mount)].add(fitter.row(contact.site.at, contact.site.normal), 0.0, 1.0)
    }
  })

  expect fitter.holds(points, Motion.identity()) == plain
}

test "a fit that says it has settled has arrived, whenever it's cut short" {
  drawing = drawing_of(rows_of(bracket(), 2000), all_mounts)
  fitter = Fitter.new(drawing)
  fits =
    List.filled_by(8, rounds => fitter.fit(scan_of(bracket(), askew()), Motion.identity(), rounds))
  expect fits.any(fit => fit.is_settled) and not fits[0].is_settled
  for fit in fits {
    expect not fit.is_settled or fit.miss().length() < negligible
  }
}

test "no point pulls on the far side of the sheet, or is held by it" {
  scan = deep_scan(each(Sampling.all), each(Side.all))
  fitter = Fitter.new(scan.drawing)
  var guesses = first_guesses(scan.points.size)
  for _ in 0..2 {  // The second round starts from the first one's guesses.
    pulls = fitter.match_points(scan.points, Motion.identity(), edit guesses)
    expect pulls.rest.weight > 0.0 and pulls.mounts.all(mount => mount.weight == 0.0)
  }

  holds = fitter.holds(scan.points, Motion.identity())
  expect holds[..scan.far_regions.size].all(mount => mount.weight == 0.0)
}
