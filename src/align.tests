import random
import vectors { vec3 }
import ./reference { ReferenceRow }
import ./order
import ./shapes { Rectangle, base, bracket, drawing_of, mm, placement, rows_of, scan_of }
import ./sheets { Grid, Side, Strip, named_under }

const all_mounts: List<Text> = ["base", "wall", "side"]

// A little askew, well askew, or anywhere at all.
fn any_placement(seed: Size) -> Motion {
  var rng = random.new(seed)
  (degrees, distance) = [(3.0, 2.0), (20.0, 10.0), (180.0, 2000.0)][seed % 3]
  placement(
    vec3(rng.normal(), rng.normal(), rng.normal()) * degrees,
    mm(rng.normal(), rng.normal(), rng.normal()) * distance,
  )
}

// How far from its true place the alignment leaves a corner of the part.
fn miss(drawn: [Rectangle], scanned: [Rectangle], placed: Motion) -> F64 {
  drawing = drawing_of(rows_of(drawn, 1000), all_mounts)
  alignment = align(drawing, order.in_spatial_order(scan_of(scanned, placed)))
  expect alignment.doubt is none and alignment.fit.held == 6
  (alignment.fit.motion.apply(placed.apply(mm(40, 30, 26))) - mm(40, 30, 26)).length()
}

test "a part is found however it lies" {
  expect miss(bracket(), bracket(), any_placement(each(0..6))) < 0.1
}

test "thin sheet that's scanned on both sides isn't matched to the wrong side" {
  set_time_limit(480s)
  backs = bracket().map(face => Rectangle {
    region: "back",
    corner: face.corner - face.normal() * 1200.0,
    across: face.up,
    up: face.across,
  })

  expect miss(bracket() + backs, bracket() + backs, any_placement(each(0..6))) < 0.1
}

test "a scan that lacks a surface is found" {
  expect miss(bracket(), bracket()[..3], any_placement(each(0..6))) < 0.1
}

test "a symmetric part isn't turned around" {
  drawing = drawing_of(rows_of([base()], 1000), ["base"])
  scan = scan_of([base()], placement(vec3(0.0, 2.0, 3.0), mm(each(0.0, 500.0), 1, 1)))
  expect align(drawing, scan).fit.motion.angle().to_degrees() < 5.0
}

test "a small boss tells which way around a noisy plate goes" {
  boss = Rectangle { region: "boss", corner: mm(5, 5, 0.4), across: mm(3, 0, 0), up: mm(0, 3, 0) }
  drawing = drawing_of(rows_of([base(), boss], 1000), ["base"])
  var rng = random.new(1)
  scan = scan_of([base(), boss], placement(vec3(0.0, 0.0, 180.0), mm(0, 0, 0)))
    .map(point => point + vec3(0.0, 0.0, 80.0 * rng.float()))
  expect align(drawing, scan).fit.motion.angle().to_degrees() > 170.0
}

test "a mounting surface that was scanned along just one line isn't trusted" {
  line = Rectangle { ..base(), corner: mm(0, 15, 0), up: mm(0, 0.1, 0) }
  drawing = drawing_of(rows_of(bracket(), 1000), ["base"])
  expect align(drawing, scan_of([line] + bracket()[1..], Motion.identity())).doubt == :loose_mounts
}

// A small L, Z or U bracket. Its legs differ, so it can only go one way around.
fn any_bracket(edit rng: random.Rng, width: F64) -> Strip {
  degrees = [60.0, 90.0, -60.0, -90.0][rng.below(4)]
  bends: List<F64> = match rng.below(3) {
    0 => [degrees]
    1 => [degrees, -degrees]
    else => [degrees, degrees]
  }

  legs = [14_000.0, 8000.0, 4000.0][..bends.size + 1]
  Strip { legs: copy legs, bends, radius: 1000.0 + 1000.0 * rng.float(), width }
}

// The points have a little noise.
fn scan_rows(rows: [ReferenceRow], placed: Motion, edit rng: random.Rng) -> List<Vector> {
  order.in_spatial_order(
    rows.map(row => placed.apply(row.at + row.normal * (20.0 * rng.float() - 10.0)))
  )
}

test "a bracket is aligned to the side that was scanned, whichever side has the mounts" {
  set_time_limit(10m)
  seed = each(0..40)
  var rng = random.new(seed)
  strip = any_bracket(edit rng, 5000.0)
  drawn =
    strip.rows(:top) + named_under(strip.rows(:under, Grid { phase: 0.5 * F64(rng.below(2)) }))
  mounts: List<Text> = if rng.chance(0.5) { ["base", "wall"] } else { ["base_under", "wall_under"] }
  scanned: List<Side> = match rng.below(5) {
    0 => [:top, :under]
    1 | 2 => [:top]
    else => [:under]
  }

  grid = Grid { step: 1370.0, phase: rng.float() }
  placed = any_placement(seed)
  scan = scan_rows(scanned.flat_map(side => strip.rows(side, grid)), placed, edit rng)

  // Nothing fixes where it goes along its width.
  found = placed.then(align(drawing_of(drawn, mounts), scan).fit.motion)
  for row in drawn { expect (found.apply(row.at) - row.at).xz().length() < 200.0 }
}

test "a flange that's far out of place doesn't draw the base to the other side" {
  set_time_limit(480s)
  strip = Strip { legs: [10_000.0, 6000.0, 12_000.0], bends: [90.0, -90.0], width: 5000.0 }
  height = each(-450.0, 700.0, 1000.0)
  placed = any_placement(2)
  scan = strip.rows(:top).map(
    row => placed.apply(row.at + row.normal * if row.region == "flange" { height } else { 0.0 })
  )
  drawing = drawing_of(strip.rows(:top) + strip.rows(:under), ["base", "wall"])
  expect placed.then(align(drawing, scan).fit.motion).apply(mm(0, 0, 0)).xz().length() < 1.0
}

fn plate() -> Strip { Strip { legs: [10_000.0], bends: [], width: 6000.0 } }

test "a flat plate goes on the named side, turned as little as it can be" {
  (mount, z) = each(("base", 0.0), ("base_under", -1000.0))
  (degrees, least) =
    each((vec3(0.0, 0.0, 80.0), 80.0), (vec3(0.0, 0.0, 150.0), 30.0), (vec3(170.0, 0.0, 0.0), 10.0))
  drawing = drawing_of(plate().rows(:top) + named_under(plate().rows(:under)), [mount])
  scan = plate().rows(:top).map(row => placement(degrees, mm(0, 0, -0.6)).apply(row.at))
  found = align(drawing, scan).fit.motion
  expect found.angle().to_degrees().is_near(least, 5.0) and found.apply(scan[0]).z.is_near(z, 0.1)
}

test "a flat plate isn't moved or turned over to put a speck on its far side" {
  drawing = drawing_of(plate().rows(:top) + plate().rows(:under), ["base"])
  var scan = plate().rows(:top).map(row => row.at)
  scan[38].z = each(700.0, 1000.0)
  expect (align(drawing, scan).fit.motion.apply(scan[38]) - scan[38]).z.abs() < 5.0
}
