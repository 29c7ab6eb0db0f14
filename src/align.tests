import random
import vectors { vec3 }
import ./nearest
import ./shapes { Face, base, bracket, mm, placement, rows_of, scan_of }

const all_mounts: List<Text> = ["base", "wall", "side"]

// A little askew, well askew, or anywhere at all.
fn any_placement(seed: Size) -> Motion {
  var rng = random.new(seed)
  (degrees, distance) = [(3.0, 2.0), (20.0, 10.0), (180.0, 2000.0)][seed % 3]
  placement(
    vec3(rng.normal(), rng.normal(), rng.normal()) * degrees,
    mm(rng.normal(), rng.normal(), rng.normal()) * distance,
  )
}

// How far from its true place the alignment leaves a corner of the part.
fn miss(drawn: [Face], scanned: [Face], placed: Motion) -> F64 {
  drawing = Drawing.new(rows_of(drawn, 1000), all_mounts)
  alignment = align(drawing, nearest.in_spatial_order(scan_of(scanned, placed)))
  expect alignment.doubt is none and alignment.held == 6
  (alignment.motion.apply(placed.apply(mm(40, 30, 26))) - mm(40, 30, 26)).length()
}

test "a part is found however it lies" {
  expect miss(bracket(), bracket(), any_placement(each(0..6))) < 0.1
}

test "thin sheet that's scanned on both sides isn't matched to the wrong side" {
  backs = bracket().map(face => Face {
    region: "back",
    corner: face.corner - face.normal() * 1200.0,
    across: face.up,
    up: face.across,
  })

  expect miss(bracket() + backs, bracket() + backs, any_placement(each(0..6))) < 0.1
}

test "a scan that lacks a surface is found" {
  expect miss(bracket(), bracket()[..3], any_placement(each(0..6))) < 0.1
}

test "a symmetric part isn't turned around" {
  drawing = Drawing.new(rows_of([base()], 1000), ["base"])
  scan = scan_of([base()], placement(vec3(0.0, 2.0, 3.0), mm(each(0.0, 500.0), 1, 1)))
  expect align(drawing, scan).motion.angle().to_degrees() < 5.0
}

test "a small boss tells which way around a noisy plate goes" {
  boss = Face { region: "boss", corner: mm(5, 5, 0.4), across: mm(3, 0, 0), up: mm(0, 3, 0) }
  drawing = Drawing.new(rows_of([base(), boss], 1000), ["base"])
  var rng = random.new(1)
  scan = scan_of([base(), boss], placement(vec3(0.0, 0.0, 180.0), mm(0, 0, 0)))
    .map(point => point + vec3(0.0, 0.0, 80.0 * rng.float()))
  expect align(drawing, scan).motion.angle().to_degrees() > 170.0
}

test "a mounting surface that was scanned along just one line isn't trusted" {
  line = Face { ..base(), corner: mm(0, 15, 0), up: mm(0, 0.1, 0) }
  drawing = Drawing.new(rows_of(bracket(), 1000), ["base"])
  expect align(drawing, scan_of([line] + bracket()[1..], Motion.identity())).doubt == :loose_mounts
}
