import random
import vectors { vec3 }
import ./depths { Sampling, deep_scan }
import ./reference { ReferenceRow }
import ./shapes {
  Rectangle, any_rows, base, bracket, drawing_of, inspect_any_order, mm, placement, points_around,
  rows_of, scan_of,
}
import ./sheets { Grid, Side, Strip }
import ./units { Vector }

fn on_table(faces: [Rectangle]) -> List<Vector> {
  scan_of(faces, placement(vec3(1.0, 2.0, -7.0), mm(4, -3, 2)))
}

fn inspect_bracket(scan: [Vector]) -> Inspection {
  inspect_any_order(drawing_of(rows_of(bracket(), 1000), ["base", "wall", "side"]), scan, 10)
}

// The verdicts on the base, the wall, the side and the flange, and then on the part.
fn verdicts(scan: [Vector]) -> List<Verdict> {
  inspection = inspect_bracket(scan)
  expect inspection.measured.tallies.sum(readings => readings.size()) == scan.size
  inspection.verdicts.regions + [inspection.verdicts.whole_part]
}

test "a good part passes, despite a scanner's noise" {
  var rng = random.new(1)
  scan =
    on_table(bracket()).map(point => point + vec3(rng.normal(), rng.normal(), rng.normal()) * 8.0)
  expect verdicts(scan) == [:passed, :passed, :passed, :passed, :passed]
}

test "a flange is measured from the mounting surfaces, against its own tolerance" {
  (height, expected) =
    each((200.0, Verdict.passed), (200.1, Verdict.failed), (-200.1, Verdict.failed))
  var faces = bracket()
  faces[3].corner.z += height
  inspection = inspect_bracket(on_table(faces))
  expect inspection.verdicts.regions[3] == expected
  ends = inspection.measured.tallies[3].extremes else panic("the flange was scanned")
  expect [ends.lowest, ends.highest].all(reading => units.to_float(reading.deviation) == height)
}

test "a part that's 1% too large isn't shrunk to fit" {
  expect verdicts(on_table(bracket()).map(point => point * 1.01))[3] == :failed
}

test "the left-hand part isn't mirrored to fit" {
  scan = on_table(bracket()).map(point => vec3(point.x, -point.y, point.z))
  expect inspect_bracket(scan).verdicts.whole_part != :passed
}

test "a region that wasn't scanned keeps the part from passing" {
  expect verdicts(on_table(bracket()[..3])) == [:passed, :passed, :passed, :unmeasured, :unmeasured]
}

test "nothing passes if a mounting surface wasn't scanned" {
  faces = bracket().filter(face => face.region != "side")
  expect verdicts(on_table(faces)) == [:unaligned, :unaligned, :unmeasured, :unaligned, :unaligned]
}

test "a hole that wasn't punched fails its region" {
  rows = rows_of(bracket(), 1000).filter(row => (row.at - mm(20, 15, 0)).length() > 4000.0)
  inspection =
    inspect_any_order(drawing_of(rows, ["base", "wall", "side"]), on_table(bracket()), 10)
  expect inspection.verdicts.regions == [:failed, :passed, :passed, :passed]
}

test "a scan of no points, or of one, is unmeasured" {
  expect verdicts(on_table([base()])[..each(0, 1)]).all(each => each == :unmeasured)
}

type Coordinate = Int where -units.max_coordinate <= it <= units.max_coordinate
type Spot = (Coordinate, Coordinate, Coordinate)
type Spots = List<Spot> where 1 <= it.size <= 5

fn position(spot: Spot) -> Vector { vec3(F64(spot.0), F64(spot.1), F64(spot.2)) }

test "any points at all are each measured once" (drawn: Spots, scanned: Spots) {
  rows = drawn.map(spot => ReferenceRow {
    at: position(spot),
    normal: position(spot).normalize() else mm(0, 0, 0.001),
    region: "only",
    tolerance: 1,
  })

  inspection = inspect_any_order(drawing_of(rows, ["only"]), scanned.map(position), 1)
  expect inspection.measured.tallies[0].size() == scanned.size
}

test "a few points that fit nowhere don't keep the search going" {
  rows = [(100, -24999999, 12848050), (-16569553, 17989042, 18), (11, -24999998, 22533299)].map(
    spot => {
      ReferenceRow {
        at: position(spot),
        normal: position(spot).normalize_or_zero(),
        region: "only",
        tolerance: 1,
      }
    }
  )

  scanned: Spots = [
    (-11008689, -24088948, -24594964),
    (-24999999, -9095033, 11),
    (-24998024, -18451617, -24999999),
    (1000, 18413155, -1974654),
  ]
  expect inspect_any_order(drawing_of(rows, ["only"]), scanned.map(position), 1).measured.tallies[0]
      .size()
    == 4
}

// The mounting surfaces leave it free to slide along its width, of which a clamp hides a quarter.
fn inspect_clamped(is_punched: Bool) -> Inspection {
  rows =
    Strip { legs: [16_000.0, 6000.0], bends: [-90.0], radius: 3000.0, width: 20_000.0 }.rows(:top)
  drawn = rows.filter(row => (row.at - mm(8, 8, 0)).max_abs_component() > 2000.0)
  placed = placement(vec3(0.0, 0.0, 180.0), mm(5, -3, 2))
  scan = (if is_punched { drawn } else { rows })
    .filter(row => row.at.y <= 15_000.0)
    .map(row => placed.apply(row.at).map(part => part.round()))
  inspect_any_order(drawing_of(drawn, ["base", "wall"]), scan, 10)
}

test "a part that's free to slide isn't placed with metal over its hole" {
  expect inspect_clamped(true).verdicts.whole_part == :passed
}

test "a part isn't slid to hide a hole that wasn't punched" {
  expect inspect_clamped(false).verdicts.regions == [:failed, :passed, :passed]
}

// A plate, an L or a channel, with a hole anywhere in the part of its base that's in view. The
// plate and the channel would fit end for end but for the hole.
test "a good part with a hole passes, whatever is free to move and whatever is hidden" {
  set_time_limit(10m)
  var rng = random.new(each(0..24))
  (legs, bends): (List<F64>, List<F64>) = match rng.below(3) {
    0 => ([14_000.0], [])
    1 => ([9000.0, 4000.0], [90.0])
    else => ([9000.0, 4000.0, 9000.0], [90.0, 90.0])
  }

  strip = Strip { legs, bends, radius: 2000.0, width: 32_000.0 }
  in_view = 18_000.0 + 10_000.0 * rng.float()
  hole = vec3(4500.0, 4000.0 + (in_view - 8000.0) * rng.float(), 0.0)
  drawn = strip.rows(:top).filter(row => (row.at - hole).length() > 3000.0)

  // A scanner sees a wall at a slant, and gets fewer points from it.
  wall_share = 0.3 + 0.7 * rng.float()
  placed = placement(vec3(rng.normal(), rng.normal(), rng.normal()) * 180.0, mm(30, -20, 10))
  scan = strip.rows(:top, Grid { step: 1200.0, phase: rng.float() })
    .filter(row => (row.at - hole).length() > 3000.0 and row.at.y < in_view)
    .filter(row => row.region != "wall" or rng.chance(wall_share))
    .map(row => placed.apply(row.at + row.normal * (20.0 * rng.float() - 10.0)))

  mounts: List<Text> = if strip.bends.is_empty() or rng.chance(0.3) {
    ["base"]
  } else {
    ["base", "wall"]
  }

  expect inspect_any_order(drawing_of(drawn, mounts), scan, 5).verdicts.whole_part == :passed
}

test "a disc is turned onto its holes by the least angle that fits" {
  set_time_limit(120s)
  holes = [0.0, 120.0, 240.0].map(
    degrees => placement(vec3(0.0, 0.0, degrees), mm(0, 0, 0)).apply(mm(9, 0, 0))
  )
  square = Rectangle { ..base(), corner: mm(-15, -15, 0), across: mm(30, 0, 0) }
  drawn = rows_of([square], 1000).filter(
    row => row.at.length() < 15_000.0 and holes.all(hole => (row.at - hole).length() > 3500.0)
  )
  scan = drawn.map(row => placement(vec3(0.0, 0.0, 165.0), mm(40, 0, 0)).apply(row.at))
  inspection = inspect_any_order(drawing_of(drawn, ["base"]), scan, 10)
  expect inspection.verdicts.whole_part == :passed
  expect inspection.alignment.fit.motion.angle().to_degrees().is_near(45.0, 5.0)
}

test "the tallies and the areas sum up a plain list of every reading" (seed: u32) {
  set_time_limit(120s)
  var rng = random.new(seed)
  rows = any_rows(edit rng)
  drawing = drawing_of(rows, [])

  // Many of these tie, or are within rounding of a tolerance.
  heights = [0.0, 20.0, 20.04, 20.05, 49.96, 50.0, 50.04, 50.05, 100.05, 300.0][..1 + rng.below(10)]
  points = List.filled_by(300, _ => {
    row = rows[rng.below(rows.size)]
    row.at + row.normal * heights[rng.below(heights.size)] * [1.0, -1.0][rng.below(2)]
  }) + points_around(drawing.positions().list(), edit rng)

  var plain = List.filled(drawing.regions.size, List<Reading>())
  drawing.each_contact(points, Motion.identity(), contact => {
    plain[contact.site.region].push(reading_of(contact))
  })

  (whole, batches) = measure(drawing, points, Motion.identity())
  failed = List.filled_by(plain.size, r => some(Flaws.new(drawing.regions[r], plain[r].size)))
  found_areas = find_areas(drawing, points, Motion.identity(), batches, failed)
  for r, found in whole.tallies {
    expect found.size() == plain[r].size
    expect found.measured == plain[r].count(each => each.is_on_surface)
    expect found.extremes?.lowest == plain[r].min_by(each => each.deviation)
    expect found.extremes?.highest == plain[r].max_by(each => each.deviation)
    var flaws = Flaws.new(drawing.regions[r], plain[r].size)
    for each in plain[r] {
      if each.deviation.abs() > drawing.regions[r].tolerance { flaws.add(each) }
    }

    expect found_areas[r] == flaws.areas()
  }
}

test "a dent that's nearly half the sheet deep is tallied and listed on its own side" {
  scan = deep_scan(each(Sampling.all), each(Side.all))
  (whole, batches) = measure(scan.drawing, scan.points, Motion.identity())
  failed = scan.drawing.regions.map(region => some(Flaws.new(region, scan.points.size)))
  found = find_areas(scan.drawing, scan.points, Motion.identity(), batches, failed)
  expect scan.far_regions.all(r => whole.tallies[r].size() == 0 and found[r].is_empty())
  expect found.flatten().sum(area => area.point_count) == scan.points.size
  for r, region in scan.drawing.regions {
    // On a bend, a point's height depends on how far around it is from its site.
    is_flat = not region.name.starts_with("bends")
    expect found[r].all(area => if is_flat {
      area.peak.deviation == -490
    } else {
      area.peak.deviation < 0
    })
  }
}

// What a scanner sees of a strip from above and from the sides.
fn top_and_cut_edges(strip: Strip) -> List<ReferenceRow> {
  grid = Grid { phase: 0.5 }
  strip.rows(:top, grid) + strip.cut_edges([500.0], grid)
}

test "a good part passes though its cut edge is scanned and its other end is hidden" {
  set_time_limit(480s)
  strip = Strip { legs: [8000.0, 4000.0], bends: [90.0], width: 12_000.0 }
  scan = top_and_cut_edges(strip).filter(row => row.at.y < 5000.0).map(row => row.at + mm(0, 2, 0))
  drawing = drawing_of(strip.solid(), ["base"])
  expect inspect_any_order(drawing, scan, 10).verdicts.whole_part == :passed
}

test "a part isn't turned around for its cut edge, so that a dent goes on a looser region" {
  set_time_limit(1920s)
  strip = Strip { legs: [6000.0, 4000.0, 6000.0], bends: [90.0, -90.0], width: 12_000.0 }
  var scan =
    top_and_cut_edges(strip).filter(row => row.at.y < 10_000.0).map(row => row.at + mm(0, 2, 0))
  scan[22].z -= 150.0
  drawing = drawing_of(strip.solid(), ["base"])
  expect inspect_any_order(drawing, scan, 10).verdicts.regions
    == [:failed, :passed, :passed, :passed, :passed]
}

test "a part isn't slid to make a cut edge of a nick at the end of the scan" {
  set_time_limit(480s)
  strip = Strip { legs: [8000.0, 4000.0], bends: [90.0], width: 5000.0 }
  var scan = strip.rows(:top, Grid { phase: 0.4 }).map(row => row.at)
  scan[15].z -= 200.0
  drawing = drawing_of(strip.solid(), ["base"])
  expect inspect_any_order(drawing, scan, 10).verdicts.regions[0] == :failed
}
