import random
import vectors { vec3 }
import ./depths { Sampling, deep_scan }
import ./reference { ReferenceRow }
import ./shapes {
  Rectangle, any_rows, any_vector, points_around, base, block, drawing_of, mm, rows_of,
}
import ./sheets { Grid, Side, Strip, named_under }

fn Drawing.contact(self, point: Vector) -> Contact { @contacts([point], Motion.identity())[0] }

// Looks at every site for the nearest, and takes each point through all the rules by itself.
fn Drawing.plain_contact(self, point: Vector) -> Contact {
  nearest_id =
    @positions().list().find_min_by(at => (at - point).length_squared()) else panic("no sites")
  id = @site_under(u32(nearest_id), point)
  (site, reach) = (@site(id), @kind(id).reach)
  overhang = max(site.distance_along(point) - reach, 0.0)
  Contact { site, point, height: @height_by(id, point), overhang, reach }
}

test "contacts that are worked out together are the plain ones" (seed: u32) {
  set_time_limit(120s)
  var rng = random.new(seed)
  plain = drawing_of(any_rows(edit rng), [])
  drawing = if rng.chance(0.5) { plain.with_cells() } else { plain }
  points = points_around(drawing.positions().list(), edit rng)
  found = drawing.contacts(points, Motion.identity())
  expect found == points.map(point => drawing.plain_contact(point))
}

// The sides are drawn finely enough to have a clearance, and their sites are out of line.
test "contacts near the middle of the sheet are the plain ones" {
  var rng = random.new(each(0..4))
  strip = Strip { legs: [2000.0, 1000.0], bends: [90.0], width: 1000.0 }
  top = strip.rows(:top, Grid { step: 250.0 })
  drawing = drawing_of(top + strip.rows(:under, Grid { step: 250.0, phase: 0.5 }), []).with_cells()
  expect drawing.kinds.any(kind => kind.clearance > 0.0)
  points = top.map(row => row.at - row.normal * 500.0 + any_vector(edit rng) * 30.0)
  found = drawing.contacts(points, Motion.identity())
  expect found == points.map(point => drawing.plain_contact(point))
}

test "a point between sites deviates only by its height" {
  drawing = drawing_of(rows_of([base()], 1000), [])
  height = each(-70.0, 0.0, 12.5)
  contact = drawing.contact(vec3(7000.0, 9100.0, height))
  expect contact.is_on_surface() and contact.deviation() == height
}

test "a point beyond the edge deviates by its distance from the last disk" {
  drawing = drawing_of(rows_of([base()], 1000), [])
  (height, expected) = each((0.0, 3000.0), (4000.0, 5000.0), (-4000.0, -5000.0))
  contact = drawing.contact(vec3(44_500.0, 500.0, height))
  expect not contact.is_on_surface() and contact.deviation().is_near(expected, 1e-6)
}

test "each region has its own spacing, whatever lies behind it or is repeated" {
  underside = Rectangle {
    region: "under",
    corner: mm(0, 0, -0.5),
    across: mm(0, 30, 0),
    up: mm(40, 0, 0),
  }

  rows = rows_of([base(), base()], 1000) + rows_of([underside], 2000)
  spacings = drawing_of(rows, []).regions.map(region => region.spacing.round())
  expect spacings == [1000.0, 2000.0]
  expect drawing_of(rows, [], 300.0).regions.all(region => region.reach == 600.0)
}

test "sites that are scattered at random leave no gaps" {
  var rng = random.new(each(0..3))
  rows = rows_of([base()], 1000).map(row => {
    ReferenceRow { ..row, at: mm(40.0 * rng.float(), 30.0 * rng.float(), 0) }
  })

  drawing_of(rows, []).each_contact(base().points(700), Motion.identity(), contact => {
    expect contact.is_on_surface()
  })
}

test "a drawing of one point measures the distance to it" {
  drawing = drawing_of(rows_of([base()], 1e6), [])
  expect drawing.contact(mm(20, 15, 1)).deviation() == 1000.0
  expect drawing.contact(mm(21, 15, 0)).deviation() == 1000.0
}

test "a drawing that contradicts itself or the command is refused" {
  expect drawing_of([], []) fails :empty
  expect drawing_of(rows_of([base()], 9000), ["bass"]) fails :unknown_region("bass")
  expect drawing_of(
    rows_of([base(), Rectangle { ..base(), tolerance: 51 }], 9000),
    [],
  ) fails :two_tolerances("base")
}

// Each face has its own step, so their sites don't line up along the edges.
fn block_drawing(steps: [F64; 4]) -> Drawing {
  drawing_of(List.filled_by(4, k => rows_of([block()[k]], steps[k])).flatten(), [])
}

test "a perfect part has no deviation at its sharp edges and corners" {
  drawing = block_drawing(each([1000.0, 900.0, 700.0, 800.0], [200.0, 1000.0, 300.0, 1500.0]))
  for number, face in block() {
    drawing.each_contact(face.points(230), Motion.identity(), contact => {
      expect contact.site.region == number and contact.deviation().abs() < 1e-6
    })
  }
}

test "a burr or a dent beside a sharp edge isn't excused" {
  drawing = block_drawing([1000.0, 900.0, 700.0, 800.0])
  (x, height) = each((10.0, 300.0), (10.0, 1500.0), (400.0, -300.0))
  contact = drawing.contact(vec3(x, 4000.0, 5000.0 + height))
  expect contact.site.region == 0 and contact.deviation().is_near(height, 1e-6)
}

fn sharp_fold() -> List<Rectangle> {
  [
    Rectangle { region: "outer", corner: mm(0, 0, 0), across: mm(0, 8, 0), up: mm(9, 0, 0) },
    Rectangle { region: "outer", corner: mm(0, 0, 0), across: mm(0, 0, 9), up: mm(0, 8, 0) },
    Rectangle { region: "inner", corner: mm(1.2, 0, 1.2), across: mm(7.8, 0, 0), up: mm(0, 8, 0) },
    Rectangle { region: "inner", corner: mm(1.2, 0, 1.2), across: mm(0, 8, 0), up: mm(0, 0, 7.8) },
  ]
}

test "the inside of a bend doesn't disturb the outside of the sheet" {
  faces = sharp_fold()
  drawing = drawing_of(rows_of(faces, each(400.0, 1000.0)), [])
  drawing.each_contact(faces.flat_map(face => face.points(230)), Motion.identity(), contact => {
    expect contact.deviation().abs() < 1e-6
  })
}

type BendDegrees = Int where 30 <= it <= 120
type BendRadius = Int where 1000 <= it <= 3000
type Step = Int where 500 <= it <= 2000
type Tenths = Int where 0 <= it <= 9
type Height = Int where -490 <= it <= 500

// The bends have the same step as the flats, but never turn by more than 30 degrees in one.
fn grid_for(strip: Strip, step: Step, phase: Tenths) -> Grid {
  degrees = strip.bends[0]
  arc = degrees.to_radians() * (strip.radius + sheets.thickness)
  bend_steps = max(arc / F64(step), degrees / 30.0).ceil().to_int_clamped()
  Grid { step: F64(step), phase: F64(phase) / 10.0, bend_steps }
}

test "a point less than half the sheet deep is measured against its own side" (
  degrees: BendDegrees,
  radius: BendRadius,
  top: (Step, Tenths),
  under: (Step, Tenths),
  height: Height,
) {
  strip = Strip {
    legs: [4000.0, 4000.0, 4000.0],
    bends: [F64(degrees), F64(-degrees)],
    radius: F64(radius),
    width: 4000.0,
  }

  rows = strip.rows(:top, grid_for(strip, top.0, top.1))
    + named_under(strip.rows(:under, grid_for(strip, under.0, under.1)))
  drawing = drawing_of(rows, [])
  for side in Side.all {
    for row in strip.rows(side, Grid { step: 700.0, bend_steps: 13 }) {
      contact = drawing.contact(row.at + row.normal * F64(height))
      expect drawing.regions[contact.site.region].name.ends_with("_under") == (side is :under)
      if row.region != "bends" and contact.site.normal == row.normal {
        expect contact.height.is_near(F64(height), 2.0)
      }
    }
  }
}

test "a point less than half the sheet deep stays on its own side, by every search" {
  set_time_limit(120s)
  (sampling, side) = (each(Sampling.all), each(Side.all))
  scan = deep_scan(sampling, side)
  drawing = scan.drawing

  // The test is no use unless some points are drawn to the far side, by the path that it's for.
  misled = scan.points
    .map(point => drawing.kind(drawing.tree.nearest(point, 0)))
    .filter(kind => scan.far_regions.has(kind.region))
  expect misled.any(kind => {
    (kind.edge_reach > 0.0) == (sampling is :cut_edge)
      and (kind.clearance > 0.0) == (sampling is :fine)
  })

  var found = List<Contact>()
  for points in [scan.points, scan.shuffled().points] {
    found.append(drawing.contacts(points, Motion.identity()))
  }

  for point in scan.points { found.push(drawing.contact(point)) }
  :packed(packed) = Points.of(scan.points.map(point => point - scan.points[0]))
    else panic("they're whole and close")
  found.append(drawing.contacts(packed, Motion.shifting(scan.points[0])))

  // The guesses start on the far side.
  far_id = drawing.regions[scan.far_regions[0]].site_ids[0]
  var guesses = List.filled(scan.points.size.ceil_div(width), [far_id; width])
  drawing.each_packet_from(scan.points, Motion.identity(), edit guesses, contacts => {
    for k in 0..contacts.count { found.push(contacts.get(k)) }
  })

  expect found.size == 5 * scan.points.size
  for contact in found { expect not scan.far_regions.has(contact.site.region) }
}

test "a site that's barely around a bend, by less than the rounding, still leads on to the flat" {
  strip = Strip {
    legs: [4000.0, 4000.0, 4000.0],
    bends: [43.0, -43.0],
    radius: 1001.0,
    width: 4000.0,
  }

  rows = strip.rows(:top, grid_for(strip, 2000, 9)) + strip.rows(:under, grid_for(strip, 500, 0))
  expect drawing_of(rows, []).contact(vec3(9639.0, 2000.0, -4047.0)).site.normal.z == -1.0
}

test "a dent that's in line with the inside of a sharp fold isn't excused" {
  drawing = drawing_of(rows_of(sharp_fold(), each(400.0, 1000.0)), [])
  contact = drawing.contact(vec3(each(1190.0, 1210.0), 4000.0, 250.0))
  expect contact.site.region == 0 and contact.deviation() == -250.0
}

test "a point deeper than half the sheet is taken for the far side" {
  plate = Strip { legs: [6000.0], bends: [], width: 6000.0 }
  drawing = drawing_of(plate.rows(:top) + plate.rows(:under, Grid { phase: 0.5 }), [])
  (depth, deviation, facing) = each((499.0, -499.0, 1.0), (501.0, -499.0, -1.0))
  contact = drawing.contact(vec3(each(3000.0, 3500.0), 3200.0, -depth))
  expect contact.deviation() == deviation and contact.site.normal.z == facing
}

// Compares every site with every other.
fn Drawing.plain_edge_reaches(self) -> List<F64> {
  sites = List.filled_by(@kind_ids.size, id => @site(u32(id)))
  var reaches = List.filled(sites.size, 0.0)
  for id, site in sites {
    reach = min(@regions[site.region].reach, @regions[site.region].max_edge_reach())
    for other, across in sites {
      if (across.at - site.at).length_squared() > reach * reach or not is_sharp(site, across) {
        continue
      }

      reaches[id] = max(reaches[id], reach)
      reaches[other] = max(reaches[other], min(reach, @regions[across.region].max_edge_reach()))
    }
  }

  reaches
}

test "the sites by sharp edges are those that a plain search finds" {
  set_time_limit(120s)
  strip = Strip { legs: [9000.0, 4000.0], bends: [90.0], width: 9000.0 }
  rows = match each(0..4) {
    0 => rows_of(sharp_fold(), 700)
    1 => rows_of(block()[..1], 250) + rows_of(block()[1..], 1500)
    2 => strip.rows(:top, Grid { bend_steps: 2 }) + strip.rows(:under)
    else => strip.rows(:top, Grid { step: 500.0, bend_steps: 7 })
  }

  drawing = drawing_of(rows, [], each<F64?>(none, 0.0, 3000.0))
  reaches = drawing.plain_edge_reaches()
  expect List.filled_by(rows.size, id => drawing.kind(u32(id)).edge_reach) == reaches
  for id, row in rows {
    first = rows.find_where(other => other.at == row.at) else id
    expect drawing.is_by_edge(row.at) == (reaches[first] > 0.0)
  }
}

// A rectangle of a flat sheet's top, from `from` to `to` along x, and `across` along y. All are in
// mm.
fn top_rows(from: F64, to: F64, across: F64, step: F64) -> List<ReferenceRow> {
  rows_of(
    [
      Rectangle {
        region: "top",
        corner: mm(from, 0, 0),
        across: mm(to - from, 0, 0),
        up: mm(0, across, 0),
      },
    ],
    step,
  )
}

fn beneath(rows: [ReferenceRow], region: Text) -> List<ReferenceRow> {
  rows.map(row => ReferenceRow { ..row, at: row.at - mm(0, 0, 1), normal: -row.normal, region })
}

test "a region with too few sites to be in the sheet's sample is still found from the far side" {
  set_time_limit(120s)
  (rows, point, region) = match each(0, 1) {
    // The point is on the coarse end of an underside, and the top's sites are nearer.
    0 => (
      top_rows(0, 40, 20, 300)
        + beneath(top_rows(0, 34, 20, 300), "fine")
        + beneath(top_rows(34, 40, 20, 4000), "coarse"),
      mm(37, 8, -1),
      "coarse",
    )
    // The point is on top, over the only bit of underside that's drawn.
    else =>
      (top_rows(0, 300, 300, 2000) + beneath(top_rows(1, 3, 3, 1000), "pad"), mm(2, 2, 0), "top")
  }

  drawing = drawing_of(rows, [])
  contact = drawing.contact(point)
  expect drawing.regions[contact.site.region].name == region and contact.deviation() == 0.0
}

// They're in one packet, which looks for backs from its first point.
test "a point finds its back, though the one before it is far from any" {
  drawing = drawing_of(top_rows(0, 20, 4, 500) + beneath(top_rows(16, 20, 4, 2000), "under"), [])
  contacts = drawing.contacts([mm(1, 1, -0.4), mm(18, 2, -0.9)], Motion.identity())
  expect contacts.map(contact => contact.height) == [-400.0, -100.0]
}

// The channel's walls face away from each other, so they seem to be the sides of a thick sheet.
test "a point stays on its own side where the sheet is much thinner than it mostly seems" {
  channel = Strip { legs: [20_000.0, 20_000.0, 20_000.0], bends: [90.0, 90.0], width: 20_000.0 }
  drawing = drawing_of(
    channel.rows(:top, Grid { step: 2000.0 }) + beneath(top_rows(2, 4, 2, 2000), "pad"),
    [],
  )
  contact = drawing.contact(mm(3, 1, 0))
  expect drawing.regions[contact.site.region].name == "base" and contact.deviation() == 0.0
}

test "a point between the lines of sites on a tight bend is on the surface" {
  strip = Strip { legs: [6000.0, 6000.0], bends: [90.0], width: 8000.0 }
  drawing = drawing_of(strip.rows(:under, Grid { step: 2000.0, bend_steps: 8 }), [])
  contact = drawing.contact(vec3(6707.0, 3000.0, -1293.0))
  expect contact.deviation().abs() < 1.0 and contact.is_on_surface()
}

type BendSteps = Int where 4 <= it <= 30

test "all of a perfect strip is on the surface, however finely its bend is drawn" (
  degrees: BendDegrees,
  radius: BendRadius,
  step: Step,
  phase: Tenths,
  bend_steps: BendSteps,
  side: Side,
) {
  strip = Strip {
    legs: [4000.0, 4000.0],
    bends: [F64(degrees)],
    radius: F64(radius),
    width: 6000.0,
  }

  grid = Grid { step: F64(step), phase: F64(phase) / 20.0, bend_steps }
  points = strip.rows(side, Grid { step: 700.0, bend_steps: 13 }).map(row => row.at)
  drawing_of(strip.rows(side, grid), [])
    .each_contact(points, Motion.identity(), contact => { expect contact.is_on_surface() })
}

test "the cut edges of a channel aren't taken for the lines of one surface" {
  strip = Strip { legs: [9000.0, 9000.0, 9000.0], bends: [90.0, each(90.0, -90.0)], width: 6000.0 }
  expect drawing_of(strip.solid(), []).regions.all(region => region.spacing <= 1001.0)
}

test "lines that are 30 degrees apart around a wide bend are one surface" {
  strip = Strip { legs: [4000.0, 4000.0], bends: [120.0], radius: 2480.0, width: 6000.0 }
  drawing = drawing_of(strip.rows(:top, Grid { step: 500.0, phase: 0.05 }), [])
  for row in strip.rows(:top, Grid { step: 700.0, bend_steps: 13 }) {
    expect drawing.contact(row.at).is_on_surface()
  }
}

test "a point beside a cut edge isn't measured against a site that doesn't reach it" {
  strip = Strip { legs: [9000.0, 7000.0], bends: [90.0], radius: 2991.0, width: 7000.0 }
  grid = Grid { step: 2000.0 }
  rows = strip.rows(:top, grid)
    + strip.rows(:under, Grid { ..grid, phase: 0.3 })
    + strip.cut_edges([250.0, 750.0], Grid { ..grid, phase: 0.5 })
  expect drawing_of(rows, []).contact(vec3(8991.0, 6991.0, -1001.0)).deviation().abs() < 50.0
}

test "a point near a corner finds the top, though its nearest site is underneath" {
  plate = Strip { legs: [9000.0], bends: [], width: 8400.0 }
  grid = Grid { step: 3000.0, phase: 0.5 }
  rows = plate.rows(:top, grid)
    + plate.rows(:under, Grid { ..grid, phase: 0.25 })
    + plate.cut_edges([250.0], grid)
  expect drawing_of(rows, []).contact(vec3(620.0, 600.0, 0.0)).deviation() == 0.0
}

test "every point of a perfect solid is measured against a face that it lies on" (seed: u32) {
  set_time_limit(120s)
  var rng = random.new(seed)
  strip = Strip {
    legs: [6000.0 + 3000.0 * rng.float(), 6000.0],
    bends: [[45.0, 90.0, -90.0][rng.below(3)]],
    radius: 1000.0 + 2000.0 * rng.float(),
    width: 6000.0 + 3000.0 * rng.float(),
  }

  grid = Grid { step: 1000.0 + 2000.0 * rng.float(), bend_steps: 6 }
  sides = Side.all.map(side => strip.rows(side, Grid { ..grid, phase: rng.float() / 2.0 }))
  edges = strip.cut_edges([250.0, 750.0][..1 + rng.below(2)], Grid { ..grid, phase: 0.5 })
  drawing = drawing_of(sides.flatten() + edges, [])

  // By the bend, a point is as much as `height` off the plane of the nearest site on its own side.
  fine = Grid { step: 700.0, phase: rng.float() }
  var scanned = strip.cut_edges([1000.0 * rng.float()], fine), height = 0.0
  for side in Side.all {
    for row in strip.rows(side, fine) {
      own = sides[Int(side)].min_by(site => (site.at - row.at).length()) else panic("it has sites")
      height = max(height, (row.at - own.at).dot(own.normal).abs())
      scanned.push(row)
    }
  }

  for row in scanned {
    expect drawing.contact(row.at).deviation().abs() <= height + 2.0 * rounding
  }
}

type Fineness = Int where 2 <= it <= 10

test "a fine ring joins the coarse plate around it, and keeps its hole" (
  fineness: Fineness,
  offset: (Tenths, Tenths),
) {
  set_time_limit(120s)
  center = mm(7.0 + F64(offset.0) / 5.0, 7.0 + F64(offset.1) / 5.0, 0)
  step = 2000.0 / F64(fineness)
  square = Rectangle {
    region: "ring",
    corner: center - mm(4, 4, 0),
    across: mm(8, 0, 0),
    up: mm(0, 8, 0),
  }

  ring = rows_of([square], step).filter(row => 2.5 * step < (row.at - center).length() < 4000.0)
  plate = top_rows(0, 16, 16, 2000).filter(row => (row.at - center).length() >= 4000.0)
  drawing = drawing_of(ring + plate, [])

  expect not drawing.contact(center).is_on_surface()
  metal =
    top_rows(0, 16, 16, 400).map(row => row.at).filter(at => (at - center).length() > 2.5 * step)
  drawing.each_contact(metal, Motion.identity(), contact => { expect contact.is_on_surface() })
}
