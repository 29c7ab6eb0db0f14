import random
import ./order
import ./shapes { any_rows, any_vector, base, drawing_of, mm, points_around, rows_of }
import ./sheets { Grid, Side, Strip }

fn marks_of(drawing: Drawing, scan: [Vector], strays: [Vector] = []) -> Marks {
  Marks.of_scan(drawing, drawing.thicknesses(), scan, Motion.identity(), strays)
}

fn Marks.list(self) -> List<Mark> { @leaves.flatten() }

test "a mark is as near as the nearest place along it" {
  (point, expected) =
    each((mm(0, 3, 4), 5000.0), (mm(3, 4, -1), 5000.0), (mm(4, 0, -5), 5000.0), (mm(0, 0, -1), 0.0))
  expect Mark { spot: mm(0, 0, 0), inward: mm(0, 0, -2) }.distance(point) == expected
}

test "a point marks the spot under it, however far out of tolerance it is" {
  marks = marks_of(drawing_of(rows_of([base()], 1000), []), [mm(7, 9, each(-3.0, 0.0, 8.0))])
  expect marks.list() == [Mark { spot: mm(7, 9, 0), inward: mm(0, 0, 0) }]
}

test "a stray marks nothing, and nor does a point with no surface under it" {
  stray = mm(7, 9, 8)
  marks = marks_of(drawing_of(rows_of([base()], 1000), []), [stray, mm(43, 9, 0)], [stray])
  expect marks.nearest(stray) is none
}

test "a scan of no points has no marks" {
  expect marks_of(drawing_of(rows_of([base()], 1000), []), []).nearest(mm(0, 0, 0)) is none
}

test "each mark on a bent sheet ends on the far side, straight across from its spot" {
  (side, far) = each((Side.top, Side.under), (Side.under, Side.top))
  strip = Strip { legs: [4000.0, 3000.0], bends: [90.0], radius: 2000.0, width: 3000.0 }
  grid = Grid { step: 700.0, bend_steps: 7 }
  spots = strip.rows(side, grid)
  drawing = drawing_of(strip.rows(:top) + strip.rows(:under), [])
  marks = marks_of(drawing, spots.map(row => row.at + row.normal * 150.0)).list()
  for k, across in strip.rows(far, grid) {
    expect (marks[k].spot - spots[k].at).length() < 3.0
    expect (marks[k].spot + marks[k].inward - across.at).length() < 10.0
  }
}

test "the nearest mark is as near as a plain search's" (seed: u32) {
  set_time_limit(120s)
  var rng = random.new(seed)
  rows = any_rows(edit rng)
  sites = rows.map(row => row.at)
  scan = points_around(sites, edit rng)
    + sites.filter(_ => rng.chance(0.5)).map(at => at + any_vector(edit rng) * 200.0)
  marks = marks_of(drawing_of(rows, []), order.in_spatial_order(scan))
  all = marks.list()
  for point in points_around(sites, edit rng) {
    plain = all.map(mark => mark.distance(point)).min() else panic("some points are on the surface")
    expect marks.nearest(point) is some(mark) and mark.distance(point).is_near(plain, 1e-6)
  }
}

fn solid_plate() -> Drawing {
  drawing_of(Strip { legs: [6000.0], bends: [], width: 4000.0 }.solid(Grid { phase: 0.5 }), [])
}

test "a mark on a cut edge is as deep as the sheet is thick, and doesn't cross a narrow part" {
  expect marks_of(solid_plate(), [mm(2, 0, -0.4)]).list()
    == [Mark { spot: mm(2, 0, -0.4), inward: mm(0, 1, 0) }]
}

test "a good point at the very edge of the top marks across the sheet" {
  expect marks_of(solid_plate(), [mm(2, 0, each(-0.05, 0.0, 0.05))]).list()
    == [Mark { spot: mm(2, 0, 0), inward: mm(0, 0, -1) }]
}

test "a point of a sprung face marks across the sheet, though it's closer to the cut edge" {
  expect marks_of(solid_plate(), [mm(2, 0.3, -0.4)]).list()
    == [Mark { spot: mm(2, 0.3, 0), inward: mm(0, 0, -1) }]
}
