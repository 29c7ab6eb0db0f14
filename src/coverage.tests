import random
import vectors { vec3 }
import ./order
import ./shapes {
  Rectangle, any_rows, drawing_of, inspect_any_order, mm, placement, points_around, rows_of,
}

// The base is 10 by 8 mm. The wall and the side hold the part still, and the flange is 6 by 8 mm.
fn small_bracket() -> List<Rectangle> {
  [
    Rectangle { region: "base", corner: mm(0, 0, 0), across: mm(10, 0, 0), up: mm(0, 8, 0) },
    Rectangle { region: "wall", corner: mm(-3, 0, 3), across: mm(0, 8, 0), up: mm(0, 0, 4) },
    Rectangle { region: "side", corner: mm(0, -3, 3), across: mm(0, 0, 3), up: mm(6, 0, 0) },
    Rectangle { region: "flange", corner: mm(-12, 0, 10), across: mm(6, 0, 0), up: mm(0, 8, 0) },
  ]
}

fn sites() -> List<Vector> { rows_of(small_bracket(), 1000).map(row => row.at) }

// The scan is given as it lies once it's aligned.
fn checked(aligned: [Vector], limits: [Limit?]) -> Inspection {
  drawing = drawing_of(rows_of(small_bracket(), 1000), ["base", "wall", "side"])
  scan = aligned.map(at => placement(vec3(1.0, 2.0, -7.0), mm(4, -3, 2)).apply(at))
  var inspection = inspect_any_order(drawing, scan, 10)
  inspection.check_gaps(drawing, order.in_spatial_order(scan), limits)
  inspection
}

fn everywhere(limit: Limit) -> List<Limit?> { List.filled(4, some(limit)) }

fn Inspection.widths(self) -> List<F64?> { @gaps.map(gaps => gaps?.widest.width) }

test "a short flange is incomplete if its gap is over its limit" {
  (limit, expected) = each((2000, Verdict.passed), (1999, Verdict.incomplete))
  inspection = checked(sites().filter(at => at.x > -10_000.0), everywhere(limit))
  expect inspection.widths() == [0.0, 0.0, 0.0, 2000.0]
  expect inspection.gaps[3]?.widest.at == mm(-11.5, 0.5, 10)
  expect inspection.verdicts.regions == [:passed, :passed, :passed, expected]
  expect inspection.verdicts.whole_part == expected
}

test "a region with no limit isn't checked" {
  inspection = checked(sites().filter(at => at.x > -10_000.0), [0, 0, none, none])
  expect inspection.widths() == [0.0, 0.0, none, none]
  expect inspection.verdicts.whole_part == :passed
}

test "an incomplete mounting surface still aligns the part" {
  inspection = checked(sites().filter(at => at.x < 8000.0), everywhere(0))
  expect inspection.verdicts.regions == [:incomplete, :passed, :passed, :passed]
}

test "a sprung flange isn't missing metal" {
  sprung = mm(0, 0, each(-1.5, 3.0))
  inspection =
    checked(sites().map(at => if at.z > 9000.0 { at + sprung } else { at }), everywhere(0))
  expect inspection.widths() == [0.0, 0.0, 0.0, 0.0]
  expect inspection.verdicts.regions == [:passed, :passed, :passed, :failed]
}

test "a stray never hides missing metal, even if there are too many to leave out" {
  set_time_limit(120s)
  above_end = List.filled_by(each(1, 5, 7), k => mm(-11.5, 0.5 + F64(k), 16.0 * 2.0.powi(k)))
  inspection = checked(sites().filter(at => at.x > -10_000.0) + above_end, everywhere(500))
  expect inspection.gaps[3]?.widest.at == mm(-11.5, 0.5, 10)
  expect inspection.widths()[3] == 2000.0
}

test "gaps aren't checked unless the scan is aligned" {
  inspection = checked(sites().filter(at => at.y > 0.0), everywhere(0))
  expect inspection.verdicts.whole_part == :unaligned and inspection.gaps.is_empty()
}

test "with no marks at all, every site is bare" {
  drawing = drawing_of(rows_of(small_bracket(), 1000), [])
  no_marks = Marks.of_scan(drawing, [], List<Vector>(), Motion.identity(), [])
  expect Gaps.of(
    drawing,
    drawing.thicknesses(),
    drawing.regions[0],
    no_marks,
    units.max_coordinate,
  ).has_bare
}

test "each region's widest gap and bare sites are those of a plain search" (seed: u32) {
  set_time_limit(120s)
  var rng = random.new(seed)
  rows = any_rows(edit rng)
  drawing = drawing_of(rows, [])
  scan = points_around(rows.map(row => row.at), edit rng) + [rows[0].at]
  thicknesses = drawing.thicknesses()
  marks = Marks.of_scan(drawing, thicknesses, scan, Motion.identity(), [])
  each_mark = scan.filter_map(point => {
    Marks.of_scan(drawing, thicknesses, [point], Motion.identity(), []).nearest(point)
  })

  widths = rows.map(row => {
    (each_mark.map(mark => mark.distance(row.at)).min() else F64.infinity()).round()
  })

  limit = rng.below(4000)
  for region in drawing.regions {
    found = Gaps.of(drawing, thicknesses, region, marks, limit)
    bare_count = region.site_ids.count(id => widths[id] > F64(limit))
    expect found.widest.site_id == region.site_ids.max_by(id => (widths[id], -Int(id)))
    expect found.widest.width == widths[found.widest.site_id]
    expect found.has_bare == (bare_count > 0)
    expect found.patches.sum(patch => patch.point_count) == bare_count
  }
}
