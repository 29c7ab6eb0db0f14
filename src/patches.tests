import random
import ./reference { ReferenceRow }
import ./shapes { Rectangle, any_vector, drawing_of, mm, placement, rows_of }

// A strip of 20 by 2 sites, and then its underside.
fn strip(thickness: F64) -> List<ReferenceRow> {
  top = Rectangle { region: "strip", corner: mm(0, 0, 0), across: mm(20, 0, 0), up: mm(0, 2, 0) }
  rows = rows_of([top], 1000)
  copy rows
    + rows.map(row => ReferenceRow { ..row, at: row.at - mm(0, 0, thickness), normal: -row.normal })
}

// Takes each bare site's number and its gap. Gives each patch's size and its widest site.
fn summary(rows: [ReferenceRow], bare: [(u32, F64)]) -> List<(Size, u32)> {
  drawing = drawing_of(rows, [])
  all = bare.map(((site_id, width)) => Gap { width, site_id, at: rows[site_id].at })
  group(drawing, drawing.thicknesses(), drawing.regions[0], all)
    .map(patch => (patch.point_count, patch.widest.site_id))
}

test "the widest patch comes first, and of equal gaps, the site that's first in the drawing" {
  bare = [(u32(18), 700.0), (u32(19), 700.0), (u32(9), 700.0), (u32(0), 600.0), (u32(21), 900.0)]
  expect summary(strip(1.0), bare) == [(2, 21), (1, 9), (2, 18)]
  expect summary(strip(1.0), bare.reversed()) == [(2, 21), (1, 9), (2, 18)]
}

test "a patch's two sides are one, however thick the sheet is and however it lies" (seed: u32) {
  var rng = random.new(seed)
  turn = placement(any_vector(edit rng) * 90.0, mm(0, 0, 0))
  rows = strip(0.5 + 9.4 * rng.float())
    .map(row => ReferenceRow { ..row, at: turn.apply(row.at), normal: turn.apply(row.normal) })
  bare = [(u32(2), 900.0), (u32(17), 800.0), (u32(43), 700.0), (u32(57), 800.0)]
  expect summary(rows, bare) == [(2, 2), (2, 17)]
}

test "faces that are too far apart to be a sheet have their own patches" {
  expect summary(strip(10.5), [(u32(2), 900.0), (u32(42), 900.0)]) == [(1, 2), (1, 42)]
}
