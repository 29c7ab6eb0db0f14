import random
import ./reference { ReferenceRow }
import ./shapes { Rectangle, any_vector, drawing_of, mm, placement, rows_of }
import ./sheets { Grid, Strip }

// A level plate from `left` to `right`, whose top is at `height`. All are in mm.
fn top(left: F64, right: F64, height: F64) -> Rectangle {
  Rectangle {
    region: "top",
    corner: mm(left, 0, height),
    across: mm(right - left, 0, 0),
    up: mm(0, 4, 0),
  }
}

fn under(left: F64, right: F64, height: F64) -> Rectangle {
  face = top(left, right, height)
  Rectangle { ..face, region: "under", across: face.up, up: face.across }
}

// The different thicknesses on each face, to the nearest micrometer.
fn thicknesses_of(faces: [Rectangle]) -> List<List<Int>> {
  var rest = drawing_of(rows_of(faces, 1000), []).thicknesses().map(each => each.depth)
  faces.map(face => {
    later = rest.split_off(face.points(1000).size)
    Set.of(replace(edit rest, later).map(depth => depth.round().to_int_clamped())).keys()
  })
}

test "faces that are back to back and up to 10000 apart are the sides of a sheet" {
  (apart, expected) = each((0.1, 100), (3.0, 3000), (10.0, 10_000), (10.001, 0), (-3.0, 0))
  expect thicknesses_of([top(0, 8, 0), under(0, 8, -apart)]) == [[expected], [expected]]
}

test "a face has no thickness where its far side isn't drawn" {
  expect thicknesses_of([top(0, 8, 0), under(0, 8, -1), top(12, 20, 0)]) == [[1000], [1000], [0]]
}

test "a face that's drawn alone doesn't borrow the far side of a sheet behind it" {
  expect thicknesses_of([top(0, 8, 0), under(0, 8, -1), top(0, 8, 5)]) == [[1000], [1000], [0]]
}

test "each layer of a hem has its own thickness" {
  space = each(0.0, 0.2, 3.0)
  hem = [top(0, 8, 0), under(0, 8, -1), top(0, 8, 1.0 + space), under(0, 8, space)]
  expect thicknesses_of(hem) == [[1000], [1000], [1000], [1000]]
}

test "each side of a step in the thickness has its own, right up to the step" {
  expect thicknesses_of([top(0, 8, 0), under(0, 8, -1), top(8, 16, 0), under(8, 16, -4)])
    == [[1000], [1000], [4000], [4000]]
}

test "the outside of a sharp fold is as thick as the sheet" {
  outside = Rectangle { region: "wall", corner: mm(8, 0, -9), across: mm(0, 4, 0), up: mm(0, 0, 9) }
  inside = Rectangle { region: "wall", corner: mm(4, 0, -9), across: mm(0, 0, 5), up: mm(0, 4, 0) }
  expect thicknesses_of([top(-8, 8, 0), under(-8, 4, -4), outside, inside])
    == [[4000], [4000], [4000], [4000]]
}

test "a solid strip is as thick on its bends and cut edges, however narrow it is" (seed: u32) {
  set_time_limit(120s)
  var rng = random.new(seed)
  strip = Strip {
    legs: [5000.0, 3000.0, 3000.0],
    bends: [90.0, [90.0, -90.0, 45.0][rng.below(3)]],
    radius: 500.0 + 3000.0 * rng.float(),
    width: [3000.0, 6000.0, 11_000.0][rng.below(3)],
  }

  grid = Grid { bend_steps: 3 + rng.below(4) }
  rows = strip.rows(:top, grid)
    + strip.rows(:under, Grid { ..grid, phase: rng.float() })
    + strip.cut_edges([500.0], Grid { ..grid, phase: 0.5 })
  turn = placement(any_vector(edit rng) * 90.0, mm(0, 0, 0))
  turned = rows.map(row => ReferenceRow {
    ..row,
    at: turn.apply(row.at).map(part => part.round()),
    normal: turn.apply(row.normal),
  })

  // It's only approximate where one side's flat is opposite the other's bend.
  depths = drawing_of(turned, []).thicknesses().map(each => each.depth)
  expect depths.all(depth => depth.is_near(sheets.thickness, 100.0))
  expect depths.count(depth => depth.is_near(sheets.thickness, 2.0)) > depths.size * 3 / 4
}

test "a channel whose walls are just over 10000 apart has no thickness, even by its bends" (
  seed: u32,
) {
  set_time_limit(120s)
  var rng = random.new(seed)
  radius = 500.0 + 3500.0 * rng.float()
  web = 10_010.0 - 2.0 * (radius + sheets.thickness)
  channel = Strip { legs: [5000.0, web, 5000.0], bends: [90.0, 90.0], radius, width: 4000.0 }
  grid = Grid {
    step: 700.0 + 1500.0 * rng.float(),
    phase: rng.float(),
    bend_steps: 2 + rng.below(9),
  }

  expect drawing_of(channel.rows(:top, grid), []).thicknesses().all(each => each.depth == 0.0)
}
