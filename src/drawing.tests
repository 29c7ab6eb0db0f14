import random
import vectors { vec3 }
import ./shapes { Face, base, mm, rows_of }

fn Drawing.contact(self, point: Vector) -> Contact {
  var found: Contact? = none
  @each_contact([point], Motion.identity(), contact => { found = contact })
  found else panic("each point has a contact")
}

test "a point between sites deviates only by its height" {
  drawing = Drawing.new(rows_of([base()], 1000), [])
  height = each(-70.0, 0.0, 12.5)
  contact = drawing.contact(vec3(7000.0, 9100.0, height))
  expect contact.is_on_surface() and contact.deviation() == height
}

test "a point beyond the edge deviates by its distance from the last disk" {
  drawing = Drawing.new(rows_of([base()], 1000), [])
  (height, expected) = each((0.0, 3000.0), (4000.0, 5000.0), (-4000.0, -5000.0))
  contact = drawing.contact(vec3(44_500.0, 500.0, height))
  expect not contact.is_on_surface() and contact.deviation().is_near(expected, 1e-6)
}

test "each region has its own spacing, whatever lies behind it or is repeated" {
  underside = Face {
    region: "under",
    corner: mm(0, 0, -0.5),
    across: mm(0, 30, 0),
    up: mm(40, 0, 0),
  }

  rows = rows_of([base(), base()], 1000) + rows_of([underside], 2000)
  spacings = Drawing.new(rows, []).regions.map(region => region.spacing.round())
  expect spacings == [1000.0, 2000.0]
  expect Drawing.new(rows, [], 300.0).regions.all(region => region.spacing == 300.0)
}

test "sites that are scattered at random leave no gaps" {
  var rng = random.new(each(0..3))
  rows = rows_of([base()], 1000).map(row => {
    ReferenceRow { ..row, at: mm(40.0 * rng.float(), 30.0 * rng.float(), 0) }
  })

  Drawing.new(rows, []).each_contact(base().points(700), Motion.identity(), contact => {
    expect contact.is_on_surface()
  })
}

test "a drawing of one point measures the distance to it" {
  drawing = Drawing.new(rows_of([base()], 1e6), [])
  expect drawing.contact(mm(20, 15, 1)).deviation() == 1000.0
  expect drawing.contact(mm(21, 15, 0)).deviation() == 1000.0
}

test "a drawing that contradicts itself or the command is refused" {
  expect Drawing.new([], []) fails :empty
  expect Drawing.new(rows_of([base()], 9000), ["bass"]) fails :unknown_mount("bass")
  expect Drawing.new(
    rows_of([base(), Face { ..base(), tolerance: 51 }], 9000),
    [],
  ) fails :two_tolerances("base")
}
