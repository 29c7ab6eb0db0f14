import random
import vectors { vec3 }
import ./shapes { Face, base, block, mm, rows_of }

fn Drawing.contact(self, point: Vector) -> Contact {
  var found: Contact? = none
  @each_contact([point], Motion.identity(), contact => { found = contact })
  found else panic("each point has a contact")
}

test "a point between sites deviates only by its height" {
  drawing = Drawing.new(rows_of([base()], 1000), [])
  height = each(-70.0, 0.0, 12.5)
  contact = drawing.contact(vec3(7000.0, 9100.0, height))
  expect contact.is_on_surface() and contact.deviation() == height
}

test "a point beyond the edge deviates by its distance from the last disk" {
  drawing = Drawing.new(rows_of([base()], 1000), [])
  (height, expected) = each((0.0, 3000.0), (4000.0, 5000.0), (-4000.0, -5000.0))
  contact = drawing.contact(vec3(44_500.0, 500.0, height))
  expect not contact.is_on_surface() and contact.deviation().is_near(expected, 1e-6)
}

test "each region has its own spacing, whatever lies behind it or is repeated" {
  underside = Face {
    region: "under",
    corner: mm(0, 0, -0.5),
    across: mm(0, 30, 0),
    up: mm(40, 0, 0),
  }

  rows = rows_of([base(), base()], 1000) + rows_of([underside], 2000)
  spacings = Drawing.new(rows, []).regions.map(region => region.spacing.round())
  expect spacings == [1000.0, 2000.0]
  expect Drawing.new(rows, [], 300.0).regions.all(region => region.reach == 600.0)
}

test "sites that are scattered at random leave no gaps" {
  var rng = random.new(each(0..3))
  rows = rows_of([base()], 1000).map(row => {
    ReferenceRow { ..row, at: mm(40.0 * rng.float(), 30.0 * rng.float(), 0) }
  })

  Drawing.new(rows, []).each_contact(base().points(700), Motion.identity(), contact => {
    expect contact.is_on_surface()
  })
}

test "a drawing of one point measures the distance to it" {
  drawing = Drawing.new(rows_of([base()], 1e6), [])
  expect drawing.contact(mm(20, 15, 1)).deviation() == 1000.0
  expect drawing.contact(mm(21, 15, 0)).deviation() == 1000.0
}

test "a drawing that contradicts itself or the command is refused" {
  expect Drawing.new([], []) fails :empty
  expect Drawing.new(rows_of([base()], 9000), ["bass"]) fails :unknown_mount("bass")
  expect Drawing.new(
    rows_of([base(), Face { ..base(), tolerance: 51 }], 9000),
    [],
  ) fails :two_tolerances("base")
}

// Each face has its own step, so their sites don't line up along the edges.
fn block_drawing(steps: [F64; 4]) -> Drawing {
  Drawing.new(List.filled_by(4, k => rows_of([block()[k]], steps[k])).flatten(), [])
}

test "a perfect part has no deviation at its sharp edges and corners" {
  drawing = block_drawing(each([1000.0, 900.0, 700.0, 800.0], [200.0, 1000.0, 300.0, 1500.0]))
  for number, face in block() {
    drawing.each_contact(face.points(230), Motion.identity(), contact => {
      expect contact.site.region == number and contact.deviation().abs() < 1e-6
    })
  }
}

test "a burr or a dent beside a sharp edge isn't excused" {
  drawing = block_drawing([1000.0, 900.0, 700.0, 800.0])
  (x, height) = each((10.0, 300.0), (10.0, 1500.0), (400.0, -300.0))
  contact = drawing.contact(vec3(x, 4000.0, 5000.0 + height))
  expect contact.site.region == 0 and contact.deviation().is_near(height, 1e-6)
}

test "the inside of a bend doesn't disturb the outside of the sheet" {
  faces = [
    Face { region: "outer", corner: mm(0, 0, 0), across: mm(0, 8, 0), up: mm(9, 0, 0) },
    Face { region: "outer", corner: mm(0, 0, 0), across: mm(0, 0, 9), up: mm(0, 8, 0) },
    Face { region: "inner", corner: mm(1.2, 0, 1.2), across: mm(7.8, 0, 0), up: mm(0, 8, 0) },
    Face { region: "inner", corner: mm(1.2, 0, 1.2), across: mm(0, 8, 0), up: mm(0, 0, 7.8) },
  ]

  drawing = Drawing.new(rows_of(faces, each(400.0, 1000.0)), [])
  drawing.each_contact(faces.flat_map(face => face.points(230)), Motion.identity(), contact => {
    expect contact.deviation().abs() < 1e-6
  })
}
