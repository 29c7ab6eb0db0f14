import vectors { vec3 }
import ./shapes { reference_of, rows_in }

fn row(spec: (u8, i8, Bool)) -> ReferenceRow {
  ReferenceRow {
    at: vec3(F64(spec.0), 0.0, 0.0),
    normal: vec3(F64(spec.1 % 4), 0.0, 1.0),
    region: "r{spec.0 % 3}",
    tolerance: if spec.2 { 1 } else { 2 },
  }
}

test "rows come back as they went in" (first: [(u8, i8, Bool)], more: [(u8, i8, Bool)]) {
  var reference = reference_of(first.map(row))
  reference.append(reference_of(more.map(row)))
  expect rows_in(reference) == first.map(row) + more.map(row)
}

test "kinds of row that share a hash aren't mixed up" {
  rows = List.filled_by(10_000, k => ReferenceRow {
    ..row((0, 0, true)),
    normal: vec3(F64(k % 5000), 0.0, 1.0),
  })

  expect rows_in(reference_of(rows)) == rows
}

test "a flat face is stored once" {
  expect reference_of(List.filled(100, row((0, 0, true)))).kinds.all.size == 1
}
