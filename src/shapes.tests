// Shapes for the other tests.
import random
import vectors { vec3 }
import extra/space { Quat }
import ./drawing { Drawing }
import ./inspection { Inspection }
import ./motion { Motion }
import ./order
import ./points { Points }
import ./reference { Reference, ReferenceRow }
import ./sheets { Grid, Strip }
import ./tally { Reading, Tally }
import ./units { Tolerance, Vector }

// It faces along `across.cross(up)`.
pub data Rectangle {
  region: Text,
  corner: Vector,
  across: Vector,
  up: Vector,
  tolerance: Tolerance = 100,
}

pub fn Rectangle.normal(self) -> Vector { @across.cross(@up).normalize_or_zero() }

// One point in the middle of each cell of a grid.
pub fn Rectangle.points(self, step: F64) -> List<Vector> {
  columns = (@across.length() / step).ceil().to_int_clamped()
  rows = (@up.length() / step).ceil().to_int_clamped()
  List.filled_by(columns * rows, i => {
    @corner
      + @across * ((F64(i % columns) + 0.5) / F64(columns))
      + @up * ((F64(i / columns) + 0.5) / F64(rows))
  })
}

pub fn rows_of(faces: [Rectangle], step: F64) -> List<ReferenceRow> {
  faces.flat_map(face => face.points(step).map(at => {
    ReferenceRow { at, normal: face.normal(), region: face.region, tolerance: face.tolerance }
  }))
}

pub fn reference_of(rows: [ReferenceRow]) -> Reference {
  var reference = Reference {}
  for row in rows { reference.add(row) }
  reference
}

pub fn rows_in(reference: Reference) -> List<ReferenceRow> {
  List.filled_by(reference.points.size(), id => {
    kind = reference.kinds.all[reference.kind_ids[id]]
    label = reference.kinds.labels[kind.label]
    ReferenceRow {
      at: reference.points.get(id),
      normal: kind.normal,
      region: label.region,
      tolerance: label.tolerance,
    }
  })
}

pub fn drawing_of(rows: [ReferenceRow], mounts: [Text], spacing: F64? = none) -> Drawing {
  Drawing.new(reference_of(rows), mounts, spacing)
}

pub fn inspect_any_order(drawing: Drawing, scan: [Vector], min_points: Int) -> Inspection {
  inspection.inspect(drawing, order.in_spatial_order(copy scan), Points.of(scan), min_points)
}

pub fn mm(x: F64, y: F64, z: F64) -> Vector { vec3(x, y, z) * 1000.0 }

// 40 by 30 mm, and facing up.
pub fn base() -> Rectangle {
  Rectangle {
    region: "base",
    corner: mm(0, 0, 0),
    across: mm(40, 0, 0),
    up: mm(0, 30, 0),
    tolerance: 50,
  }
}

// A base with two walls and a flange. There are gaps between the faces, where the bends would be.
pub fn bracket() -> List<Rectangle> {
  [
    base(),
    Rectangle { region: "wall", corner: mm(-3, 0, 3), across: mm(0, 30, 0), up: mm(0, 0, 20) },
    Rectangle { region: "side", corner: mm(0, -3, 3), across: mm(0, 0, 10), up: mm(25, 0, 0) },
    Rectangle {
      region: "flange",
      corner: mm(-22, 0, 26),
      across: mm(16, 0, 0),
      up: mm(0, 30, 0),
      tolerance: 200,
    },
  ]
}

// Turns about the origin by a vector of degrees, and then shifts.
pub fn placement(degrees: Vector, shift: Vector) -> Motion {
  Motion.carrying(
    Quat.from_rotation_vector(degrees.map(part => part.to_radians())),
    mm(0, 0, 0),
    shift,
  )
}

// The points don't line up with those of a drawing whose step is 1000.
pub fn scan_of(faces: [Rectangle], placed: Motion) -> List<Vector> {
  faces.flat_map(face => face.points(1370).map(point => placed.apply(point)))
}

// A block on a ledge, with sharp edges both inside and outside.
pub fn block() -> List<Rectangle> {
  [
    Rectangle { region: "top", corner: mm(0, 0, 5), across: mm(7.1, 0, 0), up: mm(0, 8, 0) },
    Rectangle { region: "left", corner: mm(0, 0, 0), across: mm(0, 0, 5), up: mm(0, 8, 0) },
    Rectangle { region: "front", corner: mm(0, 0, 0), across: mm(7.1, 0, 0), up: mm(0, 0, 5) },
    Rectangle { region: "ledge", corner: mm(-4.2, 0, 0), across: mm(4.2, 0, 0), up: mm(0, 8, 0) },
  ]
}

// A small drawing, with sharp edges, one or both sides of a sheet, or just scattered sites.
pub fn any_rows(edit rng: random.Rng) -> List<ReferenceRow> {
  strip = Strip {
    legs: [5000.0, 3000.0, 2000.0],
    bends: [90.0, rng.normal() * 60.0],
    width: 4000.0,
  }

  grid = Grid { step: 700.0 + 1000.0 * rng.float(), phase: rng.float() }
  match rng.below(4) {
    0 => rows_of(block(), grid.step)
    1 => strip.rows(:top, grid)
    2 => strip.rows(:top, grid) + strip.rows(:under)
    else => strip.rows(:top, grid).map(row => ReferenceRow {
      ..row,
      at: row.at + any_vector(edit rng) * 300.0,
      normal: (row.normal + any_vector(edit rng) * 0.3).normalize() else row.normal,
    })
  }
}

pub fn any_vector(edit rng: random.Rng) -> Vector { vec3(rng.normal(), rng.normal(), rng.normal()) }

// Runs of points that are close together, each on, near or far from some site.
pub fn points_around(sites: [Vector], edit rng: random.Rng) -> List<Vector> {
  List
    .filled_by(5, _ => {
      center = sites[rng.below(sites.size)]
        + any_vector(edit rng) * [0.0, 300.0, 3000.0, 30_000.0][rng.below(4)]
      spread = [0.0, 20.0, 400.0, 3000.0][rng.below(4)]
      List.filled_by(1 + rng.below(40), _ => center + any_vector(edit rng) * spread)
    })
    .flatten()
}

// Adds them in runs, as several cores would.
pub fn tally_of(readings: [Reading]) -> Tally {
  var whole = Tally.new()
  for run in readings.chunks(4) {
    var part = Tally.new()
    for reading in run { part.add(reading) }
    whole.append(part)
  }

  whole
}
