// Shapes for the other tests.
import vectors { vec3 }
import ./input { ReferenceRow }
import ./units { Tolerance, Vector }

// A rectangle that faces along `across.cross(up)`.
pub data Face {
  region: Text,
  corner: Vector,
  across: Vector,
  up: Vector,
  tolerance: Tolerance = 100,
}

pub fn Face.normal(self) -> Vector { @across.cross(@up).normalize_or_zero() }

// One point in the middle of each cell of a grid.
pub fn Face.points(self, step: F64) -> List<Vector> {
  columns = (@across.length() / step).ceil().to_int_clamped()
  rows = (@up.length() / step).ceil().to_int_clamped()
  List.filled_by(columns * rows, i => {
    @corner
      + @across * ((F64(i % columns) + 0.5) / F64(columns))
      + @up * ((F64(i / columns) + 0.5) / F64(rows))
  })
}

pub fn rows_of(faces: [Face], step: F64) -> List<ReferenceRow> {
  faces.flat_map(face => face.points(step).map(at => {
    ReferenceRow { at, normal: face.normal(), region: face.region, tolerance: face.tolerance }
  }))
}

pub fn mm(x: F64, y: F64, z: F64) -> Vector { vec3(x, y, z) * 1000.0 }

// 40 by 30 mm, and facing up.
pub fn base() -> Face {
  Face {
    region: "base",
    corner: mm(0, 0, 0),
    across: mm(40, 0, 0),
    up: mm(0, 30, 0),
    tolerance: 50,
  }
}
