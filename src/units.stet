// Positions and lengths. All are in micrometers.
import vectors

pub type Vector = vectors.Vec3<F64>

// No coordinate in a file may be further than this from 0. Up to here, the squared distance between
// two points with whole coordinates is under 2^53, so an F64 holds it exactly.
pub const max_coordinate = 25_000_000

// A deviation is judged just as it's printed, to a tenth of a micrometer.
pub type Length = Decimal(1)
pub type Tolerance = Length where it > 0

// A distance this small is far below what's printed, and far above the rounding of a float.
pub const negligible = 0.01

pub fn to_float(length: Length) -> F64 { F64(length.units) / 10.0 }
