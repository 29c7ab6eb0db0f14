// The scanned points. They take half the room if every coordinate is exactly an F32, as whole
// micrometers are within 16 m of 0.
import vectors { Vec3 }
import ./order
import ./units { Vector }

pub type Scan = narrow(List<Vec3<F32>>) | wide(List<Vector>)

pub fn Scan.of(take points: List<Vector>) -> Scan {
  narrow = points.map(point => point.to_f32())
  var is_exact = true
  for k, point in points { is_exact = is_exact & (narrow[k].to_f64() == point) }
  if is_exact { :narrow(narrow) } else { :wide(points) }
}

pub fn Scan.widened(take self) -> List<Vector> {
  match take self {
    :narrow(points) => points.map(point => point.to_f64())
    :wide(points) => points
  }
}

// `parts` is about how many as large as this will be added in all.
pub fn Scan.append(edit self, take more: Scan, parts: Size) {
  if edit self is :narrow(points) and more is :narrow(added) {
    if points.is_empty() { points.reserve(added.size * parts) }
    points.extend(added)
    return
  }

  var points = replace(edit self, :wide([])).widened()
  added = more.widened()
  if points.is_empty() { points.reserve(added.size * parts) }
  points.extend(added)
  self = :wide(points)
}

pub fn Scan.in_spatial_order(take self) -> Scan {
  match take self {
    :narrow(points) => :narrow(order.in_spatial_order(points))
    :wide(points) => :wide(order.in_spatial_order(points))
  }
}
