// A convex solid that starts as a cube, and is cut down a plane at a time.
//
// Each face is a polygon of its own, which is cut by every other plane with a little to spare. So
// whatever the rounding, and however many planes meet in a point, the faces' corners enclose the
// whole solid.
import vectors { vec3 }
import ./units { Vector }

// Keeps the points whose dot product with `normal` is at most `offset`. `normal` has a length of 1.
pub data Plane { normal: Vector, offset: F64, tag: u32? = none }

// A face's corners end at `end`, and start where those of the one before end.
type Face { plane: Plane, end: Size }

pub type Polytope {
  pub readonly corners: List<Vector> = [],
  faces: List<Face> = [],
  radius: F64 = 0.0,  // No point of the cube is further than this from 0.
  spare: List<Vector> = [],
  outline: List<Vector> = [],
}

// Relative to the size of the cube, this is far above rounding.
const to_spare = 1e-12

// The cube must have 0 inside it.
pub fn Polytope.cube(center: Vector, half_side: F64) -> Polytope {
  var cube = Polytope { radius: 4.0 * half_side }
  for axis in [vec3(1.0, 0.0, 0.0), vec3(0.0, 1.0, 0.0), vec3(0.0, 0.0, 1.0)] {
    for normal in [axis, -axis] {
      cube.add_square(center + normal * half_side, normal, half_side)
      plane = Plane { normal, offset: normal.dot(center) + half_side }
      cube.faces.push(Face { plane, end: cube.corners.size })
    }
  }

  cube
}

fn Polytope.add_square(edit self, center: Vector, normal: Vector, half_side: F64) {
  aside = if normal.x.abs() < 0.6 { vec3(1.0, 0.0, 0.0) } else { vec3(0.0, 1.0, 0.0) }
  u = normal.cross(aside).normalize_or_zero() * half_side
  v = normal.cross(u)
  @corners.extend([center + u + v, center + u - v, center - u - v, center - u + v])
}

// The tags of the planes that still touch it.
pub fn Polytope.tags(self) -> List<u32> { @faces.filter_map(face => face.plane.tag) }

pub fn Polytope.cut(edit self, plane: Plane) {
  margin = to_spare * @radius
  swap(edit @corners, edit @spare)
  @corners.clear()
  var start = 0, kept = 0
  for n in 0..@faces.size {
    face = @faces[n]
    before = @corners.size
    clip(@spare[start..face.end], plane, margin, edit @corners)
    start = face.end
    if @corners.size == before { continue }
    @faces[kept] = Face { ..face, end: @corners.size }
    kept += 1
  }

  @faces.truncate(kept)

  // The new face is what the other planes leave of a square that's larger than the cube.
  before = @corners.size
  @add_square(plane.normal * plane.offset, plane.normal, @radius)
  @outline.clear()
  @outline.extend(@corners[before..])
  @corners.truncate(before)
  for face in reverse @faces {
    @spare.clear()
    clip(@outline, face.plane, margin, edit @spare)
    swap(edit @outline, edit @spare)
  }

  if @outline.is_empty() { return }
  @corners.extend(@outline)
  @faces.push(Face { plane, end: @corners.size })
}

// Adds the corners of the part of a polygon that the plane keeps.
inline fn clip(polygon: [Vector], plane: Plane, margin: F64, edit kept: List<Vector>) {
  var last = copy (polygon.last() else return)
  var last_excess = last.dot(plane.normal) - plane.offset - margin
  for corner in polygon {
    excess = corner.dot(plane.normal) - plane.offset - margin
    if (excess > 0.0) != (last_excess > 0.0) {
      kept.push(last + (corner - last) * (last_excess / (last_excess - excess)))
    }

    if excess <= 0.0 { kept.push(corner) }
    (last, last_excess) = (corner, excess)
  }
}
