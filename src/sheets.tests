// Bent sheet metal for the other tests, with a point on either side wherever they ask for one.
import vectors { vec3 }
import ./reference { ReferenceRow }
import ./units { Tolerance, Vector }

pub const thickness = 1000.0

// The top faces up at the origin.
pub table Side | sign: F64 {
  top          | 1.0
  under        | -1.0
}

// A strip that starts along x, and is `width` wide along y. Its `legs` are the lengths of the base,
// the wall and the flange. Each of its `bends` folds it down by that many degrees, or up if it's
// negative, and `radius` is their inner radius.
pub data Strip { legs: List<F64>, bends: List<F64>, radius: F64 = 1000.0, width: F64 }

// Points are at most `step` apart, and `phase` of a step in from the edges. A bend is divided into
// `bend_steps` parts.
pub data Grid { step: F64 = 1000.0, phase: F64 = 0.0, bend_steps: Int = 4 }

const leg_regions: List<(Text, Tolerance)> = [("base", 50), ("wall", 100), ("flange", 200)]

// Places from 0 to 1.
fn Grid.fractions(self, steps: Int) -> List<F64> {
  List.filled_by(steps + 1, k => (F64(k) + @phase) / F64(steps)).filter(each => each <= 1.0)
}

fn Grid.along(self, length: F64) -> List<F64> {
  @fractions((length / @step).ceil().to_int_clamped()).map(each => each * length)
}

// Which way the top faces once the strip has been folded down by this much.
fn top_normal(degrees: F64) -> Vector {
  vec3(degrees.to_radians().sin(), 0.0, degrees.to_radians().cos())
}

pub fn Strip.rows(self, side: Side, grid: Grid = Grid {}) -> List<ReferenceRow> {
  var rows = List<ReferenceRow>(), middle = vec3(0.0, 0.0, -thickness / 2.0), folded = 0.0
  for k, length in @legs {
    forward = top_normal(folded + 90.0)
    for distance in grid.along(length) {
      rows.append(@across(middle + forward * distance, folded, leg_regions[k], side, grid))
    }

    middle += forward * length
    bend = @bends.get(k) else break
    radius = (@radius + thickness / 2.0) * bend.sign()
    center = middle - top_normal(folded) * radius
    for fraction in grid.fractions(grid.bend_steps).filter(each => 0.0 < each < 1.0) {
      degrees = folded + bend * fraction
      rows.append(
        @across(center + top_normal(degrees) * radius, degrees, ("bends", 300), side, grid)
      )
    }

    folded += bend
    middle = center + top_normal(folded) * radius
  }

  rows
}

// A line of points across the width, on one side of the sheet's `middle`.
fn Strip.across(
  self,
  middle: Vector,
  folded: F64,
  region: (Text, Tolerance),
  side: Side,
  grid: Grid,
) -> List<ReferenceRow> {
  normal = top_normal(folded) * side.sign
  grid.along(@width).map(y => ReferenceRow {
    at: (middle + normal * (thickness / 2.0) + vec3(0.0, y, 0.0)).map(part => part.round()),
    normal,
    region: region.0,
    tolerance: region.1,
  })
}

// Makes each of these regions an underside of its own.
pub fn named_under(rows: [ReferenceRow]) -> List<ReferenceRow> {
  rows.map(row => ReferenceRow { ..row, region: "{row.region}_under" })
}

// The rows of the top, each followed by the one under it.
pub fn both_sides(top: [ReferenceRow], under: [ReferenceRow]) -> List<ReferenceRow> {
  List.filled_by(top.size * 2, k => if k % 2 == 0 { top[k / 2] } else { under[k / 2] })
}

// The cut edges all around the strip. Their points are in lines that are `depths` below the top.
pub fn Strip.cut_edges(self, depths: [F64], grid: Grid = Grid {}) -> List<ReferenceRow> {
  top = @rows(:top, grid)
  corners = @rows(:top)
  var rows = List<ReferenceRow>()
  for depth in depths {
    for row in top.filter(each => each.at.y == top[0].at.y) {
      rows.push(edge_below(row, depth, 0.0, vec3(0.0, -1.0, 0.0)))
      rows.push(edge_below(row, depth, @width, vec3(0.0, 1.0, 0.0)))
    }

    for y in grid.along(@width) {
      rows.push(edge_below(corners[0], depth, y, vec3(-1.0, 0.0, 0.0)))
      rows.push(edge_below(corners[corners.size - 1], depth, y, top_normal(@bends.sum() + 90.0)))
    }
  }

  rows
}

fn edge_below(top: ReferenceRow, depth: F64, y: F64, normal: Vector) -> ReferenceRow {
  at = (vec3(top.at.x, y, top.at.z) - top.normal * depth).map(part => part.round())
  ReferenceRow { at, normal, region: "edge", tolerance: 200 }
}

// Both sides and the cut edges, as a solid model gives them.
pub fn Strip.solid(self, grid: Grid = Grid {}) -> List<ReferenceRow> {
  @rows(:top, grid)
    + @rows(:under, grid)
    + @cut_edges([thickness / 2.0], Grid { ..grid, phase: 0.5 })
}
