// Points that are nearly half way through a sheet, for testing rule 8 wherever points are measured.
import random
import vectors { vec3 }
import ./drawing { Drawing }
import ./order
import ./reference { ReferenceRow }
import ./shapes { drawing_of, mm }
import ./sheets { Grid, Side, Strip, named_under }
import ./units { Vector }

// The points belong to one side. The other's regions are `far_regions`, and are the only mounts.
pub data DeepScan { drawing: Drawing, points: List<Vector>, far_regions: List<Size> }

// Each takes points to the back of the sheet by another path.
pub type Sampling =
  | coarse    // They're low, and one search finds a back near their whole packet.
  | fine      // The drawing has cells, and they're beyond their sites' clearance.
  | cut_edge  // Their sites are by a sharp edge, so they're taken one at a time.
  | unpacked  // The sites are too far from 0 to be packed.

// The points are `depth` into the sheet. The two sides' sites are out of line, so some of the
// points are nearest to a site on the far side.
pub fn deep_scan(sampling: Sampling, side: Side, depth: F64 = 490.0) -> DeepScan {
  step = if sampling is :fine { 300.0 } else { 1000.0 }
  strip = Strip { legs: [3.0 * step, 2.0 * step], bends: [90.0], width: 3.0 * step }
  origin = if sampling is :unpacked { mm(2000, 0, 0) } else { mm(0, 0, 0) }
  var rows =
    strip.rows(:top, Grid { step }) + named_under(strip.rows(:under, Grid { step, phase: 0.5 }))
  if sampling is :cut_edge { rows.append(cut_edge()) }
  for edit row in rows { row.at += origin }

  far_names = rows
    .map(row => row.region)
    .filter(name => name != "edge" and name.ends_with("_under") == (side is :top))
  plain = drawing_of(rows, far_names)
  points = strip.rows(side, Grid { step: step / 3.0, bend_steps: 7 }).map(row => {
    (origin + row.at - row.normal * depth).map(part => part.round())
  })

  DeepScan {
    far_regions: List
      .filled_by(plain.regions.size, r => Size(r))
      .filter(r => plain.regions[r].is_mounting),
    drawing: if sampling is :fine { plain.with_cells() } else { plain },
    points: order.in_spatial_order(points),
  }
}

// Along the base, and just clear of the points.
fn cut_edge() -> List<ReferenceRow> {
  List.filled_by(4, k => ReferenceRow {
    at: mm(F64(k), -1, -0.5),
    normal: vec3(0.0, -1.0, 0.0),
    region: "edge",
    tolerance: 100,
  })
}

// Points that are in no order are searched for in another way.
pub fn DeepScan.shuffled(self) -> DeepScan {
  var scan = copy self, rng = random.new(1)
  rng.shuffle(edit scan.points)
  scan
}
