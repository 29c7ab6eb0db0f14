import random
import ./depths { Sampling, deep_scan }
import ./shapes { any_rows, drawing_of, points_around }
import ./sheets { Side }
import ./units { Vector }

// Takes one contact at a time.
fn plain_place(drawing: Drawing, points: [Vector], motion: Motion) -> Place {
  Tolerances { tightest, loosest } = tolerances(drawing)
  lost_distance = loosest + (drawing.sheet?.thickness else 0.0) / 2.0
  largest = drawing.regions.max_by(region => region.site_ids.size) else panic("there are regions")
  usual_reach = max(largest.reach, negligible)
  share = 1.0 / F64(points.size)
  var place = Place { motion, counts: List.filled(drawing.regions.size, 0) }
  drawing.each_contact(points, motion, contact => {
    var distance = contact.deviation().abs()
    if drawing.sheet is some(sheet) and contact.is_on_surface() {
      distance = min(distance, (contact.deviation() - sheet.thickness).abs())
    }

    reaches = contact.distance_along() / max(contact.reach, usual_reach)
    place.misfit += max(distance - tightest, 0.0) * share
    place.outline_misfit += (reaches - grid_offset).clamp(0.0, 1.0) * share
    place.worst_distance = max(place.worst_distance, distance)
    if distance > lost_distance { place.lost_share += share }
    if contact.overhang > drawing.tolerance_at(contact) { place.has_extra_metal = true }
    if contact.is_on_surface() { place.counts[contact.site.region] += 1 }
  })

  place
}

fn Place.figures(self) -> (F64, F64, F64, F64, Bool, List<Size>) {
  (@misfit, @outline_misfit, @worst_distance, @lost_share, @has_extra_metal, @counts)
}

test "a place's figures are the plain ones, to the last bit" (seed: u32) {
  set_time_limit(120s)
  var rng = random.new(seed)
  drawing = drawing_of(any_rows(edit rng), [])
  points = points_around(drawing.positions().list(), edit rng)
  expect Place.of(drawing, points, Motion.identity()).figures()
    == plain_place(drawing, points, Motion.identity()).figures()
}

test "a place counts no point on the far side of the sheet" {
  scan = deep_scan(each(Sampling.all), each(Side.all))
  counts = Place.of(scan.drawing, scan.points, Motion.identity()).counts
  expect counts.sum() == scan.points.size and scan.far_regions.all(r => counts[r] == 0)
}
