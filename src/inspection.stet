// Aligns a scan, measures every point of it, and judges what was measured.
import parallel
import vectors { Vec3 }
import ./align { Alignment, Doubt }
import ./drawing { Contact, Drawing }
import ./motion { Motion }
import ./units { Length }
import ./verdict { MinPoints, Reading, Verdict }

// `readings` and `verdicts.regions` have an item for each of the drawing's regions, in its order.
pub data Inspection { alignment: Alignment, readings: List<List<Reading>>, verdicts: Verdicts }
pub data Verdicts { doubt: Doubt?, regions: List<Verdict>, whole_part: Verdict }

// The points should be in spatial order.
pub fn inspect<F: Float>(drawing: Drawing, points: [Vec3<F>], min_points: MinPoints) -> Inspection {
  alignment = align.align(drawing, points)
  readings = measure(drawing, points, alignment.motion)
  verdicts = judge(drawing.regions, readings, alignment.doubt, min_points)
  Inspection { alignment, readings, verdicts }
}

// Returns each region's readings. Every point gives one, however far off it is.
fn measure<F: Float>(drawing: Drawing, points: [Vec3<F>], motion: Motion) -> List<List<Reading>> {
  batches = parallel.map(points.chunks(2048).list(), batch => {
    var readings = List<(Size, Reading)>()
    drawing.each_contact(
      batch,
      motion,
      contact => readings.push((contact.site.region, reading_of(contact))),
    )
    readings
  })

  var by_region = List.filled(drawing.regions.size, List<Reading>())
  for batch in take batches {
    for (region, reading) in batch { by_region[region].push(reading) }
  }

  by_region
}

fn reading_of(contact: Contact) -> Reading {
  tenths = (contact.deviation() * 10.0).round().to_int() else panic("coordinates are limited")
  Reading {
    at: contact.point,
    deviation: Length.units(tenths),
    is_on_surface: contact.is_on_surface(),
  }
}

fn judge(
  regions: [drawing.Region],
  readings: [List<Reading>],
  fit_doubt: Doubt?,
  min_points: MinPoints,
) -> Verdicts {
  require readings.size == regions.size

  // A region passes only by its own readings and tolerance, and the part only if all of them do.
  claim result.regions.size == regions.size
  claim every r in 0..regions.size {
    if result.regions[r] is :passed {
      readings[r].count(each => each.is_on_surface) >= min_points and every each in readings[r] {
        -regions[r].tolerance <= each.deviation <= regions[r].tolerance
      }
    }
  }

  claim if result.whole_part is :passed {
    every each in result.regions { each is :passed }
  }

  claim every r in 0..regions.size {
    (result.regions[r] is :unmeasured)
      == (readings[r].count(each => each.is_on_surface) < min_points)
  }

  // Nothing passes on a doubtful fit, or while a mounting surface is unmeasured.
  claim if result.regions.has(:passed) {
    fit_doubt is none and every r in 0..regions.size {
      if regions[r].is_mounting { readings[r].count(each => each.is_on_surface) >= min_points }
    }
  }

  doubt = if are_mounts_measured(regions, readings, min_points) {
    fit_doubt
  } else {
    Doubt.unmeasured_mount
  }

  judged = List.filled_by(regions.size, r => {
    verdict.judge_region(readings[r], regions[r].tolerance, min_points, doubt is none)
  })

  Verdicts { doubt, whole_part: verdict.judge_part(judged), regions: judged }
}

fn are_mounts_measured(
  regions: [drawing.Region],
  readings: [List<Reading>],
  min_points: MinPoints,
) -> Bool {
  require readings.size == regions.size
  claim result == every r in 0..regions.size {
    if regions[r].is_mounting { readings[r].count(each => each.is_on_surface) >= min_points }
  }

  for r, region in regions {
    if region.is_mounting and verdict.count_measured(readings[r]) < min_points { return false }
  }

  true
}
