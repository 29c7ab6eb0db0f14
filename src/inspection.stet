// Aligns a scan, measures every point of it, and judges what was measured.
import parallel
import ./align { Alignment, Doubt }
import ./drawing { Contact, Contacts, Drawing }
import ./lanes
import ./motion { Motion }
import ./points { Point }
import ./tally { Reading, Tally }
import ./units { Length }
import ./verdict { MinPoints, Verdict }

// `readings` and `verdicts.regions` have an item for each of the drawing's regions, in its order.
pub data Inspection { alignment: Alignment, readings: List<Tally>, verdicts: Verdicts }
pub data Verdicts { doubt: Doubt?, regions: List<Verdict>, whole_part: Verdict }

// The points should be in spatial order.
pub fn inspect<P: Point>(drawing: Drawing, points: [P], min_points: MinPoints) -> Inspection {
  alignment = align.align(drawing, points)
  readings = measure(drawing, points, alignment.motion)
  verdicts = judge(drawing.regions, readings, alignment.doubt, min_points)
  Inspection { alignment, readings, verdicts }
}

// Each core takes this many points at a time.
const batch_size = 1 << 14

// Returns each region's readings. Every point gives one, however far off it is.
fn measure<P: Point>(drawing: Drawing, points: [P], motion: Motion) -> List<Tally> {
  batches = parallel.map(points.chunks(batch_size).list(), batch => {
    var tallies = List.filled(drawing.regions.size, Tally {})
    drawing.each_packet(batch, motion, contacts => add_readings(drawing, contacts, edit tallies))
    tallies
  })

  var by_region = List.filled(drawing.regions.size, Tally {})
  for tallies in take batches {
    for r, later in take tallies { by_region[r].append(later) }
  }

  by_region
}

// Most readings are within both the tolerance and the extremes so far, and only have to be counted.
simd fn add_readings(drawing: Drawing, contacts: Contacts, edit tallies: [Tally]) {
  off = contacts.off_surface()
  contacts.by_region(contacts.used(), (region, alike) => {
    tolerance = drawing.regions[region].tolerance
    edit readings = tallies[region]
    var plain: lanes.Mask = 0
    if readings.extremes is some(ends) {
      // A height that's 0.04 beyond one of these is still rounded to it.
      low = units.to_float(max(ends.lowest.deviation, -tolerance)) - 0.04
      high = units.to_float(min(ends.highest.deviation, tolerance)) + 0.04
      plain = alike
        & ~off
        & lanes.mask_of(k => (contacts.heights[k] >= low) & (contacts.heights[k] <= high))
    }

    readings.measured += plain.count_ones()
    lanes.visit(alike & ~plain, k => readings.add(reading_of(contacts.get(k)), tolerance))
  })
}

fn reading_of(contact: Contact) -> Reading {
  tenths = (contact.deviation() * 10.0).round().to_int() else panic("coordinates are limited")
  Reading {
    at: contact.point,
    deviation: Length.units(tenths),
    is_on_surface: contact.is_on_surface(),
  }
}

fn judge(
  regions: [drawing.Region],
  readings: [Tally],
  fit_doubt: Doubt?,
  min_points: MinPoints,
) -> Verdicts {
  require readings.size == regions.size

  // A region passes only by its own readings and tolerance, and the part only if all of them do.
  claim result.regions.size == regions.size
  claim every r in 0..regions.size {
    if result.regions[r] is :passed {
      readings[r].measured >= min_points and every each: Length {
        if readings[r].spans(each) { -regions[r].tolerance <= each <= regions[r].tolerance }
      }
    }
  }

  claim if result.whole_part is :passed {
    every each in result.regions { each is :passed }
  }

  claim every r in 0..regions.size {
    (result.regions[r] is :unmeasured) == (readings[r].measured < min_points)
  }

  // Nothing passes on a doubtful fit, or while a mounting surface is unmeasured.
  claim if result.regions.has(:passed) {
    fit_doubt is none and every r in 0..regions.size {
      if regions[r].is_mounting { readings[r].measured >= min_points }
    }
  }

  doubt = if are_mounts_measured(regions, readings, min_points) {
    fit_doubt
  } else {
    Doubt.unmeasured_mount
  }

  judged = List.filled_by(regions.size, r => {
    verdict.judge_region(readings[r], regions[r].tolerance, min_points, doubt is none)
  })

  Verdicts { doubt, whole_part: verdict.judge_part(judged), regions: judged }
}

fn are_mounts_measured(
  regions: [drawing.Region],
  readings: [Tally],
  min_points: MinPoints,
) -> Bool {
  require readings.size == regions.size
  claim result == every r in 0..regions.size {
    if regions[r].is_mounting { readings[r].measured >= min_points }
  }

  for r, region in regions {
    if region.is_mounting and readings[r].measured < min_points { return false }
  }

  true
}
