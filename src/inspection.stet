// Aligns a scan, measures every point of it, and judges what was measured.
import parallel
import ./align { Alignment, Doubt }
import ./areas { Area, Flaws }
import ./drawing { Contact, Contacts, Drawing }
import ./lanes
import ./motion { Motion }
import ./points { Point }
import ./tally { Reading, Tally }
import ./units { Length }
import ./verdict { MinPoints, Verdict }

// `readings`, `areas` and `verdicts.regions` have an item for each of the drawing's regions, in its
// order. Only a region that failed has areas.
pub data Inspection {
  alignment: Alignment,
  readings: List<Tally>,
  areas: List<List<Area>>,
  verdicts: Verdicts,
}

pub data Verdicts { doubt: Doubt?, regions: List<Verdict>, whole_part: Verdict }

// The points should be in spatial order.
pub fn inspect<P: Point>(drawing: Drawing, points: [P], min_points: MinPoints) -> Inspection {
  alignment = align.align(drawing, points)
  batches = measure(drawing, points, alignment.motion)
  readings = joined(batches, drawing.regions.size)
  verdicts = judge(drawing.regions, readings, alignment.doubt, min_points)
  failed = List.filled_by(readings.size, r => {
    if verdicts.regions[r] is :failed {
      Flaws.new(drawing.regions[r], readings[r].size())
    } else {
      none
    }
  })

  Inspection {
    areas: find_areas(drawing, points, alignment.motion, batches, failed),
    alignment,
    readings,
    verdicts,
  }
}

// Each core takes this many points at a time.
const batch_size = 1 << 14

// Returns each batch's readings, by region. Every point gives one, however far off it is.
fn measure<P: Point>(drawing: Drawing, points: [P], motion: Motion) -> List<List<Tally>> {
  parallel.map(points.chunks(batch_size).list(), batch => {
    var tallies = List.filled(drawing.regions.size, Tally {})
    drawing.each_packet(batch, motion, contacts => add_readings(contacts, edit tallies))
    tallies
  })
}

fn joined(batches: [List<Tally>], region_count: Size) -> List<Tally> {
  var by_region = List.filled(region_count, Tally {})
  for tallies in batches {
    for r, later in tallies { by_region[r].append(later) }
  }

  by_region
}

// Most readings are within the extremes so far, and only have to be counted.
simd fn add_readings(contacts: Contacts, edit tallies: [Tally]) {
  contacts.by_region(contacts.used(), (region, alike) => {
    edit readings = tallies[region]
    var plain: lanes.Mask = 0
    if readings.extremes is some(ends) {
      plain = alike & plainly_between(contacts, ends.lowest.deviation, ends.highest.deviation)
    }

    readings.measured += plain.count_ones()
    lanes.visit(alike & ~plain, k => readings.add(reading_of(contacts.get(k))))
  })
}

// Lanes that are on the surface, and whose readings are sure to be from `low` to `high`.
inline fn plainly_between(contacts: Contacts, low: Length, high: Length) -> lanes.Mask {
  // A height that's 0.04 beyond one of them is still rounded to it.
  (least, most) = (units.to_float(low) - 0.04, units.to_float(high) + 0.04)
  lanes.mask_of(k => (contacts.heights[k] >= least) & (contacts.heights[k] <= most))
    & ~contacts.off_surface()
}

// Measures the batches that have flaws again, which is quicker than keeping every flaw until its
// region's points have been counted. `failed` has an empty Flaws for each region to look at.
fn find_areas<P: Point>(
  drawing: Drawing,
  points: [P],
  motion: Motion,
  batches: [List<Tally>],
  failed: [Flaws?],
) -> List<List<Area>> {
  flawed = List.filled_by(batches.size, n => n).filter(n => {
    List
      .filled_by(failed.size, r => r)
      .any(r => failed[r] is not none and batches[n][r].has_flaws(drawing.regions[r].tolerance))
  })

  found = parallel.map(flawed, n => {
    var by_region = copy failed
    drawing.each_packet(
      points.chunk_up_to(n, batch_size),
      motion,
      contacts => add_flaws(drawing, contacts, edit by_region),
    )
    by_region
  })

  parallel.filled_by(failed.size, r => {
    var flaws = copy (failed[r] else return [])
    for by_region in found {
      if by_region[r] is some(later) { flaws.append(later) }
    }

    flaws.areas()
  })
}

simd fn add_flaws(drawing: Drawing, contacts: Contacts, edit by_region: [Flaws?]) {
  contacts.by_region(contacts.used(), (region, alike) => {
    edit flaws = by_region[region] else return
    tolerance = drawing.regions[region].tolerance
    lanes.visit(alike & ~plainly_between(contacts, -tolerance, tolerance), k => {
      reading = reading_of(contacts.get(k))
      if not tally.is_within(reading.deviation, tolerance) { flaws.add(reading) }
    })
  })
}

fn reading_of(contact: Contact) -> Reading {
  tenths = (contact.deviation() * 10.0).round().to_int() else panic("coordinates are limited")
  Reading {
    at: contact.point,
    deviation: Length.units(tenths),
    is_on_surface: contact.is_on_surface(),
  }
}

fn judge(
  regions: [drawing.Region],
  readings: [Tally],
  fit_doubt: Doubt?,
  min_points: MinPoints,
) -> Verdicts {
  require readings.size == regions.size

  // A region passes only by its own readings and tolerance, and the part only if all of them do.
  claim result.regions.size == regions.size
  claim every r in 0..regions.size {
    if result.regions[r] is :passed {
      readings[r].measured >= min_points and every each: Length {
        if readings[r].spans(each) { -regions[r].tolerance <= each <= regions[r].tolerance }
      }
    }
  }

  claim if result.whole_part is :passed {
    every each in result.regions { each is :passed }
  }

  claim every r in 0..regions.size {
    (result.regions[r] is :unmeasured) == (readings[r].measured < min_points)
  }

  // Nothing passes on a doubtful fit, or while a mounting surface is unmeasured.
  claim if result.regions.has(:passed) {
    fit_doubt is none and every r in 0..regions.size {
      if regions[r].is_mounting { readings[r].measured >= min_points }
    }
  }

  doubt = if are_mounts_measured(regions, readings, min_points) {
    fit_doubt
  } else {
    Doubt.unmeasured_mount
  }

  judged = List.filled_by(regions.size, r => {
    verdict.judge_region(readings[r], regions[r].tolerance, min_points, doubt is none)
  })

  Verdicts { doubt, whole_part: verdict.judge_part(judged), regions: judged }
}

fn are_mounts_measured(
  regions: [drawing.Region],
  readings: [Tally],
  min_points: MinPoints,
) -> Bool {
  require readings.size == regions.size
  claim result == every r in 0..regions.size {
    if regions[r].is_mounting { readings[r].measured >= min_points }
  }

  for r, region in regions {
    if region.is_mounting and readings[r].measured < min_points { return false }
  }

  true
}
