// Aligns a scan, measures every point of it, and judges what was measured.
part proofs/readings

import parallel
import ./align { Alignment, Doubt }
import ./areas { Area, Flaws }
import ./drawing { Contact, Contacts, Drawing }
import ./lanes
import ./motion { Motion }
import ./points { Point }
import ./tally { Reading, Tally }
import ./units { Length }
import ./verdict { MinPoints, Verdict }

// `readings`, `areas` and `verdicts.regions` have an item for each of the drawing's regions, in its
// order. Only a region that failed has areas.
pub data Inspection {
  alignment: Alignment,
  readings: List<Tally>,
  areas: List<List<Area>>,
  verdicts: Verdicts,
}

pub data Verdicts { doubt: Doubt?, regions: List<Verdict>, whole_part: Verdict }

// The points should be in spatial order.
pub fn inspect<P: Point>(drawing: Drawing, points: [P], min_points: MinPoints) -> Inspection {
  alignment = align.align(drawing, points)
  batches = measure(drawing, points, alignment.motion)
  readings = joined(batches, drawing.regions.size)
  verdicts = judge(drawing.regions, readings, alignment.doubt, min_points)
  failed = List.filled_by(readings.size, r => {
    if verdicts.regions[r] is :failed {
      Flaws.new(drawing.regions[r], readings[r].size())
    } else {
      none
    }
  })

  Inspection {
    areas: find_areas(drawing, points, alignment.motion, batches, failed),
    alignment,
    readings,
    verdicts,
  }
}

// Each core takes this many points at a time.
const batch_size = 1 << 14

// Returns each batch's readings, by region. Every point gives one, however far off it is.
fn measure<P: Point>(drawing: Drawing, points: [P], motion: Motion) -> List<List<Tally>> {
  parallel.map(points.chunks(batch_size).list(), batch => {
    var tallies = List.filled(drawing.regions.size, Tally.new())
    drawing.each_packet(batch, motion, contacts => add_readings(contacts, edit tallies))
    tallies
  })
}

fn joined(batches: [List<Tally>], region_count: Size) -> List<Tally> {
  var by_region = List.filled(region_count, Tally.new())
  for tallies in batches {
    for r, later in tallies { by_region[r].append(later) }
  }

  by_region
}

fn add_readings(contacts: Contacts, edit tallies: [Tally]) {
  claim tallies.size == old tallies.size
  claim every r in 0..tallies.size {
    identical(tallies[r].all, (old tallies)[r].all + readings_on(r, contacts.list()))
  }

  region = contacts.regions[0]
  if are_ordinary(contacts, region, tallies[region]) {
    prove every r in 0..tallies.size {
      r == region or readings_on(r, contacts.list()).size == 0
    } by {
      readings_of_one_region(region, contacts.list(), r)
    }

    proof readings_of_one_region(region, contacts.list(), region)
    tallies[region].add_ordinary(contacts.count, proof_only(readings_on(region, contacts.list())))
    return
  }

  for k in 0..contacts.count {
    invariant tallies.size == old tallies.size
    invariant every r in 0..tallies.size {
      identical(tallies[r].all, (old tallies)[r].all + readings_on(r, contacts.list()[..k]))
    }

    tallies[contacts.regions[k]].add(reading_of(contacts.get(k)))
    prove every r in 0..tallies.size {
      identical(tallies[r].all, (old tallies)[r].all + readings_on(r, contacts.list()[..k + 1]))
    } by {
      readings_of_one_more(r, contacts.list(), k)
    }
  }
}

// Most packets lie on one region, within its extremes so far, and only have to be counted.
simd fn are_ordinary(contacts: Contacts, region: u32, so_far: Tally) -> Bool {
  claim if result {
    every each in contacts.list() {
      each.site.region == region
        and each.is_on_surface()
        and so_far.extremes is some(ends)
        and ends.spans(rounded(each.deviation()))
    }
  }

  ends = so_far.extremes else return false
  between = plainly_between(contacts, ends.lowest.deviation, ends.highest.deviation)
  between & lanes.mask_of(k => contacts.regions[k] == region) == lanes.all
}

// The readings of those contacts that are on this region, in order.
spec fn readings_on(region: Int, contacts: [Contact]) -> [Reading] {
  last = contacts.last() else return []
  earlier = readings_on(region, contacts[..contacts.size - 1])
  if last.site.region == region { earlier + [plain_reading(last)] } else { earlier }
}

spec fn plain_reading(contact: Contact) -> Reading {
  Reading {
    at: contact.point,
    deviation: rounded(contact.deviation()),
    is_on_surface: contact.is_on_surface(),
  }
}

// To the nearest tenth of a micrometer.
spec fn rounded(length: F64) -> Length {
  opaque

  Length.units((length * 10.0).round().to_int() else 0)
}

// Lanes that are on the surface, and whose readings are sure to be from `low` to `high`.
inline fn plainly_between(contacts: Contacts, low: Length, high: Length) -> lanes.Mask {
  claim every k in 0..lanes.width {
    if lanes.has(result, k) and k < contacts.count {
      contacts.get(k).is_on_surface() and low <= plain_reading(contacts.get(k)).deviation <= high
    }
  }

  (least, most) = (least_rounded_to(low), most_rounded_to(high))
  lanes.mask_of(k => (contacts.heights[k] >= least) & (contacts.heights[k] <= most))
    & ~contacts.off_surface()
}

// A height that's 0.04 beyond a length is still rounded to it, if it's within a kilometer of 0.
inline fn least_rounded_to(low: Length) -> F64 {
  claim every height: F64 {
    if result <= height <= 1e9 { -1e9 <= height and rounded(height) >= low }
  }

  lanes.greater(units.to_float(low) - 0.04, -1e9)
}

inline fn most_rounded_to(high: Length) -> F64 {
  claim result <= 1e9
  claim every height: F64 {
    if -1e9 <= height <= result { rounded(height) <= high }
  }

  lanes.lesser(units.to_float(high) + 0.04, 1e9)
}

// Measures the batches that have flaws again, which is quicker than keeping every flaw until its
// region's points have been counted. `failed` has an empty Flaws for each region to look at.
fn find_areas<P: Point>(
  drawing: Drawing,
  points: [P],
  motion: Motion,
  batches: [List<Tally>],
  failed: [Flaws?],
) -> List<List<Area>> {
  flawed = List.filled_by(batches.size, n => n).filter(n => {
    List
      .filled_by(failed.size, r => r)
      .any(r => failed[r] is not none and batches[n][r].has_flaws(drawing.regions[r].tolerance))
  })

  found = parallel.map(flawed, n => {
    var by_region = copy failed
    drawing.each_packet(
      points.chunk_up_to(n, batch_size),
      motion,
      contacts => add_flaws(drawing, contacts, edit by_region),
    )
    by_region
  })

  parallel.filled_by(failed.size, r => {
    var flaws = copy (failed[r] else return [])
    for by_region in found {
      if by_region[r] is some(later) { flaws.append(later) }
    }

    flaws.areas()
  })
}

simd fn add_flaws(drawing: Drawing, contacts: Contacts, edit by_region: [Flaws?]) {
  contacts.by_region(contacts.used(), (region, alike) => {
    edit flaws = by_region[region] else return
    tolerance = drawing.regions[region].tolerance
    lanes.visit(alike & ~plainly_between(contacts, -tolerance, tolerance), k => {
      reading = reading_of(contacts.get(k))
      if not tally.is_within(reading.deviation, tolerance) { flaws.add(reading) }
    })
  })
}

fn reading_of(contact: Contact) -> Reading {
  claim identical(result, plain_reading(contact))

  tenths = (contact.deviation() * 10.0).round().to_int() else panic("coordinates are limited")
  Reading {
    at: contact.point,
    deviation: Length.units(tenths),
    is_on_surface: contact.is_on_surface(),
  }
}

fn judge(
  regions: [drawing.Region],
  readings: [Tally],
  fit_doubt: Doubt?,
  min_points: MinPoints,
) -> Verdicts {
  require readings.size == regions.size

  // A region passes only by its own readings and tolerance, and the part only if all of them do.
  claim result.regions.size == regions.size
  claim every r in 0..regions.size {
    if result.regions[r] is :passed {
      readings[r].measured >= min_points and every each in readings[r].all {
        -regions[r].tolerance <= each.deviation <= regions[r].tolerance
      }
    }
  }

  claim if result.whole_part is :passed {
    every each in result.regions { each is :passed }
  }

  claim every r in 0..regions.size {
    (result.regions[r] is :unmeasured) == (readings[r].measured < min_points)
  }

  // Nothing passes on a doubtful fit, or while a mounting surface is unmeasured.
  claim if result.regions.has(:passed) {
    fit_doubt is none and every r in 0..regions.size {
      if regions[r].is_mounting { readings[r].measured >= min_points }
    }
  }

  doubt = if are_mounts_measured(regions, readings, min_points) {
    fit_doubt
  } else {
    Doubt.unmeasured_mount
  }

  judged = List.filled_by(regions.size, r => {
    verdict.judge_region(readings[r], regions[r].tolerance, min_points, doubt is none)
  })

  Verdicts { doubt, whole_part: verdict.judge_part(judged), regions: judged }
}

fn are_mounts_measured(
  regions: [drawing.Region],
  readings: [Tally],
  min_points: MinPoints,
) -> Bool {
  require readings.size == regions.size
  claim result == every r in 0..regions.size {
    if regions[r].is_mounting { readings[r].measured >= min_points }
  }

  for r, region in regions {
    if region.is_mounting and readings[r].measured < min_points { return false }
  }

  true
}
