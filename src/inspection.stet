// Aligns a scan, measures every point of it, and judges what was measured.
part coverage, readings, proofs/readings

import parallel
import ./align { Alignment, Doubt }
import ./areas { Area, Flaws, Strays }
import ./drawing { Contact, Contacts, Drawing, Matcher }
import ./gaps { Gaps, Limit }
import ./lanes
import ./marks { Marks }
import ./motion { Motion }
import ./nearest
import ./points { Point, Points }
import ./strays { Aligned }
import ./tally { Reading, Tally }
import ./units { Length, Vector }
import ./verdict { MinPoints, Verdict }

// `measured.tallies`, `areas` and `verdicts.regions` have an item for each of the drawing's
// regions, in its order. Only a region that failed has areas. `gaps` has one too, if any region's
// have been checked.
pub data Inspection {
  alignment: Alignment,
  strays: List<Vector>,  // where they are once the scan is aligned
  measured: Measured,
  areas: List<List<Area>>,
  gaps: List<Gaps?> = [],
  verdicts: Verdicts,
}

pub type Verdicts {
  pub readonly doubt: Doubt?,
  pub readonly regions: List<Verdict>,
  pub readonly whole_part: Verdict,
}
  // The part passes just when all its regions do.
  claim (@whole_part is :passed)
    == (@regions.size > 0 and every each in @regions { each is :passed })

  // No region passes unless the scan is aligned.
  claim @doubt is none or not @regions.has(:passed)

pub spec fn Inspection.has_passed_everywhere(self) -> Bool {
  @verdicts.regions.size > 0 and every each in @verdicts.regions { each is :passed }
}

// `points` should be those of `as_read`, in spatial order.
pub fn inspect<P: Point>(
  drawing: Drawing,
  points: [P],
  as_read: Points,
  min_points: MinPoints,
) -> Inspection {
  spec contacts = result.measured.contacts
  spec verdicts = result.verdicts.regions

  // Each point is measured once, and is counted in the region that it lies on.
  claim are_contacts_of(contacts, drawing, points, result.alignment.fit.motion)
  claim verdicts.size == drawing.regions.size
    and result.measured.tallies.size == drawing.regions.size
  claim every r, tally in result.measured.tallies {
    tally.measured + tally.beyond == contacts.count(each => each.site.region == r)
  }

  // Unless it's by a sharp edge or well into the sheet, it's measured against a plain search's
  // site.
  claim if drawing.can_match(points, result.alignment.fit.motion) {
    start_from_nearest(contacts, drawing)
  }

  // A region passes only if all its points are within its tolerance, and fails only if one isn't.
  claim every each in contacts {
    if verdicts[each.site.region] is :passed { is_in_tolerance(each, drawing) }
  }

  claim every r, judged in verdicts {
    if judged is :failed {
      any each in contacts { each.site.region == r and not is_in_tolerance(each, drawing) }
    }
  }

  // Rounding never lets through a point that's plainly out.
  claim every each in contacts {
    if verdicts[each.site.region] is :passed {
      is_about_within(each.deviation(), drawing.regions[each.site.region].tolerance)
    }
  }

  // A region is unmeasured just when it has too few points.
  claim every r, judged in verdicts {
    (judged is :unmeasured) == (count_on(r, contacts) < min_points)
  }

  // A region neither passes nor fails on a doubtful fit, or while a mounting surface is unmeasured.
  claim if verdicts.has(:passed) or verdicts.has(:failed) {
    result.alignment.fit.is_settled
      and result.alignment.doubt is none
      and every r, region in drawing.regions {
        if region.is_mounting { count_on(r, contacts) >= min_points }
      }
  }

  Aligned { alignment, left_out, strays: all_strays } =
    take strays.align_without_strays(drawing, points, as_read)
  (measured, batches) = measure(drawing, points, alignment.fit.motion)
  readings = measured.tallies
  judged = judge(drawing.regions, readings, alignment.doubt, min_points)
  prove every r in 0..readings.size {
    readings[r].measured == count_on(r, measured.contacts)
      and readings[r].all.size == measured.contacts.count(each => each.site.region == r)
  } by {
    readings_are_counted(r, measured.contacts)
  }

  prove every each in measured.contacts {
    if judged.regions[each.site.region] is :passed { is_in_tolerance(each, drawing) }
  } by {
    readings_are_the_contacts(each.site.region, measured.contacts)
  }

  prove every each in measured.contacts {
    if judged.regions[each.site.region] is :passed {
      is_about_within(each.deviation(), drawing.regions[each.site.region].tolerance)
    }
  } by {
    rounding_hides_little(each.deviation(), drawing.regions[each.site.region].tolerance)
  }

  prove every r, verdict in judged.regions {
    if verdict is :failed {
      any each in measured.contacts { each.site.region == r and not is_in_tolerance(each, drawing) }
    }
  } by {
    readings_are_the_contacts(r, measured.contacts)
  }

  known_strays = Strays.new(left_out, all_strays)
  failed = List.filled_by(readings.size, r => {
    if judged.regions[r] is :failed {
      Flaws.new(drawing.regions[r], readings[r].size(), known_strays)
    } else {
      none
    }
  })

  Inspection {
    areas: find_areas(drawing, points, alignment.fit.motion, batches, failed),
    alignment,
    strays: all_strays,
    measured,
    verdicts: judged,
  }
}

spec fn is_in_tolerance(contact: Contact, drawing: Drawing) -> Bool {
  drawing.regions.get(contact.site.region) is some(region)
    and -region.tolerance <= rounded(contact.deviation()) <= region.tolerance
}

// It's at most half a printed digit out, for any tolerance of up to a meter.
spec fn is_about_within(deviation: F64, tolerance: Length) -> Bool {
  opaque

  tolerance > 1_000_000 or deviation.abs() <= F64(tolerance.units) / 10.0 + 0.0501
}

// The points that help to measure a region.
spec fn count_on(region: Int, contacts: [Contact]) -> Int {
  contacts.count(each => each.site.region == region and each.is_on_surface())
}

// Measures the batches that have flaws again, which is quicker than keeping every flaw until its
// region's points have been counted. `failed` has an empty Flaws for each region to look at.
fn find_areas<P: Point>(
  drawing: Drawing,
  points: [P],
  motion: Motion,
  batches: [Measured],
  failed: [Flaws?],
) -> List<List<Area>> {
  flawed = List.filled_by(batches.size, n => n).filter(n => {
    List
      .filled_by(failed.size, r => r)
      .any(
        r => failed[r] is not none and batches[n].tallies[r].has_flaws(drawing.regions[r].tolerance)
      )
  })

  found = parallel.map(flawed, n => {
    var by_region = copy failed
    drawing.each_packet(
      points.chunk_up_to(n, batch_size),
      motion,
      contacts => add_flaws(drawing, contacts, edit by_region),
    )
    by_region
  })

  parallel.filled_by(failed.size, r => {
    var flaws = copy (failed[r] else return [])
    for by_region in found {
      if by_region[r] is some(later) { flaws.append(later) }
    }

    flaws.areas()
  })
}

simd fn add_flaws(drawing: Drawing, contacts: Contacts, edit by_region: [Flaws?]) {
  contacts.by_region(contacts.used(), (region, alike) => {
    edit flaws = by_region[region] else return
    tolerance = drawing.regions[region].tolerance
    lanes.visit(alike & ~plainly_between(contacts, -tolerance, tolerance), k => {
      reading = reading_of(contacts.get(k))
      if not tally.is_within(reading.deviation, tolerance) { flaws.add(reading) }
    })
  })
}

fn judge(
  regions: [drawing.Region],
  readings: [Tally],
  fit_doubt: Doubt?,
  min_points: MinPoints,
) -> Verdicts {
  require readings.size == regions.size

  // A region passes only by its own readings and tolerance.
  claim result.regions.size == regions.size
  claim every r in 0..regions.size {
    if result.regions[r] is :passed {
      readings[r].measured >= min_points and every each in readings[r].all {
        -regions[r].tolerance <= each.deviation <= regions[r].tolerance
      }
    }
  }

  claim every r in 0..regions.size {
    if result.regions[r] is :failed {
      any each in readings[r].all {
        not (-regions[r].tolerance <= each.deviation <= regions[r].tolerance)
      }
    }
  }

  claim every r in 0..regions.size {
    (result.regions[r] is :unmeasured) == (readings[r].measured < min_points)
  }

  // Nothing is judged on a doubtful fit, or while a mounting surface is unmeasured.
  claim if result.regions.has(:passed) or result.regions.has(:failed) {
    fit_doubt is none and every r in 0..regions.size {
      if regions[r].is_mounting { readings[r].measured >= min_points }
    }
  }

  doubt = if are_mounts_measured(regions, readings, min_points) {
    fit_doubt
  } else {
    Doubt.unmeasured_mount
  }

  judged = List.filled_by(regions.size, r => {
    verdict.judge_region(readings[r], regions[r].tolerance, min_points, doubt is none)
  })

  Verdicts { doubt, whole_part: verdict.judge_part(judged), regions: judged }
}

fn are_mounts_measured(
  regions: [drawing.Region],
  readings: [Tally],
  min_points: MinPoints,
) -> Bool {
  require readings.size == regions.size
  claim result == every r in 0..regions.size {
    if regions[r].is_mounting { readings[r].measured >= min_points }
  }

  for r, region in regions {
    if region.is_mounting and readings[r].measured < min_points { return false }
  }

  true
}
