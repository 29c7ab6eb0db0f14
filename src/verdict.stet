// Judges each region's readings against its tolerance, and the part by its regions.
import ./tally { Tally }
import ./units { Tolerance }

// With a minimum of 0, a region that was never scanned would pass.
pub type MinPoints = Int where it >= 1

pub table Verdict | label: Str {
  passed          | "pass"
  failed          | "FAIL"
  unmeasured      | "UNMEASURED"
  unaligned       | "UNALIGNED"
  incomplete      | "INCOMPLETE"
}

pub fn judge_region(
  readings: Tally,
  tolerance: Tolerance,
  min_points: MinPoints,
  is_aligned: Bool,
) -> Verdict {
  claim (result is :unmeasured) == (readings.all.count(each => each.is_on_surface) < min_points)
  claim (result is :unaligned) == (result is not :unmeasured and not is_aligned)
  claim if result is :failed {
    any each in readings.all { not (-tolerance <= each.deviation <= tolerance) }
  }

  // A bad or unchecked surface is never let through.
  claim if result is :passed {
    is_aligned
      and not readings.all.is_empty()
      and every each in readings.all { -tolerance <= each.deviation <= tolerance }
  }

  if readings.measured < min_points { return :unmeasured }
  if not is_aligned { return :unaligned }
  if readings.has_flaws(tolerance) { :failed } else { :passed }
}

pub table judge_gaps(judged: Verdict, has_bare: Bool) -> Verdict {
  :passed | true => :incomplete
  _       | _    => judged
}

// One failed region condemns the part, even if others couldn't be judged.
pub fn judge_part(regions: [Verdict]) -> Verdict {
  claim (result is :passed) == (regions.size > 0 and every each in regions { each is :passed })
  claim (result is :failed) == any each in regions { each is :failed }

  if regions.has(:failed) { return :failed }
  if regions.has(:unaligned) { return :unaligned }
  if regions.is_empty() or regions.has(:unmeasured) { return :unmeasured }
  if regions.has(:incomplete) { :incomplete } else { :passed }
}
