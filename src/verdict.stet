// Judges each region's readings against its tolerance, and the part by its regions.
import ./units { Length, Tolerance, Vector }

// How far one scanned point is from the drawing. It's positive on the side that the surface faces.
pub data Reading {
  at: Vector,  // where the point is once it's aligned
  deviation: Length,
  is_on_surface: Bool,  // This is false for a point beyond the surface's edge.
}

// With a minimum of 0, a region that was never scanned would pass.
pub type MinPoints = Int where it >= 1

pub table Verdict | label: Str {
  passed          | "pass"
  failed          | "FAIL"
  unmeasured      | "UNMEASURED"
  unaligned       | "UNALIGNED"
}

// A point beyond the edge can fail a region, but it doesn't help to measure it.
pub fn count_measured(readings: [Reading]) -> Size {
  readings.count(reading => reading.is_on_surface)
}

pub fn is_within(deviation: Length, tolerance: Tolerance) -> Bool { deviation.abs() <= tolerance }

pub fn judge_region(
  readings: [Reading],
  tolerance: Tolerance,
  min_points: MinPoints,
  is_aligned: Bool,
) -> Verdict {
  claim (result is :unmeasured) == (readings.count(each => each.is_on_surface) < min_points)
  claim (result is :unaligned) == (result is not :unmeasured and not is_aligned)
  claim if result is :failed {
    any each in readings { not (-tolerance <= each.deviation <= tolerance) }
  }

  // A bad or unchecked surface is never let through.
  claim if result is :passed {
    is_aligned
      and readings.size > 0
      and every each in readings { -tolerance <= each.deviation <= tolerance }
  }

  if count_measured(readings) < min_points { return :unmeasured }
  if not is_aligned { return :unaligned }
  if readings.all(reading => is_within(reading.deviation, tolerance)) { :passed } else { :failed }
}

// One failed region condemns the part, even if others couldn't be judged.
pub fn judge_part(regions: [Verdict]) -> Verdict {
  claim (result is :passed) == (regions.size > 0 and every each in regions { each is :passed })
  claim (result is :failed) == any each in regions { each is :failed }

  if regions.has(:failed) { return :failed }
  if regions.has(:unaligned) { return :unaligned }
  if regions.is_empty() or regions.has(:unmeasured) { :unmeasured } else { :passed }
}
