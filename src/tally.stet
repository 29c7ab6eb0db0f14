// What's kept of a region's readings, which is all that its verdict needs.
import ./units { Length, Tolerance, Vector }

// How far one scanned point is from the drawing. It's positive on the side that the surface faces.
pub data Reading {
  at: Vector,  // where the point is once it's aligned
  deviation: Length,
  is_on_surface: Bool,  // This is false for a point beyond the surface's edge.
}

// Of equal readings, these are the first.
pub data Extremes { lowest: Reading, highest: Reading }

pub data Tally {
  measured: Size = 0,  // A point beyond the edge can fail a region, but doesn't help to measure it.
  beyond: Size = 0,
  extremes: Extremes? = none,
}

pub fn Tally.size(self) -> Size { @measured + @beyond }

// Whether there are readings on both sides of this deviation, or at it.
pub fn Tally.spans(self, deviation: Length) -> Bool {
  @extremes is some(each) and each.lowest.deviation <= deviation <= each.highest.deviation
}

pub fn is_within(deviation: Length, tolerance: Tolerance) -> Bool { deviation.abs() <= tolerance }

pub fn Tally.has_flaws(self, tolerance: Tolerance) -> Bool {
  @extremes is some(ends)
    and not (is_within(ends.lowest.deviation, tolerance)
      and is_within(ends.highest.deviation, tolerance))
}

pub fn Tally.add(edit self, reading: Reading) {
  // No reading, new or old, is left outside the extremes.
  claim @spans(reading.deviation)
  claim every each: Length {
    if (old self).spans(each) { @spans(each) }
  }

  claim @measured == old @measured + Int(reading.is_on_surface)

  if reading.is_on_surface { @measured += 1 } else { @beyond += 1 }
  @extremes = widened(@extremes, Extremes { lowest: reading, highest: reading })
}

// Adds the readings that came after these.
pub fn Tally.append(edit self, later: Tally) {
  claim every each: Length {
    if (old self).spans(each) or later.spans(each) { @spans(each) }
  }

  claim @measured == old @measured + later.measured

  @measured += later.measured
  @beyond += later.beyond
  if later.extremes is some(more) { @extremes = widened(@extremes, more) }
}

fn widened(extremes: Extremes?, later: Extremes) -> Extremes {
  Extremes { lowest, highest } = extremes else return later
  Extremes {
    lowest: if later.lowest.deviation < lowest.deviation { later.lowest } else { lowest },
    highest: if later.highest.deviation > highest.deviation { later.highest } else { highest },
  }
}
