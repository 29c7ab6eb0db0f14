// What's kept of a region's readings, which is all that its verdict needs.
import ./units { Length, Tolerance, Vector }

// How far one scanned point is from the drawing. It's positive on the side that the surface faces.
pub data Reading {
  at: Vector,  // where the point is once it's aligned
  deviation: Length,
  is_on_surface: Bool,  // This is false for a point beyond the surface's edge.
}

// Of equal readings, these are the first.
pub data Extremes { lowest: Reading, highest: Reading }

// A point beyond the edge can fail a region, but doesn't help to measure it. `all` has every
// reading for the claims to speak of, and takes no room.
pub type Tally {
  pub readonly measured: Size = 0,
  pub readonly beyond: Size = 0,
  pub readonly extremes: Extremes? = none,
  pub readonly all: ProofOnly<List<Reading>> = proof_only([]),
}
  // Each reading is counted once.
  claim @measured == @all.count(each => each.is_on_surface)
  claim @measured + @beyond == @all.size

  // The lowest and the highest are real readings, they're in order, and the rest are between them.
  claim (@extremes is none) == @all.is_empty()
  claim if @extremes is some(ends) { is_among(ends.lowest, @all) and is_among(ends.highest, @all) }

  claim if @extremes is some(ends) { ends.lowest.deviation <= ends.highest.deviation }
  claim every each in @all { @extremes is some(ends) and ends.spans(each.deviation) }

spec fn is_among(reading: Reading, readings: [Reading]) -> Bool {
  any each in readings { identical(each, reading) }
}

pub spec fn Extremes.spans(self, deviation: Length) -> Bool {
  @lowest.deviation <= deviation <= @highest.deviation
}

pub fn Tally.new() -> Tally {
  claim result.all.is_empty()

  Tally {}
}

pub fn Tally.size(self) -> Size { @measured + @beyond }

pub fn is_within(deviation: Length, tolerance: Tolerance) -> Bool { deviation.abs() <= tolerance }

pub fn Tally.has_flaws(self, tolerance: Tolerance) -> Bool {
  claim result == any each in @all { each.deviation < -tolerance or each.deviation > tolerance }

  @extremes is some(ends)
    and not (is_within(ends.lowest.deviation, tolerance)
      and is_within(ends.highest.deviation, tolerance))
}

pub fn Tally.add(edit self, reading: Reading) {
  claim identical(@all, old @all + [reading])

  if reading.is_on_surface { @measured += 1 } else { @beyond += 1 }
  @extremes = widened(@extremes, Extremes { lowest: reading, highest: reading })
  @all = proof_only(@all + [reading])
}

// Adds readings without looking at them, if they're known to change nothing but the count.
pub inline fn Tally.add_ordinary(edit self, count: Size, readings: ProofOnly<List<Reading>>) {
  proved require count == readings.size
  proved require every each in readings {
    each.is_on_surface and @extremes is some(ends) and ends.spans(each.deviation)
  }

  claim identical(@all, old @all + readings)

  @measured += count
  @all = proof_only(@all + readings)
}

// Adds the readings that came after these.
pub fn Tally.append(edit self, later: Tally) {
  claim identical(@all, old @all + later.all)

  @measured += later.measured
  @beyond += later.beyond
  if later.extremes is some(more) { @extremes = widened(@extremes, more) }
  @all = proof_only(@all + later.all)
}

fn widened(extremes: Extremes?, later: Extremes) -> Extremes {
  Extremes { lowest, highest } = extremes else return later
  Extremes {
    lowest: if later.lowest.deviation < lowest.deviation { later.lowest } else { lowest },
    highest: if later.highest.deviation > highest.deviation { later.highest } else { highest },
  }
}
