// Helps a fit to settle, by braking it when it goes to and fro, and by stopping a slide that no
// longer matters.
import ./solver { Six }

pub type Pace {
  pub readonly is_sliding: Bool,  // whether the fit still makes the free motions
  pub readonly gain: F64 = 1.0,   // the share of a step that it takes
  max_gain: F64 = 1.0,
  last_step: Six = [0.0; 6],
}

pub fn Pace.new(may_slide: Bool) -> Pace { Pace { is_sliding: may_slide } }

// `change` is how much this round's step would change the readings off the mounting surfaces.
pub fn Pace.adjust(edit self, round: Size, step: Six, change: F64) {
  if is_wandering(round, change) { @is_sliding = false }
  @adjust_gain(round, step)
}

// A point that's midway between two sites can send the fit back and forth forever. So the gain
// drops each time that it turns back, and recovers slowly while it doesn't.
fn Pace.adjust_gain(edit self, round: Size, step: Six) {
  if turns_back(step, @last_step) {
    if is_circling(round, step) { @max_gain = @gain / 2.0 }
    @gain /= braking(step, @last_step)
  } else {
    @gain = min(@gain * 1.2, @max_gain)
  }

  @last_step = step
}

// Whether a step goes against the last one, and isn't much shorter.
fn turns_back(step: Six, last: Six) -> Bool {
  solver.dot(step, last) < 0.0 and solver.dot(step, step) > 0.5 * solver.dot(last, last)
}

// Points that keep changing sites can lead a fit around a small circle, on which the gain has time
// to recover. That's assumed once it has had many rounds, and has only a few micrometers to go.
fn is_circling(round: Size, step: Six) -> Bool { round >= 30 and solver.dot(step, step) < 25.0 }

// A shallow bend hardly holds the free motions, so the rounding of the coordinates can keep the
// part sliding to and fro. Once that changes the readings by under a micrometer, it's stopped.
fn is_wandering(round: Size, change: F64) -> Bool { round >= 50 and change < 1.0 }

// A long step back after many short ones forward is cut down to half of the last of them, or the
// gain would recover before the next one.
fn braking(step: Six, last: Six) -> F64 {
  2.0 * (solver.dot(step, step) / solver.dot(last, last)).sqrt().clamp(1.0, 32.0)
}
