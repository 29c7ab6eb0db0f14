// Aligns a scan however the part lay on the table. A fit only finds the best position near its
// start, so this tries several starts on a sample, and then fits the whole scan from the best.
import parallel
import extra/space { Mat3, Quat }
import ./drawing { Drawing }
import ./fit { Fitter }
import ./motion { Motion }
import ./sampling
import ./spread { Spread }
import ./units { Vector }

const rough_sample_size = 1000
const rough_rounds = 30
const fine_sample_size = 30_000

// The reasons not to trust an alignment.
pub table Doubt    | reason: Str {
  unsettled        | "the fit didn't settle"
  unmeasured_mount | "a mounting surface has too few points"
  loose_mounts     | "too little of the mounting surfaces was scanned to hold the part"
}

// `held` is how many of the six rigid motions the mounting surfaces decided.
pub data Alignment { motion: Motion, held: Size, doubt: Doubt? }

// `scan` should be in spatial order, which makes it quicker and its samples even.
pub fn align(drawing: Drawing, scan: [Vector]) -> Alignment {
  if scan.is_empty() {
    return Alignment { motion: Motion.identity(), held: 0, doubt: :unmeasured_mount }
  }

  fitter = Fitter.new(drawing)
  rough = rough_fit(drawing, fitter, sampling.sample(scan, rough_sample_size))
  close = fitter.fit(sampling.sample(scan, fine_sample_size), rough)
  fit = if scan.size > fine_sample_size { fitter.fit(scan, close.motion) } else { close }

  doubt: Doubt? = if not fit.is_settled {
    :unsettled
  } else if fit.held < fitter.motions_to_hold() {
    :loose_mounts
  } else {
    none
  }

  Alignment { motion: fit.motion, held: fit.held, doubt }
}

fn rough_fit(drawing: Drawing, fitter: Fitter, sample: [Vector]) -> Motion {
  whole_part = fitter.without_mounts()
  tries = parallel.map(starts(drawing, sample), start => {
    motion = whole_part.fit(sample, start, rough_rounds).motion
    (motion, misfit(drawing, sample, motion))
  })

  // A symmetric part fits more than one way, so the one that's turned least wins a close contest.
  best = tries.min_by(((_, score)) => score) else panic("there are always starts")
  (motion, _) = tries
      .filter(((_, score)) => score <= best.1 * 1.5 + 0.1)
      .min_by(((each, _)) => each.angle())
    else panic("the best one is left")
  motion
}

// The scan as it lies, the scan centered on the drawing, and the 24 ways to line up their axes. Any
// axis may go to any other, since a part can be about as wide as it's long.
fn starts(drawing: Drawing, sample: [Vector]) -> List<Motion> {
  from = Spread.of([copy sample])
  to = Spread.of([sampling.sample(drawing.sites, fine_sample_size).map(site => site.at)])
  var motions: List<Motion> = [
    Motion.identity(),
    Motion.carrying(Quat.identity(), from.center, to.center),
  ]
  back = Mat3 { x: from.axes[0], y: from.axes[1], z: from.axes[2] }.transpose()
  directions = to.axes.flat_map(axis => [axis, -axis])
  for i, x in directions {
    for j, y in directions {
      if i / 2 == j / 2 { continue }
      turn = Quat.from_mat3(Mat3 { x, y, z: x.cross(y) }.times(back))
        else panic("both sets of axes are right-handed")
      motions.push(Motion.carrying(turn, from.center, to.center))
    }
  }

  motions
}

// The mean distance from the drawing, leaving out as much as every region allows. So a good part's
// noise counts for nothing, and one small feature can tell which way around it goes.
fn misfit(drawing: Drawing, sample: [Vector], motion: Motion) -> F64 {
  tightest =
    drawing.regions.map(region => region.tolerance).min() else panic("a drawing has regions")
  var total = 0.0
  drawing.each_contact(sample, motion, contact => {
    total += max(contact.deviation().abs() - units.to_float(tightest), 0.0)
  })

  total / F64(sample.size)
}
