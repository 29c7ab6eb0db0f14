// Leaves a few stray points out of the alignment. They're still measured, like any others.
//
// A stray is far from the rest of the scan, and also from the drawing. A thinly scanned surface is
// only the first, and a flaw only the second. But it takes an alignment to tell what's far from the
// drawing. So this tries some guesses, and looks for one that leaves out just the points that its
// own alignment shows to be strays.
import parallel
import ./align { Alignment }
import ./crowd { Crowd }
import ./drawing { Drawing }
import ./motion { Motion }
import ./order
import ./place { Place }
import ./points { Point, Points, bits_of }
import ./sampling
import ./shortlist { Tie, keep_close, usual_ratio }
import ./suspects { Findings, max_strays }
import ./units { Vector }

// A guess is corrected by what its alignment shows, but only so often.
const max_corrections = 2

// If more lone points than this are far off, they aren't tried one by one.
const max_taken_back = 20

// A part that's pulled aside to reach a stray has an outline misfit of over this.
const pulled_aside = 0.005

const sample_size = 1000

// Both lists say where the alignment puts some points. `strays` has those that it left out, and
// also any that were too many to leave out.
pub data Aligned { alignment: Alignment, left_out: List<Vector>, strays: List<Vector> }

// `scan` has the points of `as_read`, in spatial order.
pub fn align_without_strays<P: Point>(drawing: Drawing, scan: [P], as_read: Points) -> Aligned {
  var search = Search { drawing, scan, as_read, crowd: Crowd.of(scan) }
  whole = search.try_without([]) else panic("nothing has been tried yet")
  if whole.may_be_upset() { search.try_guesses(whole.shown) }

  best = search.best()
  motion = best.place.motion
  left_out = best.left_out.map(index => motion.apply(scan[index].position()))
  kept_in = best.shown.lone_far.filter(index => not best.left_out.has(index))
  Aligned {
    alignment: best.alignment,
    strays: left_out + kept_in.map(index => motion.apply(scan[index].position())),
    left_out,
  }
}

type Search<P: Point> {
  drawing: read Drawing,
  scan: [P],
  as_read: read Points,
  crowd: Crowd<P>,
  tries: List<Try> = [],
}

// `left_out` has positions in the scan, in order. `place` is that of the other points.
type Try { left_out: List<Size>, alignment: Alignment, place: Place, shown: Findings }

// A stray may be plain to see, or the part may have been moved or turned around to reach it.
fn Try.may_be_upset(self) -> Bool {
  counts = @shown.counts
  not @shown.lone_far.is_empty()
    or counts.off_surface > 0
    or (0 < counts.lone <= max_strays and counts.in_company > 0)
    or @place.outline_misfit > pulled_aside
}

// A point is kept in unless that puts flaws elsewhere, or pulls the part off its holes and outline.
fn Search.best(self) -> Try {
  var kept = @tries.filter(each => each.left_out.size <= max_strays)
  kept = soundest(kept)
  kept = with_fewest_spread_flaws(kept)
  kept = @least_pulled_aside(kept)
  kept = with_fewest_lone_flaws(kept)
  kept.min_by(each => each.left_out.size) else panic("each rule keeps a try")
}

fn soundest(tries: [Try]) -> List<Try> {
  fewest = copy (tries.map(each => each.faults()).min() else panic("the whole scan has been tried"))
  tries.filter(each => each.faults() == fewest)
}

// The gravest comes first. A try should leave out just the strays that it shows. It should raise no
// doubt, as leaving out a thinly scanned mounting surface does. And few others should be far off.
fn Try.faults(self) -> (Bool, Bool, Int) {
  strays = @shown.strays()
  (@left_out != strays, @alignment.doubt is not none, @shown.counts.far - strays.size)
}

// A stray that tilts the part puts whole areas out of tolerance. The edge of a real flaw also moves
// with the alignment, so it takes over twice as many points to show that.
fn with_fewest_spread_flaws(tries: [Try]) -> List<Try> {
  keep_close(tries, Tie { ratio: 2.0 }, each => F64(each.shown.counts.in_company))
}

// A stray that slides the part draws it over its outline. In a small scan, two or three points by
// the outline don't show that.
fn Search.least_pulled_aside(self, tries: [Try]) -> List<Try> {
  margin = max(pulled_aside, 2.0 / F64(@scan.size + 1))
  keep_close(tries, Tie { ratio: usual_ratio, margin }, each => each.place.outline_misfit)
}

// A lone point is the part's if some alignment has it within tolerance. This comes after the other
// rules, or the part would be tilted or slid to take in a stray.
fn with_fewest_lone_flaws(tries: [Try]) -> List<Try> {
  keep_close(tries, Tie { ratio: usual_ratio }, each => F64(each.shown.counts.lone))
}

fn Search.try_guesses(edit self, whole: Findings) {
  // Finding these takes no alignment, so they have a stray that's far enough off to have ruined it.
  loners = suspects.loners(@crowd)
  for guess in [whole.strays(), loners, whole.suspects] { @follow(guess) }

  // Those guesses may have left out the few good points that say which way around the part goes, or
  // how far it slides.
  closest = @tries.min_by(each => each.shown.counts.far) else panic("the whole scan has been tried")
  far = closest.shown.lone_far
  is_agreed = far.sorted() == loners and loners == whole.strays()
  if 1 < far.size <= max_taken_back
      and (not is_agreed or @may_slide_to(far, closest.place.motion)) {
    @follow(@narrowed(far, closest.place.motion, loners))
  }
}

// Whether any of these points is in line with a surface, or is beyond a cut edge.
fn Search.may_slide_to(self, far: [Size], motion: Motion) -> Bool {
  var is_in_line = false
  @drawing.each_contact(far.map(index => @scan[index]), motion, contact => {
    if contact.height.abs() < contact.reach / 2.0 or @drawing.is_by_edge(contact.site.at) {
      is_in_line = true
    }
  })

  is_in_line
}

fn Search.follow(edit self, guess: [Size]) {
  var left_out = copy guess
  for _ in 0..=max_corrections {
    left_out = (@try_without(left_out) else return).shown.strays()
  }
}

// It's none if that has been tried, or would leave out most of the scan.
fn Search.try_without(edit self, left_out: [Size]) -> Try? {
  if 2 * left_out.size > @scan.size or @tries.any(each => each.left_out == left_out) { return none }
  alignment = @align_without(left_out)
  tried = Try {
    left_out,
    alignment,
    place: Place.of(@drawing, @sample_without(left_out), alignment.fit.motion),
    shown: suspects.find(@drawing, @crowd, alignment.fit.motion),
  }

  @tries.push(tried)
  tried
}

// The order of the points decides the alignment's samples. So the rest are put in order afresh,
// which gives just the alignment that they'd have had on their own.
fn Search.align_without(self, left_out: [Size]) -> Alignment {
  if left_out.is_empty() { return align.align(@drawing, @scan) }

  spots = Set.of(left_out.map(index => bits_of(@scan[index].position())))
  var rest = Points.new()
  for index in 0..@as_read.size() {
    if not spots.has(bits_of(@as_read.get(index))) { rest.push(@as_read.get(index)) }
  }

  match order.arrange_scan(rest) {
    :packed(points) => align.align(@drawing, points)
    :wide(points) => align.align(@drawing, points)
  }
}

fn Search.sample_without(self, left_out: [Size]) -> List<P> {
  skipped = Set.of(left_out)
  picks = sampling.picks(@scan.size, sample_size)
  picks.filter(pick => not skipped.has(pick)).map(pick => @scan[pick])
}

// Of the points that `motion` leaves far off, those that the part can't be placed to take in. Each
// is aligned along with a sample of the rest, and is taken in if that puts no more of them far off.
fn Search.narrowed(self, far: [Size], motion: Motion, loners: [Size]) -> List<Size> {
  thin = sampling.sample(loners, sample_size).filter(index => not far.has(index))
  rest = @sample_without(copy far + thin) + thin.map(index => @scan[index])
  allowed = suspects.far_count(@drawing, rest, motion)
  motions = parallel.map(far, index => {
    points = copy rest + [@scan[index]]
    found = align.align(@drawing, points).fit.motion
    if suspects.far_count(@drawing, points, found) <= allowed { found } else { motion }
  })

  best = motions.min_by(each => @still_far(far, each).size) else return []
  left = @still_far(far, best)
  if left.size == far.size { far.sorted() } else { @narrowed(left, best, loners) }
}

fn Search.still_far(self, far: [Size], motion: Motion) -> List<Size> {
  far.filter(index => suspects.far_count(@drawing, [@scan[index]], motion) > 0)
}
