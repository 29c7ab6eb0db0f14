// At a shallow bend, a fit slides the part a long way to bring a flange a little nearer. So even a
// flange that's within its tolerance can draw its root onto a mounting surface, or the part over an
// outline. This puts the part back where a hinged fit has it.
part of align

// `alignment` is that of the scan once it's bent back by `pose`. The hinged fit begins at `start`.
fn Springs.reseated<P: Point>(
  self,
  scan: [P],
  alignment: Alignment,
  pose: Pose,
  start: Pose,
) -> Alignment {
  before = @drawing.contacts(pose.bent_back(@flats, @points), alignment.fit.motion)
  is_same_way = start.motion.is_same_way(alignment.fit.motion)
  if alignment.doubt is none and is_same_way and @off_seat_count(before) == 0 { return alignment }

  snug = @fine_fit(start)
  fitter = @fitter.without_sliding()
  motion = fitter.fit(@points, snug.motion, rough_rounds).motion
  after = @drawing.contacts(snug.bent_back(@flats, @points), motion)
  is_better = if alignment.doubt is not none {
    2 * @flaw_count(after) < after.size
  } else if is_same_way {
    2 * @off_seat_count(after) < @off_seat_count(before)
      and @flaw_count(after) < @flaw_count(before)
      and @was_misplaced(before, after)
  } else {
    2 * @flaw_count(after) < @flaw_count(before)
      and @off_seat_count(after) <= @off_seat_count(before)
  }

  if not is_better { return alignment }
  reseated = Alignment.of(fitter.fit(scan, motion), fitter.motions_to_hold())
  if reseated.doubt is none { reseated } else { alignment }
}

// Whether the part was over an outline, had a flange's root on a mounting surface, or had much of
// one slanting through the sheet. Otherwise it only has a dent or a bump, which mustn't be hidden
// on a cut edge or on the other side.
fn Springs.was_misplaced(self, before: [Contact], after: [Contact]) -> Bool {
  for k, was in before {
    now = after[k]
    if not @is_off_seat(was) or @is_flaw(now) { continue }
    is_on_flange = not @is_on_mount(now) and was.site.normal.dot(now.site.normal).abs() > 0.5
    if is_on_flange or not was.is_on_surface() { return true }
  }

  4 * @off_seat_count(before) > before.count(each => @is_on_mount(each))
}

fn Springs.flaw_count(self, contacts: [Contact]) -> Size { contacts.count(each => @is_flaw(each)) }

fn Springs.off_seat_count(self, contacts: [Contact]) -> Size {
  contacts.count(each => @is_off_seat(each))
}

fn Springs.is_on_mount(self, contact: Contact) -> Bool {
  @drawing.regions[contact.site.region].is_mounting
}

fn Springs.is_flaw(self, contact: Contact) -> Bool {
  contact.deviation().abs() > @drawing.tolerance_at(contact)
}

// Whether it's a flaw on a mounting surface, or beyond an outline.
fn Springs.is_off_seat(self, contact: Contact) -> Bool {
  @is_flaw(contact) and (@is_on_mount(contact) or not contact.is_on_surface())
}
