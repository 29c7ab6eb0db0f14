// At a shallow bend, a fit slides the part a long way to bring a flange a little nearer. So even a
// flange that's within its tolerance can draw its root onto a mounting surface, or the part over an
// outline. This puts the part back where a hinged fit has it.
part of align

// The reasons to try the part in another place.
type Trouble =
  | doubted    // The alignment isn't trusted.
  | wrong_way  // The hinged fit has the part another way around.
  | off_seat   // There are flaws on a mounting surface, or beyond an outline.

// It's none if the proposal has no trouble that moving the part would cure.
fn SpringSearch.reseated<P: Point>(self, scan: [P], proposal: Proposal) -> Alignment? {
  start = proposal.rival else proposal.pose
  before = @contacts(proposal.pose, proposal.alignment.fit.motion)
  trouble = try @trouble_with(proposal.alignment, start, before)

  // The hinged fit settles the free motions, so that no flange can slide the part again.
  hinged = @fine_fit(start)
  fitter = @fitter.without_sliding()
  motion = fitter.fit(@points, hinged.motion, rough_rounds).motion
  if not @is_cured(trouble, before, @contacts(hinged, motion)) { return none }

  reseated = Alignment.of(fitter.fit(scan, motion), fitter.motions_to_hold())
  if reseated.doubt is none { reseated } else { none }
}

// Those of the fine sample, once it's bent back by `pose` and moved by `motion`.
fn SpringSearch.contacts(self, pose: Pose, motion: Motion) -> List<Contact> {
  @drawing.contacts(pose.bent_back(@flats, @points), motion)
}

fn SpringSearch.trouble_with(
  self,
  alignment: Alignment,
  hinged: Pose,
  contacts: [Contact],
) -> Trouble? {
  if alignment.doubt is not none { return :doubted }
  if not hinged.motion.is_same_way(alignment.fit.motion) { return :wrong_way }
  if @off_seat_count(contacts) > 0 { :off_seat } else { none }
}

// Moving a part could hide a real flaw, so the sounder its old place was, the more it takes.
fn SpringSearch.is_cured(self, trouble: Trouble, before: [Contact], after: [Contact]) -> Bool {
  (flaws_before, flaws_after) = (@flaw_count(before), @flaw_count(after))
  (off_before, off_after) = (@off_seat_count(before), @off_seat_count(after))
  match trouble {
    // The old readings mean nothing, so it's enough that most of the new ones are in tolerance.
    :doubted => 2 * flaws_after < after.size
    // Turning the part around has to cure most of its flaws, and seat it no worse.
    :wrong_way => 2 * flaws_after < flaws_before and off_after <= off_before
    // Most of those flaws have to go, and not just to another region. They also mustn't be real.
    :off_seat =>
      2 * off_after < off_before and flaws_after < flaws_before and @was_misplaced(before, after)
  }
}

// Whether the part was over an outline, had a flange's root on a mounting surface, or had much of
// one slanting through the sheet. Otherwise it only has a dent or a bump, which mustn't be hidden
// on a cut edge or on the other side.
fn SpringSearch.was_misplaced(self, before: [Contact], after: [Contact]) -> Bool {
  for k, was in before {
    now = after[k]
    if not @is_off_seat(was) or @is_flaw(now) { continue }
    is_on_flange = not @is_on_mount(now) and was.site.normal.dot(now.site.normal).abs() > 0.5
    if is_on_flange or not was.is_on_surface() { return true }
  }

  4 * @off_seat_count(before) > before.count(each => @is_on_mount(each))
}

fn SpringSearch.flaw_count(self, contacts: [Contact]) -> Size {
  contacts.count(each => @is_flaw(each))
}

fn SpringSearch.off_seat_count(self, contacts: [Contact]) -> Size {
  contacts.count(each => @is_off_seat(each))
}

fn SpringSearch.is_on_mount(self, contact: Contact) -> Bool {
  @drawing.regions[contact.site.region].is_mounting
}

fn SpringSearch.is_flaw(self, contact: Contact) -> Bool {
  contact.deviation().abs() > @drawing.tolerance_at(contact)
}

// Whether it's a flaw on a mounting surface, or beyond an outline.
fn SpringSearch.is_off_seat(self, contact: Contact) -> Bool {
  @is_flaw(contact) and (@is_on_mount(contact) or not contact.is_on_surface())
}
