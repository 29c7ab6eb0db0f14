// Takes one reading of each point, and tallies it under the region that the point lies on.
part of inspection

// Each core takes this many points at a time.
const batch_size = 1 << 14

// The readings of some points, by region. `contacts` is where each point lay, in order.
pub type Measured {
  pub readonly tallies: List<Tally>,
  pub readonly contacts: ProofOnly<List<Contact>>,
}
  claim every each in @contacts {
    each.site.region < @tallies.size and can_round(each.deviation())
  }
  claim every r, tally in @tallies { identical(tally.all, readings_on(r, @contacts)) }

// Whether each point has one contact.
spec fn are_contacts_of<P: Point>(
  contacts: [Contact],
  drawing: Drawing,
  points: [P],
  motion: Motion,
) -> Bool {
  contacts.size == points.size and every i, contact in contacts {
    drawing.is_contact_of(contact, motion.apply(points[i].position()))
  }
}

spec fn start_from_nearest(contacts: [Contact], drawing: Drawing) -> Bool {
  every contact in contacts { drawing.starts_from_nearest(contact) }
}

fn Measured.new(region_count: Size) -> Measured {
  claim result.tallies.size == region_count and result.contacts.is_empty()

  Measured { tallies: List.filled(region_count, Tally.new()), contacts: proof_only([]) }
}

fn Measured.append(edit self, later: Measured) {
  require later.tallies.size == @tallies.size
  claim @tallies.size == old @tallies.size
  claim identical(@contacts, old @contacts + later.contacts)

  for r, tally in later.tallies { @tallies[r].append(tally) }
  @contacts = proof_only(@contacts + later.contacts)
}

inline fn Measured.add(edit self, contacts: Contacts) {
  claim @tallies.size == old @tallies.size
  claim identical(@contacts, old @contacts + contacts.list())

  add_readings(contacts, edit @tallies)
  prove every r in 0..@tallies.size {
    identical(@tallies[r].all, readings_on(r, @contacts + contacts.list()))
  } by {
    readings_of_both(r, @contacts, contacts.list())
  }

  @contacts = proof_only(@contacts + contacts.list())
}

// Every point gives one reading, however far off it is.
fn measure_batch<P: Point>(drawing: Drawing, points: [P], motion: Motion) -> Measured {
  claim result.tallies.size == drawing.regions.size
  claim are_contacts_of(result.contacts, drawing, points, motion)
  claim if drawing.can_match(points, motion) { start_from_nearest(result.contacts, drawing) }

  var measured = Measured.new(drawing.regions.size), matcher = Matcher.new(drawing, points, motion)
  var no_guesses = List<nearest.Ids>()
  while matcher.next(edit no_guesses) {
    invariant are_contacts_of(measured.contacts, drawing, points[..matcher.done], motion)

    measured.add(matcher.contacts)
  }

  measured
}

// Returns the readings of all the points, and then those of each batch.
fn measure<P: Point>(drawing: Drawing, points: [P], motion: Motion) -> (Measured, List<Measured>) {
  claim result.0.tallies.size == drawing.regions.size
  claim are_contacts_of(result.0.contacts, drawing, points, motion)
  claim if drawing.can_match(points, motion) { start_from_nearest(result.0.contacts, drawing) }

  batches = parallel.filled_by(points.size.ceil_div(batch_size), n => {
    measure_batch(drawing, points.chunk_up_to(n, batch_size), motion)
  })

  var whole = Measured.new(drawing.regions.size)
  for n, batch in batches {
    invariant are_contacts_of(
      whole.contacts,
      drawing,
      points[..min(n * batch_size, points.size)],
      motion,
    )

    whole.append(batch)
  }

  (whole, batches)
}

fn add_readings(contacts: Contacts, edit tallies: [Tally]) {
  claim every each in contacts.list() {
    each.site.region < tallies.size and can_round(each.deviation())
  }

  claim tallies.size == old tallies.size
  claim every r in 0..tallies.size {
    identical(tallies[r].all, (old tallies)[r].all + readings_on(r, contacts.list()))
  }

  region = contacts.regions[0]
  if are_ordinary(contacts, region, tallies[region]) {
    prove every r in 0..tallies.size {
      r == region or readings_on(r, contacts.list()).size == 0
    } by {
      readings_of_one_region(region, contacts.list(), r)
    }

    proof readings_of_one_region(region, contacts.list(), region)
    tallies[region].add_ordinary(contacts.count, proof_only(readings_on(region, contacts.list())))
    return
  }

  for k in 0..contacts.count {
    invariant every each in contacts.list()[..k] {
      each.site.region < tallies.size and can_round(each.deviation())
    }

    invariant every r in 0..tallies.size {
      identical(tallies[r].all, (old tallies)[r].all + readings_on(r, contacts.list()[..k]))
    }

    tallies[contacts.regions[k]].add(reading_of(contacts.get(k)))
  }
}

// Most packets lie on one region, within its extremes so far, and only have to be counted.
simd fn are_ordinary(contacts: Contacts, region: u32, so_far: Tally) -> Bool {
  claim if result {
    every each in contacts.list() {
      each.site.region == region
        and each.is_on_surface()
        and can_round(each.deviation())
        and so_far.extremes is some(ends)
        and ends.spans(rounded(each.deviation()))
    }
  }

  ends = so_far.extremes else return false
  between = plainly_between(contacts, ends.lowest.deviation, ends.highest.deviation)
  between & lanes.mask_of(k => contacts.regions[k] == region) == lanes.all
}

// The readings of those contacts that are on this region, in order.
spec fn readings_on(region: Int, contacts: [Contact]) -> [Reading] {
  last = contacts.last() else return []
  earlier = readings_on(region, contacts[..contacts.size - 1])
  if last.site.region == region { earlier + [plain_reading(last)] } else { earlier }
}

spec fn plain_reading(contact: Contact) -> Reading {
  Reading {
    at: contact.point,
    deviation: rounded(contact.deviation()),
    is_on_surface: contact.is_on_surface(),
  }
}

// To the nearest tenth of a micrometer.
spec fn rounded(length: F64) -> Length {
  opaque

  Length.units((length * 10.0).round().to_int() else 0)
}

spec fn can_round(length: F64) -> Bool {
  opaque

  claim if -1e9 <= length <= 1e9 { result }

  (length * 10.0).round().to_int() is not none
}

// Lanes that are on the surface, and whose readings are sure to be from `low` to `high`.
inline fn plainly_between(contacts: Contacts, low: Length, high: Length) -> lanes.Mask {
  claim every k in 0..lanes.width {
    if lanes.has(result, k) and k < contacts.count {
      contacts.get(k).is_on_surface()
        and can_round(contacts.heights[k])
        and low <= plain_reading(contacts.get(k)).deviation <= high
    }
  }

  (least, most) = (least_rounded_to(low), most_rounded_to(high))
  lanes.mask_of(k => (contacts.heights[k] >= least) & (contacts.heights[k] <= most))
    & ~contacts.off_surface()
}

// A height that's 0.04 beyond a length is still rounded to it, if it's within a kilometer of 0.
inline fn least_rounded_to(low: Length) -> F64 {
  claim every height: F64 {
    if result <= height <= 1e9 { -1e9 <= height and rounded(height) >= low }
  }

  lanes.greater(units.to_float(low) - 0.04, -1e9)
}

inline fn most_rounded_to(high: Length) -> F64 {
  claim result <= 1e9
  claim every height: F64 {
    if -1e9 <= height <= result { rounded(height) <= high }
  }

  lanes.lesser(units.to_float(high) + 0.04, 1e9)
}

fn reading_of(contact: Contact) -> Reading {
  claim can_round(contact.deviation()) and identical(result, plain_reading(contact))

  tenths = (contact.deviation() * 10.0).round().to_int() else panic("coordinates are limited")
  Reading {
    at: contact.point,
    deviation: Length.units(tenths),
    is_on_surface: contact.is_on_surface(),
  }
}
