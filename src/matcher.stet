// Moves a scan's points, and gives each of them one contact.
part of drawing

// Goes through some points a packet at a time. It moves them and finds their nearest sites a group
// of packets at a time, and keeps those in `packets` and `ids`.
pub type Matcher<P: Point> {
  pub readonly drawing: read Drawing,
  pub readonly points: [P],
  pub readonly motion: Motion,
  pub readonly done: Size = 0,  // how many points have had their contacts
  pub readonly contacts: Contacts = Contacts {},
  packets: [Packet; group_size] = [Packet {}; group_size],
  ids: [Ids; group_size] = [[0; width]; group_size],
  wave: nearest.Wave,
}
  claim @done == @points.size or (@done < @points.size and @done % width == 0)
  claim if @done < @points.size and @done % group_points != 0 {
    has_moved(@packets, @points[@done - @done % group_points..], @motion)
  }

  claim if @done < @points.size
      and @done % group_points != 0
      and @drawing.can_match(@points, @motion) {
        every n in 0..group_size {
          if @done - @done % group_points + n * width < @points.size {
            @drawing.tree.are_winners(@packets[n], @ids[n])
          }
        }
      }

pub inline fn Matcher.new<P: Point>(drawing: Drawing, points: [P], motion: Motion) -> Matcher<P> {
  Matcher { drawing, points, motion, wave: nearest.Wave.new() }
}

// Puts the next points' contacts in `contacts`, or returns false if there are no more.
pub fn Matcher.next(edit self, edit guesses: [Ids]) -> Bool {
  claim identical(@drawing, old @drawing)
    and identical(@points, old @points)
    and identical(@motion, old @motion)
  claim result == (old @done < @points.size)
  claim @done == old @done + if result { @contacts.count } else { 0 }
  claim if result {
    every k, contact in @contacts.list() {
      @drawing.is_contact_of(contact, @motion.apply(@points[old @done + k].position()))
    }
  }

  claim if result and @drawing.can_match(@points, @motion) {
    every contact in @contacts.list() { @drawing.starts_from_nearest(contact) }
  }

  if @done == @points.size { return false }
  if @done % group_points == 0 {
    group = @points.chunk_up_to(@done / group_points, group_points)
    (first, count) = (@done / width, group.size.ceil_div(width))
    move_points(group, @motion, edit @packets)
    @ids[0][0] = nearest.no_guess
    if not guesses.is_empty() { @ids[..count].copy_from(guesses[first..first + count]) }
    @drawing.tree.nearest_each(@packets, count, edit @ids, edit @wave)
    if not guesses.is_empty() { guesses[first..first + count].copy_from(@ids[..count]) }
  }

  n = @done % group_points / width
  @contacts.count = min(@points.size - @done, width)
  @drawing.measure(@packets[n], @ids[n], edit @contacts)
  @done += @contacts.count
  true
}

fn move_points<P: Point>(points: [P], motion: Motion, edit packets: [Packet; group_size]) {
  claim has_moved(packets, points, motion)

  full = points.size / width
  move_runs(points, motion, edit packets[..full])
  if points.size % width == 0 { return }
  for k in 0..width {
    packets[full].set(k, motion.apply(points[min(full * width + k, points.size - 1)].position()))
  }
}

simd fn move_runs<P: Point>(points: [P], motion: Motion, edit packets: [Packet]) {
  claim has_moved(packets, points, motion)

  for n, edit packet in packets {
    run = points[n * width..(n + 1) * width]
    for k in 0..width { packet.set(k, motion.apply(run[k].position())) }
  }
}
