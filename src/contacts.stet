// Works out contacts 16 at a time. Each lane does just what `plain_contact` does in the tests, so
// the answers are the same to the last bit. The few points that may belong to another face go to
// `site_under`.
part of drawing

pub type Count = Int where 0 <= it <= width

// The contacts of `count` points. Any lanes after those repeat the last.
pub data Contacts {
  count: Count = 0,
  points: Packet = Packet {},
  sites: Packet = Packet {},
  normals: Packet = Packet {},
  heights: Floats = [0.0; width],
  overhangs: Floats = [0.0; width],
  reaches: Floats = [0.0; width],
  tolerances: Floats = [0.0; width],
  regions: [u32; width] = [0; width],
}

pub inline fn Contacts.site(self, k: Lane) -> Site {
  Site { at: @sites.get(k), normal: @normals.get(k), region: @regions[k] }
}

pub inline fn Contacts.get(self, k: Lane) -> Contact {
  Contact { site: @site(k), point: @points.get(k), height: @heights[k], overhang: @overhangs[k] }
}

pub spec fn Contacts.list(self) -> [Contact] {
  opaque

  claim result.size == @count
  claim every k in 0..@count { identical(result[k], @get(k)) }

  range_list(0, @count).map(k => @get(k))
}

pub inline fn Contacts.used(self) -> Mask { lanes.first(@count) }

pub inline fn Contacts.off_surface(self) -> Mask {
  ~lanes.mask_of(k => @overhangs[k] <= negligible) & @used()
}

// Whether a point is metal where the drawing has none, and fails its region for that.
pub inline fn Contacts.has_strays(self) -> Bool {
  lanes.mask_of(k => @overhangs[k] > @tolerances[k]) != 0
}

// The size of each contact's deviation.
pub inline fn Contacts.distances(self) -> Floats {
  var distances = [0.0; width]
  for k in 0..width { distances[k] = @heights[k].abs() }
  if @off_surface() == 0 { return distances }
  for k in 0..width {
    slant = @heights[k].hypot(@overhangs[k])
    distances[k] = if @overhangs[k] > negligible { slant } else { distances[k] }
  }

  distances
}

// Calls `visit` with each region that's in the lanes of `among`, and with its lanes.
pub inline fn Contacts.by_region(self, among: Mask, visit: fn(Size, Mask)) {
  var rest = among
  while rest != 0 {
    region = @regions[lanes.lowest(rest)]
    alike = lanes.mask_of(k => @regions[k] == region) & rest
    visit(region, alike)
    rest &= ~alike
  }
}

// Calls `visit` with the contact of each point once it's moved, in order. It's quickest if each
// point is near the one before.
pub inline fn Drawing.each_contact<P: Point>(
  self,
  points: [P],
  motion: Motion,
  visit: fn(Contact),
) {
  @each_packet(points, motion, contacts => {
    for k in 0..contacts.count { visit(contacts.get(k)) }
  })
}

// The same, for 16 points at a time.
pub inline fn Drawing.each_packet<P: Point>(
  self,
  points: [P],
  motion: Motion,
  visit: fn(Contacts),
) {
  var no_guesses = List<Ids>()
  @each_packet_from(points, motion, edit no_guesses, visit)
}

// `guesses` is empty, or has the sites that each packet matched last time, and gets the new ones.
// They never change the answers.
pub inline fn Drawing.each_packet_from<P: Point>(
  self,
  points: [P],
  motion: Motion,
  edit guesses: [Ids],
  visit: fn(Contacts),
) {
  var matcher = Matcher.new(self, points, motion)
  while matcher.next(edit guesses) { visit(matcher.contacts) }
}

// Goes through some points a packet at a time. It moves them and finds their nearest sites a group
// of packets at a time, and keeps those in `packets` and `ids`.
pub type Matcher<P: Point> {
  pub readonly drawing: read Drawing,
  pub readonly points: [P],
  pub readonly motion: Motion,
  pub readonly done: Size = 0,  // how many points have had their contacts
  pub readonly contacts: Contacts = Contacts {},
  packets: [Packet; group_size] = [Packet {}; group_size],
  ids: [Ids; group_size] = [[0; width]; group_size],
  wave: nearest.Wave,
}
  claim @done == @points.size or (@done < @points.size and @done % width == 0)
  claim if @done < @points.size and @done % group_points != 0 {
    has_moved(@packets, @points[@done - @done % group_points..], @motion)
  }

pub inline fn Matcher.new<P: Point>(drawing: Drawing, points: [P], motion: Motion) -> Matcher<P> {
  Matcher { drawing, points, motion, wave: nearest.Wave.new() }
}

// Puts the next points' contacts in `contacts`, or returns false if there are no more.
pub fn Matcher.next(edit self, edit guesses: [Ids]) -> Bool {
  claim identical(@drawing, old @drawing)
    and identical(@points, old @points)
    and identical(@motion, old @motion)
  claim result == (old @done < @points.size)
  claim @done == old @done + if result { @contacts.count } else { 0 }
  claim if result {
    every k, contact in @contacts.list() {
      @drawing.is_contact_of(contact, @motion.apply(@points[old @done + k].position()))
    }
  }

  if @done == @points.size { return false }
  if @done % group_points == 0 {
    group = @points.chunk_up_to(@done / group_points, group_points)
    (first, count) = (@done / width, group.size.ceil_div(width))
    move_points(group, @motion, edit @packets)
    @ids[0][0] = nearest.no_guess
    if not guesses.is_empty() { @ids[..count].copy_from(guesses[first..first + count]) }
    @drawing.tree.nearest_each(@packets, count, edit @ids, edit @wave)
    if not guesses.is_empty() { guesses[first..first + count].copy_from(@ids[..count]) }
  }

  n = @done % group_points / width
  @contacts.count = min(@points.size - @done, width)
  @drawing.measure(@packets[n], @ids[n], edit @contacts)
  @done += @contacts.count
  true
}

// Whether the packets start with these points, or with as many as they have room for.
spec fn has_moved<P: Point>(packets: [Packet], points: [P], motion: Motion) -> Bool {
  every n in 0..packets.size {
    every k in 0..width {
      if n * width + k < points.size {
        identical(packets[n].get(k), motion.apply(points[n * width + k].position()))
      }
    }
  }
}

fn move_points<P: Point>(points: [P], motion: Motion, edit packets: [Packet; group_size]) {
  claim has_moved(packets, points, motion)

  full = points.size / width
  move_runs(points, motion, edit packets[..full])
  if points.size % width == 0 { return }
  for k in 0..width {
    packets[full].set(k, motion.apply(points[min(full * width + k, points.size - 1)].position()))
  }
}

simd fn move_runs<P: Point>(points: [P], motion: Motion, edit packets: [Packet]) {
  claim has_moved(packets, points, motion)

  for n, edit packet in packets {
    run = points[n * width..(n + 1) * width]
    for k in 0..width { packet.set(k, motion.apply(run[k].position())) }
  }
}

pub spec fn Drawing.is_contact_of(self, contact: Contact, point: Vector) -> Bool {
  identical(contact.point, point)
}

simd fn Drawing.measure(self, points: Packet, nearest_ids: Ids, edit contacts: Contacts) {
  claim contacts.count == old contacts.count
  claim every k in 0..width { @is_contact_of(contacts.get(k), points.get(k)) }

  contacts.points = points
  Unsure { by_edge, far } = @look_up(nearest_ids, edit contacts)
  var unsure = by_edge
  if @sheet is some(sheet) {
    low = lanes.mask_of(k => contacts.heights[k] <= sheet.thickness / -10.0) & far & ~by_edge
    if low != 0 { unsure |= @near_backs(contacts, low, sheet) }
  }

  if unsure != 0 { @look_further(nearest_ids, unsure, edit contacts) }
}

fn Drawing.look_further(self, nearest_ids: Ids, unsure: Mask, edit contacts: Contacts) {
  var ids = nearest_ids
  lanes.visit(unsure, k => { ids[k] = @site_under(ids[k], contacts.points.get(k)) })
  if ids != nearest_ids { _ = @look_up(ids, edit contacts) }
}

// The lanes whose sites are by a sharp edge, and those that are beyond their sites' clearance.
type Unsure { by_edge: Mask, far: Mask }

// Fills in the contacts of the points with these sites.
simd fn Drawing.look_up(self, ids: Ids, edit contacts: Contacts) -> Unsure {
  var face_ids = [u32(0); width], squares = [0.0; width], alongs = [0.0; width]
  match @tree.points {
    :packed(points) => @gather(points, ids, edit contacts.sites, edit face_ids)
    :wide(points) => @gather(points, ids, edit contacts.sites, edit face_ids)
  }

  for k in 0..width {
    squares[k] = (contacts.points.get(k) - contacts.sites.get(k)).length_squared()
  }

  // The first face goes in every lane. There's seldom another.
  first = @faces[face_ids[0]]
  for k in 0..width {
    contacts.normals.set(k, first.normal)
    (contacts.reaches[k], contacts.tolerances[k]) = (first.reach, first.tolerance)
  }

  contacts.regions = [first.region; width]
  var rest = lanes.mask_of(k => face_ids[k] != face_ids[0])
  var unsure = first.unsure(~rest, squares)
  while rest != 0 {
    face_id = face_ids[lanes.lowest(rest)]
    alike = lanes.mask_of(k => face_ids[k] == face_id)
    face = @faces[face_id]
    lanes.put(edit contacts.normals.x, alike, face.normal.x)
    lanes.put(edit contacts.normals.y, alike, face.normal.y)
    lanes.put(edit contacts.normals.z, alike, face.normal.z)
    lanes.put(edit contacts.reaches, alike, face.reach)
    lanes.put(edit contacts.tolerances, alike, face.tolerance)
    lanes.put(edit contacts.regions, alike, face.region)
    more = face.unsure(alike, squares)
    unsure = Unsure { by_edge: unsure.by_edge | more.by_edge, far: unsure.far | more.far }
    rest &= ~alike
  }

  for k in 0..width {
    contacts.heights[k] = contacts.site(k).height_of(contacts.points.get(k))
    alongs[k] = contacts.site(k).offset_along(contacts.points.get(k)).length_squared()
  }

  // Most points are well inside their disks, and need no square root.
  if lanes.mask_of(k => alongs[k] >= 0.999 * contacts.reaches[k] * contacts.reaches[k]) == 0 {
    contacts.overhangs = [0.0; width]
  } else {
    for k in 0..width {
      contacts.overhangs[k] = greater(alongs[k].sqrt() - contacts.reaches[k], 0.0)
    }
  }

  unsure
}

inline fn Drawing.gather<P: Point>(
  self,
  points: [P],
  ids: Ids,
  edit sites: Packet,
  edit face_ids: [u32; width],
) {
  all_face_ids = @face_ids[..points.size]
  for k in 0..width {
    sites.set(k, points[ids[k]].position())
    face_ids[k] = all_face_ids[ids[k]]
  }
}

inline fn Face.unsure(self, alike: Mask, squared_distances: Floats) -> Unsure {
  Unsure {
    by_edge: if @edge_reach == 0.0 { 0 } else { alike },
    far: alike & lanes.mask_of(k => squared_distances[k] >= @clearance * @clearance),
  }
}

// Those of the `low` lanes that may have the back of the sheet within their limit. One search
// clears all the lanes that face the same way.
inline fn Drawing.near_backs(self, contacts: Contacts, low: Mask, sheet: Sheet) -> Mask {
  var rest = low, near: Mask = 0
  while rest != 0 {
    first = lanes.lowest(rest)
    (site, center) = (contacts.site(first), contacts.points.get(first))
    alike = rest & lanes.mask_of(k => contacts.normals.get(k) == site.normal)
    var radii = [F32(0); width]
    for k in 0..width {
      point = contacts.points.get(k)
      radius = F32(sheet.squared_limit(contacts.site(k), point)).sqrt()
        + F32((point - center).length_squared()).sqrt()
      radii[k] = if lanes.has(alike, k) { radius } else { 0.0 }
    }

    limit = (F64(lanes.greatest(radii)) * 1.001 + negligible).powi(2)
    if @tree.may_have(center, limit, site.back_ways()) { near |= alike }
    rest &= ~alike
  }

  near
}
