// Works out contacts 16 at a time. Each lane does just what `plain_contact` does in the tests, so
// the answers are the same to the last bit. The few points that may belong to another face go to
// `site_under`.
part of drawing

pub type Count = Int where 0 <= it <= width

// The contacts of `count` points. Any lanes after those repeat the last.
pub data Contacts {
  count: Count = 0,
  points: Packet = Packet {},
  sites: Packet = Packet {},
  normals: Packet = Packet {},
  heights: Floats = [0.0; width],
  overhangs: Floats = [0.0; width],
  reaches: Floats = [0.0; width],
  tolerances: Floats = [0.0; width],
  regions: [u32; width] = [0; width],
}

pub inline fn Contacts.site(self, k: Lane) -> Site {
  Site { at: @sites.get(k), normal: @normals.get(k), region: @regions[k] }
}

pub inline fn Contacts.get(self, k: Lane) -> Contact {
  Contact { site: @site(k), point: @points.get(k), height: @heights[k], overhang: @overhangs[k] }
}

pub spec fn Contacts.list(self) -> [Contact] {
  opaque

  claim result.size == @count
  claim every k in 0..@count { identical(result[k], @get(k)) }

  range_list(0, @count).map(k => @get(k))
}

pub inline fn Contacts.used(self) -> Mask { lanes.first(@count) }

pub inline fn Contacts.off_surface(self) -> Mask {
  ~lanes.mask_of(k => @overhangs[k] <= negligible) & @used()
}

// Whether a point is metal where the drawing has none, and fails its region for that.
pub inline fn Contacts.has_strays(self) -> Bool {
  lanes.mask_of(k => @overhangs[k] > @tolerances[k]) != 0
}

// The size of each contact's deviation.
pub inline fn Contacts.distances(self) -> Floats {
  var distances = [0.0; width]
  for k in 0..width { distances[k] = @heights[k].abs() }
  if @off_surface() == 0 { return distances }
  for k in 0..width {
    slant = @heights[k].hypot(@overhangs[k])
    distances[k] = if @overhangs[k] > negligible { slant } else { distances[k] }
  }

  distances
}

// Calls `visit` with each region that's in the lanes of `among`, and with its lanes.
pub inline fn Contacts.by_region(self, among: Mask, visit: fn(Size, Mask)) {
  var rest = among
  while rest != 0 {
    region = @regions[lanes.lowest(rest)]
    alike = lanes.mask_of(k => @regions[k] == region) & rest
    visit(region, alike)
    rest &= ~alike
  }
}

// Calls `visit` with the contact of each point once it's moved, in order. It's quickest if each
// point is near the one before.
pub inline fn Drawing.each_contact<P: Point>(
  self,
  points: [P],
  motion: Motion,
  visit: fn(Contact),
) {
  @each_packet(points, motion, contacts => {
    for k in 0..contacts.count { visit(contacts.get(k)) }
  })
}

// The same, for 16 points at a time.
pub inline fn Drawing.each_packet<P: Point>(
  self,
  points: [P],
  motion: Motion,
  visit: fn(Contacts),
) {
  var no_guesses = List<Ids>()
  @each_packet_from(points, motion, edit no_guesses, visit)
}

// `guesses` is empty, or has the sites that each packet matched last time, and gets the new ones.
// They never change the answers.
pub inline fn Drawing.each_packet_from<P: Point>(
  self,
  points: [P],
  motion: Motion,
  edit guesses: [Ids],
  visit: fn(Contacts),
) {
  var matcher = Matcher.new(self, points, motion)
  while matcher.next(edit guesses) { visit(matcher.contacts) }
}

// Goes through some points a packet at a time. It moves them and finds their nearest sites a group
// of packets at a time, and keeps those in `packets` and `ids`.
pub type Matcher<P: Point> {
  pub readonly drawing: read Drawing,
  pub readonly points: [P],
  pub readonly motion: Motion,
  pub readonly done: Size = 0,  // how many points have had their contacts
  pub readonly contacts: Contacts = Contacts {},
  packets: [Packet; group_size] = [Packet {}; group_size],
  ids: [Ids; group_size] = [[0; width]; group_size],
  wave: nearest.Wave,
}
  claim @done == @points.size or (@done < @points.size and @done % width == 0)
  claim if @done < @points.size and @done % group_points != 0 {
    has_moved(@packets, @points[@done - @done % group_points..], @motion)
  }

  claim if @done < @points.size
      and @done % group_points != 0
      and @drawing.can_match(@points, @motion) {
        every n in 0..group_size {
          if @done - @done % group_points + n * width < @points.size {
            @drawing.tree.are_winners(@packets[n], @ids[n])
          }
        }
      }

pub inline fn Matcher.new<P: Point>(drawing: Drawing, points: [P], motion: Motion) -> Matcher<P> {
  Matcher { drawing, points, motion, wave: nearest.Wave.new() }
}

// Puts the next points' contacts in `contacts`, or returns false if there are no more.
pub fn Matcher.next(edit self, edit guesses: [Ids]) -> Bool {
  claim identical(@drawing, old @drawing)
    and identical(@points, old @points)
    and identical(@motion, old @motion)
  claim result == (old @done < @points.size)
  claim @done == old @done + if result { @contacts.count } else { 0 }
  claim if result {
    every k, contact in @contacts.list() {
      @drawing.is_contact_of(contact, @motion.apply(@points[old @done + k].position()))
    }
  }

  claim if result and @drawing.can_match(@points, @motion) {
    every contact in @contacts.list() { @drawing.starts_from_nearest(contact) }
  }

  if @done == @points.size { return false }
  if @done % group_points == 0 {
    group = @points.chunk_up_to(@done / group_points, group_points)
    (first, count) = (@done / width, group.size.ceil_div(width))
    move_points(group, @motion, edit @packets)
    @ids[0][0] = nearest.no_guess
    if not guesses.is_empty() { @ids[..count].copy_from(guesses[first..first + count]) }
    @drawing.tree.nearest_each(@packets, count, edit @ids, edit @wave)
    if not guesses.is_empty() { guesses[first..first + count].copy_from(@ids[..count]) }
  }

  n = @done % group_points / width
  @contacts.count = min(@points.size - @done, width)
  @drawing.measure(@packets[n], @ids[n], edit @contacts)
  @done += @contacts.count
  true
}

// Whether the packets start with these points, or with as many as they have room for. The last
// point fills up its packet.
spec fn has_moved<P: Point>(packets: [Packet], points: [P], motion: Motion) -> Bool {
  every n in 0..packets.size {
    every k in 0..width {
      if n * width < points.size {
        identical(
          packets[n].get(k),
          motion.apply(points[min(n * width + k, points.size - 1)].position()),
        )
      }
    }
  }
}

fn move_points<P: Point>(points: [P], motion: Motion, edit packets: [Packet; group_size]) {
  claim has_moved(packets, points, motion)

  full = points.size / width
  move_runs(points, motion, edit packets[..full])
  if points.size % width == 0 { return }
  for k in 0..width {
    packets[full].set(k, motion.apply(points[min(full * width + k, points.size - 1)].position()))
  }
}

simd fn move_runs<P: Point>(points: [P], motion: Motion, edit packets: [Packet]) {
  claim has_moved(packets, points, motion)

  for n, edit packet in packets {
    run = points[n * width..(n + 1) * width]
    for k in 0..width { packet.set(k, motion.apply(run[k].position())) }
  }
}

// The point is measured against one of the drawing's sites, and is in that site's region.
pub spec fn Drawing.is_contact_of(self, contact: Contact, point: Vector) -> Bool {
  opaque

  claim if result { identical(contact.point, point) }

  any id in 0..@face_ids.size { @is_contact_with(contact, id, point) }
}

spec fn Drawing.is_contact_with(self, contact: Contact, id: Int, point: Vector) -> Bool {
  face = @face_at(id) else return false
  site = Site { at: @tree.points.at(id), normal: face.normal, region: face.region }
  identical(contact, Contact {
    site,
    point,
    height: site.height_of(point),
    overhang: overhang_of(site.offset_along(point).length_squared(), face.reach),
  })
}

spec fn Drawing.face_at(self, id: Int) -> Face? { @faces.get(try @face_ids.get(id)) }

// That site is the one that a plain search picks, unless there's a reason to look further.
pub spec fn Drawing.starts_from_nearest(self, contact: Contact) -> Bool {
  opaque

  id = @tree.winner(contact.point)
  @may_mislead(id, contact.point) or @is_contact_with(contact, id, contact.point)
}

// The site is by a sharp edge, or the point is a tenth of the sheet below it.
spec fn Drawing.may_mislead(self, id: Int, point: Vector) -> Bool {
  face = @face_at(id) else return false
  height = (point - @tree.points.at(id)).dot(face.normal)
  face.edge_reach != 0.0 or (@sheet is some(sheet) and height <= sheet.thickness / -10.0)
}

// What `starts_from_nearest` is proved for. Only an alignment uses a drawing that has cells.
pub spec fn Drawing.can_match<P: Point>(self, points: [P], motion: Motion) -> Bool {
  not @tree.has_cells()
    and every point in points { @tree.can_search(motion.apply(point.position())) }
}

simd fn Drawing.measure(self, points: Packet, nearest_ids: Ids, edit contacts: Contacts) {
  claim contacts.count == old contacts.count
  claim every k in 0..width { @is_contact_of(contacts.get(k), points.get(k)) }
  claim every k in 0..width {
    if nearest_ids[k] == @tree.winner(points.get(k)) { @starts_from_nearest(contacts.get(k)) }
  }

  contacts.points = points
  Unsure { by_edge, far } = @look_up(nearest_ids, edit contacts)
  var unsure = by_edge
  if @sheet is some(sheet) {
    low = lanes.both(
      lanes.mask_of(k => contacts.heights[k] <= sheet.thickness / -10.0),
      far & ~by_edge,
    )
    if low != 0 {
      unsure = lanes.either(unsure, @near_backs(contacts, low, sheet))
    }
  }

  prove every k in 0..width {
    if lanes.has(unsure, k) { @may_mislead(nearest_ids[k], points.get(k)) }
  }

  if unsure != 0 { @look_further(nearest_ids, unsure, edit contacts) }
}

fn Drawing.look_further(self, nearest_ids: Ids, unsure: Mask, edit contacts: Contacts) {
  proved require @has_looked_up(contacts, nearest_ids)
  claim contacts.count == old contacts.count and identical(contacts.points, old contacts.points)
  claim every k in 0..width { @is_contact_of(contacts.get(k), contacts.points.get(k)) }
  claim every k in 0..width {
    lanes.has(unsure, k)
      or @is_contact_with(contacts.get(k), nearest_ids[k], contacts.points.get(k))
  }

  var ids = nearest_ids, rest = unsure
  while rest != 0 {
    invariant every j in 0..width {
      lanes.has(unsure, j) or (ids[j] == nearest_ids[j] and not lanes.has(rest, j))
    }

    k = lanes.lowest(rest)
    ids[k] = @site_under(ids[k], contacts.points.get(k))
    rest = lanes.without_lowest(rest)
  }

  if ids != nearest_ids { _ = @look_up(ids, edit contacts) }
  prove @has_looked_up(contacts, ids)
}

spec fn Drawing.has_looked_up(self, contacts: Contacts, ids: Ids) -> Bool {
  every k in 0..width {
    ids[k] < @face_ids.size and @is_contact_with(contacts.get(k), ids[k], contacts.points.get(k))
  }
}

// The lanes whose sites are by a sharp edge, and those that are beyond their sites' clearance.
type Unsure { by_edge: Mask, far: Mask }

spec fn Unsure.suits(self, k: Lane, face: Face, squared_distance: F64) -> Bool {
  lanes.has(@by_edge, k) == (face.edge_reach != 0.0)
    and lanes.has(@far, k) == (squared_distance >= face.clearance * face.clearance)
}

// Fills in the contacts of the points with these sites.
simd fn Drawing.look_up(self, ids: Ids, edit contacts: Contacts) -> Unsure {
  claim contacts.count == old contacts.count and identical(contacts.points, old contacts.points)
  claim @has_looked_up(contacts, ids)

  // No lane that needs a second look is left out.
  claim every k in 0..width {
    @face_at(ids[k]) is some(face)
      and result.suits(k, face, (contacts.points.get(k) - @tree.points.at(ids[k])).length_squared())
  }

  var face_ids = [u32(0); width], squares = [0.0; width]
  match @tree.points {
    :packed(points) => @gather(points, ids, edit contacts.sites, edit face_ids)
    :wide(points) => @gather(points, ids, edit contacts.sites, edit face_ids)
  }

  prove every k in 0..width {
    identical(contacts.sites.get(k), @tree.points.at(ids[k]))
      and @face_ids.get(ids[k]) == some(face_ids[k])
  }

  for k in 0..width {
    invariant every j in 0..k {
      identical(squares[j], (contacts.points.get(j) - contacts.sites.get(j)).length_squared())
    }

    squares[k] = (contacts.points.get(k) - contacts.sites.get(k)).length_squared()
  }

  unsure = contacts.set_faces(@faces, face_ids, squares)
  contacts.set_heights()
  unsure
}

inline fn Drawing.gather<P: Point>(
  self,
  points: [P],
  ids: Ids,
  edit sites: Packet,
  edit face_ids: [u32; width],
) {
  claim every k in 0..width {
    ids[k] < points.size
      and identical(sites.get(k), points[ids[k]].position())
      and @face_ids.get(ids[k]) == some(face_ids[k])
  }

  all_face_ids = @face_ids[..points.size]
  for k in 0..width {
    invariant every j in 0..k {
      ids[j] < points.size
        and identical(sites.get(j), points[ids[j]].position())
        and @face_ids.get(ids[j]) == some(face_ids[j])
    }

    sites.set(k, points[ids[k]].position())
    face_ids[k] = all_face_ids[ids[k]]
  }
}

// The first face goes in every lane. There's seldom another.
inline fn Contacts.set_faces(
  edit self,
  faces: [Face],
  face_ids: [u32; width],
  squares: Floats,
) -> Unsure {
  claim @has_points_of(old self)
  claim every k in 0..width {
    faces.get(face_ids[k]) is some(face)
      and @has_face(k, face)
      and result.suits(k, face, squares[k])
  }

  first = faces[face_ids[0]]
  @normals = Packet {
    x: [first.normal.x; width],
    y: [first.normal.y; width],
    z: [first.normal.z; width],
  }

  (@reaches, @tolerances, @regions) =
    ([first.reach; width], [first.tolerance; width], [first.region; width])
  var rest = lanes.mask_of(k => face_ids[k] != face_ids[0])
  var unsure = Unsure { by_edge: 0, far: 0 }.with_face(first, lanes.all, squares)
  while rest != 0 {
    invariant @has_points_of(old self)
    invariant every k in 0..width {
      lanes.has(rest, k)
        or (faces.get(face_ids[k]) is some(face)
          and @has_face(k, face)
          and unsure.suits(k, face, squares[k]))
    }

    face_id = face_ids[lanes.lowest(rest)]
    alike = lanes.equal_to(face_ids, face_id)
    @put_face(faces[face_id], alike)
    unsure = unsure.with_face(faces[face_id], alike, squares)
    rest = lanes.except(rest, alike)
  }

  unsure
}

spec fn Contacts.has_points_of(self, other: Contacts) -> Bool {
  @count == other.count and identical(@points, other.points) and identical(@sites, other.sites)
}

spec fn Contacts.has_face(self, k: Lane, face: Face) -> Bool {
  identical(@normals.get(k), face.normal)
    and identical(@reaches[k], face.reach)
    and @regions[k] == face.region
}

inline fn Contacts.put_face(edit self, face: Face, alike: Mask) {
  claim @has_points_of(old self)
  claim every k in 0..width {
    if lanes.has(alike, k) {
      @has_face(k, face)
    } else {
      identical(@normals.get(k), (old @normals).get(k))
        and identical(@reaches[k], (old @reaches)[k])
        and @regions[k] == (old @regions)[k]
    }
  }

  lanes.put(edit @normals.x, alike, face.normal.x)
  lanes.put(edit @normals.y, alike, face.normal.y)
  lanes.put(edit @normals.z, alike, face.normal.z)
  lanes.put(edit @reaches, alike, face.reach)
  lanes.put(edit @tolerances, alike, face.tolerance)
  lanes.put(edit @regions, alike, face.region)
}

inline fn Unsure.with_face(self, face: Face, alike: Mask, squared_distances: Floats) -> Unsure {
  claim every k in 0..width {
    if lanes.has(alike, k) {
      result.suits(k, face, squared_distances[k])
    } else {
      lanes.has(result.by_edge, k) == lanes.has(@by_edge, k)
        and lanes.has(result.far, k) == lanes.has(@far, k)
    }
  }

  far = lanes.mask_of(k => squared_distances[k] >= face.clearance * face.clearance)
  Unsure {
    by_edge: if face.edge_reach == 0.0 {
      lanes.except(@by_edge, alike)
    } else {
      lanes.either(@by_edge, alike)
    },
    far: lanes.either(lanes.except(@far, alike), lanes.both(far, alike)),
  }
}

inline fn Contacts.set_heights(edit self) {
  claim identical(self, Contacts { ..old self, heights: @heights, overhangs: @overhangs })
  claim every k in 0..width {
    identical(@heights[k], @site(k).height_of(@points.get(k)))
      and (not (0.0 <= @reaches[k] <= max_reach)
        or identical(
          @overhangs[k],
          overhang_of(@site(k).offset_along(@points.get(k)).length_squared(), @reaches[k]),
        ))
  }

  var heights = [0.0; width], alongs = [0.0; width]
  for k in 0..width {
    invariant every j in 0..k {
      identical(heights[j], @site(j).height_of(@points.get(j)))
        and identical(alongs[j], @site(j).offset_along(@points.get(j)).length_squared())
    }

    heights[k] = @site(k).height_of(@points.get(k))
    alongs[k] = @site(k).offset_along(@points.get(k)).length_squared()
  }

  (@heights, @overhangs) = (heights, overhangs_of(alongs, @reaches))
}

inline fn overhangs_of(squared_alongs: Floats, reaches: Floats) -> Floats {
  claim every k in 0..width {
    if 0.0 <= reaches[k] <= max_reach {
      identical(result[k], overhang_of(squared_alongs[k], reaches[k]))
    }
  }

  // Most points are well inside their disks, and need no square root.
  var overhangs = [0.0; width]
  if lanes.mask_of(k => is_near_rim(squared_alongs[k], reaches[k])) == 0 {
    prove every k in 0..width {
      if 0.0 <= reaches[k] <= max_reach {
        identical(overhang_of(squared_alongs[k], reaches[k]), 0.0)
      }
    } by {
      well_inside(squared_alongs[k], reaches[k])
    }

    return overhangs
  }

  for k in 0..width { overhangs[k] = overhang_of(squared_alongs[k], reaches[k]) }
  overhangs
}

proof fn well_inside(squared_along: F64, reach: F64) {
  require 0.0 <= reach <= max_reach, not is_near_rim(squared_along, reach)
  claim identical(overhang_of(squared_along, reach), 0.0)

  if squared_along >= 0.0 { prove squared_along.sqrt() <= reach }
}

// The margins are for rounding, and for a reach that's too small to square.
inline fn is_near_rim(squared_along: F64, reach: F64) -> Bool {
  squared_along + 1e-30 >= 0.999 * reach * reach
}

inline fn overhang_of(squared_along: F64, reach: F64) -> F64 {
  greater(squared_along.sqrt() - reach, 0.0)
}

// Those of the `low` lanes that may have the back of the sheet within their limit. One search
// clears all the lanes that face the same way.
inline fn Drawing.near_backs(self, contacts: Contacts, low: Mask, sheet: Sheet) -> Mask {
  claim result & ~low == 0

  var rest = low, near: Mask = 0
  while rest != 0 {
    invariant (rest | near) & ~low == 0

    first = lanes.lowest(rest)
    (site, center) = (contacts.site(first), contacts.points.get(first))
    alike = rest & lanes.mask_of(k => contacts.normals.get(k) == site.normal)
    var radii = [F32(0); width]
    for k in 0..width {
      point = contacts.points.get(k)
      radius = F32(sheet.squared_limit(contacts.site(k), point)).sqrt()
        + F32((point - center).length_squared()).sqrt()
      radii[k] = if lanes.has(alike, k) { radius } else { 0.0 }
    }

    limit = (F64(lanes.greatest(radii)) * 1.001 + negligible).powi(2)
    if @tree.may_have(center, limit, site.back_ways()) { near |= alike }
    rest &= ~alike
  }

  near
}
