// Works out where points lie against the drawing, 16 at a time. Each lane does just what
// `plain_contact` does in the tests, so the answers are the same to the last bit. The few points
// that may belong to another face go to `site_under`.
part of drawing

// Where a point lies against a site's disk: `height` above it, and `overhang` beyond its
// rim, which is `reach` from the site.
pub data Contact { site: Site, point: Vector, height: F64, overhang: F64, reach: F64 }

pub fn Contact.is_on_surface(self) -> Bool { @overhang <= negligible }

// The signed distance from the disk. A point beside the surface is extra metal, so it's high unless
// it's mostly below the disk.
pub fn Contact.deviation(self) -> F64 {
  if @is_on_surface() { return @height }
  distance = @height.hypot(@overhang)
  if @height < -@overhang { -distance } else { distance }
}

pub inline fn Contact.distance_along(self) -> F64 { @site.distance_along(@point) }

// The direction from the site to the point, along the surface, for a point that's off the surface.
pub inline fn Contact.outward(self) -> Vector {
  along = @point - @site.at - @site.normal * @height
  along * (1.0 / greater(along.length(), negligible))
}

pub fn Drawing.tolerance_at(self, contact: Contact) -> F64 {
  units.to_float(@regions[contact.site.region].tolerance)
}

pub type Count = Int where 0 <= it <= width

// The contacts of `count` points. Any lanes after those repeat the last.
pub data Contacts {
  count: Count = 0,
  points: Packet = Packet {},
  sites: Packet = Packet {},
  normals: Packet = Packet {},
  heights: Floats = [0.0; width],
  overhangs: Floats = [0.0; width],
  reaches: Floats = [0.0; width],
  tolerances: Floats = [0.0; width],
  regions: [u32; width] = [0; width],
  site_ids: Ids = [0; width],
}

pub inline fn Contacts.site(self, k: Lane) -> Site {
  Site { at: @sites.get(k), normal: @normals.get(k), region: @regions[k] }
}

pub inline fn Contacts.get(self, k: Lane) -> Contact {
  Contact {
    site: @site(k),
    point: @points.get(k),
    height: @heights[k],
    overhang: @overhangs[k],
    reach: @reaches[k],
  }
}

pub spec fn Contacts.list(self) -> [Contact] {
  opaque

  claim result.size == @count
  claim every k in 0..@count { identical(result[k], @get(k)) }

  range_list(0, @count).map(k => @get(k))
}

pub inline fn Contacts.used(self) -> Mask { lanes.first(@count) }

pub inline fn Contacts.off_surface(self) -> Mask {
  ~lanes.mask_of(k => @overhangs[k] <= negligible) & @used()
}

// Whether a point is metal where the drawing has none, and fails its region for that.
pub inline fn Contacts.has_extra_metal(self) -> Bool {
  lanes.mask_of(k => @overhangs[k] > @tolerances[k]) != 0
}

// The size of each contact's deviation.
pub inline fn Contacts.distances(self) -> Floats {
  var distances = [0.0; width]
  for k in 0..width { distances[k] = @heights[k].abs() }
  if @off_surface() == 0 { return distances }
  for k in 0..width {
    slant = @heights[k].hypot(@overhangs[k])
    distances[k] = if @overhangs[k] > negligible { slant } else { distances[k] }
  }

  distances
}

// Calls `visit` with each region that's in the lanes of `among`, and with its lanes.
pub inline fn Contacts.by_region(self, among: Mask, visit: fn(Size, Mask)) {
  var rest = among
  while rest != 0 {
    region = @regions[lanes.lowest(rest)]
    alike = lanes.mask_of(k => @regions[k] == region) & rest
    visit(region, alike)
    rest &= ~alike
  }
}

// Calls `visit` with the contact of each point once it's moved, in order. It's quickest if each
// point is near the one before.
pub inline fn Drawing.each_contact<P: Point>(
  self,
  points: [P],
  motion: Motion,
  visit: fn(Contact),
) {
  @each_packet(points, motion, contacts => {
    for k in 0..contacts.count { visit(contacts.get(k)) }
  })
}

pub fn Drawing.contacts<P: Point>(self, points: [P], motion: Motion) -> List<Contact> {
  var all = List<Contact>()
  @each_contact(points, motion, contact => all.push(contact))
  all
}

// As `each_contact`, for 16 points at a time.
pub inline fn Drawing.each_packet<P: Point>(
  self,
  points: [P],
  motion: Motion,
  visit: fn(Contacts),
) {
  var no_guesses = List<Ids>()
  @each_packet_from(points, motion, edit no_guesses, visit)
}

// `guesses` is empty, or has the sites that each packet matched last time, and gets the new ones.
// They never change the answers.
pub inline fn Drawing.each_packet_from<P: Point>(
  self,
  points: [P],
  motion: Motion,
  edit guesses: [Ids],
  visit: fn(Contacts),
) {
  var matcher = Matcher.new(self, points, motion)
  while matcher.next(edit guesses) { visit(matcher.contacts) }
}

// The point is measured against one of the drawing's sites, and is in that site's region.
pub spec fn Drawing.is_contact_of(self, contact: Contact, point: Vector) -> Bool {
  opaque

  claim if result { identical(contact.point, point) }

  any id in 0..@kind_ids.size { @is_contact_with(contact, id, point) }
}

spec fn Drawing.is_contact_with(self, contact: Contact, id: Int, point: Vector) -> Bool {
  @is_plane_contact(Contact { ..contact, height: contact.site.height_of(point) }, id, point)
    and Id.of(id) is some(site_id)
    and if @height_by(site_id, point) returns height { identical(contact.height, height) }
}

// The same, but with its height taken from the site's plane, even on a bend.
spec fn Drawing.is_plane_contact(self, contact: Contact, id: Int, point: Vector) -> Bool {
  kind = @kind_at(id) else return false
  site = Site { at: @tree.points.at(id), normal: kind.normal, region: kind.region }
  identical(contact, Contact {
    site,
    point,
    height: site.height_of(point),
    overhang: overhang_of(site.offset_along(point).length_squared(), kind.reach),
    reach: kind.reach,
  })
}

spec fn Drawing.kind_at(self, id: Int) -> SiteKind? { @kinds.get(try @kind_ids.get(id)) }

// That site is the one that a plain search picks, unless there's a reason to look further.
pub spec fn Drawing.starts_from_nearest(self, contact: Contact) -> Bool {
  opaque

  id = @tree.winner(contact.point)
  @may_mislead(id, contact.point) or @is_contact_with(contact, id, contact.point)
}

// The site is by a sharp edge, or the point is a tenth of the sheet below it.
spec fn Drawing.may_mislead(self, id: Int, point: Vector) -> Bool {
  kind = @kind_at(id) else return false
  height = (point - @tree.points.at(id)).dot(kind.normal)
  kind.edge_reach != 0.0 or (@sheet is some(sheet) and height <= sheet.thinnest / -10.0)
}

// What `starts_from_nearest` is proved for. Only an alignment uses a drawing that has cells.
pub spec fn Drawing.can_match<P: Point>(self, points: [P], motion: Motion) -> Bool {
  not @has_cells() and every point in points { @tree.can_search(motion.apply(point.position())) }
}

simd fn Drawing.measure(self, points: Packet, nearest_ids: Ids, edit contacts: Contacts) {
  claim contacts.count == old contacts.count
  claim every k in 0..width { @is_contact_of(contacts.get(k), points.get(k)) }
  claim every k in 0..width {
    if nearest_ids[k] == @tree.winner(points.get(k)) { @starts_from_nearest(contacts.get(k)) }
  }

  contacts.points = points
  Unsure { by_edge, far } = @look_up(nearest_ids, edit contacts)
  var unsure = by_edge
  if @sheet is some(sheet) {
    low = lanes.both(lanes.mask_of(k => sheet.is_low(contacts.heights[k])), far & ~by_edge)
    if low != 0 {
      unsure = lanes.either(unsure, @near_backs(contacts, low, sheet))
    }
  }

  prove every k in 0..width {
    if lanes.has(unsure, k) { @may_mislead(nearest_ids[k], points.get(k)) }
  }

  ids = if unsure == 0 { nearest_ids } else { @look_further(nearest_ids, unsure, edit contacts) }
  @follow_bends(ids, edit contacts)
  contacts.site_ids = ids
}

fn Drawing.look_further(self, nearest_ids: Ids, unsure: Mask, edit contacts: Contacts) -> Ids {
  proved require @has_looked_up(contacts, nearest_ids)
  claim contacts.count == old contacts.count and identical(contacts.points, old contacts.points)
  claim @has_looked_up(contacts, result)
  claim every k in 0..width { lanes.has(unsure, k) or result[k] == nearest_ids[k] }

  var ids = nearest_ids, rest = unsure
  while rest != 0 {
    invariant every j in 0..width {
      lanes.has(unsure, j) or (ids[j] == nearest_ids[j] and not lanes.has(rest, j))
    }

    k = lanes.lowest(rest)
    ids[k] = @site_under(ids[k], contacts.points.get(k))
    rest = lanes.without_lowest(rest)
  }

  if ids != nearest_ids { _ = @look_up(ids, edit contacts) }
  ids
}

// Until now, each height has been taken from its site's plane.
inline fn Drawing.follow_bends(self, ids: Ids, edit contacts: Contacts) {
  proved require @has_looked_up(contacts, ids)
  claim contacts.count == old contacts.count and identical(contacts.points, old contacts.points)
  claim every k in 0..width {
    @is_contact_with(contacts.get(k), ids[k], contacts.points.get(k))
  }

  for k in 0..width {
    if not @joins.at(ids[k]).is_empty() {
      contacts.heights[k] = @height_by(ids[k], contacts.points.get(k))
    }
  }
}

// Those of the `low` lanes that may have the back of the sheet within their limit. One search
// clears all the lanes that face the same way.
inline fn Drawing.near_backs(self, contacts: Contacts, low: Mask, sheet: Sheet) -> Mask {
  claim result & ~low == 0

  var rest = low, near: Mask = 0
  while rest != 0 {
    invariant (rest | near) & ~low == 0

    first = lanes.lowest(rest)
    (site, center) = (contacts.site(first), contacts.points.get(first))
    alike = rest & lanes.mask_of(k => contacts.normals.get(k) == site.normal)
    var radii = [F32(0); width]
    for k in 0..width {
      point = contacts.points.get(k)
      radius = F32(sheet.squared_limit(contacts.site(k), point)).sqrt()
        + F32((point - center).length_squared()).sqrt()
      radii[k] = if lanes.has(alike, k) { radius } else { 0.0 }
    }

    limit = (F64(lanes.greatest(radii)) * 1.001 + negligible).powi(2)
    if @tree.may_have(center, limit, site.back_ways()) { near |= alike }
    rest &= ~alike
  }

  near
}
