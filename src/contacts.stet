// Works out contacts 16 at a time. Each lane does just what `plain_contact` does in the tests, so
// the answers are the same to the last bit. The few points that may belong to another face go to
// `site_under`.
part of drawing

// The contacts of `count` points. Any lanes after those repeat the last.
pub data Contacts {
  count: Size = 0,
  points: Packet = Packet {},
  sites: Packet = Packet {},
  normals: Packet = Packet {},
  heights: Floats = [0.0; width],
  overhangs: Floats = [0.0; width],
  reaches: Floats = [0.0; width],
  tolerances: Floats = [0.0; width],
  regions: [u32; width] = [0; width],
}

pub inline fn Contacts.site(self, k: Lane) -> Site {
  Site { at: @sites.get(k), normal: @normals.get(k), region: @regions[k] }
}

pub inline fn Contacts.get(self, k: Lane) -> Contact {
  Contact { site: @site(k), point: @points.get(k), height: @heights[k], overhang: @overhangs[k] }
}

pub inline fn Contacts.used(self) -> Mask { lanes.first(@count) }

pub inline fn Contacts.off_surface(self) -> Mask {
  lanes.mask_of(k => @overhangs[k] > negligible) & @used()
}

// Whether a point is metal where the drawing has none, and fails its region for that.
pub inline fn Contacts.has_strays(self) -> Bool {
  lanes.mask_of(k => @overhangs[k] > @tolerances[k]) != 0
}

// The size of each contact's deviation.
pub inline fn Contacts.distances(self) -> Floats {
  var distances = [0.0; width]
  for k in 0..width { distances[k] = @heights[k].abs() }
  if @off_surface() == 0 { return distances }
  for k in 0..width {
    slant = @heights[k].hypot(@overhangs[k])
    distances[k] = if @overhangs[k] > negligible { slant } else { distances[k] }
  }

  distances
}

// Calls `visit` with each region that's in the lanes of `among`, and with its lanes.
pub inline fn Contacts.by_region(self, among: Mask, visit: fn(Size, Mask)) {
  var rest = among
  while rest != 0 {
    region = @regions[lanes.lowest(rest)]
    alike = lanes.mask_of(k => @regions[k] == region) & rest
    visit(region, alike)
    rest &= ~alike
  }
}

// Calls `visit` with the contact of each point once it's moved, in order. It's quickest if each
// point is near the one before.
pub inline fn Drawing.each_contact<F: Float>(
  self,
  points: [Vec3<F>],
  motion: Motion,
  visit: fn(Contact),
) {
  @each_packet(points, motion, contacts => {
    for k in 0..contacts.count { visit(contacts.get(k)) }
  })
}

// The same, for 16 points at a time.
pub inline fn Drawing.each_packet<F: Float>(
  self,
  points: [Vec3<F>],
  motion: Motion,
  visit: fn(Contacts),
) {
  var no_guesses = List<Ids>()
  @each_packet_from(points, motion, edit no_guesses, visit)
}

// `guesses` is empty, or has the sites that each packet matched last time, and gets the new ones.
// They never change the answers.
pub inline fn Drawing.each_packet_from<F: Float>(
  self,
  points: [Vec3<F>],
  motion: Motion,
  edit guesses: [Ids],
  visit: fn(Contacts),
) {
  var packets = [Packet {}; group_size], ids = [[Id(0); width]; group_size], contacts = Contacts {}
  var wave = nearest.Wave.new()
  for first in 0..points.size.ceil_div(width) by group_size {
    group = points.chunk_up_to(first / group_size, group_size * width)
    count = group.size.ceil_div(width)
    move_points(group, motion, edit packets[..count])
    ids[0][0] = nearest.no_guess
    if not guesses.is_empty() { ids[..count].copy_from(guesses[first..first + count]) }
    @tree.nearest_each(packets, count, edit ids, edit wave)
    if not guesses.is_empty() { guesses[first..first + count].copy_from(ids[..count]) }
    for n in 0..count {
      contacts.count = min(group.size - n * width, width)
      @measure(packets[n], ids[n], edit contacts)
      visit(contacts)
    }
  }
}

simd fn move_points<F: Float>(points: [Vec3<F>], motion: Motion, edit packets: [Packet]) {
  for n, edit packet in packets {
    run = points.chunk_up_to(n, width)
    if run.size == width {
      for k in 0..width { packet.set(k, motion.apply(run[k].to_f64())) }
    } else {
      for k in 0..width {
        packet.set(k, motion.apply(run[min(k, run.size - 1)].to_f64()))
      }
    }
  }
}

simd fn Drawing.measure(self, points: Packet, nearest_ids: Ids, edit contacts: Contacts) {
  contacts.points = points
  var unsure = @look_up(nearest_ids, edit contacts)
  if @sheet is some(sheet) {
    low = lanes.mask_of(k => contacts.heights[k] <= -sheet.thickness / 10.0)
    if low & ~unsure != 0 { unsure |= @near_backs(contacts, low & ~unsure, sheet) }
  }

  if unsure != 0 {
    var ids = nearest_ids
    lanes.visit(unsure, k => { ids[k] = @site_under(ids[k], points.get(k)) })
    _ = @look_up(ids, edit contacts)
  }

  var squares = [0.0; width]
  for k in 0..width {
    squares[k] = contacts.site(k).offset_along(points.get(k)).length_squared()
  }

  // Most points are well inside their disks, and need no square root.
  if lanes.mask_of(k => squares[k] >= 0.999 * contacts.reaches[k] * contacts.reaches[k]) == 0 {
    contacts.overhangs = [0.0; width]
  } else {
    for k in 0..width {
      contacts.overhangs[k] = greater(squares[k].sqrt() - contacts.reaches[k], 0.0)
    }
  }
}

// Fills in the sites and the heights, and returns the lanes whose sites are by a sharp edge.
inline fn Drawing.look_up(self, ids: Ids, edit contacts: Contacts) -> Mask {
  var face_ids = [u32(0); width], by_edge: Mask = 0
  for k in 0..width {
    contacts.sites.set(k, @tree.points[ids[k]])
    face_ids[k] = @face_ids[ids[k]]
  }

  var rest = lanes.all
  while rest != 0 {
    face_id = face_ids[lanes.lowest(rest)]
    face = @faces[face_id]
    (normal, region) = (face.normal, face.region)
    (reach, tolerance) = (@regions[region].reach, @tolerances[region])
    for k in 0..width {
      is_alike = face_ids[k] == face_id
      contacts.normals.x[k] = if is_alike { normal.x } else { contacts.normals.x[k] }
      contacts.normals.y[k] = if is_alike { normal.y } else { contacts.normals.y[k] }
      contacts.normals.z[k] = if is_alike { normal.z } else { contacts.normals.z[k] }
      contacts.reaches[k] = if is_alike { reach } else { contacts.reaches[k] }
      contacts.tolerances[k] = if is_alike { tolerance } else { contacts.tolerances[k] }
      contacts.regions[k] = if is_alike { region } else { contacts.regions[k] }
    }

    alike = lanes.mask_of(k => face_ids[k] == face_id)
    if face.edge_reach != 0.0 { by_edge |= alike }
    rest &= ~alike
  }

  for k in 0..width {
    contacts.heights[k] = contacts.site(k).height_of(contacts.points.get(k))
  }

  by_edge
}

// Those of the `low` lanes that may have the back of the sheet within their limit. One search
// clears all the lanes that face the same way.
inline fn Drawing.near_backs(self, contacts: Contacts, low: Mask, sheet: Sheet) -> Mask {
  var rest = low, near: Mask = 0
  while rest != 0 {
    first = lanes.lowest(rest)
    (site, center) = (contacts.site(first), contacts.points.get(first))
    alike = rest & lanes.mask_of(k => contacts.normals.get(k) == site.normal)
    var radii = [F32(0); width]
    for k in 0..width {
      point = contacts.points.get(k)
      radius = F32(sheet.squared_limit(contacts.site(k), point)).sqrt()
        + F32((point - center).length_squared()).sqrt()
      radii[k] = if lanes.has(alike, k) { radius } else { 0.0 }
    }

    limit = (F64(lanes.greatest(radii)) * 1.001 + negligible).powi(2)
    if @tree.may_have(center, limit, site.back_ways()) { near |= alike }
    rest &= ~alike
  }

  near
}
