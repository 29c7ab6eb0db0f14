// The reference shape, and where a point lies against it.
//
// Each reference point, or site, stands for a small disk of the surface. So a point between
// two sites of a flat face deviates only by its height, but one where the drawing has no surface at
// all, as in a hole that wasn't punched, deviates by its whole distance. On a bend, the disk curves
// with the surface.
part bends, contacts, forms, look_up, matcher, spacing, survey, thickness, proofs/contacts

import parallel
import vectors { vec3 }
import ./lanes { Floats, Lane, Mask, Packet, greater, lesser, width }
import ./motion { Motion }
import ./nearest { Facing, Id, Ids, group_points, group_size }
import ./points { Point, Points }
import ./reference { Reference }
import ./sampling
import ./units { Tolerance, Vector, negligible }

// Coordinates are often whole micrometers, so the sites of one flat face can differ by this much.
const rounding = 1.0

pub data Region {
  name: Text,
  tolerance: Tolerance,
  is_mounting: Bool,
  site_ids: List<Id> = [],
  spacing: F64 = 0.0,  // the measured distance between neighboring sites
  reach: F64 = 0.0,    // the radius of each site's disk, which leaves no gaps between uneven sites
}

// Looking further than this for an edge would pass over hundreds of the region's own sites each
// time.
fn Region.max_edge_reach(self) -> F64 { 8.0 * @spacing }

pub data Site { at: Vector, normal: Vector, region: Size }

pub inline fn Site.height_of(self, point: Vector) -> F64 { (point - @at).dot(@normal) }

// The way to the point if its height is ignored.
inline fn Site.offset_along(self, point: Vector) -> Vector {
  point - @at - @normal * @height_of(point)
}

inline fn Site.distance_along(self, point: Vector) -> F64 { @offset_along(point).length() }

// What's known of a sheet that's drawn on both sides. `reach` is the widest on either side.
pub data Sheet { thickness: F64, thinnest: F64, reach: F64 }

// Only a low point can be closer to the back, though on a bend it may not seem half as deep.
inline fn Sheet.is_low(self, height: F64) -> Bool { height <= @thinnest / -10.0 }

// How far from a point to look for a site that may suit it better than this one.
inline fn Sheet.squared_limit(self, site: Site, point: Vector) -> F64 {
  (point - site.at).length_squared() + @reach * @reach
}

// No two sites are half this far apart.
const max_reach = 8.0 * F64(units.max_coordinate)

type Reach = F64 where 0.0 <= it <= max_reach

// What many sites have in common.
type SiteKind {
  normal: Vector,
  region: u32,
  tolerance: F64,      // the region's
  reach: Reach = 0.0,  // the region's, or more beside a coarser one

  // Beside a sharp edge, how far to look for the face across it. That's the longer of the two
  // faces' reaches. Anywhere else it's 0.
  edge_reach: F64 = 0.0,

  // A point that's closer than this to its site has no back of the sheet to look for.
  clearance: F64 = 0.0,
}

// Regions and sites are in the file's order. The tree has the sites' positions.
pub type Drawing {
  pub readonly regions: List<Region>,
  pub readonly sheet: Sheet? = none,     // This is none unless both sides are drawn.
  pub readonly edge_ids: List<Id> = [],  // the sites that have an edge reach
  tree: nearest.Tree,
  kinds: List<SiteKind>,
  kind_ids: List<u32>,
  edge_spots: Set<[u32; 3]> = Set(),  // of the sites in `edge_ids`
  joins: Joins = Joins {},
}

pub fn Drawing.positions(self) -> read Points { @tree.points }

pub spec fn Drawing.has_cells(self) -> Bool { @tree.has_cells() }

inline fn Drawing.kind(self, id: Id) -> read SiteKind { @kinds[@kind_ids[id]] }

pub inline fn Drawing.site(self, id: Id) -> Site {
  kind = @kind(id)
  Site { at: @tree.points.get(id), normal: kind.normal, region: kind.region }
}

pub type BadDrawing = empty | two_tolerances(region: Text) | unknown_region(name: Text)

BadDrawing is Shown {
  fn text(self) -> Text {
    match self {
      :empty => "it has no points"
      :two_tolerances(region) => "region {region} has more than one tolerance"
      :unknown_region(name) => "it has no region named {name}"
    }
  }
}

// `mounts` names the mounting regions. A `spacing` sets the size of the disks in every region.
pub fn Drawing.new(take reference: Reference, mounts: [Text], spacing: F64? = none) -> Drawing {
  claim if succeeds {
    not result.has_cells() and identical(result.positions(), old reference.points)
  }

  var regions = regions_of(reference, mounts)
  Reference { points, kind_ids, kinds: listed } = take reference
  kinds = listed.all.map(kind => SiteKind {
    normal: kind.normal,
    region: kind.label,
    tolerance: units.to_float(regions[kind.label].tolerance),
  })

  (site_ids, tree) = parallel.both_complete(
    () => ids_by_region(regions.size, kinds, kind_ids),
    () => nearest.Tree.new(points, id => kinds[kind_ids[id]].normal),
  )

  for r, ids in take site_ids { regions[r].site_ids = ids }
  var drawing = Drawing { regions, tree, kinds, kind_ids }

  for r, measured in parallel.map(drawing.regions, region => drawing.measure_spacing(region)) {
    drawing.regions[r].spacing = measured
    drawing.regions[r].reach = 2.0 * (spacing else measured)
  }

  for edit kind in drawing.kinds { kind.reach = drawing.regions[kind.region].reach }
  for id, reach in drawing.find_seams() {
    drawing.set_kind(id, SiteKind { ..drawing.kind(id), reach })
  }

  drawing.joins = drawing.find_joins()
  drawing.sheet = drawing.measure_sheet()
  for id, edge_reach in drawing.find_edges() {
    drawing.edge_ids.push(id)
    drawing.edge_spots.add(spot_of(drawing.site(id).at))
    drawing.set_kind(id, SiteKind { ..drawing.kind(id), edge_reach })
  }

  drawing
}

// Gives one site a kind of its own.
fn Drawing.set_kind(edit self, id: Id, kind: SiteKind) {
  @kinds.push(kind)
  @kind_ids[id] = u32(@kinds.size - 1)
}

// The same drawing, made quicker to match with points that are far from it.
pub fn Drawing.with_cells(self) -> Drawing {
  var mapped = copy self
  mapped.tree.map_cells()
  sheet = @sheet else return mapped
  for edit kind in mapped.kinds { kind.clearance = F64.infinity() }
  for id, clearance in parallel.filled_by(@kind_ids.size, id => @clearance_of(u32(id), sheet)) {
    edit kind = mapped.kinds[@kind_ids[id]]
    kind.clearance = min(kind.clearance, clearance)
  }

  mapped
}

// A back that's within a point's limit is at most twice as far from the site, and the sheet's
// reach.
fn Drawing.clearance_of(self, id: Id, sheet: Sheet) -> F64 {
  site = @site(id)
  back = @tree.nearest_where(
    site.at,
    F64.max_value(),
    site.back_ways(),
    other => is_back_of(@site(other), site),
  ) else return F64.infinity()
  max(0.499 * (@site(back).at - site.at).length() - 0.501 * sheet.reach, 0.0)
}

// Fails just as `Drawing.new` would with these regions as its mounts, and takes no time.
pub fn check(reference: Reference, names: [Text]) { _ = regions_of(reference, names) }

// A region has one tolerance, and so one label.
fn regions_of(reference: Reference, mounts: [Text]) -> List<Region> {
  if reference.kind_ids.is_empty() { fail BadDrawing.empty }

  labels = reference.kinds.labels
  var names = Set<Text>()
  for label in labels {
    if not names.add(label.region) { fail BadDrawing.two_tolerances(label.region) }
  }

  for name in mounts {
    if not names.has(name) { fail BadDrawing.unknown_region(name) }
  }

  labels.map(label => Region {
    name: label.region,
    tolerance: label.tolerance,
    is_mounting: mounts.has(label.region),
  })
}

fn ids_by_region(count: Size, kinds: [SiteKind], kind_ids: [u32]) -> List<List<Id>> {
  var sizes = List.filled(count, 0), by_region = List.filled(count, List<Id>())
  for kind_id in kind_ids { sizes[kinds[kind_id].region] += 1 }
  for r, size in sizes { by_region[r].reserve_exact(size) }
  for id, kind_id in kind_ids { by_region[kinds[kind_id].region].push(u32(id)) }
  by_region
}

// Its thickness is nearly the least depth of metal behind a site. Most have the sheet's, but a cut
// edge has more.
fn Drawing.measure_sheet(self) -> Sheet? {
  all_over = @sheets_behind(sampling.picks(@kind_ids.size, 500).map(id => u32(id)))

  // That sample can miss a small or coarse region, whose sites then wouldn't be looked for from the
  // other side.
  by_region = @sheets_behind(@regions.flat_map(region => sampling.sample(region.site_ids, 20)))
  depths = (if all_over.is_empty() { by_region } else { all_over }).map(each => each.thickness)
  Sheet {
    thickness: try depths.sorted_by(depth => depth).get(depths.size / 10),
    thinnest: try (all_over + by_region).map(each => each.thickness).min(),
    reach: try (all_over + by_region).map(each => each.reach).max(),
  }
}

// The sheet at each of these sites that has a back.
fn Drawing.sheets_behind(self, ids: [Id]) -> List<Sheet> {
  parallel
    .map(ids, id => {
      @depth_behind(id).map(thickness => Sheet {
        thickness,
        thinnest: thickness,
        reach: @regions[@kind(id).region].reach,
      })
    })
    .filter_map(found => found)
}

// Looks ever deeper behind the site, until it finds a surface that faces the other way.
fn Drawing.depth_behind(self, id: Id) -> F64? {
  site = @site(id)
  for doublings in 0..12 {
    probe = site.at - site.normal * (@regions[site.region].spacing / 2.0 * F64(1 << doublings))
    back = @site(@tree.nearest(probe, id))
    if is_back_of(back, site)
        and not is_sharp(back, site)
        and back.distance_along(site.at) <= @regions[back.region].reach {
      return -site.height_of(back.at)
    }
  }

  none
}

// The `edge_reach` of each site that's by a sharp edge.
fn Drawing.find_edges(self) -> Map<Id, F64> {
  // A direction such as (1e-161, 0, 0) is too small to be scaled to a length of just 1.
  has_odd_normals = @kinds.any(kind => not kind.normal.length_squared().is_near(1.0, 1e-7))
  pairs = parallel.filled_by(@tree.cluster_count(), n => {
    cluster = @tree.cluster(n)
    var found = List<(Id, F64)>()
    if not (has_odd_normals or @may_be_by_edge(cluster)) { return found }
    for leaf in cluster.chunks(width) {
      if not (has_odd_normals or @may_be_by_edge(leaf)) { continue }
      for id in leaf { @add_edges(id, edit found) }
    }

    found
  })

  longest_reaches(pairs)
}

fn longest_reaches(pairs: [List<(Id, F64)>]) -> Map<Id, F64> {
  var reaches = Map<Id, F64>()
  for found in pairs {
    for (id, reach) in found {
      edit longest = reaches.get_or_insert(id, reach)
      longest = max(longest, reach)
    }
  }

  reaches
}

// How far a site looks for sites across an edge.
fn Region.own_edge_reach(self) -> F64 { min(@reach, @max_edge_reach()) }

// If the site is by a sharp edge, adds its reach, and that of any site across the edge that needs
// more than its own.
fn Drawing.add_edges(self, id: Id, edit found: List<(Id, F64)>) {
  site = @site(id)
  reach = @regions[site.region].own_edge_reach()
  var is_by_edge = false
  @tree.each_within(site.at, reach * reach, site.sharp_ways(), other => {
    if not is_sharp(site, @site(other)) { return }
    is_by_edge = true
    across = @regions[@kind(other).region]
    if reach > across.own_edge_reach() { found.push((other, min(reach, across.max_edge_reach()))) }
  })

  if is_by_edge { found.push((id, reach)) }
}

// One search that clears a whole group of sites, if they're close together and nearly parallel.
fn Drawing.may_be_by_edge(self, ids: [Id]) -> Bool {
  first = @site(ids[0])
  var squared_radius = 0.0, cosine = 1.0, reach = 0.0
  for id in ids {
    site = @site(id)
    squared_radius = greater(squared_radius, (site.at - first.at).length_squared())
    cosine = lesser(cosine, site.normal.dot(first.normal).abs())
    reach = greater(reach, @regions[site.region].reach)
  }

  // What's 30 degrees from any of them is 30 degrees from the first, less the angle between the
  // two.
  sharp = if cosine < 0.866 { 2.0 } else { 0.867 * cosine + 0.501 * (1.0 - cosine * cosine).sqrt() }
  limit = (squared_radius.sqrt() + reach + negligible).powi(2)
  facing = Facing { direction: first.normal, low: -sharp, high: sharp }
  @tree.nearest_where(first.at, limit, facing, other => {
    @kind(other).normal.dot(first.normal).abs() < sharp
  }) is not none
}

// Where a point lies against a site's disk: `height` above it, and `overhang` beyond its
// rim, which is `reach` from the site.
pub data Contact { site: Site, point: Vector, height: F64, overhang: F64, reach: F64 }

pub fn Contact.is_on_surface(self) -> Bool { @overhang <= negligible }

// The signed distance from the disk. A point beside the surface is extra metal, so it's high unless
// it's mostly below the disk.
pub fn Contact.deviation(self) -> F64 {
  if @is_on_surface() { return @height }
  distance = @height.hypot(@overhang)
  if @height < -@overhang { -distance } else { distance }
}

pub inline fn Contact.distance_along(self) -> F64 { @site.distance_along(@point) }

// The direction from the site to the point, along the surface, for a point that's off the surface.
pub inline fn Contact.outward(self) -> Vector {
  along = @point - @site.at - @site.normal * @height
  along * (1.0 / greater(along.length(), negligible))
}

pub fn Drawing.tolerance_at(self, contact: Contact) -> F64 {
  units.to_float(@regions[contact.site.region].tolerance)
}

// Whether the first site at this spot is within reach of a sharp edge, as all those on a cut edge
// are.
pub fn Drawing.is_by_edge(self, at: Vector) -> Bool {
  @edge_spots.has(spot_of(at)) and @kind(@tree.nearest(at, 0)).edge_reach > 0.0
}

// Sites that are in the same place have the same spot. Adding 0 turns -0 into 0.
fn spot_of(at: Vector) -> [u32; 3] {
  [(F32(at.x) + 0.0).bits(), (F32(at.y) + 0.0).bits(), (F32(at.z) + 0.0).bits()]
}

// The nearest site may be across a sharp edge or on the far side of the sheet, and a perfect point
// would then seem to be off. This returns the nearest site of the face that it's really on.
fn Drawing.site_under(self, nearest_id: Id, point: Vector) -> Id {
  front_id = @site_across_edges(nearest_id, point, _ => true)
  site = @site(front_id)
  sheet = @sheet else return front_id

  if not sheet.is_low(site.height_of(point)) { return front_id }

  limit = sheet.squared_limit(site, point)
  id = @tree.nearest_where(point, limit, site.back_ways(), other => is_back_of(@site(other), site))
    else return front_id
  back_id = @site_across_edges(id, point, other => other.normal.dot(site.normal) < 0.0)
  is_closer = @curved_height(back_id, point, limit) > @curved_height(front_id, point, limit)
  if is_closer { back_id } else { front_id }
}

// Whether `other` is behind `site`, and faces away from it.
fn is_back_of(other: Site, site: Site) -> Bool {
  other.normal.dot(site.normal) < -0.5 and could_meet(site, other, -1.0)
}

fn Site.back_ways(self) -> Facing { Facing { direction: @normal, high: -0.5 } }

// The height that tells which side a point is on. Where a bend is too coarse to have a join, it's
// taken from an arc to the next site's plane, which is sought within a squared distance of `limit`.
fn Drawing.curved_height(self, site_id: Id, point: Vector, limit: F64) -> F64 {
  site = @site(site_id)
  height = @height_by(site_id, point)
  if height != site.height_of(point) { return height }

  facing = Facing { direction: site.normal, low: 0.49, high: 0.9999 }
  id = @tree.nearest_where(point, limit, facing, other => curves_toward(site, @site(other), point))
    else return height
  next = @site(id)
  cosine = next.normal.dot(site.normal)

  // The arc touches the site that's closer to where the planes meet, as the other may be on a flat.
  // Its radius is negative inside a bend.
  (rise, next_rise) = (site.height_of(next.at), next.height_of(site.at))
  radius =
    max(min(rise.abs(), next_rise.abs()), rounding).copysign(rise + next_rise) / (cosine - 1.0)
  height_over_arc(site, next, radius, point)
}

// Whether `next` is up to 60 degrees around a bend from `site`, on the same hand as the point.
fn curves_toward(site: Site, next: Site, point: Vector) -> Bool {
  cosine = next.normal.dot(site.normal)
  way = next.normal - site.normal * cosine
  (rise, next_rise) = (site.height_of(next.at), next.height_of(site.at))
  0.49 < cosine < 0.9999
    and (rise * next_rise > 0.0 or min(rise.abs(), next_rise.abs()) <= rounding)
    and (point - site.at).dot(way) * (next.at - site.at).dot(way) > 0.0
}

// Only three faces meet at a corner, but the way there may lead by the far side of the sheet, and
// by a site that's further around a bend.
const max_crossings = 4

// Goes from a site to the face that the point is on, by way of the sites that `accepts` allows.
fn Drawing.site_across_edges(self, start: Id, point: Vector, accepts: fn(Site) -> Bool) -> Id {
  var id = start
  for _ in 0..max_crossings {
    site = @site(id)
    reach = @kind(id).edge_reach
    if reach == 0.0 { break }
    id = @tree.nearest_where(point, reach * reach, site.sharp_ways(), other => {
      accepts(@site(other))
        and @is_truer(other, id, point)
        and @site(other).distance_along(point) <= @kind(other).reach
        and not @bends_away(@site(other), site, point)
    }) else break
  }

  if id == start { id } else { @nearest_around_bend(id, point, accepts) }
}

// A crossing may land on the right face, but some way around a bend from the point.
fn Drawing.nearest_around_bend(self, start: Id, point: Vector, accepts: fn(Site) -> Bool) -> Id {
  var id = start
  loop {
    site = @site(id)
    limit = (point - site.at).length_squared()
    facing = Facing { direction: site.normal, low: 0.866, high: 0.9999 }
    id = @tree.nearest_where(point, limit, facing, other => {
      next = @site(other)
      (point - next.at).length_squared() < limit
        and accepts(next)
        and not is_sharp(site, next)
        and curves_toward(site, next, point)
    }) else return id
  }
}

// Whether two sites' faces meet at between 30 and 150 degrees.
fn is_sharp(a: Site, b: Site) -> Bool { a.normal.dot(b.normal).abs() < 0.866 }

fn Site.sharp_ways(self) -> Facing { Facing { direction: @normal, low: -0.866, high: 0.866 } }

// Whether each site is in front of the other, as at an inside edge, if `inward` is 1. If it's -1,
// whether each is behind the other.
fn could_meet(a: Site, b: Site, inward: F64) -> Bool {
  a.height_of(b.at) * inward > negligible and b.height_of(a.at) * inward >= -negligible
}

// Whether `other` is on a face that meets `site`'s, and that face is the better measure of the
// point. At an outside edge that's the one it's higher above, and at an inside edge the one it's
// lower on.
fn Drawing.is_truer(self, other_id: Id, id: Id, point: Vector) -> Bool {
  (other, site) = (@site(other_id), @site(id))
  if not is_sharp(site, other) { return false }
  EdgeHeights { rise, height, other_height } = @edge_heights(other_id, id, point)
  if rise.abs() <= negligible { return false }

  inward = rise.sign()  // 1 at an inside edge, and -1 at an outside one
  if (height - other_height) * inward <= 0.0 { return false }
  if other_height.abs() < height.abs() { return true }

  // This makes the deviation larger, as for a burr that stands in line with one face. So make sure
  // that the faces do meet here, and that `other` isn't around a bend on the far side of the sheet.
  other.height_of(site.at) * inward >= -negligible
    and other.distance_along(point) <= @regions[other.region].spacing
}

// How far the other site is above this one's face, and how far a point is above each face.
type EdgeHeights { rise: F64, height: F64, other_height: F64 }

// The sites' planes will do, except where a bend has a cut edge. There a plane would put a good
// point on the wrong face, unless it's so near both that either is true to half a percent of a
// step.
fn Drawing.edge_heights(self, other_id: Id, id: Id, point: Vector) -> EdgeHeights {
  (other, site) = (@site(other_id), @site(id))
  if @is_rim(other, id) or @is_rim(site, other_id) {
    (height, other_height) = (@height_by(id, point), @height_by(other_id, point))
    step = min(@regions[site.region].spacing, @regions[other.region].spacing)
    if (height - other_height).abs() > step / 200.0 {
      // Either site may be right on the edge, and then only the other tells which way it turns.
      rise = @height_by(id, other.at) + @height_by(other_id, site.at)
      return EdgeHeights { rise, height, other_height }
    }
  }

  EdgeHeights {
    rise: site.height_of(other.at),
    height: site.height_of(point),
    other_height: other.height_of(point),
  }
}

// Whether `edge` faces along the axis of a bend by this site, and so isn't just further around it.
fn Drawing.is_rim(self, edge: Site, id: Id) -> Bool {
  @joins.at(id).any(join => join.way.cross(@kind(id).normal).dot(edge.normal).abs() > 0.866)
}

// The plane of a site inside a bend runs on through the metal and out of the other side, as if the
// two sides met at an edge there. This tells whether `other`'s face turns off before that.
fn Drawing.bends_away(self, other: Site, site: Site, point: Vector) -> Bool {
  sheet = @sheet else return false
  inward = site.height_of(other.at).sign()

  // If `other` faces away from `site`, the face that it turns into only has to be truer than it is.
  // Otherwise that has to be truer than `site` too, since a ledge may be reached by way of a wall.
  faces_away = other.normal.dot(site.normal) < -0.1
  to_beat = if faces_away {
    other.height_of(point) + inward * rounding
  } else {
    site.height_of(point)
  }

  turned = @tree.nearest_where(
    point,
    sheet.squared_limit(other, point),
    Facing { direction: other.normal },
    id => {
      // A site that's right on `other`'s edge may have been rounded past it.
      could_meet(other, @site(id), -inward)
        and other.height_of(@site(id).at).abs() > 2.0 * rounding
        and (@site(id).height_of(point) - to_beat) * inward >= 0.0
    },
  )

  turned is not none
}
