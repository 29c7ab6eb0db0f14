// The reference shape. This file builds it, and its parts survey it and measure points against it.
//
// Each reference point, or site, stands for a small disk of the surface. So a point between
// two sites of a flat face deviates only by its height, but one where the drawing has no surface at
// all, as in a hole that wasn't punched, deviates by its whole distance. On a bend, the disk curves
// with the surface.
part bends
part contacts
part edges
part faces
part forms
part look_up
part matcher
part spacing
part survey
part thickness
part proofs/contacts

import parallel
import vectors { vec3 }
import ./lanes { Floats, Lane, Mask, Packet, greater, lesser, width }
import ./motion { Motion }
import ./nearest { Facing, Id, Ids, group_points, group_size }
import ./points { Point, Points }
import ./reference { Reference }
import ./sampling
import ./units { Tolerance, Vector, negligible }

// Coordinates are often whole micrometers, so the sites of one flat face can differ by this much.
const rounding = 1.0

// Faces meet at a sharp edge if they're over 30 degrees from parallel. Any less may be a step
// around a bend.
const sharp_cosine = 0.866

pub data Region {
  name: Text,
  tolerance: Tolerance,
  is_mounting: Bool,
  site_ids: List<Id> = [],
  spacing: F64 = 0.0,  // the measured distance between neighboring sites
  reach: F64 = 0.0,    // the radius of each site's disk, which leaves no gaps between uneven sites
}

pub data Site { at: Vector, normal: Vector, region: Size }

pub inline fn Site.height_of(self, point: Vector) -> F64 { (point - @at).dot(@normal) }

// The way to the point if its height is ignored.
inline fn Site.offset_along(self, point: Vector) -> Vector {
  point - @at - @normal * @height_of(point)
}

inline fn Site.distance_along(self, point: Vector) -> F64 { @offset_along(point).length() }

// Whether two sites' faces meet at between 30 and 150 degrees.
fn is_sharp(a: Site, b: Site) -> Bool { a.normal.dot(b.normal).abs() < sharp_cosine }

fn Site.sharp_ways(self) -> Facing {
  Facing { direction: @normal, low: -sharp_cosine, high: sharp_cosine }
}

// Whether `other` is behind `site`, and faces away from it.
fn is_back_of(other: Site, site: Site) -> Bool {
  other.normal.dot(site.normal) < -0.5 and could_meet(site, other, -1.0)
}

fn Site.back_ways(self) -> Facing { Facing { direction: @normal, high: -0.5 } }

// Whether each site is in front of the other, as at an inside edge, if `inward` is 1. If it's -1,
// whether each is behind the other.
fn could_meet(a: Site, b: Site, inward: F64) -> Bool {
  a.height_of(b.at) * inward > negligible and b.height_of(a.at) * inward >= -negligible
}

// No two sites are half this far apart.
const max_reach = 8.0 * F64(units.max_coordinate)

type Reach = F64 where 0.0 <= it <= max_reach

// What many sites have in common.
type SiteKind {
  normal: Vector,
  region: u32,
  tolerance: F64,      // the region's
  reach: Reach = 0.0,  // the region's, or more beside a coarser one

  // Beside a sharp edge, how far to look for the face across it. That's the longer of the two
  // faces' reaches. Anywhere else it's 0.
  edge_reach: F64 = 0.0,

  // A point that's closer than this to its site has no back of the sheet to look for.
  clearance: F64 = 0.0,
}

// Regions and sites are in the file's order. The tree has the sites' positions.
pub type Drawing {
  pub readonly regions: List<Region>,
  pub readonly sheet: Sheet? = none,     // This is none unless both sides are drawn.
  pub readonly edge_ids: List<Id> = [],  // the sites that have an edge reach
  tree: nearest.Tree,
  kinds: List<SiteKind>,
  kind_ids: List<u32>,
  edge_spots: Set<[u32; 3]> = Set(),  // of the sites in `edge_ids`
  joins: Joins = Joins {},
}

pub fn Drawing.positions(self) -> read Points { @tree.points }

pub spec fn Drawing.has_cells(self) -> Bool { @tree.has_cells() }

inline fn Drawing.kind(self, id: Id) -> read SiteKind { @kinds[@kind_ids[id]] }

pub inline fn Drawing.site(self, id: Id) -> Site {
  kind = @kind(id)
  Site { at: @tree.points.get(id), normal: kind.normal, region: kind.region }
}

pub type BadDrawing = empty | two_tolerances(region: Text) | unknown_region(name: Text)

BadDrawing is Shown {
  fn text(self) -> Text {
    match self {
      :empty => "it has no points"
      :two_tolerances(region) => "region {region} has more than one tolerance"
      :unknown_region(name) => "it has no region named {name}"
    }
  }
}

// `mounts` names the mounting regions. A `spacing` sets the size of the disks in every region.
pub fn Drawing.new(take reference: Reference, mounts: [Text], spacing: F64? = none) -> Drawing {
  claim if succeeds {
    not result.has_cells() and identical(result.positions(), old reference.points)
  }

  var regions = regions_of(reference, mounts)
  Reference { points, kind_ids, kinds: listed } = take reference
  kinds = listed.all.map(kind => SiteKind {
    normal: kind.normal,
    region: kind.label,
    tolerance: units.to_float(regions[kind.label].tolerance),
  })

  (site_ids, tree) = parallel.both_complete(
    () => ids_by_region(regions.size, kinds, kind_ids),
    () => nearest.Tree.new(points, id => kinds[kind_ids[id]].normal),
  )

  for r, ids in take site_ids { regions[r].site_ids = ids }
  var drawing = Drawing { regions, tree, kinds, kind_ids }

  for r, measured in parallel.map(drawing.regions, region => drawing.measure_spacing(region)) {
    drawing.regions[r].spacing = measured
    drawing.regions[r].reach = 2.0 * (spacing else measured)
  }

  for edit kind in drawing.kinds { kind.reach = drawing.regions[kind.region].reach }
  for id, reach in drawing.find_seams() {
    drawing.set_kind(id, SiteKind { ..drawing.kind(id), reach })
  }

  drawing.joins = drawing.find_joins()
  drawing.sheet = drawing.measure_sheet()
  for id, edge_reach in drawing.find_edges() {
    drawing.edge_ids.push(id)
    drawing.edge_spots.add(spot_of(drawing.site(id).at))
    drawing.set_kind(id, SiteKind { ..drawing.kind(id), edge_reach })
  }

  drawing
}

// Gives one site a kind of its own.
fn Drawing.set_kind(edit self, id: Id, kind: SiteKind) {
  @kinds.push(kind)
  @kind_ids[id] = u32(@kinds.size - 1)
}

// The same drawing, made quicker to match with points that are far from it.
pub fn Drawing.with_cells(self) -> Drawing {
  var mapped = copy self
  mapped.tree.map_cells()
  sheet = @sheet else return mapped
  for edit kind in mapped.kinds { kind.clearance = F64.infinity() }
  for id, clearance in parallel.filled_by(@kind_ids.size, id => @clearance_of(u32(id), sheet)) {
    edit kind = mapped.kinds[@kind_ids[id]]
    kind.clearance = min(kind.clearance, clearance)
  }

  mapped
}

// Fails just as `Drawing.new` would with these regions as its mounts, and takes no time.
pub fn check(reference: Reference, names: [Text]) { _ = regions_of(reference, names) }

// A region has one tolerance, and so one label.
fn regions_of(reference: Reference, mounts: [Text]) -> List<Region> {
  if reference.kind_ids.is_empty() { fail BadDrawing.empty }

  labels = reference.kinds.labels
  var names = Set<Text>()
  for label in labels {
    if not names.add(label.region) { fail BadDrawing.two_tolerances(label.region) }
  }

  for name in mounts {
    if not names.has(name) { fail BadDrawing.unknown_region(name) }
  }

  labels.map(label => Region {
    name: label.region,
    tolerance: label.tolerance,
    is_mounting: mounts.has(label.region),
  })
}

fn ids_by_region(count: Size, kinds: [SiteKind], kind_ids: [u32]) -> List<List<Id>> {
  var sizes = List.filled(count, 0), by_region = List.filled(count, List<Id>())
  for kind_id in kind_ids { sizes[kinds[kind_id].region] += 1 }
  for r, size in sizes { by_region[r].reserve_exact(size) }
  for id, kind_id in kind_ids { by_region[kinds[kind_id].region].push(u32(id)) }
  by_region
}

fn longest_reaches(pairs: [List<(Id, F64)>]) -> Map<Id, F64> {
  var reaches = Map<Id, F64>()
  for found in pairs {
    for (id, reach) in found {
      edit longest = reaches.get_or_insert(id, reach)
      longest = max(longest, reach)
    }
  }

  reaches
}
