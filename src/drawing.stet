// The reference shape, and where a point lies against it.
//
// Each reference point, or site, stands for a small flat disk of the surface. So a point between
// two sites of a flat face deviates only by its height, but one where the drawing has no surface at
// all, as in a hole that wasn't punched, deviates by its whole distance.
import ./input { ReferenceRow }
import ./motion { Motion }
import ./nearest
import ./sampling
import ./units { Tolerance, Vector, negligible }

pub data Region {
  name: Text,
  tolerance: Tolerance,
  is_mounting: Bool,
  site_ids: List<Size> = [],
  spacing: F64 = 0.0,  // the distance between neighboring sites
}

// The radius of each site's disk. It's wide enough to leave no gaps between uneven sites.
pub fn Region.reach(self) -> F64 { 2.0 * @spacing }

pub data Site { at: Vector, normal: Vector, region: Size }

// Regions and sites are in the file's order.
pub type Drawing {
  pub readonly regions: List<Region>,
  pub readonly sites: List<Site>,
  tree: nearest.Tree,
}

pub type BadDrawing = empty | two_tolerances(region: Text) | unknown_mount(name: Text)

BadDrawing is Shown {
  fn text(self) -> Text {
    match self {
      :empty => "it has no points"
      :two_tolerances(region) => "region {region} has more than one tolerance"
      :unknown_mount(name) => "it has no region named {name}"
    }
  }
}

// `mounts` names the mounting regions. If there's no `spacing`, each region's is measured.
pub fn Drawing.new(rows: [ReferenceRow], mounts: [Text], spacing: F64? = none) -> Drawing {
  if rows.is_empty() { fail BadDrawing.empty }

  var regions = List<Region>(), numbers = Map<Text, Size>(), sites = List<Site>()
  for row in rows {
    number = numbers.get_or_insert(row.region, regions.size)
    if number == regions.size {
      is_mounting = mounts.has(row.region)
      regions.push(Region { name: row.region, tolerance: row.tolerance, is_mounting })
    }

    edit region = regions[number]
    if region.tolerance != row.tolerance { fail BadDrawing.two_tolerances(row.region) }
    region.site_ids.push(sites.size)
    sites.push(Site { at: row.at, normal: row.normal, region: number })
  }

  for name in mounts {
    if not numbers.has(name) { fail BadDrawing.unknown_mount(name) }
  }

  tree = nearest.Tree.new(sites.map(site => site.at))
  regions.parallel_each((_, edit region) => {
    region.spacing = spacing else measure_spacing(region.site_ids, sites, tree)
  })

  Drawing { regions, sites, tree }
}

// Nearly the widest distance from one of these sites to its neighbor, so that it suits their sparse
// parts, but a few lone sites don't count. It's 0 if no site has a neighbor.
fn measure_spacing(ids: [Size], sites: [Site], tree: nearest.Tree) -> F64 {
  gaps = sampling.sample(ids, 2000).filter_map(id => {
    site = sites[id]

    // A repeat of the site isn't its neighbor, and nor is the far side of the sheet.
    neighbor = try tree.nearest_where(site.at, F64.max_value(), other => {
      sites[other].at != site.at and sites[other].normal.dot(site.normal) > 0.5
    })

    (sites[neighbor].at - site.at).length()
  })

  if gaps.is_empty() { 0.0 } else { gaps.sorted_by(gap => gap)[(gaps.size - 1) * 99 / 100] }
}

// Where a point lies against a site's disk: `height` above its plane, and `overhang` beyond its
// rim.
pub data Contact { site: Site, point: Vector, height: F64, overhang: F64 }

pub fn Contact.is_on_surface(self) -> Bool { @overhang <= negligible }

// The signed distance from the disk. A point beside the surface is extra metal, so it's high unless
// it's mostly below the disk.
pub fn Contact.deviation(self) -> F64 {
  if @is_on_surface() { return @height }
  distance = @height.hypot(@overhang)
  if @height < -@overhang { -distance } else { distance }
}

// The direction from the site to the point, along the surface.
pub fn Contact.outward(self) -> Vector {
  (@point - @site.at - @site.normal * @height).normalize_or_zero()
}

// Calls `visit` with the contact of each point once it's moved, in order. It's quickest if each
// point is near the one before.
pub inline fn Drawing.each_contact(self, points: [Vector], motion: Motion, visit: fn(Contact)) {
  var last: Size = 0
  for scanned in points {
    point = motion.apply(scanned)
    last = @tree.nearest(point, @sites[last].at)
    visit(@contact_with(@sites[last], point))
  }
}

fn Drawing.contact_with(self, site: Site, point: Vector) -> Contact {
  height = (point - site.at).dot(site.normal)
  sideways = (point - site.at - site.normal * height).length()
  Contact { site, point, height, overhang: max(sideways - @regions[site.region].reach(), 0.0) }
}
