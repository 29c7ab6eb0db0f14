// Finds the sites that are by a sharp edge, where a point's nearest site may be on the wrong face.
part of drawing

// The `edge_reach` of each site that's by a sharp edge.
fn Drawing.find_edges(self) -> Map<Id, F64> {
  // A direction such as (1e-161, 0, 0) is too small to be scaled to a length of just 1.
  has_odd_normals = @kinds.any(kind => not kind.normal.length_squared().is_near(1.0, 1e-7))
  pairs = parallel.filled_by(@tree.cluster_count(), n => {
    cluster = @tree.cluster(n)
    var found = List<(Id, F64)>()
    if not (has_odd_normals or @may_be_by_edge(cluster)) { return found }
    for leaf in cluster.chunks(width) {
      if not (has_odd_normals or @may_be_by_edge(leaf)) { continue }
      for id in leaf { @add_edges(id, edit found) }
    }

    found
  })

  longest_reaches(pairs)
}

// Looking further than this for an edge would pass over hundreds of the region's own sites each
// time.
fn Region.max_edge_reach(self) -> F64 { 8.0 * @spacing }

// How far a site looks for sites across an edge.
fn Region.own_edge_reach(self) -> F64 { min(@reach, @max_edge_reach()) }

// If the site is by a sharp edge, adds its reach, and that of any site across the edge that needs
// more than its own.
fn Drawing.add_edges(self, id: Id, edit found: List<(Id, F64)>) {
  site = @site(id)
  reach = @regions[site.region].own_edge_reach()
  var is_by_edge = false
  @tree.each_within(site.at, reach * reach, site.sharp_ways(), other => {
    if not is_sharp(site, @site(other)) { return }
    is_by_edge = true
    across = @regions[@kind(other).region]
    if reach > across.own_edge_reach() { found.push((other, min(reach, across.max_edge_reach()))) }
  })

  if is_by_edge { found.push((id, reach)) }
}

// One search that clears a whole group of sites, if they're close together and nearly parallel.
fn Drawing.may_be_by_edge(self, ids: [Id]) -> Bool {
  first = @site(ids[0])
  var squared_radius = 0.0, cosine = 1.0, reach = 0.0
  for id in ids {
    site = @site(id)
    squared_radius = greater(squared_radius, (site.at - first.at).length_squared())
    cosine = lesser(cosine, site.normal.dot(first.normal).abs())
    reach = greater(reach, @regions[site.region].reach)
  }

  sharp = sharp_cosine_for_group(cosine)
  limit = (squared_radius.sqrt() + reach + negligible).powi(2)
  facing = Facing { direction: first.normal, low: -sharp, high: sharp }
  @tree.nearest_where(first.at, limit, facing, other => {
    @kind(other).normal.dot(first.normal).abs() < sharp
  }) is not none
}

// `cosine` is that of the widest angle, a, between a group's first site and another. What's 30
// degrees from any of them is at least 30 - a from the first, and this is the cosine of that.
fn sharp_cosine_for_group(cosine: F64) -> F64 {
  // A group that's this wide rules out no direction, so the limit is beyond any cosine.
  if cosine < sharp_cosine { return 2.0 }

  // These are rounded up, so that no error in the floats can hide an edge.
  (cos_30, sin_30) = (0.867, 0.501)
  cos_30 * cosine + sin_30 * (1.0 - cosine * cosine).sqrt()
}

// Whether the first site at this spot is within reach of a sharp edge, as all those on a cut edge
// are.
pub fn Drawing.is_by_edge(self, at: Vector) -> Bool {
  @edge_spots.has(spot_of(at)) and @kind(@tree.nearest(at, 0)).edge_reach > 0.0
}

// Sites that are in the same place have the same spot. Adding 0 turns -0 into 0.
fn spot_of(at: Vector) -> [u32; 3] {
  [(F32(at.x) + 0.0).bits(), (F32(at.y) + 0.0).bits(), (F32(at.z) + 0.0).bits()]
}
