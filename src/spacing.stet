// Measures the steps between sites, which tell a gap in the sampling from a hole in the metal.
part of drawing

// Twice this reaches an outline that's a whole line beyond the last, from half as far to one side.
const pitch_share = 0.6

// Nearly the widest distance from one of these sites to its neighbor, so that it suits their sparse
// parts, but a few lone sites don't count. It's 0 if no site has a neighbor.
//
// If many are in lines, as around a tight bend, it also suits the step from line to line.
fn Drawing.measure_spacing(self, region: Region) -> F64 {
  steps = sampling.sample(region.site_ids, 2000).filter_map(id => @step_from(@site(id))?.length())
  if steps.is_empty() { return 0.0 }

  pitches = sampling.sample(region.site_ids, 200).map(id => @line_pitch(@site(id)) else 0.0)
  max(percentile(steps, 99), percentile(pitches, 75) * pitch_share)
}

fn percentile(lengths: [F64], percent: Int) -> F64 {
  lengths.sorted_by(length => length)[(lengths.size - 1) * percent / 100]
}

// The way to the site's neighbor. A repeat of the site isn't one.
fn Drawing.step_from(self, site: Site) -> Vector? {
  neighbor = try @nearest_alike(site, site.at, F64.max_value(), id => @site(id).at != site.at)
  neighbor.at - site.at
}

// The distance from the site's line to the next. It takes three evenly spaced lines to make a
// surface, since two may be the cut edges of a channel.
fn Drawing.line_pitch(self, site: Site) -> F64? {
  along = (try @step_from(site)).normalize_or_zero()
  next = try @nearest_alike(site, site.at, F64.max_value(), id => {
    way = @site(id).at - site.at
    max(way.dot(along).abs(), way.dot(site.normal).abs()) < way.length() / 2.0
  })

  pitch = (next.at - site.at).length()
  has_third = [(site, next), (next, site)].any(((middle, end)) => {
    other_end = end.at - middle.offset_along(end.at) * 2.0
    @nearest_alike(middle, other_end, (pitch / 4.0).powi(2), _ => true) is not none
  })

  if has_third { pitch } else { none }
}

// Searches only the sites that face about as `site` does, and so not the far side of the sheet.
fn Drawing.nearest_alike(
  self,
  site: Site,
  spot: Vector,
  squared_limit: F64,
  accepts: fn(Id) -> Bool,
) -> Site? {
  found = try @tree.nearest_where(spot, squared_limit, site.alike_ways(), id => {
    is_alike(@site(id), site) and accepts(id)
  })

  @site(found)
}

fn is_alike(a: Site, b: Site) -> Bool { a.normal.dot(b.normal) > 0.5 }

fn Site.alike_ways(self) -> Facing { Facing { direction: @normal, low: 0.5 } }

// A fine site that borders a coarse region is the nearest for half the way across, which may be
// further than its region reaches. This returns each such site, and the coarse step as its reach.
fn Drawing.find_seams(self) -> Map<Id, F64> {
  finest = @regions.map(region => region.reach).min() else panic("there are regions")
  coarse_ids = @regions.flat_map(region => {
    if region.reach / 2.0 > finest { copy region.site_ids } else { [] }
  })

  longest_reaches(parallel.map(coarse_ids, id => @seam_beside(id)))
}

// The fine sites that have only a gap between them and this one.
fn Drawing.seam_beside(self, id: Id) -> List<(Id, F64)> {
  (site, reach) = (@site(id), @kind(id).reach)
  step = reach / 2.0
  var fine_ids = List<Id>(), own_count = 0
  @tree.each_within(site.at, reach * reach, site.alike_ways(), other => {
    if not is_beside(@site(other), site) { return }
    if @kind(other).region == site.region { own_count += 1 }
    if @kind(other).reach < step { fine_ids.push(other) }
  })

  // The step of a site or two that stand alone is only how far they are from the rest.
  if own_count < 2 { return [] }

  fine_ids
    .filter(fine_id => {
      way = @site(fine_id).at - site.at
      limit = (way * (seam_share / 2.0)).length_squared()
      @nearest_alike(site, site.at + way / 2.0, limit, other => @kind(other).reach < step) is none
    })
    .map(fine_id => (fine_id, step))
}

// This much of the way across a seam has no fine sites near it. So a hole that has fine sites all
// around it isn't taken for one.
const seam_share = 0.7

// Whether `other` is another place on the same surface, which may curve a little.
fn is_beside(other: Site, site: Site) -> Bool {
  is_alike(other, site) and site.height_of(other.at).abs() < site.distance_along(other.at) / 4.0
}
