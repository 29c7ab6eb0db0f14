// Measures the steps between sites, which tell a gap in the sampling from a hole in the metal.
part of drawing

// Twice this reaches an outline that's a whole line beyond the last, from half as far to one side.
const pitch_share = 0.6

// Nearly the widest distance from one of these sites to its neighbor, so that it suits their sparse
// parts, but a few lone sites don't count. It's 0 if no site has a neighbor.
//
// If many are in lines, as around a tight bend, it also suits the step from line to line.
fn Drawing.measure_spacing(self, region: Region) -> F64 {
  gaps = sampling.sample(region.site_ids, 2000).filter_map(id => @step_from(@site(id))?.length())
  if gaps.is_empty() { return 0.0 }

  pitches = sampling.sample(region.site_ids, 200).map(id => @line_pitch(@site(id)) else 0.0)
  max(percentile(gaps, 99), percentile(pitches, 75) * pitch_share)
}

fn percentile(lengths: [F64], percent: Int) -> F64 {
  lengths.sorted_by(length => length)[(lengths.size - 1) * percent / 100]
}

// The way to the site's neighbor. A repeat of the site isn't one.
fn Drawing.step_from(self, site: Site) -> Vector? {
  neighbor = try @nearest_alike(site, site.at, F64.max_value(), id => @site(id).at != site.at)
  neighbor.at - site.at
}

// The distance from the site's line to the next. It takes three evenly spaced lines to make a
// surface, since two may be the cut edges of a channel.
fn Drawing.line_pitch(self, site: Site) -> F64? {
  along = (try @step_from(site)).normalize_or_zero()
  next = try @nearest_alike(site, site.at, F64.max_value(), id => {
    way = @site(id).at - site.at
    max(way.dot(along).abs(), way.dot(site.normal).abs()) < way.length() / 2.0
  })

  pitch = (next.at - site.at).length()
  has_third = [(site, next), (next, site)].any(((middle, end)) => {
    other_end = end.at - middle.offset_along(end.at) * 2.0
    @nearest_alike(middle, other_end, (pitch / 4.0).powi(2), _ => true) is not none
  })

  if has_third { pitch } else { none }
}

// Searches only the sites that face about as `site` does, and so not the far side of the sheet.
fn Drawing.nearest_alike(
  self,
  site: Site,
  spot: Vector,
  squared_limit: F64,
  accepts: fn(Id) -> Bool,
) -> Site? {
  facing = Facing { direction: site.normal, low: 0.5 }
  found = try @tree.nearest_where(spot, squared_limit, facing, id => {
    @face(id).normal.dot(site.normal) > 0.5 and accepts(id)
  })

  @site(found)
}
