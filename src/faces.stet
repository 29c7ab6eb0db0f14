// Chooses the face that a point is on, where its nearest site could be on another.
part of drawing

// The nearest site may be across a sharp edge or on the far side of the sheet, and a perfect point
// would then seem to be off. This returns the nearest site of the face that it's really on.
fn Drawing.site_under(self, nearest_id: Id, point: Vector) -> Id {
  front_id = @site_across_edges(nearest_id, point, _ => true)
  site = @site(front_id)
  sheet = @sheet else return front_id

  if not sheet.is_low(site.height_of(point)) { return front_id }

  limit = sheet.squared_limit(site, point)
  id = @tree.nearest_where(point, limit, site.back_ways(), other => is_back_of(@site(other), site))
    else return front_id
  back_id = @site_across_edges(id, point, other => other.normal.dot(site.normal) < 0.0)
  is_closer = @curved_height(back_id, point, limit) > @curved_height(front_id, point, limit)
  if is_closer { back_id } else { front_id }
}

// Only a low point can be closer to the back, though on a bend it may not seem half as deep.
inline fn Sheet.is_low(self, height: F64) -> Bool { height <= @thinnest / -10.0 }

// How far from a point to look for a site that may suit it better than this one.
inline fn Sheet.squared_limit(self, site: Site, point: Vector) -> F64 {
  (point - site.at).length_squared() + @reach * @reach
}

// A point that's d from this site looks for a back no further than d and the sheet's reach. That's
// at most 2d and the reach from the site. So it can't find one while d is under half the distance
// to the nearest back, less half the reach.
fn Drawing.clearance_of(self, id: Id, sheet: Sheet) -> F64 {
  site = @site(id)
  back = @tree.nearest_where(
    site.at,
    F64.max_value(),
    site.back_ways(),
    other => is_back_of(@site(other), site),
  ) else return F64.infinity()

  // The halves lean toward a smaller clearance, so that no error in the floats can hide a back.
  (under_half, over_half) = (0.499, 0.501)
  max(under_half * (@site(back).at - site.at).length() - over_half * sheet.reach, 0.0)
}

// The height that tells which side a point is on. Where a bend is too coarse to have a join, it's
// taken from an arc to the next site's plane, which is sought within a squared distance of `limit`.
fn Drawing.curved_height(self, site_id: Id, point: Vector, limit: F64) -> F64 {
  site = @site(site_id)
  height = @height_by(site_id, point)
  if height != site.height_of(point) { return height }

  facing = Facing { direction: site.normal, low: 0.49, high: turned_cosine }
  id = @tree.nearest_where(point, limit, facing, other => curves_toward(site, @site(other), point))
    else return height
  next = @site(id)
  cosine = next.normal.dot(site.normal)

  // The arc touches the site that's closer to where the planes meet, as the other may be on a flat.
  // Its radius is negative inside a bend.
  (rise, next_rise) = (site.height_of(next.at), next.height_of(site.at))
  radius =
    max(min(rise.abs(), next_rise.abs()), rounding).copysign(rise + next_rise) / (cosine - 1.0)
  height_over_arc(site, next, radius, point)
}

// Whether `next` is up to 60 degrees around a bend from `site`, on the same hand as the point.
fn curves_toward(site: Site, next: Site, point: Vector) -> Bool {
  cosine = next.normal.dot(site.normal)
  way = next.normal - site.normal * cosine
  (rise, next_rise) = (site.height_of(next.at), next.height_of(site.at))
  0.49 < cosine < turned_cosine
    and (rise * next_rise > 0.0 or min(rise.abs(), next_rise.abs()) <= rounding)
    and (point - site.at).dot(way) * (next.at - site.at).dot(way) > 0.0
}

// Only three faces meet at a corner, but the way there may lead by the far side of the sheet, and
// by a site that's further around a bend.
const max_crossings = 4

// Goes from a site to the face that the point is on, by way of the sites that `accepts` allows.
fn Drawing.site_across_edges(self, start: Id, point: Vector, accepts: fn(Site) -> Bool) -> Id {
  var id = start
  for _ in 0..max_crossings {
    site = @site(id)
    reach = @kind(id).edge_reach
    if reach == 0.0 { break }
    id = @tree.nearest_where(point, reach * reach, site.sharp_ways(), other => {
      accepts(@site(other))
        and @is_truer(other, id, point)
        and @site(other).distance_along(point) <= @kind(other).reach
        and not @bends_away(@site(other), site, point)
    }) else break
  }

  if id == start { id } else { @nearest_around_bend(id, point, accepts) }
}

// A crossing may land on the right face, but some way around a bend from the point.
fn Drawing.nearest_around_bend(self, start: Id, point: Vector, accepts: fn(Site) -> Bool) -> Id {
  var id = start
  loop {
    site = @site(id)
    limit = (point - site.at).length_squared()
    facing = Facing { direction: site.normal, low: sharp_cosine, high: turned_cosine }
    id = @tree.nearest_where(point, limit, facing, other => {
      next = @site(other)
      (point - next.at).length_squared() < limit
        and accepts(next)
        and not is_sharp(site, next)
        and curves_toward(site, next, point)
    }) else return id
  }
}

// Whether `other` is on a face that meets `site`'s, and that face is the better measure of the
// point. At an outside edge that's the one it's higher above, and at an inside edge the one it's
// lower on.
fn Drawing.is_truer(self, other_id: Id, id: Id, point: Vector) -> Bool {
  (other, site) = (@site(other_id), @site(id))
  if not is_sharp(site, other) { return false }
  EdgeHeights { rise, height, other_height } = @edge_heights(other_id, id, point)
  if rise.abs() <= negligible { return false }

  inward = rise.sign()  // 1 at an inside edge, and -1 at an outside one
  if (height - other_height) * inward <= 0.0 { return false }
  if other_height.abs() < height.abs() { return true }

  // This makes the deviation larger, as for a burr that stands in line with one face. So make sure
  // that the faces do meet here, and that `other` isn't around a bend on the far side of the sheet.
  other.height_of(site.at) * inward >= -negligible
    and other.distance_along(point) <= @regions[other.region].spacing
}

// How far the other site is above this one's face, and how far a point is above each face.
type EdgeHeights { rise: F64, height: F64, other_height: F64 }

// The sites' planes will do, except where a bend has a cut edge. There a plane would put a good
// point on the wrong face, unless it's so near both that either is true to half a percent of a
// step.
fn Drawing.edge_heights(self, other_id: Id, id: Id, point: Vector) -> EdgeHeights {
  (other, site) = (@site(other_id), @site(id))
  if @is_rim(other, id) or @is_rim(site, other_id) {
    (height, other_height) = (@height_by(id, point), @height_by(other_id, point))
    step = min(@regions[site.region].spacing, @regions[other.region].spacing)
    if (height - other_height).abs() > step / 200.0 {
      // Either site may be right on the edge, and then only the other tells which way it turns.
      rise = @height_by(id, other.at) + @height_by(other_id, site.at)
      return EdgeHeights { rise, height, other_height }
    }
  }

  EdgeHeights {
    rise: site.height_of(other.at),
    height: site.height_of(point),
    other_height: other.height_of(point),
  }
}

// Whether `edge` faces along the axis of a bend by this site, and so isn't just further around it.
fn Drawing.is_rim(self, edge: Site, id: Id) -> Bool {
  @joins.at(id).any(join => join.way.cross(@kind(id).normal).dot(edge.normal).abs() > sharp_cosine)
}

// The plane of a site inside a bend runs on through the metal and out of the other side, as if the
// two sides met at an edge there. This tells whether `other`'s face turns off before that.
fn Drawing.bends_away(self, other: Site, site: Site, point: Vector) -> Bool {
  sheet = @sheet else return false
  inward = site.height_of(other.at).sign()

  // If `other` faces away from `site`, the face that it turns into only has to be truer than it is.
  // Otherwise that has to be truer than `site` too, since a ledge may be reached by way of a wall.
  faces_away = other.normal.dot(site.normal) < -0.1
  to_beat = if faces_away {
    other.height_of(point) + inward * rounding
  } else {
    site.height_of(point)
  }

  turned = @tree.nearest_where(
    point,
    sheet.squared_limit(other, point),
    Facing { direction: other.normal },
    id => {
      // A site that's right on `other`'s edge may have been rounded past it.
      could_meet(other, @site(id), -inward)
        and other.height_of(@site(id).at).abs() > 2.0 * rounding
        and (@site(id).height_of(point) - to_beat) * inward >= 0.0
    },
  )

  turned is not none
}
