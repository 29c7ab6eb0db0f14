// The round surface between the sites of a bend.
//
// Each site on or beside a bend has a *join* to the next one around it, on either hand. Most are
// the widest arc that touches both sites' planes between them. That's the bend itself if both are
// on it, and if one is on a flat, it stays flat as far as where the bend starts.
part of drawing

// A radius is negative inside a bend.
type Shape =
  | arc(radius: F64)
  | two_arcs(radii: [F64; 2])  // One bend gives way to another.
  | run_out(radius: F64)       // The bend has no more sites, and goes on as it was.

// `way` is along the site's plane, and square to the bend's axis.
type Join { way: Vector, next: Id, shape: Shape }

// Site n's are `all[starts[n]..starts[n + 1]]`. Both are empty if the drawing has no bends.
type Joins { all: List<Join> = [], starts: List<u32> = [] }

inline fn Joins.at(self, id: Id) -> [Join] {
  if @starts.is_empty() { @all[..0] } else { @all[@starts[id]..@starts[Int(id) + 1]] }
}

// Ways that are within 45 degrees go around the same bend.
const same_way_cosine = 0.7

// A point is seldom more than a join or two from its site. One at a bend's center is past them all.
const max_joins_followed = 32

// The point's height above the surface by this site. One that's far beyond its disk has no surface
// under it, and is measured from its plane.
inline fn Drawing.height_by(self, id: Id, point: Vector) -> F64 {
  site = @site(id)
  is_far = site.offset_along(point).length_squared() > (2.0 * @kind(id).reach).powi(2)
  if @joins.at(id).is_empty() or is_far { site.height_of(point) } else { @round_height(id, point) }
}

// The spot that's straight under a point on the surface by this site, and the way that it faces.
pub inline fn Drawing.spot_under(self, id: Id, point: Vector) -> Site {
  (site, height) = (@site(id), @height_by(id, point))
  normal = if @joins.at(id).is_empty() { site.normal } else { @round_normal(id, point, height) }
  Site { ..site, at: point - normal * height, normal }
}

// The way in which the height rises. There's no such way on a seam between two curves, as a saddle
// has, so the site's own stands in for it.
fn Drawing.round_normal(self, id: Id, point: Vector, height: F64) -> Vector {
  step = negligible
  heights = vec3(
    @height_by(id, point + vec3(step, 0.0, 0.0)),
    @height_by(id, point + vec3(0.0, step, 0.0)),
    @height_by(id, point + vec3(0.0, 0.0, step)),
  )

  slope = heights.map(stepped => (stepped - height) / step)
  if slope.length().is_near(1.0, 0.01) { slope.normalize_or_zero() } else { @site(id).normal }
}

fn Drawing.round_height(self, start: Id, point: Vector) -> F64 {
  var id = start, heading: Vector? = none
  for _ in 0..max_joins_followed {
    site = @site(id)
    level = site.height_of(point)

    // Where the surface curves two ways, the one that has fallen away further counts.
    var height = level, taken: Join? = none
    for join in @joins.at(id) {
      if (point - site.at).dot(join.way) <= 0.0 { continue }
      if heading is some(way) and way.dot(join.way) < same_way_cosine { continue }
      over = join.height(site, @site(join.next), point)
      if (over - level).abs() >= (height - level).abs() { (height, taken) = (over, join) }
    }

    join = taken else return height
    next = @site(join.next)
    if join.shape is :run_out(_) or next.offset_along(point).dot(join.way) <= 0.0 { return height }
    (id, heading) = (join.next, join.way)
  }

  @site(start).height_of(point)
}

inline fn Join.height(self, site: Site, next: Site, point: Vector) -> F64 {
  match @shape {
    :arc(radius) => height_over_arc(site, next, radius, point)
    :two_arcs(radii) => {
      middle = shared_plane(site, next, @way, radii)
      k = Int(middle.offset_along(point).dot(@way) > 0.0)
      end = [site, next][k]
      if are_parallel(end, middle) { return end.height_of(point) }
      height_over_arc(end, middle, radii[k], point)
    }
    :run_out(radius) => {
      (height, across) = (site.height_of(point), (point - site.at).dot(@way))
      out = height + radius
      if out * radius <= 0.0 { height } else { out.hypot(across).copysign(radius) - radius }
    }
  }
}

// The surface is the two sites' planes, with their corner rounded off.
inline fn height_over_arc(site: Site, next: Site, radius: F64, point: Vector) -> F64 {
  (height, next_height) = (site.height_of(point), next.height_of(point))
  cosine = next.normal.dot(site.normal)

  // From the arc's center to the point, along each site's direction and then across the first.
  (out, next_out) = (height + radius, next_height + radius)
  across = (next_out - out * cosine) / (1.0 - cosine * cosine).sqrt()
  if across * radius <= 0.0 { return height }
  if (out - next_out * cosine) * radius <= 0.0 { return next_height }
  (out * out + across * across).sqrt().copysign(radius) - radius
}

// The plane that touches an arc from each site, as a site where the first arc ends.
fn shared_plane(site: Site, next: Site, way: Vector, radii: [F64; 2]) -> Site {
  between_centers = chord(site, next, way) + site.normal * radii[0] - next.normal * radii[1]
  rise = radii[0] - radii[1]

  // The arcs may touch, and then rounding can leave less than no flat between them.
  flat = max(between_centers.length_squared() - rise * rise, 0.0).sqrt()
  normal = (between_centers * rise - site.normal.cross(way).cross(between_centers) * flat)
    / between_centers.length_squared()
  Site { ..site, at: site.at + (normal - site.normal) * radii[0], normal }
}

// From one site to the next, leaving out how far apart they are along the bend's axis.
fn chord(site: Site, next: Site, way: Vector) -> Vector {
  way * (next.at - site.at).dot(way) + site.normal * site.height_of(next.at)
}

// The radius of the circle at `next` that just touches one of this radius at `site`.
fn touching_radius(site: Site, next: Site, way: Vector, radius: F64) -> F64 {
  from_center = chord(site, next, way) + site.normal * radius
  (from_center.length_squared() - radius * radius) / (2.0 * (from_center.dot(next.normal) - radius))
}

// Whether one plane touches both arcs, between the two sites.
fn arcs_fit(site: Site, next: Site, way: Vector, radii: [F64; 2]) -> Bool {
  normal = shared_plane(site, next, way, radii).normal
  normal.length().is_near(1.0, 1e-9)
    and (normal - site.normal).dot(way) * radii[0] > 0.0
    and (next.normal - normal).dot(way) * radii[1] > 0.0
}

// The arc touches the site that's closer to where the planes meet. There's none unless they meet
// between the two.
fn arc_radius(site: Site, next: Site, way: Vector) -> F64? {
  outward = (next.normal - site.normal).dot(way).sign()
  drop = min(-outward * site.height_of(next.at), -outward * next.height_of(site.at))
  if are_parallel(site, next) or drop < -rise_slack(site, next) { return none }
  outward * max(drop, negligible) / (1.0 - site.normal.dot(next.normal))
}

// Two arcs that are alike but turn opposite ways. Their centers are a diameter apart.
fn even_s_radii(site: Site, next: Site, way: Vector) -> [F64; 2] {
  span = chord(site, next, way)
  lean = span.dot(site.normal + next.normal)
  root = lean.hypot(span.length() * (site.normal - next.normal).length())
  radius = span.length_squared() / (lean + root.copysign(lean))
  [-radius, radius]
}
