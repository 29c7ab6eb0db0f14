// Finds a drawing's flats, and the hinges that join them to the mounting surfaces. They go by the
// shape alone, as a region may have several flats, or only one side of one.
import ./drawing { Drawing, Site }
import ./nearest { Facing }
import ./points { Points }
import ./sampling
import ./spread { Spread }
import ./units { Vector }

const sample_size = 2000

// Directions count as parallel if they're within about a degree.
const parallel_cosine = 0.9999

// Where a flat starts, at the end of the bend that joins it to its parent. A turn of `bend` radians
// about the axis would lay it level with the parent.
pub data Hinge { at: Vector, axis: Vector, bend: F64, outward: Vector, length: F64 }

pub fn Hinge.distance_to(self, point: Vector) -> F64 { (point - @at).dot(@outward) }

// A mounting surface counts as a flat, whatever its shape, and has no parent. Any other flat comes
// after its parent, and has a hinge unless the two are parallel.
pub data Flat {
  middles: List<Vector>,  // some points half way through the sheet
  center: Vector,
  normal: Vector,  // It's on the same side of the sheet as the parent's.
  spacing: F64,
  tolerance: F64,
  parent: Size? = none,
  hinge: Hinge? = none,
}

// `half_thickness` is the sheet's, and is 0 if only one side is drawn. The tree has all the
// flats' middles, and `owners` says whose each is.
pub type Flats {
  pub readonly all: List<Flat>,
  pub readonly half_thickness: F64,
  tree: nearest.Tree,
  owners: List<Size>,
}

// It's none if no flat has a hinge.
pub fn Flats.of(drawing: Drawing) -> Flats? {
  var all = drawing.regions.filter(region => region.is_mounting).map(region => {
    Flat.of(drawing, sampling.sample(region.site_ids, sample_size).map(id => drawing.site(id)))
  })

  var waiting = level_patches(drawing)
    .filter(sites => is_flat(drawing, sites))
    .map(sites => Flat.of(drawing, sites))
  var separations = waiting.map(flat => all.map(parent => flat.separation_from(parent)))
  while separations.find_min_by(each => each.min() else 0.0) is some(k) {
    parent = try separations.remove(k).find_min_by(each => each)
    flat = waiting.remove(k).joined_to(all[parent])
    for j, other in waiting { separations[j].push(other.separation_from(flat)) }
    all.push(Flat { ..flat, parent })
  }

  if all.all(flat => flat.hinge is none) { return none }
  var owners = List<Size>()
  for k, flat in all { owners.grow_by(flat.middles.size, k) }
  tree = nearest.Tree.new(Points.of(all.flat_map(flat => flat.middles)), _ => Vector.zero())
  Flats { all, half_thickness: drawing.half_thickness(), tree, owners }
}

// Whether any bend is under 25 degrees.
pub fn Flats.has_shallow_bend(self) -> Bool {
  @all.any(flat => flat.hinge is some(hinge) and hinge.bend.abs().to_degrees() < 25.0)
}

// The flat that a point moves with. A bend goes with the flat before it.
pub fn Flats.owner_of(self, point: Vector) -> Size {
  k = @owners[@tree.nearest(point, 0)]
  is_before = @all[k].hinge is some(hinge) and hinge.distance_to(point) < 0.0
  if is_before and @all[k].parent is some(parent) { parent } else { k }
}

fn Flat.of(drawing: Drawing, sites: [Site]) -> Flat {
  middles = sites.map(site => middle_of(drawing, site))
  region = drawing.regions[sites[sites.size / 2].region]
  Flat {
    center: Spread.of([middles]).center,
    normal: Spread.of([sites.flat_map(site => [site.normal, -site.normal])]).axes[2],
    spacing: region.spacing,
    tolerance: units.to_float(region.tolerance),
    middles,
  }
}

fn middle_of(drawing: Drawing, site: Site) -> Vector {
  site.at - site.normal * drawing.half_thickness()
}

// A sample of the sites that aren't on a mounting surface, in patches of parallel neighbors.
fn level_patches(drawing: Drawing) -> List<List<Site>> {
  picks = sampling.picks(drawing.positions().size(), sample_size)
  thinning = (F64(drawing.positions().size()) / F64(picks.size)).sqrt()
  sites = picks
    .map(id => drawing.site(u32(id)))
    .filter(site => not drawing.regions[site.region].is_mounting)
  if sites.is_empty() { return [] }

  middles = sites.map(site => middle_of(drawing, site))
  tree = nearest.Tree.new(Points.of(middles), id => sites[id].normal)
  var patches = List<List<Site>>(), is_taken = List.filled(sites.size, false)
  for first, seed in sites {
    if replace(edit is_taken[first], true) { continue }
    var patch = List<Site>(), waiting: List<Size> = [first]
    while waiting.pop() is some(k) {
      patch.push(sites[k])
      reach = drawing.regions[sites[k].region].reach * thinning
      tree.each_within(middles[k], reach * reach, Facing { direction: seed.normal }, id => {
        if is_parallel(sites[id].normal, seed.normal) and not replace(edit is_taken[id], true) {
          waiting.push(id)
        }
      })
    }

    if patch.size >= max(picks.size / 100, 4) { patches.push(patch) }
  }

  patches
}

fn is_parallel(a: Vector, b: Vector) -> Bool { a.dot(b).abs() > parallel_cosine }

// A cut edge is a level patch too, and so is a line along a bend.
fn is_flat(drawing: Drawing, sites: [Site]) -> Bool {
  is_side = if drawing.half_thickness() > 0.0 {
    sites.any(site => site.normal.dot(sites[0].normal) < 0.0)
  } else {
    sites.any(site => not drawing.is_by_edge(site.at))
  }

  variances = Spread.of([sites.map(site => middle_of(drawing, site))]).variances
  is_side and variances[1] > (0.7 * drawing.regions[sites[0].region].spacing).powi(2)
}

// How near the nearest tenth of it is, so that a flat isn't joined to one that's only by a corner.
fn Flat.separation_from(self, other: Flat) -> F64 {
  tree = nearest.Tree.new(Points.of(sampling.sample(other.middles, 400)), _ => Vector.zero())
  separations =
    sampling.sample(@middles, 100).map(at => (tree.points.get(tree.nearest(at, 0)) - at).length())
  separations.sorted_by(each => each)[separations.size / 10]
}

fn Flat.joined_to(self, parent: Flat) -> Flat {
  if is_parallel(@normal, parent.normal) {
    return Flat { ..self, normal: toward(@normal, parent.normal) }
  }

  axis = @normal.cross(parent.normal).normalize_or_zero()
  outward = toward(axis.cross(@normal), @center - @nearest_to(parent))
  distances = @middles.map(at => (at - @center).dot(outward)).sorted_by(distance => distance)

  // The flat starts up to a step before its first sites, but not before it meets the parent's
  // plane.
  meeting = (parent.center - @center).dot(parent.normal) / outward.dot(parent.normal)
  start = meeting.clamp(distances[0] - @spacing, distances[0])
  at = @center + outward * start
  inward = toward(axis.cross(parent.normal), at - parent.center)
  normal = inward.cross(parent.normal).cross(outward)
  bend = normal.cross(parent.normal).dot(axis).atan2(normal.dot(parent.normal))
  Flat {
    ..self,
    normal,
    hinge: Hinge { at, axis, bend, outward, length: distances[distances.size - 1] - start },
  }
}

// The point of this flat that's nearest the other's plane.
fn Flat.nearest_to(self, other: Flat) -> Vector {
  @middles.min_by(at => (at - other.center).dot(other.normal).abs()) else panic("it has points")
}

// The direction, or its opposite if that's more like `way`.
fn toward(direction: Vector, way: Vector) -> Vector {
  if direction.dot(way) < 0.0 { -direction } else { direction }
}
