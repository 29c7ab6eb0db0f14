// Finds which side of the sheet was scanned. A fit leaves each face on whichever side it met first,
// where a flat face fits just as well. So this moves the faces through the sheet, and compares the
// bends and outlines.
import parallel
import vectors { vec3 }
import ./drawing { Drawing }
import ./fit { Fitter }
import ./motion { Motion }
import ./place { Place }
import ./solver { Equations }
import ./spread { Spread }
import ./units { Vector }

const rounds = 15

// Faces count as parallel if their directions are within about 3 degrees.
const parallel_cosine = 0.9986

// The points that lie on parallel faces, of either side.
type Facing { direction: Vector, count: Size = 0, total_distance: F64 = 0.0 }

type Try { place: Place, facings: List<Facing> }

// For each way around, the fit that has the sample on the side that suits it best.
pub fn on_scanned_side(
  drawing: Drawing,
  fitter: Fitter,
  sample: [Vector],
  ways: [Motion],
) -> List<Motion> {
  sheet = drawing.sheet else return copy ways
  starts = ways.flat_map(way => {
    directions = main_directions(facings(drawing, sample, way, sheet.thickness))
    shifts(directions, sheet.thickness).map(shift => way.then(Motion.shifting(shift)))
  })

  tries = parallel.map(starts, start => {
    motion = fitter.fit(sample, start, rounds).motion
    Try {
      place: Place.of(drawing, sample, motion),
      facings: facings(drawing, sample, motion, sheet.thickness),
    }
  })

  place
    .by_way_around(tries, each => each.place)
    .map(alike => best_side(drawing, sample, alike, sheet.thickness))
}

fn best_side(drawing: Drawing, sample: [Vector], tries: [Try], thickness: F64) -> Motion {
  // A flat plate that's scanned on both sides spreads by half its thickness.
  is_flat = Spread.of([copy sample]).variances[0].sqrt() < 0.6 * thickness

  // The margin is five points' worth, so that a speck can't choose the side that would hide it.
  margin = 5.0 * counted_distance(thickness, thickness) / F64(sample.size)
  var places = place
    .keep_close(tries, 1.1, margin, each => each.shape_misfit(sample.size, is_flat))
    .map(each => each.place)

  // A flat plate has one outline, however its two sides were sampled.
  if is_flat {
    places = place.on_most_mounts(drawing, places)
  } else {
    places = place.on_most_mounts(drawing, place.closest_outlines(places))
    places = place.keep_close(places, 1.0, 0.0, each => each.outline_misfit)
  }

  best = places.min_by(each => each.motion.travel(sample)) else panic("each rule keeps a place")
  best.motion
}

// A small distance is only the fit's own error. A large one is capped, as a flaw would otherwise
// seem smaller from the wrong side, where it's cut off at half the sheet.
fn counted_distance(distance: F64, thickness: F64) -> F64 {
  max(min(distance, thickness / 4.0) - thickness / 50.0, 0.0)
}

// Each direction counts the same unless it has hardly any points, so that a narrow bend, which
// tells the sides apart, outweighs a wide flange that's out of place. The cut edges of a flat plate
// don't count, as they belong to both sides.
fn Try.shape_misfit(self, sample_size: Size, is_flat: Bool) -> F64 {
  @facings
    .filter(each => not is_flat or each.direction.dot(@facings[0].direction).abs() > 0.3)
    .sum(each => each.total_distance / max(F64(each.count), F64(sample_size) / 50.0))
}

// Those with the most points come first.
fn facings(drawing: Drawing, sample: [Vector], motion: Motion, thickness: F64) -> List<Facing> {
  var all = List<Facing>()
  drawing.each_contact(sample, motion, contact => {
    direction = contact.site.normal
    k = all.find_where(each => each.direction.dot(direction).abs() > parallel_cosine) else all.size
    if k == all.size { all.push(Facing { direction }) }
    all[k].count += 1
    all[k].total_distance += counted_distance(contact.deviation().abs(), thickness)
  })

  all.sorted_by(each => -each.count)
}

// Up to three directions that most points face, none of them in a line or a plane with the others.
fn main_directions(all: [Facing]) -> List<Vector> {
  var directions = List<Vector>(), axes = List<Vector>()
  for facing in all {
    var rest = facing.direction
    for axis in axes { rest -= axis * rest.dot(axis) }
    if rest.length() < 0.2 { continue }
    directions.push(facing.direction)
    axes.push(rest.normalize_or_zero())
  }

  directions
}

// Each way to move those faces in or out by the sheet's thickness, or to leave them.
fn shifts(directions: [Vector], thickness: F64) -> List<Vector> {
  List.filled_by(Int(3).pow(directions.size), choice => {
    var equations = Equations.new()
    for k, direction in directions {
      sheets = [0.0, 1.0, -1.0][choice / Int(3).pow(k) % 3]
      equations.add([0.0, 0.0, 0.0, direction.x, direction.y, direction.z], sheets * thickness, 1.0)
    }

    answer = solver.solve(equations, 1e-6, Equations.new())
    vec3(answer[3], answer[4], answer[5])
  })
}
