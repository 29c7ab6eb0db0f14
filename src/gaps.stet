// Finds the reference points that no mark is near, where metal is missing or wasn't scanned.
import parallel
import ./drawing { Drawing, Region, Thickness }
import ./marks { Mark, Marks }
import ./nearest { Id }
import ./patches { Patch }
import ./units { Vector }

// The widest gap that a region may have.
pub type Limit = Int where 0 <= it <= units.max_coordinate

// How far a site is from the nearest mark, in whole micrometers. It's infinite if there's no mark.
pub data Gap { width: F64, site_id: Id, at: Vector }

pub fn Gap.is_bare(self, limit: Limit) -> Bool { not (@width <= F64(limit)) }

// The wider comes first, and then the one that's first in the drawing.
pub fn Gap.rank(self) -> (F64, Id) { (-@width, @site_id) }

// Those of one region.
pub data Gaps { limit: Limit, widest: Gap, has_bare: Bool, patches: List<Patch> }

// Whether each of the region's sites has a mark within the limit.
pub spec fn is_covered(drawing: Drawing, region: Region, marks: Marks, limit: Int) -> Bool {
  every id in region.site_ids { has_mark_near(marks, drawing.positions().at(id), limit) }
}

spec fn has_mark_near(marks: Marks, at: Vector, limit: Int) -> Bool {
  any mark: Mark { marks.has(mark) and mark.distance(at).round() <= F64(limit) }
}

pub fn Gaps.of(
  drawing: Drawing,
  thicknesses: [Thickness],
  region: Region,
  marks: Marks,
  limit: Limit,
) -> Gaps {
  claim result.limit == limit
  claim result.has_bare or is_covered(drawing, region, marks, limit)

  all = parallel.map(region.site_ids, id => Gap.of(drawing, id, marks))
  widest = all.min_by(gap => gap.rank()) else panic("a region has sites")
  bare = all.filter(gap => gap.is_bare(limit))
  Gaps {
    limit,
    widest,
    has_bare: not bare.is_empty(),
    patches: patches.group(drawing, thicknesses, region, bare),
  }
}

fn Gap.of(drawing: Drawing, site_id: Id, marks: Marks) -> Gap {
  at = drawing.positions().get(site_id)
  mark = marks.nearest(at) else return Gap { width: F64.infinity(), site_id, at }
  Gap { width: mark.distance(at).round(), site_id, at }
}
