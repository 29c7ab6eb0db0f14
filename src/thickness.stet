// Measures how thick the sheet is, in two ways. A `Sheet` is one quick figure for the whole part,
// which is enough to tell its sides apart. That may be the width of a channel, so the marks need a
// `Thickness` for every site.
part of drawing

// Faces that are further apart than this aren't the sides of a sheet.
const max_thickness = 10_000.0

// What's known of a sheet that's drawn on both sides. `reach` is the widest on either side.
pub data Sheet { thickness: F64, thinnest: F64, reach: F64 }

// Its thickness is nearly the least depth of metal behind a site. Most have the sheet's, but a cut
// edge has more.
fn Drawing.measure_sheet(self) -> Sheet? {
  all_over = @sheets_behind(sampling.picks(@kind_ids.size, 500).map(id => u32(id)))

  // That sample can miss a small or coarse region, whose sites then wouldn't be looked for from the
  // other side.
  by_region = @sheets_behind(@regions.flat_map(region => sampling.sample(region.site_ids, 20)))
  depths = (if all_over.is_empty() { by_region } else { all_over }).map(each => each.thickness)
  Sheet {
    thickness: try depths.sorted_by(depth => depth).get(depths.size / 10),
    thinnest: try (all_over + by_region).map(each => each.thickness).min(),
    reach: try (all_over + by_region).map(each => each.reach).max(),
  }
}

// The sheet at each of these sites that has a back.
fn Drawing.sheets_behind(self, ids: [Id]) -> List<Sheet> {
  parallel
    .map(ids, id => {
      @depth_behind(id).map(thickness => Sheet {
        thickness,
        thinnest: thickness,
        reach: @regions[@kind(id).region].reach,
      })
    })
    .filter_map(found => found)
}

// Looks ever deeper behind the site, until it finds a surface that faces the other way.
fn Drawing.depth_behind(self, id: Id) -> F64? {
  site = @site(id)
  for doublings in 0..12 {
    probe = site.at - site.normal * (@regions[site.region].spacing / 2.0 * F64(1 << doublings))
    back = @site(@tree.nearest(probe, id))
    if is_back_of(back, site)
        and not is_sharp(back, site)
        and back.distance_along(site.at) <= @regions[back.region].reach {
      return -site.height_of(back.at)
    }
  }

  none
}

// How deep the middle of the sheet usually is. It's 0 unless both sides are drawn.
pub fn Drawing.half_thickness(self) -> F64 {
  if @sheet is some(sheet) and 0.0 < sheet.thickness <= max_thickness {
    sheet.thickness / 2.0
  } else {
    0.0
  }
}

// Thicknesses that differ by less than this factor are taken for one sheet's.
const same_sheet = 1.25

// Any spot on a square grid is within this share of a reach from a site.
const square_share = 0.375

// A site that's `depth` behind another, and faces the other way.
type FarSide { id: Id, depth: F64, is_squarely_behind: Bool }

// `depth` is 0 where the drawing has no far side. A cut edge has the depth of the sides beside it.
pub data Thickness { depth: F64, is_cut_edge: Bool = false }

pub fn Drawing.thicknesses(self) -> List<Thickness> {
  widest_reach = @regions.map(region => region.reach).max() else panic("there are regions")
  depths = @far_side_depths(widest_reach)
  ids = List.filled_by(depths.size, id => u32(id)).filter(id => depths[id] > 0.0)
  if ids.is_empty() { return depths.map(depth => Thickness { depth }) }

  usual = percentile(sampling.sample(ids, 2000).map(id => depths[id]), 10)
  if depths.all(depth => is_usual(depth, usual)) { return depths.map(depth => Thickness { depth }) }

  points = Points.of(ids.map(id => @site(id).at))
  tree = nearest.Tree.new(points, k => @kind(ids[k]).normal)
  backed = BackedSites { drawing: self, depths, usual, widest_reach, ids, tree }
  parallel.filled_by(depths.size, id => backed.thickness_at(u32(id)))
}

// A point of a side is measured against a cut edge if it's closer to that, as a good one at the
// very edge may be, or one on a sprung flange. This returns the side's site for those, and
// otherwise `id`.
pub inline fn Drawing.site_to_mark(self, thicknesses: [Thickness], id: Id, point: Vector) -> Id {
  if not thicknesses[id].is_cut_edge { return id }
  side = @nearest_facing(point, max_reach, @site(id).sharp_ways(), other => {
    thicknesses[other].depth > 0.0 and not thicknesses[other].is_cut_edge
  }) else return id

  may_be_on_side = @height_by(side, point).abs() <= @kind(side).tolerance
    or @height_by(id, point) < -@kind(id).tolerance
  if may_be_on_side and @site(side).distance_along(point) <= @kind(side).reach { side } else { id }
}

// How far each site is from its far side, or 0 if it has none.
fn Drawing.far_side_depths(self, widest_reach: F64) -> List<F64> {
  firsts = parallel.filled_by(@kind_ids.size, id => @far_side(u32(id), 1.0, widest_reach))

  // Beside a step in the thickness, the thinner part's far side is within reach too.
  chosen = parallel.filled_by(firsts.size, id => {
    first = try firsts[id]
    if not first.is_squarely_behind
        and @far_side(u32(id), square_share, widest_reach) is some(deeper)
        and deeper.is_clear(firsts) {
      some(deeper)
    } else {
      some(first)
    }
  })

  chosen.map(each => if each is some(found) and found.is_clear(chosen) { found.depth } else { 0.0 })
}

// If it has a nearer far side of its own, it belongs to another sheet that's across a space.
fn FarSide.is_clear(self, all: [FarSide?]) -> Bool {
  not (all[@id] is some(own) and own.depth * same_sheet < @depth)
}

// The first far side that's within this share of its reach from the line into the metal. The probe
// goes down that line, each time as far as it can without passing one.
fn Drawing.far_side(self, id: Id, share: F64, widest_reach: F64) -> FarSide? {
  site = @site(id)
  opposite = Facing { direction: site.normal, high: -sharp_cosine }
  var probed = 0.0
  while probed <= max_thickness {
    probe = site.at - site.normal * probed
    back_id = try @nearest_facing(probe, max_thickness - probed + widest_reach, opposite, _ => true)
    (back, reach) = (@site(back_id), @kind(back_id).reach)
    aside = site.distance_along(back.at)
    if is_back_of(back, site) and aside <= share * reach + rounding {
      depth = depth_between(site, back)
      if depth.round() > max_thickness { return none }
      return FarSide { id: back_id, depth, is_squarely_behind: aside <= square_share * reach }
    }

    probed += max((back.at - probe).length(), rounding)
  }

  none
}

// This is exact on a flat, and on a bend however far around it one site is from the other. It's a
// little off if one is on each. `height_by` is no help, as a site may be beyond a bend's center.
fn depth_between(site: Site, back: Site) -> F64 {
  (site.height_of(back.at) + back.height_of(site.at)) / (site.normal.dot(back.normal) - 1.0)
}

// The sites that have a far side are `ids`, and `tree` has their positions.
type BackedSites {
  drawing: read Drawing,
  depths: [F64],
  usual: F64,
  widest_reach: F64,
  ids: List<Id>,
  tree: nearest.Tree,
}

fn is_usual(depth: F64, usual: F64) -> Bool { 0.0 < depth <= usual * same_sheet }

// From a cut edge, or the outside of a sharp fold, the line into the metal runs along the sheet and
// not across it. So a site that's between the sides of a thinner sheet has that one's thickness.
fn BackedSites.thickness_at(self, id: Id) -> Thickness {
  (site, own) = (@drawing.site(id), @depths[id])
  if is_usual(own, @usual) { return Thickness { depth: own } }

  thinner = if own > 0.0 { own / same_sheet } else { max_thickness + rounding }
  limit = (1.5 * thinner + @widest_reach).powi(2)
  found = @tree.nearest_where(site.at, limit, site.sharp_ways(), k => {
    other = @drawing.site(@ids[k])
    @depths[@ids[k]] < thinner and is_sharp(site, other) and other.height_of(site.at) <= rounding
  }) else return Thickness { depth: own }

  side_id = @ids[found]
  (side, depth) = (@drawing.site(side_id), @depths[side_id])
  is_between = -side.height_of(site.at) <= depth * same_sheet
    and side.distance_along(site.at) <= depth + @drawing.kind(side_id).reach

  if not is_between { return Thickness { depth: own } }

  // That side may be a narrow tab's cut edge itself.
  Thickness { depth: @thickness_at(side_id).depth, is_cut_edge: true }
}
