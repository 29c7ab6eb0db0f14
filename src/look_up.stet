// Measures 16 points against the sites that they've been matched with.
part of drawing

// The lanes whose sites are by a sharp edge, and those that are beyond their sites' clearance.
type Unsure { by_edge: Mask, far: Mask }

spec fn Unsure.suits(self, k: Lane, kind: SiteKind, squared_distance: F64) -> Bool {
  lanes.has(@by_edge, k) == (kind.edge_reach != 0.0)
    and lanes.has(@far, k) == (squared_distance >= kind.clearance * kind.clearance)
}

// Fills in the contacts of the points with these sites.
simd fn Drawing.look_up(self, ids: Ids, edit contacts: Contacts) -> Unsure {
  claim contacts.count == old contacts.count and identical(contacts.points, old contacts.points)
  claim @has_looked_up(contacts, ids)

  // No lane that needs a second look is left out.
  claim every k in 0..width {
    @kind_at(ids[k]) is some(kind)
      and result.suits(k, kind, (contacts.points.get(k) - @tree.points.at(ids[k])).length_squared())
  }

  var kind_ids = [u32(0); width], squares = [0.0; width]
  match @tree.points {
    :packed(points) => @gather(points, ids, edit contacts.sites, edit kind_ids)
    :wide(points) => @gather(points, ids, edit contacts.sites, edit kind_ids)
  }

  prove every k in 0..width {
    identical(contacts.sites.get(k), @tree.points.at(ids[k]))
      and @kind_ids.get(ids[k]) == some(kind_ids[k])
  }

  for k in 0..width {
    squares[k] = (contacts.points.get(k) - contacts.sites.get(k)).length_squared()
  }

  unsure = contacts.set_kinds(@kinds, kind_ids, squares)
  contacts.set_heights()
  unsure
}

inline fn Drawing.gather<P: Point>(
  self,
  points: [P],
  ids: Ids,
  edit sites: Packet,
  edit kind_ids: [u32; width],
) {
  claim every k in 0..width {
    ids[k] < points.size
      and identical(sites.get(k), points[ids[k]].position())
      and @kind_ids.get(ids[k]) == some(kind_ids[k])
  }

  all_kind_ids = @kind_ids[..points.size]
  for k in 0..width {
    sites.set(k, points[ids[k]].position())
    kind_ids[k] = all_kind_ids[ids[k]]
  }
}

// The first site's kind goes in every lane. There's seldom another.
inline fn Contacts.set_kinds(
  edit self,
  kinds: [SiteKind],
  kind_ids: [u32; width],
  squares: Floats,
) -> Unsure {
  claim @has_points_of(old self)
  claim every k in 0..width {
    kinds.get(kind_ids[k]) is some(kind)
      and @has_kind(k, kind)
      and result.suits(k, kind, squares[k])
  }

  first = kinds[kind_ids[0]]
  @put_kind(first, lanes.all)
  var rest = lanes.mask_of(k => kind_ids[k] != kind_ids[0])
  var unsure = Unsure { by_edge: 0, far: 0 }.with_kind(first, lanes.all, squares)
  while rest != 0 {
    invariant every k in 0..width {
      lanes.has(rest, k)
        or (kinds.get(kind_ids[k]) is some(kind)
          and @has_kind(k, kind)
          and unsure.suits(k, kind, squares[k]))
    }

    kind_id = kind_ids[lanes.lowest(rest)]
    alike = lanes.equal_to(kind_ids, kind_id)
    @put_kind(kinds[kind_id], alike)
    unsure = unsure.with_kind(kinds[kind_id], alike, squares)
    rest = lanes.except(rest, alike)
  }

  unsure
}

inline fn Contacts.put_kind(edit self, kind: SiteKind, alike: Mask) {
  claim @has_points_of(old self)
  claim every k in 0..width {
    if lanes.has(alike, k) {
      @has_kind(k, kind)
    } else {
      identical(@normals.get(k), (old @normals).get(k))
        and identical(@reaches[k], (old @reaches)[k])
        and @regions[k] == (old @regions)[k]
    }
  }

  lanes.put(edit @normals.x, alike, kind.normal.x)
  lanes.put(edit @normals.y, alike, kind.normal.y)
  lanes.put(edit @normals.z, alike, kind.normal.z)
  lanes.put(edit @reaches, alike, kind.reach)
  lanes.put(edit @tolerances, alike, kind.tolerance)
  lanes.put(edit @regions, alike, kind.region)
}

inline fn Unsure.with_kind(self, kind: SiteKind, alike: Mask, squared_distances: Floats) -> Unsure {
  claim every k in 0..width {
    if lanes.has(alike, k) {
      result.suits(k, kind, squared_distances[k])
    } else {
      lanes.has(result.by_edge, k) == lanes.has(@by_edge, k)
        and lanes.has(result.far, k) == lanes.has(@far, k)
    }
  }

  far = lanes.mask_of(k => squared_distances[k] >= kind.clearance * kind.clearance)
  Unsure {
    by_edge: if kind.edge_reach == 0.0 {
      lanes.except(@by_edge, alike)
    } else {
      lanes.either(@by_edge, alike)
    },
    far: lanes.either(lanes.except(@far, alike), lanes.both(far, alike)),
  }
}

inline fn Contacts.set_heights(edit self) {
  claim identical(self, Contacts { ..old self, heights: @heights, overhangs: @overhangs })
  claim every k in 0..width {
    identical(@heights[k], @site(k).height_of(@points.get(k)))
      and (not (0.0 <= @reaches[k] <= max_reach)
        or identical(
          @overhangs[k],
          overhang_of(@site(k).offset_along(@points.get(k)).length_squared(), @reaches[k]),
        ))
  }

  var alongs = [0.0; width]
  for k in 0..width {
    @heights[k] = @site(k).height_of(@points.get(k))
    alongs[k] = @site(k).offset_along(@points.get(k)).length_squared()
  }

  set_overhangs(edit @overhangs, alongs, @reaches)
}

inline fn set_overhangs(edit overhangs: Floats, squared_alongs: Floats, reaches: Floats) {
  claim every k in 0..width {
    if 0.0 <= reaches[k] <= max_reach {
      identical(overhangs[k], overhang_of(squared_alongs[k], reaches[k]))
    }
  }

  // Most points are well inside their disks, and need no square root.
  if lanes.mask_of(k => is_near_rim(squared_alongs[k], reaches[k])) == 0 {
    prove every k in 0..width {
      if 0.0 <= reaches[k] <= max_reach {
        identical(overhang_of(squared_alongs[k], reaches[k]), 0.0)
      }
    } by {
      well_inside(squared_alongs[k], reaches[k])
    }

    overhangs = [0.0; width]
  } else {
    for k in 0..width { overhangs[k] = overhang_of(squared_alongs[k], reaches[k]) }
  }
}

// The margins are for rounding, and for a reach that's too small to square.
inline fn is_near_rim(squared_along: F64, reach: F64) -> Bool {
  squared_along + 1e-30 >= 0.999 * reach * reach
}

inline fn overhang_of(squared_along: F64, reach: F64) -> F64 {
  greater(squared_along.sqrt() - reach, 0.0)
}
