// What's true of some contacts while they're being worked out.
part of drawing

// Whether the packets start with these points, or with as many as they have room for. The last
// point fills up its packet.
spec fn has_moved<P: Point>(packets: [Packet], points: [P], motion: Motion) -> Bool {
  every n in 0..packets.size {
    every k in 0..width {
      if n * width < points.size {
        identical(
          packets[n].get(k),
          motion.apply(points[min(n * width + k, points.size - 1)].position()),
        )
      }
    }
  }
}

spec fn Drawing.has_looked_up(self, contacts: Contacts, ids: Ids) -> Bool {
  every k in 0..width {
    ids[k] < @kind_ids.size and @is_plane_contact(contacts.get(k), ids[k], contacts.points.get(k))
  }
}

spec fn Contacts.has_points_of(self, other: Contacts) -> Bool {
  @count == other.count and identical(@points, other.points) and identical(@sites, other.sites)
}

spec fn Contacts.has_kind(self, k: Lane, kind: SiteKind) -> Bool {
  identical(@normals.get(k), kind.normal)
    and identical(@reaches[k], kind.reach)
    and @regions[k] == kind.region
}

proof fn well_inside(squared_along: F64, reach: F64) {
  require 0.0 <= reach <= max_reach, not is_near_rim(squared_along, reach)
  claim identical(overhang_of(squared_along, reach), 0.0)
}
