// Joins each site that's on or beside a bend to the next one around it.
part of drawing

// A drawing, the form at each of its sites, and the most that any site's `survey_reach` can be.
type Survey { drawing: read Drawing, forms: List<Form>, longest_reach: F64 }

fn Drawing.find_joins(self) -> Joins {
  var turnings = parallel
    .filled_by(@tree.cluster_count(), n => {
      cluster = @tree.cluster(n)
      if @may_turn(cluster) { cluster.filter_map(id => @turning_at(id)) } else { [] }
    })
    .flatten()
  if turnings.all(turning => turning.form is :flat) { return Joins {} }

  turnings.sort_by_int(turning => turning.id)
  widest = @regions.map(region => region.reach).max() else panic("there are regions")
  var survey = Survey {
    drawing: self,
    forms: List.filled(@kind_ids.size, Form.flat),
    longest_reach: 2.0 * widest,
  }

  for turning in turnings { survey.forms[turning.id] = turning.form }
  for id in parallel.map(turnings, turning => survey.missed_by_flat(turning.id)).flatten() {
    survey.forms[id] = :flat
  }

  var joins = Joins {}
  for k, found in parallel.map(turnings, turning => survey.joins_at(turning)) {
    joins.starts.grow_to(Int(turnings[k].id) + 1, u32(joins.all.size))
    joins.all.extend(found)
  }

  joins.starts.grow_to(@kind_ids.size + 1, u32(joins.all.size))
  joins
}

// In the middle of a narrow flat, a site may have none far enough from it to show that it's flat.
// If this one is on a flat, these are the others on it that were taken for round.
fn Survey.missed_by_flat(self, id: Id) -> List<Id> {
  if @forms[id] is not :flat { return [] }
  site = @drawing.site(id)
  var missed = List<Id>()
  @drawing.tree.each_within(
    site.at,
    @drawing.survey_reach(id).powi(2),
    site.parallel_ways(),
    other => {
      if @forms[other] is not :flat and are_level(site, @drawing.site(other)) { missed.push(other) }
    },
  )

  missed
}

fn Survey.joins_at(self, turning: Turning) -> List<Join> {
  ways = [some(turning.way), -turning.way, turning.cross_way, turning.cross_way.map(way => -way)]
  ways.filter_map(way => @join(turning.id, try way))
}

// It's none if the surface stays in the site's plane, going about this way.
fn Survey.join(self, id: Id, heading: Vector) -> Join? {
  next_id = @next(id, heading)
    else return Join { way: heading, next: id, shape: :run_out(try @radius_behind(id, heading)) }
  way = way_around(@drawing.site(id), @drawing.site(next_id)) else heading
  shape = match (@forms[id], @forms[next_id]) {
    (:flat, :flat) => return none  // They meet sharply.
    (:flat, _) => @shape_off_flat(id, next_id, way)
    (_, :flat) => @shape_off_flat(next_id, id, -way)
    else => @shape_on_bend(id, next_id, way)
  }

  Join { way, next: next_id, shape: try shape }
}

// The next site around the bend. That's the nearest one ahead, unless the shape changes on the way
// there, and a site off to one side shows how.
fn Survey.next(self, id: Id, way: Vector) -> Id? {
  site = @drawing.site(id)
  var next_id = try @nearest_ahead(id, way, other => not @are_on_one_flat(id, other))
  if @passes_over_others(id, way, next_id) { return none }
  if @forms[id] is :both_ways { return next_id }

  // At a corner, the nearest may be on another bend.
  if @forms[id] is :one_way and not is_straight_on(site, way, @drawing.site(next_id)) {
    next_id = @nearest_ahead(id, way, other => @forms[other] is :flat) else next_id
  }

  while not @are_on_one_arc(id, next_id) {
    next = @drawing.site(next_id)
    between_id = @nearest_ahead(id, way, other => {
      @forms[other] is :one_way
        and is_straight_on(site, way, @drawing.site(other))
        and is_ahead(@drawing.site(other), way, next)
    }) else break

    if @passes_over_others(id, way, between_id) { break }
    next_id = between_id
  }

  next_id
}

// Whether a site that's straight ahead and much nearer was turned down. The surface then twists,
// and the further one says little about it here.
fn Survey.passes_over_others(self, id: Id, way: Vector, next_id: Id) -> Bool {
  site = @drawing.site(id)
  limit = (@drawing.site(next_id).at - site.at).length() * 0.7
  if limit < @drawing.regions[site.region].spacing { return false }
  @drawing.nearest_facing(site.at, limit, site.gentle_ways(), other_id => {
    other = @drawing.site(other_id)
    (other.at - site.at).dot(way) > same_way_cosine * (other.at - site.at).length()
      and leads_to(site, way, other)
      and other.normal.dot(site.normal.cross(way)).abs() >= 2.0 * direction_rounding
  }) is not none
}

fn is_straight_on(site: Site, way: Vector, other: Site) -> Bool {
  (way_around(site, other) else way).dot(way) > straight_cosine
}

// A bend's last site looks far enough to find a flat that's this many times as coarse.
const max_coarseness = 8.0

fn Survey.nearest_ahead(self, id: Id, way: Vector, accepts: fn(Id) -> Bool) -> Id? {
  (site, reach) = (@drawing.site(id), @drawing.survey_reach(id))
  limit = join_reaches * min(max_coarseness * reach, @longest_reach)
  @drawing.nearest_facing(site.at, limit, site.gentle_ways(), other_id => {
    other = @drawing.site(other_id)
    if not is_ahead(site, way, other) or not accepts(other_id) { return false }
    distance = (other.at - site.at).length()

    // On a saddle, the way that the surface turns may be far from the way to the other site.
    is_aside = @forms[id] is :both_ways
      and (other.at - site.at).dot(way_around(site, other) else way) < same_way_cosine * distance
    not is_aside and distance <= join_reaches * max(reach, @drawing.survey_reach(other_id))
  })
}

// A site that's barely around a bend may have been taken for part of the flat.
fn Survey.are_on_one_flat(self, id: Id, other_id: Id) -> Bool {
  @forms[id] is :flat
    and @forms[other_id] is :flat
    and way_around(@drawing.site(id), @drawing.site(other_id)) is none
}

// Then each is as far from the other's plane, or nearly so on a cone.
fn Survey.are_on_one_arc(self, id: Id, other_id: Id) -> Bool {
  (site, other) = (@drawing.site(id), @drawing.site(other_id))
  (rise, rise_back) = (site.height_of(other.at), other.height_of(site.at))
  @forms[id] is not :flat
    and @forms[other_id] is not :flat
    and (rise - rise_back).abs() <= 0.08 * rise.abs() + rise_slack(site, other)
}

// The radius of the bend that comes this way to the site, if the site before is on it too.
fn Survey.radius_behind(self, id: Id, way: Vector) -> F64? {
  if @forms[id] is :flat { return none }
  site = @drawing.site(id)

  // A site that's nearly alongside may only be turned by an error in its direction.
  last_id = try @nearest_ahead(id, -way, other_id => {
    other = @drawing.site(other_id)
    (other.at - site.at).dot(way_around(site, other) else -way)
      > (other.at - site.at).length() / 3.0
  })

  last = @drawing.site(last_id)
  back = way_around(site, last) else -way
  turn = last.normal.dot(back)
  if turn.abs() < direction_rounding or not @are_on_one_arc(id, last_id) { return none }
  (last.at - site.at).dot(back) / turn
}

// A narrow flat can look like a bend. So there's an arc only if the surface goes on turning after
// the round site, and the planes don't meet much nearer to the flat one.
fn Survey.shape_off_flat(self, flat_id: Id, round_id: Id, way: Vector) -> Shape? {
  (flat, round) = (@drawing.site(flat_id), @drawing.site(round_id))
  (rise, rise_back) = (flat.height_of(round.at), round.height_of(flat.at))
  if rise.abs() > 1.5 * rise_back.abs() + rise_slack(flat, round) { return none }
  if @next(round_id, way) is none { return none }
  :arc(try arc_radius(flat, round, way))
}

// If the sites are on different bends, each keeps its own radius if it can.
fn Survey.shape_on_bend(self, id: Id, next_id: Id, way: Vector) -> Shape? {
  (site, next) = (@drawing.site(id), @drawing.site(next_id))
  if @are_on_one_arc(id, next_id) or @forms[id] is :both_ways or @forms[next_id] is :both_ways {
    return :arc(try arc_radius(site, next, way))
  }

  way_back = (next.normal * way.dot(next.normal) - way).normalize_or_zero()
  (first, last) = (@radius_behind(id, way), @radius_behind(next_id, way_back))
  var choices = List<[F64; 2]>()
  if (first, last) is (some(a), some(b)) { choices.push([a, b]) }

  // If only one can, it's the one whose bend covers more of the way.
  is_first_longer = site.height_of(next.at).abs() > next.height_of(site.at).abs()
  if first is some(a) and (is_first_longer or last is none) {
    choices.push([a, touching_radius(site, next, way, a)])
  } else if last is some(b) {
    choices.push([touching_radius(next, site, way_back, b), b])
  }

  if choices.first_where(radii => arcs_fit(site, next, way, radii)) is some(radii) {
    return :two_arcs(radii)
  }

  :arc(arc_radius(site, next, way) else return :two_arcs(even_s_radii(site, next, way)))
}

// Whether `other` is further around a bend that goes about this way.
fn is_ahead(site: Site, way: Vector, other: Site) -> Bool {
  run = (other.at - site.at).dot(way)
  if run <= negligible or are_level(site, other) { return false }
  if way_around(site, other) is some(own_way) {
    return own_way.dot(way) > same_way_cosine and leads_to(site, own_way, other)
  }

  other.normal.dot(site.normal.cross(way)).abs() < 2.0 * direction_rounding
    and run > (other.at - site.at).length() / 3.0
    and leads_to(site, way, other)
}
