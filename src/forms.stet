// Tells the sites on bends from those on flats, and finds which way each bend goes.
part of drawing

// A direction may have only three decimals.
const direction_rounding = 0.001

// Directions that are under 0.06 degrees apart are one flat's.
const parallel_cosine = 0.999_999_5

// It takes 0.8 degrees to tell which way a surface turns.
const turned_cosine = 0.9999

// The ways around one straight bend are within about 6 degrees, however they're rounded.
const straight_cosine = 0.995

// How the surface curves at a site. A dome or a saddle curves both ways.
type Form = flat | one_way | both_ways

// A site that has the surface turning near it, in one way or two. It may be on a flat itself.
type Turning { id: Id, form: Form, way: Vector, cross_way: Vector? }

// Scattered sites leave gaps, so a join may be twice as long as either end's `survey_reach`.
const join_reaches = 2.0

// Two searches clear a whole group of sites, if they're all on the sides of one flat.
fn Drawing.may_turn(self, ids: [Id]) -> Bool {
  first = @site(ids[0])
  var limit = 0.0
  for id in ids {
    if @kind(id).normal != first.normal and @kind(id).normal != -first.normal { return true }
    limit = greater(limit, (@site(id).at - first.at).length() + join_reaches * @survey_reach(id))
  }

  [first.normal, -first.normal].any(direction => {
    facing = Facing { direction, low: sharp_cosine, high: turned_cosine }
    @nearest_facing(first.at, limit, facing, _ => true) is not none
  })
}

fn Drawing.nearest_facing(
  self,
  spot: Vector,
  limit: F64,
  facing: Facing,
  accepts: fn(Id) -> Bool,
) -> Id? {
  @tree.nearest_where(spot, limit * limit, facing, id => {
    facing.low <= @kind(id).normal.dot(facing.direction) <= facing.high and accepts(id)
  })
}

// How far around a site to look for its form. It's further beside a coarser region.
fn Drawing.survey_reach(self, id: Id) -> F64 {
  (reach, region) = (@kind(id).reach, @regions[@kind(id).region])
  2.0 * if reach > region.reach { reach } else { region.own_edge_reach() }
}

fn Drawing.turning_at(self, id: Id) -> Turning? {
  first = try @nearest_turn(id, _ => true)
  run = (@site(first.to).at - @site(id).at).dot(first.way)

  // Where two bends meet at a corner, the nearest turn may be to the other one.
  own = if @curves(id, first.way, run) {
    first
  } else {
    @nearest_turn(
      id,
      turn => turn.way.dot(first.way) < straight_cosine and @curves(id, turn.way, run),
    )
  }

  main = own else {
    cross = @nearest_turn(id, turn => turn.crosses(first))
    return Turning { id, form: :flat, way: first.way, cross_way: cross?.way }
  }

  if not @has_straight_axis(id, main)
      and @nearest_turn(id, turn => turn.crosses(main) and @curves(id, turn.way, run))
        is some(cross) {
    return Turning { id, form: :both_ways, way: main.way, cross_way: cross.way }
  }

  Turning { id, form: :one_way, way: main.way, cross_way: none }
}

// From a site, the way around to one that faces another way.
type Turn { way: Vector, to: Id }

fn Turn.crosses(self, other: Turn) -> Bool { @way.dot(other.way).abs() < same_way_cosine }

fn Drawing.nearest_turn(self, id: Id, accepts: fn(Turn) -> Bool) -> Turn? {
  site = @site(id)
  turned_ways = Facing { direction: site.normal, low: sharp_cosine, high: turned_cosine }
  to = try @nearest_facing(site.at, join_reaches * @survey_reach(id), turned_ways, other => {
    way_around(site, @site(other)) is some(way)
      and leads_to(site, way, @site(other))
      and (@site(other).at - site.at).dot(way) <= @survey_reach(id)
      and accepts(Turn { way, to: other })
  })

  Turn { way: try way_around(site, @site(to)), to }
}

// Whether the surface curves this way at the site, given that it plainly turns within `run`. On a
// flat, another site is level with this one, and so far along that a bend would show.
fn Drawing.curves(self, id: Id, way: Vector, run: F64) -> Bool {
  site = @site(id)
  @nearest_facing(site.at, @survey_reach(id), site.parallel_ways(), other => {
    offset = @site(other).at - site.at
    offset.dot(way).abs() > max(run / 8.0, offset.length() / 3.0) and are_level(site, @site(other))
  }) is none
}

// Whether a third site, off to one side, is turned only about the same axis.
fn Drawing.has_straight_axis(self, id: Id, turn: Turn) -> Bool {
  site = @site(id)
  axis = site.normal.cross(turn.way)
  third = @nearest_facing(site.at, @survey_reach(id), site.gentle_ways(), other => {
    offset = @site(other).at - site.at
    other != turn.to and offset.dot(axis).abs() > offset.length() / 3.0
  }) else return false

  @kind(third).normal.dot(axis).abs() < direction_rounding
}

fn Site.gentle_ways(self) -> Facing { Facing { direction: @normal, low: sharp_cosine } }

fn Site.parallel_ways(self) -> Facing { Facing { direction: @normal, low: parallel_cosine } }

fn are_parallel(a: Site, b: Site) -> Bool { a.normal.dot(b.normal) >= parallel_cosine }

fn are_level(a: Site, b: Site) -> Bool {
  are_parallel(a, b) and a.height_of(b.at).abs() <= rise_slack(a, b)
}

// How much one site's height above another's plane can be changed by rounding.
fn rise_slack(a: Site, b: Site) -> F64 {
  2.0 * rounding + (b.at - a.at).length() * direction_rounding
}

// The way from `site` toward `other`, square to the line where their planes meet.
fn way_around(site: Site, other: Site) -> Vector? {
  cosine = other.normal.dot(site.normal)
  if cosine > turned_cosine { return none }
  way = (other.normal - site.normal * cosine).normalize_or_zero()
  if (other.at - site.at).dot(way) < 0.0 { -way } else { way }
}

// Whether one surface could go this way from `site` to `other`. That mustn't be in the same line
// along the bend, or over 30 degrees above or below it.
fn leads_to(site: Site, way: Vector, other: Site) -> Bool {
  run = (other.at - site.at).dot(way)
  run > (other.at - site.at).length() / 50.0
    and max(site.height_of(other.at).abs(), other.height_of(site.at).abs()) < 0.6 * run
}
