// Gathers a region's points that are out of tolerance into high and low areas.
import extra/space { Bounds }
import ./drawing { Region }
import ./points { bits_of }
import ./tally { Reading }
import ./units { Vector }

// `peak` is the area's furthest point from the drawing.
pub data Area { peak: Reading, point_count: Size, bounds: Bounds<F64>, has_stray: Bool }

fn Area.of(reading: Reading, is_stray: Bool) -> Area {
  bounds = Bounds { low: reading.at, high: reading.at }
  Area { peak: reading, point_count: 1, bounds, has_stray: is_stray }
}

fn Area.absorb(edit self, other: Area) {
  if other.peak.deviation.abs() > @peak.deviation.abs() { @peak = other.peak }
  @point_count += other.point_count
  @bounds = @bounds.union(other.bounds)
  @has_stray = @has_stray or other.has_stray
}

pub type MinAreaPoints = Int where it >= 1

// A region's areas, by how they're reported. Those in `more` and `small` are only counted.
pub data Listing { listed: List<Area>, more: List<Area>, small: List<Area> }

// `areas` should have the worst first. An area with a stray is always listed, so that the inspector
// can find it and crop it out, and it doesn't count toward `max_listed`.
pub fn Listing.of(areas: [Area], min_points: MinAreaPoints, max_listed: Size) -> Listing {
  spec specks = areas.filter(area => area.point_count < min_points and not area.has_stray)
  spec rest = areas.filter(area => area.point_count >= min_points and not area.has_stray)

  // Just the specks are small. Every stray is listed, and so are the worst of the rest, as many as
  // there would be room for with no strays.
  claim identical(result.small, specks)
  claim identical(
    result.listed.filter(area => area.has_stray),
    areas.filter(area => area.has_stray),
  )
  claim identical(result.listed.filter(area => not area.has_stray) + result.more, rest)
  claim result.more.size == max(rest.size - max_listed, 0)

  // No area or point is lost or counted twice.
  claim result.listed.size + result.more.size + result.small.size == areas.size
  claim points_in(result.listed) + points_in(result.more) + points_in(result.small)
    == points_in(areas)

  // No stray is hidden in a row that only counts.
  claim every area in result.small { not area.has_stray }
  claim every area in result.more { not area.has_stray }

  var listed = List<Area>(), more = List<Area>(), small = List<Area>(), room = max_listed
  for k, area in areas {
    invariant identical(
      listed.filter(each => not each.has_stray) + more,
      areas[..k].filter(each => each.point_count >= min_points and not each.has_stray),
    )
    invariant listed.filter(each => not each.has_stray).size + room == max_listed
    invariant room == 0 or more.is_empty()

    if area.has_stray {
      listed.push(area)
    } else if area.point_count < min_points {
      small.push(area)
    } else if room > 0 {
      listed.push(area)
      room -= 1
    } else {
      more.push(area)
    }
  }

  Listing { listed, more, small }
}

spec fn points_in(areas: [Area]) -> Int { areas.sum(area => area.point_count) }

// A cube of a grid, by how many sides it is from 0.
pub data Cube { x: Int, y: Int, z: Int }

pub inline fn Cube.around(at: Vector, side: F64) -> Cube {
  Cube { x: cube_number(at.x, side), y: cube_number(at.y, side), z: cube_number(at.z, side) }
}

// It touches itself too.
pub inline fn Cube.each_touching(self, visit: fn(Cube)) {
  for k in 0..27 {
    visit(Cube { x: @x + k % 3 - 1, y: @y + k / 3 % 3 - 1, z: @z + k / 9 - 1 })
  }
}

// The high or the low points in one cube of a grid. An area is made of cubes that touch. Strays
// that were left out have cubes of their own, or one would take the place of a nearby flaw's peak.
type Cell { cube: Cube, is_high: Bool, is_left_out: Bool }

// Where the strays are once the scan is aligned. The alignment left out a few at most, but `all`
// can be large, so its copies share it.
pub type Strays { left_out: List<Vector>, all: Frozen<Set<[u64; 3]>> }

pub fn Strays.new(left_out: [Vector] = [], all: [Vector] = []) -> Strays {
  Strays { left_out, all: Frozen.of(Set.of(all.map(bits_of))) }
}

// Some of a region's flaws, by their cells. A flaw is usually in the same cell as the one before,
// so that cell is kept out of the Map until one isn't.
pub type Flaws {
  side: F64,
  strays: Strays,
  cells: Map<Cell, Area> = Map(),
  last: (Cell, Area)? = none,
}

// `point_count` is how many readings the region has in all.
pub fn Flaws.new(region: Region, point_count: Size, strays: Strays = Strays.new()) -> Flaws {
  Flaws { side: cube_side(region, point_count), strays }
}

pub fn Flaws.add(edit self, reading: Reading) {
  cell = Cell {
    cube: Cube.around(reading.at, @side),
    is_high: reading.deviation > 0,
    is_left_out: @strays.left_out.has(reading.at),
  }

  @add_to(cell, Area.of(reading, @strays.all.has(bits_of(reading.at))))
}

// Adds the flaws that came after these.
pub fn Flaws.append(edit self, later: Flaws) {
  for cell, area in later.cells { @add_to(cell, area) }
  if later.last is some((cell, area)) { @add_to(cell, area) }
}

inline fn Flaws.add_to(edit self, cell: Cell, more: Area) {
  if edit @last is some(known) and known.0 == cell { return known.1.absorb(more) }
  @put_away_last()
  @last = (cell, more)
}

fn Flaws.put_away_last(edit self) {
  (cell, more) = @last.take() else return
  if edit @cells.get(cell) is some(area) { area.absorb(more) } else { @cells[cell] = more }
}

// The worst area comes first.
pub fn Flaws.areas(take self) -> List<Area> {
  var flaws = take self, areas = List<Area>()
  flaws.put_away_last()
  for first in flaws.cells.keys() {
    if take_area(edit flaws.cells, first) is some(area) { areas.push(area) }
  }

  areas.sorted_by(area => -area.peak.deviation.abs())
}

// Twice the step between scanned points, or between sites if that's wider.
pub fn cube_side(region: Region, point_count: Size) -> F64 {
  sites_per_point = F64(region.site_ids.size) / F64(max(point_count, 1))
  max(region.reach * max(sites_per_point.sqrt(), 1.0), 1.0)
}

fn cube_number(coordinate: F64, side: F64) -> Int {
  (coordinate / side).floor().to_int() else panic("coordinates are limited")
}

// Removes `first` and all the cells that are joined to it. It's none if `first` is already gone.
fn take_area(edit cells: Map<Cell, Area>, first: Cell) -> Area? {
  var area = try cells.swap_remove(first), waiting: List<Cell> = [first]
  while waiting.pop() is some(cell) {
    cell.cube.each_touching(cube => {
      next = Cell { ..cell, cube }
      if cells.swap_remove(next) is some(more) {
        area.absorb(more)
        waiting.push(next)
      }
    })
  }

  area
}
