// Gathers a region's points that are out of tolerance into high and low areas.
import parallel
import extra/space { Bounds }
import ./drawing { Region }
import ./tally { Reading, Tally }

// `peak` is the area's furthest point from the drawing.
pub data Area { peak: Reading, point_count: Size, bounds: Bounds<F64> }

fn Area.of(reading: Reading) -> Area {
  Area { peak: reading, point_count: 1, bounds: Bounds { low: reading.at, high: reading.at } }
}

fn Area.absorb(edit self, other: Area) {
  if other.peak.deviation.abs() > @peak.deviation.abs() { @peak = other.peak }
  @point_count += other.point_count
  @bounds = @bounds.union(other.bounds)
}

// The high or the low points in one cube of a grid. An area is made of cubes that touch.
type Cell { x: Int, y: Int, z: Int, is_high: Bool }

// The worst area comes first.
pub fn find_areas(region: Region, readings: Tally) -> List<Area> {
  var cells = Map<Cell, Area>()
  side = cell_side(region, readings.size())
  for found in parallel.map(readings.flaws, run => by_cell(run, side)) {
    for cell, area in found { add_area(edit cells, cell, area) }
  }

  var areas = List<Area>()
  for first in cells.keys() {
    if take_area(edit cells, first) is some(area) { areas.push(area) }
  }

  areas.sorted_by(area => -area.peak.deviation.abs())
}

// A reading is usually in the same cell as the one before, and then needs no lookup.
fn by_cell(flaws: [Reading], side: F64) -> Map<Cell, Area> {
  var cells = Map<Cell, Area>(), last: (Cell, Area)? = none
  for reading in flaws {
    cell = Cell {
      x: cell_number(reading.at.x, side),
      y: cell_number(reading.at.y, side),
      z: cell_number(reading.at.z, side),
      is_high: reading.deviation > 0,
    }

    if edit last is some(known) and known.0 == cell {
      known.1.absorb(Area.of(reading))
    } else if replace(edit last, (cell, Area.of(reading))) is some(done) {
      add_area(edit cells, done.0, done.1)
    }
  }

  if last is some(done) { add_area(edit cells, done.0, done.1) }
  cells
}

fn add_area(edit cells: Map<Cell, Area>, cell: Cell, more: Area) {
  if edit cells.get(cell) is some(area) { area.absorb(more) } else { cells[cell] = more }
}

// Twice the step between scanned points, or between sites if that's wider.
fn cell_side(region: Region, point_count: Size) -> F64 {
  sites_per_point = F64(region.site_ids.size) / F64(max(point_count, 1))
  max(region.reach * max(sites_per_point.sqrt(), 1.0), 1.0)
}

fn cell_number(coordinate: F64, side: F64) -> Int {
  (coordinate / side).floor().to_int() else panic("coordinates are limited")
}

// Removes `first` and all the cells that are joined to it. It's none if `first` is already gone.
fn take_area(edit cells: Map<Cell, Area>, first: Cell) -> Area? {
  var area = try cells.swap_remove(first), waiting: List<Cell> = [first]
  while waiting.pop() is some(cell) {
    for k in 0..27 {
      next = Cell {
        ..cell,
        x: cell.x + k % 3 - 1,
        y: cell.y + k / 3 % 3 - 1,
        z: cell.z + k / 9 - 1,
      }

      if cells.swap_remove(next) is some(more) {
        area.absorb(more)
        waiting.push(next)
      }
    }
  }

  area
}
