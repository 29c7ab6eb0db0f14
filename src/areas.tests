import ./shapes { mm }
import ./units { Length }

// Readings at every 1 mm along a line, in a region with a tolerance of 50.
fn areas_along(deviations: [Length]) -> List<Area> {
  region = Region { name: "strip", tolerance: 50, is_mounting: false, reach: 2000.0 }
  readings = List.filled_by(deviations.size, i => {
    Reading { at: mm(F64(i), 0, 0), deviation: deviations[i], is_on_surface: true }
  })

  // They're added in runs, as several cores would.
  var flaws = Flaws.new(region, readings.size)
  for run in readings.filter(reading => reading.deviation.abs() > 50).chunks(4) {
    var later = Flaws.new(region, readings.size)
    for reading in run { later.add(reading) }
    flaws.append(later)
  }

  flaws.areas()
}

fn summary(deviations: [Length]) -> Text {
  areas_along(deviations).map(area => "{area.point_count} to {area.peak.deviation}").join(", ")
}

test summary {
  [0, 50, -50]                => ""
  [60, 90, 70, 60, 60, 60]    => "6 to 90.0"
  [60, 0, 0, 0, 0, 0, 70, 80] => "2 to 80.0, 1 to 60.0"
  [60, -90, 70]               => "1 to -90.0, 2 to 70.0"
}

test "each point that's out of tolerance is in one area" (micrometers: [i8]) {
  areas = areas_along(micrometers.map(each => Length.units(Int(each) * 10)))
  expect areas.sum(area => if area.peak.deviation > 0 { area.point_count } else { 0 })
    == micrometers.count(each => each > 50)
  expect areas.sum(area => if area.peak.deviation < 0 { area.point_count } else { 0 })
    == micrometers.count(each => each < -50)
}

test "a stray beside a flaw doesn't take the place of its peak" {
  region = Region { name: "strip", tolerance: 50, is_mounting: false, reach: 6000.0 }
  var flaws = Flaws.new(region, 2, Strays.new(left_out: [mm(0, 0, 5)], all: [mm(0, 0, 5)]))
  flaws.add(Reading { at: mm(0, 0, 0.09), deviation: 90, is_on_surface: true })
  flaws.add(Reading { at: mm(0, 0, 5), deviation: 5000, is_on_surface: true })
  expect flaws.areas().map(area => area.peak.deviation) == [5000, 90]
}

test "an area has a stray if any of its points is one, even if that isn't its peak" {
  region = Region { name: "strip", tolerance: 50, is_mounting: false, reach: 2000.0 }
  var flaws = Flaws.new(region, 4, Strays.new(all: [mm(each(0.0, 1.0, 2.0), 0, 0)]))
  for x in [0.0, 1.0, 2.0, 9.0] {
    flaws.add(Reading { at: mm(x, 0, 0), deviation: 90, is_on_surface: true })
  }

  expect flaws.areas().map(area => (area.point_count, area.has_stray)) == [(3, true), (1, false)]
}

type Few = Int where 1 <= it <= 5

test "areas are listed as they would be one by one" (drawn: [(Few, Bool)], least: Few, room: Few) {
  areas = List.filled_by(drawn.size, k => {
    peak = Reading { at: mm(F64(k), 0, 0), deviation: 90, is_on_surface: true }
    Area { ..Area.of(peak, drawn[k].1), point_count: drawn[k].0 }
  })

  var plain = Listing { listed: [], more: [], small: [] }
  for k, area in areas {
    worse = areas[..k].count(other => other.point_count >= least and not other.has_stray)
    if area.has_stray or (area.point_count >= least and worse < room) {
      plain.listed.push(area)
    } else if area.point_count >= least {
      plain.more.push(area)
    } else {
      plain.small.push(area)
    }
  }

  expect Listing.of(areas, least, room) == plain
}
