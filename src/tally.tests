import ./shapes { mm, tally_of }

test "a tally that's made in runs keeps the first of the lowest and highest" (items: [(i8, Bool)]) {
  readings = List.filled_by(items.size, k => Reading {
    at: mm(F64(k), 0, 0),
    deviation: Length.units(Int(items[k].0 / 16)),
    is_on_surface: items[k].1,
  })

  found = tally_of(readings)
  expect found.size() == items.size and found.measured == items.count(item => item.1)
  expect found.extremes?.lowest == readings.min_by(each => each.deviation)
  expect found.extremes?.highest == readings.max_by(each => each.deviation)
  expect found.has_flaws(0.3) == readings.any(each => each.deviation.abs() > 0.3)
}
