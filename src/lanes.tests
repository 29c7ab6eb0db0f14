test "a row's least and greatest are found in any lane" (row: [i8; width]) {
  var floats = [F32(0); width]
  for k, number in row { floats[k] = F32(number) }
  expect least(floats) == floats.min() and greatest(floats) == floats.max()
}
