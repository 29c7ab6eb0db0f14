# A U or Z bracket that may have metal missing. It takes `seed` and `flaw`, and prints its options.

# `u` is how far along its flat or bend the point is.
function is_missing(u, y, region,  hole) {
  hole = flaw == "wide_hole" && is_scan ? 7000 : 3000
  if (region == "base") return (u - 9000) ^ 2 + (y - 9000) ^ 2 < hole ^ 2
  if (!is_scan) return 0
  if (region == "wall") return flaw == "extra_hole" && (u - 6000) ^ 2 + (y - 10000) ^ 2 < 4500 ^ 2
  if (region == "bend1") return flaw == "torn_bend" && y < 8000
  return flaw == "short_flange" && region == "flange" && u > 4000
}

function point(x, y, z, nx, ny, nz, region,  height, turned) {
  if (!is_scan) {
    site(x, y, z, nx, ny, nz, region, 100)
    return
  }

  height = 20 * uniform() - 10
  x += nx * height; y += ny * height; z += nz * height
  turned = x * cos(turn) - y * sin(turn); y = x * sin(turn) + y * cos(turn); x = turned
  turned = y * cos(tilt) - z * sin(tilt); z = y * sin(tilt) + z * cos(tilt); y = turned
  printf "%.0f,%.0f,%.0f\n", x + 9000, y - 4000, z + 2500 > "scan.csv"
}

# The sheet has its middle at x and z, where it rises at this angle.
function across(x, z, angle, region, u,  y, side, nx, nz) {
  for (side = first_side; side >= last_side; side -= 2) {
    nx = -sin(angle) * side; nz = cos(angle) * side
    for (y = phase * step; y <= 20000; y += step)
      if (!is_missing(u, y, region))
        point(x + half * nx, y, z + half * nz, nx, 0, nz, region)
  }

  # The cut edges are not scanned, so they cannot be a mount or have a region of their own.
  if (is_scan || !has_edges) return
  point(x, 0, z, 0, -1, 0, "flange")
  point(x, 20000, z, 0, 1, 0, "flange")
}

function part(  side, u, z) {
  square_strip(3, legs, ways, 6000, step, phase * step, 1)
  for (side = first_side; has_tab && side >= last_side; side -= 2)
    for (u = phase * step; u < 7000; u += step)
      for (z = phase * step; z < 5000; z += step)
        point(2000 + u, -6000 + half * side, 4000 + z, 0, side, 0, "tab")
}

BEGIN {
  warm_up()
  split("19000 12000 9000", legs)
  for (k = 1; k <= 2; k++) ways[k] = uniform() < 0.5 ? 1 : -1
  half = 500 * (1 + int(3 * uniform())); turn = 6.3 * uniform(); tilt = 6.3 * uniform()
  drawn = int(3 * uniform()); has_edges = drawn == 2
  has_tab = flaw != "none" || uniform() < 0.5

  start_drawing(5)
  step = 1000; phase = 0.5; first_side = 1; last_side = drawn ? -1 : 1
  part()

  print "x_um,y_um,z_um" > "scan.csv"
  seen = drawn ? int(3 * uniform()) : 0
  is_scan = 1; first_side = seen == 1 ? -1 : 1; last_side = seen == 0 ? 1 : -1
  step = 400 + 700 * uniform(); phase = uniform() < 0.3 ? 0 : uniform()
  part()
  printf "%s --max-gap %d\n", has_tab ? "--mount tab" : "",
    1.5 * step + (has_tab ? 0 : 2000)
}
