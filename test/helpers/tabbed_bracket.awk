# A bracket with a hole and a tab, which is scanned at its own reference points. It takes `shape`
# and `half_turn`. The script defines change_point(region), which may set x, y, z, height or gone.

function point(site_x, site_y, site_z, nx, ny, nz, region,  tolerance, k) {
  x = sprintf("%.0f", site_x) + 0; y = site_y; z = sprintf("%.0f", site_z) + 0
  tolerance = tolerances[region]
  site(x, y, z, nx, ny, nz, region, tolerance)
  if (shape == "solid")
    site(x - 3000 * nx, y - 3000 * ny, z - 3000 * nz, -nx, -ny, -nz, region, tolerance)

  # The noise balances, so it does not move the fit.
  k = region == "tab" ? (z == 5000 ? x / 1000 - 2 : -1) : count[region]++
  height = k == 0 ? -20 : k == 1 ? 30 : k == 3 ? -10 : 0
  gone = 0
  change_point(region)
  if (gone) return
  x += nx * height; y += ny * height; z += nz * height
  if (half_turn) printf "%.3f,%.3f,%.3f\n", 5000 - x, -3000 - y, z + 2000 > "scan.csv"
  else printf "%.3f,%.3f,%.3f\n", 20000 - y, 10000 + x, z + 3000 > "scan.csv"
}

# A line of points across the width, where the sheet rises at `angle`.
function across(x, z, angle, region, u,  y) {
  for (y = 0; y <= 12000; y += 1000)
    if (region != "base" || (x - 10000) ^ 2 + (y - 6000) ^ 2 > 1500 ^ 2)
      point(x, y, z, -sin(angle), 0, cos(angle), region)
}

# It has a line at each end.
function leg(size, region) {
  flat(size, region, 0)
  across(at_x, at_z, rise, region, size)
}

# It has four lines between its ends, and turns down if the radius is negative.
function bend(radius,  angle, fifth) {
  angle = radius > 0 ? right_angle() : -right_angle()
  line_pitch = fifth = radius * angle / 5
  arc(radius, angle, 4.5 * fifth, "bends", fifth)
  line_pitch = 1000
}

BEGIN {
  tolerances["base"] = tolerances["tab"] = 50
  tolerances["wall"] = 100; tolerances["flange"] = 200; tolerances["bends"] = 300

  start_drawing(6)
  print "x_um,y_um,z_um" > "scan.csv"
  start_strip(1000)
  leg(18000, "base")
  bend(shape == "channel" ? -4000 : 4000)
  leg(6000, "wall")
  bend(shape == "solid" ? -7000 : -4000)
  leg(shape == "channel" ? 10000 : shape == "long" ? 26000 : 8000, "flange")
  for (n = 0; n < 15; n++)
    point(2000 + 1000 * int(n / 3), -4000, 4000 + 1000 * (n % 3), 0, 1, 0, "tab")
  for (n = 0; shape == "solid" && n < 38; n++)
    site(1000 * int(n / 2), 12500, -1000 - 1000 * (n % 2), 0, 1, 0, "base", 50)
}
