# A plate or a bracket whose top and cut edges are scanned, but for one end. It takes `seed`, and
# `dent`, which is the depth of one in its base.

function point(x, y, z, nx, ny, nz, region,  height) {
  if (!is_scan) {
    site(x, y, z, nx, ny, nz, region, tolerances[region])
  } else if (seen_from <= y && y <= seen_to) {
    height = 20 * uniform() - 10
    if (region == "base" && (x - 8000) ^ 2 + (y - (seen_from + seen_to) / 2) ^ 2 < 1000 ^ 2)
      height -= dent
    x += nx * height; y += ny * height; z += nz * height
    printf "%.0f,%.0f,%.0f\n", x * cos(turn) - y * sin(turn) + 9000,
      x * sin(turn) + y * cos(turn) + shift, z + 2500 > "scan.csv"
  }
}

# The sheet has its middle at x and z, where it rises at this angle.
function across(x, z, angle, region, u,  y, side, nx, nz) {
  for (side = 1; side >= (is_scan ? 1 : -1); side -= 2) {
    nx = -sin(angle) * side; nz = cos(angle) * side
    for (y = step / 2; y < width; y += step)
      point(x + 500 * nx, y, z + 500 * nz, nx, 0, nz, region)
  }
  point(x, 0, z, 0, -1, 0, "edge")
  point(x, width, z, 0, 1, 0, "edge")
}

function part(  y) {
  square_strip(leg_count, legs, ways, 2500, step, step / 2)
  for (y = step / 2; y < width; y += step) {
    point(0, y, 0, -1, 0, 0, "edge")
    point(at_x, y, at_z, cos(rise), 0, sin(rise), "edge")
  }
}

BEGIN {
  warm_up()
  split("16000 9000 6000", legs)
  tolerances["base"] = 50; tolerances["wall"] = 100; tolerances["flange"] = 150
  tolerances["edge"] = 200; tolerances["bends"] = 300
  leg_count = 1 + int(3 * uniform())
  for (k = 1; k <= 2; k++) ways[k] = uniform() < 0.5 ? 1 : -1
  width = 1000 * (15 + int(20 * uniform()))
  hidden = width * (0.05 + 0.4 * uniform())
  seen_from = uniform() < 0.5 ? hidden : 0
  seen_to = seen_from > 0 ? width : width - hidden
  turn = uniform() - 0.5; shift = 20000 * (uniform() - 0.5)

  start_drawing(5)
  step = 1000; part()
  print "x_um,y_um,z_um" > "scan.csv"
  is_scan = 1; step = 400 + 500 * uniform(); part()
}
