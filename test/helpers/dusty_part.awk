# A plate or a bracket with a hole. Its scan is clean.csv, and dusty.csv is that with some strays.
# It takes `seed`, and prints how many strays there are, the exit code without them, and options.

function placed(x, y, z,  k, turned) {
  for (k = 1; k <= 3; k++) {
    turned = x * cos(turns[k]) - y * sin(turns[k]); y = x * sin(turns[k]) + y * cos(turns[k])
    x = z; z = y; y = turned
  }
  return sprintf("%.0f,%.0f,%.0f", x + 9000, y - 30000, z + 2500)
}

function point(x, y, z, nx, ny, nz, region,  height, is_in_hole, line) {
  is_in_hole = region == "base" && (x - 11000) ^ 2 + (y - 8000) ^ 2 < 4500 ^ 2
  if (!is_scan) {
    if (is_in_hole) return
    sites++; xs[sites] = x; ys[sites] = y; zs[sites] = z
    site(x, y, z, nx, ny, nz, region, tolerances[region])
    if (has_underside)
      site(x - 1000 * nx, y - 1000 * ny, z - 1000 * nz, -nx, -ny, -nz, region, tolerances[region])
  } else if (y < seen_to && (!is_in_hole || flaw == "unpunched")) {
    if (is_thin && region == "base" && x < 32000 && base_points++ % 53) return
    height = between(-10, 10)
    if (flaw == "dent" && region == "base" && x > 22000 && y > 6000 && !dents++) height = -150
    line = placed(x + nx * height, y + ny * height, z + nz * height)
    print line > "clean.csv"; print line > "dusty.csv"
  }
}

function across(x, z, angle, region, u,  y) {
  for (y = step / 2; y < width; y += step) point(x, y, z, -sin(angle), 0, cos(angle), region)
}

function part(  x, z) {
  square_strip(leg_count, legs, ways, 4000, step, step / 2)
  for (x = 8000; has_tab && x <= 22000; x += is_scan ? 7000 : step)
    for (z = 5000; z <= 12000; z += is_scan ? 7000 : step) point(x, -4000, z, 0, 1, 0, "tab")
}

# It allows for the sheet beneath the sites, and for its outline beyond them.
function is_clear(x, y, z,  k) {
  for (k = 1; k <= sites; k++)
    if ((x - xs[k]) ^ 2 + (y - ys[k]) ^ 2 + (z - zs[k]) ^ 2 < (has_underside ? 6200 : 5700) ^ 2) return 0
  return 1
}

function add_strays(count,  x, y, z, range, is_clump, is_near) {
  is_clump = uniform() < 0.3
  while (count > 0) {
    range = uniform() < 0.7 ? 9000 : 10 ^ between(4, 7)
    if (is_near) { x += between(-500, 500); y += between(-500, 500) } else {
      x = between(-range, legs[1] + range); y = between(-range, width + range)

      # In line with a hidden end, a stray would look just like a point of that end.
      z = seen_to == width && uniform() < 0.3 ? 0 : between(-range, range)
    }
    if (!is_clear(x, y, z)) continue
    print placed(x, y, z) > "dusty.csv"
    count--; is_near = is_clump
  }
}

BEGIN {
  warm_up()
  split("34000 12000 8000", legs); split("1 -1", ways)
  tolerances["base"] = tolerances["tab"] = 50
  tolerances["wall"] = tolerances["bends"] = 100; tolerances["flange"] = 150
  leg_count = uniform() < 0.5 ? 1 : uniform() < 0.5 ? 2 : 3
  width = 1000 * int(between(20, 28))
  has_underside = uniform() < 0.3
  has_tab = leg_count > 1 && uniform() < 0.4
  scan_step = uniform() < 0.8 ? between(600, 1300) : between(2000, 3000)
  flaw = uniform() < 0.7 ? "" : uniform() < 0.5 && scan_step < 2000 ? "unpunched" : "dent"
  seen_to = flaw != "unpunched" && uniform() < 0.25 ? width * between(0.7, 0.9) : width
  is_thin = leg_count > 1 && flaw == "" && scan_step < 2000 && uniform() < 0.4
  for (k = 1; k <= 3; k++) turns[k] = between(0, 6.283)

  start_drawing(5)
  step = 1000; part()
  print "x_um,y_um,z_um" > "clean.csv"; print "x_um,y_um,z_um" > "dusty.csv"
  is_scan = 1; step = scan_step; part()
  count = int(between(1, 6)); add_strays(count)
  print count, flaw != "", "--min-points 5" (has_tab ? " --mount tab" : "")
}
