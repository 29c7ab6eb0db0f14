#!/bin/sh
# Writes drawing.csv and scan.csv in the current folder, for a bracket with two rounded bends, a
# side tab and a hole. The scan is turned, shifted and noisy. Its wall has a dent 180 µm deep and
# its flange is bent up by as much as 320 µm, unless the third argument is "good". If the fourth is
# "solid", the drawing also has the other side of the sheet, which isn't scanned.
#
#   sh bracket.sh [DRAWING_STEP_UM [SCAN_STEP_UM [good|bad [solid]]]]
set -eu

awk -v drawing_step="${1:-1000}" -v scan_step="${2:-700}" -v quality="${3:-bad}" \
  -v sides="${4:-}" '
# These are the same in every awk, which rand() is not.
function uniform() { seed = seed * 16807 % 2147483647; return seed / 2147483647 }
function noise() { return (uniform() + uniform() + uniform() - 1.5) * 12 }

function site(x, y, z, nx, ny, nz, region, tolerance) {
  printf "%.0f,%.0f,%.0f,%.5f,%.5f,%.5f,%s,%d\n", x, y, z, nx, ny, nz, region, tolerance > "drawing.csv"
}

function flaw(x, y, z, region,  squared) {
  if (quality == "good") return 0
  if (region == "flange") return 320 * (-x - 10000) / 30000
  squared = ((y - 30000) ^ 2 + (z - 20000) ^ 2) / 6000 ^ 2
  return region == "wall" && squared < 1 ? -180 * (1 - squared) : 0
}

function scanned(x, y, z, nx, ny, nz, region,  height, turned) {
  height = flaw(x, y, z, region) + noise()
  x += nx * height; y += ny * height; z += nz * height
  turned = x * cos(0.2) - y * sin(0.2); y = x * sin(0.2) + y * cos(0.2); x = turned
  turned = y * cos(0.02) - z * sin(0.02); z = y * sin(0.02) + z * cos(0.02); y = turned
  printf "%.0f,%.0f,%.0f\n", x + 14000, y - 9000, z + 2500 > "scan.csv"
}

function point(x, y, z, nx, ny, nz, region, tolerance) {
  if (is_scan) scanned(x, y, z, nx, ny, nz, region)
  else site(x, y, z, nx, ny, nz, region, tolerance)
  if (!is_scan && sides == "solid")
    site(x - 1000 * nx, y - 1000 * ny, z - 1000 * nz, -nx, -ny, -nz, region, tolerance)
}

function bracket(step,  u, y, z, c, s) {
  for (y = step / 2; y < 50000; y += step) {
    for (u = step / 2; u < 60000; u += step)
      if ((u - 40000) ^ 2 + (y - 20000) ^ 2 > 6000 ^ 2) point(u, y, 0, 0, 0, 1, "base", 50)
    for (u = step / 2; u < 7854; u += step) {
      c = cos(u / 5000); s = sin(u / 5000)
      point(-5000 * s, y, 5000 - 5000 * c, s, 0, c, "bends", 300)
      point(-10000 + 5000 * c, y, 35000 + 5000 * s, c, 0, s, "bends", 300)
    }
    for (u = step / 2; u < 30000; u += step) {
      point(-5000, y, 5000 + u, 1, 0, 0, "wall", 100)
      point(-10000 - u, y, 40000, 0, 0, 1, "flange", 200)
    }
  }
  for (u = 20000 + step / 2; u < 50000; u += step)
    for (z = step / 2; z < 12000; z += step) point(u, 0, z, 0, 1, 0, "tab", 50)
}

BEGIN {
  seed = 1
  print "x_um,y_um,z_um,nx,ny,nz,region,tolerance_um" > "drawing.csv"
  bracket(drawing_step)
  is_scan = 1
  print "x_um,y_um,z_um" > "scan.csv"
  bracket(scan_step)
}'
