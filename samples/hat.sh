#!/bin/sh
# Writes drawing.csv and scan.csv in the current folder, for a good hat channel that's 48 mm wide.
# It has five flats, four bends of radius 6 mm, and a hole in flat1. The drawing has one side of the
# sheet. The scan is turned, shifted and noisy.
#
#   sh hat.sh [DRAWING_STEP_UM [SCAN_STEP_UM [TURN_RADIANS]]]
set -eu

awk -v drawing_step="${1:-1500}" -v scan_step="${2:-500}" -v turn="${3:-0.2}" '
# These are the same in every awk, which rand() is not.
function uniform() { seed = seed * 16807 % 2147483647; return seed / 2147483647 }
function noise() { return (uniform() + uniform() + uniform() - 1.5) * 12 }

function scanned(x, y, z, nx, nz,  height, turned) {
  height = noise()
  x += nx * height; z += nz * height
  turned = x * cos(turn) - y * sin(turn); y = x * sin(turn) + y * cos(turn); x = turned
  turned = y * cos(0.02) - z * sin(0.02); z = y * sin(0.02) + z * cos(0.02); y = turned
  printf "%.0f,%.0f,%.0f\n", x + 14000, y - 9000, z + 2500 > "scan.csv"
}

# A line of points across the width, where the sheet rises at this angle.
function across(x, z, angle, region, step,  y) {
  for (y = step / 2; y < 48000; y += step) {
    if (region == "flat1" && (x - 16000) ^ 2 + (y - 18000) ^ 2 <= 5000 ^ 2) continue
    if (is_scan) scanned(x, y, z, -sin(angle), cos(angle))
    else printf "%.0f,%.0f,%.0f,%.5f,0,%.5f,%s,%d\n", x, y, z, -sin(angle), cos(angle), region,
      region == "bends" ? 300 : 200 > "drawing.csv"
  }
}

function hat(step,  flats, ways, k, x, z, angle, u, radius, a) {
  split("35000 33000 39000 37000 36000", flats)
  split("1 -1 -1 1", ways)
  x = z = angle = 0
  for (k = 1; k <= 5; k++) {
    for (u = step / 2; u < flats[k]; u += step)
      across(x + u * cos(angle), z + u * sin(angle), angle, "flat" k, step)
    if (k == 5) break

    # Go to the center of the bend, and come back from there at each angle.
    radius = 6000 * ways[k]
    x += flats[k] * cos(angle) - radius * sin(angle); z += flats[k] * sin(angle) + radius * cos(angle)
    for (u = step / 2; u < 9425; u += step) {
      a = angle + u / radius
      across(x + radius * sin(a), z - radius * cos(a), a, "bends", step)
    }
    angle += ways[k] * atan2(1, 0)
    x += radius * sin(angle); z -= radius * cos(angle)
  }
}

BEGIN {
  seed = 1
  print "x_um,y_um,z_um,nx,ny,nz,region,tolerance_um" > "drawing.csv"
  hat(drawing_step)
  is_scan = 1
  print "x_um,y_um,z_um" > "scan.csv"
  hat(scan_step)
}'
