#!/bin/sh
# Writes drawing.csv and scan.csv in the current folder, for a good flat plate of 90 by 50 mm with
# two holes. The drawing has both sides of the sheet. The scan is of the top, and is turned, shifted
# and noisy.
#
#   sh plate.sh [DRAWING_STEP_UM [SCAN_STEP_UM [TURN_RADIANS]]]
set -eu

awk -v drawing_step="${1:-1000}" -v scan_step="${2:-700}" -v turn="${3:-0.2}" '
# These are the same in every awk, which rand() is not.
function uniform() { seed = seed * 16807 % 2147483647; return seed / 2147483647 }
function noise() { return (uniform() + uniform() + uniform() - 1.5) * 12 }

function scanned(x, y,  z, turned) {
  z = noise()
  turned = x * cos(turn) - y * sin(turn); y = x * sin(turn) + y * cos(turn); x = turned
  turned = y * cos(0.02) - z * sin(0.02); z = y * sin(0.02) + z * cos(0.02); y = turned
  printf "%.0f,%.0f,%.0f\n", x + 14000, y - 9000, z + 2500 > "scan.csv"
}

function plate(step, is_scan,  x, y) {
  for (y = step / 2; y < 50000; y += step)
    for (x = step / 2; x < 90000; x += step) {
      if ((x - 20000) ^ 2 + (y - 15000) ^ 2 <= 4000 ^ 2) continue
      if ((x - 65000) ^ 2 + (y - 30000) ^ 2 <= 5000 ^ 2) continue
      if (is_scan) scanned(x, y)
      else printf "%.0f,%.0f,0,0,0,1,face,50\n%.0f,%.0f,-1000,0,0,-1,face,50\n", x, y, x, y > "drawing.csv"
    }
}

BEGIN {
  seed = 1
  print "x_um,y_um,z_um,nx,ny,nz,region,tolerance_um" > "drawing.csv"
  plate(drawing_step, 0)
  print "x_um,y_um,z_um" > "scan.csv"
  plate(scan_step, 1)
}'
