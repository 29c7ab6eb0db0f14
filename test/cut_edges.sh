#!/bin/sh
# Runs the built program, $PROGRAM, on plates and L, U and Z brackets whose drawings have both sides
# and the cut edges. The scan has the top and the cut edges, less what a clamp hides at one end.
# A good part must pass, and one with a dent must have that dent as its only flaw.
#
#   sh cut_edges.sh [PARTS]
set -eu

here=$(dirname "$0")
. "$here/helpers/common.sh"

# Takes a seed and the dent's depth.
make_part() {
  awk -v seed="$1" -v dent="$2" '
  function uniform() { seed = seed * 16807 % 2147483647; return seed / 2147483647 }

  function point(x, y, z, nx, ny, nz, region, tolerance,  height) {
    if (!is_scan) {
      printf "%.0f,%.0f,%.0f,%.5f,%.5f,%.5f,%s,%d\n", x, y, z, nx, ny, nz, region, tolerance > "drawing.csv"
    } else if (seen_from <= y && y <= seen_to) {
      height = 20 * uniform() - 10
      if (region == "base" && (x - 8000) ^ 2 + (y - (seen_from + seen_to) / 2) ^ 2 < 1000 ^ 2)
        height -= dent
      x += nx * height; y += ny * height; z += nz * height
      printf "%.0f,%.0f,%.0f\n", x * cos(turn) - y * sin(turn) + 9000,
        x * sin(turn) + y * cos(turn) + shift, z + 2500 > "scan.csv"
    }
  }

  # The sheet has its middle at x and z, where it rises at this angle.
  function across(x, z, angle, region, tolerance,  y, side, nx, nz) {
    for (side = 1; side >= (is_scan ? 1 : -1); side -= 2) {
      nx = -sin(angle) * side; nz = cos(angle) * side
      for (y = step / 2; y < width; y += step)
        point(x + 500 * nx, y, z + 500 * nz, nx, 0, nz, region, tolerance)
    }
    point(x, 0, z, 0, -1, 0, "edge", 200)
    point(x, width, z, 0, 1, 0, "edge", 200)
  }

  function part(  k, x, z, angle, u, radius, a) {
    x = z = angle = 0
    for (k = 1; ; k++) {
      for (u = step / 2; u < legs[k]; u += step)
        across(x + u * cos(angle), z + u * sin(angle), angle, names[k], 50 * k)
      x += legs[k] * cos(angle); z += legs[k] * sin(angle)
      if (k == leg_count) break

      # Go to the center of the bend, and come back from there at each angle.
      radius = 2500 * ways[k]
      x -= radius * sin(angle); z += radius * cos(angle)
      for (u = step / 2; u < 3927; u += step) {
        a = angle + u / radius
        across(x + radius * sin(a), z - radius * cos(a), a, "bends", 300)
      }
      angle += ways[k] * atan2(1, 0)
      x += radius * sin(angle); z -= radius * cos(angle)
    }
    for (u = step / 2; u < width; u += step) {
      point(0, u, 0, -1, 0, 0, "edge", 200)
      point(x, u, z, cos(angle), 0, sin(angle), "edge", 200)
    }
  }

  BEGIN {
    uniform(); uniform()  # A small seed starts with small numbers.
    split("16000 9000 6000", legs); split("base wall flange", names)
    leg_count = 1 + int(3 * uniform())
    for (k = 1; k <= 2; k++) ways[k] = uniform() < 0.5 ? 1 : -1
    width = 1000 * (15 + int(20 * uniform()))
    hidden = width * (0.05 + 0.4 * uniform())
    seen_from = uniform() < 0.5 ? hidden : 0
    seen_to = seen_from > 0 ? width : width - hidden
    turn = uniform() - 0.5; shift = 20000 * (uniform() - 0.5)

    print "x_um,y_um,z_um,nx,ny,nz,region,tolerance_um" > "drawing.csv"
    step = 1000; part()
    print "x_um,y_um,z_um" > "scan.csv"
    is_scan = 1; step = 400 + 500 * uniform(); part()
  }'
}

passes() { inspect 0 && grep -q '^Part: pass' report; }

has_only_the_dent() { inspect 1 && areas | is_one_area '$1 == "base" && ($5 + 120) ^ 2 <= 20 ^ 2'; }

for seed in $(seq "${1:-12}"); do
  dent=$((seed % 2 * 120))
  make_part "$seed" "$dent"
  if [ "$dent" = 0 ]; then passes; else has_only_the_dent; fi || note_wrong "seed $seed"
done

finish
