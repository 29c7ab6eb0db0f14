#!/bin/sh
# Runs the built program, $PROGRAM, with --max-gap on U and Z brackets that lie any way around. Each
# drawing has one side, both, or the cut edges too, and the scan has either side or both. A good
# part must pass. One with metal missing must be INCOMPLETE, and have one bare area in that region.
#
#   sh missing_metal.sh [PARTS]
set -eu

here=$(dirname "$0")
. "$here/helpers/common.sh"

# Takes a seed and the flaw. Prints the options, with the limit that README.md says to choose.
make_part() {
  awk -v seed="$1" -v flaw="$2" '
  function uniform() { seed = seed * 16807 % 2147483647; return seed / 2147483647 }

  # `u` is how far along its flat or bend the point is.
  function is_missing(u, y, region,  hole) {
    hole = flaw == "wide_hole" && is_scan ? 7000 : 3000
    if (region == "base") return (u - 9000) ^ 2 + (y - 9000) ^ 2 < hole ^ 2
    if (!is_scan) return 0
    if (region == "wall") return flaw == "extra_hole" && (u - 6000) ^ 2 + (y - 10000) ^ 2 < 4500 ^ 2
    if (region == "bend1") return flaw == "torn_bend" && y < 8000
    return flaw == "short_flange" && region == "flange" && u > 4000
  }

  function point(x, y, z, nx, ny, nz, region,  height, turned) {
    if (!is_scan) {
      printf "%.0f,%.0f,%.0f,%.5f,%.5f,%.5f,%s,100\n", x, y, z, nx, ny, nz, region > "drawing.csv"
      return
    }

    height = 20 * uniform() - 10
    x += nx * height; y += ny * height; z += nz * height
    turned = x * cos(turn) - y * sin(turn); y = x * sin(turn) + y * cos(turn); x = turned
    turned = y * cos(tilt) - z * sin(tilt); z = y * sin(tilt) + z * cos(tilt); y = turned
    printf "%.0f,%.0f,%.0f\n", x + 9000, y - 4000, z + 2500 > "scan.csv"
  }

  # The sheet has its middle at x and z, where it rises at this angle.
  function across(x, z, angle, u, region,  y, side, nx, nz) {
    for (side = first_side; side >= last_side; side -= 2) {
      nx = -sin(angle) * side; nz = cos(angle) * side
      for (y = phase * step; y <= 20000; y += step)
        if (!is_missing(u, y, region))
          point(x + half * nx, y, z + half * nz, nx, 0, nz, region)
    }

    # The cut edges are not scanned, so they cannot be a mount or have a region of their own.
    if (is_scan || !has_edges) return
    point(x, 0, z, 0, -1, 0, "flange")
    point(x, 20000, z, 0, 1, 0, "flange")
  }

  function part(  k, x, z, angle, u, radius, a, side) {
    x = z = angle = 0
    for (k = 1; ; k++) {
      for (u = phase * step; u < legs[k]; u += step)
        across(x + u * cos(angle), z + u * sin(angle), angle, u, names[k])
      x += legs[k] * cos(angle); z += legs[k] * sin(angle)
      if (k == 3) break

      # Go to the center of the bend, and come back from there at each angle.
      radius = 6000 * ways[k]
      x -= radius * sin(angle); z += radius * cos(angle)
      for (u = phase * step; u < 9425; u += step) {
        a = angle + u / radius
        across(x + radius * sin(a), z - radius * cos(a), a, u, "bend" k)
      }
      angle += ways[k] * atan2(1, 0)
      x += radius * sin(angle); z -= radius * cos(angle)
    }
    for (side = first_side; has_tab && side >= last_side; side -= 2)
      for (u = phase * step; u < 7000; u += step)
        for (z = phase * step; z < 5000; z += step)
          point(2000 + u, -6000 + half * side, 4000 + z, 0, side, 0, "tab")
  }

  BEGIN {
    uniform(); uniform()  # A small seed starts with small numbers.
    split("19000 12000 9000", legs); split("base wall flange", names)
    for (k = 1; k <= 2; k++) ways[k] = uniform() < 0.5 ? 1 : -1
    half = 500 * (1 + int(3 * uniform())); turn = 6.3 * uniform(); tilt = 6.3 * uniform()
    drawn = int(3 * uniform()); has_edges = drawn == 2
    has_tab = flaw != "none" || uniform() < 0.5

    print "x_um,y_um,z_um,nx,ny,nz,region,tolerance_um" > "drawing.csv"
    step = 1000; phase = 0.5; first_side = 1; last_side = drawn ? -1 : 1
    part()

    print "x_um,y_um,z_um" > "scan.csv"
    seen = drawn ? int(3 * uniform()) : 0
    is_scan = 1; first_side = seen == 1 ? -1 : 1; last_side = seen == 0 ? 1 : -1
    step = 400 + 700 * uniform(); phase = uniform() < 0.3 ? 0 : uniform()
    part()
    printf "%s --max-gap %d\n", has_tab ? "--mount tab" : "",
      1.5 * step + (has_tab ? 0 : 2000)
  }'
}

# Takes the region that must have just one bare area.
is_incomplete() {
  inspect 1 "$options" && grep -q '^Part: INCOMPLETE' report &&
    [ "$(grep -Ec "^$1 +bare" report)" = 1 ]
}

mounts="--mount base --mount wall"
for seed in $(seq "${1:-16}"); do
  case $((seed % 8)) in
    1) flaw=short_flange region=flange ;;
    3) flaw=wide_hole region=base ;;
    5) flaw=extra_hole region=wall ;;
    7) flaw=torn_bend region=bend1 ;;
    *) flaw=none ;;
  esac

  options=$(make_part "$seed" "$flaw")
  if [ "$flaw" = none ]; then inspect 0 "$options"; else is_incomplete "$region"; fi ||
    note_wrong "seed $seed"
done

finish
