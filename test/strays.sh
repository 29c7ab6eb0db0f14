#!/bin/sh
# Runs the built program, $PROGRAM, on plates and brackets with a hole, first as they were scanned
# and then with up to five strays. The strays must be listed, and must change nothing else. They
# must still be listed when --min-area-points makes every other area small.
#
# A part may have a dent or an unpunched hole, a hidden end, or a mounting surface with only a
# few points. Its scan may be much sparser than its drawing. A stray may be just five steps clear or
# meters away, in the base's plane, or in a clump.
#
#   sh strays.sh [PARTS]
set -eu

here=$(dirname "$0")
. "$here/helpers/common.sh"

# Takes a seed, and prints how many strays there are, the exit code without them, and the options.
make_part() {
  awk -v seed="$1" '
  function uniform() { seed = seed * 16807 % 2147483647; return seed / 2147483647 }
  function between(low, high) { return low + (high - low) * uniform() }

  function placed(x, y, z,  k, turned) {
    for (k = 1; k <= 3; k++) {
      turned = x * cos(turns[k]) - y * sin(turns[k]); y = x * sin(turns[k]) + y * cos(turns[k])
      x = z; z = y; y = turned
    }
    return sprintf("%.0f,%.0f,%.0f", x + 9000, y - 30000, z + 2500)
  }

  function point(x, y, z, nx, ny, nz, region, tolerance,  height, is_in_hole, line) {
    is_in_hole = region == "base" && (x - 11000) ^ 2 + (y - 8000) ^ 2 < 4500 ^ 2
    if (!is_scan) {
      if (is_in_hole) return
      sites++; xs[sites] = x; ys[sites] = y; zs[sites] = z
      line = "%.0f,%.0f,%.0f,%.5f,%.5f,%.5f,%s,%d\n"
      printf line, x, y, z, nx, ny, nz, region, tolerance > "drawing.csv"
      if (has_underside)
        printf line, x - 1000 * nx, y - 1000 * ny, z - 1000 * nz, -nx, -ny, -nz, region, tolerance > "drawing.csv"
    } else if (y < seen_to && (!is_in_hole || flaw == "unpunched")) {
      if (is_thin && region == "base" && x < 32000 && base_points++ % 53) return
      height = between(-10, 10)
      if (flaw == "dent" && region == "base" && x > 22000 && y > 6000 && !dents++) height = -150
      line = placed(x + nx * height, y + ny * height, z + nz * height)
      print line > "clean.csv"; print line > "dusty.csv"
    }
  }

  function across(x, z, angle, region, tolerance,  y) {
    for (y = step / 2; y < width; y += step) point(x, y, z, -sin(angle), 0, cos(angle), region, tolerance)
  }

  function part(  k, x, z, angle, u, radius, a) {
    x = z = angle = 0
    for (k = 1; ; k++) {
      for (u = step / 2; u < legs[k]; u += step)
        across(x + u * cos(angle), z + u * sin(angle), angle, names[k], 50 * k)
      if (k == leg_count) break

      # Go to the center of the bend, and come back from there at each angle.
      radius = k == 1 ? 4000 : -4000
      x += legs[k] * cos(angle) - radius * sin(angle); z += legs[k] * sin(angle) + radius * cos(angle)
      for (u = step / 2; u < 6283; u += step) {
        a = angle + u / radius
        across(x + radius * sin(a), z - radius * cos(a), a, "bends", 100)
      }
      angle += radius / 4000 * atan2(1, 0)
      x += radius * sin(angle); z -= radius * cos(angle)
    }
    for (x = 8000; has_tab && x <= 22000; x += is_scan ? 7000 : step)
      for (z = 5000; z <= 12000; z += is_scan ? 7000 : step) point(x, -4000, z, 0, 1, 0, "tab", 50)
  }

  # It allows for the sheet beneath the sites, and for its outline beyond them.
  function is_clear(x, y, z,  k) {
    for (k = 1; k <= sites; k++)
      if ((x - xs[k]) ^ 2 + (y - ys[k]) ^ 2 + (z - zs[k]) ^ 2 < (has_underside ? 6200 : 5700) ^ 2) return 0
    return 1
  }

  function add_strays(count,  x, y, z, range, is_clump, is_near) {
    is_clump = uniform() < 0.3
    while (count > 0) {
      range = uniform() < 0.7 ? 9000 : 10 ^ between(4, 7)
      if (is_near) { x += between(-500, 500); y += between(-500, 500) } else {
        x = between(-range, legs[1] + range); y = between(-range, width + range)

        # In line with a hidden end, a stray would look just like a point of that end.
        z = seen_to == width && uniform() < 0.3 ? 0 : between(-range, range)
      }
      if (!is_clear(x, y, z)) continue
      print placed(x, y, z) > "dusty.csv"
      count--; is_near = is_clump
    }
  }

  BEGIN {
    uniform(); uniform()  # A small seed starts with small numbers.
    split("34000 12000 8000", legs); split("base wall flange", names)
    leg_count = uniform() < 0.5 ? 1 : uniform() < 0.5 ? 2 : 3
    width = 1000 * int(between(20, 28))
    has_underside = uniform() < 0.3
    has_tab = leg_count > 1 && uniform() < 0.4
    scan_step = uniform() < 0.8 ? between(600, 1300) : between(2000, 3000)
    flaw = uniform() < 0.7 ? "" : uniform() < 0.5 && scan_step < 2000 ? "unpunched" : "dent"
    seen_to = flaw != "unpunched" && uniform() < 0.25 ? width * between(0.7, 0.9) : width
    is_thin = leg_count > 1 && flaw == "" && scan_step < 2000 && uniform() < 0.4
    for (k = 1; k <= 3; k++) turns[k] = between(0, 6.283)

    print "x_um,y_um,z_um,nx,ny,nz,region,tolerance_um" > "drawing.csv"
    step = 1000; part()
    print "x_um,y_um,z_um" > "clean.csv"; print "x_um,y_um,z_um" > "dusty.csv"
    is_scan = 1; step = scan_step; part()
    count = int(between(1, 6)); add_strays(count)
    print count, flaw != "", "--min-points 5" (has_tab ? " --mount tab" : "")
  }'
}

# Prints how many points are out of tolerance, how many of them are the dent, and the turn.
summary() {
  areas "$1" | awk '{ points += $3; if ($1 == "base" && ($5 + 150) ^ 2 < 20 ^ 2) dents += $3 }
    END { print points + 0, dents + 0 }'
  awk '/^The scan was turned/ { turn = $6 + 0 } END { print int(turn) }' "$1"
}

has_only_strays_added() {
  set -- "$1" $(summary clean) $(summary dusty)
  grep -q '^Part: FAIL' dusty && [ $(($2 + $1)) = "$5" ] && [ "$3" = "$6" ] &&
    [ $((($4 - $7) * ($4 - $7))) -le 25 ]
}

# Prints a report down to its table of areas, and then each region's totals of areas and of points.
totals() {
  sed '/^Areas out/q' "$1"
  areas "$1" | awk '
    { is_count = $2 ~ /^[0-9]/; areas[$1] += is_count ? $2 : 1; points[$1] += $(3 + is_count) }
    END { for (region in areas) print region, areas[region], points[region] }' | sort
}

lists_only_strays() {
  [ "$(totals counted)" = "$(totals dusty)" ] &&
    [ "$(areas counted | awk '$2 ~ /^(high|low)$/ { points += $3 } END { print points }')" = "$1" ]
}

# Takes the scan, a name for the report, the exit code and the options.
save_report() { scan=$1; inspect "$3" "$4" && cp report "$2"; }

for seed in $(seq "${1:-24}"); do
  set -- $(make_part "$seed")
  count=$1 clean_code=$2
  shift 2
  save_report clean.csv clean "$clean_code" "$*" &&
    save_report dusty.csv dusty 1 "$*" && has_only_strays_added "$count" &&
    save_report dusty.csv counted 1 "$* --min-area-points 1000000" && lists_only_strays "$count" ||
    note_wrong "seed $seed"
done

finish
