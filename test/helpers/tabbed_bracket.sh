# Helpers for the scripts that check a generated bracket with a tab against saved reports. Set
# $reports to the folder of those.
. "$here/helpers/common.sh"

mounts="--mount base --mount wall --mount tab"

# Takes the shape, which is "z", "long", "solid" or "channel", and an awk statement that's run for
# each scanned point. That can change x, y, z or height, or set `gone`. A third argument turns the
# scan around.
make_part() {
  awk -v shape="$1" -v half_turn="${3:-}" '
  function site(x, y, z, nx, ny, nz, region, tolerance) {
    printf "%.0f,%.0f,%.0f,%f,%f,%f,%s,%d\n", x, y, z, nx, ny, nz, region, tolerance > "drawing.csv"
  }

  function point(x, y, z, nx, ny, nz, region, tolerance,  gone, k, height) {
    x = sprintf("%.0f", x) + 0; z = sprintf("%.0f", z) + 0
    site(x, y, z, nx, ny, nz, region, tolerance)
    if (shape == "solid")
      site(x - 3000 * nx, y - 3000 * ny, z - 3000 * nz, -nx, -ny, -nz, region, tolerance)

    # The noise balances, so it does not move the fit.
    k = region == "tab" ? (z == 5000 ? x / 1000 - 2 : -1) : count[region]++
    height = k == 0 ? -20 : k == 1 ? 30 : k == 3 ? -10 : 0
    '"$2"'
    if (gone) return
    x += nx * height; y += ny * height; z += nz * height
    if (half_turn) printf "%.3f,%.3f,%.3f\n", 5000 - x, -3000 - y, z + 2000 > "scan.csv"
    else printf "%.3f,%.3f,%.3f\n", 20000 - y, 10000 + x, z + 3000 > "scan.csv"
  }

  # A line of points across the width, where the sheet rises at `angle`.
  function across(x, z, region, tolerance,  y) {
    for (y = 0; y <= 12000; y += 1000)
      if (region != "base" || (x - 10000) ^ 2 + (y - 6000) ^ 2 > 1500 ^ 2)
        point(x, y, z, -sin(angle), 0, cos(angle), region, tolerance)
  }

  function flat(steps, region, tolerance,  k) {
    for (k = 0; k <= steps; k++)
      across(at_x + 1000 * k * cos(angle), at_z + 1000 * k * sin(angle), region, tolerance)
    at_x += 1000 * steps * cos(angle); at_z += 1000 * steps * sin(angle)
  }

  # It turns down if the radius is negative.
  function bend(radius,  k) {
    at_x -= radius * sin(angle); at_z += radius * cos(angle)
    for (k = 1; k <= 5; k++) {
      angle += (radius > 0 ? 1 : -1) * atan2(1, 0) / 5
      if (k < 5) across(at_x + radius * sin(angle), at_z - radius * cos(angle), "bends", 300)
    }
    at_x += radius * sin(angle); at_z -= radius * cos(angle)
  }

  BEGIN {
    print "x_um,y_um,z_um,nx,ny,nz,region,tolerance_um" > "drawing.csv"
    print "x_um,y_um,z_um" > "scan.csv"
    flat(18, "base", 50)
    bend(shape == "channel" ? -4000 : 4000)
    flat(6, "wall", 100)
    bend(shape == "solid" ? -7000 : -4000)
    flat(shape == "channel" ? 10 : shape == "long" ? 26 : 8, "flange", 200)
    for (n = 0; n < 15; n++)
      point(2000 + 1000 * int(n / 3), -4000, 4000 + 1000 * (n % 3), 0, 1, 0, "tab", 50)
    for (n = 0; shape == "solid" && n < 38; n++)
      site(1000 * int(n / 2), 12500, -1000 - 1000 * (n % 2), 0, 1, 0, "base", 50)
  }'
}

# Takes the report's name, the exit code and the options.
expect_report() {
  inspect "$2" "$3"
  diff "$reports/$1.txt" report
}

# Takes a word that the message must have, and the options.
expect_refusal() {
  inspect 2 "$2"
  [ ! -s report ]
  grep -q -e "$1" error
}
