# Helpers for the scripts that inspect brackets with any bend, which are mounted on their base.
. "$here/helpers/common.sh"

# Takes awk statements that change the settings in BEGIN. Lengths are in µm, and angles in degrees.
# Writes drawing.csv and scan.csv, and sets $turn and $bump to what the report should say.
make_bracket() {
  set -- $(awk '
  function uniform() { seed = seed * 16807 % 2147483647; return seed / 2147483647 }
  function one_of(list,  items, count) {
    count = split(list, items)
    return items[1 + int(count * uniform())] + 0
  }

  function site(x, y, z, nx, ny, nz, region) {
    printf "%.0f,%.0f,%.0f,%.6f,%.6f,%.6f,%s,%d\n", x, y, z, nx, ny, nz, region,
      region == "base" && base_tolerance ? base_tolerance : tolerance > "drawing.csv"
  }

  function scanned(x, y, z, nx, nz, region,  height, c, s) {
    if (region == "base" && clamp_from < x && x < clamp_to) return
    height = bow * cos(360 * degree * y / width) + noise * (2 * uniform() - 1)
    if (region == "base" && (x - base / 2) ^ 2 + (y - width / 2) ^ 2 < 1500 ^ 2) height += bump
    x += nx * height; z += nz * height
    c = cos(turn * degree); s = sin(turn * degree)
    printf "%.0f,%.0f,%.0f\n", x * c - y * s, x * s + y * c, z + lift > "scan.csv"
  }

  # A line across the width, where the sheet has its middle at x and z and rises at `angle`.
  function across(x, z, angle, region,  side, y, nx, nz) {
    for (side = 1; side > 1 - 2 * sides; side -= 2) {
      nx = -side * sin(angle); nz = side * cos(angle)
      for (y = pitch / 2; y < width; y += pitch)
        if (!is_scan)
          site(x + nx * sheet / 2, y, z + nz * sheet / 2, nx, 0, nz,
            region (is_back_named && side != scanned_side ? "_back" : ""))
        else if (side == scanned_side)
          scanned(x + nx * sheet / 2, y, z + nz * sheet / 2, nx, nz, region)
    }
  }

  # These go on along the middle of the sheet. The next line is `ahead` of where they start.
  function flat(size, region) {
    for (; ahead < size; ahead += pitch)
      across(at_x + ahead * cos(rise), at_z + ahead * sin(rise), rise, region)
    ahead -= size; at_x += size * cos(rise); at_z += size * sin(rise)
  }

  function arc(angle,  radius, a) {
    radius = angle > 0 ? 2000 : -2000
    at_x -= radius * sin(rise); at_z += radius * cos(rise)
    for (; ahead < radius * angle; ahead += pitch) {
      a = rise + ahead / radius
      across(at_x + radius * sin(a), at_z - radius * cos(a), a, "bend")
    }
    ahead -= radius * angle; rise += angle
    at_x += radius * sin(rise); at_z -= radius * cos(rise)
  }

  function part(spring) {
    at_x = at_z = rise = 0; ahead = pitch / 2
    flat(base, "base"); arc((bend + spring) * degree); flat(flange, "flange")
    if (lip) { arc(-bend * degree); flat(lip, "lip") }
  }

  BEGIN {
    seed = 1; degree = atan2(1, 0) / 90

    # The drawing. A lip makes a Z of the L. The side that is not scanned may have its own regions.
    base = 20000; flange = 40000; lip = 0; width = 20000; sheet = 1200; bend = 90
    sides = 2; is_back_named = 0; step = 1000; tolerance = 200; base_tolerance = 0

    # The part. It is bowed across its width, and has a bump in the middle of its base.
    sprung = bow = bump = 0

    # The scan.
    scan_step = 800; scanned_side = 1; noise = turn = lift = clamp_from = clamp_to = 0
    '"$1"'

    print "x_um,y_um,z_um,nx,ny,nz,region,tolerance_um" > "drawing.csv"
    pitch = step; part(0)
    print "x_um,y_um,z_um" > "scan.csv"
    is_scan = 1; pitch = scan_step; part(sprung)
    print turn, bump
  }')
  turn=$1 bump=$2
}

is_in_place() {
  awk -v turn="$turn" '/^The scan was turned/ { is_near = ($6 - turn) ^ 2 < 1 }
    END { exit !is_near }' report
}

# Takes settings for make_bracket, and a command that checks the bracket.
expect() {
  settings=$1
  shift
  make_bracket "$settings"
  "$@" || note_wrong "$settings, where $* is false"
}
