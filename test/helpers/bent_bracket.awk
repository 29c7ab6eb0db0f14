# An L or Z bracket with any bend. The script defines change_settings(), to change those in BEGIN.
# It prints the scan's turn and the bump's height.

function scanned(x, y, z, nx, nz, region,  height, c, s) {
  if (region == "base" && clamp_from < x && x < clamp_to) return
  height = bow * cos(360 * degree * y / width) + noise * (2 * uniform() - 1)
  if (region == "base" && (x - base / 2) ^ 2 + (y - width / 2) ^ 2 < 1500 ^ 2) height += bump
  x += nx * height; z += nz * height
  c = cos(turn * degree); s = sin(turn * degree)
  printf "%.0f,%.0f,%.0f\n", x * c - y * s, x * s + y * c, z + lift > "scan.csv"
}

# A line across the width, where the sheet has its middle at x and z and rises at `angle`.
function across(x, z, angle, region, u,  side, y, nx, nz, name) {
  for (side = 1; side > 1 - 2 * sides; side -= 2) {
    nx = -side * sin(angle); nz = side * cos(angle)
    name = region (is_back_named && side != scanned_side ? "_back" : "")
    for (y = pitch / 2; y < width; y += pitch)
      if (!is_scan)
        site(x + nx * sheet / 2, y, z + nz * sheet / 2, nx, 0, nz, name,
          name == "base" && base_tolerance ? base_tolerance : tolerance)
      else if (side == scanned_side)
        scanned(x + nx * sheet / 2, y, z + nz * sheet / 2, nx, nz, region)
  }
}

function bend_by(angle, first,  radius) {
  radius = angle > 0 ? 2000 : -2000
  return arc(radius, angle, radius * angle, "bend", first)
}

# The lines are evenly spaced all along the middle of the sheet.
function part(spring,  ahead) {
  start_strip(pitch)
  ahead = flat(base, "base", pitch / 2)
  ahead = bend_by((bend + spring) * degree, ahead)
  ahead = flat(flange, "flange", ahead)
  if (lip) flat(lip, "lip", bend_by(-bend * degree, ahead))
}

BEGIN {
  seed = 1; degree = right_angle() / 90

  # The drawing. A lip makes a Z of the L. The side that is not scanned may have its own regions.
  base = 20000; flange = 40000; lip = 0; width = 20000; sheet = 1200; bend = 90
  sides = 2; is_back_named = 0; step = 1000; tolerance = 200; base_tolerance = 0

  # The part. It is bowed across its width, and has a bump in the middle of its base.
  sprung = bow = bump = 0

  # The scan.
  scan_step = 800; scanned_side = 1; noise = turn = lift = clamp_from = clamp_to = 0
  change_settings()

  start_drawing(6)
  pitch = step; part(0)
  print "x_um,y_um,z_um" > "scan.csv"
  is_scan = 1; pitch = scan_step; part(sprung)
  print turn, bump
}
