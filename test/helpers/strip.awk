# Walks along a folded strip, in the plane of x and z, and writes the rows of its drawing.
#
# A generator defines across(x, z, angle, region, u), which makes one line of points across the
# width. The strip rises at `angle` there, and `u` is how far that is along its flat or bend.

# The lines will be `pitch` apart.
function start_strip(pitch) { at_x = at_z = rise = 0; line_pitch = pitch }

function right_angle() { return atan2(1, 0) }

# Its first line is `first` along it. It returns how far beyond its end the next would be.
function flat(size, region, first,  u) {
  for (u = first; u < size; u += line_pitch)
    across(at_x + u * cos(rise), at_z + u * sin(rise), rise, region, u)
  at_x += size * cos(rise); at_z += size * sin(rise)
  return u - size
}

# Like a flat, but it turns up by `angle`, or down if that and the radius are negative. It has lines
# as far as `size`, which is about its length.
function arc(radius, angle, size, region, first,  u, a) {
  # Go to the center of the bend, and come back from there at each angle.
  at_x -= radius * sin(rise); at_z += radius * cos(rise)
  for (u = first; u < size; u += line_pitch) {
    a = rise + u / radius
    across(at_x + radius * sin(a), at_z - radius * cos(a), a, region, u)
  }
  rise += angle
  at_x += radius * sin(rise); at_z -= radius * cos(rise)
  return u - size
}

# A base, a wall and a flange, or the first `count` of those, each as long as legs[k]. The square
# bend after each goes up if ways[k] is 1, and down if it's -1. Each piece's lines start afresh.
# The bends are the region "bends", or "bend1" and "bend2" if `numbers_bends` is set.
function square_strip(count, legs, ways, radius, pitch, first, numbers_bends,  k, names, size) {
  split("base wall flange", names)
  size = int(radius * right_angle() + 0.5)
  start_strip(pitch)
  for (k = 1; k <= count; k++) {
    flat(legs[k], names[k], first)
    if (k < count)
      arc(radius * ways[k], right_angle() * ways[k], size, "bend" (numbers_bends ? k : "s"), first)
  }
}

# Its directions will have this many decimals.
function start_drawing(decimals,  cell) {
  cell = "%." decimals "f,"
  site_format = "%.0f,%.0f,%.0f," cell cell cell "%s,%d\n"
  print "x_um,y_um,z_um,nx,ny,nz,region,tolerance_um" > "drawing.csv"
}

function site(x, y, z, nx, ny, nz, region, tolerance) {
  printf site_format, x, y, z, nx, ny, nz, region, tolerance > "drawing.csv"
}
