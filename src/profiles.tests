// Sheets whose true surface is known everywhere, and tests that a reading is the height above it.
import arrays
import random
import vectors { vec3 }
import ./motion { Motion }
import ./reference { ReferenceRow }
import ./shapes { any_vector, drawing_of, placement }
import ./sheets { Side, thickness }

// A flat or a bend. It turns down by `degrees` in `length`, which is 0 at a sharp fold.
data Piece { length: F64, degrees: F64 = 0.0 }

fn bend(radius: F64, degrees: F64) -> Piece {
  Piece { length: radius * degrees.abs().to_radians(), degrees }
}

// One side of a sheet that starts along x, and is `width` wide along y.
data Profile { pieces: List<Piece>, width: F64, side: Side = :top }

fn Profile.length(self) -> F64 { @pieces.sum(piece => piece.length) }

fn Profile.underside(self) -> Profile {
  pieces = @pieces.map(piece => {
    Piece { ..piece, length: piece.length - piece.degrees.to_radians() * thickness }
  })

  Profile { pieces, width: @width, side: :under }
}

// The point that's `distance` along the surface. Each piece is a region.
fn Profile.row(self, distance: F64, y: F64) -> ReferenceRow {
  var at = vec3(0.0, y, if @side is :top { 0.0 } else { -thickness }), angle = 0.0, left = distance
  for k, piece in @pieces {
    run = min(left, piece.length)
    turn = piece.degrees.to_radians() * if run < piece.length { run / piece.length } else { 1.0 }
    chord = if turn == 0.0 { run } else { 2.0 * run / turn * (turn / 2.0).sin() }
    at += vec3((angle + turn / 2.0).cos(), 0.0, -(angle + turn / 2.0).sin()) * chord
    angle += turn
    left -= run
    if left < 1e-6 {
      normal = vec3(angle.sin(), 0.0, angle.cos()) * @side.sign
      return ReferenceRow { at, normal, region: "{@side.name}{k}", tolerance: 50 }
    }
  }

  panic("the distance is within the profile")
}

// `accuracy` is how true a reading must be, as a share of a step.
table Layout | accuracy: F64 {
  rows       | 0.01
  staggered  | 0.01  // Every other row is half a step to the side.
  jittered   | 0.03  // Each site is anywhere in its cell of a grid.
  scattered  | 0.03  // Each site is anywhere at all.
}

// The sites are `step` apart around the bends, and `side_step` across the width. A bend may start
// anywhere among them.
fn Profile.sites(
  self,
  layout: Layout,
  step: F64,
  side_step: F64,
  edit rng: random.Rng,
) -> List<ReferenceRow> {
  lines = (@length() / step).ceil().to_int_clamped()
  columns = (@width / side_step).ceil().to_int_clamped()
  phase = rng.float()
  List.filled_by(lines * columns, k => {
    (line, column) = (F64(k / columns), F64(k % columns))
    (along, across) = match layout {
      :rows => (line + phase, column + 0.5)
      :staggered => (line + phase, column + 0.25 + F64(k / columns % 2) / 2.0)
      :jittered => (line + rng.float(), column + rng.float())
      :scattered => (F64(lines) * rng.float(), F64(columns) * rng.float())
    }

    @row(@length() * along / F64(lines), @width * across / F64(columns))
  })
}

fn Profile.any_spots(self, edit rng: random.Rng) -> List<ReferenceRow> {
  List.filled_by(300, _ => @row(@length() * rng.float(), @width * rng.float()))
}

fn between(low: F64, high: F64, edit rng: random.Rng) -> F64 { low + (high - low) * rng.float() }

fn any_sign(edit rng: random.Rng) -> F64 { [1.0, -1.0][rng.below(2)] }

// The most that a reading is off, for points that are up to `max_height` from these spots. The
// drawing lies any way around, and is rounded as a file is.
fn worst_error(
  sites: [ReferenceRow],
  spots: [ReferenceRow],
  max_height: F64,
  edit rng: random.Rng,
) -> F64 {
  turn = placement(any_vector(edit rng) * [0.0, 90.0][rng.below(2)], vec3(0.0, 0.0, 0.0))
  rounded = sites.map(row => ReferenceRow {
    ..row,
    at: turn.apply(row.at).map(part => part.round()),
    normal: turn.apply(row.normal).map(part => (part * 1e5).round()).normalize_or_zero(),
  })

  heights = spots.map(_ => between(-max_height, max_height, edit rng))
  points = List.filled_by(spots.size, k => spots[k].at + spots[k].normal * heights[k])
  var errors = List<F64>()
  drawing_of(rounded, []).each_contact(points, turn, contact => {
    errors.push((contact.height - heights[errors.size]).abs())
  })

  expect not errors.any(error => error.is_nan())
  errors.max() else panic("there are spots")
}

test "a reading is true anywhere on a bend, inside or outside, and on either side" (
  seed: u32,
  layout: Layout,
  has_underside: Bool,
) {
  set_time_limit(120s)
  var rng = random.new(seed)
  radius = between(2000, 8000, edit rng)
  step = (radius - thickness) * [20.0, between(3, 20, edit rng)][rng.below(2)].to_radians()
  flat = Piece { length: between(3, 6, edit rng) * step }
  [first, second] = arrays.map([0; 2], _ => {
    bend(radius, between(30, 100, edit rng) * any_sign(edit rng))
  })

  side_step = step * if layout is :rows | :staggered { between(0.5, 3, edit rng) } else { 1.0 }
  top = Profile { pieces: [flat, first, flat, second, flat], width: 8.0 * side_step }
  sides = [top, top.underside()][..1 + Int(has_underside)]
  sites = sides.flat_map(side => side.sites(layout, step, side_step, edit rng))
  spots = sides.flat_map(side => side.any_spots(edit rng))
  expect worst_error(sites, spots, 300, edit rng) <= layout.accuracy * step
}
