// The small turn and shift that one round of a fit asks for.
import extra/space { Quat }
import ./motion { Motion }
import ./units { Vector }

// A turn is worked out as if it were small, so a round makes at most this many radians of one.
const max_turn = 0.3

// `turn` is a rotation vector about `pivot`, and `radius` is about how far the part goes from
// there.
pub data Nudge { pivot: Vector, radius: F64, turn: Vector, shift: Vector }

// The furthest that all of it could move a point of the part.
pub fn Nudge.travel(self) -> F64 { @turn.length() * @radius + @shift.length() }

// How much of it a round may make, from 0 to 1.
pub fn Nudge.allowed_share(self) -> F64 {
  min(1.0, min(max_turn / @turn.length(), @radius / @shift.length()))
}

pub fn Nudge.allowed_motion(self) -> Motion {
  share = @allowed_share()
  Motion.carrying(Quat.from_rotation_vector(@turn * share), @pivot, @pivot + @shift * share)
}
