import vectors { vec3 }

test "too large a turn or shift cuts both down alike" {
  (angle, distance, share) =
    each((0.0, 0.0, 1.0), (0.2, 500.0, 1.0), (0.6, 500.0, 0.5), (0.2, 4000.0, 0.25))
  pivot = vec3(10.0, 20.0, 30.0)
  (turn, shift) = (vec3(0.0, 0.0, angle), vec3(distance, 0.0, 0.0))
  made = Nudge { pivot, radius: 1000.0, turn, shift }.allowed_motion()
  expect made.angle().is_near(angle * share, 1e-9)
  expect (made.apply(pivot) - pivot - shift * share).length() < 1e-9
}
