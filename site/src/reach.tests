import ./seating { Chair, eye_at }

test "a seat is in reach just if waiting a whole lap gives it an eclipse" (
  night: Night,
  chair: Chair,
  steps: u16,
) {
  eye = eye_at(chair)
  scenes = List.filled_by(night.sun_lap, tick => night.scene(tick, steps))
  expect is_in_reach(eye, night, steps)
    == scenes.any(scene => sight_from(eye, scene).eclipse == :total)
}

test "the player has at least 0.3 seconds to stop the moon for any seat" (
  night: Night,
  chair: Chair,
) {
  if night.arrival(chair) is none { return }
  reaches = List.filled_by(night.moon_lap, steps => is_in_reach(eye_at(chair), night, steps))
  expect reaches.count(it => it) >= 30
}
