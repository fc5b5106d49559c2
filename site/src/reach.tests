import ./seating { Chair, chair_count, eye_at }

// Every chair is tried at every place on the moon's path, since a ring that lies for a few ticks
// would get past a sample.
test "a seat is in reach just if waiting a whole lap gives it an eclipse" {
  set_time_limit(120s)
  night = each(Night.all)
  for steps in 0..night.moon_lap {
    scenes = List.filled_by(night.sun_lap, tick => night.scene(tick, steps))
    for chair in 0..chair_count {
      eye = eye_at(chair)
      is_reached = scenes.any(scene => sight_from(eye, scene).eclipse == :total)
      expect is_in_reach(eye, night, steps) == is_reached
    }
  }
}

test "the rings are the same on every lap of the moon" (night: Night, chair: Chair, steps: u16) {
  eye = eye_at(chair)
  expect is_in_reach(eye, night, steps) == is_in_reach(eye, night, steps % night.moon_lap)
}

test "the player has at least 0.3 seconds in one stretch to stop the moon for any seat" {
  night = each(Night.all)
  for chair in 0..chair_count {
    if night.arrival(chair) is none { continue }

    // A stretch may run on past the end of a lap, so this follows the moon round twice.
    reaches = List.filled_by(2 * night.moon_lap, steps => is_in_reach(eye_at(chair), night, steps))
    expect longest_stretch(reaches) >= 30
  }
}

fn longest_stretch(reaches: [Bool]) -> Int {
  var longest = 0, stretch = 0
  for is_reached in reaches {
    stretch = if is_reached { stretch + 1 } else { 0 }
    longest = max(longest, stretch)
  }

  longest
}

expect longest_stretch([true, false, true, true, false, true]) == 2
