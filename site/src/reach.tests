import ./eclipse_model { is_eclipsed }
import ./rule_helpers { all_nights }
import ./seating { Chair, chair_count, eye_at }

fn is_eclipsed_at(eye: Spot, night: Night, tick: Int, steps: Int) -> Bool {
  is_eclipsed(eye, night.scene(tick - 1, steps), night.scene(tick, steps))
}

// Every chair is tried at every place on the moon's path, since a ring that lies for a few ticks
// would get past a sample.
test "a seat is in reach from the start, until the last tick that would give it an eclipse" {
  set_time_limit(120s)
  night = each(all_nights)
  for steps in 0..night.staging().moon_lap {
    first = night.song_ticks() - night.staging().sun_lap + 1
    last_lap = List.filled_by(night.staging().sun_lap, i => {
      (night.scene(first + i - 1, steps), night.scene(first + i, steps))
    })

    for chair in 0..chair_count {
      eye = eye_at(chair)
      found = last_lap.find_last_where(((before, scene)) => is_eclipsed(eye, before, scene))
      last_chance = found.map(i => first + i) else 0
      for tick in [0, max(last_chance - 1, 0), last_chance, night.song_ticks()] {
        expect is_in_reach(eye, night, tick, steps, until: night.song_ticks())
          == (tick < last_chance)
      }
    }
  }
}

test "on any tick, a seat is in reach just if holding to the end gives it an eclipse" (
  night: Night,
  steps: u16,
) {
  for chair in 0..chair_count {
    eye = eye_at(chair)
    var is_reached = false
    for tick in reverse night.song_ticks() - 2 * night.staging().sun_lap..=night.song_ticks() {
      expect is_in_reach(eye, night, tick, steps, until: night.song_ticks()) == is_reached
      if is_eclipsed_at(eye, night, tick, steps) { is_reached = true }
    }
  }
}

test "the rings are the same on every lap of the moon" (night: Night, chair: Chair, steps: u16) {
  eye = eye_at(chair)
  until = night.song_ticks()
  expect is_in_reach(eye, night, 0, steps, until)
    == is_in_reach(eye, night, 0, steps % night.staging().moon_lap, until)
}

test "the player has at least 0.3 seconds in one stretch to stop the moon for any seat" {
  night = each(all_nights)
  for chair in 0..chair_count {
    if night.arrival(chair) is none { continue }

    // A stretch may run on past the end of a lap, so this follows the moon round twice.
    reaches = List.filled_by(
      2 * night.staging().moon_lap,
      steps => is_in_reach(eye_at(chair), night, 0, steps, until: night.song_ticks()),
    )
    expect longest_stretch(reaches) >= 30
  }
}

fn longest_stretch(reaches: [Bool]) -> Int {
  var longest = 0, stretch = 0
  for is_reached in reaches {
    stretch = if is_reached { stretch + 1 } else { 0 }
    longest = max(longest, stretch)
  }

  longest
}

expect longest_stretch([true, false, true, true, false, true]) == 2

test "a leaver is in reach just if holding gives them an eclipse by the tick at which they go" {
  set_time_limit(120s)
  night = each(nights.shows)
  for chair in 0..chair_count {
    (eye, until) = (eye_at(chair), night.departure(chair) else continue)
    for steps in 0..night.staging().moon_lap by 17 {
      var is_reached = false
      for tick in reverse max(until - night.staging().sun_lap, 0)..=until {
        expect is_in_reach(eye, night, tick, steps, until) == is_reached
        if is_eclipsed_at(eye, night, tick, steps) { is_reached = true }
      }
    }
  }
}
