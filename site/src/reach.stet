// The hint that tells the player when it's worth standing still.
import math { tau }
import ./nights { Night, sun_run }
import ./sight { Spot, sight_from, sight_since }
import ./sightlines { passes_over_sun }

// Whether a moon that stops after this tick will give this eye a total eclipse by the tick
// `until`.
pub fn is_in_reach(eye: Spot, night: Night, tick: Int, moon_steps: Int, until: Int) -> Bool {
  // A player who is told to hold never waits in vain.
  claim if result {
    any later in tick + 1..=until {
      (before, scene) = (night.scene(later - 1, moon_steps), night.scene(later, moon_steps))
      sight_from(eye, scene).eclipse == :total or passes_over_sun(eye, before, scene)
    }
  }

  // The sun's place is rounded to a millimeter, so it changes sides halfway between two of them.
  moon = night.scene(tick, moon_steps).moon.center
  lined_up_x = eye.x + ((moon.x - eye.x) * eye.y).floor_div(eye.y - moon.y)
  ticks_nearest(F64(lined_up_x) + 0.5, night, from: tick + 1, until: until)
    .any(later => is_total_at(eye, night, later, moon_steps))
}

fn is_total_at(eye: Spot, night: Night, tick: Int, moon_steps: Int) -> Bool {
  (before, scene) = (night.scene(tick - 1, moon_steps), night.scene(tick, moon_steps))
  sight_since(eye, before, scene).eclipse == :total
}

// Returns a few ticks from this part of the song. On one of them, the sun is as near to this x as
// it will get.
pub fn ticks_nearest(x: F64, night: Night, from: Int, until: Int) -> List<Int> {
  lap = night.staging().sun_lap

  // It passes x between two ticks as it runs to the right, and two more as it runs back.
  laps = (x / F64(sun_run)).clamp(-1.0, 1.0).asin() / tau
  before = (laps * F64(lap)).floor().to_int_clamped()
  passes = [before, before + 1, lap / 2 - before - 1, lap / 2 - before]
  next_passes = passes.map(pass => from + (pass - from).floor_mod(lap))

  // If time runs out first, it's nearest on either the first tick or the last.
  (next_passes + [from, until]).filter(tick => from <= tick <= until)
}
