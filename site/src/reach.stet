// The hint that tells the player when it's worth standing still.
import math { tau }
import ./nights { Night, sun_run }
import ./sight { Spot, sight_from }

// Whether a moon that stops after this tick will give this eye a total eclipse before the song
// ends.
pub fn is_in_reach(eye: Spot, night: Night, tick: Int, moon_steps: Int) -> Bool {
  // A player who is told to hold never waits in vain.
  claim if result {
    any later in tick + 1..=night.song_ticks() {
      sight_from(eye, night.scene(later, moon_steps)).eclipse == :total
    }
  }

  moon = night.scene(0, moon_steps).moon.center

  // The sun has its best chance on the ticks just before and after it lines up behind the moon.
  lined_up_x = F64(eye.x) + F64(moon.x - eye.x) * F64(eye.y) / F64(eye.y - moon.y)
  laps = 1.0 + (lined_up_x / F64(sun_run)).clamp(-1.0, 1.0).asin() / tau
  before = (laps * F64(night.sun_lap)).floor().to_int_clamped()
  [before, before + 1].any(best => sight_from(eye, night.scene(best, moon_steps)).eclipse == :total)
}
