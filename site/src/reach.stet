// The hint that tells the player when it's worth standing still.
import math { tau }
import ./nights { Night, sun_run }
import ./sight { Spot, sight_from }

// Whether a moon that stays put will give this eye a total eclipse within one lap of the sun.
pub fn is_in_reach(eye: Spot, night: Night, moon_steps: Int) -> Bool {
  moon = night.scene(0, moon_steps).moon.center

  // The sun has its best chance on the ticks just before and after it lines up behind the moon.
  lined_up_x = F64(eye.x) + F64(moon.x - eye.x) * F64(eye.y) / F64(eye.y - moon.y)
  laps = 1.0 + (lined_up_x / F64(sun_run)).clamp(-1.0, 1.0).asin() / tau
  before = (laps * F64(night.sun_lap)).floor().to_int_clamped()
  [before, before + 1].any(tick => sight_from(eye, night.scene(tick, moon_steps)).eclipse == :total)
}
