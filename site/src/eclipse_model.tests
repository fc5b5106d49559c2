// A plain model of the rule for a total eclipse, which carries the moon back along the lines of
// sight to the sun's track. It shares no code with sight.stet, so that one slip can't change both.
import ./sight { Scene, Spot }

pub fn is_eclipsed(eye: Spot, before: Scene, after: Scene) -> Bool {
  (offset, margin) = on_the_track(eye, after)
  if offset.abs() <= margin { return true }
  (offset_before, margin_before) = on_the_track(eye, before)
  margin >= 0 and margin_before >= 0 and offset * offset_before < 0
}

// Returns how far the moon is to the right of the sun, and how much larger its radius is. Both are
// multiplied by the moon's distance, so that nothing is divided.
fn on_the_track(eye: Spot, scene: Scene) -> (Int, Int) {
  distance = eye.y - scene.moon.center.y
  moon_x = eye.x * distance + (scene.moon.center.x - eye.x) * eye.y
  (moon_x - scene.sun.center.x * distance, scene.moon.radius * eye.y - scene.sun.radius * distance)
}
