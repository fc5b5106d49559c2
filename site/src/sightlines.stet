// The rules for what a seat sees, put in terms of lines of sight, and the proofs that `sight_from`
// keeps them. Nothing here runs.
import ./sight { Scene, Spot, sight_from }

// A point on the sun's plane is given by how far it is to the right of the sun's center, and how
// far above it.
spec fn is_on_sun(scene: Scene, right: Int, up: Int) -> Bool {
  is_within(right, up, scene.sun.radius)
}

// Whether the straight line from the eye to that point goes through the moon on the way.
spec fn is_hidden(eye: Spot, scene: Scene, right: Int, up: Int) -> Bool {
  // The line meets the moon's plane after `near` out of `far` of its length. The lengths below are
  // multiplied by `far`, so that nothing is divided.
  near = eye.y - scene.moon.center.y
  far = eye.y - scene.sun.center.y
  crossing = eye.x * far + (scene.sun.center.x + right - eye.x) * near
  0 < near < far
    and is_within(crossing - scene.moon.center.x * far, up * near, scene.moon.radius * far)
}

spec fn is_within(x: Int, y: Int, radius: Int) -> Bool { x * x + y * y <= radius * radius }

// Whether the moon passes from one side of the sun to the other between these two scenes, and looks
// at least as large as the sun in both.
pub spec fn passes_over_sun(eye: Spot, before: Scene, after: Scene) -> Bool {
  looks_as_large(eye, before)
    and looks_as_large(eye, after)
    and ((lead(eye, before) < 0 and lead(eye, after) > 0)
      or (lead(eye, before) > 0 and lead(eye, after) < 0))
}

spec fn looks_as_large(eye: Spot, scene: Scene) -> Bool {
  near = eye.y - scene.moon.center.y
  far = eye.y - scene.sun.center.y
  0 < near < far and scene.moon.radius * far >= scene.sun.radius * near
}

// How far the moon's center is to the right of the line from the eye to the sun's, times `far`.
spec fn lead(eye: Spot, scene: Scene) -> Int {
  near = eye.y - scene.moon.center.y
  far = eye.y - scene.sun.center.y
  scene.moon.center.x * far - (eye.x * far + (scene.sun.center.x - eye.x) * near)
}

// In a total eclipse, the moon is nearer than the sun, and no point of the sun can be seen.
pub proof fn total_hides_the_whole_sun(eye: Spot, scene: Scene, right: Int, up: Int) {
  require sight_from(eye, scene).eclipse == :total, is_on_sun(scene, right, up)
  claim scene.sun.center.y < scene.moon.center.y < eye.y
  claim is_hidden(eye, scene, right, up)

  near = eye.y - scene.moon.center.y
  far = eye.y - scene.sun.center.y
  shift = (scene.sun.center.x - eye.x) * near - (scene.moon.center.x - eye.x) * far
  scaling_keeps_within(right, up, scene.sun.radius, near)
  shifted_disc_fits(
    right * near,
    up * near,
    scene.sun.radius * near,
    shift,
    scene.moon.radius * far,
  )
}

// Nobody is denied an eclipse. If it isn't total, the sun's left or right edge can be seen.
pub proof fn otherwise_some_sun_shows(eye: Spot, scene: Scene) {
  require sight_from(eye, scene).eclipse != :total
  claim not is_hidden(eye, scene, -scene.sun.radius, 0)
    or not is_hidden(eye, scene, scene.sun.radius, 0)

  near = eye.y - scene.moon.center.y
  far = eye.y - scene.sun.center.y
  shift = (scene.sun.center.x - eye.x) * near - (scene.moon.center.x - eye.x) * far
  within_bounds_x(shift - scene.sun.radius * near, 0, scene.moon.radius * far)
  within_bounds_x(shift + scene.sun.radius * near, 0, scene.moon.radius * far)
}

// If the eclipse was missed, the moon hides no point inside the sun's rim.
pub proof fn a_miss_hides_nothing(eye: Spot, scene: Scene, right: Int, up: Int) {
  require sight_from(eye, scene).eclipse == :missed
  require right * right + up * up < scene.sun.radius * scene.sun.radius
  claim not is_hidden(eye, scene, right, up)

  near = eye.y - scene.moon.center.y
  far = eye.y - scene.sun.center.y
  shift = (scene.sun.center.x - eye.x) * near - (scene.moon.center.x - eye.x) * far
  prove -scene.sun.radius < right < scene.sun.radius
  if 0 < near < far {
    prove shift.abs() >= scene.sun.radius * near + scene.moon.radius * far
    within_bounds_x(shift + right * near, up * near, scene.moon.radius * far)
  }
}

// The moon is drawn where it's seen, to a thousandth of the sun's radius, and as large as it looks,
// to two thousandths.
pub proof fn the_moon_is_drawn_true(eye: Spot, scene: Scene) {
  require scene.sun.center.y < scene.moon.center.y < eye.y

  // The moon is carried back along the lines of sight to the sun's plane. These lengths are
  // multiplied by `near`, so that nothing is divided.
  spec near = eye.y - scene.moon.center.y
  spec far = eye.y - scene.sun.center.y
  spec offset = eye.x * near + (scene.moon.center.x - eye.x) * far - scene.sun.center.x * near
  spec sun_radius = scene.sun.radius * near
  spec moon_radius = scene.moon.radius * far
  spec drawn = sight_from(eye, scene)
  claim (drawn.moon_offset * sun_radius - offset * 1000).abs() < sun_radius
  claim (drawn.moon_radius * sun_radius - moon_radius * 1000).abs() < 2 * sun_radius
}

proof fn scaling_keeps_within(x: Int, y: Int, radius: Int, factor: Int) {
  require is_within(x, y, radius)
  claim is_within(x * factor, y * factor, radius * factor)
}

proof fn within_bounds_x(x: Int, y: Int, radius: Int) {
  claim if radius >= 0 and is_within(x, y, radius) { -radius <= x <= radius }
}

// A disc that's moved sideways stays in a larger one if its furthest edge does.
proof fn shifted_disc_fits(x: Int, y: Int, small: Int, shift: Int, large: Int) {
  require small >= 0, is_within(x, y, small), shift.abs() + small <= large
  claim is_within(x + shift, y, large)

  within_bounds_x(x, y, small)
}
