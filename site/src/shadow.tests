import ./perspective { project }
import ./reach { is_in_reach }
import ./rule_helpers { all_nights }
import ./seating { chair_count, eye_at }
import ./sight { sight_from, sight_since }

// Whether a point is in a convex shape once both have been drawn, or none if it's on the edge.
fn is_drawn_inside(point: Point, shape: [Point]) -> Bool? {
  at = project(point)
  depths = List.filled_by(shape.size, i => {
    (a, b) = (project(shape[i]), project(shape[(i + 1) % shape.size]))
    ((b.x - a.x) * (at.y - a.y) - (b.y - a.y) * (at.x - a.x)) / (b.x - a.x).hypot(b.y - a.y)
  })

  if depths.any(depth => depth.abs() < 0.000001) { return none }
  depths.all(depth => depth > 0.0)
}

test "the shadows are drawn over just the seats that see an eclipse" (
  night: Night,
  tick: u16,
  steps: u16,
) {
  scene = night.scene(tick, steps)
  for chair in 0..chair_count {
    eclipse = sight_from(eye_at(chair), scene).eclipse
    eye = Point.of(eye_at(chair))
    if is_drawn_inside(eye, umbra(scene)) is some(is_in) { expect is_in == (eclipse == :total) }
    if is_drawn_inside(eye, penumbra(scene)) is some(is_in) { expect is_in == (eclipse != :missed) }
  }
}

test "the sweep is drawn over every seat that a still moon gives an eclipse" (
  night: Night,
  tick: u16,
  steps: u16,
) {
  outline = sweep(night, 0, steps)
  for chair in 0..chair_count {
    (before, scene) = (night.scene(tick, steps), night.scene(Int(tick) + 1, steps))
    if sight_since(eye_at(chair), before, scene).eclipse == :total {
      expect is_drawn_inside(Point.of(eye_at(chair)), outline) != false
    }
  }
}

// The player is told that the shadow will go wherever the outline is, however thin its tip.
test "every seat under the sweep is in reach, wherever the moon stops" {
  set_time_limit(120s)
  night = each(all_nights)
  for steps in 0..night.staging().moon_lap {
    outline = sweep(night, 0, steps)
    for chair in 0..chair_count {
      if is_drawn_inside(Point.of(eye_at(chair)), outline) == true {
        expect is_in_reach(eye_at(chair), night, 0, steps, until: night.song_ticks())
      }
    }
  }
}

test "the sweep goes just as far as the shadow's tip will before the song ends" {
  night = each(all_nights)
  steps = night.staging().moon_lap / 8
  var (left, right) = (F64.infinity(), -F64.infinity())
  for tick in reverse 0..=night.song_ticks() {
    shape = umbra(night.scene(tick, steps))
    (left, right) = (min(left, shape[2].x), max(right, shape[2].x))
    expect sweep(night, tick, steps)
      == [shape[0], shape[1], Point { x: right, y: shape[2].y }, Point { x: left, y: shape[2].y }]
  }
}
