// The "diamond ring": a near miss leaves too little sun to see, so its snapshot has a glint.
import ./sight { Coverage, Scene, Sight, Spot, sight_from, sight_since }

pub type Side = left | right

pub const near_miss: Coverage = 900

// Returns the side of the moon that glints, or none if neither does.
pub fn glint_side(sight: Sight) -> Side? {
  claim (result is not none) == (sight.eclipse != :total and sight.coverage >= 900)
  claim if result is some(side) {
    (side == :left) == (sliver(sight, :left) >= sliver(sight, :right))
  }

  if sight.eclipse == :total or sight.coverage < near_miss { return none }
  if sight.moon_offset >= 0 { :left } else { :right }
}

// How far the sun sticks out past the moon on this side, in thousandths of its radius.
spec fn sliver(sight: Sight, side: Side) -> Int {
  match side {
    :left => (sight.moon_offset - sight.moon_radius) + 1000
    :right => 1000 - (sight.moon_offset + sight.moon_radius)
  }
}

// No picture looks total when it isn't, and none has a glint where there's no sun to make one.
pub proof fn a_glint_tells_the_truth(eye: Spot, before: Scene, scene: Scene, sight: Sight) {
  require sight == sight_from(eye, scene) or sight == sight_since(eye, before, scene)
  claim if 900 <= sight.coverage < 1000 { glint_side(sight) is not none }
  claim if glint_side(sight) is some(side) { sliver(sight, side) > 0 }
}
