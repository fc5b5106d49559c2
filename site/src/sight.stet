// What one seat sees of the two costumes.
//
// Each costume is a flat disc that faces the hall, with its center at the audience's eye level.
// Places are whole millimeters, so whether an eclipse is total is decided with no rounding.
import math { pi }
import ./sightlines { passes_over_sun }

pub type Millimeters = Int where -20_000 <= it <= 20_000
pub type Radius = Int where 1 <= it <= 2000

// As the audience sees it, x grows to the right, and y grows toward the back of the hall.
pub data Spot { x: Millimeters, y: Millimeters }
pub data Disc { center: Spot, radius: Radius }
pub data Scene { sun: Disc, moon: Disc }

// In a ring eclipse, the moon is wholly in front of the sun but looks too small to hide it.
pub type Eclipse = missed | partial | ring | total

// How much of the sun's area is hidden, in thousandths.
pub type Coverage = Int where 0 <= it <= 1000
pub const full_coverage = 1000

// The moon's offset to the right and its radius are as they look from the seat, in thousandths of
// the sun's radius.
pub data Sight { eclipse: Eclipse, coverage: Coverage, moon_offset: Int, moon_radius: Int }

const moon_out_of_sight = Sight { eclipse: :missed, coverage: 0, moon_offset: 0, moon_radius: 0 }

// The two discs as they look from a seat. The lengths share a scale that keeps them whole.
data Outlines { offset: Int, sun_radius: Int, moon_radius: Int }

pub fn sight_from(eye: Spot, scene: Scene) -> Sight {
  claim agrees_with_itself(result)

  if is_moon_nearer(eye, scene) { outlines_from(eye, scene).sight() } else { moon_out_of_sight }
}

// What's caught by an eye that has been watching since the tick before. The shadow's tip is so thin
// that it can cross the eye between the two, and then the moon is shown as it was in passing.
pub fn sight_since(eye: Spot, before: Scene, scene: Scene) -> Sight {
  claim agrees_with_itself(result)
  claim (result.eclipse == :total)
    == (sight_from(eye, scene).eclipse == :total or passes_over_sun(eye, before, scene))
  claim result == sight_from(eye, scene) or (result.eclipse == :total and result.moon_offset == 0)

  sight = sight_from(eye, scene)
  if sight.eclipse == :total or not has_crossed(eye, before, scene) { return sight }
  Outlines { ..outlines_from(eye, scene), offset: 0 }.sight()
}

spec fn agrees_with_itself(sight: Sight) -> Bool {
  apart = sight.moon_offset.abs()

  // However thin a sliver of sun is left, it isn't rounded away. And a picture that's drawn from
  // these sizes shows none of the sun just if it's total, and all of it just if it was missed.
  (sight.coverage == full_coverage) == (sight.eclipse == :total)
    and (sight.coverage == 0) == (sight.eclipse == :missed)
    and (apart + 1000 <= sight.moon_radius) == (sight.eclipse == :total)
    and if sight.eclipse == :missed {
      sight.moon_radius == 0 or apart >= 1000 + sight.moon_radius
    } else {
      apart < 1000 + sight.moon_radius
    }
}

fn has_crossed(eye: Spot, before: Scene, after: Scene) -> Bool {
  if not is_moon_nearer(eye, before) or not is_moon_nearer(eye, after) { return false }

  (first, second) = (outlines_from(eye, before), outlines_from(eye, after))
  first.moon_radius >= first.sun_radius
    and second.moon_radius >= second.sun_radius
    and min(first.offset, second.offset) < 0 < max(first.offset, second.offset)
}

fn is_moon_nearer(eye: Spot, scene: Scene) -> Bool {
  scene.sun.center.y < scene.moon.center.y < eye.y
}

// A length looks as large as itself divided by its depth. Multiplying everything by both depths
// leaves each length multiplied by the other costume's depth.
fn outlines_from(eye: Spot, scene: Scene) -> Outlines {
  (sun, moon) = (scene.sun, scene.moon)
  sun_depth = eye.y - sun.center.y
  moon_depth = eye.y - moon.center.y
  Outlines {
    offset: (moon.center.x - eye.x) * sun_depth - (sun.center.x - eye.x) * moon_depth,
    sun_radius: sun.radius * moon_depth,
    moon_radius: moon.radius * sun_depth,
  }
}

fn Outlines.sight(self) -> Sight {
  eclipse = @eclipse()
  coverage = match eclipse {
    :missed => 0
    :partial | :ring => (@hidden_share() * 1000.0).to_int_clamped(1, full_coverage - 1)
    :total => full_coverage
  }

  moon_offset = @offset * 1000 / @sun_radius
  var moon_radius = @moon_radius * 1000 / @sun_radius

  // Rounding can put the moon's rim right on the sun's, which would lose a sliver or a nibble.
  if eclipse is :partial | :ring {
    moon_radius = moon_radius.clamp(moon_offset.abs() - 999, moon_offset.abs() + 999)
  }

  Sight { eclipse, coverage, moon_offset, moon_radius }
}

fn Outlines.eclipse(self) -> Eclipse {
  apart = @offset.abs()
  if apart + @sun_radius <= @moon_radius { return :total }
  if apart + @moon_radius <= @sun_radius { return :ring }
  if apart < @sun_radius + @moon_radius { :partial } else { :missed }
}

// The share of the sun's area that's hidden in a partial eclipse or a ring.
fn Outlines.hidden_share(self) -> F64 {
  apart = F64(@offset.abs()) / F64(@sun_radius)
  moon = F64(@moon_radius) / F64(@sun_radius)
  if @eclipse() == :ring { return moon * moon }

  // The chord through the points where the two rims cross cuts a segment from each disc.
  chord = (apart * apart + 1.0 - moon * moon) / (2.0 * apart)
  (segment_area(1.0, chord) + segment_area(moon, apart - chord)) / pi
}

// The area of the part of a disc that's beyond a chord, at this distance from its center.
fn segment_area(radius: F64, distance: F64) -> F64 {
  angle = (distance / radius).clamp(-1.0, 1.0).acos()
  radius * radius * (angle - angle.sin() * angle.cos())
}
