// The hall is drawn as it looks from high on its back wall. Straight lines stay straight, so the
// shadow covers the same seats in the drawing as it does in the hall.
import ./sight { Spot }

pub const width = 1100
pub const height = 780

const camera_y = 31_900.0
const camera_height = 17_000.0
const focal_length = 2552.0
const horizon = -1210.0

pub data Point { x: F64, y: F64 }

pub fn Point.of(spot: Spot) -> Point { Point { x: F64(spot.x), y: F64(spot.y) } }

// How long a millimeter is drawn, this far from the sun's track.
pub fn scale_at(y: F64) -> F64 { focal_length / (camera_y - y) }

// Takes a point at eye level in the hall to its place in the drawing.
pub fn project(point: Point) -> Point {
  scale = scale_at(point.y)
  Point { x: F64(width) / 2.0 + point.x * scale, y: horizon + camera_height * scale }
}

// An SVG transform that stands a drawing at this spot. Each of its units is `unit` millimeters.
pub fn stand_at(spot: Spot, unit: F64 = 1.0) -> Text {
  at = project(Point.of(spot))
  scale = scale_at(F64(spot.y)) * unit
  "translate({at.x.to_fixed(1)} {at.y.to_fixed(1)}) scale({scale.to_fixed(4)})"
}

// The `points` of an SVG polygon with these corners.
pub fn polygon(corners: [Point]) -> Text {
  corners.map(project).map(at => "{at.x.to_fixed(1)},{at.y.to_fixed(1)}").join(" ")
}

expect stand_at(Spot { x: 1000, y: 0 }) == "translate(630.0 150.0) scale(0.0800)"
expect polygon([Point { x: -4400.0, y: 8700.0 }]) == "66.0,660.0"
