import ./sight { Disc, Millimeters, Spot }

// From chair B5, at (800, 7500), this moon is halfway to the sun. It's centered on the sun when its
// x is 400, and hides all of it from 300 to 500.
fn moon_at(x: Millimeters, tick: Int) -> Instant {
  sun = Disc { center: Spot { x: 0, y: 0 }, radius: 800 }
  moon = Disc { center: Spot { x, y: 3750 }, radius: 500 }
  Instant { tick, scene: Scene { sun, moon }, is_moon_still: false }
}

fn kept_tick(xs: [Millimeters], arrival: Int = 0, departure: Int? = none) -> Int? {
  var seat = Seat(12, arrival, departure)
  for tick, x in xs { seat.watch(moon_at(x, tick)) }
  seat.best?.instant.tick
}

test "the picture with the most sun hidden is kept, wherever it comes" {
  expect kept_tick([100, -200, 0]) == 0
  expect kept_tick([-200, 100, 0]) == 1
  expect kept_tick([299, 0, 300]) == 2
}

test "of several total eclipses, the best centered is kept, and the first if they tie" {
  expect kept_tick([300, 390, 450, 410]) == 1
}

test "a parent who saw no eclipse keeps their nearest miss" {
  expect kept_tick([-1400, -600, 1500]) == 1
}

test "a latecomer has no picture of what happened before they sat down" {
  expect kept_tick([400, 400], arrival: 2) is none
  expect kept_tick([400, 400, 0], arrival: 2) == 2
}

test "a leaver sees the tick at which they go, and nothing later" {
  expect kept_tick([0, 100, 400], departure: 1) == 1
  expect kept_tick([0, 100, 400], departure: 2) == 2
  expect kept_tick([400, 0, 100, 400], arrival: 1, departure: 2) == 2
}
