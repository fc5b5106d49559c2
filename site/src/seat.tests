import ./sight { Disc, Millimeters, Spot }

// From chair B5, at (800, 7500), this moon is halfway to the sun. It's centered on the sun when its
// x is 400, and hides all of it from 300 to 500.
fn moon_at(x: Millimeters) -> Scene {
  sun = Disc { center: Spot { x: 0, y: 0 }, radius: 800 }
  Scene { sun, moon: Disc { center: Spot { x, y: 3750 }, radius: 500 } }
}

fn kept_tick(xs: [Millimeters], arrival: Int = 0, departure: Int? = none) -> Int? {
  var seat = Seat(12, arrival, departure)
  for tick, x in xs {
    before = moon_at(xs[max(tick - 1, 0)])
    seat.watch(Instant { tick, before, scene: moon_at(x), is_moon_still: false })
  }

  seat.best?.instant.tick
}

test "the picture with the most sun hidden is kept, wherever it comes" {
  expect kept_tick([100, -200, 0]) == 0
  expect kept_tick([-200, 100, 0]) == 1
  expect kept_tick([299, 0, 300]) == 2
}

test "of several total eclipses, the best centered is kept, and the first if they tie" {
  expect kept_tick([300, 390, 450, 410]) == 1
}

test "a parent who saw no eclipse keeps their nearest miss" {
  expect kept_tick([-1400, -600, -700]) == 1 and kept_tick([2200, 1400, 1500]) == 1
}

test "a latecomer has no picture of what happened before they sat down" {
  expect kept_tick([400, 400], arrival: 2) is none
  expect kept_tick([400, 400, 0], arrival: 2) == 2
}

test "a leaver sees the tick at which they go, and nothing later" {
  expect kept_tick([0, 100, 400], departure: 1) == 1
  expect kept_tick([0, 100, 400], departure: 2) == 2
  expect kept_tick([400, 0, 100, 400], arrival: 1, departure: 2) == 2
}

test "a moon that passes between two ticks counts on the later, for a parent who sat through both" {
  expect kept_tick([290, 800, 900]) == 1 and kept_tick([510, 0, -100]) == 1
  expect kept_tick([0, 800, 600], arrival: 1) == 2
  expect kept_tick([0, 290, 800], departure: 1) == 1
  expect kept_tick([0, 290, 800], arrival: 1, departure: 2) == 2
}
