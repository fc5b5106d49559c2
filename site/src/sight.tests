import ./nights { Night }
import ./seating { eye_at }

fn disc(x: Millimeters, y: Millimeters, radius: Radius) -> Disc {
  Disc { center: Spot { x, y }, radius }
}

fn seen(x: Millimeters, y: Millimeters, moon: Disc) -> Sight {
  sight_from(Spot { x, y }, Scene { sun: disc(0, 0, 800), moon })
}

test "an eclipse for one seat is a near miss for the next, and nothing for a third" {
  // Halfway to the sun, the moon looks twice its size: 1000 against the sun's 800.
  moon = disc(0, 4000, 500)
  expect seen(0, 8000, moon)
    == Sight { eclipse: :total, coverage: 1000, moon_offset: 0, moon_radius: 1250 }
  expect seen(400, 8000, moon).eclipse == :partial
  expect seen(400, 8000, moon).moon_offset == -500
  expect seen(1800, 8000, moon)
    == Sight { eclipse: :missed, coverage: 0, moon_offset: -2250, moon_radius: 1250 }
}

test "one millimeter outside the shadow isn't total" {
  moon = disc(0, 4000, 500)
  expect seen(200, 8000, moon).eclipse == :total
  expect seen(201, 8000, moon).eclipse == :partial
  expect seen(201, 8000, moon).coverage == 999
}

test "the thinnest sliver of sun, and the smallest nibble, are still there to be drawn" {
  // On Wednesday, C6 sees a moon that's 1000.2 thousandths of the sun, and 0.9 off center.
  sliver = sight_from(eye_at(21), Night.matinee.scene(338, 128))
  expect sliver == Sight { eclipse: :partial, coverage: 999, moon_offset: 0, moon_radius: 999 }

  // This one is 1250.94 thousandths, and 2250.87 off center.
  nibble = seen(1798, 8000, disc(0, 4003, 500))
  expect nibble == Sight { eclipse: :partial, coverage: 1, moon_offset: -2250, moon_radius: 1251 }
}

test "a moon that looks too small leaves a ring" {
  // It looks half as wide as the sun, so it hides a quarter.
  expect seen(0, 8000, disc(0, 4000, 200))
    == Sight { eclipse: :ring, coverage: 250, moon_offset: 0, moon_radius: 500 }
}

test "coverage is rounded down" {
  // A radius of 203 looks like 406, and (406 / 800)² is 0.25756.
  expect seen(0, 8000, disc(0, 4000, 203)).coverage == 257
}

test "a disc of the sun's size with its rim on the sun's center hides 39.1%" {
  expect seen(800, 8000, disc(0, 4000, 400)).coverage == 391
}

test "a huge moon hides nothing from behind the sun, beside it, or behind the seat" {
  for y in [-500, 0, 8000, 9000] { expect seen(0, 8000, disc(0, y, 2000)) == moon_out_of_sight }
}

fn seen_passing(before: Disc, after: Disc) -> Sight {
  sun = disc(0, 0, 800)
  sight_since(Spot { x: 0, y: 8000 }, Scene { sun, moon: before }, Scene { sun, moon: after })
}

// Halfway to the sun, a moon of 400 looks just as large as it does.
test "a passing moon is total just if it changes sides, and looks large enough at both ticks" {
  centered = Sight { eclipse: :total, coverage: 1000, moon_offset: 0, moon_radius: 1000 }
  expect seen_passing(disc(-1, 4000, 400), disc(1, 4000, 400)) == centered
  expect seen_passing(disc(30, 4000, 400), disc(-30, 4000, 400)) == centered
  expect seen_passing(disc(30, 4000, 400), disc(1, 4000, 400)).eclipse == :partial
  expect seen_passing(disc(-30, 3999, 400), disc(30, 4000, 400)).eclipse == :partial
  expect seen_passing(disc(-30, 4000, 400), disc(30, 3999, 400)).eclipse == :partial
}

test "a passing moon that still hides the sun is shown where it has got to" {
  expect seen_passing(disc(-30, 4000, 500), disc(40, 4000, 500)).moon_offset == 100
}

// A slow model, which follows a line of sight to each point of a grid on the sun.
fn traced_coverage(eye: Spot, moon: Disc) -> Int {
  along = F64(eye.y - moon.center.y) / F64(eye.y)
  var points = 0, hidden = 0
  for right in -795..800 by 10 {
    for up in 5..800 by 10 {
      if right * right + up * up > 800 * 800 { continue }
      points += 1
      x = F64(eye.x) + F64(right - eye.x) * along
      if (x - F64(moon.center.x)).hypot(F64(up) * along) <= F64(moon.radius) { hidden += 1 }
    }
  }

  hidden * 1000 / points
}

test "coverage is the share of lines of sight that the moon blocks" {
  for moon in [disc(300, 4400, 450), disc(-700, 1600, 430), disc(900, 3000, 480)] {
    for x in -4400..=4400 by 400 {
      for y in [6300, 8700] {
        expect (seen(x, y, moon).coverage - traced_coverage(Spot { x, y }, moon)).abs() <= 4
      }
    }
  }
}
