import ./rule_helpers { all_nights }
import ./seating { chair_count }

test "the sun runs to the right, back through the middle and to the left" {
  xs = [0, 200, 400, 600, 800].map(tick => Night.rehearsal.scene(tick, 0).sun.center.x)
  expect xs == [0, 1900, 0, -1900, 0]
}

test "the moon starts nearest the audience, and circles" {
  spots = [0, 200, 400, 600, 800].map(steps => Night.rehearsal.scene(0, steps).moon.center)
  expect spots.map(spot => (spot.x, spot.y))
    == [(0, 4400), (1400, 3000), (0, 1600), (-1400, 3000), (0, 4400)]
}

test "the sun runs one lap to each of the moon's, and two on Friday" {
  night = each(week)
  expect night.scene(night.staging().moon_lap, night.staging().moon_lap) == night.scene(0, 0)
  xs = List.filled_by(night.staging().moon_lap + 1, tick => night.scene(tick, 0).sun.center.x)
  crossings = List.filled_by(night.staging().moon_lap, tick => xs[tick] > 0 and xs[tick + 1] <= 0)
  expect crossings.count(it => it) == if night == :closing { 2 } else { 1 }
}

test "the audience grows through the week" {
  sizes = week.map(night => chairs().count(chair => night.arrival(chair) is not none))
  expect sizes == [6, 12, 16, 18, 24]
}

test "four parents are late on Thursday, by one line or two" {
  arrivals = chairs().filter_map(chair => Night.latecomers.arrival(chair))
  expect arrivals.filter(tick => tick > 0) == [1040, 520, 1040, 520]
}

fn chairs() -> List<Chair> { List.filled_by(chair_count, chair => chair) }

test "each night leads to the next, from Monday to the last show" {
  for index, night in all_nights { expect night.next() == all_nights.get(index + 1) }
}
