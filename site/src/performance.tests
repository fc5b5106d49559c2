import ./eclipse_model { is_eclipsed }
import ./nights
import ./rule_helpers { all_nights, played }
import ./seating

// On these nights, doing nothing reaches this many parents, which is half of the hall or more. The
// nights were made before an eclipse between two ticks counted. That rule made them easier, and
// they can't be changed, since players have records for them.
table reached_by_doing_nothing(night: Night) -> Int? {
  :tour(11)                           => 4
  :tour(42) or :tour(47)              => 7
  :tour(19) or :tour(41) or :tour(48) => 8
  :tour(55)                           => 9
  :closing or :tour(76) or :tour(83) or :tour(90) or :tour(97) => 12
  else                                => none
}

test "doing nothing wins no night, and on all but twelve leaves most without an eclipse" {
  night = each(all_nights)
  performance = played(night, [])
  expect performance.tick == night.song_ticks() and not performance.is_won()
  if reached_by_doing_nothing(night) is some(count) {
    expect performance.eclipse_count() == count
  } else {
    expect performance.eclipse_count() * 2 < performance.seats.size
  }
}

test "no night is won by stopping once and never letting go" {
  night = each(all_nights)
  for tick in 0..night.staging().moon_lap by 50 { expect not played(night, [tick]).is_won() }
}

test "the moon carries on from where it stood, and the sun never waits" {
  var performance = Performance(:rehearsal)
  for tick in 0..400 { performance.advance(100 <= tick < 300) }
  expect performance.scene().moon.center.x == 1400 and performance.scene().sun.center.x == 0
}

test "each seat ends with the best of all that it saw" (night: Night, holds: [Bool; 12]) {
  var performance = Performance(night), scenes = List<(Int, Scene, Scene)>()
  for is_held in holds {
    for _ in 0..90 {
      if performance.is_over() { break }
      before = performance.scene()
      performance.advance(is_held)
      scenes.push((performance.tick, before, performance.scene()))
    }
  }

  for seat in performance.seats {
    coverages = scenes
      .filter(((tick, _, _)) => seat.arrival <= tick <= (seat.departure else tick))
      .map(((tick, before, scene)) => {
        is_total = tick > seat.arrival and is_eclipsed(eye_at(seat.chair), before, scene)
        if is_total { 1000 } else { seat.sight_of(scene).coverage }
      })

    expect seat.best_coverage() == (coverages.max() else 0)
  }
}

// On Monday and in show 1, B8 is the fourth parent.
fn b8(performance: Performance) -> Seat { performance.seats[3] }

test "a leaver who had an eclipse before going still counts" {
  expect b8(played(:tour(1), [50, 350], until: 560)).has_eclipse()
  performance = played(:tour(1), [50, 350])
  expect performance.is_won() and performance.tick == 1050 and performance.eclipse_count() == 6
}

test "a show is lost as a leaver goes without one, and ends when the others have had theirs" {
  expect not played(:tour(1), [50, 600], until: 559).is_lost()
  expect played(:tour(1), [50, 600], until: 560).is_lost()

  (monday, show) = (played(:rehearsal, [50, 600]), played(:tour(1), [50, 600]))
  expect monday.is_won() and 1210 < monday.tick <= 1220
  expect show.eclipse_count() == 5 and 1210 < show.tick <= 1220
  expect not played(:tour(1), [50, 600], until: show.tick - 1).seats[2].has_eclipse()
}

test "a leaver's picture can be of their very last hundredth of a second" {
  (monday, show) = (played(:rehearsal, [100]), played(:tour(1), [100]))
  expect b8(monday).best_coverage() / 10 == 45 and b8(show).best_coverage() / 10 == 37
  expect b8(show).best?.instant.tick == 560
  for performance in [monday, show] {
    expect performance.tick == 3360 and performance.eclipse_count() == 2
  }
}

fn first_ring_for_b8(night: Night) -> Int {
  var performance = Performance(night)
  while not performance.has_ring(b8(performance)) { performance.advance(false) }
  performance.tick
}

test "a leaver has no ring while the shadow would come too late" {
  expect first_ring_for_b8(:rehearsal) == 126 and first_ring_for_b8(:tour(1)) == 130
}

test "a show can be cut short from when it's lost until it ends" {
  for (tick, can) in [(0, false), (559, false), (560, true), (1200, true), (3360, false)] {
    expect played(:tour(1), [50, 600], until: tick).can_be_cut_short() == can
  }
}

test "nothing more is seen once a show has been cut short" {
  var performance = played(:tour(1), [50, 600], until: 700)
  performance.cut_short()
  for _ in 0..1000 { performance.advance(false) }
  expect performance.is_over() and performance.tick == 700 and performance.eclipse_count() == 3
}

// A8 goes after the first line, and B1 comes after the second.
test "a lost show can't be cut short until its last latecomer has sat down" {
  expect played(:tour(7), [], until: 520).is_lost()
  expect not played(:tour(7), [], until: 1039).can_be_cut_short()
  expect played(:tour(7), [], until: 1040).can_be_cut_short()
}

test "no night of the week has a leaver, so none can be lost or cut short" {
  for night in nights.week {
    expect Performance(night).seats.all(seat => seat.departure is none)
  }
}

test "the curtain never has to wait over 5.5 seconds for a latecomer" {
  var waits = List<Int>()
  for night in nights.shows {
    seats = Performance(night).seats
    first_to_go = seats.filter_map(seat => seat.departure).min() else panic("nobody leaves")
    last_to_come = seats.map(seat => seat.arrival).max() else panic("nobody comes")
    if last_to_come > first_to_go { waits.push(last_to_come - first_to_go) }
  }

  expect waits.size == 27 and waits.all(ticks => ticks <= 550)
}

fn seat_named(performance: Performance, name: Str) -> Seat {
  performance.seats.first_where(seat => seating.chair_name(seat.chair) == name)
    else panic("nobody has that chair")
}

test "the shadow's tip gives an eclipse, though it's past the phone within a tick" {
  expect not seat_named(played(:opening, [50, 310], until: 402), "C8").has_eclipse()
  expect seat_named(played(:opening, [50, 310], until: 403), "C8").has_eclipse()
  performance = played(:opening, [50, 310])
  expect performance.is_won() and 970 < performance.tick <= 980
}

test "a phone that only the tip will cross has a ring until it does" {
  var performance = played(:closing, [], until: 130)
  for _ in 130..211 {
    expect performance.has_ring(seat_named(performance, "C7"))
    performance.advance(true)
  }

  expect seat_named(performance, "C7").has_eclipse()
  expect played(:closing, [130]).eclipse_count() == 11
}

test "the tip reaches the back row for as long as the moon looks as large as the sun" {
  performance = played(:closing, [135])
  expect ["C5", "C6", "C7", "C8"].all(name => seat_named(performance, name).has_eclipse())
  expect performance.eclipse_count() == 11
}

test "a moon that looks a little too small gives neither a ring nor an eclipse as it passes" {
  var performance = played(:closing, [], until: 140)
  while not performance.is_over() {
    expect not performance.has_ring(seat_named(performance, "C7"))
    performance.advance(true)
  }

  expect seat_named(performance, "C7").best_coverage() / 10 == 98
  expect performance.eclipse_count() == 7
}
