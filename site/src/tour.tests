import test_tabs { css, role }
import ./nights { Night, shows }
import ./page_helpers {
  open_game, pick_night, play, store_records, stored_records, wait_for_album, week_won,
}
import ./performance { Performance }
import ./rule_helpers { played }
import ./staging { Visit }

fn visits_to(night: Night) -> List<Visit> { night.staging().visits.filter_map(visit => visit) }

fn leaver_count(night: Night) -> Int {
  visits_to(night).count(visit => visit.leaves_after is not none)
}

test "show 1 is Monday, except that B8 leaves after the first line" {
  var monday = copy Night.rehearsal.staging()
  monday.visits[15] = Visit { arrives_after: 0, leaves_after: 1 }
  expect booking_for(1).staging == monday
}

test "every show has 6 to 24 parents, one of whom leaves" {
  expect shows.size == 100
  for night in shows {
    expect 6 <= visits_to(night).size <= 24 and leaver_count(night) >= 1
  }
}

test "no two shows have the same venue, or the same audience" {
  expect Set.of(bookings.map(it => it.title)).size == 100
  expect Set.of(bookings.map(it => it.staging.visits)).size == 100
}

// Records are saved by number, so a changed show would keep a record that was earned on another.
test "no show has changed since the tour was released" {
  var figures = List<Int>()
  for it in bookings {
    figures += [
      it.staging.moon_radius,
      it.staging.moon_lap,
      it.staging.sun_lap,
      it.staging.ticks_per_beat,
    ]
    for visit in it.staging.visits {
      figures += [visit?.arrives_after else 9, visit?.leaves_after else 9]
    }
  }

  var checksum = 0
  for figure in figures { checksum = (checksum * 1009 + figure) % 1_000_000_007 }
  expect checksum == 537_930_337
}

test "the shows vary in their audiences, their moons and both children's speeds" {
  visits = shows.flat_map(visits_to)
  sizes = shows.map(night => visits_to(night).size)
  expect sizes.min() == 6 and sizes.max() == 24
  expect 30 <= shows.count(night => visits_to(night).any(visit => visit.arrives_after > 0)) <= 70
  expect Set.of(visits.filter_map(visit => visit.leaves_after)).size == 5
  expect visits.any(visit => visit.arrives_after > 0 and visit.leaves_after is not none)
  expect Set.of(bookings.map(it => it.staging.moon_radius)).size >= 20
  expect Set.of(bookings.map(it => it.staging.moon_lap)).size >= 20
  expect Set.of(bookings.map(it => it.staging.sun_lap)).size >= 20
}

// This player holds whenever any phone had a ring 0.3 seconds ago.
fn is_won_by_obeying(night: Night) -> Bool {
  var performance = Performance(night), rings = List.filled(30, false)
  while not performance.is_over() and not performance.is_lost() {
    rings.push(performance.seats.any(seat => performance.has_ring(seat)))
    performance.advance(rings[performance.tick])
  }

  performance.is_won()
}

test "obeying the rings wins most of the first ten shows, and few of the last fifty" {
  set_time_limit(120s)
  expect shows[..10].count(is_won_by_obeying) >= 5
  expect shows[50..].count(is_won_by_obeying) <= 15
}

// Show 16 was made before an eclipse between two ticks counted, when this hold didn't win it. It
// can't be changed now, since players have records for it.
test "from show 3 on, the hold that wins show 1 wins only show 16" {
  set_time_limit(120s)
  expect shows[2..].filter(night => played(night, [50, 350]).is_won()) == [Night.tour(16)]
}

test "each twenty shows have more parents and more leavers than the twenty before" {
  for first in 20..100 by 20 {
    (before, after) = (shows[first - 20..first], shows[first..first + 20])
    expect after.sum(night => visits_to(night).size) > before.sum(night => visits_to(night).size)
    expect after.sum(leaver_count) > before.sum(leaver_count)
  }
}

test "records from before the tour still open, and a week that's won leads to show 1"
    with test_tabs {
  tab = open_game()
  store_records(tab, week_won)
  tab.reload()
  expect tab.texts(css(".week .earned")) == ["★★★", "★★", "★", "★★★", "★★"]
  expect tab.texts(css("[aria-selected=true] .day")) == ["Tour"]
  expect tab.texts(css("hgroup > *")) == ["Show 1", "St Anne's Church Hall"]
  for (day, time) in [
    ("Mon", "10.5"), ("Tue", "20.0"), ("Wed", "33.6"), ("Thu", "15.6"), ("Fri", "14.5"),
  ] {
    pick_night(tab, day)
    expect tab.texts(css(".record")) == ["Your best: everyone, in {time} s"]
  }
}

test "a show has a record of its own, and the tab counts it" with test_tabs {
  tab = open_game()
  expect tab.texts(css(".shows-won")) == ["0 won"]
  pick_night(tab, "Tour")
  play(tab, [500ms, 3.5s])
  wait_for_album(tab)
  expect tab.is_visible(role(:img, "3 of 3 stars")) and tab.is_focused("On to show 2")
  expect stored_records(tab) == `{"best":{"show-1":{"missed":0,"ticks":1050}}}`

  tab.reload()
  expect tab.texts(css(".shows-won")) == ["1 won"] and tab.is_visible("Dress rehearsal")
  expect tab.texts(css(".week .earned")) == ["", "", "", "", ""]
  pick_night(tab, "Tour")
  expect tab.texts(css("hgroup > *")) == ["Show 2", "Little Wapping Library"]
}
