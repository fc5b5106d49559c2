import test_tabs { BrowserTab, css, role, wait }
import ./nights { Night }
import ./page_helpers {
  chairs_in, open_game, open_night, open_show, pick_show, play, ticks_in, wait_for_album,
}

with test_tabs

fn b8_so_far(tab: BrowserTab) -> Text { tab.texts(css(".contact-sheet p"))[3] }

test "a leaver is marked before the song, puts on a coat, and leaves an empty chair" {
  tab = open_night("Tour")
  expect tab.texts(css(".departures li")) == ["B8 leaves after line 1, at 5.6 s"]
  expect tab.texts(css(".exit-sign")) == ["6 s"] and tab.count(css("[data-leaver=B8]")) == 1
  expect tab.count(css(".coat")) == 0

  play(tab, [])
  wait(5.5s)
  expect tab.texts(css(".exit-sign")) == ["1 s"] and tab.count(css(".coat")) == 1
  expect tab.count(css(".sitter")) == 6 and tab.count(css("[data-chair=B8]")) == 1
  wait(200ms)
  expect tab.count(css(".sitter")) == 5
  expect tab.count(css(".exit-sign, .coat, [data-chair=B8]")) == 0
}

test "a leaver who was reached in time counts, and the album says that they left early" {
  set_time_limit(120s)
  tab = open_night("Tour")
  play(tab, [500ms, 3.5s])
  wait(2.5s)
  expect b8_so_far(tab) == "B8 Total" and tab.count(css(".lost, .notice")) == 0
  wait_for_album(tab)
  expect tab.has_text(css("#summary"), "All 6 parents saw a total eclipse, in 10.5 s.")
  expect tab.is_visible(role(:img, "3 of 3 stars"))
  expect tab.texts(css(".album li:nth-child(4) :is(.verdict, .left-early)"))
    == ["Total", "Left early"]
  expect tab.count(css(".left-early")) == 1
}

test "a leaver who goes without an eclipse loses the show at once, and the song goes on" {
  set_time_limit(120s)
  tab = open_night("Tour")
  play(tab, [500ms])
  wait(5s)
  expect b8_so_far(tab) == "B8 Not yet"
    and tab.count(css(".lost, .notice, .track-star.passed")) == 0
  wait(100ms)
  expect b8_so_far(tab) == "B8 Missed" and tab.texts(css(".notice")) == ["The show is lost"]
  expect tab.texts(css(".lost")) == ["B8 left without an eclipse, so the show is lost."]
  expect tab.count(css(".track-star.passed")) == 3
  wait(400ms)
  tab.key_up("space")

  wait(6.1s)
  expect tab.is_visible("Hold to stop the moon") and tab.count(css("[data-chair=B3].done")) == 0
  wait(100ms)
  expect tab.is_visible("Take a bow!") and tab.count(css("[data-chair=B3].done")) == 1
  expect tab.texts(css(".notice")) == ["The show is lost"]

  wait_for_album(tab)
  expect tab.texts(css("#summary"))
    == ["5 of 6 parents saw a total eclipse. B8 left without an eclipse, so the show is lost."]
  expect tab.texts(css(".album h2")) == ["So very nearly"]
    and tab.texts(css(".rating .earned")) == [""]
  tab.click("Play it again")
  expect tab.texts(css(".record")) == ["Your best: all but 1"]
  expect tab.texts(css(".shows-won")) == ["0 won"]
}

test "a lost show that's played to the last note bows as any song that's over does" {
  set_time_limit(120s)
  tab = open_night("Tour", frame_rate: 10)
  play(tab, [])
  wait(33s)
  expect tab.texts(css(".notice")) == ["The show is lost"] and tab.is_visible("Curtain")
  wait(1s)
  expect tab.texts(css(".notice")) == ["The song is over"] and not tab.is_visible("Curtain")
  wait_for_album(tab)
  expect tab.texts(css("#summary"))
    == ["1 of 6 parents saw a total eclipse. B8 left without an eclipse, so the show is lost."]
}

test "a leaver's snapshot is the best from before they went" {
  set_time_limit(120s)
  (day, verdict) = each(("Mon", "45%"), ("Tour", "37%"))
  tab = open_night(day)
  play(tab, [1s])
  wait(32.5s)
  expect tab.is_visible("1 s left")
  wait_for_album(tab)
  expect tab.texts(css(".verdict"))[3] == verdict
  expect tab.has_text(css("#summary"), "2 of 6 parents")

  tab.click("Enlarge the picture from seat B8")
  if verdict == "37%" {
    expect tab.texts(css(".keepsake p"))[1..]
      == ["Mr Mensah, seat B8 · 37% · 5.6 s into the song", "Left early"]
  } else {
    expect not tab.is_visible("Left early")
  }
}

test "a leaver's phone is ringed later than it would be if they stayed" {
  (day, first) = each(("Mon", 1260ms), ("Tour", 1300ms))
  tab = open_night(day, frame_rate: 100)
  play(tab, [])
  wait(first - 10ms)
  expect tab.count(css("[data-chair=B8].in-reach")) == 0
  wait(10ms)
  expect tab.count(css("[data-chair=B8].in-reach")) == 1
}

test "each leaver has their own time, and wears a coat for just their last line" {
  set_time_limit(120s)
  tab = open_game(frame_rate: 10)
  pick_show(tab, 73)
  expect tab.texts(css(".departures li")) == [
    "A8 and B7 leave after line 1, at 4.8 s",
    "B6 leaves after line 2, at 9.6 s",
    "B3 leaves after line 4, at 19.2 s",
  ]
  for (chair, time) in [("A8", "5 s"), ("B7", "5 s"), ("B6", "10 s"), ("B3", "20 s")] {
    expect tab.texts(css("[data-leaver={chair}]")) == [time]
  }

  // These are halfway through the first five lines.
  play(tab, [])
  wait(2.4s)
  for (signs, coats) in [(4, 2), (2, 1), (1, 0), (1, 1), (0, 0)] {
    expect tab.count(css(".exit-sign")) == signs and tab.count(css(".coat")) == coats
    wait(4.8s)
  }

  expect tab.texts(css(".lost"))
    == ["A8, B3, B6 and B7 left without an eclipse, so the show is lost."]
}

test "a leaver's time is rounded down" {
  tab = open_show(94)
  expect tab.texts(css(".departures li")).map(line => line.cut_text(", at ").1 else "")
    == ["4.6 s", "13.9 s", "18.5 s"]
}

// They go at 4.64 s. The later time on A8's picture is one of the limits in README.md.
test "of three who leave together, only the one without an eclipse is named, and all left early" {
  set_time_limit(120s)
  tab = open_show(94)
  expect tab.texts(css(".departures li"))[0] == "A6, A8 and B7 leave after line 1, at 4.6 s"
  play(tab, [2s])
  wait(3s)
  expect tab.texts(css(".lost")) == ["B7 left without an eclipse, so the show is lost."]
  tab.click("Curtain")
  wait_for_album(tab)
  expect chairs_in(tab, ".left-early + cite") == ["A6", "A8", "B7"]
  tab.click("Enlarge the picture from seat A8")
  expect tab.texts(css(".keepsake p"))[1..]
    == ["Tree's dad, seat A8 · Total · 4.7 s into the song", "Left early"]
}

test "in every show, a leaver is there until the time that's given, and gone a tenth later" {
  set_time_limit(120s)
  (tab, first) = (open_game(), each(1, 26, 51, 76))
  for number in first..first + 25 {
    pick_show(tab, number)
    lines = tab.texts(css(".departures li"))
    for seat in Performance(:tour(number)).seats {
      departure = seat.departure else continue
      line =
        lines.first_where(it => it.contains(chair_name(seat.chair))) else panic("it's unlisted")
      expect ticks_in(line) <= departure < ticks_in(line) + 10
    }
  }
}

test "a leaver who is still there when the show ends hasn't left early" {
  set_time_limit(120s)
  tab = open_show(73)
  play(tab, [900ms, 3.3s, 5.8s, 7.4s])
  wait_for_album(tab)
  expect tab.is_visible("A standing ovation")
  expect chairs_in(tab, ".left-early + cite") == ["A8", "B6", "B7"]
}

// A ring can be measured even while it doesn't show.
fn expect_clear_signs(tab: BrowserTab) {
  hall = tab.bounding_box(css(".hall"))
  others = tab.bounding_boxes(css(".phone .case, .halo, .row-label, .number-label, .reserved"))
  for sign in tab.bounding_boxes(css(".exit-sign rect")) {
    expect not others.any(box => box.overlaps(sign))
    expect hall.x <= sign.x and sign.x + sign.width <= hall.x + hall.width
  }

  for text in tab.bounding_boxes(css(".exit-sign text")) { expect text.height >= 9.0 }
}

test "no exit sign covers a phone, a ring or a label" {
  set_time_limit(120s)
  (width, height) = each((1280, 800), (320, 568))
  tab = open_game()
  tab.resize(width, height)
  for number in [73, 94, 100] {
    pick_show(tab, number)
    expect_clear_signs(tab)
  }
}

test "a latecomer who will also leave has both a card and a sign, and then just the sign" {
  set_time_limit(120s)
  night = nights.shows.first_where(is_left_by_a_latecomer) else panic("no show has one")
  :tour(number) = night else panic("it isn't a show")
  tab = open_show(number)
  signs = tab.count(css(".exit-sign"))
  expect signs == night.staging().visits.count(visit => visit?.leaves_after is not none)
  play(tab, [])
  for _ in 0..3 {
    expect_clear_signs(tab)
    wait(10ms * night.ticks_per_line())
  }
}

fn is_left_by_a_latecomer(night: Night) -> Bool {
  night.staging().visits
    .any(it => it is some(visit) and visit.arrives_after > 0 and visit.leaves_after is not none)
}
