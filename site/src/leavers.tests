import test_tabs { BrowserTab, css, role, wait }
import ./player { open_game, open_show_1, play, wait_for_album }

with test_tabs

fn b8_so_far(tab: BrowserTab) -> Text { tab.texts(css(".contact-sheet p"))[3] }

test "a leaver is marked before the song, puts on a coat, and leaves an empty chair" {
  tab = open_show_1()
  expect tab.texts(css(".departures li")) == ["B8 leaves after line 1, at 5.6 s"]
  expect tab.texts(css(".exit-sign")) == ["6 s"] and tab.count(css("[data-leaver=B8]")) == 1
  expect tab.count(css(".coat")) == 0

  play(tab, [])
  wait(5.5s)
  expect tab.texts(css(".exit-sign")) == ["1 s"] and tab.count(css(".coat")) == 1
  expect tab.count(css(".sitter")) == 6 and tab.count(css("[data-chair=B8]")) == 1
  wait(200ms)
  expect tab.count(css(".sitter")) == 5
  expect tab.count(css(".exit-sign, .coat, [data-chair=B8]")) == 0
}

test "a leaver who was reached in time counts, and the album says that they left early" {
  set_time_limit(120s)
  tab = open_show_1()
  play(tab, [500ms, 3.5s])
  wait(2.5s)
  expect b8_so_far(tab) == "B8 Total" and tab.count(css(".lost, .notice")) == 0
  wait_for_album(tab)
  expect tab.has_text(css("#summary"), "All 6 parents saw a total eclipse, in 10.5 s.")
  expect tab.is_visible(role(:img, "3 of 3 stars"))
  expect tab.texts(css(".album li:nth-child(4) :is(.verdict, .left-early)"))
    == ["Total", "Left early"]
  expect tab.count(css(".left-early")) == 1
}

test "a leaver who goes without an eclipse loses the show at once, and the song goes on" {
  set_time_limit(120s)
  tab = open_show_1()
  play(tab, [500ms])
  wait(5s)
  expect b8_so_far(tab) == "B8 Not yet" and tab.count(css(".lost, .notice, .mark.passed")) == 0
  wait(100ms)
  expect b8_so_far(tab) == "B8 Missed" and tab.texts(css(".notice")) == ["The show is lost"]
  expect tab.texts(css(".lost")) == ["B8 left without an eclipse, so the show is lost."]
  expect tab.count(css(".mark.passed")) == 3
  wait(400ms)
  tab.key_up("space")

  wait(6.1s)
  expect tab.is_visible("Hold to stop the moon") and tab.count(css("[data-chair=B3].done")) == 0
  wait(100ms)
  expect tab.is_visible("Take a bow!") and tab.count(css("[data-chair=B3].done")) == 1
  expect tab.texts(css(".notice")) == ["The show is lost"]

  wait_for_album(tab)
  expect tab.texts(css("#summary"))
    == ["5 of 6 parents saw a total eclipse. B8 left without an eclipse, so the show is lost."]
  expect tab.texts(css(".album h2")) == ["So very nearly"]
    and tab.texts(css(".rating .earned")) == [""]
  tab.click("Play it again")
  expect tab.texts(css(".record")) == ["Your best: all but 1"]
  expect tab.texts(css(".shows-won")) == ["0 won"]
}

test "a leaver's snapshot is the best from before they went" {
  set_time_limit(120s)
  (day, verdict) = each(("Mon", "45%"), ("Tour", "37%"))
  tab = open_game()
  tab.click(css(".day", text: day))
  play(tab, [1s])
  wait(32.5s)
  expect tab.is_visible("1 s left")
  wait_for_album(tab)
  expect tab.texts(css(".verdict"))[3] == verdict
  expect tab.has_text(css("#summary"), "2 of 6 parents")

  tab.click("Enlarge the picture from seat B8")
  if verdict == "37%" {
    expect tab.texts(css("#keepsake text"))[1..]
      == ["Mr Mensah, seat B8 · 37% · 5.6 s into the song", "Left early"]
  } else {
    expect not tab.is_visible("Left early")
  }
}

test "a leaver's phone is ringed later than it would be if they stayed" {
  (day, first) = each(("Mon", 1260ms), ("Tour", 1300ms))
  tab = open_game()
  tab.set_frame_rate(100)
  tab.click(css(".day", text: day))
  play(tab, [])
  wait(first - 10ms)
  expect tab.count(css("[data-chair=B8].in-reach")) == 0
  wait(10ms)
  expect tab.count(css("[data-chair=B8].in-reach")) == 1
}
