import test_tabs { BrowserTab, css, wait }
import ./nights { Night }
import ./page_helpers {
  idle_album, open_game, open_night, pick_show, play, store_records, wait_for_album, window_widths,
  windows_of,
}
import ./script

with test_tabs

// contact_sheet.tests works out the 61% for B3, which is the mirror image of B6.
test "the first screen shows one moment from three seats" {
  tab = open_game()
  expect tab.texts(css(".example")) == ["C6 Total", "B6 61%", "B8 Missed"]
}

test "the instructions say what the dashed outline shows" {
  expect open_game().texts(css("ol li"))[2]
    == "The dashed outline shows where the shadow would go if the moon stopped now."
}

test "the stars on the song's track go out as each star's time passes" {
  tab = open_game()
  play(tab, [0s])
  for (time, stars) in [(16.5s, 3), (1s, 2), (4.5s, 2), (1s, 1), (11s, 0)] {
    wait(time)
    expect tab.count(css(".track-star:not(.passed)")) == stars
  }
}

fn expect_fit(tab: BrowserTab, width: Int, height: Int) {
  tab.resize(width, height)
  expect not tab.overflows_horizontally(css("html"))
  for part in [".hall", "#hold"] {
    box = tab.bounding_box(css(part))
    expect box.y >= 0.0 and box.y + box.height <= F64(height)
  }
}

test "the hall and the button fit in the window together" {
  set_time_limit(120s)
  tab = open_game()
  for (width, height) in [(1280, 720), (1920, 1080), (900, 700), (360, 640), (844, 390)] {
    expect_fit(tab, width, height)
  }
}

test "the game fits a small phone, either way up" {
  set_time_limit(120s)
  (width, height) = each((568, 320), (320, 568))
  expect_fit(open_game(), width, height)
}

// Tuesday has the longest line.
test "the game fits every window from a small phone's up, with a hall that's large enough to play" {
  set_time_limit(120s)
  sizes = windows_of(each(window_widths))
  tab = open_night("Tue")
  for (width, height) in sizes {
    expect_fit(tab, width, height)
    expect tab.bounding_box(css(".hall")).width >= 240.0
    for part in [".sheet", ".lyric"] { expect not tab.overflows_horizontally(css(part)) }
  }
}

test "the tour fits the smallest windows, with all of its shows won" {
  set_time_limit(120s)
  tab = open_game()
  won = List.filled_by(100, index => `"show-` + "{index + 1}" + `":{"missed":0,"ticks":900}`)
  store_records(tab, `{"best":{` + won.join(",") + `}}`)
  pick_show(tab, 100)
  expect tab.texts(css(".shows-won")) == ["100 won"]
  for (width, height) in [(320, 568), (568, 320), (680, 320), (991, 320), (720, 544)] {
    expect_fit(tab, width, height)
  }
}

test "every line of the tour's verses fits beside the clock" {
  set_time_limit(120s)
  (number, tab) = (each(1..=7), open_game())
  tab.resize(320, 568)
  tab.set_frame_rate(10)
  pick_show(tab, number)
  play(tab, [])
  for line in script.verse(:tour(number)).lines() {
    wait(200ms)
    expect tab.texts(css(".lyric")) == [line.replace("-", "")]
    expect not tab.overflows_horizontally(css(".lyric"))
    wait(10ms * Night.tour(number).ticks_per_line() - 200ms)
  }
}

test "the teacher plays in full view, even if the album had been scrolled" {
  set_time_limit(120s)
  (width, height) = each((320, 568), (568, 320))
  tab = idle_album("Tour")
  tab.resize(width, height)
  tab.scroll_by(css("html"), 0.0, 200.0)
  tab.click("Show me")
  expect_fit(tab, width, height)
}

test "clicking about at random breaks nothing" {
  set_time_limit(120s)
  tab = open_game()
  tab.run_random_steps(60)
}

test "a full house can be won from the keyboard" {
  set_time_limit(120s)
  tab = open_night("Fri")
  play(tab, [0s, 1.3s, 7.55s, 8.8s])
  wait_for_album(tab)
  expect tab.texts(css(".verdict")) == List.filled(24, "Total")
  expect tab.texts(css(".week .earned")) == ["", "", "", "", "★★★"]
  expect tab.texts(css(".album header button")) == ["Play it again", "On to show 1"]
  tab.press("enter")
  expect tab.texts(css("hgroup p")) == ["Show 1"] and tab.is_visible("Start the song")
}
