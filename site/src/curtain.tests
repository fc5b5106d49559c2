import test_tabs { BrowserTab, css, role, wait }
import ./game { Phase }
import ./page_helpers {
  chairs_in, idle_album, night_tab, open_by_touch, open_game, open_night, open_show, pick_night,
  pick_show, place_of, play, stored_records, wait_for_album, window_widths, windows_of,
}

with test_tabs

fn chairs_with(tab: BrowserTab, verdict: Str) -> List<Text> {
  (chairs, verdicts) = (chairs_in(tab, ".album cite"), tab.texts(css(".verdict")))
  var found = List<Text>()
  for index, chair in chairs {
    if verdicts[index] == verdict { found.push(chair) }
  }

  found
}

fn expect_lost_bow(tab: BrowserTab) {
  expect tab.is_focused("Take a bow!") and tab.texts(css(".notice")) == ["The show is lost"]
  expect not tab.is_visible("Curtain")
}

fn expect_best(tab: BrowserTab, best: Str) {
  expect tab.texts(css(".record")) == ["Your best: {best}"]
}

// Show 1 is lost at 5.6 s, and this plays it up to 7.0 s.
fn lose_show_1(tab: BrowserTab) {
  play(tab, [500ms])
  wait(5.05s)
  expect not tab.is_visible("Curtain")
  wait(50ms)
  expect tab.is_visible("Curtain")
  wait(400ms)
  tab.key_up("space")
  wait(1s)
}

// Show 94 is lost at 4.64 s, and this plays it up to 7.0 s.
fn lose_show_94() -> BrowserTab {
  tab = open_show(94)
  play(tab, [])
  wait(7s)
  tab
}

test "Curtain ends a lost show with the pictures as they stand, and it counts as a try" {
  set_time_limit(120s)
  tab = open_night("Tour")
  lose_show_1(tab)
  (sun, moon) = (place_of(tab, ".sun"), place_of(tab, ".moon"))
  expect tab.count(css(".contact-sheet b", text: "Not yet")) == 2
  tab.click("Curtain")
  wait(1.5s)
  expect_lost_bow(tab)
  expect place_of(tab, ".sun") == sun and place_of(tab, ".moon") == moon
  expect tab.count(css(".contact-sheet b", text: "Missed")) == 3

  wait(600ms)
  expect tab.texts(css("#summary"))
    == ["3 of 6 parents saw a total eclipse. B8 left without an eclipse, so the show is lost."]
  expect tab.is_visible(role(:img, "0 of 3 stars")) and tab.is_visible("Show me")
  expect chairs_with(tab, "Missed") == ["A1", "B3", "B8"]
  expect chairs_in(tab, ".left-early + cite") == ["B8"]
  tab.click("Play it again")
  expect_best(tab, "all but 3")
  tab.reload()
  pick_night(tab, "Tour")
  expect_best(tab, "all but 3")
  expect stored_records(tab) == `{"best":{"show-1":{"missed":3,"ticks":700}}}`
}

test "a show plays on if Curtain is left alone, and pressing it later doesn't spoil that record" {
  set_time_limit(120s)
  tab = open_night("Tour")
  lose_show_1(tab)
  wait(5.1s)
  expect tab.is_visible("Curtain")
  wait(100ms)
  expect_lost_bow(tab)
  wait_for_album(tab)
  expect tab.has_text(css("#summary"), "5 of 6 parents")
  tab.click("Play it again")
  expect_best(tab, "all but 1")

  lose_show_1(tab)
  tab.click("Curtain")
  wait_for_album(tab)
  expect tab.has_text(css("#summary"), "3 of 6 parents")
  tab.click("Play it again")
  expect_best(tab, "all but 1")
}

test "Curtain can be reached and pressed by keys alone, in a pause or in the song" {
  set_time_limit(120s)
  (is_paused, key) = each((true, "space"), (true, "enter"), (false, "enter"))
  tab = lose_show_94()
  if is_paused {
    tab.press("escape")
    wait(5s)
  }

  tab.press("tab")
  expect tab.is_focused("Curtain")
  tab.press(key)
  expect_lost_bow(tab)
  wait_for_album(tab)
  expect tab.has_text(css("#summary"), "3 of 24 parents")
  expect chairs_with(tab, "Total") == ["A4", "A5", "B5"]
  expect chairs_with(tab, "80%").has("C4")
  expect chairs_in(tab, ".left-early + cite") == ["A6", "A8", "B7"]
  tab.press("enter")
  expect_best(tab, "all but 21")
}

test "in the song, Space on Curtain is only a hold, even if it's let go in a pause" {
  set_time_limit(120s)
  tab = lose_show_94()
  tab.press("tab")
  moon = place_of(tab, ".moon")
  tab.key_down("space")
  wait(500ms)
  expect place_of(tab, ".moon") == moon and tab.is_visible("Let go to walk on")
  tab.key_up("space")
  expect tab.is_visible("Hold to stop the moon") and tab.is_focused("Curtain")

  tab.key_down("space")
  tab.press("escape")
  tab.key_repeat("space")
  tab.key_up("space")
  expect tab.is_visible("Paused") and tab.is_focused("Curtain")
}

test "the mouse doesn't hold the moon while it's down on Curtain" {
  set_time_limit(120s)
  tab = lose_show_94()
  moon = place_of(tab, ".moon")
  tab.point_at("Curtain", 20.0, 20.0)
  tab.pointer_down()
  wait(500ms)
  expect place_of(tab, ".moon") != moon and tab.is_visible("Hold to stop the moon")
  tab.pointer_up()
  expect_lost_bow(tab)
}

test "Space that's held through the curtain presses nothing, and doesn't hold the next try" {
  set_time_limit(120s)
  tab = open_night("Tour")
  play(tab, [1s])
  wait(6s)
  tab.click("Curtain")
  for _ in 0..6 {
    wait(500ms)
    tab.key_repeat("space")
  }

  tab.key_up("space")
  expect chairs_with(tab, "37%") == ["B8"] and tab.is_focused("Play it again")
  tab.click("Play it again")
  tab.set_frame_rate(10)
  play(tab, [])
  always(() => tab.count(css(".moon.still")) == 0, () => wait_for_album(tab))
  expect tab.texts(css(".verdict")) == idle_album("Tour").texts(css(".verdict"))
}

test "there's no Curtain in the week, in a show that's being won, or for the teacher" {
  set_time_limit(120s)
  tab = open_game(frame_rate: 10)
  always(
    () => not tab.is_visible("Curtain"),
    () => {
      play(tab, [])
      wait_for_album(tab)
      pick_night(tab, "Tour")
      play(tab, [500ms, 3.5s])
      wait_for_album(tab)
    },
  )

  tab.click("Play it again")
  lose_show_1(tab)
  tab.click("Curtain")
  wait_for_album(tab)
  always(
    () => not tab.is_visible("Curtain"),
    () => {
      tab.click("Show me")
      wait(13s)
    },
  )
  expect tab.is_visible("Start the song")
}

test "All shows can still be opened in a lost show's pause" {
  set_time_limit(120s)
  tab = lose_show_94()
  tab.press("escape")
  expect tab.is_visible("Curtain")
  tab.click("All shows")
  tab.click(css("#show-2"))
  expect tab.is_focused("Start the song") and not tab.is_visible("Curtain")
  expect stored_records(tab) is none
}

// A8 loses show 7 at 5.2 s, and B1 sits down at 10.4 s.
test "Curtain waits for a latecomer and says so, and then they have a snapshot too" {
  set_time_limit(120s)
  tab = open_show(7)
  play(tab, [])
  wait(5.15s)
  expect tab.count(css(".curtain, .curtain-waits")) == 0
  wait(50ms)
  expect tab.is_disabled("Curtain in 6 s")
  expect tab.texts(css(".curtain-waits")) == ["The curtain waits for B1 to sit down."]
  wait(5.15s)
  expect tab.is_disabled("Curtain in 1 s")
  wait(50ms)
  expect tab.count(css(".curtain-waits")) == 0

  tab.click("Curtain")
  wait_for_album(tab)
  expect chairs_in(tab, ".album cite") == ["A1", "A8", "B1", "B2", "B7", "C1", "C5", "C7", "C8"]
}

fn lose_show_1_by_touch() -> BrowserTab {
  tab = open_by_touch(width: 320, height: 568)
  tab.set_frame_rate(10)
  tab.tap(night_tab("Tour"))
  tab.tap("Start the song")
  wait(6s)
  tab
}

test "a tap presses Curtain, in the song or in a pause" {
  set_time_limit(120s)
  tab = lose_show_1_by_touch()
  if each(true, false) { tab.tap("Pause") }
  tab.tap("Curtain")
  expect_lost_bow(tab)
  expect tab.count(role(:dialog)) == 0
}

test "a second finger presses Curtain while the first holds the moon, unless it slides off" {
  set_time_limit(120s)
  tab = lose_show_1_by_touch()
  tab.finger_down(css("#hold"), 50.0, 20.0)
  tab.finger_down("Curtain", 20.0, 20.0, finger: 2)
  tab.finger_move("Curtain", -40.0, 20.0, finger: 2)
  tab.finger_up(finger: 2)
  expect tab.is_visible("Let go to walk on")

  tab.finger_down("Curtain", 20.0, 20.0, finger: 2)
  tab.finger_up(finger: 2)
  expect_lost_bow(tab)
  wait_for_album(tab)
  tab.finger_up()
  expect tab.is_visible("Play it again") and tab.count(role(:dialog)) == 0
}

test "a hold that's let go over Curtain doesn't press it" {
  set_time_limit(120s)
  tab = lose_show_1_by_touch()
  tab.finger_down(css("#hold"), 250.0, 50.0)
  tab.finger_move("Curtain", 20.0, 20.0)
  tab.finger_up()
  expect tab.is_visible("Hold to stop the moon") and tab.is_visible("Curtain")
}

// One more tick loses it.
fn nearly_lose_show_94(width: Int, height: Int) -> BrowserTab {
  tab = open_game()
  tab.resize(width, height)
  pick_show(tab, 94)
  play(tab, [])
  wait(4.6s)
  tab.set_frame_rate(100)
  wait(30ms)
  expect not tab.is_visible("Curtain")
  tab
}

test "Curtain comes into view as the show is lost, and doesn't take the focus" {
  set_time_limit(120s)
  (width, height) = each((1280, 800), (320, 568), (568, 320))
  tab = nearly_lose_show_94(width, height)
  before = tab.bounding_boxes(css(".hall, #hold"))
  wait(10ms)
  for label in ["Hold to stop the moon", "Carry on"] {
    expect tab.is_focused(label) and tab.bounding_boxes(css(".hall, #hold")) == before
    curtain = tab.bounding_box("Curtain")
    expect curtain.x >= 0.0 and curtain.x + curtain.width <= F64(width)
    expect curtain.y >= 0.0 and curtain.y + curtain.height <= F64(height)
    tab.press("escape")
  }
}

// The tests' browser has no scrollbar that takes up room. README.md says what one would move.
test "in any window, Curtain neither moves nor covers the hall or the big button" {
  set_time_limit(120s)
  sizes = each(window_widths.chunks(3).list()).flat_map(windows_of)
  tab = nearly_lose_show_94(1280, 800)
  before = sizes.map(((width, height)) => {
    tab.resize(width, height)
    tab.bounding_boxes(css(".hall, #hold"))
  })

  wait(10ms)
  for _ in [Phase.playing, Phase.paused] {
    for index, (width, height) in sizes {
      tab.resize(width, height)
      expect tab.bounding_boxes(css(".hall, #hold")) == before[index]
      curtain = tab.bounding_box("Curtain")
      expect not before[index].any(box => box.overlaps(curtain))
      expect not tab.overflows_horizontally(css("html"))
    }

    tab.press("escape")
  }
}
