import test_tabs { BrowserTab, css, role, wait }
import ./page_helpers {
  idle_album, open_night, open_show, pick_night, pick_show, play, stored_records, wait_for_album,
}

with test_tabs

// On Monday and in show 1, the teacher holds from 0.5 s to 3.5 s of a song of 33.6.
fn expect_guided(tab: BrowserTab) {
  expect tab.attribute(css(".teachers-mark"), "style")?.replace(" ", "") == "left:1.5%;width:8.9%;"
  expect not tab.screen().contains("teacher") and tab.count(css(".lesson")) == 0
}

fn begin_lesson_in_show_1() -> BrowserTab {
  tab = open_night("Tour")
  play(tab, [])
  wait(6s)
  tab.click("Curtain")
  wait_for_album(tab)
  tab.click("Show me")
  tab
}

test "the teacher's holds stay marked for the player to copy, until another night is chosen" {
  set_time_limit(120s)
  tab = begin_lesson_in_show_1()
  expect tab.screen().contains("teacher")
  wait(13s)
  expect_guided(tab)
  play(tab, [])
  wait(1s)
  expect_guided(tab)
  expect tab.count(css(".moon.still")) == 0
  tab.click("Start again")
  expect_guided(tab)

  play(tab, [500ms, 3.5s])
  wait_for_album(tab)
  expect tab.has_text(css("#summary"), "All 6 parents saw a total eclipse, in 10.5 s.")
  expect tab.is_visible(role(:img, "3 of 3 stars"))
  expect stored_records(tab) == `{"best":{"show-1":{"missed":0,"ticks":1050}}}`
  tab.click("Play it again")
  expect_guided(tab)

  for number in [2, 1] {
    pick_show(tab, number)
    expect tab.texts(css("hgroup p")) == ["Show {number}"] and tab.count(css(".teachers-mark")) == 0
  }
}

test "the marks stay if the lesson is left for the same show, and go on a reload" {
  set_time_limit(120s)
  tab = begin_lesson_in_show_1()
  wait(1s)
  if each(true, false) {
    tab.click("Start again")
  } else {
    tab.press("escape")
    pick_show(tab, 1)
  }

  expect_guided(tab)
  tab.reload()
  pick_night(tab, "Tour")
  expect tab.texts(css("hgroup p")) == ["Show 1"] and tab.count(css(".teachers-mark")) == 0
}

test "the marks stay in the week too, and go when another night's tab is chosen" {
  set_time_limit(120s)
  tab = idle_album("Mon")
  tab.click("Show me")
  tab.click("Start again")
  pick_night(tab, "Mon")
  expect_guided(tab)
  for day in ["Tour", "Mon"] {
    pick_night(tab, day)
    expect tab.count(css(".teachers-mark")) == 0
  }
}

test "show 23's last hold is listed and marked, though the teacher wins before it" {
  set_time_limit(120s)
  tab = open_show(23)
  play(tab, [])
  wait_for_album(tab)
  tab.click("Show me")
  expect tab.texts(css("p.lesson")) == [
    "The teacher holds from 0.5 s to 3.4 s, then from 7.4 s to 9.9 s, then from 12.3 s to 16.4 s.",
  ]
  expect tab.count(css(".teachers-mark")) == 3
  wait(12.2s)
  expect tab.texts(css(".notice .earned")) == ["★★★"]
}
