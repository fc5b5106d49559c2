import test_tabs { BrowserTab, css, wait }
import ./page_helpers { idle_album, open_night, open_show }

with test_tabs

fn expect_only_a_later_press_starts(tab: BrowserTab, button: Str) {
  box = tab.bounding_box(button)
  tab.double_click(button)
  expect box.overlaps(tab.bounding_box(css(".hall")))
  wait(600ms)
  expect tab.is_visible("Start the song")
  tab.pointer_down()
  expect tab.is_visible("Hold to stop the moon")
}

test "a double click on a show doesn't start its song" {
  set_time_limit(120s)
  tab = open_night("Tour")
  tab.click("All shows")
  expect_only_a_later_press_starts(tab, css("#show-33"))
}

test "a double click on Play it again doesn't start the song" {
  set_time_limit(120s)
  tab = idle_album("Mon")
  tab.resize(390, 844)
  expect_only_a_later_press_starts(tab, "Play it again")
}

test "a press that's too far from a click on a show to be a double click starts the song" {
  set_time_limit(120s)
  tab = open_show(33)
  wait(200ms)
  tab.point_at(css(".hall"), 20.0, 20.0)
  tab.pointer_down()
  expect tab.is_visible("Show 33") and tab.is_visible("Hold to stop the moon")
}
