import test_tabs { BrowserTab, css, role, wait }
import ./page_helpers {
  night_tab, open_by_touch, open_game, open_night, open_show, pick_night, pick_show, play,
  store_records, wait_for_album, week_won,
}
import ./rule_helpers { teachers_cues }

with test_tabs

fn billing(tab: BrowserTab) -> List<Text> { tab.texts(css("hgroup > *")) }

const show_73: List<Text> = ["Show 73", "The Carpet Warehouse"]

test "every show is listed with its own stars" {
  tab = open_game()
  store_records(
    tab,
    `{"best":{"show-1":{"missed":0,"ticks":2000},"show-2":{"missed":1,"ticks":900},`
      + `"show-10":{"missed":0,"ticks":3000},"show-100":{"missed":0,"ticks":900}}}`,
  )
  pick_night(tab, "Tour")
  tab.click("All shows")
  expect tab.texts(css(".shows b")) == List.filled_by(100, index => "{index + 1}")
  var stars = List<Text>.filled(100, "")
  (stars[0], stars[9], stars[99]) = ("★★", "★", "★★★")
  expect tab.texts(css(".shows .earned")) == stars
  expect tab.texts(css(".picker h2")) == ["3 of 100 shows won"] and tab.is_focused(css("#show-2"))
}

test "copying the teacher wins show 100, which is the same in any browser and has none after it" {
  set_time_limit(120s)
  (tab, other) = (open_game(), test_tabs.open_tab("/", browser: "another"))
  store_records(tab, week_won)
  tab.reload()
  for each_tab in [tab, other] { pick_show(each_tab, 100) }
  expect tab.texts(css(".theater")) == other.texts(css(".theater"))
  for part in [".umbra", ".sweep"] {
    expect tab.attribute(css(part), "points") == other.attribute(css(part), "points")
  }

  play(tab, teachers_cues(:tour(100)).map(tick => 10ms * tick))
  wait_for_album(tab)
  expect tab.is_visible(role(:img, "3 of 3 stars"))
  expect tab.texts(css(".venue")) == ["Show 100: The Royal Eclipse Gala"]
  expect tab.texts(css(".album header button")) == ["Play it again", "All shows"]
  expect tab.texts(css(".week .earned")) == ["★★★", "★★", "★", "★★★", "★★"]

  tab.click("All shows")
  tab.click(css("#show-73"))
  expect billing(tab) == show_73 and tab.is_focused("Start the song")
}

test "all six tabs fit, and show 73 can be picked by touch" {
  set_time_limit(120s)
  (width, height) = each((1280, 800), (320, 568), (568, 320))
  tab = open_by_touch(width, height)
  boxes = tab.bounding_boxes(css("[role=tab]"))
  expect boxes.size == 6 and boxes.all(box => box.x >= 0.0 and box.x + box.width <= F64(width))

  tab.tap(night_tab("Tour"))
  tab.tap("All shows")
  expect not tab.overflows_horizontally(css(".picker"))
  expect tab.bounding_boxes(css(".shows button")).all(box => min(box.width, box.height) >= 44.0)
  tab.tap(css("#show-73"))
  expect billing(tab) == show_73 and not tab.overflows_horizontally(css("html"))
}

test "show 73 can be picked by keys alone, by its number or with the arrows" {
  set_time_limit(120s)
  (width, height, rows_down) = each((1280, 800, 7), (320, 568, 14))
  tab = open_game()
  tab.resize(width, height)
  while tab.count(css("[role=tab]:focus")) == 0 { tab.press("shift+tab") }
  tab.press("end")
  while not tab.is_focused("All shows") { tab.press("tab") }
  tab.press(each("enter", "space"))

  arrows = ["up", "left", "end", "home", "right", "right"] + List.filled(rows_down, "down")
  for key in each(["5", "0", "7", "3"], arrows) { tab.press(key) }
  box = tab.bounding_box(css("#show-73:focus"))
  expect box.y >= 0.0 and box.y + box.height <= F64(height)
  tab.press("enter")
  expect billing(tab) == show_73 and tab.is_focused("Start the song")
}

test "a typed number starts afresh when it's too large, and after an arrow key" {
  (keys, number) = each(("1 0 0", 100), ("1 0 1", 1), ("7 right 1 2", 12))
  tab = open_show(50)
  tab.click("All shows")
  for key in keys.words() { tab.press(key) }
  tab.press("enter")
  expect billing(tab)[0] == "Show {number}"
}

test "no key changes the show in the song or the bow" {
  set_time_limit(120s)
  tab = open_night("Tour")
  play(tab, [500ms, 3.5s])
  wait(each(1s, 7.5s))
  expect tab.is_disabled("All shows")
  for target in [css("[aria-selected=true]"), css("[role=tab]:first-child"), css("#hold")] {
    for key in ["left", "right", "up", "down", "home", "end", "enter", "space", "7"] {
      tab.press_in(target, key)
      expect billing(tab)[0] == "Show 1" and not tab.is_disabled("Start again")
    }
  }
}

test "looking at the list in a pause doesn't lose the try, even if Enter stays down" {
  tab = open_night("Tour")
  play(tab, [])
  wait(3s)
  tab.press("escape")
  tab.focus("All shows")
  tab.key_down("enter")
  tab.key_repeat("enter")
  tab.key_up("enter")
  expect tab.is_focused(css("#show-1"))
  tab.press("escape")
  expect tab.is_visible("Paused") and tab.is_visible("31 s left") and tab.count(css(".picker")) == 0
}
