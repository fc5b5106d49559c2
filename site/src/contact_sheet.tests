import test_tabs { css, wait }
import ./page_helpers { open_game, open_night, play, wait_for_album }

with test_tabs

// With the moon held at its start, at (0, 4400), the sun runs from -1900 to 1900. These are worked
// out on the sun's plane, where its radius is 760, for its closest approach to the moon.
//   B3 sees a moon of radius 1161 at 2839, which is 939 away and hides 61%.
//   A1 sees one of 1592 at 10,189, and B8 one of 1161 at -6245, so they miss.
test "each seat's best picture is its own, and a second sweep counts nobody twice" {
  tab = open_game()
  play(tab, [0s])
  for _ in 0..2 {
    wait(8.5s)
    expect tab.texts(css(".contact-sheet p"))
      == ["A1 Not yet", "A5 Total", "B3 61%", "B8 Not yet", "C4 Total", "C6 Total"]
    expect tab.texts(css(".tally")) == ["3 of 6 have seen a total eclipse"]
    expect tab.count(css(".phone.done")) == 3 and tab.count(css(".corona")) == 3
    expect tab.attribute(css(".contact-sheet li:nth-child(3) .moon-seen"), "transform")
      == "translate(123.5 0) scale(1.528)"
  }
}

test "a picture keeps the moon's face as it was, after she has walked on" {
  tab = open_game()
  play(tab, [0s])
  wait(8s)
  tab.key_up("space")
  expect tab.count(css(".contact-sheet .shut-eyes")) == 6
  expect tab.count(css(".hall .shut-eyes")) == 0
}

test "a parent who has seen nothing hasn't missed it until the night is over" {
  set_time_limit(120s)
  tab = open_night("Tue")
  play(tab, [])
  wait(5s)
  expect tab.is_visible("A1 Not yet") and tab.is_visible("A3 32%")
  tab.press("escape")
  expect tab.is_visible("Paused") and tab.is_visible("A1 Not yet") and tab.is_visible("A3 32%")

  tab.click("Carry on")
  wait(28.5s)
  expect tab.is_visible("1 s left") and tab.is_visible("A1 Not yet")
  wait(500ms)
  expect tab.is_visible("The song is over") and tab.is_visible("A1 Missed")
  wait_for_album(tab)
  expect tab.texts(css(".verdict"))[0] == "Missed"
}
