import test_tabs { BrowserTab, css, wait }
import ./game { Phase }
import ./page_helpers {
  hold_space, night_tab, open_by_touch, open_game, open_night, pick_night, place_of, play,
  store_records, stored_records, wait_for_album,
}

with test_tabs

test "a win is remembered after a worse try and a reload, and the week goes on from there" {
  tab = open_game()
  play(tab, [500ms, 3.5s])
  wait_for_album(tab)
  tab.click("Play it again")
  play(tab, [0s])
  wait_for_album(tab)
  tab.key_up("space")

  tab.reload()
  expect tab.texts(css(".week .earned")) == ["★★★", "", "", "", ""]
  expect tab.is_visible("Opening night") and tab.count(css(".record")) == 0
  pick_night(tab, "Mon")
  expect tab.texts(css(".record")) == ["Your best: everyone, in 10.5 s"]
}

test "a night that fell short is remembered too" {
  tab = open_game()
  play(tab, [0s])
  wait_for_album(tab)
  tab.reload()
  expect tab.is_visible("Dress rehearsal")
  expect tab.texts(css(".record")) == ["Your best: all but 3"]
}

test "a night that's left before its end isn't recorded" {
  set_time_limit(120s)
  tab = open_game()
  play(tab, [0s])
  wait(33s)
  tab.key_up("space")
  tab.click("Pause")
  wait(5s)
  tab.click("Start again")
  for leave in ["Tue", "Mon"] {
    play(tab, [])
    wait(8s)
    pick_night(tab, leave)
  }

  play(tab, [])
  wait(8s)
  tab.reload()
  expect stored_records(tab) is none

  play(tab, [0s])
  wait_for_album(tab)
  expect stored_records(tab) == `{"best":{"rehearsal":{"missed":3,"ticks":3360}}}`
}

test "tabs that play at the same time keep each other's records" {
  set_time_limit(120s)
  (winner, loser, other) = (open_game(), open_game(), open_game())
  pick_night(other, "Tue")
  play(loser, [0s])
  play(other, [0s])
  play(winner, [500ms, 3.5s])
  for tab in [winner, loser, other] { wait_for_album(tab) }
  expect loser.is_visible("Polite applause")

  // On Tuesday, a moon that never moves reaches B4, B5, C3 and C6, of twelve.
  for tab in [winner, loser, other] {
    tab.reload()
    expect tab.texts(css(".record")) == ["Your best: all but 8"]
    pick_night(tab, "Mon")
    expect tab.texts(css(".record")) == ["Your best: everyone, in 10.5 s"]
  }
}

test "a night still ends with its album when the record can't be saved" {
  tab = open_game()
  tab.set_storage_full(true)
  play(tab, [500ms, 3.5s])
  wait_for_album(tab)
  expect tab.is_visible("A standing ovation") and stored_records(tab) is none
}

test "records that can't be read don't stop the game" {
  tab = open_game()
  store_records(tab, `{"best":{"rehearsal":{"missed":-1}}}`)
  tab.reload()
  play(tab, [500ms, 3.5s])
  wait_for_album(tab)
  expect tab.texts(css(".week .earned"))[0] == "★★★"
}

test "choosing a night in the middle of a song starts afresh, and Space then starts it" {
  tab = open_game()
  play(tab, [0s])
  wait(3s)
  pick_night(tab, "Fri")
  tab.key_up("space")
  wait(3s)
  expect tab.is_visible("29 s left") and tab.count(css(".phone")) == 24
  expect tab.count(css(".phone.done")) == 0

  tab.press("space")
  wait(3s)
  expect tab.is_visible("26 s left") and tab.is_visible("Hold to stop the moon")
}

test "choosing a night during the bow doesn't bring up the album" {
  tab = open_game()
  play(tab, [500ms, 3.5s])
  wait(7.5s)
  expect tab.is_visible("Everyone saw it!")
  pick_night(tab, "Wed")
  wait(3s)
  expect tab.is_visible("Start the song") and tab.texts(css(".week .earned"))[0] == "★★★"
}

// The click leaves the focus on the night's tab, and Space doesn't move it.
fn start_with_space(day: Str) -> BrowserTab {
  tab = open_night(day)
  tab.press("space")
  tab
}

fn win_monday_with_space() -> BrowserTab {
  tab = start_with_space("Mon")
  wait(500ms)
  hold_space(tab, 3s)
  wait(7.5s)
  expect tab.is_visible("Everyone saw it!")
  tab
}

test "a stray arrow key doesn't throw away the try" {
  set_time_limit(120s)
  tab = start_with_space("Tue")
  wait(5s)
  for key in ["right", "left", "home", "end"] {
    tab.press(key)
    expect tab.is_visible("Opening night") and tab.is_visible("29 s left")
  }

  wait_for_album(tab)
  expect tab.texts(css("[aria-selected=true] .day")) == ["Tue"] and tab.count(css("q")) == 12
}

test "in a pause, an arrow key goes to the next night" {
  tab = start_with_space("Tue")
  wait(5s)
  tab.press("escape")
  tab.press("right")
  expect tab.is_visible("Wednesday") and tab.is_visible("Start the song")
}

test "a stray arrow key in the bow doesn't lose the album" {
  tab = win_monday_with_space()
  tab.press("right")
  wait(2s)
  expect tab.has_text(css("#summary"), "All 6 parents saw a total eclipse, in 10.5 s.")
}

fn monday_in(phase: Phase) -> BrowserTab {
  tab = match phase {
    :ready => open_game()
    :playing | :paused => start_with_space("Mon")
    :bowing | :over => win_monday_with_space()
  }

  if phase == :paused { tab.press("escape") }
  if phase == :over { wait_for_album(tab) }
  tab
}

fn nth_tab(number: Int) -> Text { css("[role=tab]:nth-child({number})") }

const keys = [
  "left", "right", "up", "down", "home", "end", "pageup", "pagedown", "enter", "space", "w", "3",
  "backspace", "delete", "shift+left", "shift+end", "shift+enter", "ctrl+right", "ctrl+enter",
  "alt+enter", "meta+enter", "alt+right", "meta+right",
]

// Any night's tab can have the focus, since a press that slides off one leaves it there.
test "no key leaves the night in the song or the bow, or moves the focus among the nights" {
  set_time_limit(120s)
  tab = monday_in(each(Phase.playing, Phase.bowing))
  sun = place_of(tab, ".sun")
  others = ["Unmute", css("[role=tabpanel]"), css("#hold")]
  for target in List.filled_by(6, i => nth_tab(i + 1)) + others {
    for key in keys {
      // That would turn on the sound.
      if target == "Unmute" and key.ends_with("enter") { continue }

      tab.press_in(target, key)
      expect tab.is_visible("Dress rehearsal") and not tab.is_disabled("Start again")
      expect place_of(tab, ".sun") == sun and tab.is_focused(target)
    }
  }
}

test "before the song, in a pause and in the album, the keys move among the nights" {
  set_time_limit(120s)
  tab = monday_in(each(Phase.ready, Phase.paused, Phase.over))
  (focus, key, day) = each(
    (1, "right", "Tuesday"),
    (1, "left", "Show 1"),
    (1, "end", "Show 1"),
    (6, "left", "Friday"),
    (3, "enter", "Wednesday"),
  )
  tab.press_in(nth_tab(focus), key)
  expect tab.texts(css("hgroup p")) == [day] and tab.is_visible("Start the song")
  tab.press_in(css("[aria-selected=true]"), "home")
  expect tab.texts(css("hgroup p")) == ["Monday"]
}

test "a click on a night or on Start again leaves at once, even after a stray key" {
  set_time_limit(120s)
  tab = monday_in(each(Phase.playing, Phase.bowing))
  (target, day) = each((nth_tab(3), "Wednesday"), ("Start again", "Monday"))
  tab.press_in(nth_tab(1), "right")
  tab.click(target)
  expect tab.texts(css("hgroup p")) == [day] and tab.is_visible("Start the song")
}

test "a tap on a night leaves at once, even while a key is held" {
  set_time_limit(120s)
  tab = open_by_touch()
  tab.tap(night_tab("Tue"))
  tab.press("space")
  tab.key_down("right")
  expect tab.is_visible("Tuesday") and tab.is_visible("Hold to stop the moon")
  tab.tap(night_tab("Fri"))
  expect tab.is_visible("Friday") and tab.is_visible("Start the song")
}

test "latecomers sit down after the first line and the second" {
  tab = open_night("Thu")
  play(tab, [])
  for (phones, late) in [(14, 4), (16, 2), (18, 0)] {
    wait(5s)
    expect tab.count(css(".phone")) == phones and tab.count(css(".sitter")) == phones
    expect tab.count(css(".contact-sheet b", text: "Late")) == late
    expect tab.count(css(".reserved")) == late
  }
}

test "a latecomer's chair counts down to when they arrive" {
  tab = open_night("Thu")
  play(tab, [])

  // A1 and B8 are due at 10.4 seconds, and A8 and C2 at 5.2.
  wait(3s)
  expect tab.texts(css(".reserved text:last-child")) == ["8 s", "3 s", "8 s", "3 s"]
}
