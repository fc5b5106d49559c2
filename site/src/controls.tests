import test_tabs { BrowserTab, css, wait }
import ./nights { Night }
import ./page_helpers {
  hold_pointer, hold_space, open_by_touch, open_game, open_show, place_of, play, wait_for_album,
}
import ./perspective { stand_at }

with test_tabs

// Says whether the sun and the moon move in the next half second.
fn movement(tab: BrowserTab) -> (Bool, Bool) {
  (sun, moon) = (place_of(tab, ".sun"), place_of(tab, ".moon"))
  wait(500ms)
  (place_of(tab, ".sun") != sun, place_of(tab, ".moon") != moon)
}

const nobody = (false, false)
const only_the_sun = (true, false)
const both = (true, true)

fn start_game() -> BrowserTab {
  tab = open_game()
  tab.click("Start the song")
  tab
}

test "nobody moves until the song starts" {
  tab = open_game()
  expect movement(tab) == nobody
  tab.click("Start the song")
  expect movement(tab) == both
}

test "the moon stands still for as long as a key is held" {
  for key in ["space", "enter"] {
    tab = start_game()
    tab.key_down(key)
    expect movement(tab) == only_the_sun and tab.is_visible("Let go to walk on")
    tab.key_up(key)
    expect movement(tab) == both and tab.is_visible("Hold to stop the moon")
    tab.close()
  }
}

test "the pointer holds the moon, and can be let go anywhere" {
  tab = start_game()
  tab.point_at(css("#hold"), 20.0, 20.0)
  tab.pointer_down()
  tab.point_at(css("h1"), 5.0, 5.0)
  expect movement(tab) == only_the_sun
  tab.pointer_up()
  expect movement(tab) == both
}

test "a finger on the hall holds the moon" {
  tab = open_by_touch()
  tab.tap("Start the song")
  tab.finger_down(css(".hall"), 100.0, 100.0)
  tab.finger_move(css(".hall"), 100.0, 200.0)
  expect movement(tab) == only_the_sun
  tab.finger_up()
  expect movement(tab) == both
}

test "two fingers each hold the moon, and a touch that's interrupted lets go" {
  set_time_limit(120s)
  tab = open_by_touch()
  tab.tap("Start the song")
  tab.finger_down(css(".hall"), 100.0, 100.0)
  tab.finger_down(css(".hall"), 200.0, 100.0, finger: 2)
  tab.finger_up()
  expect movement(tab) == only_the_sun
  tab.cancel_touch()
  expect movement(tab) == both
}

test "the mouse's other button doesn't start the song" {
  tab = open_game()
  tab.right_click("Start the song")
  expect movement(tab) == nobody
}

test "with a key and the pointer both down, the moon waits for both" {
  tab = start_game()
  tab.key_down("space")
  tab.click(css("#hold"))
  expect movement(tab) == only_the_sun
  tab.key_up("space")
  expect movement(tab) == both
}

test "Space starts the song and holds the moon when nothing has the focus" {
  tab = open_game()
  tab.click(css("h1"))
  expect not tab.is_focused(css("#hold"))
  tab.key_down("space")
  wait(300ms)
  expect movement(tab) == only_the_sun
}

test "Escape pauses, and letting go of the key that was held doesn't carry on" {
  tab = start_game()
  tab.key_down("space")
  tab.press("escape")
  tab.key_repeat("space")
  tab.key_up("space")
  expect movement(tab) == nobody and tab.is_visible("Paused")
  tab.click("Carry on")
  expect movement(tab) == both and not tab.is_visible("Paused")
}

test "leaving the page pauses the song, and forgets what was held" {
  tab = start_game()
  tab.key_down("space")
  tab.hide()
  wait(1m)
  tab.show()
  expect movement(tab) == nobody and tab.is_visible("34 s left")
  tab.click("Carry on")
  expect movement(tab) == both
}

test "the words and the clock follow the song" {
  tab = start_game()

  // A beat is 0.7 seconds, so this is the third beat of the second line, in a song of 33.6.
  wait(7.4s)
  expect tab.texts(css(".lyric")) == ["Back and forth you have to run."]
  expect tab.texts(css(".sung")) == ["Back and forth"]
  expect tab.is_visible("27 s left")
}

test "the Pause button hands the focus back, so that Space carries on with the moon still" {
  tab = start_game()
  tab.click("Pause")
  expect movement(tab) == nobody
  tab.key_down("space")
  expect movement(tab) == only_the_sun
}

test "starting again puts everyone back, and takes away the eclipses" {
  tab = open_game()
  at_first = place_of(tab, ".moon")
  tab.click("Start the song")
  wait(8s)
  expect tab.count(css(".phone.done")) > 0
  tab.click("Start again")
  expect place_of(tab, ".moon") == at_first and tab.count(css(".phone.done")) == 0
  expect movement(tab) == nobody and tab.is_focused("Start the song")
}

test "muting is remembered, and Space holds the moon without pressing Unmute" {
  tab = open_game(has_sound: true)
  tab.click("Start the song")
  tab.click("Mute")
  tab.key_down("space")
  expect movement(tab) == only_the_sun
  tab.key_up("space")
  tab.reload()
  expect tab.is_visible("Unmute")
}

test "after a press on the hall, Space still carries on from a pause" {
  tab = start_game()
  tab.click(css(".hall"))
  tab.press("escape")
  tab.key_down("space")
  expect movement(tab) == only_the_sun
}

test "Space that comes just after the win doesn't turn the sound back on" {
  tab = open_game()
  play(tab, [500ms, 3.5s])
  tab.focus("Unmute")
  wait(7.5s)
  expect tab.is_visible("Everyone saw it!")
  tab.press("space")
  expect tab.is_visible("Unmute")
}

// The big button is the last place that the Tab key stops, and the night's tab is the first.
fn move_focus_back(tab: BrowserTab, stops: Int) {
  for _ in 0..stops {
    if tab.count(css("[role=tab]:focus")) == 0 { tab.press("shift+tab") }
  }
}

const most_stops = 5

test "Space holds the moon wherever the focus is, or presses a small button if the song is stopped" {
  set_time_limit(120s)
  (phase, stops) = (each(Phase.ready, Phase.playing, Phase.paused), each(0..=most_stops))
  tab = open_game()
  if phase != :ready { tab.click("Start the song") }
  if phase == :paused { tab.press("escape") }
  move_focus_back(tab, stops)
  if stops == most_stops { expect tab.count(css("[role=tab]:focus")) == 1 }

  if phase != :playing and tab.count(css(".side-buttons :focus")) == 1 {
    before = tab.screen()
    tab.press("space")
    expect movement(tab) == nobody and tab.screen() != before
  } else {
    tab.key_down("space")
    if phase == :ready { wait(300ms) }
    expect movement(tab) == only_the_sun
  }
}

test "Space does nothing during the bow, wherever the focus is" {
  set_time_limit(120s)
  tab = open_game()
  play(tab, [500ms, 3.5s])
  wait(7.5s)
  before = tab.screen()
  expect tab.is_visible("Everyone saw it!")
  for _ in 0..=most_stops {
    tab.press("space")
    expect tab.screen() == before
    move_focus_back(tab, 1)
  }

  expect tab.count(css("[role=tab]:focus")) == 1
}

// `hide` also takes the focus from the window, which would pause the song by itself.
test "a change of visibility is enough to pause the song" {
  tab = start_game()
  tab.fire_event(css("h1"), "visibilitychange")
  expect movement(tab) == nobody and tab.is_visible("Paused")
}

test "a slow press on Start doesn't spoil a copy of the teacher" {
  set_time_limit(120s)
  (way, time) = (each("#hold", "space", ".hall"), each(50ms, 150ms, 250ms))
  tab = open_show(27)
  if way == "space" { hold_space(tab, time) } else { hold_pointer(tab, way, time) }
  wait(1.7s - time)
  hold_space(tab, 2.1s)
  wait_for_album(tab)
  expect tab.has_text(css("#summary"), "All 11 parents saw a total eclipse, in 16.2 s.")
  expect tab.texts(css(".rating .earned")) == ["★★★"]
}

test "the press that starts the song is a hold from 0.3 seconds on" {
  tab = open_game()
  tab.key_down("space")
  wait(250ms)
  expect tab.is_visible("Hold to stop the moon") and tab.count(css(".moon.still")) == 0
  wait(50ms)
  expect tab.is_visible("Let go to walk on") and tab.count(css(".moon.still")) == 1
  wait(3.2s)
  tab.key_up("space")
  wait_for_album(tab)
  expect tab.has_text(css("#summary"), "in 10.7 s.")
}

test "the press that starts the song waits 0.3 seconds after Start again and Play it again too" {
  set_time_limit(120s)
  tab = start_game()
  wait(2s)
  for button in ["Start again", "Play it again"] {
    tab.click(button)
    hold_space(tab, 3.5s)
    wait_for_album(tab)
    expect tab.has_text(css("#summary"), "All 6 parents saw a total eclipse, in 10.7 s.")
  }
}

test "a finger that starts the song waits 0.3 seconds too, but a second finger doesn't" {
  set_time_limit(120s)
  tab = open_by_touch()
  tab.finger_down(css(each("#hold", ".hall")), 100.0, 20.0)
  wait(100ms)
  expect tab.is_visible("Hold to stop the moon")
  tab.finger_down(css(".hall"), 200.0, 100.0, finger: 2)
  expect tab.is_visible("Let go to walk on")
  tab.finger_up(finger: 2)
  expect tab.is_visible("Hold to stop the moon")
  wait(250ms)
  expect movement(tab) == only_the_sun
}

test "a press that carries on from a pause is a hold at once" {
  tab = start_game()
  wait(500ms)
  tab.press("escape")
  hold_space(tab, 3s)
  wait_for_album(tab)
  expect tab.has_text(css("#summary"), "in 10.5 s.")
}

test "a press on the hall doesn't carry on from a pause" {
  set_time_limit(120s)
  tab = start_game()
  wait(500ms)
  tab.press("escape")
  always(() => tab.is_visible("Paused"), () => hold_pointer(tab, ".hall", 1s))
  hold_space(tab, 3s)
  wait_for_album(tab)
  expect tab.has_text(css("#summary"), "All 6 parents saw a total eclipse, in 10.5 s.")
}

// A control goes down if it's up, and up if it's down.
type Control = space | enter | mouse
type Move = toggle(Control) | escape | wait_briefly | wait_longer

fn toggle(tab: BrowserTab, control: Control, is_down: Bool) {
  match (control, is_down) {
    (:mouse, false) => tab.pointer_down()
    (:mouse, true) => tab.pointer_up()
    (_, false) => tab.key_down(control.name)
    (_, true) => tab.key_up(control.name)
  }
}

test "whatever is pressed as the song begins, the moon takes just the steps that she should" (
  moves: [Move; 12],
) {
  set_time_limit(120s)
  tab = open_game()
  tab.hover(css("#hold"))

  // This has the tick from which each press that counts stops the moon.
  var stops_from = Map<Control, Int>()
  var down = Set<Control>(), phase = Phase.ready, tick = 0, steps = 0
  for move in moves {
    match move {
      :toggle(control) => {
        toggle(tab, control, down.has(control))
        if down.has(control) {
          down.swap_remove(control)
          _ = stops_from.swap_remove(control)
        } else {
          down.add(control)
          stops_from[control] = if phase == :ready { 30 } else { tick }
          phase = :playing
        }
      }
      :escape => {
        tab.press("escape")
        if phase == :playing { (phase, stops_from) = (:paused, Map()) }
      }
      :wait_briefly | :wait_longer => {
        ticks = if move == :wait_briefly { 5 } else { 20 }
        wait(10ms * ticks)
        if phase != :playing { continue }
        for _ in 0..ticks {
          if stops_from.all((_, from) => tick < from) { steps += 1 }
          tick += 1
        }
      }
    }

    moon = Night.rehearsal.scene(tick, steps).moon
    expect place_of(tab, ".moon") == stand_at(moon.center, unit: F64(moon.radius) / 100.0)
  }

  tab.close()
}
