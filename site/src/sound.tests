import test_tabs
import ./page_helpers { open_game, play, wait_for_album }

with test_tabs

test "a night can be played to the applause with the sound on" {
  set_time_limit(120s)
  tab = open_game(has_sound: true)
  play(tab, [500ms, 3.5s])
  wait_for_album(tab)
  expect tab.is_visible("A standing ovation") and tab.is_visible("Mute")
}
