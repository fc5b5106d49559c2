import test_tabs { css, role, wait }
import ./page_helpers { open_game, open_night, open_show, play, ticks_in, wait_for_album }
import ./rule_helpers { all_nights }

with test_tabs

test "a win ends the song early, and leads on to the next night" {
  tab = open_game()
  play(tab, [500ms, 3.5s])
  wait_for_album(tab)
  expect tab.is_visible("A standing ovation") and tab.is_visible(role(:img, "3 of 3 stars"))
  expect tab.has_text(css("#summary"), "All 6 parents saw a total eclipse, in 10.5 s.")
  expect tab.texts(css(".verdict")) == List.filled(6, "Total")
  expect tab.texts(css(".album header button")) == ["Play it again", "On to Tuesday"]
  expect tab.texts(css("q"))[0] == "Worth leaving work early for."

  tab.press("enter")
  expect tab.is_visible("Opening night") and tab.is_visible("Start the song")
  expect tab.count(css(".phone")) == 12 and tab.count(css(".phone.done")) == 0
}

// contact_sheet.tests works out what each seat sees of a moon that never moves.
test "when the song runs out, everyone still takes a picture home" {
  tab = open_game()
  play(tab, [0s])
  wait(33.5s)
  expect tab.is_visible("1 s left") and not tab.is_visible("The song is over")
  wait(500ms)
  expect tab.is_visible("0 s left") and tab.is_visible("The song is over")

  // Neither a press during the bow nor one that outlasts it skips the album.
  tab.key_up("space")
  tab.key_down("space")
  wait(2s)
  tab.key_repeat("space")
  tab.key_up("space")
  expect tab.is_visible("Polite applause") and tab.is_visible(role(:img, "0 of 3 stars"))
  expect tab.has_text(css("#summary"), "3 of 6 parents saw a total eclipse.")
  expect tab.texts(css(".verdict")) == ["Missed", "Total", "61%", "Missed", "Total", "Total"]
  expect tab.texts(css("cite"))[2] == "Ms Byrne, seat B3"
  expect tab.texts(css("q"))[2] == "The people next door saw more."
  expect tab.texts(css(".album header button")) == ["Play it again", "Show me"]

  tab.click("Play it again")
  expect tab.is_visible("34 s left") and tab.count(css(".phone.done")) == 0
}

test "missing a quarter of the parents is very nearly a win, and missing half isn't" {
  set_time_limit(120s)
  (to, reached, words) = each((2.5s, 9, "So very nearly"), (2s, 6, "Polite applause"))
  tab = open_night("Tue", frame_rate: 10)
  play(tab, [500ms, to])
  wait_for_album(tab)
  expect tab.texts(css(".album h2")) == [words]
  expect tab.texts(css("#summary")) == [
    "{reached} of 12 parents saw a total eclipse. "
      + "Stop the moon when a phone has a white ring, and wait for the shadow.",
  ]
}

// Thursday's third line ends at 15.6 seconds, and Monday's at 16.8.
test "a win is rated by its own night's song" {
  set_time_limit(120s)
  tab = open_night("Thu")
  play(tab, [7.5s, 10.3s])
  wait_for_album(tab)
  expect tab.texts(css("#summary"))
    == ["All 18 parents saw a total eclipse, in 16.0 s. Do it in 15.6 s for another star."]
  expect tab.texts(css(".rating .earned")) == ["★★"]
  expect tab.texts(css(".album header button")) == ["Play it again", "Show me", "On to Friday"]
  expect tab.texts(css(".week .earned")) == ["", "", "", "★★", ""]
}

test "the album says what a missing star would take" {
  expect advice(:rehearsal, 1) == "Do it in 22.4 s for another star."
  expect advice(:rehearsal, 2) == "Do it in 16.8 s for another star."
  expect headline(Score { missed: 1, ticks: 3360 }, 6) == "So very nearly"
}

// The third line ends at 17.04 seconds in show 4, and at 15.12 in show 18.
test "the album doesn't ask for the time that has just been made" {
  set_time_limit(120s)
  (number, from, to, made, asked) =
    each((4, 2.5s, 9.1s, "17.1", "17.0"), (18, 5.9s, 12s, "15.2", "15.1"))
  tab = open_show(number)
  play(tab, [from, to])
  wait_for_album(tab)
  expect tab.has_text(css("#summary"), "in {made} s. Do it in {asked} s for another star.")
  expect tab.texts(css(".rating .earned")) == ["★★"]
}

test "a win that's shown in the time that the album asked for, or less, earns that star" {
  set_time_limit(120s)
  for night in all_nights {
    for stars in 1..=2 {
      asked = ticks_in(advice(night, stars))
      for ticks in 1..=night.song_ticks() {
        earns_it = Score { missed: 0, ticks }.stars(night) > stars
        if ticks_in(time_rounded_up(ticks)) <= asked { expect earns_it }

        // Nor does it ask for a whole tenth more than it has to.
        if ticks >= asked + 10 { expect not earns_it }
      }
    }
  }
}

test "Enter that's still down from the song doesn't skip the album" {
  tab = open_game()
  tab.key_down("enter")
  wait_for_album(tab)
  tab.key_repeat("enter")
  tab.key_up("enter")
  expect tab.is_visible("Polite applause")
}
