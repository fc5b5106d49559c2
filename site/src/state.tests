// The page is compared with the rules, which are played a tick at a time and have no frames.
import test_tabs { BrowserTab, css, wait }
import ./captions
import ./page_helpers {
  idle_album, open_game, open_night, pick_night, place_of, play, store_records, stored_records,
  wait_for_album,
}
import ./performance { Performance }
import ./perspective { polygon, stand_at }
import ./reach { is_in_reach }
import ./rule_helpers { played, teachers_cues }
import ./seating { chair_name, eye_at }
import ./shadow
import ./sight { Disc }

with test_tabs

fn expect_shown(tab: BrowserTab, performance: Performance) {
  expect_stage(tab, performance)
  expect_phones(tab, performance)
  expect_pictures(tab, performance)
}

fn expect_stage(tab: BrowserTab, performance: Performance) {
  scene = performance.scene()
  expect place_of(tab, ".sun") == place(scene.sun)
  expect place_of(tab, ".moon") == place(scene.moon)
  expect tab.attribute(css(".umbra"), "points") == polygon(shadow.umbra(scene))
  expect tab.attribute(css(".umbra-on-top"), "points") == polygon(shadow.umbra(scene))
  expect tab.attribute(css(".penumbra"), "points") == polygon(shadow.penumbra(scene))
  expect tab.attribute(css(".sweep"), "points")
    == polygon(shadow.sweep(performance.night, performance.tick, performance.moon_steps))
}

fn expect_phones(tab: BrowserTab, performance: Performance) {
  for seat in performance.seats {
    (phone, eye) = ("[data-chair={chair_name(seat.chair)}]", eye_at(seat.chair))
    expect place_of(tab, phone) == stand_at(eye, unit: 10.0)
    expect (tab.count(css("{phone}.done")) == 1) == seat.has_eclipse()
    is_ringed = tab.count(css("{phone}.in-reach")) == 1
    if seat.has_eclipse() {
      expect not is_ringed
      continue
    }

    until = seat.departure else performance.night.song_ticks()
    expect is_ringed
      == is_in_reach(eye, performance.night, performance.tick, performance.moon_steps, until)
    sight = seat.sight_of(performance.scene())
    expect tab.attribute(css("{phone} .moon-seen"), "cx") == "{sight.moon_offset}"
    expect tab.attribute(css("{phone} .moon-seen"), "r") == "{sight.moon_radius}"
  }
}

fn expect_pictures(tab: BrowserTab, performance: Performance) {
  for i, seat in performance.seats {
    picture = seat.best else panic("everyone should have a picture by now")
    (print, sight) = (".contact-sheet li:nth-child({i + 1})", picture.sight)
    verdict = captions.verdict_so_far(sight, performance.is_over())
    expect tab.texts(css("{print} p")) == ["{chair_name(seat.chair)} {verdict}"]
    expect tab.attribute(css("{print} .moon-seen"), "transform")
      == "translate({F64(sight.moon_offset) / 10.0} 0) scale({F64(sight.moon_radius) / 1000.0})"
    expect (tab.count(css("{print} .shut-eyes")) == 1) == picture.instant.is_moon_still
  }
}

fn place(disc: Disc) -> Text { stand_at(disc.center, unit: F64(disc.radius) / 100.0) }

// The sun is fastest on Friday, so a tick that nobody looked at would change some of the pictures.
fn open_friday(frame_rate: Int) -> BrowserTab { open_night("Fri", frame_rate) }

test "the same presses give the same pictures at any frame rate" {
  set_time_limit(120s)
  tab = open_friday(each(10, 24, 60, 144))
  play(tab, [0s, 1.3s, 2.5s])
  wait(1.5s)
  expect_shown(tab, played(:closing, [0, 130, 250], until: 400))
}

test "a win is timed to its tick, wherever in a frame it comes" {
  set_time_limit(120s)
  tab = open_game()
  tab.set_frame_rate(each(10, 24, 60))
  play(tab, [500ms, 3.5s])
  wait_for_album(tab)
  ticks = played(:rehearsal, [50, 350]).tick
  expect stored_records(tab) == `{"best":{"rehearsal":{"missed":0,"ticks":` + "{ticks}" + `}}}`
}

test "the song waits for a frame that stalls, and doesn't hurry afterward" {
  tab = open_friday(20)
  play(tab, [0s])
  wait(1s)

  // This second is a single frame, which plays only a tenth of a second.
  tab.set_frame_rate(1)
  wait(1s)
  expect_shown(tab, played(:closing, [0], until: 110))

  tab.set_frame_rate(20)
  wait(1s)
  expect_shown(tab, played(:closing, [0], until: 210))
}

test "no seat is skipped even if every frame stalls" {
  tab = open_friday(1)
  play(tab, [0s])
  wait(40s)
  expect_shown(tab, played(:closing, [0], until: 400))
}

test "no time passes in a pause" {
  tab = open_friday(20)
  play(tab, [])
  wait(1s)
  tab.press("escape")
  wait(1m)
  tab.key_down("space")
  wait(1s)
  expect_shown(tab, played(:closing, [100], until: 200))
}

test "the teacher wins Friday, whatever the player holds, and earns the player nothing" {
  set_time_limit(120s)
  tab = idle_album("Fri")
  (before, cues) = (stored_records(tab), teachers_cues(:closing))
  tab.click("Show me")
  expect tab.texts(css(".notice")) == ["The teacher is playing"]
    and tab.is_focused("Watch the teacher")
  expect tab.texts(css("p.lesson"))
    == ["The teacher holds from 0.4 s to 1.8 s, then from 7.3 s to 12.3 s."]
  expect tab.attribute(css(".teachers-mark + .teachers-mark"), "style")?.replace(" ", "")
    == "left:25.3%;width:17.4%;"

  wait(1s)
  expect tab.texts(css(".held")) == ["The teacher is holding"]
  tab.key_down("space")
  wait(3s)
  expect tab.is_visible("Watch the teacher") and tab.count(css(".held")) == 0
  expect_shown(tab, played(:closing, cues, until: 400))

  // The second pause comes in the middle of one of the teacher's holds.
  tab.key_up("space")
  for tick in [800, 1200] {
    tab.press("escape")
    wait(5s)
    expect tab.is_visible("Paused") and tab.count(css(".held")) == 0
    tab.press("space")
    wait(4s)
    expect_shown(tab, played(:closing, cues, until: tick))
  }

  wait(2.4s)
  expect tab.count(css(".phone.done")) == 24 and tab.texts(css(".notice .earned")) == ["★★★"]
  wait(2s)
  for marks in [2, 0] {
    expect tab.is_visible("Start the song") and tab.count(css(".album, .lesson")) == 0
    expect tab.count(css(".teachers-mark")) == marks
    expect tab.texts(css(".record")) == ["Your best: all but 12"]
    expect tab.texts(css(".week .earned")) == ["", "", "", "", ""]
    expect stored_records(tab) == before
    tab.reload()
    pick_night(tab, "Fri")
  }
}

test "Start again in the middle of the teacher's hold gives the player a try of their own" {
  set_time_limit(120s)
  tab = idle_album("Fri")
  store_records(tab, none)
  tab.click("Show me")
  wait(1s)
  expect tab.is_visible("The teacher is holding")
  tab.click("Start again")
  play(tab, [])
  wait(9s)
  expect_shown(tab, played(:closing, [], until: 900))
  wait_for_album(tab)
  expect stored_records(tab) == `{"best":{"closing":{"missed":12,"ticks":2880}}}`
}

test "a lesson is left as any song is, by a click and not by a key" {
  set_time_limit(120s)
  tab = idle_album("Mon")
  before = stored_records(tab)
  tab.click("Show me")
  wait(each(1s, 11s))
  tab.press_in(css("[aria-selected=true]"), "right")
  expect tab.is_visible("Dress rehearsal") and tab.count(css(".teachers-mark")) == 1
  pick_night(tab, "Wed")
  wait(3s)
  expect tab.is_visible("Wednesday") and tab.is_visible("Start the song")
  expect stored_records(tab) == before
}
