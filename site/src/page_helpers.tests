// Helpers for the tests that play the game through the page.
import test_tabs { BrowserTab, css, open_tab, wait }

with test_tabs

// Sound needs Chromium, which is slower than the simulated browser, so most tests go without.
pub fn open_game(has_sound: Bool = false) -> BrowserTab {
  tab = open_tab("/")
  tab.store(:local, "eclipse-muted", "{not has_sound}")

  // At this rate, each frame plays five ticks.
  tab.set_frame_rate(20)
  tab
}

// As the game saved them before it had a tour.
pub const week_won = `{"best":{"rehearsal":{"missed":0,"ticks":1048},"opening":{"missed":0,`
  + `"ticks":2000},"matinee":{"missed":0,"ticks":3360},"latecomers":{"missed":0,"ticks":1560},`
  + `"closing":{"missed":0,"ticks":1441}}}`

pub fn open_show_1() -> BrowserTab {
  tab = open_game()
  tab.click(css(".day", text: "Tour"))
  tab
}

pub fn pick_show(tab: BrowserTab, number: Int) {
  tab.click(css(".day", text: "Tour"))
  tab.click("All shows")
  tab.click(css("#show-{number}"))
}

pub fn place_of(tab: BrowserTab, costume: Str) -> Text {
  tab.attribute(css(costume), "transform") else panic("the costume has no transform")
}

// Starts the song, and holds Space from the first of these times to the second, and so on.
pub fn play(tab: BrowserTab, cues: [Duration]) {
  tab.click("Start the song")
  var now = 0s
  for index, cue in cues {
    wait(cue - now)
    now = cue
    if index % 2 == 0 { tab.key_down("space") } else { tab.key_up("space") }
  }
}

pub fn wait_for_album(tab: BrowserTab) {
  for _ in 0..40 {
    if tab.is_visible("Play it again") { return }
    wait(1s)
  }

  panic("the album never came")
}

// Does nothing on this night, until its album comes.
pub fn idle_album(day: Str) -> BrowserTab {
  tab = open_game()
  tab.set_frame_rate(10)
  tab.click(css(".day", text: day))
  play(tab, [])
  wait_for_album(tab)
  tab
}

// Reads the last time in these words, such as "17.1 s", as a number of ticks.
pub fn ticks_in(words: Str) -> Int {
  figures = words.words().list().filter(word => word.has('.') and word[0].is_digit())
  tenths = figures.last()?.replace(".", "").to_int() else panic("there's no time in them")
  tenths * 10
}
