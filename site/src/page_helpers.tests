// Helpers for the tests that play the game through the page.
import test_tabs { BrowserTab, TestFile, css, open_blank_tab, open_tab, wait }

with test_tabs

// Sound needs Chromium, which is slower than the simulated browser, so most tests go without. At
// 20 frames a second, each frame plays five ticks.
pub fn open_game(has_sound: Bool = false, frame_rate: Int = 20) -> BrowserTab {
  tab = open_tab("/")
  tab.store(:local, "eclipse-muted", "{not has_sound}")
  tab.set_frame_rate(frame_rate)
  tab
}

pub fn open_by_touch(width: Int = 1280, height: Int = 800) -> BrowserTab {
  tab = open_blank_tab()
  tab.add_touch_screen()
  tab.resize(width, height)
  tab.visit("/")
  tab
}

// These sizes are on both sides of each of the style sheets' limits.
pub const window_widths: List<Int> = [320, 400, 559, 568, 639, 640, 700, 767, 768, 991, 992, 1400]
const window_heights: List<Int> = [320, 360, 480, 543, 544, 568, 700, 1000]

// No window is smaller than a small phone's, which is 320 by 568 either way up.
pub fn windows_of(width: Int) -> List<(Int, Int)> {
  window_heights.filter(height => max(width, height) >= 568).map(height => (width, height))
}

// A label is "Mon" to "Fri", or "Tour", which opens show 1 until that has been won.
pub fn night_tab(label: Str) -> Text { css(".day", text: label) }

pub fn pick_night(tab: BrowserTab, label: Str) { tab.click(night_tab(label)) }

pub fn open_night(label: Str, frame_rate: Int = 20) -> BrowserTab {
  tab = open_game(frame_rate: frame_rate)
  pick_night(tab, label)
  tab
}

pub fn pick_show(tab: BrowserTab, number: Int) {
  pick_night(tab, "Tour")
  tab.click("All shows")
  tab.click(css("#show-{number}"))
}

pub fn open_show(number: Int) -> BrowserTab {
  tab = open_game()
  pick_show(tab, number)
  tab
}

// Starts the song, and holds Space from the first of these times to the second, and so on.
pub fn play(tab: BrowserTab, cues: [Duration]) {
  tab.click("Start the song")
  var now = 0s
  for index, cue in cues {
    wait(cue - now)
    now = cue
    if index % 2 == 0 { tab.key_down("space") } else { tab.key_up("space") }
  }
}

pub fn hold_space(tab: BrowserTab, time: Duration) {
  tab.key_down("space")
  wait(time)
  tab.key_up("space")
}

pub fn hold_pointer(tab: BrowserTab, target: Str, time: Duration) {
  tab.hover(css(target))
  tab.pointer_down()
  wait(time)
  tab.pointer_up()
}

pub fn wait_for_album(tab: BrowserTab) {
  for _ in 0..40 {
    if tab.is_visible("Play it again") { return }
    wait(1s)
  }

  panic("the album never came")
}

// Does nothing on this night, until its album comes.
pub fn idle_album(label: Str) -> BrowserTab {
  tab = open_night(label, frame_rate: 10)
  play(tab, [])
  wait_for_album(tab)
  tab
}

// Saves the picture that has been enlarged.
pub fn save_picture(tab: BrowserTab) -> TestFile {
  tab.click("Save this picture")
  [file] = tab.downloads() else panic("there should be one download")
  file
}

pub fn stored_records(tab: BrowserTab) -> Text? { tab.stored(:local, "eclipse-records") }

pub fn store_records(tab: BrowserTab, json: Str?) { tab.store(:local, "eclipse-records", json) }

// As the game saved them before it had a tour.
pub const week_won = `{"best":{"rehearsal":{"missed":0,"ticks":1048},"opening":{"missed":0,`
  + `"ticks":2000},"matinee":{"missed":0,"ticks":3360},"latecomers":{"missed":0,"ticks":1560},`
  + `"closing":{"missed":0,"ticks":1441}}}`

pub fn place_of(tab: BrowserTab, costume: Str) -> Text {
  tab.attribute(css(costume), "transform") else panic("the costume has no transform")
}

// Reads the chair from each of these citations, such as "B3" from "Ms Byrne, seat B3".
pub fn chairs_in(tab: BrowserTab, citations: Str) -> List<Text> {
  tab.texts(css(citations)).map(cite => "{cite.cut_last(' ').1 else panic("it names no chair")}")
}

// Reads the last time in these words, such as "17.1 s", as a number of ticks.
pub fn ticks_in(words: Str) -> Int {
  figures = words.words().list().filter(word => word.has('.') and word[0].is_digit())
  tenths = figures.last()?.replace(".", "").to_int() else panic("there's no time in them")
  tenths * 10
}
