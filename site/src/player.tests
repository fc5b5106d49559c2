// Helpers for the tests that play the game through the page.
import test_tabs { BrowserTab, css, open_tab }

with test_tabs

// At this rate, each frame plays five ticks.
pub fn open_game() -> BrowserTab {
  tab = open_tab("/")
  tab.set_frame_rate(20)
  tab
}

pub fn place_of(tab: BrowserTab, costume: Str) -> Text {
  tab.attribute(css(costume), "transform") else panic("the costume has no transform")
}
