import test_tabs { css, role }
import ./player { open_game, play, wait_for_album, week_won }

test "records from before the tour still open, and a week that's won leads to show 1"
    with test_tabs {
  tab = open_game()
  tab.store(:local, "eclipse-records", week_won)
  tab.reload()
  expect tab.texts(css(".week .earned")) == ["★★★", "★★", "★", "★★★", "★★"]
  expect tab.texts(css("[aria-selected=true] .day")) == ["Tour"]
  expect tab.texts(css("hgroup > *")) == ["Show 1", "St Anne's Church Hall"]
  for (day, time) in [
    ("Mon", "10.5"), ("Tue", "20.0"), ("Wed", "33.6"), ("Thu", "15.6"), ("Fri", "14.5"),
  ] {
    tab.click(css(".day", text: day))
    expect tab.texts(css(".record")) == ["Your best: everyone, in {time} s"]
  }
}

test "a show has a record of its own, and the tab counts it" with test_tabs {
  tab = open_game()
  expect tab.texts(css(".shows-won")) == ["0 won"]
  tab.click(css(".day", text: "Tour"))
  play(tab, [500ms, 3.5s])
  wait_for_album(tab)
  expect tab.is_visible(role(:img, "3 of 3 stars"))
  expect tab.stored(:local, "eclipse-records") == `{"best":{"show-1":{"missed":0,"ticks":1050}}}`

  tab.reload()
  expect tab.texts(css(".shows-won")) == ["1 won"] and tab.is_visible("Dress rehearsal")
  expect tab.texts(css(".week .earned")) == ["", "", "", "", ""]
}
