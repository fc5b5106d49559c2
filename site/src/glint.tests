import test_tabs { BrowserTab, css }
import ./page_helpers { chairs_in, idle_album, save_picture }
import ./sight { Eclipse }

fn side_of(eclipse: Eclipse, coverage: Coverage, moon_offset: Int) -> Side? {
  glint_side(Sight { eclipse, coverage, moon_offset, moon_radius: 1000 })
}

test "a glint starts at 90%, and is on the left of a moon that's dead center" {
  expect side_of(:partial, 899, 160) is none and side_of(:total, 1000, 0) is none
  expect side_of(:partial, 900, 157) == :left and side_of(:partial, 999, -1) == :right
  expect side_of(:ring, 950, 0) == :left
}

// Lists each print in the album that glints, as in "A1 99% left".
fn glints(tab: BrowserTab) -> List<Text> {
  var found = List<Text>()
  verdicts = tab.texts(css(".verdict"))
  for i, chair in chairs_in(tab, "cite") {
    glint = css(".album li:nth-child({i + 1}) .glint")
    if tab.count(glint) == 0 { continue }

    is_left = tab.attribute(glint, "transform")?.starts_with("translate(-") == true
    found.push("{chair} {verdicts[i]} {if is_left { "left" } else { "right" }}")
  }

  found
}

test "doing nothing on Friday leaves four glints, and a saved picture keeps its own"
    with test_tabs {
  set_time_limit(120s)
  tab = idle_album("Fri")
  expect glints(tab) == ["B2 Ring 95% right", "B7 Ring 95% left", "C4 99% right", "C5 99% left"]
  expect tab.texts(css(".verdict"))[18] == "Ring 89%"
  expect tab.count(css(".corona")) == 12 and tab.count(css(".total .corona")) == 12

  // C5's moon is 0.8 to the right of the sun, and has a radius of 99.6.
  tab.click("Enlarge the picture from seat C5")
  expect tab.attribute(css(".keepsake .glint"), "transform") == "translate(-98.8 0)"
  file = save_picture(tab)
  expect file.body.contains("translate(-98.8 0)") and file.body.contains("glint")
}

test "doing nothing on Wednesday leaves two glints, at just 90%" with test_tabs {
  set_time_limit(120s)
  expect glints(idle_album("Wed")) == ["C4 90% left", "C5 90% right"]
}
