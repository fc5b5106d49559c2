import test_tabs { css }
import ./page_helpers { idle_album }
import ./sight { Coverage, Eclipse }

fn seen(eclipse: Eclipse, coverage: Coverage) -> Sight {
  Sight { eclipse, coverage, moon_offset: 0, moon_radius: 1000 }
}

test "a remark suits its picture, on both sides of each limit" {
  expect remark(0, seen(:total, 1000)) == "Worth leaving work early for."
  expect remark(0, seen(:ring, 950)) == "I left work early for a doughnut."
  expect remark(0, seen(:partial, 900)) == "So close. I'll crop it."
  for coverage in [899, 500] {
    expect remark(0, seen(:partial, coverage)) == "That's worth a half day, at least."
  }

  expect remark(0, seen(:partial, 499)) == "More of a nibble, really."
  expect remark(0, seen(:missed, 0)) == "Was there meant to be an eclipse?"
}

// A saved picture has one line for its remark, which can't wrap.
test "every remark is short enough for its frame" {
  tables = [on_a_total, on_a_ring, on_a_near_miss, on_a_big_bite, on_a_nibble, on_a_miss]
  for words_of in tables {
    for parent in Parent.all { expect words_of(parent).size <= 43 }
  }
}

test "all 24 remarks differ after doing nothing on Friday" with test_tabs {
  set_time_limit(120s)
  tab = idle_album("Fri")
  said = tab.texts(css("q"))
  expect Set.of(said).size == 24
  expect said[1] == "Ivy is the third star from the left."
  expect said[9] == "Now I fancy a party ring."

  tab.click("Enlarge the picture from seat B2")
  expect tab.texts(css(".keepsake p"))[0] == "“Now I fancy a party ring.”"
}
