import test_tabs { css, open_tab }

with test_tabs

test "the sun starts in the middle of the stage, with the moon in front of it" {
  tab = open_tab("/")
  expect tab.attribute(css(".sun"), "transform") == "translate(550.0 150.0) scale(0.6080)"
  expect tab.attribute(css(".moon"), "transform") == "translate(550.0 367.6) scale(0.4454)"
}

test "each parent's phone shows the moon where it is from their own seat" {
  tab = open_tab("/")
  expect tab.count(css(".sitter")) == 6 and tab.count(css(".phone")) == 6

  // From A5, at (800, 6300), the moon is 1900 away and the sun 6300. On the sun's plane, the moon
  // is 800 * 4400 / 1900 = 1853 to the left, with a radius of 1592, against the sun's 760.
  expect tab.attribute(css("[data-chair=A5] .moon-seen"), "cx") == "-2437"
  expect tab.attribute(css("[data-chair=A5] .moon-seen"), "r") == "2094"

  // From C4, at (-800, 8700), it's 819 to the right, with a radius of 971.
  expect tab.attribute(css("[data-chair=C4] .moon-seen"), "cx") == "1077"
  expect tab.attribute(css("[data-chair=C4] .moon-seen"), "r") == "1277"
}

test "the shadow starts down the aisle, and the phones that it would sweep over are ringed" {
  tab = open_tab("/")

  // Its tip is at y = 4400 * 760 / (760 - 480), which is 11,943.
  expect tab.attribute(css(".umbra"), "points") == "505.5,367.6 594.5,367.6 550.0,963.9"

  // In row C, its middle gets 1857 from the aisle and it's 413 wide, so it just covers C6 at 2000.
  expect tab.count(css(".in-reach")) == 3
  for chair in ["A5", "C4", "C6"] { expect tab.count(css(".in-reach[data-chair={chair}]")) == 1 }
}
