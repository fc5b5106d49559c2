import test_tabs { css, open_tab }

with test_tabs

test "the sun starts in the middle of the stage, with the moon in front of it" {
  tab = open_tab("/")
  expect tab.attribute(css(".sun"), "transform") == "translate(550.0 150.0) scale(0.6080)"
  expect tab.attribute(css(".moon"), "transform") == "translate(550.0 367.6) scale(0.4454)"
}
