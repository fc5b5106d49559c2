import test_tabs { css, open_tab, wait }
import ./page_helpers { open_game, open_night, pick_night, play }

with test_tabs

test "the sun starts in the middle of the stage, with the moon in front of it" {
  tab = open_tab("/")
  expect tab.attribute(css(".sun"), "transform") == "translate(550.0 150.0) scale(0.6080)"
  expect tab.attribute(css(".moon"), "transform") == "translate(550.0 367.6) scale(0.4454)"
}

// A millimeter is drawn as 0.08 on the sun's track, and as 0.0928 where the moon starts.
test "the costumes in the hall are as wide as the rules have them, on every night" {
  set_time_limit(120s)
  tab = open_game()
  for (day, moon_radius) in [("Mon", 480), ("Tue", 460), ("Wed", 438), ("Thu", 455), ("Fri", 440)] {
    pick_night(tab, day)
    pixel = 1100.0 / tab.bounding_box(css(".hall svg[role=img]")).width
    for (disc, width) in [
      (".sun-disc", 1520.0 * 0.08),
      (".moon-disc", F64(moon_radius * 2) * 0.0928),
    ] {
      expect (tab.bounding_box(css(".hall {disc}")).width * pixel - width).abs() < 0.02
    }
  }
}

test "each parent's phone shows the moon where it is from their own seat" {
  tab = open_tab("/")
  expect tab.count(css(".sitter")) == 6 and tab.count(css(".phone")) == 6

  // From A5, at (800, 6300), the moon is 1900 away and the sun 6300. On the sun's plane, the moon
  // is 800 * 4400 / 1900 = 1853 to the left, with a radius of 1592, against the sun's 760.
  expect tab.attribute(css("[data-chair=A5] .moon-seen"), "cx") == "-2437"
  expect tab.attribute(css("[data-chair=A5] .moon-seen"), "r") == "2094"

  // From C4, at (-800, 8700), it's 819 to the right, with a radius of 971.
  expect tab.attribute(css("[data-chair=C4] .moon-seen"), "cx") == "1077"
  expect tab.attribute(css("[data-chair=C4] .moon-seen"), "r") == "1277"
}

test "the shadow starts down the aisle, and the phones that it would sweep over are ringed" {
  tab = open_tab("/")

  // Its tip is at y = 4400 * 760 / (760 - 480), which is 11,943.
  expect tab.attribute(css(".umbra"), "points") == "505.5,367.6 594.5,367.6 550.0,963.9"

  // In row C, its middle gets 1857 from the aisle and it's 413 wide, so it just covers C6 at 2000.
  expect tab.count(css(".in-reach")) == 3
  for chair in ["A5", "C4", "C6"] { expect tab.count(css(".in-reach[data-chair={chair}]")) == 1 }
}

test "the sweep's corners are the shadow's tip at each end of the sun's run" {
  tab = open_tab("/")

  // The tip goes 1900 * 480 / 280 = 3257 to each side, where a millimeter is drawn as 0.1279.
  expect tab.attribute(css(".sweep"), "points") == "505.5,367.6 594.5,367.6 966.5,963.9 133.5,963.9"
}

test "a phone with an eclipse keeps it and loses its ring, while the others stay live" {
  tab = open_game()
  play(tab, [0s])
  wait(8s)
  expect tab.count(css(".phone.done")) == 3 and tab.count(css(".in-reach")) == 0

  // The sun is back in the middle, so B3's moon is 2839 from it, which is 3735 in its thousandths.
  // Its best was 1235. The sun moves by 100 of those in a frame.
  moon_x = tab.attribute(css("[data-chair=B3] .moon-seen"), "cx")?.to_int() else 0
  expect 3535 <= moon_x <= 3935
  kept_x = tab.attribute(css("[data-chair=A5] .moon-seen"), "cx")?.to_int() else 9999
  expect kept_x.abs() < 20
}

// On Wednesday, a moon that stops at 30 seconds needs the sun to run further than it has time to.
test "near the end of the song, a phone is ringed just if holding gets it an eclipse" {
  set_time_limit(120s)
  (stop, eclipses) = each((30s, 0), (31.3s, 1))
  tab = open_night("Wed", frame_rate: 10)
  play(tab, [stop])
  rings = tab.count(css("[data-chair=C5].in-reach"))
  wait(34s - stop)
  expect tab.is_visible("The song is over")
  expect tab.count(css("[data-chair=C5].done")) == eclipses
  expect rings == eclipses
  expect tab.count(css(".in-reach")) == 0
}
