import test_tabs { css, wait }
import ./page_helpers { idle_album, open_game, play, save_picture, wait_for_album }
import ./rule_helpers { played }

with test_tabs

test "a snapshot opens at full size, is saved as a picture, and closes again" {
  set_time_limit(120s)
  tab = open_game()
  play(tab, [500ms, 3.5s])
  wait_for_album(tab)
  tab.click("Enlarge the picture from seat B3")
  expect tab.texts(css(".keepsake p"))[0] == "“I'm not crying. It's the hall.”"
  tick = played(:rehearsal, [50, 350]).seats[2].best?.instant.tick else panic("B3 has no picture")
  expect tab.texts(css(".keepsake p"))[1]
    == "Ms Byrne, seat B3 · Total · {time_rounded_up(tick)} into the song"
  expect tab.attribute(css(".keepsake .moon-seen"), "transform")
    == tab.attribute(css(".album li:nth-child(3) .moon-seen"), "transform")

  file = save_picture(tab)
  expect file.name == "eclipse-B3.svg" and file.body.starts_with("<svg")
  expect file.body.contains("http://www.w3.org/2000/svg") and file.body.contains("Ms Byrne")

  tab.press("escape")
  expect tab.count(css(".keepsake, #keepsake")) == 0
    and tab.is_focused("Enlarge the picture from seat B3")
}

// The sun is the same share of a picture, however large it's drawn.
test "an enlarged picture is larger than it is in the album" {
  set_time_limit(120s)
  tab = idle_album("Tour")
  for (width, height) in [(844, 390), (568, 320), (320, 568), (1280, 800)] {
    tab.resize(width, height)
    in_album = tab.bounding_box(css(".album li:nth-child(4) .sun-disc")).width
    tab.click("Enlarge the picture from seat B8")
    wait(1s)
    expect tab.bounding_box(css(".keepsake .sun-disc")).width > in_album
    expect tab.has_text(css(".keepsake"), "Left early")
    tab.click("Close")
  }
}

test "a saved picture has the same size and layout, whatever the window" {
  set_time_limit(120s)
  tab = idle_album("Tour")
  tab.click("Enlarge the picture from seat B8")
  for (width, height) in [(1280, 800), (568, 320)] {
    tab.resize(width, height)
    tab.click("Save this picture")
  }

  [file, other] = tab.downloads() else panic("there should be two downloads")
  expect file.body == other.body and not file.body.contains("hidden")
  for part in [
    `viewBox="0 0 620 720"`,
    `x="30" y="30" width="560" height="560"`,
    `x="310" y="642" font-size="26"`,
    `x="310" y="686" font-size="19"`,
    `x="310" y="711" font-size="17"`,
    "Mr Mensah, seat B8 · 4% · ",
    "Left early",
  ] {
    expect file.body.contains(part)
  }
}
