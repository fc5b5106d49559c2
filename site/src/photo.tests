// These measure the discs as the browser has laid them out, after every style and transform.
import test_tabs { BoundingBox, BrowserTab, css, wait }
import ./nights { Night }
import ./page_helpers { open_game, open_night, play, save_picture, wait_for_album }
import ./performance { Performance }
import ./rule_helpers { played }
import ./seating { chair_name }

with test_tabs

// Both are in thousandths of the drawn sun's radius, as a Sight's are.
data DrawnMoon { offset: Int, radius: Int }

fn measure(tab: BrowserTab, sun_target: Str, moon_target: Str) -> DrawnMoon {
  (sun, moon) = (tab.bounding_box(css(sun_target)), tab.bounding_box(css(moon_target)))
  right = moon.x + moon.width / 2.0 - (sun.x + sun.width / 2.0)
  down = moon.y + moon.height / 2.0 - (sun.y + sun.height / 2.0)

  // A tilt makes a box wider by the sum of its sine and cosine. Adding the two parts of the offset
  // makes that longer by as much.
  offset = if right < 0.0 { right - down.abs() } else { right + down.abs() }
  DrawnMoon {
    offset: (offset / sun.width * 2000.0).round().to_int_clamped(),
    radius: (moon.width / sun.width * 1000.0).round().to_int_clamped(),
  }
}

fn is_inside(inner: BoundingBox, outer: BoundingBox) -> Bool {
  slack = 0.001
  inner.x >= outer.x - slack
    and inner.y >= outer.y - slack
    and inner.x + inner.width <= outer.x + outer.width + slack
    and inner.y + inner.height <= outer.y + outer.height + slack
}

// Measuring a shape doesn't see these effects. The two filters are allowed, since they only
// recolor.
const recolored = `[filter="grayscale(1)"], [filter="brightness(0.75) sepia(1)"]`
const smudged = ":is([filter]:not({recolored}), [mask], [clip-path], [opacity])"

// `list` has a snapshot for each seat of the performance.
fn expect_true_snapshots(tab: BrowserTab, list: Str, performance: Performance) {
  expect tab.count(css("{list} li")) == performance.seats.size
  expect tab.count(css("{list} :is({smudged}, {smudged} *):is(.sun-disc, .moon-disc)")) == 0
  for i, seat in performance.seats {
    sight = seat.best?.sight else panic("everyone should have a picture by now")
    print = "{list} li:nth-child({i + 1})"
    moon = measure(tab, "{print} .sun-disc", "{print} .moon-disc")
    expect moon == DrawnMoon { offset: sight.moon_offset, radius: sight.moon_radius }

    // The corona is wider than the moon, so it would cover a sliver of sun.
    is_marked_total = tab.texts(css("{print} b")) == ["Total"]
    expect (moon.offset.abs() + 1000 <= moon.radius) == is_marked_total
    expect (tab.count(css("{print} .corona")) == 1) == is_marked_total

    // The sun is all in its disc and all in the frame, and only the moon is in front of it.
    sun = tab.bounding_box(css("{print} .sun-disc"))
    expect is_inside(tab.bounding_box(css("{print} .sun-costume")), sun)
    expect is_inside(sun, tab.bounding_box(css("{print} svg")))
    expect tab.count(css("{print} .sun-costume ~ .moon-seen > .moon-disc")) == 1
    if tab.count(css("{print} .in-the-way > *")) > 0 {
      for box in tab.bounding_boxes(css("{print} .in-the-way > *")) { expect not box.overlaps(sun) }
    }

    is_near_miss = not is_marked_total and sight.coverage >= 900
    expect tab.count(css("{print} .glint")) == if is_near_miss { 1 } else { 0 }
    if is_near_miss { expect_true_glint(tab, print, moon) }
  }
}

// The glint is on the moon's rim, where the sliver is widest. It's behind the sun, and sticks out
// past it by at least a fifth of the sun's radius.
fn expect_true_glint(tab: BrowserTab, print: Str, moon: DrawnMoon) {
  bead = measure(tab, "{print} .sun-disc", "{print} .bead")
  expect bead.offset == moon.offset + if moon.offset < 0 { moon.radius } else { -moon.radius }
  expect bead.offset.abs() + bead.radius >= 1200
  expect tab.count(css("{print} .glint + .sun-costume")) == 1
  expect tab.count(css("{print} :is({smudged}, {smudged} *).bead")) == 0
  expect is_inside(tab.bounding_box(css("{print} .bead")), tab.bounding_box(css("{print} svg")))
}

// Friday has every photographer. On Wednesday, one of these stops gives C6 a moon that's only just
// large enough, and the other leaves A6 the thinnest sliver of sun.
test "a snapshot marked Total shows none of the sun's disc, and any other shows some" {
  set_time_limit(120s)
  (day, night, stop) =
    each(("Fri", Night.closing, 40), ("Wed", Night.matinee, 128), ("Wed", Night.matinee, 219))
  tab = open_night(day)
  play(tab, [10ms * stop])
  wait(3s)
  expect_true_snapshots(tab, ".contact-sheet", played(night, [stop], until: stop + 300))
  expect tab.count(css(".contact-sheet b", text: "Total")) > 0
  if stop == 128 { expect tab.is_visible("C6 Total") }
  if stop == 219 { expect tab.is_visible("A6 Ring 99%") }
}

// Holding makes C3 glint in black and white, and letting go makes A8 glint beside the tree.
test "a glint is drawn truly in the small pictures, whoever takes them" {
  set_time_limit(120s)
  (cue_count, glints) = each((0, 4), (1, 2), (2, 4))
  cues = [0, 160][..cue_count]
  tab = open_night("Fri", frame_rate: 10)
  play(tab, cues.map(cue => 10ms * cue))
  wait(8s - 10ms * (cues.last() else 0))
  expect_true_snapshots(tab, ".contact-sheet", played(:closing, cues, until: 800))
  expect tab.count(css(".glint")) == glints
  if cue_count == 1 { expect tab.count(css("[filter*=grayscale] .glint")) == 1 }
  if cue_count == 2 {
    expect tab.count(css(".contact-sheet li:nth-child(8) .glint")) == 1
  }
}

test "the album's snapshots are drawn as truly" {
  set_time_limit(120s)
  tab = open_game(frame_rate: 10)
  play(tab, [0s])
  wait_for_album(tab)
  expect_true_snapshots(tab, ".album", played(:rehearsal, [0]))
}

test "the sun can't be seen through the moon" {
  tab = open_game()
  expect tab.attribute(css(".example:first-of-type .moon-disc"), "fill") == "#a9b3d6"
  expect tab.count(css(".moon-disc[opacity], .moon-disc[fill-opacity], [opacity] .moon-disc")) == 0
}

test "each phone's discs are the sizes that its seat sees" {
  set_time_limit(120s)
  tab = open_game()
  performance = Performance(:rehearsal)
  for seat in performance.seats {
    phone = "[data-chair={chair_name(seat.chair)}]"
    sight = seat.sight_of(performance.scene())
    expect measure(tab, "{phone} .sun-seen", "{phone} .moon-seen")
      == DrawnMoon { offset: sight.moon_offset, radius: sight.moon_radius }
  }
}

// Her ring is 0.4% of the sun's radius wide, which is far thinner than her phone's blur.
test "Gran's thin ring of sun isn't blurred away" {
  tab = open_night("Tue")
  play(tab, [5.75s])
  wait(3s)
  expect tab.is_visible("C1 Ring 99%") and tab.count(css("[filter*=blur]")) == 1
  expect tab.count(css("[filter*=blur] .sun-disc")) == 0
}

// C8 is the last of Tuesday's twelve parents.
test "an eclipse between two ticks hides the whole sun, in the album, enlarged and saved" {
  set_time_limit(120s)
  tab = open_night("Tue")
  play(tab, [500ms, 3.1s])
  wait_for_album(tab)
  expect tab.has_text(css("#summary"), "All 12 parents saw a total eclipse, in 9.8 s.")
  expect tab.texts(css(".rating .earned")) == ["★★★"]
  expect tab.texts(css(".album li:last-child .verdict")) == ["Total"]
  expect_true_snapshots(tab, ".album", played(:opening, [50, 310]))

  tab.click("Enlarge the picture from seat C8")
  moon = measure(tab, ".keepsake .sun-disc", ".keepsake .moon-disc")
  expect moon.offset == 0 and moon.radius >= 1000
  expect tab.count(css(".keepsake .corona")) == 1 and tab.count(css(".keepsake .glint")) == 0

  file = save_picture(tab)
  expect file.body.contains("translate(0 0) scale({F64(moon.radius) / 1000.0})")
  expect file.body.contains("corona") and not file.body.contains("glint")
}
