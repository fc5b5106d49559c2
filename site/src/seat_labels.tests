import test_tabs { BoundingBox, css }
import ./page_helpers { open_game, pick_night }

with test_tabs

fn middle(box: BoundingBox) -> (F64, F64) { (box.x + box.width / 2.0, box.y + box.height / 2.0) }

// Every chair is taken on Friday, and a ring can be measured even while it doesn't show.
test "the hall's labels can be read, show who is in C6, and cover no phone or ring" {
  set_time_limit(120s)
  tab = open_game()
  tab.resize(each(1280, 390), 800)
  pick_night(tab, "Fri")
  expect tab.texts(css(".row-label text")) == ["A", "B", "C"]
  expect tab.texts(css(".number-label text")) == ["1", "2", "3", "4", "5", "6", "7", "8"]

  hall = tab.bounding_box(css(".hall"))
  phones = tab.bounding_boxes(css(".phone .case"))
  rings = tab.bounding_boxes(css(".halo"))
  expect phones.size == 24 and rings.size == 24
  for label in tab.bounding_boxes(css(".row-label, .number-label")) {
    expect not (phones + rings).any(box => box.overlaps(label))
    expect label.y + label.height <= hall.y + hall.height
  }

  for text in tab.bounding_boxes(css(":is(.row-label, .number-label) text")) {
    expect text.height >= 13.0
  }

  // Each phone is nearer to its own row and number than to any other.
  rows = tab.bounding_boxes(css(".row-label")).map(box => middle(box).1)
  numbers = tab.bounding_boxes(css(".number-label")).map(box => middle(box).0)
  for row, letter in ["A", "B", "C"] {
    for column in 0..8 {
      (x, y) = middle(tab.bounding_box(css("[data-chair={letter}{column + 1}] .case")))
      expect rows.min_by(other => (other - y).abs()) == rows[row]
      expect numbers.min_by(other => (other - x).abs()) == numbers[column]
    }
  }
}
