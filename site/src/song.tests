const verse = """
  Twin-kle, twin-kle, lit-tle sun,
  Back and forth you have to run.
  """

test "a line is sung one syllable to a beat" {
  expect lyric_on(verse, 0) == Lyric { sung: "Twin", unsung: "kle, twinkle, little sun," }
  expect lyric_on(verse, 3) == Lyric { sung: "Twinkle, twinkle, ", unsung: "little sun," }
  expect lyric_on(verse, 7) == Lyric { sung: "Twinkle, twinkle, little sun,", unsung: "" }
  expect lyric_on(verse, 8) == Lyric { sung: "Back ", unsung: "and forth you have to run." }
}

test "the last note of a line is held through its eighth beat" {
  expect note_on(6) == 7 and note_on(7) is none and note_on(8) == 5
}

test "the left hand plays on every other beat" {
  expect bass_on(0) == -12 and bass_on(1) is none and bass_on(12) == -17
}
