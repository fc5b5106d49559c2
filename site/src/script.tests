import ./song

test "every verse fits the tune" {
  night = each(nights.week + nights.shows)
  lines = verse(night).lines()
  expect lines.size == song.line_count
  for line in lines { expect song.syllables(line).size == song.notes_per_line }
}
