import ./rule_helpers { all_nights }
import ./song

test "every verse fits the tune" {
  night = each(all_nights)
  lines = verse(night).lines()
  expect lines.size == song.line_count
  for line in lines { expect song.syllables(line).size == song.notes_per_line }
}
