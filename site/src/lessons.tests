import ./nights { Night }
import ./rule_helpers { all_nights, played, teachers_cues }
import ./score { Score }

test "the teacher makes at most five holds, and no hold or gap is under 0.3 seconds" {
  night = each(all_nights)
  cues = teachers_cues(night)
  expect 2 <= cues.size <= 10

  // The wait for the first hold is a gap too.
  for index, cue in cues {
    expect cue - (if index == 0 { 0 } else { cues[index - 1] }) >= 30
  }

  // Nor does the win cut a hold down to less than that.
  ending = played(night, cues).tick
  expect night.lesson().all(hold => ending < hold.from or ending - hold.from >= 30)
}

fn holds_after_the_win(night: Night) -> Int {
  ending = played(night, teachers_cues(night)).tick
  night.lesson().count(hold => ending < hold.from)
}

// The holds were found before an eclipse between two ticks counted. That rule wins show 23 sooner,
// but a show that has been released can't change, and nor can its teacher's holds.
test "only show 23 is won before the teacher's last hold" {
  set_time_limit(120s)
  expect all_nights.filter(night => holds_after_the_win(night) > 0) == [Night.tour(23)]
  expect holds_after_the_win(:tour(23)) == 1
}

test "the teacher's holds earn three stars, even when they're up to 0.1 seconds early or late" {
  set_time_limit(120s)
  night = each(all_nights)
  for lateness in -10..=10 {
    performance = played(night, teachers_cues(night).map(cue => cue + lateness))
    expect Score.of(performance).stars(night) == 3
  }
}
