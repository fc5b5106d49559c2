import ./rule_helpers { all_nights, played, teachers_cues }
import ./score { Score }

test "the teacher makes at most five holds, and no hold or gap is under 0.3 seconds" {
  night = each(all_nights)
  cues = teachers_cues(night)
  expect 2 <= cues.size <= 10

  // The wait for the first hold is a gap too, and the win mustn't cut the last hold short.
  for index, cue in cues {
    expect cue - (if index == 0 { 0 } else { cues[index - 1] }) >= 30
  }

  // Show 23 is won before its last hold, which is never made.
  ending = played(night, cues).tick
  last_press = cues[cues.size - if night == :tour(23) { 4 } else { 2 }]
  expect ending - last_press >= 30
  if night == :tour(23) { expect ending < cues[cues.size - 2] }
}

test "the teacher's holds earn three stars, even when they're up to 0.1 seconds early or late" {
  set_time_limit(120s)
  night = each(all_nights)
  for lateness in -10..=10 {
    performance = played(night, teachers_cues(night).map(cue => cue + lateness))
    expect Score.of(performance).stars(night) == 3
  }
}
