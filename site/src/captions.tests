import ./sight { Coverage, Eclipse }

fn verdict_on(eclipse: Eclipse, coverage: Coverage) -> Text {
  verdict(Sight { eclipse, coverage, moon_offset: 0, moon_radius: 1000 })
}

test "a near miss isn't rounded up to 100%, or a nibble down to nothing" {
  expect verdict_on(:total, 1000) == "Total"
  expect verdict_on(:partial, 999) == "99%"
  expect verdict_on(:ring, 875) == "Ring 87%"
  expect verdict_on(:partial, 10) == "1%"
  expect verdict_on(:partial, 9) == "Under 1%"
  expect verdict_on(:missed, 0) == "Missed"
}
