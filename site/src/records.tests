fn kept(scores: [(Size, Size)]) -> Score? {
  var records = Records {}
  for (missed, ticks) in scores { records.keep_better(:opening, Score { missed, ticks }) }
  expect records.best_on(:rehearsal) is none
  records.best_on(:opening)
}

test "the record is the fewest parents missed, and then the shortest time" {
  expect kept([]) is none
  expect kept([(5, 3360), (2, 3360), (3, 3360)]) == Score { missed: 2, ticks: 3360 }
  expect kept([(0, 2000), (0, 1500), (1, 3360), (0, 1600)]) == Score { missed: 0, ticks: 1500 }
}
