fn kept(scores: [(Size, Size)]) -> Score? {
  var records = Records {}
  for (missed, ticks) in scores { records.keep_better(:opening, Score { missed, ticks }) }
  expect records.best_on(:rehearsal) is none
  records.best_on(:opening)
}

test "the record is the fewest parents missed, and then the shortest time" {
  expect kept([]) is none
  expect kept([(5, 3360), (2, 3360), (3, 3360)]) == Score { missed: 2, ticks: 3360 }
  expect kept([(0, 2000), (0, 1500), (1, 3360), (0, 1600)]) == Score { missed: 0, ticks: 1500 }
}

fn having_won(won: [Night]) -> Records {
  var records = Records {}
  for night in won { records.keep_better(night, Score { missed: 0, ticks: 1000 }) }
  records
}

test "the page opens on the week until it's won, and then on the tour" {
  expect having_won(nights.week[..4] + nights.shows).first_unwon() == :closing
  expect having_won(nights.week).first_unwon() == :tour(1)
  expect having_won(nights.week + nights.shows).first_unwon() == :tour(1)
}

test "only shows that were won are counted" {
  var records = having_won(nights.week)
  records.keep_better(:tour(1), Score { missed: 1, ticks: 1000 })
  expect records.shows_won() == 0
  expect having_won(nights.shows).shows_won() == show_count
}

test "the tour opens at the lowest unwon show" {
  expect having_won([:tour(2), :tour(100)]).first_unwon_show() == 1
  expect having_won(nights.week + [:tour(1), :tour(2), :tour(4)]).first_unwon() == :tour(3)
  expect having_won(nights.shows[..99]).first_unwon_show() == 100
}
