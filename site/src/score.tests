test "stars are for finishing in time, by the fourth line and by the third" {
  // A line of the rehearsal takes 560 ticks.
  times = [1680, 1681, 2240, 2241, 3360]
  expect times.map(ticks => Score { missed: 0, ticks }.stars(:rehearsal)) == [3, 2, 2, 1, 1]
  expect Score { missed: 1, ticks: 3360 }.stars(:rehearsal) == 0
}
