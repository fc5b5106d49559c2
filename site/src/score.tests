test "stars are for finishing in time, by the fourth line and by the third" {
  // A line of the rehearsal takes 560 ticks.
  times = [1680, 1681, 2240, 2241, 3360]
  expect times.map(ticks => Score { missed: 0, ticks }.stars(:rehearsal)) == [3, 2, 2, 1, 1]
  expect Score { missed: 1, ticks: 3360 }.stars(:rehearsal) == 0
}

expect [5, 1680, 1681].map(in_seconds) == ["0.1 s", "16.8 s", "16.9 s"]
expect [1700, 1709, 1710].map(deadline_in_seconds) == ["17.0 s", "17.0 s", "17.1 s"]
