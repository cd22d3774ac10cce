test "bare ground thaws on June 1, and every 4 cm of snow costs a day" {
  expect date(thaw_day(0)) == "June 1"
  expect date(thaw_day(1)) == "June 2"
  expect date(thaw_day(4)) == "June 2"
  expect date(thaw_day(5)) == "June 3"
  expect date(thaw_day(deepest_snow)) == "July 6"
}

test "the months turn over on the right days" {
  expect date(29) == "June 30" and date(30) == "July 1"
  expect date(60) == "July 31" and date(61) == "August 1"
  expect date(frost_day) == "August 10"
}

test "a day lasts one second" {
  expect day_of(ticks_per_second - 1) == 0 and day_of(ticks_per_second) == 1
  expect F64(ticks_per_second) * tick_seconds == 1.0
}

test "bare ground gives all 30 days of June, and 117 cm of snow gives none" {
  expect [0, 55, 116, 117, 140].map(depth => days_of_june(thaw_day(depth))) == [30, 16, 1, 0, 0]
}
