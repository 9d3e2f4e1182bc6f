const start = Moment.epoch()

test "the last tenth winds down, up to five minutes" {
  half_hour = Session(start, 30)
  expect half_hour.phase(start + 27m - 1ms) == :working
  expect half_hour.phase(start + 27m) == :winding_down
  expect half_hour.phase(start + 30m) == :over
  expect Session(start, 120).winds_down == start + 115m
}

test "the minutes left are rounded up" {
  session = Session(start, 30)
  expect [0s, 59s, 29m + 59s, 30m, 9h].map(gone => session.minutes_left(start + gone))
    == [30, 30, 1, 0, 0]
}

test "extra time is added to the end, or to now if that's later" {
  var session = Session(start, 30)
  session.extend(start + 28m)
  expect session.ends == start + 35m and session.phase(start + 28m) == :working
  session.extend(start + 50m)
  expect session.ends == start + 55m
}
