test "times keep their order across midnight" {
  minutes = ["12:00", "23:59", "00:00", "11:59"].filter_map(text => ClockTime.read(text)?.minute)
  expect minutes == [0, 719, 720, 1439]
}

test "every time reads back as it's written" {
  for minute in 0..1440 {
    expect ClockTime.read("{ClockTime(minute)}")?.minute == minute
  }
}

test "anything but HH:MM is refused" {
  expect ClockTime.read(each("", "1:30", "24:00", "01:60", "01:30:15", "-1:30")) is none
}

expect "{ClockTime(1445)}" == "12:05"

expect noon(time.Date { year: 2027, month: 3, day: 1 }, 60) == time.parse("2027-03-01T11:00:00Z")

test "a minute lasts until the next one begins, even before noon" {
  start = Moment.epoch()
  expect [-1s, 0s, 59s, 60s].map(passed => minute_at(start + passed, start)) == [-1, 0, 0, 1]
}
