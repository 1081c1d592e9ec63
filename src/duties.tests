import ./clock { ClockTime }
import ./samples { with_reliefs }

fn duty(night: Night, driver: Driver) -> List<Text> {
  by_driver(night)[driver]
    .map(stint => "{stint.bus} {ClockTime(stint.start)}-{ClockTime(stint.end)}")
}

fn minutes_over_limit(night: Night, driver: Driver) -> List<Int> {
  over_limit(night, by_driver(night)[driver]).map(spell => spell.minutes)
}

test "with no takeovers, each driver keeps their bus and the spare has none" {
  night = with_reliefs([])
  expect duty(night, "ann") == ["N1 22:30-02:30"]
  expect duty(night, "sam").is_empty()
}

test "a driver's stints are in order of time, whichever bus is listed first" {
  night = with_reliefs([(1, "23:20", "sam"), (0, "00:00", "bo")])
  expect duty(night, "bo") == ["N2 22:50-23:20", "N1 00:00-02:30"]
  expect duty(night, "ann") == ["N1 22:30-00:00"]
  expect duty(night, "sam") == ["N2 23:20-02:50"]
}

test "40 minutes off the bus is a break with 5-minute walks, but not with 6-minute ones" {
  var night = with_reliefs([(0, "00:00", "sam"), (2, "00:40", "ann")], driving_limit: 200)
  expect minutes_over_limit(night, "ann").is_empty()

  night.walks["Market"] = 6
  expect minutes_over_limit(night, "ann") == [90 + 150]
}

test "driving for exactly the limit doesn't pass it" {
  expect minutes_over_limit(with_reliefs([], driving_limit: 240), "ann").is_empty()
  expect minutes_over_limit(with_reliefs([], driving_limit: 239), "ann") == [240]
}
