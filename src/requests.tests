import ./samples { with_requests }

fn answers(night: Night, driver: Driver) -> List<Text> {
  outcomes(night, driver, duties.by_driver(night)[driver]).map(answer => {
    if answer.break_at is some(time) {
      "{answer.status.name} {time}"
    } else {
      "{answer.status.name}"
    }
  })
}

test "one break answers every request that has come due" {
  night = with_requests([("ann", "23:10"), ("ann", "00:00")])
  expect answers(night, "ann") == ["booked 00:00", "booked 00:00"]
}

test "a request after the bus's last relief stop is unbooked" {
  expect answers(with_requests([("ann", "02:01")]), "ann") == ["unbooked"]
}

test "a request for a time off the buses books nothing" {
  night = with_requests([("ann", "22:29"), ("ann", "02:30"), ("sam", "00:00")])
  expect answers(night, "ann") == ["not_driving", "not_driving"]
  expect answers(night, "sam") == ["not_driving"]
  expect samples.takeovers(night).is_empty()
}
