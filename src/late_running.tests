import ./booking
import ./overview
import ./samples { at, takeovers, with_requests }

// Sam takes N1 at 00:00, Ann takes N3 at 00:40, and Cy takes N2 at 01:20.
fn chain(driving_limit: Int = 300) -> Night {
  with_requests([("ann", "23:45"), ("bo", "23:45"), ("cy", "23:45")], driving_limit)
}

// The night once a bus is reported late at Market.
fn Night.reported(take self, bus: Str, due: Str, minutes_late: Minutes, now: Str) -> Night {
  apply(edit self, Report { bus, stop: "Market", due: ClockTime(at(due)), minutes_late }, at(now))
  booking.rebook(edit self, at(now))
  self
}

test "a driver who is relieved late takes a later bus, and keeps their whole break" {
  night = chain().reported("N1", "00:00", 1, now: "23:50")
  expect takeovers(night) == ["00:01 N1 sam", "01:20 N2 ann", "02:40 N3 bo"]
}

test "a report leaves the takeovers that have been made, and rebooks the rest" {
  night = chain().reported("N3", "00:40", 50, now: "00:10")
  expect takeovers(night) == ["00:00 N1 sam", "01:20 N2 ann", "02:30 N3 bo"]
}

test "a takeover is reopened if its bus turns out not to have come" {
  night = chain().reported("N1", "00:00", 30, now: "00:05")
  expect takeovers(night) == ["00:20 N2 sam", "01:30 N1 bo", "02:40 N3 ann"]
}

test "a driver who is still stuck on one bus can't have taken over another" {
  night = chain().reported("N1", "00:00", 60, now: "00:45")
  expect takeovers(night) == ["01:00 N1 sam", "01:40 N3 ann", "02:20 N2 cy"]
}

test "a break that turns out to have been short doesn't count, and another is booked" {
  night = chain(driving_limit: 200).reported("N1", "00:00", 3, now: "00:45")
  expect takeovers(night) == ["00:03 N1 sam", "00:40 N3 ann", "01:20 N2 cy", "02:40 N3 bo"]
  expect overview.of(night).over_limit.map(over => "{over.driver} {over.driving_minutes}")
    == ["ann 213"]
}

test "reports don't add up, and one of 0 minutes puts the bus back on time" {
  late = chain().reported("N1", "00:00", 10, now: "23:00")
  expect late.reported("N1", "00:00", 10, now: "23:01") == late
  expect late.reported("N1", "00:00", 0, now: "23:01") == chain()
}

test "a bus that catches up still makes its calls in order" {
  night =
    chain().reported("N1", "23:00", 50, now: "22:50").reported("N1", "00:00", 10, now: "23:55")
  expect night.buses[0].calls[..5].map(call => "{ClockTime(call.expected)}")
    == ["22:30", "23:50", "00:10", "00:10", "00:40"]
}

test "a bus that catches up goes on without a relief who can't be there" {
  late = with_requests([("ann", "23:45")]).reported("N1", "00:00", 20, now: "23:30")
  expect takeovers(late.reported("N1", "00:00", 0, now: "23:54")) == ["00:00 N1 sam"]
  expect takeovers(late.reported("N1", "00:00", 0, now: each("23:55", "00:10"))) == ["01:00 N1 sam"]
}

test "a report has to name a call in the timetable" {
  expect chain().reported("N7", "00:00", 5, now: "23:00") fails error.Error { status: 400, .. }
  expect chain().reported("N1", "00:30", 5, now: "23:00") fails error.Error { status: 400, .. }
}
