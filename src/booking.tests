import ./samples { at, takeovers, with_reliefs, with_requests }

fn booked(take night: Night, now: Str = "21:00") -> List<Text> {
  rebook(edit night, at(now))
  takeovers(night)
}

test "nobody is relieved who doesn't need it" {
  expect booked(with_reliefs([], driving_limit: 240)).is_empty()
}

test "a driver is relieved at their last chance within the limit, if someone is rested" {
  // Bo's last chance is at 01:20, while Ann is still eating. He's next at Market when Cy is rested.
  expect booked(with_reliefs([], driving_limit: 200))
    == ["01:00 N1 sam", "01:40 N3 ann", "02:20 N2 cy"]
}

test "a relief stop is no chance of a break until it has a spare" {
  var night = with_reliefs([], driving_limit: 200)
  night.walks["Zoo"] = 0
  expect booked(night)[0] == "01:00 N1 sam"

  night.spares.push(Spare { driver: "zoe", stop: "Zoo", from: at("01:31") })
  expect booked(night)[0] == "01:00 N1 sam"

  night.spares[1].from = at("01:30")
  expect booked(night)[0] == "01:30 N1 zoe"
}

test "a longer walk makes a driver miss the bus that they'd have taken" {
  var night = with_reliefs([], driving_limit: 200)
  night.walks["Market"] = 6
  expect booked(night) == ["01:00 N1 sam", "02:20 N2 ann"]
}

test "a new booking leaves time to walk to the stop, and an old one stands meanwhile" {
  expect booked(with_reliefs([], driving_limit: 200), now: "00:54")[0] == "01:00 N1 sam"
  expect booked(with_reliefs([], driving_limit: 200), now: "00:55")[0] == "01:20 N2 sam"

  already_booked = with_reliefs([(0, "01:00", "sam")], driving_limit: 200)
  expect booked(already_booked, now: "00:59")[0] == "01:00 N1 sam"
}

test "a takeover that isn't needed is canceled, unless it's been made" {
  night = with_reliefs([(0, "00:00", "sam")])
  expect booked(night, now: "23:59").is_empty()
  expect booked(night, now: "00:00") == ["00:00 N1 sam"]
}

test "each rested driver takes over the next bus whose driver has asked" {
  night = with_requests([("ann", "23:45"), ("bo", "23:45"), ("cy", "23:45")])
  expect takeovers(night) == ["00:00 N1 sam", "00:40 N3 ann", "01:20 N2 cy"]
}

test "a spare can have a break too, and a driver can have two" {
  night = with_requests([("ann", "23:00"), ("sam", "00:00"), ("ann", "01:30")])
  expect takeovers(night) == ["23:00 N1 sam", "00:00 N1 ann", "02:00 N1 sam"]
}

test "of two rested drivers, the one who has been ready longer goes" {
  var night = with_requests([("ann", "23:00"), ("bo", "00:00"), ("cy", "00:00")])
  night.spares.push(Spare { driver: "zoe", stop: "Market", from: at("22:00") })
  expect booked(night) == ["23:00 N1 zoe", "00:20 N2 sam", "00:40 N3 ann"]
}

test "a spare isn't spent on a bus that leaves service in the same minute" {
  // N1 now ends in the minute of its last call at Market.
  var night = with_requests([("ann", "01:30"), ("bo", "01:30")])
  night.buses[0].calls[8] = Call { stop: "Depot", due: at("02:00"), expected: at("02:00") }
  expect booked(night) == ["02:20 N2 sam"]
}

test "a driver whose shift has ended is passed over, though they've been ready longest" {
  var night = with_requests([("ann", "23:00")])
  night.spares.push(Spare { driver: "zoe", stop: "Market", from: at("22:00") })
  night.shift_ends["zoe"] = at("23:01")
  expect booked(night) == ["23:00 N1 zoe"]

  night.shift_ends["zoe"] = at("23:00")
  expect booked(night) == ["23:00 N1 sam"]
}

test "a booking at its relief's shift end is dropped, unless it's been made" {
  var night = with_reliefs([(0, "01:00", "sam")], driving_limit: 200)
  night.shift_ends["sam"] = at("01:00")
  expect booked(night, now: "00:59").is_empty()
  expect booked(night, now: "01:00")[0] == "01:00 N1 sam"
}

// What's booked when these reliefs are proposed. Each has its bus's position and its call's time.
fn granted(take night: Night, reliefs: [(Size, Str, Str)], now: Str = "21:00") -> List<Text> {
  var proposal = Proposal()
  for (bus, due, driver) in reliefs {
    call = night.buses[bus].calls.find_where(call => call.due == at(due)) else panic("no such call")
    proposal[(bus, call)] = driver
  }

  rebook(edit night, at(now), proposal)
  takeovers(night)
}

test "a proposal may relieve anyone, and nothing else is booked" {
  expect granted(with_requests([("bo", "23:00")]), [(0, "00:00", "sam"), (2, "00:40", "ann")])
    == ["00:00 N1 sam", "00:40 N3 ann"]
}

test "a proposal can't book someone who is eating, driving, elsewhere, unknown or gone home" {
  var night = with_reliefs([])
  night.walks["Zoo"] = 0
  night.shift_ends["ann"] = at("01:20")
  (due, driver) =
    each(("00:20", "ann"), ("01:20", "cy"), ("00:50", "ann"), ("01:20", "zed"), ("01:20", "ann"))
  expect granted(night, [(0, "00:00", "sam"), (1, due, driver)]) == ["00:00 N1 sam"]
}

test "a proposal leaves time to walk to a new booking, and can't change the past" {
  (unbooked, standing) = (with_reliefs([]), with_reliefs([(0, "00:00", "sam")]))
  expect granted(unbooked, [(0, "00:00", "sam")], now: "23:54") == ["00:00 N1 sam"]
  expect granted(unbooked, [(0, "00:00", "sam")], now: each("23:55", "00:00")).is_empty()
  expect granted(standing, [(0, "00:00", "sam")], now: "23:59") == ["00:00 N1 sam"]
  expect granted(standing, [], now: "00:00") == ["00:00 N1 sam"]
}
