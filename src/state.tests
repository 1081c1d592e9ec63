// These tests break each rule in `State.rules` on purpose. The routes never do, so nothing else
// would notice if a rule were weakened or removed.
import ./night { Spare }
import ./samples { ann_takes_n3, at, date, with_reliefs }

// The rule that's broken by saving `saved` in place of `previous`.
fn broken_rule(
  saved: Night,
  previous: Night? = with_reliefs([]),
  now: Str = "21:00",
  role: Int = supervisor_role,
) -> Text? {
  var before = State {}, after = State {}
  if previous is some(night) { before.nights.put(date, night) }
  after.nights.put(date, saved)
  var tx = saved_state.fake_tx("someone", saved.noon + 1m * at(now), role)
  saved_state.run_rules(before, after, edit tx)
  tx.broken_rule.map(rule => "{rule.text()}")
}

test "a sound chain is saved, but not by a stranger" {
  expect broken_rule(ann_takes_n3()) is none
  expect broken_rule(ann_takes_n3(), role: 0) == "a driver changes only their own requests"
}

test "drivers change only at relief stops" {
  night = with_reliefs([(0, "23:30", "sam"), (2, "00:10", "ann")])
  expect broken_rule(night) == "drivers change only at relief stops"
}

test "nobody is on two buses at once" {
  night = with_reliefs([(0, "00:00", "sam"), (1, "00:20", each("sam", "bo", "cy"))])
  expect broken_rule(night) == "nobody is on two buses at once"
}

test "a relief can't be a stranger, gone home, not yet on duty or at another stop" {
  stranger = with_reliefs([(0, "00:00", "zed")])
  gone_home = with_reliefs([(2, "02:40", "ann")])
  var not_on_duty = ann_takes_n3()
  not_on_duty.spares[0].from = at("00:01")
  var spare_elsewhere = with_reliefs([(0, "23:30", "sam")])
  spare_elsewhere.walks["Zoo"] = 0
  var rested_elsewhere = with_reliefs([(0, "00:00", "sam"), (2, "01:10", "ann")])
  rested_elsewhere.walks["Zoo"] = 0

  for night in [stranger, gone_home, not_on_duty, spare_elsewhere, rested_elsewhere] {
    expect broken_rule(night) == "each relief is at the stop"
  }
}

test "a short break can be on record, but can't be booked" {
  night = with_reliefs([(0, "00:00", "sam"), (1, "00:20", "ann")])
  expect broken_rule(night, previous: none, now: "00:19") == "each relief will have had a break"
  expect broken_rule(night, previous: none, now: "00:20") is none
}

test "a takeover at its relief's shift end can be on record, but can't be booked" {
  var night = ann_takes_n3()
  night.shift_ends["ann"] = at("00:40")
  expect broken_rule(night, previous: none, now: "00:39") == "each relief will be on shift"
  expect broken_rule(night, previous: none, now: "00:40") is none

  night.shift_ends["ann"] = at("00:41")
  expect broken_rule(night) is none
}

test "a takeover can't be added to the past, or taken from it" {
  expect broken_rule(ann_takes_n3(), now: "00:00") == "past takeovers stand"
  expect broken_rule(with_reliefs([]), previous: ann_takes_n3(), now: "00:00")
    == "past takeovers stand"
  expect broken_rule(with_reliefs([]), previous: ann_takes_n3(), now: "23:59") is none
}

// The night with one bus running late from the call that's due at `from`, and nothing rebooked.
fn Night.delayed(take self, bus: Int, from: Str, minutes: Int) -> Night {
  for edit call in @buses[bus].calls {
    if call.due >= at(from) { call.expected = call.due + minutes }
  }

  self
}

fn sam_takes_n1() -> Night { with_reliefs([(0, "00:00", "sam")]) }

test "news of another bus, or of the future, is no reason to change the past" {
  (bus, from) = each((1, "23:20"), (1, "02:20"), (0, "02:00"))
  other_chain = with_reliefs([(0, "00:00", "sam"), (1, "00:20", "ann"), (2, "00:40", "bo")])
  for (previous, saved) in [
    (ann_takes_n3(), sam_takes_n1()),
    (sam_takes_n1(), ann_takes_n3()),
    (ann_takes_n3(), other_chain),
  ] {
    expect broken_rule(saved.delayed(bus, from, 5), previous, "00:45") == "past takeovers stand"
  }

  expect broken_rule(ann_takes_n3().delayed(bus, from, 5), ann_takes_n3(), "00:45") is none
}

test "a past takeover can be dropped only if its relief was still on a bus" {
  // Ann is to take N3 at 00:40. She leaves N1 a minute before that, and then in the same minute.
  expect broken_rule(sam_takes_n1().delayed(0, "00:00", 39), ann_takes_n3(), "00:45")
    == "past takeovers stand"
  expect broken_rule(sam_takes_n1().delayed(0, "00:00", 40), ann_takes_n3(), "00:45") is none
}

test "a spare's past takeover can be dropped only if the bus hasn't come, or came before they did" {
  unbooked = with_reliefs([])
  expect broken_rule(unbooked.delayed(0, "00:00", 5), sam_takes_n1(), "00:05")
    == "past takeovers stand"
  expect broken_rule(unbooked.delayed(0, "00:00", 6), sam_takes_n1(), "00:05") is none

  for (from, is_kept) in [("00:00", true), ("00:01", false)] {
    var late = sam_takes_n1().delayed(0, "00:00", 5), on_time = copy unbooked
    late.spares[0].from = at(from)
    on_time.spares[0].from = at(from)
    expect broken_rule(on_time, late, "00:05")
      == if is_kept { "past takeovers stand" } else { none }
  }
}

test "a booking doesn't become a past takeover because its bus turns out to have gone" {
  late = sam_takes_n1().delayed(0, "00:00", 20)
  expect broken_rule(sam_takes_n1(), late, "00:10") == "past takeovers stand"
  expect broken_rule(with_reliefs([]), late, "00:10") is none
}

test "a past takeover can't be rewritten by changing the timetable or the clock" {
  var other_driver = sam_takes_n1(), other_bus = sam_takes_n1(), other_clock = sam_takes_n1()
  other_driver.buses[0].first_driver = "zed"
  other_bus.buses[0].name = "N9"
  other_clock.noon += 1m
  no_spare = Night { ..with_reliefs([]).delayed(1, "23:20", 5), spares: [] }

  for night in [other_driver, other_bus, other_clock, no_spare] {
    expect broken_rule(night, sam_takes_n1(), "00:45") == "past takeovers stand"
  }
}

test "the spares may change during the night, so long as the past takeovers stand" {
  var night = ann_takes_n3()
  night.spares[0].from = at("00:00")
  night.spares.push(Spare { driver: "tia", stop: "Market", from: at("23:00") })
  expect broken_rule(night, ann_takes_n3(), "00:45") is none
  expect broken_rule(ann_takes_n3(), night, "00:45") is none
}

test "a past takeover can't be dropped by changing its spare, with or without news of a bus" {
  var gone = with_reliefs([]), later = with_reliefs([]), elsewhere = with_reliefs([])
  gone.spares.clear()
  later.spares[0].from = at("00:01")
  elsewhere.walks["Zoo"] = 0
  elsewhere.spares[0].stop = "Zoo"

  minutes_late = each(0, 5)
  for changed in [gone, later, elsewhere] {
    night = changed.delayed(1, "23:20", minutes_late)
    expect broken_rule(night, sam_takes_n1(), "00:00") == "past takeovers stand"
    expect broken_rule(night, sam_takes_n1(), "23:59") is none
  }
}
