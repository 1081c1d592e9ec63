// These tests break each rule in `State.rules` on purpose. The routes never do, so nothing else
// would notice if a rule were weakened or removed.
import ./samples { at, date, with_reliefs }

// The rule that's broken by saving `saved` in place of `previous`.
fn broken_rule(
  saved: Night,
  previous: Night? = with_reliefs([]),
  now: Str = "21:00",
  role: Int = supervisor_role,
) -> Text? {
  var before = State {}, after = State {}
  if previous is some(night) { before.nights.put(date, night) }
  after.nights.put(date, saved)
  var tx = saved_state.fake_tx("someone", saved.noon + 1m * at(now), role)
  saved_state.run_rules(before, after, edit tx)
  tx.broken_rule.map(rule => "{rule.text()}")
}

fn chain() -> Night { with_reliefs([(0, "00:00", "sam"), (2, "00:40", "ann")]) }

test "a sound chain is saved, but not by a stranger" {
  expect broken_rule(chain()) is none
  expect broken_rule(chain(), role: 0) == "a driver changes only their own requests"
}

test "drivers change only at relief stops" {
  night = with_reliefs([(0, "23:30", "sam"), (2, "00:10", "ann")])
  expect broken_rule(night) == "drivers change only at relief stops"
}

test "nobody is on two buses at once" {
  night = with_reliefs([(0, "00:00", "sam"), (1, "00:20", each("sam", "bo", "cy"))])
  expect broken_rule(night) == "nobody is on two buses at once"
}

test "a relief can't be a stranger, gone home, not yet on duty or at another stop" {
  stranger = with_reliefs([(0, "00:00", "zed")])
  gone_home = with_reliefs([(2, "02:40", "ann")])
  var not_on_duty = chain()
  not_on_duty.spares[0].from = at("00:01")
  var spare_elsewhere = with_reliefs([(0, "23:30", "sam")])
  spare_elsewhere.walks["Zoo"] = 0
  var rested_elsewhere = with_reliefs([(0, "00:00", "sam"), (2, "01:10", "ann")])
  rested_elsewhere.walks["Zoo"] = 0

  for night in [stranger, gone_home, not_on_duty, spare_elsewhere, rested_elsewhere] {
    expect broken_rule(night) == "each relief is at the stop"
  }
}

test "a short break can be on record, but can't be booked" {
  night = with_reliefs([(0, "00:00", "sam"), (1, "00:20", "ann")])
  expect broken_rule(night, previous: none, now: "00:19") == "each relief will have had a break"
  expect broken_rule(night, previous: none, now: "00:20") is none
}

test "a takeover can't be added to the past, or taken from it" {
  expect broken_rule(chain(), now: "00:00") == "past takeovers stand"
  expect broken_rule(with_reliefs([]), previous: chain(), now: "00:00") == "past takeovers stand"
  expect broken_rule(with_reliefs([]), previous: chain(), now: "23:59") is none
}
