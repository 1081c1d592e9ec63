import ./samples { at, with_reliefs }

// The message that refuses this change, if it's refused.
fn refusal(before: Night, after: Night, now: Str) -> Text {
  refuse_any(before, after, before.noon + 1m * at(now)) catch failure { return message_of(failure) }

  ""
}

// Sam takes N2 at 23:20, Bo takes N1 at 00:00, and Ann takes it back at 01:00.
fn ann_takes_n1_back() -> Night {
  with_reliefs([(1, "23:20", "sam"), (0, "00:00", "bo"), (0, "01:00", "ann")])
}

test "only takeovers whose time has come are counted, and the earliest is given" {
  expect refusal(ann_takes_n1_back(), with_reliefs([]), now: "23:19") == ""
  expect refusal(ann_takes_n1_back(), with_reliefs([]), now: "00:59")
    .contains("2 takeovers. The earliest is at 23:20 on N2, where sam relieves bo.")
}

test "the driver who is relieved may have taken the bus over themselves" {
  after = with_reliefs([(1, "23:20", "sam"), (0, "00:00", "bo")])
  expect refusal(ann_takes_n1_back(), after, now: "01:00")
    .contains("1 takeover. The earliest is at 01:00 on N1, where ann relieves bo.")
}

test "of takeovers in the same minute, the one on the bus that's listed first is given" {
  var tied = with_reliefs([(1, "23:20", "sam"), (0, "23:00", "zed"), (2, "23:40", "una")])
  for edit bus in tied.buses { bus.calls[1].expected = at("23:40") }
  tied.buses[0].name = "N9"
  expect refusal(tied, with_reliefs([]), now: "00:00")
    .contains("3 takeovers. The earliest is at 23:40 on N9, where zed relieves ann.")
}
