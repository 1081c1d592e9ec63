import ./night { Night }
import ./samples { ann_takes_n3, at, with_reliefs }

fn score_at(now: Str, plan: Night, standing: Night = with_reliefs([])) -> Score {
  score(plan, standing, plan.noon + 1m * at(now))
}

fn Night.with_ann_asking(take self, times: [Str]) -> Night {
  @requests["ann"] = times.map(at)
  self
}

test "each line outweighs any amount of the next" {
  expect Score { minutes_over_limit: 1 } > Score { minutes_past_shift: 999 }
  expect Score { minutes_past_shift: 1 } > Score { unbooked_requests: 999 }
  expect Score { unbooked_requests: 1 } > Score { late_breaks: 999 }
  expect Score { late_breaks: 1 } > Score { changed_bookings: 999 }
  expect Score { changed_bookings: 1 } > Score { unasked_takeovers: 999 }
  expect Score { unasked_takeovers: 1 } > Score { minutes_from_asked: 999 }
}

test "minutes over the limit and past shift ends are summed over the drivers" {
  var night = with_reliefs([], driving_limit: 230)
  night.shift_ends = Map.of_pairs([("ann", at("02:00")), ("bo", at("02:45")), ("sam", at("23:00"))])
  expect score_at("21:00", night) == Score { minutes_over_limit: 30, minutes_past_shift: 35 }
}

test "a break is late after 60 minutes, and a takeover may answer several requests" {
  expect score_at("21:00", ann_takes_n3().with_ann_asking(["22:59", "23:00"]))
    == Score { late_breaks: 1, unasked_takeovers: 1, minutes_from_asked: 61 + 60 }
}

test "a request is measured from an earlier relief too, but not if there's none" {
  var night = ann_takes_n3().with_ann_asking(["00:10", "01:00"])
  night.requests["bo"] = [at("01:00")]
  expect score_at("21:00", night)
    == Score { unbooked_requests: 2, unasked_takeovers: 2, minutes_from_asked: 10 + 60 }
}

test "bookings that are added, dropped or given to another count once the night has begun" {
  standing = with_reliefs([(1, "23:20", "sam"), (0, "00:00", "bo")])
  expect score_at("22:29", ann_takes_n3(), standing).changed_bookings == 0
  expect score_at("22:30", ann_takes_n3(), standing).changed_bookings == 3
}
