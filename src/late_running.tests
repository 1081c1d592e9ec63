import random
import ./booking
import ./overview
import ./samples { at, takeovers, with_requests }

// Sam takes N1 at 00:00, Ann takes N3 at 00:40, and Cy takes N2 at 01:20.
fn all_three_ask(driving_limit: Int = 300) -> Night {
  with_requests([("ann", "23:45"), ("bo", "23:45"), ("cy", "23:45")], driving_limit)
}

// The night once a bus is reported late at Market.
fn Night.reported(take self, bus: Str, due: Str, minutes_late: Minutes, now: Str) -> Night {
  apply(edit self, Report { bus, stop: "Market", due: ClockTime(at(due)), minutes_late }, at(now))
  booking.rebook(edit self, at(now))
  self
}

test "a driver who is relieved late takes a later bus, and keeps their whole break" {
  night = all_three_ask().reported("N1", "00:00", 1, now: "23:50")
  expect takeovers(night) == ["00:01 N1 sam", "01:20 N2 ann", "02:40 N3 bo"]
}

test "a report leaves the takeovers that have been made, and rebooks the rest" {
  night = all_three_ask().reported("N3", "00:40", 50, now: "00:10")
  expect takeovers(night) == ["00:00 N1 sam", "01:20 N2 ann", "02:30 N3 bo"]
}

test "a takeover is reopened if its bus turns out not to have come" {
  night = all_three_ask().reported("N1", "00:00", 30, now: "00:05")
  expect takeovers(night) == ["00:20 N2 sam", "01:30 N1 bo", "02:40 N3 ann"]
}

test "a driver who is still stuck on one bus can't have taken over another" {
  night = all_three_ask().reported("N1", "00:00", 60, now: "00:45")
  expect takeovers(night) == ["01:00 N1 sam", "01:40 N3 ann", "02:20 N2 cy"]
}

test "a break that turns out to have been short doesn't count, and another is booked" {
  night = all_three_ask(driving_limit: 200).reported("N1", "00:00", 3, now: "00:45")
  expect takeovers(night) == ["00:03 N1 sam", "00:40 N3 ann", "01:20 N2 cy", "02:40 N3 bo"]
  expect overview.of(night).over_limit.map(over => "{over.driver} {over.driving_minutes}")
    == ["ann 213"]
}

test "reports don't add up, and one of 0 minutes puts the bus back on time" {
  late = all_three_ask().reported("N1", "00:00", 10, now: "23:00")
  expect late.reported("N1", "00:00", 10, now: "23:01") == late
  expect late.reported("N1", "00:00", 0, now: "23:01") == all_three_ask()
}

test "a bus that catches up still makes its calls in order" {
  night = all_three_ask()
    .reported("N1", "23:00", 50, now: "22:50")
    .reported("N1", "00:00", 10, now: "23:55")
  expect night.buses[0].calls[..5].map(call => "{ClockTime(call.expected)}")
    == ["22:30", "23:50", "00:10", "00:10", "00:40"]
}

test "a bus that catches up goes on without a relief who can't be there" {
  late = with_requests([("ann", "23:45")]).reported("N1", "00:00", 20, now: "23:30")
  expect takeovers(late.reported("N1", "00:00", 0, now: "23:54")) == ["00:00 N1 sam"]
  expect takeovers(late.reported("N1", "00:00", 0, now: each("23:55", "00:10"))) == ["01:00 N1 sam"]
}

test "a report has to name a call in the timetable" {
  expect all_three_ask().reported("N7", "00:00", 5, now: "23:00") fails error.Error {
    status: 400,
    ..,
  }

  expect all_three_ask().reported("N1", "00:30", 5, now: "23:00") fails error.Error {
    status: 400,
    ..,
  }
}

// A report as it was sent: the position of its call, and how late the bus is there.
data Sent { call: Size, minutes_late: Minutes, now: Int }

// Sends random reports about N1, some of them stale and some ahead of time, and calls `check` with
// each one and the bus's calls after it. Everything is in tens of minutes, so there are many ties.
fn after_each_report(seed: u64, check: fn(Sent, [Call])) {
  var rng = random.new(seed), night = all_three_ask(), now = at("22:30")
  for _ in 0..30 {
    now += 10 * rng.below(4)
    sent = Sent {
      call: rng.below(night.buses[0].calls.size),
      minutes_late: 10 * rng.below(13),
      now,
    }

    call = night.buses[0].calls[sent.call]
    report = Report {
      bus: "N1",
      stop: call.stop,
      due: ClockTime(call.due),
      minutes_late: sent.minutes_late,
    }

    apply(edit night, report, now)
    booking.rebook(edit night, now)
    check(sent, night.buses[0].calls)
  }
}

test "a time at which a bus was seen stands until a report replaces or contradicts it" (seed: u64) {
  var seen = Map<Size, Int>()
  after_each_report(seed, (sent, calls) => {
    reported = calls[sent.call].due + sent.minutes_late
    seen.retain(
      (call, time) => (call < sent.call and time <= reported)
        or (call > sent.call and time >= reported)
    )
    if reported <= sent.now { seen[sent.call] = reported }
    for call, time in seen { expect calls[call].expected == time }
  })
}

test "every call's time matches a plain model of the reports" (seed: u64) {
  due = all_three_ask().buses[0].calls.map(call => Int(call.due))
  var times = copy due, sightings = Set<Size>()
  after_each_report(seed, (sent, calls) => {
    (before, reported) = (copy times, due[sent.call] + sent.minutes_late)
    var stop = sent.call + 1
    while stop < due.size and not (sightings.has(stop) and times[stop] >= reported) { stop += 1 }

    for call in 0..sent.call {
      if times[call] > reported { times[call] = reported }
    }

    for call in sent.call..stop {
      times[call] = due[call] + sent.minutes_late
      if stop < due.size and times[call] > times[stop] { times[call] = times[stop] }
    }

    sightings.retain(call => call != sent.call and times[call] == before[call])
    if reported <= sent.now {
      sightings.add(sent.call)
      is_earliest = sightings.all(call => call >= sent.call)
      if is_earliest and times[0] - due[0] > sent.minutes_late {
        times[0] = due[0] + sent.minutes_late
      }
    }

    expect calls.map(call => Int(call.expected)) == times
  })
}
