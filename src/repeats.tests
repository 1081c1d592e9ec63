// Tells random nights what they already know, in each way that a route can. Their plans had little
// searching, so another search would often change them.
import random { Rng }
import ./booking
import ./clock { ClockTime }
import ./late_running { Report }
import ./night { Call, Driver, Night }
import ./planning
import ./random_nights { Kind, after_each_step, drivers_on, effort, random_night }
import ./ranking { score }
import ./requests
import ./samples { at, date, load, planned, takeovers, tight_chain_json }
import ./spares { Terms }
import ./state { State }

type Repeat = load | request | report | terms

// The night as a route would pass it to `State.book`, or none if this can't be sent for nothing.
fn Repeat.sent_to(self, stored: Night, moment: Moment, edit rng: Rng) -> Night? {
  var night = copy stored
  match self {
    :load => {
      if stored.has_begun(moment) { return none }
      night.requests.clear()
      for edit bus in night.buses {
        bus.calls =
          bus.calls.map(call => Call { stop: call.stop, due: call.due, expected: call.due })
      }

      requests.carry_over(stored, edit night)
      planning.carry_over(stored, edit night, moment)
    }
    :request => {
      driver = try rng.choice(drivers_on(stored))
      times = stored.requests.get(driver) else []
      requests.replace_times(edit night, driver, times.reversed() + times)
    }
    :report => {
      bus = try rng.choice(stored.buses)
      call = try rng.choice(bus.calls)
      minutes_late = call.expected - call.due
      report = Report { bus: bus.name, stop: call.stop, due: ClockTime(call.due), minutes_late }
      late_running.apply(edit night, report, stored.minute_at(moment))
    }
    :terms => {
      spare = try rng.choice(stored.spares)
      shift_ends = stored.shift_ends.get(spare.driver).map(end => ClockTime(end))
      terms = Terms { stop: spare.stop, from: ClockTime(spare.from), shift_ends }
      spares.put(edit night, spare.driver, terms, stored.minute_at(moment))
    }
  }

  // A load drops late reports, and a report may move the bus's other calls.
  if times_in(night) == times_in(stored) { night } else { none }
}

fn times_in(night: Night) -> List<Int> {
  night.buses.flat_map(bus => bus.calls.map(call => Int(call.expected)))
}

fn reliefs_in(night: Night) -> List<Driver?> {
  night.buses.flat_map(bus => bus.calls.map(call => call.relief))
}

fn saved_over(stored: Night, sent: Night, moment: Moment) -> Night {
  var state = State {}
  state.nights.put(date, stored)
  state.book(date, sent, moment)
  state.night_of(date)
}

// The plan stays, unless ordinary booking has become better since it was chosen.
fn check_repeats(stored: Night, now: Int, edit rng: Rng) {
  moment = stored.noon + 1m * now
  var ordinary = copy stored
  booking.rebook(edit ordinary, now)
  is_beaten = stored.plans_ahead and score(ordinary, stored, moment) < score(stored, stored, moment)
  expected = reliefs_in(if is_beaten { ordinary } else { stored })

  for repeat in Repeat.all {
    sent = repeat.sent_to(stored, moment, edit rng) else continue
    expect reliefs_in(saved_over(stored, sent, moment)) == expected
  }
}

test "what changes nothing leaves the plan, in the minute before the night begins" (seed: u64) {
  var rng = random.new(seed)
  for _ in 0..10 {
    for kind in Kind.all {
      var night = random_night(edit rng, kind)
      planning.rebook(edit night, night.noon - 5m, effort)
      begins = night.buses.map(bus => bus.calls[0].due).min() else panic("a night has a bus")
      check_repeats(night, begins - 1, edit rng)
    }
  }
}

test "what changes nothing leaves the plan, at once or later in the night" (seed: u64) {
  var rng = random.new(seed)
  after_each_step(seed, (_, night, now) => {
    // The route sorts a driver's times, which a random night doesn't.
    var stored = copy night
    for driver, times in night.requests { requests.replace_times(edit stored, driver, times) }

    wait = rng.below(2) * rng.below(40)
    check_repeats(stored, now + wait, edit rng)
  })
}

test "once few calls are left, a plan gives way to ordinary booking but isn't searched again" {
  // This stands for the end of a large night, whose search missed the best plan.
  var stored = load(planned(tight_chain_json()))
  stored.buses[0].calls[2].relief = each("sam", none)
  expect takeovers(saved_over(stored, stored, stored.noon + 1m * at("23:00"))) == ["02:00 N1 sam"]
}
