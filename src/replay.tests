// Tries random nights, requests, reports and changes of spares. After each step a plain model acts
// the night out, minute by minute. It reads only the stored calls, and uses none of the program's
// sums.
import ./audit
import ./booking
import ./cards { Overtime }
import ./clock { ClockTime }
import ./night { Call, Night }
import ./overview
import ./random_nights { after_each_step, drivers_on, take_steps }
import ./ranking { Score }
import ./requests { Outcome }

// Someone at a stop. A spare needs no break before their first bus.
data OffBus { stop: Text, since: Int, is_spare: Bool = false }

// `is_eating` means that the break which answers the request may yet be cut short.
data Asked { outcome: Outcome, is_eating: Bool = false }

type Model {
  night: Night,
  now: Int,
  at_wheel: List<Text>,
  on_duty_since: List<Int>,
  off_bus: Map<Text, OffBus>,
  driven: Map<Text, Int> = Map(),
  asked: List<Asked> = [],
  minutes_over: Map<Text, Int> = Map(),
  left_wheel_at: Map<Text, Int> = Map(),
  reliefs: List<(Text, Int)> = [],
}

// Fails the test if a takeover breaks a rule. Returns the model as the night leaves it.
fn act_out(night: Night, now: Int) -> Model {
  var model = Model {
    night,
    now,
    at_wheel: night.buses.map(bus => bus.first_driver),
    on_duty_since: night.buses.map(bus => bus.calls[0].due),
    off_bus: Map(),
  }

  for driver, times in night.requests {
    for time in times {
      outcome = Outcome { driver, asked_for: ClockTime(time), status: :not_driving }
      model.asked.push(Asked { outcome })
    }
  }

  for spare in night.spares {
    model.off_bus[spare.driver] = OffBus { stop: spare.stop, since: spare.from, is_spare: true }
  }

  for minute in 0..200 {
    for number, bus in night.buses {
      is_in_service = bus.calls[0].expected <= minute < bus.calls[bus.calls.size - 1].expected
      for index, call in bus.calls {
        if call.expected == minute {
          model.arrive(number, call, bus.calls[index + 1..], is_in_service)
        }
      }

      if is_in_service { model.drive(number, minute) }
      if minute == bus.calls[bus.calls.size - 1].expected {
        model.left_wheel_at[model.at_wheel[number]] = minute
      }
    }
  }

  model
}

fn Model.arrive(edit self, bus: Int, call: Call, later_calls: [Call], goes_on: Bool) {
  driver = copy @at_wheel[bus]
  if goes_on or call.relief is not none {
    @open_requests(driver, @on_duty_since[bus], call.expected)
  }

  needs_break = goes_on and @needs_break(driver, call, later_calls)
  is_ordinary = not @night.plans_ahead
  relief = call.relief else {
    // In ordinary booking, a driver who needs a break never passes someone who could take over.
    if is_ordinary
        and needs_break
        and @night.walks.get(call.stop) is some(walk)
        and call.expected > @now + walk {
      expect not @off_bus.any((name, off) => {
        off.stop == call.stop
          and @is_rested(off, call.expected)
          and @is_on_shift(name, call.expected)
      })
    }

    return
  }

  // Nobody is booked to take a bus that has no driving left, and only a plan may relieve a
  // driver who needs no break.
  if call.expected > @now {
    expect if is_ordinary { needs_break } else { goes_on }
    expect @is_on_shift(relief, call.expected)
  }

  expect @night.walks.has(call.stop)
  off = @off_bus.swap_remove(relief) else panic("the relief is on a bus")
  expect off.stop == call.stop and off.since <= call.expected
  @begin_break(driver, call.expected)

  is_rested = @is_rested(off, call.expected)
  @end_break(relief, counts: is_rested)
  if is_rested {
    @driven[relief] = 0
  } else {
    expect call.expected <= @now
    @open_requests(relief, off.since, call.expected - 1)
  }

  @off_bus[driver] = OffBus { stop: call.stop, since: call.expected }
  @left_wheel_at[driver] = call.expected
  @reliefs.push((driver, call.expected))
  @at_wheel[bus] = relief
  @on_duty_since[bus] = call.expected
}

// They've done some driving, and have asked or would pass the limit before they next meet a relief.
fn Model.needs_break(self, driver: Text, call: Call, later_calls: [Call]) -> Bool {
  driven = @driven.get(driver) else 0
  next_chance = later_calls.first_where(later => {
    @night.spares.any(spare => {
      spare.stop == later.stop
        and spare.from <= later.expected
        and @is_on_shift(spare.driver, later.expected)
    })
  }) else later_calls[later_calls.size - 1]

  has_asked = @outcomes_of(driver).any(outcome => outcome.status is :unbooked)
  driven > 0 and (has_asked or driven + next_chance.expected - call.expected > @night.driving_limit)
}

// The driver is owed a break for any time that they asked for in these minutes.
fn Model.open_requests(edit self, driver: Text, first: Int, last: Int) {
  for edit asked in @asked {
    edit outcome = asked.outcome
    if outcome.driver == driver
        and outcome.status is :not_driving
        and first <= outcome.asked_for.minute <= last {
      outcome.status = :unbooked
    }
  }
}

fn Model.begin_break(edit self, driver: Text, minute: Int) {
  for edit asked in @asked {
    if asked.outcome.driver != driver or asked.outcome.status is not :unbooked { continue }
    asked.outcome = Outcome { ..asked.outcome, status: :booked, break_at: ClockTime(minute) }
    asked.is_eating = true
  }
}

fn Model.end_break(edit self, driver: Text, counts: Bool) {
  for edit asked in @asked {
    if asked.outcome.driver != driver or not asked.is_eating { continue }
    if not counts {
      asked.outcome = Outcome { ..asked.outcome, status: :unbooked, break_at: none }
    }

    asked.is_eating = false
  }
}

fn Model.outcomes_of(self, driver: Text) -> List<Outcome> {
  @asked.map(asked => asked.outcome).filter(outcome => outcome.driver == driver)
}

fn Model.is_rested(self, off: OffBus, minute: Int) -> Bool {
  if off.is_spare { return minute >= off.since }
  (sits_down, gets_up) = (off.since + @night.walks[off.stop], minute - @night.walks[off.stop])
  gets_up - sits_down >= @night.shortest_break
}

fn Model.is_on_shift(self, driver: Text, minute: Int) -> Bool {
  not (@night.shift_ends.get(driver) is some(end) and end <= minute)
}

fn Model.drive(edit self, bus: Int, minute: Int) {
  driver = copy @at_wheel[bus]
  @driven.increment(driver)
  if @driven[driver] > @night.driving_limit { @minutes_over.increment(driver) }
  @open_requests(driver, @on_duty_since[bus], minute)
}

test "every takeover can be acted out, and just those who pass the limit are named" (seed: u64) {
  after_each_step(seed, (_, night, now) => {
    expect night.buses.all(bus => bus.calls.map(call => call.expected).is_sorted())
    var named = Map<Text, Int>()
    for over in overview.of(night).over_limit {
      named.get_or_insert(over.driver, 0) += over.minutes_over
    }

    expect named == act_out(night, now).minutes_over
  })
}

test "just those who drive past their shift ends are named for it" (seed: u64) {
  after_each_step(seed, (_, night, now) => {
    (model, named) = (act_out(night, now), overview.of(night).past_shift)
    for driver in drivers_on(night) {
      var expected = List<Overtime>()
      if night.shift_ends.get(driver) is some(end)
          and model.left_wheel_at.get(driver) is some(left)
          and left > end {
        expected.push(Overtime {
          driver,
          shift_ends: ClockTime(end),
          until: ClockTime(left),
          minutes_over: left - end,
        })
      }

      expect named.filter(over => over.driver == driver) == expected
      expect cards.card_for(night, driver)?.past_shift == expected
    }
  })
}

test "a request for a time on duty gets a break, or else the supervisor is told" (seed: u64) {
  after_each_step(seed, (_, night, now) => {
    (model, unbooked) = (act_out(night, now), overview.of(night).unbooked)
    for driver, _ in night.requests {
      outcomes = model.outcomes_of(driver)
      expect cards.card_for(night, driver)?.requests == outcomes
      expect unbooked.filter(outcome => outcome.driver == driver)
        == outcomes.filter(outcome => outcome.status is :unbooked)
    }
  })
}

test "a night's score adds up what happens when it's acted out" (seed: u64) {
  after_each_step(seed, (_, night, now) => {
    model = act_out(night, now)
    outcomes = model.asked.map(asked => asked.outcome)
    expect ranking.score(night, night, night.noon + 1m * now) == Score {
      minutes_over_limit: model.minutes_over.values().sum(),
      minutes_past_shift: night.shift_ends
        .map((driver, end) => max((model.left_wheel_at.get(driver) else end) - end, 0))
        .sum(),
      unbooked_requests: outcomes.count(outcome => outcome.status is :unbooked),
      late_breaks: outcomes.count(
        outcome => outcome.break_at is some(at) and at.minute - outcome.asked_for.minute > 60
      ),
      unasked_takeovers: model.reliefs.count(((driver, at)) => {
        not model.outcomes_of(driver).any(outcome => outcome.break_at == ClockTime(at))
      }),
      minutes_from_asked: outcomes.sum(outcome => {
        own = model.reliefs.filter(((driver, _)) => driver == outcome.driver)
        own.map(((_, at)) => (at - outcome.asked_for.minute).abs()).min() else 0
      }),
    }
  })
}

test "whatever is booked passes the audit" (seed: u64) {
  after_each_step(seed, (before, night, now) => {
    expect audit.changes_only_at_relief_stops(night) and audit.nobody_is_on_two_buses(night)
    expect audit.reliefs_are_at_their_stops(night) and audit.reliefs_will_be_rested(night, now)
    expect audit.reliefs_will_be_on_shift(night, now)
    expect audit.keeps_the_past(before, night, night.noon + 1m * now)
  })
}

test "rebooking later, with no news, changes nobody's card" (seed: u64) {
  take_steps(seed, :ordinary, (_, _, night, now) => {
    for later in [0, 1, 3, 20] {
      var again = copy night
      booking.rebook(edit again, now + later)
      expect again == night
    }
  })
}

test "no step invents a past takeover, and news of the future undoes none" (seed: u64) {
  after_each_step(seed, (before, night, now) => {
    (old_calls, calls) =
      (before.buses.flat_map(bus => bus.calls), night.buses.flat_map(bus => bus.calls))
    pairs = List.filled_by(calls.size, index => (old_calls[index], calls[index]))
    past = pairs.filter(((was, call)) => was.expected <= now or call.expected <= now)
    expect past.all(
      ((was, call)) => call.expected > now or call.relief is none or call.relief == was.relief
    )
    if past.all(((was, call)) => was.expected == call.expected) {
      expect past.all(((was, call)) => call == Call { ..was, is_sighted: call.is_sighted })
    }
  })
}

test "in each chain, whoever is relieved makes the next takeover, at the same stop" (seed: u64) {
  after_each_step(seed, (_, night, _) => {
    for chain in overview.of(night).chains {
      var next = copy chain.spare, since = -1
      for link in chain.takeovers {
        expect link.driver == next and link.at.minute > since
        expect cards.card_for(night, next) is some(card) and card.entries.any(entry => {
          entry is :drive(drive)
            and (drive.bus, drive.from, drive.from_stop) == (link.bus, link.at, chain.stop)
        })

        (next, since) = (link.relieves, link.at.minute)
      }
    }
  })
}
