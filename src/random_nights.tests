// Random nights, with random requests, reports and changes of spares as they go on.
import error
import random { Rng }
import ./clock { ClockTime }
import ./late_running { Report }
import ./night { Bus, Call, Driver, Night, Spare }
import ./planning
import ./spares { Terms }

pub const effort = 400  // This is enough for the search to find some improvements.

const stops: List<Text> = ["Market", "Zoo", "Bridge"]  // Bridge isn't a relief stop.

// A bus makes fewer than `calls` calls between its first and its last, less than `gap` minutes
// apart. A small night has at most 8 calls at relief stops from which a bus goes on.
pub table Kind  | calls: Int | gap: Int {
  ordinary      | 20         | 8
  small_planned | 5          | 25
  large_planned | 20         | 8
}

pub fn random_night(edit rng: Rng, kind: Kind) -> Night {
  var night = Night {
    noon: Moment.epoch(),
    driving_limit: 10 + rng.below(50),
    shortest_break: 1 + rng.below(10),
    walks: Map.of_pairs([("Market", rng.below(4)), ("Zoo", rng.below(4))]),
    buses: List.filled_by(1 + rng.below(5), number => random_bus(edit rng, kind, number)),
    spares: List.filled_by(rng.below(4), number => {
      Spare { driver: "spare{number}", stop: stops[rng.below(2)], from: rng.below(40) }
    }),
    plans_ahead: kind is not :ordinary,
  }

  while kind is :small_planned and night.buses.sum(relief_calls) > 8 { _ = night.buses.pop() }

  // A third of the nights have no shift ends, and a third have one for everybody.
  share = rng.below(3)
  for driver in drivers_on(night) {
    if rng.below(2) < share { night.shift_ends[driver] = 40 + rng.below(50) }
  }

  night
}

fn relief_calls(bus: Bus) -> Int {
  bus.calls[..bus.calls.size - 1].count(call => call.stop != "Bridge")
}

pub fn drivers_on(night: Night) -> List<Driver> {
  night.buses.map(bus => bus.first_driver) + night.spares.map(spare => spare.driver)
}

fn random_bus(edit rng: Rng, kind: Kind, number: Int) -> Bus {
  var due = rng.below(20)
  calls = List.filled_by(2 + rng.below(kind.calls), _ => {
    due += rng.below(kind.gap)
    Call { stop: stops[rng.below(3)], due, expected: due }
  })

  Bus { name: "N{number}", first_driver: "driver{number}", calls }
}

fn make_random_change(edit night: Night, edit rng: Rng, now: Int) {
  if rng.below(2) == 0 {
    drivers = drivers_on(night)
    night.requests[drivers[rng.below(drivers.size)]] =
      List.filled_by(rng.below(4), _ => rng.below(90))
  } else {
    bus = night.buses[rng.below(night.buses.size)]
    call = bus.calls[rng.below(bus.calls.size)]
    report = Report {
      bus: bus.name,
      stop: call.stop,
      due: ClockTime(call.due),
      minutes_late: rng.below(20),
    }

    late_running.apply(edit night, report, now)
  }
}

// New terms for a spare, or none to take them off.
pub data SpareChange { driver: Driver, terms: Terms? }

// There are only three names, so a small night stays small.
pub fn random_spare_change(edit rng: Rng) -> SpareChange {
  (driver, from) = ("spare{rng.below(3)}", rng.below(80))
  if rng.below(3) == 0 { return SpareChange { driver, terms: none } }
  shift_ends = if rng.below(2) == 0 { ClockTime(from + 1 + rng.below(60)) } else { none }
  SpareChange {
    driver,
    terms: Terms { stop: stops[rng.below(2)], from: ClockTime(from), shift_ends },
  }
}

// Returns the status that a route would.
pub fn SpareChange.apply(self, edit night: Night, now: Int) -> Int {
  {
    match @terms {
      some(terms) => spares.put(edit night, @driver, terms, now)
      none => spares.take_off(edit night, @driver, now)
    }
  } catch error.Error(refusal) {
    return refusal.status
  }

  200
}

// Calls `check` with a night of each kind before and after each of a series of steps, and the time.
pub fn after_each_step(seed: u64, check: fn(Night, Night, Int)) {
  for kind in Kind.all {
    take_steps(seed, kind, (before, _, after, now) => check(before, after, now))
  }
}

// Calls `check` with such a night as each step has changed it, before it's rebooked, and the time.
pub fn after_each_change(seed: u64, check: fn(Night, Int)) {
  for kind in Kind.all {
    take_steps(seed, kind, (_, changed, _, now) => check(changed, now))
  }
}

// Calls `check` with the night before each step, once it's changed and once it's rebooked.
pub fn take_steps(seed: u64, kind: Kind, check: fn(Night, Night, Night, Int)) {
  var rng = random.new(seed), night = random_night(edit rng, kind), now = -5
  planning.rebook(edit night, night.noon + 1m * now, effort)
  for step in 0..20 {
    before = copy night
    if step % 4 == 1 {
      expect random_spare_change(edit rng).apply(edit night, now) is 200 | 404 | 409
    } else {
      now += rng.below(12)
      make_random_change(edit night, edit rng, now)
    }

    changed = copy night
    planning.rebook(edit night, night.noon + 1m * now, effort)
    check(before, changed, night, now)
  }
}
