// The checks that a night has to pass before it's saved. They share no code with the booking, so
// that one slip can't fool both.
import ./duties { Stint }
import ./night { Bus, Call, Driver, Night }

pub fn changes_only_at_relief_stops(night: Night) -> Bool {
  night.buses.all(bus => bus.calls.all(call => call.relief is none or night.walks.has(call.stop)))
}

pub fn nobody_is_on_two_buses(night: Night) -> Bool {
  every_change_of_bus(night, (earlier, later) => earlier.end < later.start)
}

// Whoever takes over a bus is a spare at that stop, or was last relieved there.
pub fn reliefs_are_at_their_stops(night: Night) -> Bool {
  duties.by_driver(night).all((_, stints) => stints.is_empty() or can_come_first(night, stints[0]))
    and every_change_of_bus(night, (earlier, later) => {
      earlier.relieved_by is not none
        and later.relieves is not none
        and earlier.end_stop == later.start_stop
    })
}

// This is about the takeovers after `now`. A late report can show that an earlier one cut a break
// short, and that has to stay on record.
pub fn reliefs_will_be_rested(night: Night, now: Int) -> Bool {
  every_change_of_bus(night, (earlier, later) => {
    later.start <= now
      or (night.walks.has(earlier.end_stop) and duties.break_counts(night, earlier, later.start))
  })
}

// No takeover is added to the past. One that's been made stands, unless news of when the buses ran
// shows that its bus hasn't come yet, or that its relief wasn't at the stop.
pub fn keeps_the_past(before: Night, after: Night, moment: Moment) -> Bool {
  if not has_same_timetable(before, after) {
    return not has_made_takeover(before, moment) and not has_made_takeover(after, moment)
  }

  now = after.minute_at(moment)
  if every_call(before, after, (was, call) => has_same_past_time(was, call, now)) {
    return every_call(before, after, (was, call) => made_by(call, now) == made_by(was, now))
  }

  all_duties = duties.by_driver(after)
  every_call(before, after, (was, call) => {
    if call.expected > now or call.relief == made_by(was, now) { return true }
    call.relief is none
      and was.relief is some(relief)
      and not (all_duties.get(relief) is some(stints) and is_idle_at(after, relief, stints, call))
  })
}

fn every_change_of_bus(night: Night, rule: fn(Stint, Stint) -> Bool) -> Bool {
  for _, stints in duties.by_driver(night) {
    for index in 1..stints.size {
      if not rule(stints[index - 1], stints[index]) { return false }
    }
  }

  true
}

fn can_come_first(night: Night, stint: Stint) -> Bool {
  stint.relieves is none or night.spares.any(spare => {
    spare.driver == stint.driver and spare.stop == stint.start_stop and spare.from <= stint.start
  })
}

// Whether a driver with these stints is at the call's stop when it's made, and takes no bus then.
fn is_idle_at(night: Night, driver: Driver, stints: [Stint], call: Call) -> Bool {
  latest = stints.last_where(stint => stint.start <= call.expected)
    else return night.spares.any(spare => {
      spare.driver == driver and spare.stop == call.stop and spare.from <= call.expected
    })

  latest.relieved_by is not none and latest.end_stop == call.stop and latest.end < call.expected
}

fn has_same_timetable(before: Night, after: Night) -> Bool {
  before.noon == after.noon
    and before.spares == after.spares
    and before.buses.size == after.buses.size
    and every index, bus in before.buses { has_same_route(bus, after.buses[index]) }
}

fn has_same_route(before: Bus, after: Bus) -> Bool {
  before.name == after.name
    and before.first_driver == after.first_driver
    and before.calls.size == after.calls.size
    and every index, was in before.calls {
      was.stop == after.calls[index].stop and was.due == after.calls[index].due
    }
}

// Compares each call as it was with the same call as it is. The nights have the same timetable.
fn every_call(before: Night, after: Night, rule: fn(Call, Call) -> Bool) -> Bool {
  every number, bus in before.buses {
    every index, was in bus.calls { rule(was, after.buses[number].calls[index]) }
  }
}

fn has_same_past_time(was: Call, call: Call, now: Int) -> Bool {
  call.expected == was.expected or (was.expected > now and call.expected > now)
}

fn has_made_takeover(night: Night, moment: Moment) -> Bool {
  now = night.minute_at(moment)
  night.buses.any(bus => bus.calls.any(call => made_by(call, now) is not none))
}

// The driver who has taken over at this call by `now`.
fn made_by(call: Call, now: Int) -> Driver? {
  if call.expected <= now { call.relief } else { none }
}
