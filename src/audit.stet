// The checks that a night has to pass before it's saved. They share no code with the booking, so
// that one slip can't fool both. Their claims say that a soundly booked night always passes.
import ./duties { Stint }
import ./night { Bus, Call, Driver, Night }
import ./past
import ./soundness {
  call_at, drops_only_the_absent, is_waiting, takes_no_other, is_sound, is_well_formed,
  reliefs_are_ready, reliefs_are_on_shift,
}

pub type Fault =
  | away_from_relief_stop
  | on_two_buses
  | relief_absent
  | relief_unrested
  | relief_gone_home
  | past_changed

pub fn first_fault(previous: Night?, night: Night, now: Moment) -> Fault? {
  claim if is_sound(night)
      and reliefs_are_ready(night, night.minute_at(now))
      and reliefs_are_on_shift(night, night.minute_at(now))
      and (if previous is some(was) {
        is_sound(was) and past.changes_only_where_disproved(was, night, now)
      }) {
    result is none
  }

  claim if result is none { reliefs_are_on_shift(night, night.minute_at(now)) }

  if not changes_only_at_relief_stops(night) { return :away_from_relief_stop }
  if not nobody_is_on_two_buses(night) { return :on_two_buses }
  if not reliefs_are_at_their_stops(night) { return :relief_absent }
  if not reliefs_will_be_rested(night, night.minute_at(now)) { return :relief_unrested }
  if not reliefs_will_be_on_shift(night, night.minute_at(now)) { return :relief_gone_home }
  if previous is some(before) and not keeps_the_past(before, night, now) { return :past_changed }
  none
}

pub fn changes_only_at_relief_stops(night: Night) -> Bool {
  claim if is_well_formed(night) { result }

  night.buses.all(bus => bus.calls.all(call => call.relief is none or night.walks.has(call.stop)))
}

pub fn nobody_is_on_two_buses(night: Night) -> Bool {
  claim if is_sound(night) { result }

  every_change_of_bus(night, (earlier, later) => earlier.end < later.start)
}

// Whoever takes over a bus is a spare at that stop, or was last relieved there.
pub fn reliefs_are_at_their_stops(night: Night) -> Bool {
  claim if is_sound(night) { result }

  duties.by_driver(night).all((_, stints) => stints.is_empty() or can_come_first(night, stints[0]))
    and every_change_of_bus(night, (earlier, later) => {
      earlier.relieved_by is not none
        and later.relieves is not none
        and earlier.end_stop == later.start_stop
    })
}

// This is about the takeovers after `now`. A late report can show that an earlier one cut a break
// short, and that has to stay on record.
pub fn reliefs_will_be_rested(night: Night, now: Int) -> Bool {
  claim if is_sound(night) and reliefs_are_ready(night, now) { result }

  every_change_of_bus(night, (earlier, later) => {
    later.start <= now
      or (night.walks.has(earlier.end_stop) and duties.break_counts(night, earlier, later.start))
  })
}

// A late report can also move a takeover that's been made to after its relief's shift end.
pub fn reliefs_will_be_on_shift(night: Night, now: Int) -> Bool {
  claim result == reliefs_are_on_shift(night, now)

  not night.buses.any(bus => bus.calls.any(call => {
    call.expected > now
      and call.relief is some(relief)
      and night.shift_ends.get(relief) is some(end)
      and end <= call.expected
  }))
}

// No takeover is added to the past. One that's been made stands, unless news of when the buses ran
// shows that its bus hasn't come yet, or that its relief wasn't at the stop.
pub fn keeps_the_past(before: Night, after: Night, moment: Moment) -> Bool {
  claim if is_sound(before) and past.changes_only_where_disproved(before, after, moment) { result }

  if not has_same_timetable(before, after) {
    return not before.has_had_takeover(moment) and not after.has_had_takeover(moment)
  }

  now = after.minute_at(moment)
  if has_no_news(before, after, now) {
    proof if is_sound(before) and past.changes_only_where_disproved(before, after, moment) {
      past.stands_without_news(before, after, now, now + 1)
    }

    return every_call(before, after, (was, call) => made_by(call, now) == made_by(was, now))
  }

  // A takeover may go if its relief wasn't there, but not because they've been taken off since.
  keeps_used_spares(before, after, now) and loses_only_the_absent(before, after, now)
}

fn loses_only_the_absent(before: Night, after: Night, now: Int) -> Bool {
  claim if past.shares_timetable(before, after)
      and past.gains_nothing(before, after, now)
      and drops_only_the_absent(before, after, now) {
    result
  }

  all_duties = duties.by_driver(after)
  prove every number in 0..after.buses.size, index in 0..after.buses[number].calls.size, driver: Driver {
    if all_duties.get(driver) is some(stints)
        and is_idle_at(after, driver, stints, after.buses[number].calls[index]) {
      is_waiting(after, driver, number, index, 1)
    }
  } by {
    idle_driver_is_waiting(after, duties.in_order(after), all_duties[driver], driver, number, index)
  }

  every_call(before, after, (was, call) => {
    if call.expected > now or call.relief == made_by(was, now) { return true }
    call.relief is none
      and was.relief is some(relief)
      and not (all_duties.get(relief) is some(stints) and is_idle_at(after, relief, stints, call))
  })
}

fn keeps_used_spares(before: Night, after: Night, now: Int) -> Bool {
  claim result == past.keeps_used_spares(before, after, now)

  before.spares == after.spares or before.buses.all(bus => bus.calls.all(call => {
    relief = made_by(call, now) else return true
    is_spare_for(after, relief, call) or not is_spare_for(before, relief, call)
  }))
}

fn is_spare_for(night: Night, driver: Driver, call: Call) -> Bool {
  night.spares.any(spare => {
    spare.driver == driver and spare.stop == call.stop and spare.from <= call.expected
  })
}

fn every_change_of_bus(night: Night, rule: fn(Stint, Stint) -> Bool) -> Bool {
  for _, stints in duties.by_driver(night) {
    for index in 1..stints.size {
      if not rule(stints[index - 1], stints[index]) { return false }
    }
  }

  true
}

fn can_come_first(night: Night, stint: Stint) -> Bool {
  stint.relieves is none or night.spares.any(spare => {
    spare.driver == stint.driver and spare.stop == stint.start_stop and spare.from <= stint.start
  })
}

// Whether a driver with these stints is at the call's stop when it's made, and takes no bus then.
fn is_idle_at(night: Night, driver: Driver, stints: [Stint], call: Call) -> Bool {
  latest = stints.last_where(stint => stint.start <= call.expected)
    else return is_spare_for(night, driver, call)

  latest.relieved_by is not none and latest.end_stop == call.stop and latest.end < call.expected
}

proof fn idle_driver_is_waiting(
  night: Night,
  all: [Stint],
  stints: [Stint],
  driver: Driver,
  bus: Int,
  index: Int,
) {
  require duties.match_calls(all, night.buses),
    stints == duties.own(all, driver),
    duties.is_by_start(stints)
  require call_at(night, bus, index) is some(call) and is_idle_at(night, driver, stints, call)
  claim is_waiting(night, driver, bus, index, 1)

  if stints.last_where(stint => stint.start <= night.buses[bus].calls[index].expected)
      is some(latest) {
    prove takes_no_other(night, driver, latest.end + 1, bus, index)
  }
}

fn has_same_timetable(before: Night, after: Night) -> Bool {
  claim result == past.shares_timetable(before, after)

  before.noon == after.noon
    and before.buses.size == after.buses.size
    and every index, bus in before.buses { has_same_route(bus, after.buses[index]) }
}

fn has_same_route(before: Bus, after: Bus) -> Bool {
  before.name == after.name
    and before.first_driver == after.first_driver
    and before.calls.size == after.calls.size
    and every index, was in before.calls {
      was.stop == after.calls[index].stop and was.due == after.calls[index].due
    }
}

// Compares each call as it was with the same call as it is. The nights have the same timetable.
fn every_call(before: Night, after: Night, rule: fn(Call, Call) -> Bool) -> Bool {
  every number, bus in before.buses {
    every index, was in bus.calls { rule(was, after.buses[number].calls[index]) }
  }
}

fn has_no_news(before: Night, after: Night, now: Int) -> Bool {
  claim if past.shares_timetable(before, after) { result == past.has_no_news(before, after, now) }

  every_call(before, after, (was, call) => has_same_past_time(was, call, now))
}

fn has_same_past_time(was: Call, call: Call, now: Int) -> Bool {
  call.expected == was.expected or (was.expected > now and call.expected > now)
}

// The driver who has taken over at this call by `now`.
fn made_by(call: Call, now: Int) -> Driver? {
  if call.expected <= now { call.relief } else { none }
}
