// The checks that a night has to pass before it's saved. They share no code with the booking, so
// that one slip can't fool both.
import ./duties { Stint }
import ./night { Call, Night }

pub fn changes_only_at_relief_stops(night: Night) -> Bool {
  night.buses.all(bus => bus.calls.all(call => call.relief is none or night.walks.has(call.stop)))
}

pub fn nobody_is_on_two_buses(night: Night) -> Bool {
  every_change_of_bus(night, (earlier, later) => earlier.end < later.start)
}

// Whoever takes over a bus is a spare at that stop, or was last relieved there.
pub fn reliefs_are_at_their_stops(night: Night) -> Bool {
  duties.by_driver(night).all((_, stints) => stints.is_empty() or can_come_first(night, stints[0]))
    and every_change_of_bus(night, (earlier, later) => {
      earlier.relieved_by is not none
        and later.relieves is not none
        and earlier.end_stop == later.start_stop
    })
}

// This is about the takeovers after `now`. A late report can show that an earlier one cut a break
// short, and that has to stay on record.
pub fn reliefs_will_be_rested(night: Night, now: Int) -> Bool {
  every_change_of_bus(night, (earlier, later) => {
    later.start <= now
      or (night.walks.has(earlier.end_stop) and duties.break_counts(night, earlier, later.start))
  })
}

// Only news of when the buses ran can change which takeovers have been made.
pub fn keeps_the_past(before: Night, after: Night, now: Int) -> Bool {
  expected_times(before) != expected_times(after) or made_by(before, now) == made_by(after, now)
}

fn every_change_of_bus(night: Night, rule: fn(Stint, Stint) -> Bool) -> Bool {
  for _, stints in duties.by_driver(night) {
    for index in 1..stints.size {
      if not rule(stints[index - 1], stints[index]) { return false }
    }
  }

  true
}

fn can_come_first(night: Night, stint: Stint) -> Bool {
  stint.relieves is none or night.spares.any(spare => {
    spare.driver == stint.driver and spare.stop == stint.start_stop and spare.from <= stint.start
  })
}

fn expected_times(night: Night) -> List<List<Moment>> {
  night.buses.map(bus => bus.calls.map(call => night.noon + 1m * call.expected))
}

fn made_by(night: Night, now: Int) -> List<List<Call>> {
  night.buses.map(bus => bus.calls.filter(call => call.relief is not none and call.expected <= now))
}
