// Carries what's known of each visit, as it was played, over to the night that it's written into.
part of booking

proof fn rebooking_is_sound(
  before: Night,
  after: Night,
  order: [Arrival],
  visits: [Visit],
  now: Int,
) {
  require is_well_formed(before), is_rebooking_of(before, after, now), is_written(visits, after)
  require lists_arrivals(order, before), follows(visits, order, before, now)
  require can_be_played(visits, before, now)
  claim reliefs_are_ready(after, now)
  claim reliefs_are_on_shift(after, now)
  claim drops_only_the_absent(before, after, now)

  visits_are_recorded(before, after, order, visits, now)
  prove every index, visit in visits { visit.has_driver_of(after) } by {
    wheel_follows_reliefs(before, after, visits, index, visit.arrival.bus, visit.arrival.call)
  }

  prove every index, visit in visits {
    has_ready_relief(after, visit.arrival.bus, visit.arrival.call, now)
  } by {
    relief_is_ready(before, after, visits, index, now)
  }

  prove every index, visit in visits {
    is_kept_unless_absent(before, after, visit.arrival.bus, visit.arrival.call, now)
  } by {
    dropped_relief_is_absent(before, after, visits, index, now)
  }
}

spec fn is_written(visits: [Visit], night: Night) -> Bool {
  every visit in visits {
    call_at(night, visit.arrival.bus, visit.arrival.call) is some(call)
      and call.relief == visit.relief
      and call.stop == visit.stop
      and call.expected == visit.arrival.at
  }
}

// The visits are calls of the night, once each and in order. They cover all that have a takeover,
// or had one.
spec fn are_recorded(visits: [Visit], before: Night, after: Night) -> Bool {
  is_written(visits, after)
    and (every index, visit in visits {
      every earlier in 0..index { visits[earlier].arrival.is_before(visit.arrival) }
    })
    and every number, bus in after.buses {
      every index, call in bus.calls {
        if call.relief is not none or call_at(before, number, index)?.relief is not none {
          any visit in visits { visit.arrival.bus == number and visit.arrival.call == index }
        }
      }
    }
}

spec fn Arrival.is_before(self, later: Arrival) -> Bool {
  @at <= later.at and (@bus != later.bus or @call < later.call)
}

spec fn Visit.has_driver_of(self, night: Night) -> Bool {
  night.buses.get(@arrival.bus) is some(bus) and @driver == driver_into(bus, @arrival.call)
}

proof fn visits_are_recorded(
  before: Night,
  after: Night,
  order: [Arrival],
  visits: [Visit],
  now: Int,
) {
  require is_well_formed(before), is_rebooking_of(before, after, now), is_written(visits, after)
  require lists_arrivals(order, before), follows(visits, order, before, now)
  claim are_recorded(visits, before, after)
}

// If the first `done` visits take a bus just up to a call, they leave its driver at the wheel.
proof fn wheel_follows_reliefs(
  before: Night,
  after: Night,
  visits: [Visit],
  done: Int,
  bus: Int,
  call: Int,
) {
  require has_same_setup(before, after), are_recorded(visits, before, after)
  require 0 <= done <= visits.size, call_at(after, bus, call) is not none
  require every index, visit in visits {
    visit.arrival.bus != bus
      or visit.relief is none
      or (index < done) == (visit.arrival.call < call)
  }

  decreases done + call
  claim at_wheel(before, visits[..done], bus) == driver_into(after.buses[bus], call)

  if done > 0 and (visits[done - 1].arrival.bus != bus or visits[done - 1].relief is none) {
    wheel_follows_reliefs(before, after, visits, done - 1, bus, call)
  } else {
    if call > 0 and after.buses[bus].calls[call - 1].relief is none {
      wheel_follows_reliefs(before, after, visits, done, bus, call - 1)
    }
  }
}

proof fn relief_is_ready(before: Night, after: Night, visits: [Visit], index: Int, now: Int) {
  require has_same_setup(before, after), are_recorded(visits, before, after)
  require every visit in visits { visit.has_driver_of(after) }
  require can_be_played(visits, before, now), 0 <= index < visits.size
  claim has_ready_relief(after, visits[index].arrival.bus, visits[index].arrival.call, now)

  visit = visits[index]
  if visit.relief is some(relief) {
    // To take another bus, they'd have to leave this one, and be free a minute after that.
    prove every later in index + 1..visits.size {
      visits[later].relief != relief or visits[later].arrival.at > visit.arrival.at
    }

    prove every from: Int {
      if takes_no_bus_from(visits[..index], relief, from) {
        takes_no_other(after, relief, from, visit.arrival.bus, visit.arrival.call)
      }
    }
  }
}

proof fn dropped_relief_is_absent(
  before: Night,
  after: Night,
  visits: [Visit],
  index: Int,
  now: Int,
) {
  require has_same_setup(before, after), are_recorded(visits, before, after)
  require every visit in visits { visit.has_driver_of(after) }
  require can_be_played(visits, before, now), 0 <= index < visits.size
  claim is_kept_unless_absent(
    before,
    after,
    visits[index].arrival.bus,
    visits[index].arrival.call,
    now,
  )
}
