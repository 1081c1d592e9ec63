// The terms in which the claims describe a night. None of this is built into the program.
import ./clock { end_of_night, minutes_per_day }
import ./night { Bus, Call, Driver, Name, Night }

// What's true of every night that's saved: each of its takeovers could really be made.
pub spec fn is_sound(night: Night) -> Bool {
  is_well_formed(night) and reliefs_are_ready(night, end_of_night)
}

// What's true of every night from when it's loaded, whether or not it has been rebooked.
pub spec fn is_well_formed(night: Night) -> Bool {
  has_distinct_names(night) and every bus in night.buses {
    is_in_order(bus) and changes_only_where_permitted(night, bus)
  }
}

// The calls are due on the first day. They're made in the order that they're listed, and not early.
pub spec fn is_in_order(bus: Bus) -> Bool {
  every index, call in bus.calls {
    call.due < minutes_per_day and call.due <= call.expected and every earlier in 0..index {
      bus.calls[earlier].due <= call.due and bus.calls[earlier].expected <= call.expected
    }
  }
}

// No two buses share a name, and nobody starts the night in two places.
pub spec fn has_distinct_names(night: Night) -> Bool {
  night.buses.all_distinct(bus => bus.name)
    and night.buses.all_distinct(bus => bus.first_driver)
    and night.spares.all_distinct(spare => spare.driver)
    and every bus in night.buses {
      every spare in night.spares { spare.driver != bus.first_driver }
    }
}

// Each takeover is at a relief stop from which the bus goes on.
pub spec fn changes_only_where_permitted(night: Night, bus: Bus) -> Bool {
  every index, call in bus.calls {
    call.relief is none or (night.walks.has(call.stop) and index < bus.calls.size - 1)
  }
}

pub spec fn is_unbooked(bus: Bus) -> Bool {
  every call in bus.calls { call.relief is none }
}

pub spec fn call_at(night: Night, bus: Int, index: Int) -> Call? {
  listed = night.buses.get(bus) else return none
  listed.calls.get(index)
}

// The minutes that it takes to walk to the stop's rest room, have a whole break and walk back.
pub spec fn time_off(night: Night, stop: Name) -> Int {
  walk = night.walks.get(stop) else 0
  walk + night.shortest_break + walk
}

pub spec fn is_spare_at(night: Night, driver: Driver, stop: Name, at: Int) -> Bool {
  any spare in night.spares {
    spare.driver == driver and spare.stop == stop and spare.from <= at
  }
}

// The driver who brings the bus to the call at this position.
pub spec fn driver_into(bus: Bus, index: Int) -> Driver {
  previous = bus.calls.get(index - 1) else return bus.first_driver
  previous.relief else driver_into(bus, index - 1)
}

// The nights have the same timetable, spares and requests. They differ in nothing but their calls'
// expected times, reliefs and sightings.
pub spec fn has_same_setup(before: Night, after: Night) -> Bool {
  identical(after, Night { ..before, buses: after.buses })
    and after.buses.size == before.buses.size
    and every number, was in before.buses { has_same_route(was, after.buses[number]) }
}

pub spec fn has_same_route(before: Bus, after: Bus) -> Bool {
  identical(after, Bus { ..before, calls: after.calls })
    and after.calls.size == before.calls.size
    and every index, was in before.calls {
      call = after.calls[index]
      call
        == Call { ..was, expected: call.expected, relief: call.relief, is_sighted: call.is_sighted }
    }
}

// Whether the driver is at the stop for this call. They're its spare, or were relieved there at
// least `minutes_off` earlier, and they've taken no other bus since.
pub spec fn is_waiting(
  night: Night,
  driver: Driver,
  bus: Int,
  index: Int,
  minutes_off: Int,
) -> Bool {
  call = call_at(night, bus, index) else return false
  (is_spare_at(night, driver, call.stop, call.expected)
      and takes_no_other(night, driver, 0, bus, index))
    or any other in night.buses {
      any position, left in other.calls {
        left.relief is not none
          and driver_into(other, position) == driver
          and left.stop == call.stop
          and left.expected + minutes_off <= call.expected
          and takes_no_other(night, driver, left.expected + 1, bus, index)
      }
    }
}

// The driver takes over at no other call, from the minute `from` to the minute of this one.
pub spec fn takes_no_other(night: Night, driver: Driver, from: Int, bus: Int, index: Int) -> Bool {
  call = call_at(night, bus, index) else return false
  every number, other in night.buses {
    every position, taken in other.calls {
      if taken.relief == driver and from <= taken.expected <= call.expected {
        number == bus and position == index
      }
    }
  }
}

pub spec fn reliefs_are_ready(night: Night, now: Int) -> Bool {
  every number, bus in night.buses {
    every index in 0..bus.calls.size { has_ready_relief(night, number, index, now) }
  }
}

// Any relief is waiting for this call. If that's after `now`, they'll have had a whole break.
pub spec fn has_ready_relief(night: Night, bus: Int, index: Int, now: Int) -> Bool {
  if call_at(night, bus, index) is some(call) and call.relief is some(relief) {
    minutes_off = if call.expected > now { time_off(night, call.stop) } else { 1 }
    is_waiting(night, relief, bus, index, minutes_off)
  }
}

// No takeover that's still to come is at or after its relief's shift end.
pub spec fn reliefs_are_on_shift(night: Night, now: Int) -> Bool {
  every bus in night.buses, call in bus.calls {
    call.expected <= now or is_on_shift(night, call.relief, call.expected)
  }
}

pub spec fn is_on_shift(night: Night, relief: Driver?, at: Int) -> Bool {
  if relief is some(driver) and night.shift_ends.get(driver) is some(end) { at < end }
}

pub spec fn drops_only_the_absent(before: Night, after: Night, now: Int) -> Bool {
  every number, bus in after.buses {
    every index in 0..bus.calls.size { is_kept_unless_absent(before, after, number, index, now) }
  }
}

// If a takeover had been made at this call, which is still past but has lost its relief, they
// weren't waiting for it.
pub spec fn is_kept_unless_absent(
  before: Night,
  after: Night,
  bus: Int,
  index: Int,
  now: Int,
) -> Bool {
  if made_at(before, bus, index, now) is some(relief)
      and call_at(after, bus, index) is some(call)
      and call.expected <= now
      and call.relief is none {
    not is_waiting(after, relief, bus, index, 1)
  }
}

// The driver who has taken over at this call by `now`.
pub spec fn made_at(night: Night, bus: Int, index: Int, now: Int) -> Driver? {
  call = call_at(night, bus, index) else return none
  if call.expected <= now { call.relief } else { none }
}

// Whoever takes a bus is working that night, so they haven't been taken off. If they're a spare,
// it's no earlier than their `from`, and it's at their `stop` unless they've taken a bus before.
pub proof fn relief_fits_terms(night: Night, bus: Int, index: Int) {
  require is_sound(night), call_at(night, bus, index) is not none
  decreases night.buses[bus].calls[index].expected
  claim fits_terms(night, night.buses[bus].calls[index])

  call = night.buses[bus].calls[index]
  if call.relief is some(relief) {
    prove is_waiting(night, relief, bus, index, 1)
    prove every number in 0..night.buses.size, position in 0..night.buses[number].calls.size {
      earlier = night.buses[number].calls[position]
      if earlier.expected < call.expected { fits_terms(night, earlier) }
    } by {
      if night.buses[number].calls[position].expected < call.expected {
        relief_fits_terms(night, number, position)
      }
    }

    prove every other in night.buses, position in 0..other.calls.size {
      came_to_drive(other, position, driver_into(other, position))
    }
  }
}

pub spec fn fits_terms(night: Night, call: Call) -> Bool {
  relief = call.relief else return true
  (any bus in night.buses { bus.first_driver == relief }) or any spare in night.spares {
    spare.driver == relief
      and spare.from <= call.expected
      and (spare.stop == call.stop or any bus in night.buses, taken in bus.calls {
        taken.relief == relief and taken.expected < call.expected
      })
  }
}

// The driver took the bus into service, or took it over before the call at this position.
spec fn came_to_drive(bus: Bus, index: Int, driver: Driver) -> Bool {
  driver == bus.first_driver or any earlier in 0..index { bus.calls.get(earlier)?.relief == driver }
}
