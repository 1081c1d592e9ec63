// From each relief's waiting for their call, to each driver's stints following one another.
part of duties

// Each stint begins and ends as a bus's calls say, and each takeover ends one and begins another.
pub spec fn match_calls(stints: [Stint], buses: [Bus]) -> Bool {
  (every stint in stints {
    any bus in buses { stint.is_on(bus) }
  }) and every bus in buses { cover(stints, bus) }
}

pub spec fn Stint.is_on(self, bus: Bus) -> Bool {
  (@enters_service(bus) or any index in 0..bus.calls.size { @takes_over(bus, index) })
    and (@relieved_by is none or any index in 0..bus.calls.size { @hands_over(bus, index) })
}

pub spec fn cover(stints: [Stint], bus: Bus) -> Bool {
  every index, call in bus.calls {
    if call.relief is not none {
      (any stint in stints { stint.hands_over(bus, index) })
        and any stint in stints { stint.takes_over(bus, index) }
    }
  }
}

// Nobody takes two buses into service, or takes over twice in one minute.
spec fn start_apart(stints: [Stint]) -> Bool {
  stints.all_distinct(
    stint => (stint.driver, if stint.relieves is none { -1 } else { stint.start })
  )
}

proof fn one_bus_matches(bus: Bus, stints: [Stint]) {
  require divides(bus, stints)
  claim cover(stints, bus), every stint in stints { stint.is_on(bus) }
}

proof fn one_bus_starts_apart(night: Night, number: Int, stints: [Stint]) {
  require is_sound(night), night.buses.get(number) is some(listed) and divides(listed, stints)
  claim start_apart(stints)

  bus = night.buses[number]
  takeovers = changes(bus, bus.calls.size)
  prove takeovers.all_distinct(index => index)
  prove every n in 1..stints.size {
    stints[n].takes_over(bus, takeovers[n - 1])
      and takes_no_other(night, stints[n].driver, stints[n].start, number, takeovers[n - 1])
  }
}

proof fn two_buses_start_apart(
  night: Night,
  number: Int,
  other_number: Int,
  stint: Stint,
  other: Stint,
) {
  require is_sound(night), 0 <= other_number < number < night.buses.size
  require stint.is_on(night.buses[number]), other.is_on(night.buses[other_number])
  claim start_apart([other, stint])
}

proof fn buses_match(night: Night, count: Int) {
  require 0 <= count <= night.buses.size, every bus in night.buses { stints_of(bus) returns _ }
  claim match_calls(night.buses[..count].flat_map(stints_of), night.buses[..count])
  claim if is_sound(night) { start_apart(night.buses[..count].flat_map(stints_of)) }

  if count > 0 {
    earlier = night.buses[..count - 1].flat_map(stints_of)
    added = stints_of(night.buses[count - 1])
    buses_match(night, count - 1)
    one_more_bus(night, count - 1, earlier, added)
  }
}

proof fn one_more_bus(night: Night, number: Int, earlier: [Stint], added: [Stint]) {
  require 0 <= number < night.buses.size, divides(night.buses[number], added)
  require match_calls(earlier, night.buses[..number])
  claim match_calls(earlier + added, night.buses[..number + 1])
  claim if is_sound(night) and start_apart(earlier) { start_apart(earlier + added) }

  one_bus_matches(night.buses[number], added)
  if is_sound(night) {
    one_bus_starts_apart(night, number, added)
    prove every stint in added, other in earlier, other_number in 0..number {
      if other.is_on(night.buses[other_number]) { start_apart([other, stint]) }
    } by {
      two_buses_start_apart(night, number, other_number, stint, other)
    }
  }
}

// What `has_ready_relief` says of the call at which one of a driver's stints begins.
spec fn Stint.is_ready(self, night: Night, stints: [Stint], now: Int) -> Bool {
  if @relieves is none {
    return every spare in night.spares { spare.driver != @driver }
  }

  minutes_off = if @start > now { time_off(night, @start_stop) } else { 1 }
  (is_spare_at(night, @driver, @start_stop, @start) and has_no_takeover(stints, 0, @start))
    or any left in stints {
      left.relieved_by is not none
        and left.end_stop == @start_stop
        and left.end + minutes_off <= @start
        and has_no_takeover(stints, left.end + 1, @start)
    }
}

spec fn has_no_takeover(stints: [Stint], from: Int, until: Int) -> Bool {
  every stint in stints {
    stint.relieves is none or stint.start < from or stint.start >= until
  }
}

proof fn takeover_is_ready(
  night: Night,
  all: [Stint],
  stint: Stint,
  number: Int,
  index: Int,
  now: Int,
) {
  require match_calls(all, night.buses), has_ready_relief(night, number, index, now)
  require night.buses.get(number) is some(bus) and stint.takes_over(bus, index)
  claim stint.is_ready(night, own(all, stint.driver), now)

  prove every from: Int {
    if takes_no_other(night, stint.driver, from, number, index) {
      has_no_takeover(own(all, stint.driver), from, stint.start)
    }
  }
}

// A relief has taken no bus since they got off one, so that was their previous stint.
proof fn ready_stints_follow(night: Night, driver: Driver, stints: [Stint], count: Int, now: Int) {
  require is_by_start(stints), start_apart(stints), 0 <= count <= stints.size
  require every stint in stints {
    stint.driver == driver and stint.is_ready(night, stints, now)
  }

  claim every index in 0..count { can_start(night, stints, index, now) }

  if count > 0 {
    ready_stints_follow(night, driver, stints, count - 1, now)
    prove stints[0].is_ready(night, stints, now), stints[count - 1].is_ready(night, stints, now)
  }
}

proof fn duty_can_be_worked(night: Night, all: [Stint], driver: Driver, now: Int) {
  require is_well_formed(night), reliefs_are_ready(night, now)
  require match_calls(all, night.buses), start_apart(all), is_by_start(all)
  claim can_be_worked(night, own(all, driver), now)

  stints = own(all, driver)
  prove every stint in stints, number in 0..night.buses.size, index in 0..night.buses[number].calls.size {
    if stint.takes_over(night.buses[number], index) { stint.is_ready(night, stints, now) }
  } by {
    takeover_is_ready(night, all, stint, number, index, now)
  }

  ready_stints_follow(night, driver, stints, stints.size, now)
}
