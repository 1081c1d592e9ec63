// Each driver's side of a night: the buses that they drive, and which of their breaks count.
//
// All of this is worked out from the reliefs that are stored. It doesn't depend on how they were
// booked.
part proofs/stints

import ./clock { Minute }
import ./night { Bus, Call, Driver, Name, Night }
import ./soundness {
  driver_into, has_ready_relief, is_in_order, is_sound, is_spare_at, is_well_formed,
  reliefs_are_ready, takes_no_other, time_off,
}

// One driver's time at the wheel of one bus. `relieves` is none where the bus enters service, and
// `relieved_by` is none where it leaves. `due` is when it starts by the timetable.
pub data Stint {
  driver: Driver,
  bus: Name,
  due: Minute,
  start: Minute,
  start_stop: Name,
  relieves: Driver?,
  end: Minute,
  end_stop: Name,
  relieved_by: Driver?,
} where start <= end

// Divides a bus's time in service among its drivers.
pub fn stints_of(bus: Bus) -> List<Stint> {
  claim divides(bus, result)

  // The bus has exactly one driver in each minute of its service, and none in any other.
  claim every minute: Int {
    drivers_during(result, minute)
      == if bus.calls[0].expected <= minute < bus.last_call().expected { 1 } else { 0 }
  }

  var stints = List<Stint>(), current = begin_stint(bus.first_driver, bus, bus.calls[0], none)
  for index, call in bus.calls {
    invariant follow_takeovers(bus, stints + [current], changes(bus, index))
    invariant current.driver == driver_into(bus, index)
    invariant bus.calls[0].expected <= current.start
    invariant every minute: Int {
      drivers_during(stints, minute)
        == if bus.calls[0].expected <= minute < current.start { 1 } else { 0 }
    }

    relief = call.relief else continue
    stints.push(current.ended_at(call, relief))
    current = begin_stint(relief, bus, call, current.driver)
  }

  stints.push(current.ended_at(bus.last_call(), none))
  stints
}

// The first stint begins at the bus's first call, each takeover ends one and begins the next, and
// the last ends at the last call.
pub spec fn divides(bus: Bus, stints: [Stint]) -> Bool {
  follow_takeovers(bus, stints, changes(bus, bus.calls.size))
    and stints.last() is some(final)
    and final.end == bus.last_call().expected
    and final.end_stop == bus.last_call().stop
    and final.relieved_by is none
}

// The positions of the takeovers among the bus's first `count` calls.
pub spec fn changes(bus: Bus, count: Int) -> [Int] {
  range_list(0, count).filter(index => bus.calls.get(index)?.relief is not none)
}

// The first stint enters service, and each of these takeovers ends one and begins the next.
pub spec fn follow_takeovers(bus: Bus, stints: [Stint], takeovers: [Int]) -> Bool {
  stints.size == takeovers.size + 1
    and stints[0].enters_service(bus)
    and every n, index in takeovers {
      stints[n].hands_over(bus, index) and stints[n + 1].takes_over(bus, index)
    }
}

pub spec fn Stint.enters_service(self, bus: Bus) -> Bool {
  @bus == bus.name
    and @driver == bus.first_driver
    and @start == bus.calls[0].expected
    and @start_stop == bus.calls[0].stop
    and @relieves is none
}

pub spec fn Stint.takes_over(self, bus: Bus, index: Int) -> Bool {
  bus.calls.get(index) is some(call)
    and @bus == bus.name
    and call.relief == @driver
    and @start == call.expected
    and @start_stop == call.stop
    and @relieves == driver_into(bus, index)
}

pub spec fn Stint.hands_over(self, bus: Bus, index: Int) -> Bool {
  bus.calls.get(index) is some(call)
    and @driver == driver_into(bus, index)
    and @end == call.expected
    and @end_stop == call.stop
    and call.relief is not none
    and @relieved_by == call.relief
}

spec fn drivers_during(stints: [Stint], minute: Int) -> Int {
  stints.count(stint => stint.start <= minute < stint.end)
}

fn begin_stint(driver: Driver, bus: Bus, call: Call, relieves: Driver?) -> Stint {
  Stint {
    driver,
    bus: bus.name,
    due: call.due,
    start: call.expected,
    start_stop: call.stop,
    relieves,
    end: call.expected,
    end_stop: call.stop,
    relieved_by: none,
  }
}

fn Stint.ended_at(self, call: Call, relieved_by: Driver?) -> Stint {
  Stint { ..self, end: call.expected, end_stop: call.stop, relieved_by }
}

// The stints on every bus, in the order that they start.
pub fn in_order(night: Night) -> List<Stint> {
  claim is_permutation(result, night.buses.flat_map(stints_of)) and is_by_start(result)
  claim match_calls(result, night.buses)
  claim if is_sound(night) { start_apart(result) }

  stints = night.buses.flat_map(stints_of)
  proof buses_match(night, night.buses.size)
  prove match_calls(stints, night.buses)
  prove if is_sound(night) { start_apart(stints) }
  stints.sorted_by(stint => stint.start)
}

pub spec fn is_by_start(stints: [Stint]) -> Bool {
  every index, stint in stints {
    every earlier in 0..index { stints[earlier].start <= stint.start }
  }
}

// Every driver's stints, in order. A spare who is never needed has none.
pub fn by_driver(night: Night) -> Map<Driver, List<Stint>> {
  // A driver's list has each of their own stints once, in order of time, and no others. The order
  // follows from `in_order`'s claim, but the audit's proof needs a long search unless it's stated
  // here.
  claim every driver, stints in result {
    stints == own(in_order(night), driver) and is_by_start(stints)
  }

  claim every driver: Driver {
    result.has(driver) == is_working(night, in_order(night), driver)
  }

  // Nobody is on two buses, and each relief is at the stop and rested.
  claim every now: Int {
    if is_sound(night) and reliefs_are_ready(night, now) {
      every _, stints in result { can_be_worked(night, stints, now) }
    }
  }

  var duties = Map.of(night.spares, spare => (spare.driver, List<Stint>()))
  stints = in_order(night)
  for index, stint in stints {
    invariant every driver: Driver { (duties.get(driver) else []) == own(stints[..index], driver) }
    invariant every driver: Driver {
      duties.has(driver) == is_working(night, stints[..index], driver)
    }

    duties.get_or_insert(stint.driver, []).push(stint)
  }

  prove every now: Int, driver: Driver {
    if is_sound(night) and reliefs_are_ready(night, now) {
      can_be_worked(night, own(stints, driver), now)
    }
  } by {
    duty_can_be_worked(night, stints, driver, now)
  }

  duties
}

// Whether one person could drive all of these stints, with a whole break before any after `now`.
pub spec fn can_be_worked(night: Night, stints: [Stint], now: Int) -> Bool {
  every index in 0..stints.size { can_start(night, stints, index, now) }
}

pub spec fn can_start(night: Night, stints: [Stint], index: Int, now: Int) -> Bool {
  stint = stints.get(index) else return false
  previous = stints.get(index - 1) else return stint.relieves is none
    or is_spare_at(night, stint.driver, stint.start_stop, stint.start)

  (every earlier in 0..index { stints[earlier].end < stint.start })
    and previous.relieved_by is not none
    and stint.relieves is not none
    and previous.end_stop == stint.start_stop
    and (stint.start <= now or previous.end + time_off(night, stint.start_stop) <= stint.start)
}

pub spec fn own(stints: [Stint], driver: Driver) -> [Stint] {
  stints.filter(stint => stint.driver == driver)
}

pub spec fn is_working(night: Night, stints: [Stint], driver: Driver) -> Bool {
  night.spares.any(spare => spare.driver == driver) or stints.any(stint => stint.driver == driver)
}

// The minutes in the rest room for a driver who is relieved after this stint, and has to be back at
// the stop at `back_at`.
pub fn rest_minutes(night: Night, after: Stint, back_at: Int) -> Int {
  max(back_at - after.end - 2 * night.walk_at(after.end_stop), 0)
}

pub fn break_counts(night: Night, after: Stint, back_at: Int) -> Bool {
  // There's time to walk to the rest room, have the whole break and walk back.
  claim night.walks.get(after.end_stop) is some(walk)
    and result == (after.end + walk + night.shortest_break + walk <= back_at)

  rest_minutes(night, after, back_at) >= night.shortest_break
}

// A run of one driver's stints with no break that counts. The driving limit applies to its
// `minutes` at the wheel.
pub data Spell { start: Minute, end: Minute, minutes: Int, is_relieved: Bool }

pub fn spells_of(night: Night, stints: [Stint]) -> List<Spell> {
  claim result.any(spell => spell.minutes > night.driving_limit)
    == passes_limit(night, stints, stints.size)

  var spells = List<Spell>()
  for index, stint in stints {
    invariant if index > 0 {
      spells.last() is some(latest) and latest.minutes == driven(night, stints, index)
    }

    var spell = Spell {
      start: stint.start,
      end: stint.end,
      minutes: stint.end - stint.start,
      is_relieved: stint.relieved_by is not none,
    }

    if index > 0 and not break_counts(night, stints[index - 1], stint.start) {
      unfinished = spells.remove(spells.size - 1)
      spell.start = unfinished.start
      spell.minutes += unfinished.minutes
    }

    spells.push(spell)
  }

  spells
}

// The spells in which a driver with these stints would pass the driving limit.
pub fn over_limit(night: Night, stints: [Stint]) -> List<Spell> {
  claim result.is_empty() == not passes_limit(night, stints, stints.size)

  spells_of(night, stints).filter(spell => spell.minutes > night.driving_limit)
}

// Whether the driver is over the limit at the end of any of their first `count` stints.
pub spec fn passes_limit(night: Night, stints: [Stint], count: Int) -> Bool {
  any done in 1..=count { driven(night, stints, done) > night.driving_limit }
}

// The minutes at the wheel since the last full break, once the first `done` stints are over.
pub spec fn driven(night: Night, stints: [Stint], done: Int) -> Int {
  latest = stints.get(done - 1) else return 0
  earlier = stints.get(done - 2) else return latest.end - latest.start
  had_break = night.walks.get(earlier.end_stop) is some(walk)
    and latest.start - earlier.end - 2 * walk >= night.shortest_break
  latest.end - latest.start + if had_break { 0 } else { driven(night, stints, done - 1) }
}

// Whether the driver last leaves the wheel after their shift end.
pub spec fn passes_shift_end(night: Night, driver: Driver, stints: [Stint]) -> Bool {
  night.shift_ends.get(driver) is some(end) and stints.last() is some(final) and final.end > end
}
