// Each driver's side of a night: the buses that they drive, and which of their breaks count.
//
// All of this is worked out from the reliefs that are stored. It doesn't depend on how they were
// booked.
import ./clock { Minute }
import ./night { Bus, Call, Driver, Name, Night }

// One driver's time at the wheel of one bus. `relieves` is none where the bus enters service, and
// `relieved_by` is none where it leaves.
pub data Stint {
  driver: Driver,
  bus: Name,
  start: Minute,
  start_stop: Name,
  relieves: Driver?,
  end: Minute,
  end_stop: Name,
  relieved_by: Driver?,
}

// Divides a bus's time in service among its drivers.
pub fn stints_of(bus: Bus) -> List<Stint> {
  var stints = List<Stint>(), current = begin_stint(bus.first_driver, bus, bus.calls[0], none)
  for call in bus.calls {
    relief = call.relief else continue
    stints.push(current.ended_at(call, relief))
    current = begin_stint(relief, bus, call, current.driver)
  }

  stints.push(current.ended_at(bus.last_call(), none))
  stints
}

fn begin_stint(driver: Driver, bus: Bus, call: Call, relieves: Driver?) -> Stint {
  Stint {
    driver,
    bus: bus.name,
    start: call.expected,
    start_stop: call.stop,
    relieves,
    end: call.expected,
    end_stop: call.stop,
    relieved_by: none,
  }
}

fn Stint.ended_at(self, call: Call, relieved_by: Driver?) -> Stint {
  Stint { ..self, end: call.expected, end_stop: call.stop, relieved_by }
}

// Every driver's stints, in order. A spare who is never needed has none.
pub fn by_driver(night: Night) -> Map<Driver, List<Stint>> {
  var duties = Map.of(night.spares, spare => (spare.driver, List<Stint>()))
  for stint in night.buses.flat_map(stints_of) {
    duties.get_or_insert(stint.driver, []).push(stint)
  }

  for _, edit stints in duties { stints.sort_by(stint => stint.start) }
  duties
}

// The minutes in the rest room for a driver who is relieved after this stint, and has to be back at
// the stop at `back_at`.
pub fn rest_minutes(night: Night, after: Stint, back_at: Int) -> Int {
  max(back_at - after.end - 2 * night.walk_at(after.end_stop), 0)
}

pub fn break_counts(night: Night, after: Stint, back_at: Int) -> Bool {
  rest_minutes(night, after, back_at) >= night.shortest_break
}

// A run of one driver's stints with no break that counts. The driving limit applies to its
// `minutes` at the wheel.
pub data Spell { start: Minute, end: Minute, minutes: Int, is_relieved: Bool }

pub fn spells_of(night: Night, stints: [Stint]) -> List<Spell> {
  var spells = List<Spell>()
  for index, stint in stints {
    var spell = Spell {
      start: stint.start,
      end: stint.end,
      minutes: stint.end - stint.start,
      is_relieved: stint.relieved_by is not none,
    }

    if index > 0 and not break_counts(night, stints[index - 1], stint.start) {
      unfinished = spells.remove(spells.size - 1)
      spell.start = unfinished.start
      spell.minutes += unfinished.minutes
    }

    spells.push(spell)
  }

  spells
}

// The spells in which a driver with these stints would pass the driving limit.
pub fn over_limit(night: Night, stints: [Stint]) -> List<Spell> {
  spells_of(night, stints).filter(spell => spell.minutes > night.driving_limit)
}
