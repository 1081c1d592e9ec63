// A driver's personal card for the night.
import json { Json }
import ./clock { ClockTime, Minutes }
import ./duties { Stint }
import ./night { Driver, Name, Night }
import ./requests { Outcome }

pub data Card is Json {
  driver: Driver,
  entries: List<Entry>,
  requests: List<Outcome>,
  over_limit: List<Overrun>,
}

pub type Entry = drive(Drive) | meal_break(MealBreak) | stand_by(StandBy)
pub Entry is Json { tag = :member("type") }

pub data Drive {
  bus: Name,
  from: ClockTime,
  from_stop: Name,
  relieves: Driver?,
  until: ClockTime,
  to_stop: Name,
  relieved_by: Driver?,
}

// The driver is off the buses from `from` to `until`, and walks for `walk_minutes` at each end.
pub data MealBreak {
  stop: Name,
  from: ClockTime,
  until: ClockTime,
  walk_minutes: Minutes,
  rest_minutes: Int,
  counts: Bool,
}

pub data StandBy { stop: Name, from: ClockTime }

// A spell of driving that's longer than the limit.
pub data Overrun {
  driver: Driver,
  from: ClockTime,
  until: ClockTime,
  driving_minutes: Int,
  minutes_over: Int,
}

// Returns none if the driver isn't working on this night.
pub fn card_for(night: Night, driver: Driver) -> Card? {
  all_duties = duties.by_driver(night)
  stints = try all_duties.get(driver)

  var entries = List<Entry>()
  if night.spares.first_where(spare => spare.driver == driver) is some(spare) {
    entries.push(:stand_by(StandBy { stop: spare.stop, from: ClockTime(spare.from) }))
  }

  for index, stint in stints {
    entries.push(drive(stint))
    if stints.get(index + 1) is some(next) {
      entries.push(meal_break(night, stint, until: next.start))
    } else if stint.relieved_by is not none {
      // The last driver in a chain eats, and is then the stop's spare.
      rested_at = stint.end + night.time_off_at(stint.end_stop)
      entries.push(meal_break(night, stint, until: rested_at))
      entries.push(:stand_by(StandBy { stop: stint.end_stop, from: ClockTime(rested_at) }))
    }
  }

  Card {
    driver,
    entries,
    requests: requests.outcomes(night, driver, stints),
    over_limit: overruns(night, driver, stints),
  }
}

pub fn overruns(night: Night, driver: Driver, stints: [Stint]) -> List<Overrun> {
  claim result.any(over => over.driver == driver) == duties.passes_limit(night, stints, stints.size)
  claim every over in result { over.driver == driver }

  duties.over_limit(night, stints).map(spell => Overrun {
    driver,
    from: ClockTime(spell.start),
    until: ClockTime(spell.end),
    driving_minutes: spell.minutes,
    minutes_over: spell.minutes - night.driving_limit,
  })
}

fn drive(stint: Stint) -> Entry {
  :drive(Drive {
    bus: stint.bus,
    from: ClockTime(stint.start),
    from_stop: stint.start_stop,
    relieves: stint.relieves,
    until: ClockTime(stint.end),
    to_stop: stint.end_stop,
    relieved_by: stint.relieved_by,
  })
}

fn meal_break(night: Night, after: Stint, until: Int) -> Entry {
  :meal_break(MealBreak {
    stop: after.end_stop,
    from: ClockTime(after.end),
    until: ClockTime(until),
    walk_minutes: night.walk_at(after.end_stop),
    rest_minutes: duties.rest_minutes(night, after, until),
    counts: duties.break_counts(night, after, until),
  })
}
