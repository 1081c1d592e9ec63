// A driver's personal card for the night.
import json { Json }
import ./clock { ClockTime, Minutes }
import ./duties { Stint }
import ./night { Driver, Name, Night }
import ./requests { Outcome }
import ./soundness { is_on_shift, time_off }

pub data Card is Json {
  driver: Driver,
  shift_ends: ClockTime?,
  entries: List<Entry>,
  requests: List<Outcome>,
  over_limit: List<Overrun>,
  past_shift: List<Overtime>,
}

pub type Entry = drive(Drive) | meal_break(MealBreak) | stand_by(StandBy)
pub Entry is Json { tag = :member("type") }

pub data Drive {
  bus: Name,
  from: ClockTime,
  from_stop: Name,
  relieves: Driver?,
  until: ClockTime,
  to_stop: Name,
  relieved_by: Driver?,
}

// The driver is off the buses from `from` to `until`, and walks for `walk_minutes` at each end.
pub data MealBreak {
  stop: Name,
  from: ClockTime,
  until: ClockTime,
  walk_minutes: Minutes,
  rest_minutes: Int,
  counts: Bool,
}

pub data StandBy { stop: Name, from: ClockTime }

// A spell of driving that's longer than the limit.
pub data Overrun {
  driver: Driver,
  from: ClockTime,
  until: ClockTime,
  driving_minutes: Int,
  minutes_over: Int,
}

// A driver who would last leave the wheel after their shift end.
pub data Overtime { driver: Driver, shift_ends: ClockTime, until: ClockTime, minutes_over: Int }

// Returns none if the driver isn't working on this night.
pub fn card_for(night: Night, driver: Driver) -> Card? {
  claim (result is not none) == duties.is_working(night, duties.in_order(night), driver)

  // The card shows just the driver's own stints, and warns them if they would pass the limit.
  claim if result is some(card) {
    own = duties.own(duties.in_order(night), driver)
    card.driver == driver
      and shows_duty(card.entries, night, driver, own)
      and card.over_limit.is_empty() == not duties.passes_limit(night, own, own.size)
  }

  // It gives their shift end, and warns them if they would drive past it.
  claim if result is some(card) {
    card.shift_ends == night.shift_ends.get(driver).map(end => ClockTime(end))
      and card.past_shift == overtime(night, driver, duties.own(duties.in_order(night), driver))
  }

  all_duties = duties.by_driver(night)
  stints = try all_duties.get(driver)
  shift_end = night.shift_ends.get(driver)

  var entries = List<Entry>()
  if night.spares.first_where(spare => spare.driver == driver) is some(spare) {
    entries.push(:stand_by(StandBy { stop: spare.stop, from: ClockTime(spare.from) }))
  }

  spec opening = entries
  for index, stint in stints {
    invariant entries.size == opening.size + entry_count(night, stints, index)
    invariant opening.is_empty() or entries[0] == opening[0]
    invariant every done in 0..index {
      shows_stint(entries, opening.size + 2 * done, night, stints, done)
    }

    entries.push(drive(stint))
    if stints.get(index + 1) is some(next) {
      entries.push(meal_break(night, stint, until: next.start))
    } else if stint.relieved_by is not none {
      // The last driver in a chain eats, and is then the stop's spare, unless it's time to go home.
      rested_at = stint.end + night.time_off_at(stint.end_stop)
      entries.push(meal_break(night, stint, until: rested_at))
      if not (shift_end is some(end) and end <= rested_at) {
        entries.push(:stand_by(StandBy { stop: stint.end_stop, from: ClockTime(rested_at) }))
      }
    }
  }

  Card {
    driver,
    shift_ends: shift_end.map(end => ClockTime(end)),
    entries,
    requests: requests.outcomes(night, driver, stints),
    over_limit: overruns(night, driver, stints),
    past_shift: overtime(night, driver, stints),
  }
}

// A spare stands by first. Then each stint has its entries, in order, and there are no others.
pub spec fn shows_duty(entries: [Entry], night: Night, driver: Driver, stints: [Stint]) -> Bool {
  listed = night.spares.first_where(spare => spare.driver == driver)
  first = if listed is none { 0 } else { 1 }
  entries.size == first + entry_count(night, stints, stints.size)
    and (if listed is some(spare) { shows_stand_by(entries.get(0), spare.stop, spare.from) })
    and every index in 0..stints.size {
      shows_stint(entries, first + 2 * index, night, stints, index)
    }
}

// How many entries the first `done` stints have.
pub spec fn entry_count(night: Night, stints: [Stint], done: Int) -> Int {
  final = stints.last() else return 0
  if done < stints.size {
    2 * done
  } else if final.relieved_by is none {
    2 * done - 1
  } else if stands_by_after(night, final) {
    2 * done + 1
  } else {
    2 * done
  }
}

// Whether the driver's shift goes on after the break that follows this stint.
pub spec fn stands_by_after(night: Night, stint: Stint) -> Bool {
  is_on_shift(night, stint.driver, stint.end + time_off(night, stint.end_stop))
}

// The entry at `at` is this stint. A break follows, until the next stint or the driver is rested.
pub spec fn shows_stint(
  entries: [Entry],
  at: Int,
  night: Night,
  stints: [Stint],
  index: Int,
) -> Bool {
  stint = stints.get(index) else return false
  if not shows_drive(entries.get(at), stint) { return false }
  if stints.get(index + 1) is some(next) {
    return shows_break(entries.get(at + 1), night, stint, next.start)
  }

  if stint.relieved_by is none { return true }
  walk = night.walks.get(stint.end_stop) else return false
  rested_at = stint.end + walk + night.shortest_break + walk
  shows_break(entries.get(at + 1), night, stint, rested_at)
    and if stands_by_after(night, stint) {
      shows_stand_by(entries.get(at + 2), stint.end_stop, rested_at)
    }
}

pub spec fn shows_drive(entry: Entry?, stint: Stint) -> Bool {
  entry is some(:drive(shown))
    and shown.bus == stint.bus
    and shown.from.shows(stint.start)
    and shown.from_stop == stint.start_stop
    and shown.relieves == stint.relieves
    and shown.until.shows(stint.end)
    and shown.to_stop == stint.end_stop
    and shown.relieved_by == stint.relieved_by
}

pub spec fn shows_break(entry: Entry?, night: Night, after: Stint, until: Int) -> Bool {
  entry is some(:meal_break(shown))
    and shown.stop == after.end_stop
    and shown.from.shows(after.end)
    and shown.until.shows(until)
    and night.walks.get(shown.stop) == shown.walk_minutes
    and shown.rest_minutes == max(until - after.end - 2 * shown.walk_minutes, 0)
    and shown.counts == (shown.rest_minutes >= night.shortest_break)
}

pub spec fn shows_stand_by(entry: Entry?, stop: Name, from: Int) -> Bool {
  entry is some(:stand_by(shown)) and shown.stop == stop and shown.from.shows(from)
}

pub fn overruns(night: Night, driver: Driver, stints: [Stint]) -> List<Overrun> {
  claim result.any(over => over.driver == driver) == duties.passes_limit(night, stints, stints.size)
  claim every over in result { over.driver == driver }

  duties.over_limit(night, stints).map(spell => Overrun {
    driver,
    from: ClockTime(spell.start),
    until: ClockTime(spell.end),
    driving_minutes: spell.minutes,
    minutes_over: spell.minutes - night.driving_limit,
  })
}

// Names the driver if they would drive past their shift end, and is otherwise empty.
pub fn overtime(night: Night, driver: Driver, stints: [Stint]) -> List<Overtime> {
  claim if duties.passes_shift_end(night, driver, stints) {
    result is [named]
      and named.driver == driver
      and night.shift_ends.get(driver) is some(end)
      and stints.last() is some(final)
      and named.shift_ends.shows(end)
      and named.until.shows(final.end)
      and named.minutes_over == final.end - end
  } else {
    result.is_empty()
  }

  end = night.shift_ends.get(driver) else return []
  final = stints.last() else return []
  if final.end <= end { return [] }
  [
    Overtime {
      driver,
      shift_ends: ClockTime(end),
      until: ClockTime(final.end),
      minutes_over: final.end - end,
    },
  ]
}

fn drive(stint: Stint) -> Entry {
  :drive(Drive {
    bus: stint.bus,
    from: ClockTime(stint.start),
    from_stop: stint.start_stop,
    relieves: stint.relieves,
    until: ClockTime(stint.end),
    to_stop: stint.end_stop,
    relieved_by: stint.relieved_by,
  })
}

fn meal_break(night: Night, after: Stint, until: Int) -> Entry {
  :meal_break(MealBreak {
    stop: after.end_stop,
    from: ClockTime(after.end),
    until: ClockTime(until),
    walk_minutes: night.walk_at(after.end_stop),
    rest_minutes: duties.rest_minutes(night, after, until),
    counts: duties.break_counts(night, after, until),
  })
}
