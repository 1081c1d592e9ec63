// The times at which drivers ask for breaks, and what became of each request.
import json { Json }
import ./clock { ClockTime, Minute }
import ./duties { Spell, Stint }
import ./night { Driver, Night }
import ./soundness { is_well_formed }

// `:unbooked` means that nobody can relieve the driver before their bus leaves service.
// `:not_driving` means that they're off the buses at that time anyway.
pub type Status = booked | unbooked | not_driving

pub data Outcome is Json {
  driver: Driver,
  asked_for: ClockTime,
  status: Status,
  break_at: ClockTime? = none,
}

// Replaces the driver's requests.
pub fn replace_times(edit night: Night, driver: Driver, take times: List<Minute>) {
  claim every other: Driver {
    other == driver or night.requests.get(other) == (old night).requests.get(other)
  }

  times.sort()
  times.dedup()
  night.requests[driver] = times
}

// Keeps the requests of the drivers who are still working once a timetable has been replaced.
pub fn carry_over(previous: Night, edit night: Night) {
  claim identical(night, Night { ..old night, requests: night.requests })
  claim if is_well_formed(old night) { is_well_formed(night) }

  for driver, times in previous.requests {
    if night.has_driver(driver) { night.requests[driver] = times }
  }
}

pub fn outcomes(night: Night, driver: Driver, stints: [Stint]) -> List<Outcome> {
  times = night.requests.get(driver) else return []
  spells = duties.spells_of(night, stints)
  times.map(time => outcome(driver, ClockTime(time), comes_due_at(time, stints), spells))
}

// If the driver is waiting for a bus that enters service late, their request waits with them.
fn comes_due_at(time: Minute, stints: [Stint]) -> Minute {
  first = stints.first() else return time
  if first.relieves is none and first.due <= time < first.start { first.start } else { time }
}

fn outcome(driver: Driver, asked_for: ClockTime, time: Minute, spells: [Spell]) -> Outcome {
  match spells.first_where(spell => spell.start <= time <= spell.end) {
    some(spell) if spell.is_relieved => Outcome {
      driver,
      asked_for,
      status: :booked,
      break_at: ClockTime(spell.end),
    }
    some(spell) if time < spell.end => Outcome { driver, asked_for, status: :unbooked }
    else => Outcome { driver, asked_for, status: :not_driving }
  }
}
