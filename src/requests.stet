// The times at which drivers ask for breaks, and what became of each request.
import json { Json }
import ./clock { ClockTime, Minute }
import ./duties { Spell, Stint }
import ./night { Driver, Night }

// `:unbooked` means that nobody relieves the driver before their bus leaves service.
// `:not_driving` means that they're off the buses at that time anyway.
pub type Status = booked | unbooked | not_driving

// What becomes of a request, with the minute at which any break begins.
pub data Answer { status: Status, break_at: Minute? = none }
  where (status is :booked) == (break_at is not none)

// An answer as it's sent.
pub data Outcome is Json {
  driver: Driver,
  asked_for: ClockTime,
  status: Status,
  break_at: ClockTime? = none,
}

// Replaces the driver's requests.
pub fn replace_times(edit night: Night, driver: Driver, take times: List<Minute>) {
  claim every other: Driver {
    other == driver or night.requests.get(other) == (old night).requests.get(other)
  }

  times.sort()
  times.dedup()
  night.requests[driver] = times
}

// Keeps the requests of the drivers who are still working once a timetable has been replaced.
pub fn carry_over(previous: Night, edit night: Night) {
  claim identical(night, Night { ..old night, requests: night.requests })

  for driver, times in previous.requests {
    if night.has_driver(driver) { night.requests[driver] = times }
  }
}

pub fn outcomes(night: Night, driver: Driver, stints: [Stint]) -> List<Outcome> {
  times = night.requests.get(driver) else return []
  spells = duties.spells_of(night, stints)
  times.map(time => {
    Answer { status, break_at } = answer(time, stints, spells)
    Outcome {
      driver,
      asked_for: ClockTime(time),
      status,
      break_at: break_at.map(at => ClockTime(at)),
    }
  })
}

// What becomes of a request for this time, by a driver with these stints and spells.
pub fn answer(asked_for: Minute, stints: [Stint], spells: [Spell]) -> Answer {
  time = comes_due_at(asked_for, stints)
  match spells.first_where(spell => spell.start <= time <= spell.end) {
    some(spell) if spell.is_relieved => Answer { status: :booked, break_at: spell.end }
    some(spell) if time < spell.end => Answer { status: :unbooked }
    else => Answer { status: :not_driving }
  }
}

// If the driver is waiting for a bus that enters service late, their request waits with them.
fn comes_due_at(time: Minute, stints: [Stint]) -> Minute {
  first = stints.first() else return time
  if first.relieves is none and first.due <= time < first.start { first.start } else { time }
}
