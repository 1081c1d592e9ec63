// Reports of late running, and how they move a bus's calls.
import error
import json { Json }
import ./clock { ClockTime, Minute, Minutes }
import ./night { Bus, Call, Name, Night }

// The bus is this late for the call that's `due` at `stop` by the timetable, and for all after it.
// A report names its call because it may come in before the bus gets there, or well after.
pub data Report is Json { bus: Name, stop: Name, due: ClockTime, minutes_late: Minutes }

// Moves the bus's calls. The night then has to be rebooked.
pub fn apply(edit night: Night, report: Report, now: Int) {
  index = error.check_field(
    "bus",
    night.buses.find_where(bus => bus.name == report.bus),
    "isn't in the timetable",
  )
  first_late = error.check_field(
    "due",
    night.buses[index].calls.find_where(
      call => call.stop == report.stop and call.due == report.due.minute
    ),
    "isn't when that bus is due at that stop",
  )

  delay(edit night.buses[index], first_late, report.minutes_late, night.walks, now)
}

fn delay(edit bus: Bus, first_late: Size, minutes: Minutes, walks: Map<Name, Minutes>, now: Int) {
  reported = bus.calls[first_late].due + minutes
  for index, edit call in bus.calls {
    // If the bus has caught up, the calls before the reported one can't come after it.
    expected = if index < first_late { min(call.expected, reported) } else { call.due + minutes }
    if walks.get(call.stop) is some(walk) and outruns_relief(call, expected, walk, now) {
      call.relief = none
    }

    call.expected = expected
  }
}

// Whether a bus has caught up so much that its relief, who is going by the old time, can't walk to
// the stop before it's gone.
fn outruns_relief(call: Call, expected: Minute, walk: Minutes, now: Int) -> Bool {
  now < call.expected and expected < call.expected and expected <= now + walk
}
