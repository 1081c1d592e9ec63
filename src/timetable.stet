// What the supervisor loads, and the checks that turn it into a Night.
import error
import json { Json }
import time
import ./clock { ClockTime, Minute, Minutes, PositiveMinutes }
import ./night { Bus, Call, Driver, Name, Night, Spare }
import ./soundness { is_in_order, is_unbooked, is_well_formed }

pub data ListedStop { stop: Name, walk_minutes: Minutes }
pub data ListedCall { stop: Name, at: ClockTime }
pub data ListedBus { bus: Name, driver: Driver, calls: List<ListedCall> }
pub data ListedSpare { driver: Driver, stop: Name, from: ClockTime }
pub data ListedShiftEnd { driver: Driver, at: ClockTime }

// Booking looks through a stop's waiting drivers at each call, so their number is limited.
pub const most_spares = 500
type Spares = List<ListedSpare> where it.size <= most_spares

pub data Timetable is Json {
  utc_offset_minutes: time.Offset,
  driving_limit_minutes: PositiveMinutes,
  break_minutes: PositiveMinutes,
  relief_stops: List<ListedStop>,
  buses: List<ListedBus>,
  spares: Spares,
  shift_ends: List<ListedShiftEnd> = [],
  plan_ahead: Bool = false,
}

// Returns the night with nothing booked, or fails with a 400 that names the field at fault.
pub fn Timetable.to_night(self, date: time.Date) -> Night {
  claim if succeeds {
    is_well_formed(result) and every bus in result.buses { is_unbooked(bus) }
  }

  refuse_duplicates("relief_stops", "stop", @relief_stops.map(listed => listed.stop))
  refuse_duplicates("buses", "bus", @buses.map(listed => listed.bus))
  first_drivers = @buses.map(listed => listed.driver)
  refuse_duplicates("buses", "driver", first_drivers)
  refuse_duplicates("spares", "driver", @spares.map(listed => listed.driver), taken: first_drivers)

  walks = Map.of(@relief_stops, listed => (listed.stop, listed.walk_minutes))
  var buses = List<Bus>(), spares = List<Spare>()
  for index, listed in @buses { buses.push(listed.to_bus("buses[{index}]")) }
  for index, listed in @spares {
    check_spare_stop("spares[{index}].stop", listed.stop, walks)
    spares.push(Spare { driver: listed.driver, stop: listed.stop, from: listed.from.minute })
  }

  shift_ends = read_shift_ends(@shift_ends, buses, spares)
  Night {
    noon: clock.noon(date, @utc_offset_minutes),
    driving_limit: @driving_limit_minutes,
    shortest_break: @break_minutes,
    walks,
    buses,
    spares,
    shift_ends,
    plans_ahead: @plan_ahead,
  }
}

fn read_shift_ends(ends: [ListedShiftEnd], buses: [Bus], spares: [Spare]) -> Map<Driver, Minute> {
  refuse_duplicates("shift_ends", "driver", ends.map(listed => listed.driver))

  var starts = Map.of(buses, bus => (bus.first_driver, bus.calls[0].due))
  for spare in spares { starts[spare.driver] = spare.from }
  for index, listed in ends {
    start = starts.get(listed.driver)
      else fail invalid("shift_ends[{index}].driver", "isn't working that night")
    check_shift_end("shift_ends[{index}].at", listed.at, start)
  }

  Map.of(ends, listed => (listed.driver, listed.at.minute))
}

// A spare waits at a relief stop. This and the next check also apply when the spares are changed.
pub fn check_spare_stop(field: Str, stop: Name, walks: Map<Name, Minutes>) {
  if not walks.has(stop) { fail invalid(field, "isn't a relief stop") }
}

pub fn check_shift_end(field: Str, end: ClockTime, start: Minute) {
  if end.minute <= start {
    fail invalid(field, "must be after the driver is due to start")
  }
}

fn ListedBus.to_bus(self, path: Str) -> Bus {
  claim if succeeds {
    result.name == @bus
      and result.first_driver == @driver
      and is_in_order(result)
      and is_unbooked(result)
  }

  if @calls.size < 2 {
    fail invalid("{path}.calls", "must have a first and a last call")
  }

  for index in 1..@calls.size {
    if @calls[index].at.minute < @calls[index - 1].at.minute {
      fail invalid("{path}.calls[{index}].at", "is earlier than the call before it")
    }
  }

  calls =
    @calls.map(call => Call { stop: call.stop, due: call.at.minute, expected: call.at.minute })
  Bus { name: @bus, first_driver: @driver, calls }
}

fn refuse_duplicates(list: Str, field: Str, names: [Text], taken: [Text] = []) {
  claim succeeds
    == (names.all_distinct(name => name) and every name in names { not taken.has(name) })

  var seen = Set.of(taken)
  for index, name in names {
    invariant every other: Text {
      seen.has(other) == (taken.has(other) or names[..index].has(other))
    }

    if seen.has(name) { fail invalid("{list}[{index}].{field}", "is listed twice") }
    seen.add(name)
  }
}

fn invalid(field: Str, take reason: error.Sentence) -> error.Error {
  error.with_field(error.bad_request(reason), field)
}
