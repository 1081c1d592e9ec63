// The nights that tests share. "The sample" is `timetable_json`.
import json
import time
import ./booking
import ./clock { ClockTime, Minute }
import ./duties
import ./night { Night }
import ./timetable { ListedBus, ListedCall, ListedShiftEnd, ListedSpare, ListedStop, Timetable }

// Scenario tests start at 09:00 UTC on this day.
pub const date = time.Date { year: 2027, month: 3, day: 1 }

// Three buses, 20 minutes apart, pass Market once an hour, and Zoo half an hour later. Ann's leaves
// the depot at 22:30, is at Market from 23:00 to 02:00, and is back at 02:30. Bo's and Cy's follow.
// A break at Market takes 40 minutes with its walks.
pub fn timetable_json(driving_limit: Int = 300) -> Text {
  json.encode(Timetable {
    utc_offset_minutes: 0,
    driving_limit_minutes: driving_limit,
    break_minutes: 30,
    relief_stops: [ListedStop { stop: "Market", walk_minutes: 5 }],
    buses: [circuit("N1", "ann", 0), circuit("N2", "bo", 20), circuit("N3", "cy", 40)],
    spares: [ListedSpare { driver: "sam", stop: "Market", from: ClockTime(at("22:45")) }],
  })
}

fn circuit(bus: Str, driver: Str, minutes_behind: Int) -> ListedBus {
  stops = ["Depot", "Market", "Zoo", "Market", "Zoo", "Market", "Zoo", "Market", "Depot"]
  calls = List.filled_by(stops.size, index => {
    ListedCall { stop: stops[index], at: ClockTime(at("22:30") + minutes_behind + 30 * index) }
  })

  ListedBus { bus, driver, calls }
}

// A night with a limit of 240 and Sam spare at Market from 23:30. Ann has the first of these
// routes, as N1, and Bo has any second, as N2. Each call is a stop and its time.
pub fn small_timetable_json(routes: [List<(Text, Text)>]) -> Text {
  buses = List.filled_by(routes.size, index => {
    calls = routes[index].map(((stop, time)) => ListedCall { stop, at: ClockTime(at(time)) })
    ListedBus { bus: "N{index + 1}", driver: ["ann", "bo"][index], calls }
  })

  json.encode(Timetable {
    utc_offset_minutes: 0,
    driving_limit_minutes: 240,
    break_minutes: 30,
    relief_stops: [ListedStop { stop: "Market", walk_minutes: 5 }],
    buses,
    spares: [ListedSpare { driver: "sam", stop: "Market", from: ClockTime(at("23:30")) }],
  })
}

// README.md's night. If Ann asks for 23:45, Sam takes N1 at 00:00 and she takes N2 at 00:40.
pub fn two_buses_json() -> Text {
  small_timetable_json([
    [("Depot", "22:30"), ("Market", "00:00"), ("Depot", "02:30")],
    [("Depot", "22:30"), ("Market", "00:40"), ("Depot", "03:00")],
  ])
}

// Ann and Bo both pass the limit unless Sam takes N1 at 01:00, so that she can take N2 at 02:10.
pub fn tight_chain_json() -> Text {
  small_timetable_json([
    [("Depot", "22:30"), ("Market", "01:00"), ("Market", "02:00"), ("Depot", "04:00")],
    [("Depot", "22:30"), ("Market", "02:10"), ("Depot", "04:00")],
  ])
}

// Ann's N1 alone, which is within the limit, and passes Market twice.
pub fn two_chances_json() -> Text {
  small_timetable_json([
    [("Depot", "22:30"), ("Market", "00:00"), ("Market", "01:00"), ("Depot", "02:20")],
  ])
}

pub fn twelve_buses_json() -> Text { many_buses_json(12, minutes_apart: 5) }

// This many buses and three spares. Each first driver's shift ends 15 minutes after their bus does.
// Each call at Market is in the timetable `listings` times.
pub fn many_buses_json(bus_count: Size, minutes_apart: Int, listings: Int = 1) -> Text {
  buses = List.filled_by(bus_count, k => {
    (start, count, gap) = (at("22:30") + minutes_apart * k, 8 - k % 3, 50 + 10 * (k % 3))
    market = List.filled_by(count * listings, index => ListedCall {
      stop: "Market",
      at: ClockTime(start + 15 + gap * (index / listings)),
    })

    first = ListedCall { stop: "Depot", at: ClockTime(start) }
    last = ListedCall { stop: "Depot", at: ClockTime(start + 30 + gap * (count - 1)) }
    ListedBus { bus: "N{k}", driver: "d{k}", calls: [first] + market + [last] }
  })

  json.encode(Timetable {
    ..parse(small_timetable_json([])),
    buses,
    spares: List.filled_by(3, k => ListedSpare {
      driver: "s{k}",
      stop: "Market",
      from: ClockTime(at("23:30")),
    }),
    shift_ends: buses.map(bus => {
      ListedShiftEnd {
        driver: bus.driver,
        at: ClockTime(bus.calls[bus.calls.size - 1].at.minute + 15),
      }
    }),
  })
}

// Ann's N1 alone. It never meets a relief, so she passes the limit if it ends over 10 minutes late.
pub fn one_bus_json() -> Text {
  small_timetable_json([
    [("Depot", "22:30"), ("Zoo", "23:00"), ("Bridge", "00:00"), ("Depot", "02:20")],
  ])
}

// Ann's N1 alone. It never meets a relief, and is out for 270 minutes by the timetable.
pub fn long_run_json() -> Text {
  small_timetable_json([
    [("Depot", "22:30"), ("Zoo", "00:00"), ("Bridge", "01:30"), ("Depot", "03:00")],
  ])
}

// Ann's N1 alone, which passes the limit unless she's relieved. Zoo is a relief stop with no spare.
pub fn two_stops_json() -> Text {
  var timetable = parse(small_timetable_json([
    [("Depot", "22:30"), ("Market", "01:00"), ("Zoo", "02:00"), ("Depot", "04:00")],
  ]))
  timetable.relief_stops.push(ListedStop { stop: "Zoo", walk_minutes: 5 })
  json.encode(timetable)
}

// The same timetable, with these drivers' shifts ending at these times.
pub fn with_shift_ends(timetable: Str, ends: [(Str, Str)]) -> Text {
  shift_ends = ends.map(((driver, time)) => ListedShiftEnd { driver, at: ClockTime(at(time)) })
  json.encode(Timetable { ..parse(timetable), shift_ends })
}

// The same timetable, with `plan_ahead`.
pub fn planned(timetable: Str) -> Text {
  json.encode(Timetable { ..parse(timetable), plan_ahead: true })
}

pub fn parse(text: Str) -> Timetable {
  json.try_decode<Timetable>(text) else panic("not a timetable")
}

pub fn at(text: Str) -> Minute { (ClockTime.read(text) else panic("not a time")).minute }

pub fn load(text: Str) -> Night { json.decode<Timetable>(text).to_night(date) }

// The sample, with takeovers written in by hand. Each is the bus's position, the time at which the
// call is due, and who takes the wheel.
pub fn with_reliefs(reliefs: [(Int, Str, Str)], driving_limit: Int = 300) -> Night {
  var night = load(timetable_json(driving_limit))
  for (bus, due, driver) in reliefs {
    index =
      night.buses[bus].calls.find_where(call => call.due == at(due)) else panic("no such call")
    night.buses[bus].calls[index].relief = driver
  }

  night
}

// The sample, where Sam takes N1 at 00:00, and Ann then drives N3 from 00:40 until 03:10.
pub fn ann_takes_n3() -> Night { with_reliefs([(0, "00:00", "sam"), (2, "00:40", "ann")]) }

// Each takeover's time, bus and relief, in order of time.
pub fn takeovers(night: Night) -> List<Text> {
  duties.in_order(night)
    .filter(stint => stint.relieves is not none)
    .map(stint => "{ClockTime(stint.start)} {stint.bus} {stint.driver}")
}

// The sample, as it's booked at 21:00 when these drivers have asked for these times.
pub fn with_requests(asked: [(Str, Str)], driving_limit: Int = 300) -> Night {
  var night = load(timetable_json(driving_limit))
  for (driver, wanted) in asked { night.requests.get_or_insert(driver, []).push(at(wanted)) }
  booking.rebook(edit night, at("21:00"))
  night
}
