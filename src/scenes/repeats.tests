// Writes that change nothing, which should move nobody.
import server/scenarios
import ../samples { many_buses_json, planned, small_timetable_json }
import ./replies { takeovers_in }
import ./steps { ask, report, set_clock, tonight, with_evening, with_night }

with scenarios

test "asking for the breaks that a driver already has, or for none again, leaves a large plan" {
  set_time_limit(5m)
  with_evening(sue => {
    loaded = sue.put(tonight, planned(many_buses_json(13, minutes_apart: 6)))
    expect ask(sue, "d0", []).status() == 200
    expect takeovers_in(sue.get(tonight)) == takeovers_in(loaded)
    expect sue.get(tonight).body == loaded.body

    expect ask(sue, "d1", ["01:00", "02:00"]).status() == 200
    asked = sue.get(tonight)
    expect ask(sue, "d1", ["02:00", "01:00", "01:00"]).status() == 200
    expect sue.get(tonight).body == asked.body
  })
}

test "loading a timetable again leaves its plan, even if its calls are listed twice" {
  set_time_limit(5m)
  timetable = planned(many_buses_json(14, minutes_apart: 5, listings: 2))
  with_evening(sue => {
    (first, second) = (sue.put(tonight, timetable), sue.put(tonight, timetable))
    expect takeovers_in(second) == takeovers_in(first) and second.body == first.body
  })
}

test "loading a timetable again keeps a takeover that's too near to book afresh" {
  ordinary = small_timetable_json([[("Depot", "23:28"), ("Market", "23:30"), ("Depot", "03:29")]])

  timetable = each(ordinary, planned(ordinary))
  with_night(timetable, ann_asks: [], now: "23:27", sue => {
    expect takeovers_in(sue.get(tonight)) == ["23:30 N1 sam"]
    expect takeovers_in(sue.put(tonight, timetable)) == ["23:30 N1 sam"]
  })
}

test "a report that a bus came just when it was expected leaves a large plan" {
  set_time_limit(5m)
  with_evening(sue => {
    loaded = sue.put(tonight, planned(many_buses_json(18, minutes_apart: 5)))
    for now in ["22:34", "22:35"] {
      set_clock(now)
      expect takeovers_in(report(sue, "Depot", "22:35", 0)) == takeovers_in(loaded)
    }
  })
}
