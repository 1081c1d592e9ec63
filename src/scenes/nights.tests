// Loading, replacing, listing and deleting a night.
import json
import time
import server/scenarios { stored_rows }
import ../main { with_server }
import ../samples { planned, tight_chain_json, timetable_json, two_buses_json, with_shift_ends }
import ./replies { over_limit_in, takeovers_in }
import ./steps { ask, card, log_in, report, set_clock, tonight, with_evening, with_two_buses }

with scenarios

test "a faulty timetable is refused, and the field is named" {
  with_server(() => {
    sue = log_in("sue")
    for name in [`"ann"`, `"Bo"`, `""`] {
      reply = sue.put(tonight, timetable_json().replace(`"bo"`, name))
      expect reply.status() == 400 and reply.text_at("field") == "buses[1].driver"
    }

    expect stored_rows("nights").is_empty()
  })
}

test "a faulty shift end or plan_ahead is refused, and the field is named" {
  with_evening(sue => {
    night = planned(tight_chain_json())
    for (timetable, field) in [
      (with_shift_ends(night, [("zed", "03:00")]), "shift_ends[0].driver"),
      (with_shift_ends(night, [("ann", "02:11"), ("ann", "03:00")]), "shift_ends[1].driver"),
      (with_shift_ends(night, [("ann", "22:30")]), "shift_ends[0].at"),
      (with_shift_ends(night, [("sam", "23:30")]), "shift_ends[0].at"),
      (night.replace("true", `"yes"`), "plan_ahead"),
    ] {
      reply = sue.put(tonight, timetable)
      expect reply.status() == 400 and reply.text_at("field") == field
    }
  })
}

test "a timetable can be replaced until the night begins, and requests are kept" {
  with_server(() => {
    sue = log_in("sue")
    _ = sue.put(tonight, timetable_json())
    _ = ask(sue, "ann", ["00:00"])

    set_clock("22:29")
    replaced = sue.put(tonight, timetable_json().replace("N1", "N9"))
    expect replaced.text_at("chains.0.takeovers.0.bus") == "N9"

    set_clock("22:30")
    expect sue.put(tonight, timetable_json()).text_at("error") == "night_begun"
  })
}

test "loading a timetable again drops its forecasts, and the requests of a driver who has gone" {
  with_two_buses(now: "22:00", sue => {
    late = report(sue, "Market", "00:00", 10)
    expect takeovers_in(late) == ["00:10 N1 sam"] and over_limit_in(late) == ["bo 270"]

    again = sue.put(tonight, two_buses_json())
    expect again.int_at("buses.0.minutes_late") == 0 and over_limit_in(again).is_empty()
    expect takeovers_in(again) == ["00:00 N1 sam", "00:40 N2 ann"]

    expect sue.put(tonight, two_buses_json().replace(`"ann"`, `"cy"`)).status() == 200
    expect card(sue, "ann").status() == 404

    expect takeovers_in(sue.put(tonight, two_buses_json())) == ["00:40 N2 sam"]
    expect card(sue, "ann").json_at("requests") == "[]"
  })
}

test "a wrong UTC offset can be corrected, even if that puts its bookings in the past" {
  with_server(() => {
    sue = log_in("sue")
    _ = sue.put(tonight, timetable_json().replace(`offset_minutes":0`, `offset_minutes":-300`))
    _ = ask(sue, "ann", ["23:00"])

    set_clock("23:10")
    corrected = sue.put(tonight, timetable_json())
    expect corrected.status() == 200 and corrected.text_at("chains.0.takeovers.0.at") == "00:00"
  })
}

test "nights are listed newest first, until they're deleted" {
  with_server(() => {
    sue = log_in("sue")
    for path in [tonight, "/nights/9999-12-31", "/nights/0000-01-01"] {
      _ = sue.put(path, timetable_json())
    }

    expect sue.get("/nights").json_at("nights") == `["9999-12-31","2027-03-01","0000-01-01"]`
    expect sue.delete(tonight).status() == 204
    expect sue.delete(tonight).status() == 404 and sue.get(tonight).status() == 404
    expect sue.get("/nights").int_at("nights.size") == 2
  })
}

test "nights are listed 100 to a page" {
  new_year = time.Date { year: 2030, month: 1, day: 1 }
  dates = List.filled_by(101, day => "{new_year.plus_days(day) else panic("out of range")}")
  expect dates[100] == "2030-04-11"
  with_evening(sue => {
    for date in dates {
      expect sue.put("/nights/{date}", two_buses_json()).status() == 200
    }

    first = sue.get("/nights")
    expect first.json_at("nights") == json.encode(dates[1..].reversed())
    expect sue.get("/nights?from={first.text_at("next").percent_encode()}").body
      == `{"nights":["2030-01-01"]}`
  })
}

test "a wrong timetable can be deleted until its first takeover" {
  with_server(() => {
    sue = log_in("sue")
    _ = sue.put(tonight, timetable_json())
    _ = ask(sue, "ann", ["23:00"])
    set_clock("22:59")
    expect sue.delete(tonight).status() == 204
  })
}

test "once a takeover has been made, a night can't be deleted until its last bus is in" {
  with_server(() => {
    sue = log_in("sue")
    _ = sue.put(tonight, timetable_json())
    _ = ask(sue, "ann", ["23:00"])

    set_clock("23:00")
    expect sue.delete(tonight).status() == 409
    expect card(sue, "sam").text_at("entries.1.bus") == "N1"

    // N3 is the last bus by the timetable, at 03:10, but N1 will now be out until 03:30.
    _ = report(sue, "Market", "00:00", 60)
    set_clock("03:29")
    expect sue.delete(tonight).text_at("error") == "night_under_way"
    set_clock("03:30")
    expect sue.delete(tonight).status() == 204
  })
}
