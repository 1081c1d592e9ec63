// How a late report rebooks the night. See also sightings.tests and undoing.tests.
import server/scenarios
import ../main { with_server }
import ../samples { timetable_json }
import ./replies { drivers_of }
import ./steps { add_driver, ask, card, log_in, report, set_clock, tonight, with_two_buses }

with scenarios

test "the supervisor's late report changes the cards" {
  with_server(() => {
    sue = log_in("sue")
    cy = add_driver(sue, "cy")
    _ = sue.put(tonight, timetable_json())
    for driver in ["ann", "cy"] { _ = ask(sue, driver, ["23:45"]) }
    expect card(cy, "cy").text_at("entries.1.from") == "00:40"

    set_clock("00:02")
    expect report(cy, "Market", "00:00", 10).status() == 403
      and report(sue, "Market", "00:00", -1).status() == 400
    expect report(sue, "Market", "00:00", 10, undo_takeovers: true).json_at("buses.0")
      == `{"bus":"N1","minutes_late":10,"drivers":[{"driver":"ann","from":"22:30","until":"00:10"},`
        + `{"driver":"sam","from":"00:10","until":"02:40"}]}`
    expect card(cy, "cy").text_at("entries.1.from") == "01:40"
  })
}

test "a driver keeps their break when their bus enters service after the time they asked for" {
  with_server(() => {
    sue = log_in("sue")
    _ = sue.put(tonight, timetable_json())
    expect ask(sue, "ann", ["23:00"]).text_at("requests.0.break_at") == "23:00"

    expect report(sue, "Depot", "22:30", 31).status() == 200
    expect card(sue, "ann").json_at("requests")
      == `[{"driver":"ann","asked_for":"23:00","status":"booked","break_at":"23:31"}]`
  })
}

test "a takeover that a corrected report cancels is booked again if the bus waits for the walk" {
  with_two_buses(now: "23:55", sue => {
    _ = report(sue, "Market", "00:00", 10)
    expect drivers_of(report(sue, "Market", "00:00", 0), 0) == ["ann 22:30-02:30"]
    expect drivers_of(report(sue, "Market", "00:00", 1), 0)
      == ["ann 22:30-00:01", "sam 00:01-02:31"]
  })
}
