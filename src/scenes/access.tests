// Who may call each route, and what a driver can't see.
import json
import server/access_test { Customer }
import server/request_search
import server/scenarios { anonymous, stored_rows }
import server/two_worlds
import ../main { with_server }
import ../samples { timetable_json, with_shift_ends }
import ./steps { add_driver, ask, card, log_in, put_spare, report, tomorrow, tonight }

with scenarios

test "the supervisor loads a night, and a stranger can't" {
  with_server(() => {
    expect anonymous().put(tonight, timetable_json()).status() == 401
    expect log_in("sue").put(tonight, timetable_json()).status() == 200
    expect stored_rows("nights").size == 1
  })
}

test "a card is only for its driver and the supervisor" {
  with_server(() => {
    sue = log_in("sue")
    (ann, zed) = (add_driver(sue, "ann"), add_driver(sue, "zed"))
    expect card(ann, "ann").status() == 404

    _ = sue.put(tonight, timetable_json(driving_limit: 200))
    expect card(ann, "ann").text_at("entries.0.relieved_by") == "sam"
    expect card(sue, "ann").body == card(ann, "ann").body
    expect card(ann, "bo").status() == 403 and card(zed, "ann").status() == 403
    expect card(zed, "zed").status() == 404
    expect card(anonymous(), "ann").status() == 401
  })
}

test "only the supervisor asks for someone else's break" {
  with_server(() => {
    sue = log_in("sue")
    _ = sue.put(tonight, timetable_json())
    expect ask(add_driver(sue, "ann"), "bo", ["00:00"]).status() == 403
    expect ask(sue, "bo", ["00:00"]).status() == 200
    expect ask(sue, "zed", ["00:00"]).status() == 404
    expect ask(sue, "bo", ["25:00"]).status() == 400
  })
}

// A driver who works a night of their own.
fn set_up_driver(name: Str) -> Customer {
  sue = log_in("sue")
  driver = add_driver(sue, name)
  night = if name == access_test.names[0] { tonight } else { tomorrow }
  timetable = with_shift_ends(timetable_json(), [("ann", "02:00"), ("sam", "04:00")])
  _ = sue.put(night, timetable.replace(`"ann"`, json.quote(name)).replace("Depot", "{name} depot"))
  _ = ask(driver, name, ["23:45"], night)
  _ = report(sue, "Market", "00:00", 5, night: night)
  _ = put_spare(sue, "tia", from: "00:30", shift_ends: "04:00", night: night)
  _ = card(driver, name, night)
  Customer {
    people: [driver],
    staff: [sue],
    staff_only: [
      "/drivers", "/drivers/:name", "/nights", "/nights/:date", "/nights/:date/late-reports",
      "/nights/:date/spares/:driver",
    ],
  }
}

test "each route keeps drivers apart, and out of the supervisor's work" {
  set_time_limit(5m)
  access_test.run(with_server, set_up_driver)
}

test "no sequence of requests breaks a rule" (seed: request_search.Seed) {
  request_search.run(with_server, seed, set_up_driver)
}

test "a driver can't tell which time another asked for, if it books the same break" {
  set_time_limit(5m)
  two_worlds.run(with_server, worlds => {
    sue = log_in("sue")
    (ann, bo, zed) = (add_driver(sue, "ann"), add_driver(sue, "bo"), add_driver(sue, "zed"))
    _ = sue.put(tonight, timetable_json())
    _ = ask(ann, "ann", ["23:45"])
    reply = worlds.secretly_either(
      owner: bo,
      outsiders: [ann, zed, anonymous()],
      () => ask(bo, "bo", ["00:30"]),
      () => ask(bo, "bo", ["01:10", "05:00"]),
    )
    expect reply.text_at("requests.0.break_at") == "01:20"
    worlds.also_get(["{tonight}/drivers/ann/card", "{tonight}/drivers/bo/card"])
  })
}
