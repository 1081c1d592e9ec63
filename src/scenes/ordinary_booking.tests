// Requests for breaks, and whom ordinary booking relieves.
import server/scenarios
import ../main { with_server }
import ../samples { small_timetable_json, timetable_json, two_stops_json, with_shift_ends }
import ./replies { over_limit_in, past_shift_in, takeovers_in }
import ./steps { add_driver, ask, card, log_in, put_spare, tonight, with_evening }

with scenarios

test "a driver asks for a break, moves it and withdraws it" {
  with_server(() => {
    sue = log_in("sue")
    ann = add_driver(sue, "ann")
    _ = sue.put(tonight, timetable_json())
    expect ask(ann, "ann", ["23:45"]).text_at("requests.0.break_at") == "00:00"
    expect ask(ann, "ann", ["00:30", "00:30"]).int_at("requests.size") == 1
    expect card(sue, "sam").text_at("entries.1.from") == "01:00"
    expect ask(ann, "ann", []).int_at("entries.size") == 1
  })
}

test "a driver is named to the supervisor until an earlier break is booked" {
  with_server(() => {
    sue = log_in("sue")
    expect sue.put(tonight, timetable_json(driving_limit: 200)).text_at("over_limit.0.driver")
      == "bo"

    bo = add_driver(sue, "bo")
    _ = ask(bo, "bo", ["00:15"])
    expect sue.get(tonight).int_at("over_limit.size") == 0
    expect bo.get(tonight).status() == 403
  })
}

test "a spare who won't be on shift for a later call costs nobody an earlier relief" {
  with_evening(sue => {
    expect takeovers_in(sue.put(tonight, two_stops_json())) == ["01:00 N1 sam"]
    for changed in [
      put_spare(sue, "tia", from: "23:00", shift_ends: "01:30", stop: "Zoo"),
      put_spare(sue, "tia", from: "23:00", shift_ends: "02:00", stop: "Zoo"),
      put_spare(sue, "uma", from: "02:30", stop: "Zoo"),
    ] {
      expect takeovers_in(changed) == ["01:00 N1 sam"] and over_limit_in(changed).is_empty()
    }

    on_shift = put_spare(sue, "tia", from: "23:00", shift_ends: "02:01", stop: "Zoo")
    expect takeovers_in(on_shift) == ["02:00 N1 tia"] and past_shift_in(on_shift) == ["tia 119"]
  })
}

test "a spare takes a bus that will next reach their stop after their shift end" {
  timetable = small_timetable_json([
    [("Depot", "22:30"), ("Market", "01:00"), ("Market", "02:00"), ("Depot", "04:00")],
  ])

  with_evening(sue => {
    night = sue.put(tonight, with_shift_ends(timetable, [("sam", "01:30")]))
    expect takeovers_in(night) == ["01:00 N1 sam"] and over_limit_in(night).is_empty()
    expect past_shift_in(night) == ["sam 150"]
  })
}
