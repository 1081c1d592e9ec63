// Requests for breaks, and whom ordinary booking relieves.
import json
import server/scenarios
import ../main { with_server }
import ../samples {
  small_timetable_json, timetable_json, two_buses_json, two_stops_json, with_shift_ends,
}
import ./replies { items_at, over_limit_in, past_shift_in, takeovers_in, unbooked_in }
import ./steps { add_driver, ask, card, log_in, put_spare, set_clock, tonight, with_evening }

with scenarios

test "a driver asks for a break, moves it and withdraws it" {
  with_server(() => {
    sue = log_in("sue")
    ann = add_driver(sue, "ann")
    _ = sue.put(tonight, timetable_json())
    expect ask(ann, "ann", ["23:45"]).text_at("requests.0.break_at") == "00:00"
    expect ask(ann, "ann", ["00:30", "00:30"]).int_at("requests.size") == 1
    expect card(sue, "sam").text_at("entries.1.from") == "01:00"
    expect ask(ann, "ann", []).int_at("entries.size") == 1
  })
}

test "a driver may ask for 24 times, but not 25" {
  times = List.filled_by(25, minute => "23:{minute.zero_pad(2)}")
  with_evening(sue => {
    _ = sue.put(tonight, two_buses_json())
    ann = add_driver(sue, "ann")
    asked = ask(ann, "ann", times[..24])
    answers = items_at(asked, "requests")
      .map(request => "{asked.text_at("{request}.status")} {asked.text_at("{request}.break_at")}")
    expect answers == List<Text>.filled(24, "booked 00:00")

    refused = ask(ann, "ann", times)
    expect refused.status() == 400 and refused.text_at("field") == "times"
    expect card(ann, "ann").body == asked.body
  })
}

test "a request that's sent when the night is over is unbooked, and changes no takeover" {
  with_evening(sue => {
    _ = sue.put(tonight, two_buses_json())
    set_clock("04:00")
    asked = ask(add_driver(sue, "ann"), "ann", ["23:45"])
    expect asked.status() == 200 and asked.text_at("requests.0.status") == "unbooked"

    night = sue.get(tonight)
    expect takeovers_in(night) == ["00:40 N2 sam"] and unbooked_in(night) == ["ann"]
  })
}

test "of buses that arrive in the same minute, the one that's listed first is served first" {
  route: List<(Text, Text)> = [("Depot", "22:30"), ("Market", "00:00"), ("Depot", "03:00")]
  var timetable = samples.parse(small_timetable_json([route, route]))
  timetable.buses.reverse()
  with_evening(sue => {
    night = sue.put(tonight, json.encode(timetable))
    expect takeovers_in(night) == ["00:00 N2 sam"] and over_limit_in(night) == ["ann 270"]
  })
}

test "a driver who passes the limit before and after her break is named twice" {
  with_evening(sue => {
    night = sue.put(tonight, two_buses_json().replace(`limit_minutes":240`, `limit_minutes":60`))
    expect takeovers_in(night) == ["00:00 N1 sam", "00:40 N2 ann"]
    expect over_limit_in(night).sorted() == ["ann 140", "ann 90", "bo 130", "sam 150"]

    anns = `{"driver":"ann","from":"22:30","until":"00:00","driving_minutes":90,"minutes_over":30},`
      + `{"driver":"ann","from":"00:40","until":"03:00","driving_minutes":140,"minutes_over":80}`
    expect night.json_at("over_limit").contains(anns)
    expect card(sue, "ann").json_at("over_limit") == "[{anns}]"
  })
}

test "a driver is named to the supervisor until an earlier break is booked" {
  with_server(() => {
    sue = log_in("sue")
    expect sue.put(tonight, timetable_json(driving_limit: 200)).text_at("over_limit.0.driver")
      == "bo"

    bo = add_driver(sue, "bo")
    _ = ask(bo, "bo", ["00:15"])
    expect sue.get(tonight).int_at("over_limit.size") == 0
    expect bo.get(tonight).status() == 403
  })
}

test "a spare who won't be on shift for a later call costs nobody an earlier relief" {
  with_evening(sue => {
    expect takeovers_in(sue.put(tonight, two_stops_json())) == ["01:00 N1 sam"]
    for changed in [
      put_spare(sue, "tia", from: "23:00", shift_ends: "01:30", stop: "Zoo"),
      put_spare(sue, "tia", from: "23:00", shift_ends: "02:00", stop: "Zoo"),
      put_spare(sue, "uma", from: "02:30", stop: "Zoo"),
    ] {
      expect takeovers_in(changed) == ["01:00 N1 sam"] and over_limit_in(changed).is_empty()
    }

    on_shift = put_spare(sue, "tia", from: "23:00", shift_ends: "02:01", stop: "Zoo")
    expect takeovers_in(on_shift) == ["02:00 N1 tia"] and past_shift_in(on_shift) == ["tia 119"]
  })
}

test "a spare takes a bus that will next reach their stop after their shift end" {
  timetable = small_timetable_json([
    [("Depot", "22:30"), ("Market", "01:00"), ("Market", "02:00"), ("Depot", "04:00")],
  ])

  with_evening(sue => {
    night = sue.put(tonight, with_shift_ends(timetable, [("sam", "01:30")]))
    expect takeovers_in(night) == ["01:00 N1 sam"] and over_limit_in(night).is_empty()
    expect past_shift_in(night) == ["sam 150"]
  })
}
