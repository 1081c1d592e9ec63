// Which plan a night with `plan_ahead` gets, and how it changes.
import server/scenarios { power_loss, start }
import ../samples { planned, tight_chain_json, two_buses_json, two_chances_json, with_shift_ends }
import ./replies { over_limit_in, past_shift_in, takeovers_in }
import ./steps { ask, card, put_spare, report, take_off, tonight, with_evening, with_night }

with scenarios

const whole_chain: List<Text> = ["01:00 N1 sam", "02:10 N2 ann"]

test "a plan relieves a driver early so that she can relieve another, even after a restart" {
  with_evening(sue => {
    ordinary = sue.put(tonight, tight_chain_json())
    expect takeovers_in(ordinary) == ["02:00 N1 sam"] and over_limit_in(ordinary) == ["bo 330"]

    plan = sue.put(tonight, planned(tight_chain_json()))
    expect takeovers_in(plan) == whole_chain
    expect over_limit_in(plan).is_empty() and past_shift_in(plan).is_empty()

    power_loss()
    start([])
    expect ask(sue, "ann", ["01:45"]).text_at("requests.0.status") == "not_driving"
    expect takeovers_in(sue.get(tonight)) == whole_chain
  })
}

test "a plan keeps a driver past her shift end to keep to the limit, but can't book her at it" {
  with_evening(sue => {
    plan = sue.put(tonight, planned(with_shift_ends(tight_chain_json(), [("ann", "02:11")])))
    named = `[{"driver":"ann","shift_ends":"02:11","until":"04:00","minutes_over":109}]`
    expect takeovers_in(plan) == whole_chain and plan.json_at("past_shift") == named
    expect card(sue, "ann").json_at("past_shift") == named
    expect card(sue, "bo").json_at("past_shift") == "[]"

    too_late = sue.put(tonight, planned(with_shift_ends(tight_chain_json(), [("ann", "02:10")])))
    expect takeovers_in(too_late) is ["01:00 N1 sam"] | ["02:00 N1 sam"]
    expect over_limit_in(too_late) == ["bo 330"] and past_shift_in(too_late).is_empty()
  })
}

test "the limit comes before a shift end and a request" {
  timetable = planned(with_shift_ends(two_buses_json(), [("ann", "00:40")]))
  with_night(timetable, ann_asks: ["23:45"], now: "21:00", sue => {
    plan = sue.get(tonight)
    expect takeovers_in(plan) == ["00:40 N2 sam"] and over_limit_in(plan).is_empty()
    expect plan.text_at("unbooked.0.driver") == "ann" and past_shift_in(plan) == ["ann 110"]
  })
}

test "a plan gets a driver home on time, with the spare who can finish her bus" {
  timetable = with_shift_ends(two_chances_json(), [("ann", "00:45"), ("sam", "02:00")])
    .replace(`"23:30"}`, `"23:30"},{"driver":"tia","stop":"Market","from":"23:45"}`)
  with_evening(sue => {
    plan = sue.put(tonight, planned(timetable))
    expect takeovers_in(plan) == ["00:00 N1 tia"] and past_shift_in(plan).is_empty()

    ordinary = sue.put(tonight, timetable)
    expect takeovers_in(ordinary).is_empty() and past_shift_in(ordinary) == ["ann 95"]
  })
}

test "a plan has a takeover only while a request calls for it, and as near the time as it can" {
  with_evening(sue => {
    expect takeovers_in(sue.put(tonight, planned(two_chances_json()))).is_empty()
    for (time, status) in [("00:30", "booked"), ("01:10", "not_driving")] {
      expect ask(sue, "ann", [time]).text_at("requests.0.status") == status
      expect takeovers_in(sue.get(tonight)) == ["01:00 N1 sam"]
    }

    _ = ask(sue, "ann", [])
    expect takeovers_in(sue.get(tonight)).is_empty()
  })
}

test "once the night has begun, a booking moves only if its break would be over an hour late" {
  with_night(planned(two_chances_json()), ann_asks: ["00:05"], now: "23:00", sue => {
    expect takeovers_in(sue.get(tonight)) == ["01:00 N1 sam"]
    expect takeovers_in(report(sue, "Market", "00:00", 5)) == ["01:05 N1 sam"]
    expect takeovers_in(report(sue, "Market", "00:00", 6)) == ["00:06 N1 sam"]
  })
}

test "before the night begins, a booking moves to the call that's nearest the time asked" {
  with_night(planned(two_chances_json()), ann_asks: ["00:05"], now: "22:00", sue => {
    expect takeovers_in(report(sue, "Market", "00:00", 5)) == ["00:05 N1 sam"]
  })
}

test "a planned takeover that's been made stands, even if it moves past its relief's shift end" {
  timetable = planned(with_shift_ends(tight_chain_json(), [("sam", "01:05")]))
  with_night(timetable, ann_asks: [], now: "01:20", sue => {
    before = sue.get(tonight)
    expect takeovers_in(before) == whole_chain and past_shift_in(before) == ["sam 175"]

    moved = report(sue, "Market", "01:00", 10)
    expect moved.status() == 200 and takeovers_in(moved) == ["01:10 N1 sam", "02:10 N2 ann"]
    expect past_shift_in(moved) == ["sam 185"]

    refused = report(sue, "Market", "01:00", 40)
    expect refused.status() == 409 and refused.text_at("error") == "undoes_takeovers"
  })
}

test "bookings that tie for best stay when the timetable is replaced" {
  // Either of N1's calls will do, until Ann's request settles it.
  timetable = planned(with_shift_ends(tight_chain_json(), [("ann", "02:10")]))
  time = each("01:00", "02:00")
  with_night(timetable, ann_asks: [time], now: "22:00", sue => {
    _ = ask(sue, "ann", [])
    expect takeovers_in(sue.get(tonight)) == ["{time} N1 sam"]
    expect takeovers_in(sue.put(tonight, timetable.replace("N2", "N9"))) == ["{time} N1 sam"]
  })
}

test "a planned night is planned again when its spares change" {
  with_night(planned(tight_chain_json()), ann_asks: [], now: "23:00", sue => {
    changed = put_spare(sue, "sam", from: "01:30")
    expect takeovers_in(changed) == ["02:10 N2 sam"] and over_limit_in(changed) == ["ann 330"]

    added = put_spare(sue, "tia", from: "01:45")
    expect takeovers_in(added) == ["02:10 N2 sam", "02:00 N1 tia"]
      and over_limit_in(added).is_empty()
  })
}

test "a plan gives the bookings of a spare who is taken off to another" {
  with_night(planned(tight_chain_json()), ann_asks: [], now: "23:00", sue => {
    expect takeovers_in(put_spare(sue, "tia", from: "23:00")) == whole_chain
    expect takeovers_in(take_off(sue, "sam")) == ["01:00 N1 tia", "02:10 N2 ann"]
  })
}
