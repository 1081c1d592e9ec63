// Who is passed over or named because of a shift end. planning_ahead.tests has how plans weigh
// them.
import server/scenarios
import ../samples { two_buses_json, with_shift_ends }
import ./replies { drivers_of, over_limit_in, past_shift_in, takeovers_in }
import ./steps { card, tonight, with_evening, with_night }

with scenarios

test "ordinary booking passes over a driver whose shift has ended" {
  timetable = with_shift_ends(two_buses_json(), [("ann", "00:40")])
  with_night(timetable, ann_asks: ["23:45"], now: "21:00", sue => {
    expect drivers_of(sue.get(tonight), 0) == ["ann 22:30-00:00", "sam 00:00-02:30"]
    expect over_limit_in(sue.get(tonight)) == ["bo 270"]

    anns = card(sue, "ann")
    expect anns.text_at("shift_ends") == "00:40" and anns.json_at("past_shift") == "[]"
    expect anns.int_at("entries.size") == 2 and anns.text_at("entries.1.type") == "meal_break"
    expect not card(sue, "bo").contains("shift_ends")
  })
}

test "a driver who would drive past their shift end is named, and on their own card alone" {
  timetable = with_shift_ends(two_buses_json(), [("ann", "00:41")])
  with_night(timetable, ann_asks: ["23:45"], now: "21:00", sue => {
    named = `[{"driver":"ann","shift_ends":"00:41","until":"03:00","minutes_over":139}]`
    expect sue.get(tonight).json_at("past_shift") == named
    expect card(sue, "ann").json_at("past_shift") == named
    expect card(sue, "bo").json_at("past_shift") == "[]"
  })
}

test "a spare whose shift end is given as null has none" {
  with_evening(sue => {
    loaded = sue.put(tonight, with_shift_ends(two_buses_json(), [("sam", "02:00")]))
    expect past_shift_in(loaded) == ["sam 60"]

    changed = sue.put("{tonight}/spares/sam", `{"stop":"Market","from":"23:30","shift_ends":null}`)
    expect takeovers_in(changed) == ["00:40 N2 sam"] and past_shift_in(changed).is_empty()

    sams = card(sue, "sam")
    expect sams.status() == 200 and not sams.contains("shift_ends")
  })
}
