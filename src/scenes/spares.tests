// Calling a spare in, changing their terms and taking them off.
import server/scenarios { power_loss, start, stored_rows }
import ../samples { timetable_json, two_buses_json, with_shift_ends }
import ./replies { drivers_of, over_limit_in, past_shift_in, takeovers_in, unbooked_in }
import ./steps {
  add_driver, ask, card, overview_and_cards, put_spare, report, set_clock, take_off, tomorrow,
  tonight, with_evening, with_night, with_two_buses,
}

with scenarios

test "a spare who is called in relieves a driver who was over the limit, even after a restart" {
  added_at = each("23:10", "00:34")
  with_two_buses(now: "23:00", sue => {
    late = report(sue, "Market", "00:00", 10)
    expect takeovers_in(late) == ["00:10 N1 sam"] and over_limit_in(late) == ["bo 270"]

    set_clock(added_at)
    added = put_spare(sue, "tia", from: "00:30")
    expect added.status() == 200 and over_limit_in(added).is_empty()
    expect takeovers_in(added) == ["00:10 N1 sam", "00:40 N2 tia"]

    tias = card(sue, "tia")
    expect tias.json_at("entries")
      == `[{"type":"stand_by","stop":"Market","from":"00:30"},`
        + `{"type":"drive","bus":"N2","from":"00:40","from_stop":"Market","relieves":"bo",`
        + `"until":"03:00","to_stop":"Depot"}]`

    power_loss()
    start([])
    expect sue.get(tonight).body == added.body and card(sue, "tia").body == tias.body
  })
}

test "a spare who is called in needs time to walk to the bus, and takes none in the past" {
  added_at = each("00:35", "00:45")
  with_two_buses(now: "23:00", sue => {
    _ = report(sue, "Market", "00:00", 10)
    set_clock(added_at)
    added = put_spare(sue, "tia", from: "00:30")
    expect takeovers_in(added) == ["00:10 N1 sam"] and over_limit_in(added) == ["bo 270"]
  })
}

test "a spare who is held up keeps their requests, and has just the shift end that's given" {
  with_two_buses(now: "21:00", sue => {
    _ = ask(sue, "sam", ["01:00"])
    set_clock("23:00")
    changed = put_spare(sue, "sam", from: "00:20", shift_ends: "02:00")
    expect takeovers_in(changed) == ["00:40 N2 sam"] and over_limit_in(changed).is_empty()
    expect unbooked_in(changed) == ["sam", "ann"]
    expect changed.json_at("past_shift")
      == `[{"driver":"sam","shift_ends":"02:00","until":"03:00","minutes_over":60}]`
    expect put_spare(sue, "sam", from: "00:20").json_at("past_shift") == "[]"
  })
}

test "a spare whom a timetable would refuse is refused, and any field at fault is named" {
  with_two_buses(now: "23:00", sue => {
    (before, rows) = (overview_and_cards(sue), stored_rows("nights"))
    for (refused, field) in [
      (put_spare(sue, "tia", from: "00:30", stop: "Depot"), "stop"),
      (put_spare(sue, "tia", from: "24:30"), "from"),
      (put_spare(sue, "tia", from: "00:30", shift_ends: "00:30"), "shift_ends"),
      (put_spare(sue, "sam", from: "00:30", shift_ends: "23:59"), "shift_ends"),
      (sue.put("{tonight}/spares/tia", `{"stop":"Market"}`), "from"),
    ] {
      expect refused.status() == 400 and refused.text_at("field") == field
    }

    for name in ["ann", "Tia", "t".repeat(65)] {
      refused = put_spare(sue, name, from: "00:30")
      expect refused.status() == 400 and not refused.contains(`"field"`)
    }

    expect put_spare(add_driver(sue, "sam"), "sam", from: "00:30").status() == 403
    expect put_spare(sue, "tia", from: "00:30", night: tomorrow).status() == 404
    expect overview_and_cards(sue) == before and stored_rows("nights") == rows
  })
}

test "a night with 500 spares takes no more, but they can be changed" {
  others =
    List.filled_by(498, number => `,{"stop":"Market","from":"23:30","driver":` + "\"s{number}\"}")
  with_evening(sue => {
    _ = sue.put(tonight, two_buses_json().replace(`"23:30"}`, `"23:30"}` + others.join("")))
    expect put_spare(sue, "tia", from: "00:30").int_at("chains.size") == 500
    expect put_spare(sue, "una", from: "00:30").status() == 400
    expect put_spare(sue, "tia", from: "00:45").int_at("chains.size") == 500
  })
}

test "a spare's new terms have to allow the takeover that they've made" {
  with_two_buses(now: "00:00", sue => {
    before = overview_and_cards(sue)
    refused = put_spare(sue, "sam", from: "00:01")
    expect refused.status() == 409 and refused.text_at("error") == "undoes_takeovers"
    expect overview_and_cards(sue) == before

    changed = put_spare(sue, "sam", from: "00:00", shift_ends: "00:01")
    expect takeovers_in(changed) == ["00:00 N1 sam", "00:40 N2 ann"]
    expect past_shift_in(changed) == ["sam 149"]
  })
}

test "a spare who has driven is booked no more once they're given a shift end" {
  with_night(timetable_json(), ann_asks: ["23:00", "01:30"], now: "21:00", sue => {
    _ = ask(sue, "sam", ["00:00"])
    set_clock("00:30")
    expect takeovers_in(sue.get(tonight)) == ["23:00 N1 sam", "00:00 N1 ann", "02:00 N1 sam"]
    expect take_off(sue, "sam").status() == 409

    sent_home = put_spare(sue, "sam", from: "22:45", shift_ends: "00:30")
    expect takeovers_in(sent_home) == ["23:00 N1 sam", "00:00 N1 ann"]
    expect past_shift_in(sent_home).is_empty()
  })
}

test "replacing a timetable replaces the spares who were called in or changed" {
  with_two_buses(now: "22:00", sue => {
    before = overview_and_cards(sue)
    expect put_spare(sue, "tia", from: "23:00").status() == 200
    expect put_spare(sue, "sam", from: "00:20", shift_ends: "02:00").status() == 200
    expect sue.put(tonight, two_buses_json()).status() == 200
    expect overview_and_cards(sue) == before and card(sue, "tia").status() == 404
  })
}

test "a spare who is taken off loses their bookings, requests and shift end, but not their account" {
  timetable = with_shift_ends(two_buses_json(), [("sam", "04:00")])
  with_night(each(two_buses_json(), timetable), ann_asks: ["23:45"], now: "21:00", sue => {
    sam = add_driver(sue, "sam")
    _ = ask(sam, "sam", ["01:00"])
    set_clock("23:00")
    gone = take_off(sue, "sam")
    expect gone.status() == 200 and takeovers_in(gone).is_empty()
    expect unbooked_in(gone) == ["ann"] and over_limit_in(gone) == ["bo 270"]
    expect card(sam, "sam").status() == 404 and take_off(sue, "sam").status() == 404
    expect ask(sam, "sam", ["01:00"]).status() == 404

    expect takeovers_in(put_spare(sue, "sam", from: "23:30")) == ["00:00 N1 sam", "00:40 N2 ann"]
    expect card(sam, "sam").json_at("requests") == "[]"
      and not card(sam, "sam").contains("shift_ends")
  })
}

test "a spare keeps their place in the list until they're taken off" {
  with_two_buses(now: "23:00", sue => {
    sam_first: List<Text> = ["00:00 N1 sam", "00:40 N2 tia"]
    expect takeovers_in(put_spare(sue, "tia", from: "23:30")) == sam_first
    expect takeovers_in(put_spare(sue, "sam", from: "23:30", shift_ends: "05:00")) == sam_first

    _ = take_off(sue, "sam")
    expect takeovers_in(put_spare(sue, "sam", from: "23:30")) == ["00:00 N1 tia", "00:40 N2 sam"]
  })
}

test "only the supervisor takes anyone off, and only a spare" {
  with_two_buses(now: "23:00", sue => {
    (before, rows) = (overview_and_cards(sue), stored_rows("nights"))
    for name in ["zed", "ann", "Sam"] { expect take_off(sue, name).status() == 404 }
    expect take_off(add_driver(sue, "sam"), "sam").status() == 403
    expect take_off(sue, "sam", night: tomorrow).status() == 404
    expect overview_and_cards(sue) == before and stored_rows("nights") == rows
  })
}

test "a spare can be taken off until the minute of their first takeover" {
  with_two_buses(now: "23:00", sue => {
    _ = put_spare(sue, "tia", from: "23:30")
    set_clock("00:39")
    expect takeovers_in(take_off(sue, "tia")) == ["00:00 N1 sam"]

    before = overview_and_cards(sue)
    refused = take_off(sue, "sam")
    expect refused.status() == 409 and refused.text_at("error") == "undoes_takeovers"
    expect overview_and_cards(sue) == before
  })
}

test "a spare who never turned up can be taken off once their takeover has been undone" {
  with_two_buses(now: "00:05", sue => {
    expect take_off(sue, "sam").status() == 409
    expect report(sue, "Market", "00:00", 10, undo_takeovers: true).status() == 200
      and take_off(sue, "sam").status() == 200

    corrected = report(sue, "Market", "00:00", 0)
    expect drivers_of(corrected, 0) == ["ann 22:30-02:30"]
      and over_limit_in(corrected) == ["bo 270"]
  })
}
