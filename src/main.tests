// These tests run the real server on a simulated network, disk and clock.
import tasks
import server/scenarios { Reply, TestClient, power_loss, run_command, start, stored_rows }
import server/verbs { Verbs }
import ./samples { one_bus_json, planned, timetable_json, two_buses_json, with_shift_ends }
import ./scenes/replies { drivers_of, over_limit_in, past_shift_in, takeovers_in, unbooked_in }
import ./scenes/steps {
  add_driver, ask, can_log_in, card, log_in, overview_and_cards, put_spare, report, set_clock,
  take_off, tomorrow, tonight, with_evening, with_night, with_two_buses,
}

with scenarios

pub const supervisor_settings: List<Text> = [
  "SUPERVISOR_NAME=sue",
  "SUPERVISOR_PASSWORD=sue password",
]

pub fn with_server(scene: fn()) { scenarios.run(main, settings: supervisor_settings, scene) }

test "a bad rank stops the start before any data is saved" {
  scenarios.run(main, autostart: false, settings: supervisor_settings, () => {
    for rank in ["0", "-1", "1001", "1.5", "two", ""] {
      outcome = run_command("DATA=data SUPERVISOR_RANK={rank}")
      expect outcome.exit_code == 2 and outcome.stderr.contains("SUPERVISOR_RANK")
    }

    // Sue can be added only once, so none of those starts added her.
    start(["SUPERVISOR_PASSWORD=another password"])
    expect not can_log_in("sue")
  })
}

// The server, with one more route that forgets to ask who is calling.
fn main_with_careless_route() -> u8 {
  serve_careless_route() catch e { panic("{e}") }
  0
}

fn serve_careless_route() {
  with saved_state.Store = database.open() {
    members.add_admin_from_env("SUPERVISOR_NAME", "SUPERVISOR_PASSWORD", database, supervisor_role)
    http_config = http.Config { staff_role: supervisor_role }
    http.serve("127.0.0.1", 8090, http_config, sign_in, http.coded_errors, router => {
      add_routes(edit router)
      router.write("POST /raise-limit", raise_limit)
    }, store: database.upkeep())
  }
}

fn raise_limit(caller: http.SignedIn<Text>, request: http.Request) -> http.Response {
  database.write(request, caller, (state, tx) => {
    var night = state.night_of(samples.date)
    night.driving_limit = 600
    state.book(samples.date, night, tx.now)
    http.empty(204)
  })
}

test "a driver's change to the timetable isn't saved, even if a route lets it through" {
  scenarios.run(main_with_careless_route, settings: supervisor_settings, () => {
    sue = log_in("sue")
    _ = sue.put(tonight, timetable_json(driving_limit: 200))
    expect add_driver(sue, "bo").post("/raise-limit", "").status() == 500
    expect sue.get(tonight).text_at("over_limit.0.driver") == "bo"
    expect sue.post("/raise-limit", "").status() == 204
  })
}

test "two sightings that arrive together give the same night in either order" {
  with_night(one_bus_json(), ann_asks: [], now: "00:30", sue => {
    replies = simulate(only: [], () => {
      tasks.map_index(2, index => if index == 0 {
        report(sue, "Bridge", "00:00", 25)
      } else {
        report(sue, "Zoo", "23:00", 5)
      })
    })

    expect replies.all(reply => reply.status() == 200)
      and over_limit_in(sue.get(tonight)) == ["ann 255"]
  })
}

test "a planned night's requests and report may arrive together" {
  with_server(() => {
    sue = log_in("sue")
    _ = sue.put(tonight, planned(timetable_json()))
    expect simulate(only: [], () => send_together(sue)).all(reply => reply.status() == 200)
    expect sue.get(tonight).int_at("buses.0.minutes_late") == 10
    for driver in ["ann", "bo", "cy"] { expect card(sue, driver).int_at("requests.size") == 1 }
    expect takeovers_in(sue.get(tonight)) == ["23:40 N3 sam", "00:20 N2 cy", "01:10 N1 bo"]
  })
}

// Three drivers' requests and a late report, all sent at once.
fn send_together(supervisor: TestClient) -> List<Reply> {
  drivers = ["ann", "bo", "cy"]
  tasks.map_index(drivers.size + 1, index => {
    if index < drivers.size {
      ask(supervisor, drivers[index], ["23:45"])
    } else {
      report(supervisor, "Market", "00:00", 10)
    }
  })
}

const chain_after_all_four = `[{"at":"00:10","bus":"N1","driver":"sam","relieves":"ann"},`
  + `{"at":"01:20","bus":"N2","driver":"ann","relieves":"bo"},`
  + `{"at":"02:40","bus":"N3","driver":"bo","relieves":"cy"}]`

test "requests and a report that arrive together make one chain" {
  with_server(() => {
    sue = log_in("sue")
    _ = sue.put(tonight, timetable_json())
    expect simulate(only: [], () => send_together(sue)).all(reply => reply.status() == 200)
    expect sue.get(tonight).json_at("chains.0.takeovers") == chain_after_all_four
  })
}

test "whatever fails, what was acknowledged is kept, and sending it again does no harm" {
  set_time_limit(5m)
  with_server(() => {
    sue = log_in("sue")
    _ = sue.put(tonight, timetable_json())
    replies = simulate(() => send_together(sue))
    for index, driver in ["ann", "bo", "cy"] {
      if replies[index].end is :status(200) {
        expect card(sue, driver).int_at("requests.size") == 1
      }
    }

    if replies[3].end is :status(200) {
      expect sue.get(tonight).int_at("buses.0.minutes_late") == 10
    }

    expect send_together(sue).all(reply => reply.status() == 200)
    expect sue.get(tonight).json_at("chains.0.takeovers") == chain_after_all_four
  })
}

test "a spare who is called in relieves a driver who was over the limit, even after a restart" {
  added_at = each("23:10", "00:34")
  with_two_buses(now: "23:00", sue => {
    late = report(sue, "Market", "00:00", 10)
    expect takeovers_in(late) == ["00:10 N1 sam"] and over_limit_in(late) == ["bo 270"]

    set_clock(added_at)
    added = put_spare(sue, "tia", from: "00:30")
    expect added.status() == 200 and over_limit_in(added).is_empty()
    expect takeovers_in(added) == ["00:10 N1 sam", "00:40 N2 tia"]

    tias = card(sue, "tia")
    expect tias.json_at("entries")
      == `[{"type":"stand_by","stop":"Market","from":"00:30"},`
        + `{"type":"drive","bus":"N2","from":"00:40","from_stop":"Market","relieves":"bo",`
        + `"until":"03:00","to_stop":"Depot"}]`

    power_loss()
    start([])
    expect sue.get(tonight).body == added.body and card(sue, "tia").body == tias.body
  })
}

test "a spare who is called in needs time to walk to the bus, and takes none in the past" {
  added_at = each("00:35", "00:45")
  with_two_buses(now: "23:00", sue => {
    _ = report(sue, "Market", "00:00", 10)
    set_clock(added_at)
    added = put_spare(sue, "tia", from: "00:30")
    expect takeovers_in(added) == ["00:10 N1 sam"] and over_limit_in(added) == ["bo 270"]
  })
}

test "a spare who is held up keeps their requests, and has just the shift end that's given" {
  with_two_buses(now: "21:00", sue => {
    _ = ask(sue, "sam", ["01:00"])
    set_clock("23:00")
    changed = put_spare(sue, "sam", from: "00:20", shift_ends: "02:00")
    expect takeovers_in(changed) == ["00:40 N2 sam"] and over_limit_in(changed).is_empty()
    expect unbooked_in(changed) == ["sam", "ann"]
    expect changed.json_at("past_shift")
      == `[{"driver":"sam","shift_ends":"02:00","until":"03:00","minutes_over":60}]`
    expect put_spare(sue, "sam", from: "00:20").json_at("past_shift") == "[]"
  })
}

test "a spare whom a timetable would refuse is refused, and any field at fault is named" {
  with_two_buses(now: "23:00", sue => {
    (before, rows) = (overview_and_cards(sue), stored_rows("nights"))
    for (refused, field) in [
      (put_spare(sue, "tia", from: "00:30", stop: "Depot"), "stop"),
      (put_spare(sue, "tia", from: "24:30"), "from"),
      (put_spare(sue, "tia", from: "00:30", shift_ends: "00:30"), "shift_ends"),
      (put_spare(sue, "sam", from: "00:30", shift_ends: "23:59"), "shift_ends"),
      (sue.put("{tonight}/spares/tia", `{"stop":"Market"}`), "from"),
    ] {
      expect refused.status() == 400 and refused.text_at("field") == field
    }

    for name in ["ann", "Tia", "t".repeat(65)] {
      refused = put_spare(sue, name, from: "00:30")
      expect refused.status() == 400 and not refused.contains(`"field"`)
    }

    expect put_spare(add_driver(sue, "sam"), "sam", from: "00:30").status() == 403
    expect put_spare(sue, "tia", from: "00:30", night: tomorrow).status() == 404
    expect overview_and_cards(sue) == before and stored_rows("nights") == rows
  })
}

test "a night with 500 spares takes no more, but they can be changed" {
  others =
    List.filled_by(498, number => `,{"stop":"Market","from":"23:30","driver":` + "\"s{number}\"}")
  with_evening(sue => {
    _ = sue.put(tonight, two_buses_json().replace(`"23:30"}`, `"23:30"}` + others.join("")))
    expect put_spare(sue, "tia", from: "00:30").int_at("chains.size") == 500
    expect put_spare(sue, "una", from: "00:30").status() == 400
    expect put_spare(sue, "tia", from: "00:45").int_at("chains.size") == 500
  })
}

test "a spare's new terms have to allow the takeover that they've made" {
  with_two_buses(now: "00:00", sue => {
    before = overview_and_cards(sue)
    refused = put_spare(sue, "sam", from: "00:01")
    expect refused.status() == 409 and refused.text_at("error") == "undoes_takeovers"
    expect overview_and_cards(sue) == before

    changed = put_spare(sue, "sam", from: "00:00", shift_ends: "00:01")
    expect takeovers_in(changed) == ["00:00 N1 sam", "00:40 N2 ann"]
    expect past_shift_in(changed) == ["sam 149"]
  })
}

test "replacing a timetable replaces the spares who were called in or changed" {
  with_two_buses(now: "22:00", sue => {
    before = overview_and_cards(sue)
    expect put_spare(sue, "tia", from: "23:00").status() == 200
    expect put_spare(sue, "sam", from: "00:20", shift_ends: "02:00").status() == 200
    expect sue.put(tonight, two_buses_json()).status() == 200
    expect overview_and_cards(sue) == before and card(sue, "tia").status() == 404
  })
}

test "a spare who is taken off loses their bookings, requests and shift end, but not their account" {
  timetable = with_shift_ends(two_buses_json(), [("sam", "04:00")])
  with_night(each(two_buses_json(), timetable), ann_asks: ["23:45"], now: "21:00", sue => {
    sam = add_driver(sue, "sam")
    _ = ask(sam, "sam", ["01:00"])
    set_clock("23:00")
    gone = take_off(sue, "sam")
    expect gone.status() == 200 and takeovers_in(gone).is_empty()
    expect unbooked_in(gone) == ["ann"] and over_limit_in(gone) == ["bo 270"]
    expect card(sam, "sam").status() == 404 and take_off(sue, "sam").status() == 404
    expect ask(sam, "sam", ["01:00"]).status() == 404

    expect takeovers_in(put_spare(sue, "sam", from: "23:30")) == ["00:00 N1 sam", "00:40 N2 ann"]
    expect card(sam, "sam").json_at("requests") == "[]"
      and not card(sam, "sam").contains("shift_ends")
  })
}

test "a spare keeps their place in the list until they're taken off" {
  with_two_buses(now: "23:00", sue => {
    sam_first: List<Text> = ["00:00 N1 sam", "00:40 N2 tia"]
    expect takeovers_in(put_spare(sue, "tia", from: "23:30")) == sam_first
    expect takeovers_in(put_spare(sue, "sam", from: "23:30", shift_ends: "05:00")) == sam_first

    _ = take_off(sue, "sam")
    expect takeovers_in(put_spare(sue, "sam", from: "23:30")) == ["00:00 N1 tia", "00:40 N2 sam"]
  })
}

test "only the supervisor takes anyone off, and only a spare" {
  with_two_buses(now: "23:00", sue => {
    (before, rows) = (overview_and_cards(sue), stored_rows("nights"))
    for name in ["zed", "ann", "Sam"] { expect take_off(sue, name).status() == 404 }
    expect take_off(add_driver(sue, "sam"), "sam").status() == 403
    expect take_off(sue, "sam", night: tomorrow).status() == 404
    expect overview_and_cards(sue) == before and stored_rows("nights") == rows
  })
}

test "a spare can be taken off until the minute of their first takeover" {
  with_two_buses(now: "23:00", sue => {
    _ = put_spare(sue, "tia", from: "23:30")
    set_clock("00:39")
    expect takeovers_in(take_off(sue, "tia")) == ["00:00 N1 sam"]

    before = overview_and_cards(sue)
    refused = take_off(sue, "sam")
    expect refused.status() == 409 and refused.text_at("error") == "undoes_takeovers"
    expect overview_and_cards(sue) == before
  })
}

test "a spare who never turned up can be taken off once their takeover has been undone" {
  with_two_buses(now: "00:05", sue => {
    expect take_off(sue, "sam").status() == 409
    expect report(sue, "Market", "00:00", 10, undo_takeovers: true).status() == 200
      and take_off(sue, "sam").status() == 200

    corrected = report(sue, "Market", "00:00", 0)
    expect drivers_of(corrected, 0) == ["ann 22:30-02:30"]
      and over_limit_in(corrected) == ["bo 270"]
  })
}

test "a spare who has driven is booked no more once they're given a shift end" {
  with_night(timetable_json(), ann_asks: ["23:00", "01:30"], now: "21:00", sue => {
    _ = ask(sue, "sam", ["00:00"])
    set_clock("00:30")
    expect takeovers_in(sue.get(tonight)) == ["23:00 N1 sam", "00:00 N1 ann", "02:00 N1 sam"]
    expect take_off(sue, "sam").status() == 409

    sent_home = put_spare(sue, "sam", from: "22:45", shift_ends: "00:30")
    expect takeovers_in(sent_home) == ["23:00 N1 sam", "00:00 N1 ann"]
    expect past_shift_in(sent_home).is_empty()
  })
}

test "changes of spares that arrive together with a report and a request are all kept" {
  with_two_buses(now: "23:00", sue => {
    replies = simulate(only: [], () => tasks.map_index(4, index => match index {
      0 => take_off(sue, "sam")
      1 => put_spare(sue, "tia", from: "23:30", shift_ends: "02:00")
      2 => report(sue, "Market", "00:00", 10)
      else => ask(sue, "bo", ["00:30"])
    }))

    expect replies.all(reply => reply.status() == 200) and card(sue, "sam").status() == 404
    night = sue.get(tonight)
    expect takeovers_in(night) == ["00:10 N1 tia"] and past_shift_in(night) == ["tia 40"]
    expect unbooked_in(night) == ["bo"]
  })
}
