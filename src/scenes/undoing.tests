// Reports that would undo a takeover that's been made.
import json
import server/scenarios { checkpoint, stored_rows }
import ../samples { two_buses_json }
import ./replies { drivers_of, over_limit_in }
import ./steps { overview_and_cards, report, tonight, with_night, with_two_buses }

with scenarios

test "a report that would undo takeovers is refused until the supervisor insists" {
  with_two_buses(now: "00:50", sue => {
    (before, rows) = (overview_and_cards(sue), stored_rows("nights"))
    refused = report(sue, "Market", "00:00", 100)
    expect refused.status() == 409 and refused.text_at("error") == "undoes_takeovers"
    expect refused.text_at("message")
      == "This would undo 2 takeovers. The earliest is at 00:00 on N1, where sam relieves ann. "
        + `If the report is right, send it again with "undo_takeovers": true.`
    expect overview_and_cards(sue) == before and stored_rows("nights") == rows

    done = report(sue, "Market", "00:00", 100, undo_takeovers: true)
    expect drivers_of(done, 0) == ["ann 22:30-01:40", "sam 01:40-04:10"]
    expect over_limit_in(done) == ["bo 270"]
  })
}

test "a mistyped report, once it's corrected, leaves everyone on the right bus" {
  with_two_buses(now: "00:50", sue => {
    before = overview_and_cards(sue)
    _ = report(sue, "Market", "00:00", 100)
    expect report(sue, "Market", "00:00", 0).status() == 200
    expect overview_and_cards(sue) == before
  })
}

test "a takeover on another bus is protected too, but one may move within the past" {
  with_two_buses(now: "00:50", sue => {
    refused = report(sue, "Market", "00:00", 45)
    expect refused.status() == 409
    expect refused.contains("1 takeover. The earliest is at 00:40 on N2, where ann relieves bo.")

    moved = report(sue, "Market", "00:00", 5)
    expect drivers_of(moved, 0) == ["ann 22:30-00:05", "sam 00:05-02:35"]
    expect drivers_of(moved, 1) == ["bo 22:30-00:40", "ann 00:40-03:00"]
    expect moved.text_at("unbooked.0.driver") == "ann" and over_limit_in(moved).is_empty()
  })
}

test "a takeover is protected from the start of its minute" {
  with_two_buses(now: "00:00", sue => {
    expect report(sue, "Market", "00:00", 10).status() == 409
    expect report(sue, "Market", "00:00", 10, undo_takeovers: false).status() == 409
  })
}

test "undo_takeovers is harmless when nothing would be undone, but has to be true or false" {
  undo_takeovers: Bool? = each(none, true)
  with_two_buses(now: "23:59", sue => {
    malformed =
      `{"bus":"N1","stop":"Market","due":"00:00","minutes_late":10,"undo_takeovers":"yes"}`
    refused = sue.post("{tonight}/late-reports", malformed)
    expect refused.status() == 400 and refused.text_at("field") == "undo_takeovers"

    done = report(sue, "Market", "00:00", 10, undo_takeovers)
    expect drivers_of(done, 0) == ["ann 22:30-00:10", "sam 00:10-02:40"]
    expect over_limit_in(done) == ["bo 270"]
  })
}

test "the refusal gives the longest names in full, and keeps them out of the log" {
  (bus, spare) = (`"{message}"`.pad_end(100, 'b'), "s".repeat(64))
  timetable = two_buses_json().replace(`"N1"`, json.quote(bus)).replace("sam", spare)
  with_night(timetable, ann_asks: ["23:45"], now: "00:10", sue => {
    since = checkpoint()
    message = report(sue, "Market", "00:00", 100, bus: bus).text_at("message")
    expect message.contains("on {bus}, where {spare} relieves ann.") and message.ends_with("true.")
    expect since.places_reached(spare).is_empty()
  })
}
