// Refuses to undo takeovers that have been made, and tells the supervisor which would go.
import error
import json { Json }
import server/http
import ./clock { ClockTime, Minute }
import ./night { Driver, Name, Night }
import ./past

data Undone { at: Minute, bus: Name, driver: Driver, relieves: Driver }

// Fails with 409 if `after` drops a takeover whose time has come, or moves one into the future.
pub fn refuse_any(before: Night, after: Night, moment: Moment) {
  claim succeeds == past.undoes_nothing(before, after, moment)

  undone = find_all(before, after, moment)
  earliest = undone.min_by(takeover => takeover.at) else return
  message = "This would undo {undone.size.with_noun("takeover", "takeovers")}. "
    + "The earliest is at {ClockTime(earliest.at)} on {earliest.bus}, "
    + "where {earliest.driver} relieves {earliest.relieves}. "
    + `If the report is right, send it again with "undo_takeovers": true.`

  // An error's own reason is logged, so it can't have names in it. `explain` sends this instead.
  fail error.with_sentence(error.conflict(code: "undoes_takeovers"), `{message}`, [
    ("message", message),
  ])
}

data Refusal is Json { error: Text, message: Text }

// Responds to that failure with its message, and passes any other on.
pub fn explain(_: http.Request, failure: error.Error) -> http.Response {
  if failure.code != "undoes_takeovers" { fail failure }
  http.json(failure.status, json.encode(Refusal {
    error: failure.code,
    message: message_of(failure),
  }))
}

fn message_of(refusal: error.Error) -> Text {
  some((_, [(_, message)])) = refusal.sentence() else panic("`refuse_any` attaches a message")
  message
}

// The takeovers that are undone, as they were before, and in the order that the buses are listed.
fn find_all(before: Night, after: Night, moment: Moment) -> List<Undone> {
  claim result.is_empty() == past.undoes_nothing(before, after, moment)

  (now_before, now_after) = (before.minute_at(moment), after.minute_at(moment))
  var undone = List<Undone>()
  for number, bus in before.buses {
    var at_wheel: read Driver = bus.first_driver
    for index, was in bus.calls {
      relief = was.relief else continue
      stands = after.buses.get(number) is some(rebooked)
        and rebooked.calls.get(index) is some(call)
        and call.expected <= now_after
        and call.relief == relief
      if was.expected <= now_before and not stands {
        undone.push(Undone { at: was.expected, bus: bus.name, driver: relief, relieves: at_wheel })
      }

      at_wheel = relief
    }
  }

  undone
}
