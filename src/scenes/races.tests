// Writes that arrive together, and writes that meet a crash or a bad disk.
import tasks
import server/scenarios { Reply, TestClient }
import ../main { with_server }
import ../samples { one_bus_json, planned, timetable_json }
import ./replies { over_limit_in, past_shift_in, takeovers_in, unbooked_in }
import ./steps {
  ask, card, log_in, put_spare, report, take_off, tonight, with_night, with_two_buses,
}

with scenarios

// Three drivers' requests and a late report, all sent at once.
fn send_together(supervisor: TestClient) -> List<Reply> {
  drivers = ["ann", "bo", "cy"]
  tasks.map_index(drivers.size + 1, index => {
    if index < drivers.size {
      ask(supervisor, drivers[index], ["23:45"])
    } else {
      report(supervisor, "Market", "00:00", 10)
    }
  })
}

const chain_after_all_four = `[{"at":"00:10","bus":"N1","driver":"sam","relieves":"ann"},`
  + `{"at":"01:20","bus":"N2","driver":"ann","relieves":"bo"},`
  + `{"at":"02:40","bus":"N3","driver":"bo","relieves":"cy"}]`

test "requests and a report that arrive together make one chain" {
  with_server(() => {
    sue = log_in("sue")
    _ = sue.put(tonight, timetable_json())
    expect simulate(only: [], () => send_together(sue)).all(reply => reply.status() == 200)
    expect sue.get(tonight).json_at("chains.0.takeovers") == chain_after_all_four
  })
}

test "whatever fails, what was acknowledged is kept, and sending it again does no harm" {
  set_time_limit(5m)
  with_server(() => {
    sue = log_in("sue")
    _ = sue.put(tonight, timetable_json())
    replies = simulate(() => send_together(sue))
    for index, driver in ["ann", "bo", "cy"] {
      if replies[index].end is :status(200) {
        expect card(sue, driver).int_at("requests.size") == 1
      }
    }

    if replies[3].end is :status(200) {
      expect sue.get(tonight).int_at("buses.0.minutes_late") == 10
    }

    expect send_together(sue).all(reply => reply.status() == 200)
    expect sue.get(tonight).json_at("chains.0.takeovers") == chain_after_all_four
  })
}

test "a planned night's requests and report may arrive together" {
  with_server(() => {
    sue = log_in("sue")
    _ = sue.put(tonight, planned(timetable_json()))
    expect simulate(only: [], () => send_together(sue)).all(reply => reply.status() == 200)
    expect sue.get(tonight).int_at("buses.0.minutes_late") == 10
    for driver in ["ann", "bo", "cy"] { expect card(sue, driver).int_at("requests.size") == 1 }
    expect takeovers_in(sue.get(tonight)) == ["23:40 N3 sam", "00:20 N2 cy", "01:10 N1 bo"]
  })
}

test "two sightings that arrive together give the same night in either order" {
  with_night(one_bus_json(), ann_asks: [], now: "00:30", sue => {
    replies = simulate(only: [], () => {
      tasks.map_index(2, index => if index == 0 {
        report(sue, "Bridge", "00:00", 25)
      } else {
        report(sue, "Zoo", "23:00", 5)
      })
    })

    expect replies.all(reply => reply.status() == 200)
      and over_limit_in(sue.get(tonight)) == ["ann 255"]
  })
}

test "changes of spares that arrive together with a report and a request are all kept" {
  with_two_buses(now: "23:00", sue => {
    replies = simulate(only: [], () => tasks.map_index(4, index => match index {
      0 => take_off(sue, "sam")
      1 => put_spare(sue, "tia", from: "23:30", shift_ends: "02:00")
      2 => report(sue, "Market", "00:00", 10)
      else => ask(sue, "bo", ["00:30"])
    }))

    expect replies.all(reply => reply.status() == 200) and card(sue, "sam").status() == 404
    night = sue.get(tonight)
    expect takeovers_in(night) == ["00:10 N1 tia"] and past_shift_in(night) == ["tia 40"]
    expect unbooked_in(night) == ["bo"]
  })
}
