// Which report wins when two disagree, and how a sighting corrects a bus's start.
import server/scenarios { TestClient, power_loss, start }
import ../samples { long_run_json, one_bus_json, small_timetable_json, two_stops_json }
import ./replies { drivers_of, over_limit_in, takeovers_in }
import ./steps { card, report, set_clock, tonight, with_evening, with_night }

with scenarios

test "old news leaves a driver over the limit, even after a restart" {
  with_night(one_bus_json(), ann_asks: [], now: "00:30", sue => {
    expect over_limit_in(report(sue, "Bridge", "00:00", 25)) == ["ann 255"]
    power_loss()
    start([])

    old_news = report(sue, "Zoo", "23:00", 5)
    expect over_limit_in(old_news) == ["ann 255"] and drivers_of(old_news, 0) == ["ann 22:30-02:45"]

    corrected = report(sue, "Bridge", "00:00", 5)
    expect over_limit_in(corrected).is_empty() and drivers_of(corrected, 0) == ["ann 22:30-02:25"]
  })
}

test "a forecast gives way to the newest report" {
  with_night(one_bus_json(), ann_asks: [], now: "22:45", sue => {
    expect over_limit_in(report(sue, "Bridge", "00:00", 25)) == ["ann 255"]
    set_clock("00:30")
    newest = report(sue, "Zoo", "23:00", 5)
    expect over_limit_in(newest).is_empty() and drivers_of(newest, 0) == ["ann 22:30-02:25"]
  })
}

test "a sighting is overruled and forgotten only if the new report can't be true along with it" {
  with_night(one_bus_json(), ann_asks: [], now: "00:30", sue => {
    _ = report(sue, "Bridge", "00:00", 25)
    expect drivers_of(report(sue, "Zoo", "23:00", 85), 0) == ["ann 22:30-02:45"]

    overruled = report(sue, "Zoo", "23:00", 86)
    expect over_limit_in(overruled) == ["ann 316"]
      and drivers_of(overruled, 0) == ["ann 22:30-03:46"]
    expect drivers_of(report(sue, "Zoo", "23:00", 5), 0) == ["ann 22:30-02:25"]
  })
}

test "a takeover between a report and a sighting is no later than the sighting" {
  timetable = small_timetable_json([
    [
      ("Depot", "22:30"),
      ("Zoo", "23:00"),
      ("Market", "23:50"),
      ("Bridge", "00:00"),
      ("Depot", "02:20"),
    ],
  ])

  with_night(timetable, ann_asks: ["23:45"], now: "00:30", sue => {
    expect drivers_of(report(sue, "Bridge", "00:00", 10), 0)
      == ["ann 22:30-23:50", "sam 23:50-02:30"]
    expect drivers_of(report(sue, "Zoo", "23:00", 30), 0) == ["ann 22:30-00:10", "sam 00:10-02:30"]
  })
}

// Loads a night, and forecasts at 22:20 that N1 will leave the depot 45 minutes late.
fn with_late_start(timetable: Str, scene: fn(TestClient)) {
  with_evening(sue => {
    expect sue.put(tonight, timetable).status() == 200
    set_clock("22:20")
    expect report(sue, "Depot", "22:30", 45).status() == 200
    scene(sue)
  })
}

test "a forecast that proves wrong hides no overrun, unless the bus was seen to leave late" {
  with_late_start(long_run_json(), sue => {
    set_clock("00:00")
    seen = report(sue, "Zoo", "00:00", 0)
    expect over_limit_in(seen) == ["ann 270"] and drivers_of(seen, 0) == ["ann 22:30-03:00"]
    expect card(sue, "ann").text_at("entries.0.from") == "22:30"
    set_clock("00:01")
    expect report(sue, "Zoo", "00:00", 0).body == seen.body

    power_loss()
    start([])
    expect sue.get(tonight).body == seen.body
    expect card(sue, "ann").text_at("entries.0.from") == "22:30"

    set_clock("00:05")
    left_late = report(sue, "Depot", "22:30", 45)
    expect over_limit_in(left_late).is_empty() and drivers_of(left_late, 0) == ["ann 23:15-03:00"]
    set_clock("00:06")
    expect report(sue, "Zoo", "00:00", 0).body == left_late.body
  })
}

test "a bus's earliest sighting may move its start earlier, but not later" {
  (now, minutes_late, named, driving) =
    each(("00:10", 10, "ann 270", "ann 22:40-03:10"), ("00:50", 50, "ann 275", "ann 23:15-03:50"))
  with_late_start(long_run_json(), sue => {
    set_clock(now)
    seen = report(sue, "Zoo", "00:00", minutes_late)
    expect over_limit_in(seen) == [named] and drivers_of(seen, 0) == [driving]
  })
}

test "a forecast, or a sighting that follows another, leaves a bus's late start alone" {
  is_forecast = each(true, false)
  with_late_start(long_run_json(), sue => {
    on_time = if is_forecast {
      set_clock("23:30")
      report(sue, "Zoo", "00:00", 0)
    } else {
      set_clock("00:45")
      expect report(sue, "Zoo", "00:00", 45).status() == 200
      set_clock("01:30")
      report(sue, "Bridge", "01:30", 0)
    }

    expect over_limit_in(on_time).is_empty() and drivers_of(on_time, 0) == ["ann 23:15-03:00"]
  })
}

test "a sighting that moves a bus's start leaves the takeover that's been made since" {
  with_late_start(two_stops_json(), sue => {
    expect takeovers_in(sue.get(tonight)) == ["01:45 N1 sam"]
    set_clock("02:00")
    seen = report(sue, "Zoo", "02:00", 0)
    expect seen.status() == 200 and drivers_of(seen, 0) == ["ann 22:30-01:45", "sam 01:45-04:00"]
  })
}
