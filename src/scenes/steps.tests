// What the scenes in this folder do: set a night up, move the clock and call the routes. Each runs
// the real server on a simulated network, disk and clock. replies.tests reads what comes back.
import json
import server/scenarios { Reply, TestClient, anonymous, as_user, checkpoint, move_clock }
import ../clock
import ../main { with_server }
import ../samples { two_buses_json }

pub const tonight = "/nights/2027-03-01"
pub const tomorrow = "/nights/2027-03-02"

pub fn log_in(name: Str) -> TestClient { as_user(name).with_login(try_to_log_in(name)) }

pub fn can_log_in(name: Str) -> Bool { try_to_log_in(name).status() != 401 }

fn try_to_log_in(name: Str) -> Reply {
  anonymous().post("/login", "name={name}&password={name}+password", :form)
}

pub fn add_driver(supervisor: TestClient, name: Str) -> TestClient {
  body = json.object().put("name", name).put("password", "{name} password").finish()
  expect supervisor.post("/drivers", body).status() == 201
  log_in(name)
}

// Moves the server's clock to just after this time of the sample night.
pub fn set_clock(time_of_night: Str) {
  wanted = clock.noon(samples.date, 0) + 1m * samples.at(time_of_night) + 1s
  move_clock(wanted - Moment.from_ms(checkpoint().at))
}

// Starts a scene at 21:00, with the supervisor signed in.
pub fn with_evening(scene: fn(TestClient)) {
  with_server(() => {
    sue = log_in("sue")
    set_clock("21:00")
    scene(sue)
  })
}

// Loads a night at 21:00, with any times that Ann asks for, and lets it run until `now`.
pub fn with_night(timetable: Str, ann_asks: List<Text>, now: Str, scene: fn(TestClient)) {
  with_evening(sue => {
    expect sue.put(tonight, timetable).status() == 200
    expect ask(sue, "ann", ann_asks).status() == 200
    set_clock(now)
    scene(sue)
  })
}

// README.md's night at this time. Sam is booked for N1 at 00:00, and Ann for N2 at 00:40.
pub fn with_two_buses(now: Str, scene: fn(TestClient)) {
  with_night(two_buses_json(), ann_asks: ["23:45"], now, scene)
}

pub fn card(client: TestClient, driver: Str, night: Str = tonight) -> Reply {
  client.get("{night}/drivers/{driver}/card")
}

// All that can be seen of a night that Ann, Bo and Sam work, to compare before and after a step.
pub fn overview_and_cards(supervisor: TestClient) -> List<Text> {
  [supervisor.get(tonight).body] + ["ann", "bo", "sam"].map(driver => card(supervisor, driver).body)
}

pub fn ask(client: TestClient, driver: Str, times: List<Text>, night: Str = tonight) -> Reply {
  client.put("{night}/drivers/{driver}/breaks", json.object().put("times", times).finish())
}

// Reports that the bus is this late for the call that's `due` at `stop`. `undo_takeovers` is left
// out unless it's given.
pub fn report(
  client: TestClient,
  stop: Str,
  due: Str,
  minutes_late: Int,
  undo_takeovers: Bool? = none,
  bus: Str = "N1",
  night: Str = tonight,
) -> Reply {
  var body = json.object()
    .put("bus", bus)
    .put("stop", stop)
    .put("due", due)
    .put("minutes_late", minutes_late)
  if undo_takeovers is some(insists) { body = body.put("undo_takeovers", insists) }
  client.post("{night}/late-reports", body.finish())
}

pub fn put_spare(
  client: TestClient,
  driver: Str,
  from: Str,
  shift_ends: Str? = none,
  stop: Str = "Market",
  night: Str = tonight,
) -> Reply {
  var body = json.object().put("stop", stop).put("from", from)
  if shift_ends is some(end) { body = body.put("shift_ends", end) }
  client.put("{night}/spares/{driver}", body.finish())
}

pub fn take_off(client: TestClient, driver: Str, night: Str = tonight) -> Reply {
  client.delete("{night}/spares/{driver}")
}
