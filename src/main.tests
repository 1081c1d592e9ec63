// Starts the server for a scene, and has the scenes that start it in some other way. The rest are
// in scenes/, by subject.
import server/scenarios { run_command, start }
import server/verbs { Verbs }
import ./samples { timetable_json }
import ./scenes/steps { add_driver, can_log_in, log_in, tonight }

with scenarios

pub const supervisor_settings: List<Text> = [
  "SUPERVISOR_NAME=sue",
  "SUPERVISOR_PASSWORD=sue password",
]

pub fn with_server(scene: fn()) { scenarios.run(main, settings: supervisor_settings, scene) }

test "a bad rank stops the start before any data is saved" {
  scenarios.run(main, autostart: false, settings: supervisor_settings, () => {
    for rank in ["0", "-1", "1001", "1.5", "two", ""] {
      outcome = run_command("DATA=data SUPERVISOR_RANK={rank}")
      expect outcome.exit_code == 2 and outcome.stderr.contains("SUPERVISOR_RANK")
    }

    // Sue can be added only once, so none of those starts added her.
    start(["SUPERVISOR_PASSWORD=another password"])
    expect not can_log_in("sue")
  })
}

// The server, with one more route that forgets to ask who is calling.
fn main_with_careless_route() -> u8 {
  serve_careless_route() catch e { panic("{e}") }
  0
}

fn serve_careless_route() {
  with saved_state.Store = database.open() {
    members.add_admin_from_env("SUPERVISOR_NAME", "SUPERVISOR_PASSWORD", database, supervisor_role)
    http_config = http.Config { staff_role: supervisor_role }
    http.serve("127.0.0.1", 8090, http_config, sign_in, http.coded_errors, router => {
      add_routes(edit router)
      router.write("POST /raise-limit", raise_limit)
    }, store: database.upkeep())
  }
}

fn raise_limit(caller: http.SignedIn<Text>, request: http.Request) -> http.Response {
  database.write(request, caller, (state, tx) => {
    var night = state.night_of(samples.date)
    night.driving_limit = 600
    state.book(samples.date, night, tx.now)
    http.empty(204)
  })
}

test "a driver's change to the timetable isn't saved, even if a route lets it through" {
  scenarios.run(main_with_careless_route, settings: supervisor_settings, () => {
    sue = log_in("sue")
    _ = sue.put(tonight, timetable_json(driving_limit: 200))
    expect add_driver(sue, "bo").post("/raise-limit", "").status() == 500
    expect sue.get(tonight).text_at("over_limit.0.driver") == "bo"
    expect sue.post("/raise-limit", "").status() == 204
  })
}
