// These tests run the real server on a simulated network, disk and clock.
import server/scenarios { TestClient, anonymous, as_user, stored_rows }
import ./samples { timetable_json }

with scenarios

const tonight = "/nights/2027-03-01"

fn with_server(scene: fn()) {
  scenarios.run(main, settings: ["SUPERVISOR_NAME=sue", "SUPERVISOR_PASSWORD=sue password"], scene)
}

fn log_in(name: Str) -> TestClient {
  as_user(name)
    .with_login(anonymous().post("/login", "name={name}&password={name}+password", :form))
}

test "the supervisor loads a night, and a stranger can't" {
  with_server(() => {
    expect anonymous().put(tonight, timetable_json()).status() == 401
    expect log_in("sue").put(tonight, timetable_json()).status() == 204
    expect stored_rows("nights").size == 1
  })
}

test "a faulty timetable is refused, and the field is named" {
  with_server(() => {
    sue = log_in("sue")
    for name in [`"ann"`, `"Bo"`, `""`] {
      reply = sue.put(tonight, timetable_json().replace(`"bo"`, name))
      expect reply.status() == 400 and reply.text_at("field") == "buses[1].driver"
    }

    expect stored_rows("nights").is_empty()
  })
}
