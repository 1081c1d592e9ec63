// Adding and removing drivers and supervisors, and signing in.
import server/scenarios { TestClient, anonymous, as_user, start }
import ../main { supervisor_settings, with_server }
import ../samples { timetable_json, two_buses_json }
import ./steps { add_driver, ask, can_log_in, card, log_in, tonight, with_evening }

with scenarios

test "only the supervisor adds and removes drivers" {
  with_server(() => {
    sue = log_in("sue")
    ann = add_driver(sue, "ann")
    expect sue.post("/drivers", `{"name":"ann","password":"another password"}`).status() == 409
    expect ann.post("/drivers", `{"name":"bo","password":"bo password"}`).status() == 403
    expect ann.delete("/drivers/ann").status() == 403
    expect sue.delete("/drivers/sue").status() == 403
    expect sue.delete("/drivers/Ann").status() == 404
    expect sue.delete("/drivers/ann").status() == 204
    expect ann.post("/logout", "").status() == 401
  })
}

test "a driver whose account is added again keeps her card, but not her old session" {
  with_evening(sue => {
    _ = sue.put(tonight, two_buses_json())
    ann = add_driver(sue, "ann")
    asked = ask(ann, "ann", ["23:45"])
    expect asked.status() == 200

    account = `{"name":"ann","password":"another password"}`
    expect sue.delete("/drivers/ann").status() == 204
    expect sue.post("/drivers", account).status() == 201
    expect card(ann, "ann").status() == 401

    ann_again = as_user("ann").with_login(anonymous().post("/login", account))
    expect card(ann_again, "ann").body == asked.body
    expect ann_again.post("/logout", "").status() == 204
    expect card(ann_again, "ann").status() == 401
  })
}

test "a driver replaces the password that the supervisor chose" {
  with_server(() => {
    ann = add_driver(log_in("sue"), "ann")
    change = `{"old_password":"ann password","new_password":"only ann knows"}`
    expect ann.post("/password", change).status() == 200
    expect anonymous().post("/login", `{"name":"ann","password":"ann password"}`).status() == 401
    expect anonymous().post("/login", `{"name":"ann","password":"only ann knows"}`).status() == 200
  })
}

// Restarts the server with settings that add this supervisor, and signs them in.
fn start_with_supervisor(name: Str, rank: Int) -> TestClient {
  start(["SUPERVISOR_NAME={name}", "SUPERVISOR_PASSWORD={name} password", "SUPERVISOR_RANK={rank}"])
  log_in(name)
}

test "a supervisor of higher rank removes one who has left, and takes on their work" {
  with_server(() => {
    sue = log_in("sue")
    _ = sue.put(tonight, timetable_json())
    tom = start_with_supervisor("tom", rank: 2)
    expect sue.delete("/drivers/tom").status() == 403
    expect tom.delete("/drivers/sue").status() == 204
    expect sue.get(tonight).status() == 401 and not can_log_in("sue")
    expect tom.get(tonight).status() == 200 and tom.put(tonight, timetable_json()).status() == 200
    _ = add_driver(tom, "ann")

    // The settings that first added her don't bring her back.
    start(supervisor_settings)
    expect sue.get(tonight).status() == 401 and not can_log_in("sue")
  })
}

test "an equal rank can't remove a supervisor, and a start doesn't change a rank" {
  with_server(() => {
    tom = start_with_supervisor("tom", rank: 1000)
    una = start_with_supervisor("una", rank: 1000)
    expect tom.delete("/drivers/una").status() == 403 and tom.delete("/drivers/tom").status() == 403

    _ = start_with_supervisor("tom", rank: 1)
    _ = start_with_supervisor("sue", rank: 1000)
    expect una.delete("/drivers/tom").status() == 403
    expect tom.delete("/drivers/sue").status() == 204
  })
}

test "a supervisor can be removed whatever they're called" {
  with_server(() => {
    tom = start_with_supervisor("tom", rank: 2)
    for name in ["Una", "Una Smith", "una.smith", "una@example.com", "Zoë"] {
      leaver = start_with_supervisor(name, rank: 1)
      expect tom.delete("/drivers/{name.percent_encode()}").status() == 204
      expect leaver.get("/nights").status() == 401
    }
  })
}
