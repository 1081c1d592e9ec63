// The routes for accounts and sessions. Nobody signs up: the supervisor adds each driver, under the
// name that the timetables use.
import error
import json { Json }
import server/account { Password }
import server/http { Anyone, NoLimit, Request, Response, SignedIn, Staff }
import server/members
import server/verbs { Verbs }
import ./access { supervisor_role }
import ./night { Driver }
import ./state { database }

pub fn add_routes(edit router: http.Router<Text>) {
  router.write("POST /logout", log_out)
  router.write("DELETE /drivers/:name", remove_account)

  // These hash a password, so they get a longer time limit.
  router.with(members.slow, group => {
    group.write("POST /login", log_in)
    group.write("POST /password", change_password)
    group.write("POST /drivers", add_driver)
  })
}

// server/members limits guesses itself.
fn log_in(_: Anyone<NoLimit>, request: Request) -> Response {
  members.log_in_by_name(request, database)
}

fn log_out(caller: SignedIn<Text>, request: Request) -> Response {
  members.log_out(request, caller, database)
}

data PasswordChange is Json { old_password: Password, new_password: Password }

fn change_password(caller: SignedIn<Text>, request: Request, change: PasswordChange) -> Response {
  members.new_password(
    request,
    caller,
    change.old_password,
    change.new_password,
    database,
    (_, member) => http.json_of(200, member),
  )
}

data NewDriver is Json { name: Driver, password: Text }

fn add_driver(caller: Staff<Text>, request: Request, new: NewDriver) -> Response {
  hash = members.hash_password(new.password, database)
  database.write(request, caller, (_, tx) => {
    http.json_of(201, members.add_account(edit tx, new.name, hash, database).to_member())
  })
}

// Removes a driver, or a supervisor of lower rank than the caller, and ends their sessions. They
// stay on any night that lists them.
fn remove_account(caller: Staff<Text>, request: Request, name: Str) -> Response {
  database.write(request, caller, (_, tx) => {
    // Accounts ignore case, but a driver's name has only one spelling.
    member = error.found(tx.members.by_name(name))
    if member.role < supervisor_role and member.name != name { fail error.not_found() }

    members.remove_account(edit tx, member.id, members.as_staff(caller), database)
    http.empty(204)
  })
}
