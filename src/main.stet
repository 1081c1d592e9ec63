// A server that books night bus drivers' meal breaks as chains of takeovers.
//
// A write edits one night (timetable, requests, spares or late_running), rebooks it (planning,
// repeats and booking), and saves it if it passes the audit. Cards and the overview are worked out
// from what's saved (duties). NOTES.md lists the rules that must always hold.
import cores
import settings
import system
import server/auth
import server/config
import server/http
import server/members
import server/saved_state
import ./access { highest_rank, supervisor_role }
import ./accounts
import ./cards
import ./driver_routes
import ./no_panics
import ./privacy
import ./state { database }
import ./supervisor_routes

claim never uses cards.card_for except [driver_routes.card_of]

fn add_routes(edit router: http.Router<Text>) {
  accounts.add_routes(edit router)
  router.health("/healthz", () => true)

  // Rebooking the largest night takes about a second, or 2 to 3 if it's planned ahead, which is
  // more than the default limit allows.
  router.with(http.Options { cpu: 10s }, group => {
    supervisor_routes.add_routes(edit group)
    driver_routes.add_routes(edit group)
  })
}

fn sign_in(request: http.SignInRequest) -> auth.SignIn<Text> {
  members.identify_caller(request, database.members())
}

fn supervisor_rank() -> Int {
  // `settings` takes an empty value as unset, but a rank that's given by mistake can't be changed.
  if Env.get("SUPERVISOR_RANK") is some(given) and given.is_empty() {
    fail settings.invalid("SUPERVISOR_RANK", "can't be empty")
  }

  settings.int("SUPERVISOR_RANK", supervisor_role, highest_rank) else supervisor_role
}

fn main() {
  system.private_file_modes()  // so that this machine's other users can't read what it saves
  host = settings.host("HOST") else "127.0.0.1"
  port = settings.port("PORT") else 8080
  rank = supervisor_rank()
  http_config = http.Config {
    max_body: 65_536,
    staff_role: supervisor_role,
    logged_params: ["date"],
  }

  // Check the settings first, since opening the data may upgrade it, and that can't be undone.
  http_config.validate(host)
  with saved_state.Store = database.open() {
    members.add_admin_from_env("SUPERVISOR_NAME", "SUPERVISOR_PASSWORD", database, rank)
    cores.each(config.core_count(port), _ => {
      http.serve(
        host,
        port,
        http_config,
        sign_in,
        http.coded_errors,
        add_routes,
        store: database.upkeep(),
      )
    })
  }
}
