// The routes about one driver's night, which the supervisor may also use for them.
import error
import json { Json }
import time { Date }
import server/http { Request, Response, SignedIn }
import server/members { Members }
import server/verbs { Verbs }
import ./access
import ./cards { Card }
import ./clock { ClockTime }
import ./night { Driver }
import ./requests
import ./state { database, State }

pub fn add_routes(edit router: http.Router<Text>) {
  router.read("GET /nights/:date/drivers/:driver/card", show_card)
  router.write("PUT /nights/:date/drivers/:driver/breaks", request_breaks)
}

fn show_card(caller: SignedIn<Text>, request: Request, date: Date, driver: Driver) -> Card {
  accounts = database.members()
  database.read(request, state => card_of(state, accounts, caller.id, date, driver))
}

type BreakTimes = List<ClockTime> where it.size <= 24
data BreakRequest is Json { times: BreakTimes }

fn request_breaks(
  caller: SignedIn<Text>,
  request: Request,
  date: Date,
  driver: Driver,
  wanted: BreakRequest,
) -> Response {
  database.write(request, caller, (state, tx) => {
    access.check_may_act_for(driver, tx.user_id, tx.members)
    var night = state.night_of(date)
    if not night.has_driver(driver) { fail error.not_found() }

    requests.replace_times(edit night, driver, wanted.times.map(time => time.minute))
    state.book(date, night, tx.now)
    http.json_of(200, card_of(state, tx.members, tx.user_id, date, driver))
  })
}

// Every card that's sent comes from here, which privacy.stet relies on.
pub fn card_of(
  state: State,
  accounts: Members,
  caller_id: Str,
  date: Date,
  driver: Driver,
) -> Card {
  access.check_may_act_for(driver, caller_id, accounts)
  error.found(cards.card_for(access.seen_by(driver, state.night_of(date)), driver))
}
