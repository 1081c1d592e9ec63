// The routes about one driver's night, which the supervisor may also use for them.
import error
import time { Date }
import server/http { Request, SignedIn }
import server/verbs { Verbs }
import ./access
import ./cards { Card }
import ./night { Driver }
import ./state { database }

pub fn add_routes(edit router: http.Router<Text>) {
  router.read("GET /nights/:date/drivers/:driver/card", show_card)
}

fn show_card(caller: SignedIn<Text>, request: Request, date: Date, driver: Driver) -> Card {
  access.check_may_act_for(driver, caller.id, database.members())
  database.read(request, state => error.found(cards.card_for(state.night_of(date), driver)))
}
