// The routes with which the supervisor runs a night.
import time { Date }
import server/http { Request, Response, Staff }
import server/verbs { Verbs }
import ./overview { Overview }
import ./state { database }
import ./timetable { Timetable }

pub fn add_routes(edit router: http.Router<Text>) {
  router.with(http.Options { max_body: 2_000_000 }, group => group.write("PUT /nights/:date", load))
  router.read("GET /nights/:date", show)
}

fn load(caller: Staff<Text>, request: Request, date: Date, timetable: Timetable) -> Response {
  loaded = timetable.to_night(date)
  database.write(request, caller, (state, tx) => {
    state.book(date, loaded, tx.now)
    http.json_of(200, overview.of(state.night_of(date)))
  })
}

fn show(_: Staff<Text>, request: Request, date: Date) -> Overview {
  database.read(request, state => overview.of(state.night_of(date)))
}
