// The routes with which the supervisor runs a night.
import time { Date }
import server/http { Request, Response, Staff }
import server/verbs { Verbs }
import ./state { database }
import ./timetable { Timetable }

pub fn add_routes(edit router: http.Router<Text>) {
  router.with(http.Options { max_body: 2_000_000 }, group => group.write("PUT /nights/:date", load))
}

fn load(caller: Staff<Text>, request: Request, date: Date, timetable: Timetable) -> Response {
  loaded = timetable.to_night(date)
  database.write(request, caller, (state, tx) => {
    state.book(date, loaded, tx.now)
    http.empty(204)
  })
}
