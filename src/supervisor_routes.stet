// The routes with which the supervisor runs a night.
import error
import json { Json }
import time { Date }
import server/http { Request, Response, Staff }
import server/verbs { Verbs }
import ./late_running { Report }
import ./night { Driver, Night }
import ./overview { Overview }
import ./past
import ./planning
import ./spares { Terms }
import ./state { database, State }
import ./timetable { Timetable }
import ./requests
import ./undoing

pub fn add_routes(edit router: http.Router<Text>) {
  claim before http.Router.adds(_, route, _) { route.entry is :staff }

  router.with(http.Options { max_body: 2_000_000 }, group => group.write("PUT /nights/:date", load))
  router.read("GET /nights", list)
  router.read("GET /nights/:date", show)
  router.write("DELETE /nights/:date", delete)
  router.write("PUT /nights/:date/spares/:driver", put_spare)
  router.write("DELETE /nights/:date/spares/:driver", take_off_spare)
  router.with_errors(undoing.explain, group => {
    group.write("POST /nights/:date/late-reports", report_late)
  })
}

fn load(caller: Staff<Text>, request: Request, date: Date, timetable: Timetable) -> Response {
  loaded = timetable.to_night(date)
  database.write(request, caller, (state, tx) => {
    var night = copy loaded
    if state.nights.get(date) is some(previous) {
      if previous.has_begun(tx.now) {
        fail error.conflict(
          "This night has begun, so its timetable can't be replaced.",
          code: "night_begun",
        )
      }

      requests.carry_over(previous, edit night)
      planning.carry_over(previous, edit night, tx.now)
      proof past.replacing_edits_no_takeover(previous, night, tx.now)
    }

    book_and_show(edit state, date, night, tx.now)
  })
}

fn show(_: Staff<Text>, request: Request, date: Date) -> Overview {
  database.read(request, state => overview.of(state.night_of(date)))
}

fn report_late(caller: Staff<Text>, request: Request, date: Date, report: Report) -> Response {
  claim before State.book(_, _, _, _, undo_takeovers) { undo_takeovers == report.undo_takeovers }

  database.write(request, caller, (state, tx) => {
    var night = state.night_of(date)
    late_running.apply(edit night, report, night.minute_at(tx.now))
    book_and_show(edit state, date, night, tx.now, report.undo_takeovers)
  })
}

// `driver` is checked here, since a timetable refuses a bad name with 400, and a path with 404.
fn put_spare(
  caller: Staff<Text>,
  request: Request,
  date: Date,
  driver: Text,
  terms: Terms,
) -> Response {
  database.write(request, caller, (state, tx) => {
    var night = state.night_of(date)
    name = Driver.of(driver) else fail error.bad_request("That can't be a driver's name.")
    spares.put(edit night, name, terms, night.minute_at(tx.now))
    book_and_show(edit state, date, night, tx.now)
  })
}

fn take_off_spare(caller: Staff<Text>, request: Request, date: Date, driver: Driver) -> Response {
  database.write(request, caller, (state, tx) => {
    var night = state.night_of(date)
    spares.take_off(edit night, driver, night.minute_at(tx.now))
    book_and_show(edit state, date, night, tx.now)
  })
}

// Rebooks and saves a night that's been changed, and responds with its overview.
fn book_and_show(
  edit state: State,
  date: Date,
  take night: Night,
  now: Moment,
  undo_takeovers: Bool = false,
) -> Response {
  state.book(date, night, now, undo_takeovers)
  http.json_of(200, overview.of(state.night_of(date)))
}

const nights_per_page = 100

data PageWanted is http.Query { from: Text = "" }
data NightList is Json { nights: List<Date>, next: Text? }

fn list(_: Staff<Text>, request: Request, wanted: PageWanted) -> NightList {
  database.read(request, state => {
    page = state.nights.all().reversed().page(wanted.from, nights_per_page, (date, _) => date)
    NightList { nights: page.items, next: page.next }
  })
}

fn delete(caller: Staff<Text>, request: Request, date: Date) -> Response {
  database.write(request, caller, (state, tx) => {
    night = state.night_of(date)
    if night.has_had_takeover(tx.now) and not night.has_ended(tx.now) {
      fail error.conflict(
        "Drivers have changed buses, so this night can't be deleted until its last bus is in.",
        code: "night_under_way",
      )
    }

    state.nights.remove(date)
    http.empty(204)
  })
}
