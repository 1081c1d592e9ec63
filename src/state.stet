// The stored data, and the rules that every change to it has to pass.
import error
import time
import server/saved_state { Tx }
import server/store
import ./access { supervisor_role }
import ./audit
import ./booking
import ./night { Night }

// Each night is kept under the date on which it begins.
pub type State { pub nights: store.Table<time.Date, Night> = store.Table() }
pub State is store.Tables

pub const database = saved_state.Database<State>.new()

// Fails with 404 if that night hasn't been loaded.
pub fn State.night_of(self, date: time.Date) -> Night { error.found(@nights.get(date)) }

// Saves a night, with its remaining takeovers booked afresh.
pub fn State.book(edit self, date: time.Date, take night: Night, now: Moment) {
  booking.rebook(edit night, night.minute_at(now))
  @nights.put(date, night)
}

pub State is saved_state.Stored {
  keeps_members = true

  fn rules(before: State, after: State, edit tx: Tx) {
    State { nights } = after  // A new table won't compile until it's listed here.

    is_permitted =
      nights.all_changes(before.nights, (_, previous, saved) => may_change(previous, saved, tx))
    tx.guard_rule("a driver changes only their own requests", is_permitted)

    var changes = List<(Night?, Night)>()
    _ = nights.all_changes(before.nights, (_, previous, saved) => {
      if saved is some(night) { changes.push((previous, night)) }
      true
    })

    for (previous, night) in changes { guard_night(previous, night, edit tx) }
  }
}

fn may_change(previous: Night?, saved: Night?, tx: Tx) -> Bool {
  if tx.role >= supervisor_role { return true }
  driver = tx.members.get(tx.user_id) else return false
  previous is some(before)
    and saved is some(after)
    and access.is_own_change(driver.name, before, after)
}

fn guard_night(previous: Night?, night: Night, edit tx: Tx) {
  now = night.minute_at(tx.now)
  tx.guard_rule("drivers change only at relief stops", audit.changes_only_at_relief_stops(night))
  tx.guard_rule("nobody is on two buses at once", audit.nobody_is_on_two_buses(night))
  tx.guard_rule("each relief is at the stop", audit.reliefs_are_at_their_stops(night))
  tx.guard_rule("each relief will have had a break", audit.reliefs_will_be_rested(night, now))
  if previous is some(before) {
    tx.guard_rule("past takeovers stand", audit.keeps_the_past(before, night, tx.now))
  }
}
