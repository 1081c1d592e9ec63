// The stored data, and the rules that every change to it has to pass.
import error
import time
import server/members { Member }
import server/saved_state { Tx }
import server/store
import ./access { supervisor_role }
import ./audit
import ./clock { Minute }
import ./night { Driver, Night }
import ./past
import ./planning
import ./repeats
import ./soundness {
  has_same_setup, is_sound, is_well_formed, reliefs_are_on_shift, reliefs_are_ready,
}
import ./undoing

// Each night is kept under the date on which it begins.
pub type State { pub nights: store.Table<time.Date, Night> = store.Table() }
pub State is store.Tables

pub const database = saved_state.Database<State>.new()

// Fails with 404 if that night hasn't been loaded.
pub fn State.night_of(self, date: time.Date) -> Night { error.found(@nights.get(date)) }

// Saves a night, with its remaining takeovers booked afresh. Fails with 409 if that would undo one
// that's been made, unless `undo_takeovers` allows it.
pub fn State.book(
  edit self,
  date: time.Date,
  take night: Night,
  now: Moment,
  undo_takeovers: Bool = false,
) {
  // No takeover that's been made is undone, unless the caller asks for that.
  claim if not undo_takeovers and (old @nights).row(date) is some(previous) {
    @nights.row(date) is some(saved) and past.undoes_nothing(previous, saved, now)
  }

  // A change with no news of the past, such as a request, a timetable or a spare's terms, is never
  // refused.
  claim if is_well_formed(old night) {
    match (old @nights).row(date) {
      some(previous) => succeeds
        or not is_sound(previous)
        or not past.gives_no_cause_to_undo(previous, old night, now)
      none => succeeds
    }
  }

  claim if fails { not undo_takeovers and identical(self, old self) }
  claim @nights.differs_only_at(old @nights, date)
  claim if succeeds {
    @nights.row(date) is some(saved) and has_same_setup(old night, saved)
  }

  claim if succeeds and is_well_formed(old night) {
    @nights.row(date) is some(saved)
      and is_sound(saved)
      and reliefs_are_ready(saved, saved.minute_at(now))
      and reliefs_are_on_shift(saved, saved.minute_at(now))
  }

  claim if succeeds
      and is_well_formed(old night)
      and (old @nights).row(date) is some(previous)
      and past.edits_no_takeover(previous, old night, now) {
    @nights.row(date) is some(saved) and past.changes_only_where_disproved(previous, saved, now)
  }

  stored = @nights.get(date)
  if stored is some(previous) and repeats.is_repeat(previous, night) {
    repeats.rebook(previous, edit night, now)
  } else {
    planning.rebook(edit night, now)
  }

  if not undo_takeovers and stored is some(previous) {
    proof if is_well_formed(old night)
        and is_sound(previous)
        and past.gives_no_cause_to_undo(previous, old night, now) {
      past.undoing_needs_a_cause(previous, night, now)
    }

    undoing.refuse_any(previous, night, now)
  }

  @nights.put(date, night)
}

pub State is saved_state.Stored {
  keeps_members = true

  fn rules(before: State, after: State, edit tx: Tx) {
    State { nights } = after  // A new table won't compile until it's listed here.

    is_permitted =
      nights.all_changes(before.nights, (_, previous, saved) => may_change(previous, saved, tx))
    tx.guard_rule("a driver changes only their own requests", is_permitted)

    // Each pass over the changes copies their nights, so one pass makes every check. Only a change
    // that fails needs another, to name the rule.
    is_faultless = nights.all_changes(before.nights, (_, previous, saved) => {
      audit.first_fault(previous, saved else return true, tx.now) is none
    })

    if not is_faultless { name_fault(before, after, edit tx) }
    tx.guard_rule("each night passes the audit", is_faultless)

    // No route can fail the audit, so it never refuses a true report.
    if not tx.skips_proof {
      proved require if before.is_valid() { after.is_valid() }
      proved require if before.is_valid() { is_faultless }
      proved require if before.is_valid() { after.keeps_past_of(before, tx.now) }

      // Only the supervisor changes the spares or a shift end.
      proved require tx.role >= supervisor_role or after.keeps_spares_of(before)

      // Only the supervisor changes someone else's requests.
      proved require tx.role >= supervisor_role
        or after.keeps_others_requests(before, tx.members.get(tx.user_id))
    }
  }
}

spec fn State.keeps_spares_of(self, before: State) -> Bool {
  every date: time.Date {
    @nights.row(date)?.spares == before.nights.row(date)?.spares
      and @nights.row(date)?.shift_ends == before.nights.row(date)?.shift_ends
  }
}

spec fn State.keeps_others_requests(self, before: State, caller: Member?) -> Bool {
  every date: time.Date, driver: Driver {
    (caller is some(member) and (member.name == driver or member.role >= supervisor_role))
      or @asked_by(driver, date) == before.asked_by(driver, date)
  }
}

spec fn State.asked_by(self, driver: Driver, date: time.Date) -> List<Minute>? {
  night = @nights.row(date) else return none
  night.requests.get(driver)
}

spec fn State.is_valid(self) -> Bool {
  every date: time.Date {
    if @nights.row(date) is some(night) { is_sound(night) }
  }
}

spec fn State.keeps_past_of(self, before: State, now: Moment) -> Bool {
  every date: time.Date {
    if before.nights.row(date) is some(previous) {
      match @nights.row(date) {
        some(night) =>
          identical(previous, night) or past.changes_only_where_disproved(previous, night, now)
        none => past.can_be_forgotten(previous, previous.minute_at(now))
      }
    }
  }
}

pub proof fn new_state_is_valid() { claim State {}.is_valid() }

fn may_change(previous: Night?, saved: Night?, tx: Tx) -> Bool {
  if tx.role >= supervisor_role { return true }
  driver = tx.members.get(tx.user_id) else return false
  previous is some(before)
    and saved is some(after)
    and access.is_own_change(driver.name, before, after)
}

fn name_fault(before: State, after: State, edit tx: Tx) {
  var fault: audit.Fault? = none
  _ = after.nights.all_changes(before.nights, (_, previous, saved) => {
    if fault is none and saved is some(night) { fault = audit.first_fault(previous, night, tx.now) }
    true
  })

  found = fault else return
  match found {
    :away_from_relief_stop => tx.guard_rule("drivers change only at relief stops", false)
    :on_two_buses => tx.guard_rule("nobody is on two buses at once", false)
    :relief_absent => tx.guard_rule("each relief is at the stop", false)
    :relief_unrested => tx.guard_rule("each relief will have had a break", false)
    :relief_gone_home => tx.guard_rule("each relief will be on shift", false)
    :past_changed => tx.guard_rule("past takeovers stand", false)
  }
}
