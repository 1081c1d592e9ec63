// The stored data, and the rules that every change to it has to pass.
import time
import server/saved_state { Tx }
import server/store
import ./night { Night }

pub const supervisor_role = 1

// Each night is kept under the date on which it begins.
pub type State { pub nights: store.Table<time.Date, Night> = store.Table() }
pub State is store.Tables

pub const database = saved_state.Database<State>.new()

pub State is saved_state.Stored {
  keeps_members = true

  fn rules(before: State, after: State, edit tx: Tx) {
    State { nights } = after  // A new table won't compile until it's listed here.

    is_permitted = nights.all_changes(before.nights, (_, _, _) => tx.role >= supervisor_role)
    tx.guard_rule("only the supervisor changes a night", is_permitted)
  }
}
