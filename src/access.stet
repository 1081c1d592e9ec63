// Who may act for a driver. The supervisor's own routes take `Staff`, and need nothing from here.
import error
import server/members { Members }
import ./night { Driver }

pub const supervisor_role = 1

// Fails with 403 unless the caller is this driver or a supervisor.
pub fn check_may_act_for(driver: Driver, caller_id: Str, accounts: Members) {
  caller = accounts.get(caller_id) else fail error.forbidden()
  if caller.name != driver and caller.role < supervisor_role { fail error.forbidden() }
}
