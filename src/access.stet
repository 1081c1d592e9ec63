// Who may act for a driver. The supervisor's own routes take `Staff`, and need nothing from here.
import error
import server/members { Members }
import ./night { Driver, Night }

pub const supervisor_role = 1

// Fails with 403 unless the caller is this driver or a supervisor.
pub fn check_may_act_for(driver: Driver, caller_id: Str, accounts: Members) {
  caller = accounts.get(caller_id) else fail error.forbidden()
  if caller.name != driver and caller.role < supervisor_role { fail error.forbidden() }
}

// Whether the driver could have made this change. They can alter only their own requests, though
// that may rebook anyone.
pub fn is_own_change(driver: Str, before: Night, after: Night) -> Bool {
  out_of_reach(driver, before) == out_of_reach(driver, after)
}

fn out_of_reach(driver: Str, take night: Night) -> Night {
  night.requests.retain((name, _) => name != driver)
  for edit bus in night.buses {
    for edit call in bus.calls { call.relief = none }
  }

  night
}
