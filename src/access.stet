// Who may act for a driver. The supervisor's own routes take `Staff`, and need nothing from here.
import error
import server/members { Members }
import ./clock { Minute }
import ./night { Driver, Night }

// A driver's role is 0, and a supervisor's is their rank. This is the lowest.
pub const supervisor_role = 1
pub const highest_rank = 1000

// Fails with 403 unless the caller is this driver or a supervisor.
pub fn check_may_act_for(driver: Driver, caller_id: Str, accounts: Members) {
  claim succeeds
    == (accounts.get(caller_id) is some(member)
      and (member.name == driver or member.role >= supervisor_role))

  caller = accounts.get(caller_id) else fail error.forbidden()
  if caller.name != driver and caller.role < supervisor_role { fail error.forbidden() }
}

// The night without anyone else's requests, so that a card has none to give away.
pub fn seen_by(driver: Driver, take night: Night) -> Night {
  claim identical(result, Night { ..old night, requests: result.requests })
  claim result.requests.get(driver) == (old night).requests.get(driver)

  var own = Map<Driver, List<Minute>>()
  if night.requests.get(driver) is some(times) { own[driver] = times }
  Night { ..night, requests: own }
}

// Whether the driver could have made this change. They can alter only their own requests, though
// that may rebook anyone.
pub fn is_own_change(driver: Str, before: Night, after: Night) -> Bool {
  out_of_reach(driver, before) == out_of_reach(driver, after)
}

fn out_of_reach(driver: Str, take night: Night) -> Night {
  night.requests.retain((name, _) => name != driver)
  for edit bus in night.buses {
    for edit call in bus.calls { call.relief = none }
  }

  night
}
