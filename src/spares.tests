import random
import ./booking
import ./random_nights { SpareChange, after_each_step, drivers_on, random_spare_change }

// The night as the change asks for it, whatever has happened so far.
fn as_asked(take night: Night, change: SpareChange) -> Night {
  night.shift_ends.retain((name, _) => name != change.driver)
  terms = change.terms else {
    night.spares.retain(spare => spare.driver != change.driver)
    night.requests.retain((name, _) => name != change.driver)
    return night
  }

  wanted = Spare { driver: change.driver, stop: terms.stop, from: terms.from.minute }
  night.spares =
    night.spares.map(spare => if spare.driver == change.driver { wanted } else { spare })
  night.spares.push_unique(wanted)
  if terms.shift_ends is some(end) { night.shift_ends[change.driver] = end.minute }
  night
}

fn past_calls(night: Night, now: Int) -> List<Call> {
  night.buses.flat_map(bus => bus.calls.filter(call => call.expected <= now))
}

test "a change is made as asked, unless that would undo a takeover or take off a stranger" (
  seed: u64,
) {
  var rng = random.new(seed)
  after_each_step(seed, (_, night, now) => {
    change = random_spare_change(edit rng)
    var changed = copy night, rebooked = as_asked(night, change)
    booking.rebook(edit rebooked, now)

    status = change.apply(edit changed, now)
    if change.terms is none and not drivers_on(night).has(change.driver) {
      expect status == 404 and changed == night
    } else if past_calls(rebooked, now) != past_calls(night, now) {
      expect status == 409 and changed == night
    } else {
      expect status == 200 and changed == as_asked(night, change)
    }
  })
}
