// Changes to the spares of a night that's been loaded. The night then has to be rebooked.
import error
import json { Json }
import ./clock { ClockTime }
import ./night { Call, Driver, Name, Night, Spare }
import ./past
import ./soundness { is_well_formed }
import ./timetable { most_spares }

// Where and from when a driver is a spare, and when they should go home.
pub data Terms is Json { stop: Name, from: ClockTime, shift_ends: ClockTime? = none }

// Makes the driver a spare on these terms. One who is already a spare keeps their place.
pub fn put(edit night: Night, driver: Driver, terms: Terms, now: Int) {
  claim if fails { identical(night, old night) }
  claim changes_only(driver, old night, night) and identical(night.requests, (old night).requests)
  claim if is_well_formed(old night) {
    is_well_formed(night) and past.keeps_used_spares(old night, night, now)
  }

  // They have just these terms, in their old place or else after the others.
  claim if succeeds {
    wanted = Spare { driver, stop: terms.stop, from: terms.from.minute }
    night.shift_ends.get(driver) == terms.shift_ends?.minute and match place_of(driver, old night) {
      some(place) => night.spares == (old night).spares.with_item_at(place, wanted)
      none => night.spares == (old night).spares + [wanted]
    }
  }

  refuse_faulty(night, driver, terms)

  spare = Spare { driver, stop: terms.stop, from: terms.from.minute }
  if place_of(driver, night) is some(place) {
    refuse_to_undo(night, night.spares[place], spare, now)
    night.spares[place] = spare
  } else {
    if night.spares.size >= most_spares {
      fail error.bad_request("This night has as many spares as it may.")
    }

    night.spares.push(spare)
  }

  match terms.shift_ends {
    some(end) => night.shift_ends[driver] = end.minute
    none => _ = night.shift_ends.swap_remove(driver)
  }
}

// Takes a spare off the night, with their requests and their shift end.
pub fn take_off(edit night: Night, driver: Driver, now: Int) {
  claim if fails { identical(night, old night) }
  claim changes_only(driver, old night, night)
  claim if is_well_formed(old night) {
    is_well_formed(night) and past.keeps_used_spares(old night, night, now)
  }

  // Nothing of theirs is left, and the other spares keep their order.
  claim if succeeds and is_well_formed(old night) {
    not night.has_driver(driver)
      and not night.requests.has(driver)
      and not night.shift_ends.has(driver)
      and place_of(driver, old night) is some(place)
      and night.spares == (old night).spares.without(place)
  }

  place = error.found(place_of(driver, night))
  refuse_to_undo(night, night.spares[place], none, now)

  _ = night.spares.remove(place)
  _ = night.requests.swap_remove(driver)
  _ = night.shift_ends.swap_remove(driver)
}

// The buses, with their late reports, are as they were. So are everyone else's requests and shift
// ends.
pub spec fn changes_only(driver: Driver, before: Night, after: Night) -> Bool {
  identical(after, Night {
    ..before,
    spares: after.spares,
    requests: after.requests,
    shift_ends: after.shift_ends,
  })
    and every other: Driver {
      other == driver
        or (after.requests.get(other) == before.requests.get(other)
          and after.shift_ends.get(other) == before.shift_ends.get(other))
    }
}

fn place_of(driver: Driver, night: Night) -> Size? {
  claim match result {
    some(place) => night.spares.get(place)?.driver == driver
    none => every spare in night.spares { spare.driver != driver }
  }

  night.spares.find_where(spare => spare.driver == driver)
}

// Fails with 400 if a timetable couldn't have this spare or their shift end.
fn refuse_faulty(night: Night, driver: Driver, terms: Terms) {
  if night.buses.any(bus => bus.first_driver == driver) {
    fail error.bad_request("That driver takes a bus into service, so they can't be a spare.")
  }

  timetable.check_spare_stop("stop", terms.stop, night.walks)
  if terms.shift_ends is some(end) {
    timetable.check_shift_end("shift_ends", end, terms.from.minute)
  }
}

// Fails with 409 if the spare has made a takeover that they couldn't have made once they're
// `changed`. That's none if they're taken off.
fn refuse_to_undo(night: Night, was: Spare, changed: Spare?, now: Int) {
  would_undo = night.buses.any(bus => bus.calls.any(call => {
    call.expected <= now
      and call.relief == was.driver
      and can_meet(was, call)
      and not (changed is some(spare) and can_meet(spare, call))
  }))

  if would_undo {
    fail error.conflict(
      "This would undo a takeover that the spare has made. To stop booking them, keep their stop and from, and give them shift_ends.",
      code: "undoes_takeovers",
    )
  }
}

fn can_meet(spare: Spare, call: Call) -> Bool {
  spare.stop == call.stop and spare.from <= call.expected
}
