// Compares the plans for random nights with plans that are found in the plainest way.
import ./duties
import ./night { Call, Driver }
import ./overview
import ./random_nights { drivers_on, take_steps }
import ./samples { at, load, planned, takeovers, twelve_buses_json, with_reliefs }

// The positions of the relief-stop calls still to come from which a bus goes on, in order of time.
fn calls_to_come(night: Night, now: Int) -> List<(Size, Size)> {
  var found = List<(Size, Size)>()
  for number, bus in night.buses {
    for index, call in bus.calls[..bus.calls.size - 1] {
      if call.expected > now and night.walks.has(call.stop) { found.push((number, index)) }
    }
  }

  found.sorted_by(((bus, index)) => night.buses[bus].calls[index].expected)
}

// The night with just the takeovers that have been made.
fn cleared(take night: Night, now: Int) -> Night {
  booking.rebook(edit night, now)
  for (bus, index) in calls_to_come(night, now) { night.buses[bus].calls[index].relief = none }
  night
}

// Whether the rules let this driver take the bus, on a night that has no later takeovers.
// `standing` is who was booked for the call before.
fn may_take(
  night: Night,
  driver: Driver,
  bus: Size,
  index: Size,
  standing: Driver?,
  now: Int,
) -> Bool {
  calls = night.buses[bus].calls
  Call { stop, expected, .. } = calls[index]
  walk = night.walks[stop]
  if not drivers_on(night).has(driver) { return false }  // They've been taken off.
  if expected <= now + walk and standing != driver { return false }
  if night.shift_ends.get(driver) is some(end) and expected >= end { return false }
  if expected == calls[0].expected or expected == calls[calls.size - 1].expected { return false }
  if calls.any(call => call.relief is not none and call.expected == expected) { return false }

  stints = duties.by_driver(night)[driver]
  latest = stints.last() else return night.spares.any(spare => {
    spare.driver == driver and spare.stop == stop and spare.from <= expected
  })

  latest.relieved_by is not none
    and latest.end_stop == stop
    and latest.end + walk + night.shortest_break + walk <= expected
}

// Every way of booking these calls, after the takeovers that `night` has.
fn every_plan(night: Night, calls: [(Size, Size)], standing: Night, now: Int) -> List<Night> {
  (bus, index) = calls.first() else return [copy night]
  var plans = every_plan(night, calls[1..], standing, now)
  for driver in drivers_on(night) {
    if may_take(night, driver, bus, index, standing.buses[bus].calls[index].relief, now) {
      var taken = copy night
      taken.buses[bus].calls[index].relief = driver
      plans += every_plan(taken, calls[1..], standing, now)
    }
  }

  plans
}

// The night with each booking that `wanted` has, or none if the rules don't allow them all.
fn with_bookings_of(wanted: Night, standing: Night, now: Int) -> Night? {
  var night = cleared(standing, now)
  for (bus, index) in calls_to_come(night, now) {
    relief = wanted.buses[bus].calls[index].relief else continue
    if not may_take(night, relief, bus, index, standing.buses[bus].calls[index].relief, now) {
      return none
    }

    night.buses[bus].calls[index].relief = relief
  }

  night
}

test "on a small night, no plan that the rules allow is better" (seed: u64) {
  take_steps(seed, :small_planned, (_, standing, plan, now) => {
    moment = plan.noon + 1m * now
    plans = every_plan(cleared(standing, now), calls_to_come(standing, now), standing, now)
    expect plans.has(plan)
    expect plans.map(other => score(other, standing, moment)).min() == score(plan, standing, moment)
  })
}

test "a plan is allowed, is no worse than ordinary booking, and changes bookings only to gain" (
  seed: u64,
) {
  for kind in [random_nights.Kind.small_planned, :large_planned] {
    take_steps(seed, kind, (_, standing, plan, now) => {
      moment = plan.noon + 1m * now
      expect with_bookings_of(plan, standing, now) == plan

      var ordinary = copy standing
      booking.rebook(edit ordinary, now)
      expect score(plan, standing, moment) <= score(ordinary, standing, moment)

      if with_bookings_of(standing, standing, now) is some(kept) {
        expect plan == kept or score(plan, standing, moment) < score(kept, standing, moment)
      }
    })
  }
}

test "planning a small night again later, with no news, changes nobody's card" (seed: u64) {
  take_steps(seed, :small_planned, (_, _, plan, now) => {
    for later in [0, 1, 3, 20] {
      var again = copy plan
      rebook(edit again, plan.noon + 1m * (now + later))
      expect again == plan
    }
  })
}

fn booked_at_nine(take night: Night, effort: Int = search.full_effort) -> Night {
  rebook(edit night, night.noon + 1m * at("21:00"), effort)
  night
}

test "a plan clears twelve buses on which ordinary booking leaves six drivers over the limit" {
  set_time_limit(120s)
  ordinary = overview.of(booked_at_nine(load(twelve_buses_json())))
  expect ordinary.over_limit.size == 6 and ordinary.over_limit.sum(over => over.minutes_over) == 340
  expect ordinary.past_shift.size == 3 and ordinary.past_shift.sum(over => over.minutes_over) == 65

  plan = overview.of(booked_at_nine(load(planned(twelve_buses_json()))))
  expect plan.over_limit.is_empty() and plan.past_shift.is_empty()
}

test "the search gives the same plan each time" {
  night = load(planned(twelve_buses_json()))
  plan = booked_at_nine(night, effort: 100_000)
  expect plan == booked_at_nine(night, effort: 100_000)

  var unsearched = copy night
  rebook_without_search(edit unsearched, night.noon + 1m * at("21:00"))
  expect plan != unsearched
}

// The bookings that the sample night, with a new limit, takes from `previous` when it replaces it
// at this time.
fn carried(previous: Night, now: Str, plans_ahead: Bool = true) -> List<Text> {
  var night = Night { ..with_reliefs([], driving_limit: 200), plans_ahead }
  carry_over(previous, edit night, night.noon + 1m * at(now))
  takeovers(night)
}

test "only a planned night takes on bookings, and only at calls that are still to come" {
  previous = with_reliefs([(0, "00:00", "sam"), (0, "00:30", "ann")])
  expect carried(previous, now: "23:59") == ["00:00 N1 sam"]
  expect carried(previous, now: "00:00").is_empty()
  expect carried(previous, now: "21:00", plans_ahead: false).is_empty()
}

test "a booking whose call has moved is taken on only if there's time to walk to it" {
  var previous = with_reliefs([(0, "00:00", "sam")])
  if each(true, false) { previous.noon += 1h } else { previous.buses[0].calls[3].expected += 10 }
  expect carried(previous, now: "23:54") == ["00:00 N1 sam"]
  expect carried(previous, now: "23:55").is_empty()
}
