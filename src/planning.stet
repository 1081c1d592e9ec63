// Rebooks a night in the way that its timetable asks for.
//
// To plan ahead, a search proposes takeovers, `booking` makes those that the rules allow, and
// `ranking` decides whether they're an improvement. So a slip in the search can't book a takeover
// that breaks a rule, or leave a worse plan than there would be without it.
import ./booking { Proposal, is_rebooking_of }
import ./choices
import ./clock { Minute }
import ./night { Call, Name, Night }
import ./past
import ./ranking { Score, score }
import ./search
import ./soundness {
  drops_only_the_absent, has_same_setup, is_sound, is_well_formed, reliefs_are_on_shift,
  reliefs_are_ready,
}

// Keeps the takeovers that have been made by this moment, and books the rest afresh. `effort`
// limits the search on a night that's too large to try every plan. With 0, no night is searched.
pub fn rebook(edit night: Night, moment: Moment, effort: Int = search.full_effort) {
  claim is_rebooked(old night, night, (old night).minute_at(moment))

  // A plan is no worse than ordinary booking.
  claim if night.plans_ahead {
    score(night, old night, moment) <= score(booked(old night, moment, none), old night, moment)
  }

  // The standing bookings stay, as far as they can be kept, unless the plan is better than they
  // are.
  claim if night.plans_ahead {
    kept = booked(old night, moment, standing_bookings(old night))
    identical(night, kept) or score(night, old night, moment) < score(kept, old night, moment)
  }

  if night.plans_ahead {
    night = plan(night, moment, effort)
  } else {
    booking.rebook(edit night, night.minute_at(moment))
  }
}

// All that `booking.rebook` promises, whatever is proposed.
pub spec fn is_rebooked(before: Night, after: Night, now: Int) -> Bool {
  is_rebooking_of(before, after, now)
    and if is_well_formed(before) {
      is_sound(after)
        and reliefs_are_ready(after, now)
        and reliefs_are_on_shift(after, now)
        and drops_only_the_absent(before, after, now)
    }
}

fn plan(night: Night, moment: Moment, effort: Int) -> Night {
  claim is_rebooked(night, result, night.minute_at(moment))

  kept = Scored.of(night, moment, standing_bookings(night))
  start = kept.unless_beaten_by(Scored.of(night, moment, none))
  if effort == 0 { return start.night }

  left = choices.of(night, moment)
  found = left.to_proposal(search.improve(left, left.plan_in(start.night), effort))
  start.unless_beaten_by(Scored.of(night, moment, found)).night
}

data Scored { night: Night, score: Score }

fn Scored.of(night: Night, moment: Moment, proposal: Proposal?) -> Scored {
  rebooked = booked(copy night, moment, proposal)
  Scored { score: score(rebooked, night, moment), night: rebooked }
}

fn Scored.unless_beaten_by(take self, take rival: Scored) -> Scored {
  if rival.score < @score { rival } else { self }
}

fn booked(take night: Night, moment: Moment, proposal: Proposal?) -> Night {
  claim is_rebooked(old night, result, (old night).minute_at(moment))

  booking.rebook(edit night, night.minute_at(moment), proposal)
  night
}

fn standing_bookings(night: Night) -> Proposal {
  var bookings = Proposal()
  for number, bus in night.buses {
    for index, call in bus.calls {
      if call.relief is some(relief) { bookings[(number, index)] = relief }
    }
  }

  bookings
}

// Whether the nights differ in nothing that their takeovers are chosen by.
pub fn has_same_needs(one: Night, other: Night) -> Bool { needs_of(one) == needs_of(other) }

fn needs_of(take night: Night) -> Night {
  night.requests.retain((_, times) => not times.is_empty())
  for edit bus in night.buses {
    for edit call in bus.calls { (call.relief, call.is_sighted) = (none, false) }
  }

  night
}

// Gives a night the bookings of the one that it replaces, if nothing has changed. Otherwise a
// planned night gets them wherever the same bus is due at the same stop at the same time. It then
// has to be rebooked.
pub fn carry_over(previous: Night, edit night: Night, moment: Moment) {
  spec now = (old night).minute_at(moment)
  claim has_same_setup(old night, night)
  claim if is_well_formed(old night) { is_well_formed(night) }
  claim if past.has_no_takeover_yet(old night, now) { past.has_no_takeover_yet(night, now) }

  is_repeat = has_same_needs(previous, night)
  if not is_repeat and not night.plans_ahead { return }

  var booked_calls = Map<(Name, Name, Minute), Call>()
  for bus in previous.buses {
    for call in bus.calls {
      if call.relief is not none { booked_calls[(bus.name, call.stop, call.due)] = call }
    }
  }

  minute = night.minute_at(moment)
  for number in 0..night.buses.size {
    invariant is_rebooking_of(old night, night, now)

    for index in 0..night.buses[number].calls.size - 1 {
      edit bus = night.buses[number]
      edit call = bus.calls[index]

      // A call may be listed twice, so a repeat goes by position.
      was = if is_repeat {
        previous.buses[number].calls[index]
      } else {
        booked_calls.swap_remove((bus.name, call.stop, call.due)) else continue
      }

      walk = night.walks.get(call.stop) else continue

      // If the call has moved, its relief needs time to walk to it.
      has_moved = night.noon != previous.noon or call.expected != was.expected
      if call.expected > minute + (if has_moved { walk } else { 0 }) { call.relief = was.relief }
    }
  }
}
